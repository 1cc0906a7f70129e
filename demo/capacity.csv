month,hours
2027-01,260
2027-08,140
2027-09,260
