part,grade,overhaul_cost,overhaul_hours,monthly_cost,handback_cost
wheels,1,0,0,0,0
wheels,2,900,6,5,150
wheels,3,1100,7,40,700
wheels,4,2100,9,110,2000
wheels,5,5200,16,600,5200
brakes,1,0,0,0,0
brakes,2,450,4,2,50
brakes,3,500,5,20,300
brakes,4,800,6,50,700
brakes,5,1800,9,450,1800
body,1,0,0,0,0
body,2,2500,24,0,300
body,3,3200,30,25,1500
body,4,5000,42,90,4500
body,5,11000,80,500,11000
