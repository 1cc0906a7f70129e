// The command `compare`.
import random
import server/scenarios { CommandResult, run_command, write_file }
import /src/main { with_tool }
import /src/samples
import ./helpers/files {
  Fleet, no_wear, one_wagon, plan_files, plan_with_visits, steady_wear, two_grade_prices,
  write_plan,
}
import ./helpers/generated { any_records, id_of }
import ./helpers/printed { figure_of, hundredths, rows_in }

const wearing_wagons = Fleet {
  inspections: "A,2026-12-10,2,2,1\nB,2026-11-20,2,2,2\nC,2026-12-20,1,2,1",
  repairs: "C,2026-12-05,wheels",
  leases: "A,2027-12-31\nB,2027-10-31\nC,2027-12-15",
  rates: steady_wear,
}

// Overhauling the wheels now takes 6 hours and saves money. Leaving them takes none.
test "compare recommends the cheapest policy only if the workshop has the hours" with scenarios {
  with_tool(() => {
    prices = samples.prices_csv.replace("wheels,2,900", "wheels,2,100")
    fleet = Fleet { ..one_wagon, rates: no_wear(3), prices }
    write_plan(Fleet { ..fleet, capacity: "2027-01,6\n2027-02,0" })
    expect run_command("compare {plan_files}").stdout
      .contains("Recommended: 2/3/3, at an expected cost of 119.00.")

    write_plan(Fleet { ..fleet, capacity: "2027-01,5.99\n2027-02,1000" })
    expect run_command("compare {plan_files}") == CommandResult {
      stdout: """
        On lease in 2027-01: 1 wagon, coming home every 20 days on average.
        Left out: 1 wagon not on lease.

        Policy   total  overhauls  running  handback  peak hours  fits
        2/3/3   119.00     100.00    12.00      7.00        6.00  no: 2027-01 needs 6.00 of 5.99 hours
        2/3/2   119.00     100.00    12.00      7.00        6.00  no: 2027-01 needs 6.00 of 5.99 hours
        2/2/3   119.00     100.00    12.00      7.00        6.00  no: 2027-01 needs 6.00 of 5.99 hours
        2/2/2   119.00     100.00    12.00      7.00        6.00  no: 2027-01 needs 6.00 of 5.99 hours
        3/3/3   329.00       0.00    22.00    307.00        0.00  yes
        3/3/2   329.00       0.00    22.00    307.00        0.00  yes
        3/2/3   329.00       0.00    22.00    307.00        0.00  yes
        3/2/2   329.00       0.00    22.00    307.00        0.00  yes

        Recommended: 3/3/3, at an expected cost of 329.00.
        That overhauls wheels from grade 3, brakes from 3 and bodies from 3.

        """,
    }
  })
}

test "compare recommends nothing if nothing fits, and exits with 3" with scenarios {
  with_tool(() => {
    write_plan(one_wagon)
    compared = run_command("compare {plan_files} --visit-hours 1.5")
    expect compared.exit_code == 3 and not compared.stdout.contains("Recommended")
    expect compared.stdout.contains("no: 2027-01 needs 9.50 of 9.00 hours")
  })
}

test "compare recommends a policy that needs just the hours that there are" with scenarios {
  with_tool(() => {
    prices = two_grade_prices.replace("900,8,", "900,8.8,")
    write_plan(Fleet { ..one_wagon, capacity: "2027-01,8.95", prices })
    compared = run_command("compare {plan_files} --visit-hours 0.15")
    expect compared.exit_code == 0 and compared.stdout.contains("8.95  yes")
  })
}

test "compare goes by the last file of capacity, and recommends the cheapest policy that fits it"
    with scenarios {
  with_tool(() => {
    write_plan(wearing_wagons)
    write_file("less.csv", "month,hours\n2027-01,8\n")
    expect run_command("compare {plan_with_visits} --return-days 120 --capacity less.csv")
      == CommandResult {
        stdout: """
          On lease in 2027-01: 3 wagons, coming home every 120 days on average.

          Policy     total  overhauls  running  handback  peak hours  fits
          2/2/3   11602.33    7460.16  2438.31   1703.86        8.58  no: 2027-01 needs 8.58 of 8.00 hours
          2/3/3   12043.19    6400.16  3386.03   2257.00        5.46  yes
          3/2/3   12247.19    6084.18  3386.61   2776.40        5.75  yes
          3/3/3   12345.73    4658.30  4352.66   3334.77        2.90  yes
          2/2/2   13581.21   10302.64  2406.30    872.27       14.76  no: 2027-01 needs 14.76 of 8.00 hours
          2/3/2   14036.18    9256.72  3354.05   1425.41       11.64  no: 2027-01 needs 11.64 of 8.00 hours
          3/2/2   14229.57    8930.15  3354.61   1944.81       11.92  no: 2027-01 needs 11.92 of 8.00 hours
          3/3/2   14512.53    7688.67  4320.68   2503.18        8.38  no: 2027-01 needs 8.38 of 8.00 hours

          Recommended: 2/3/3, at an expected cost of 12043.19.
          That overhauls wheels from grade 2, brakes from 3 and bodies from 3.

          """,
      }
  })
}

test "compare names the one late month that no policy fits" with scenarios {
  with_tool(() => {
    write_plan(Fleet { ..wearing_wagons, capacity: "2026-10,200\n2027-08,1\n2027-09,200" })
    expect run_command("compare {plan_with_visits} --return-days 120") == CommandResult {
      exit_code: 3,
      stdout: """
        On lease in 2027-01: 3 wagons, coming home every 120 days on average.

        Policy     total  overhauls  running  handback  peak hours  fits
        2/2/3   11602.33    7460.16  2438.31   1703.86        8.58  no: 2027-08 needs 3.56 of 1.00 hours
        2/3/3   12043.19    6400.16  3386.03   2257.00        5.46  no: 2027-08 needs 3.36 of 1.00 hours
        3/2/3   12247.19    6084.18  3386.61   2776.40        5.75  no: 2027-08 needs 3.16 of 1.00 hours
        3/3/3   12345.73    4658.30  4352.66   3334.77        2.90  no: 2027-08 needs 2.90 of 1.00 hours
        2/2/2   13581.21   10302.64  2406.30    872.27       14.76  no: 2027-08 needs 4.81 of 1.00 hours
        2/3/2   14036.18    9256.72  3354.05   1425.41       11.64  no: 2027-08 needs 4.61 of 1.00 hours
        3/2/2   14229.57    8930.15  3354.61   1944.81       11.92  no: 2027-08 needs 4.41 of 1.00 hours
        3/3/2   14512.53    7688.67  4320.68   2503.18        8.38  no: 2027-08 needs 4.17 of 1.00 hours

        No policy fits the workshop in every month, so none is recommended.

        """,
      stderr: "wagons: no policy fits the workshop\n",
    }
  })
}

test "compare recommends the cheapest forecast that fits each month's capacity" (seed: u32)
    with scenarios {
  set_time_limit(120s)
  with_tool(() => {
    var rng = random.new(seed), leases = ""
    (inspections, repairs) = any_records(edit rng).shuffled_rows(edit rng)
    rates = samples.random_rates(3, [1.0, 900.0][rng.below(2)], seed).to_csv()
    prices = samples.prices_csv.replace("wheels,2,900", "wheels,2,100")

    // The first lease has the most months. Any other may have ended just before the start.
    ends = ["2026-12-31", "2027-01-01", "2027-02-28", "2027-03-01"]
    months = List.filled_by(6, wagon => if wagon == 0 { 3 } else { rng.below(4) })
    for wagon, count in months { leases.add("{id_of(wagon)},{ends[count]}\n") }

    fleet = Fleet { inspections, repairs, leases, capacity: "2027-01,0", rates, prices }
    write_plan(fleet)
    options = "{plan_files} --return-days 60"
    policies = ["3/3/3", "3/3/2", "3/2/3", "3/2/2", "2/3/3", "2/3/2", "2/2/3", "2/2/2"]
    var hours = List<List<Int>>(), costs = List<Int>()
    for policy in policies {
      printed = run_command("forecast {policy} {options}").stdout
      rows = rows_in(printed, "2027-")
      expect rows.map(row => row[1].to_int() else 0)
        == List.filled_by(3, month => months.count(count => count > month))
      hours.push(rows.map(row => hundredths(row[9])))
      costs.push(rows.sum(row => row[6..9].sum(cost => hundredths(cost))))
    }

    // Each month has just the hours that some policy needs then, or a hundredth less.
    room = List.filled_by(3, month => max(hours[rng.below(8)][month] - rng.below(2), 0))
    given = room.map(units => figure_of(units))
    write_plan(Fleet {
      ..fleet,
      capacity: "2027-03,{given[2]}\n2026-11,{given[0]}\n2027-04,0\n2027-02,{given[1]}\n2026-10,0",
    })

    fitting =
      List.filled_by(8, i => i).filter(i => every month in 0..3 { hours[i][month] <= room[month] })
    compared = run_command("compare {options}")
    recommended = rows_in(compared.stdout, "Recommended").map(row => "{row[1]}")
    match fitting.min_by(i => costs[i]) {
      some(best) => expect compared.exit_code == 0 and recommended == ["{policies[best]},"]
      none => expect compared.exit_code == 3 and recommended.is_empty()
    }
  })
}
