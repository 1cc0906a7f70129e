// The lists of calls that `forecast --calls` reads, whether printed or written by hand.
import random
import server/scenarios { CommandResult, run_command, write_file }
import /src/condition { Scale }
import /src/main { with_tool }
import /src/rates { Rates }
import ./helpers/files {
  Fleet, plan_files, plan_with_visits, record_files, seven_wagons, steady_wear, worn_wagons,
  write_plan,
}
import ./helpers/printed {
  first_cells, refused, rows_in, seven_premises, seven_warning, three_calls,
}
import ./helpers/running { calls_with, forecast_with }

test "forecast allows for a printed list of calls in every figure" with scenarios {
  with_tool(() => {
    write_plan(Fleet { ..seven_wagons, capacity: "2027-01,29\n2027-02,14" })
    expect forecast_with(three_calls.stdout, "--return-days 120 --call-cost 50") == CommandResult {
      stdout: seven_premises(120) + """
        Overhauling wheels from grade 3, brakes from 3 and bodies from 3.
        Calls home: 3.

        Month    wagons  visits  wheels  brakes  bodies  overhauls  running  handback  hours  capacity  fits
        2027-01       6     1.8     1.1     0.8     0.3    4767.09  1381.14   3446.00  28.80     29.00  yes
        2027-02       5     1.0     0.3     1.0     0.0    1697.81   691.95      0.00  10.39     14.00  yes
        2027-03       5     0.6     0.1     0.6     0.0    1035.73   362.94      0.00   6.54     14.00  yes
        2027-04       5     0.1     0.0     0.0     0.0     163.53   202.48    364.50   1.01     14.00  yes
        2027-05       4     0.1     0.0     0.1     0.0     186.44   209.01    639.56   1.15     14.00  yes
        2027-06       3     0.1     0.0     0.1     0.0     150.87   161.94   1357.34   0.99     14.00  yes

        The expected cost is 16818.33: 8001.47 for overhauls, 3009.46 for running and 5807.40 at handback.

        """,
      stderr: seven_warning,
    }
  })
}

// Brakes pass through grade 2 in a day, so A's trail and B's sighting are too distant for a series.
// C's and D's trails aren't, and nor is E's sighting.
test "a forecast with calls has the wagons that take each way to its start" with scenarios {
  with_tool(() => {
    rates = Rates.new(Scale { worst: 3 }, (condition, part) => match part {
      :wheels => if condition.brakes == 3 { 1.2 } else { 0.6 }
      :brakes => if condition.brakes == 2 { 365.25 } else { 0.4 }
      :body => 0.25
    })

    write_plan(Fleet {
      inspections: """
        A,2023-05-10,1,1,1
        A,2025-02-01,2,3,
        A,2026-10-15,2,1,
        B,2024-06-01,1,1,2
        C,2026-12-10,3,1,1
        C,2026-12-10,1,1,2
        D,2026-08-01,1,3,1
        D,2026-11-05,2,,
        E,2026-12-20,2,1,1
        """,
      repairs: "A,2025-02-03,brakes\nC,2026-12-10,wheels\nD,2026-09-01,brakes",
      leases: "A,2027-04-30\nB,2027-04-30\nC,2027-03-31\nD,2027-04-01\nE,2027-02-28",
      rates: rates.to_csv(),
    })

    options = "--return-days 120 --same-day inspection-first --call-cost 50"
    expect forecast_with("wagon,month\nB,2027-02\nA,2027-03\n", options) == CommandResult {
      stdout: """
        On lease in 2027-01: 5 wagons, coming home every 120 days on average.
        Overhauling wheels from grade 3, brakes from 3 and bodies from 3.
        Calls home: 2.

        Month    wagons  visits  wheels  brakes  bodies  overhauls  running  handback  hours  capacity  fits
        2027-01       5     0.5     0.3     0.3     0.2    1862.55   899.83      0.00  12.99    200.00  yes
        2027-02       5     0.9     0.6     0.6     0.4    4241.81   807.33    753.96  29.14    200.00  yes
        2027-03       4     0.5     0.2     0.2     0.2    1614.45   350.77    924.22  10.90    200.00  yes
        2027-04       3     0.1     0.1     0.1     0.0     240.98   228.12   2311.67   1.44    200.00  yes

        The expected cost is 14235.69: 7959.79 for overhauls, 2286.05 for running and 3989.85 at handback.

        """,
    }
  })
}

test "a call that's written by hand needn't fit, or overhaul anything" with scenarios {
  with_tool(() => {
    write_plan(Fleet {
      inspections: "A,2026-12-01,3,1,1\nB,2026-12-01,1,3,1\nC,2026-12-01,1,1,1",
      leases: "A,2027-03-31\nB,2027-03-31\nC,2027-03-31",
      capacity: "2027-01,18\n2027-02,0",
    })

    list = "month,wagon\n2027-03,C\n2027-01,B\n2027-01,A\n"
    expect forecast_with(list, "--return-days 110 --call-cost 75") == CommandResult {
      stdout: """
        On lease in 2027-01: 3 wagons, coming home every 110 days on average.
        Overhauling wheels from grade 3, brakes from 3 and bodies from 3.
        Calls home: 3.

        Month    wagons  visits  wheels  brakes  bodies  overhauls  running  handback  hours  capacity  fits
        2027-01       3     2.0     1.0     1.0     0.0    3650.00   700.00      0.00  19.00     18.00  no
        2027-02       3     0.0     0.0     0.0     0.0       0.00     0.00      0.00   0.00      0.00  yes
        2027-03       3     0.0     0.0     0.0     0.0      75.00     0.00      0.00   0.00      0.00  yes

        The expected cost is 4425.00: 3725.00 for overhauls, 700.00 for running and 0.00 at handback.

        """,
    }
  })
}

test "a call's cost does nothing with no list, or with an empty one" with scenarios {
  with_tool(() => {
    write_plan(Fleet { ..seven_wagons, capacity: "2027-01,29" })
    usual = run_command("forecast 3/3/3 {plan_with_visits} --return-days 120")
    expect usual.exit_code == 0 and not usual.stdout.contains("Calls")
    expect run_command("forecast 3/3/3 {plan_with_visits} --return-days 120 --call-cost 50")
      == usual
    expect forecast_with("wagon,month", "--return-days 120 --call-cost 50").stdout
      == usual.stdout.replace("bodies from 3.\n", "bodies from 3.\nCalls home: 0.\n")
    expect run_command("compare {plan_files} --call-cost 50").exit_code == 2
  })
}

test "forecast refuses a wagon that's called twice, or outside its lease" with scenarios {
  with_tool(() => {
    write_plan(Fleet {
      inspections: "WX7,2026-12-01,3,1,1\nWX8,2026-12-01,3,1,1",
      leases: "WX7,2027-02-28\nWX8,2027-06-30\nWX9,2026-12-31",
      capacity: "2027-01,50",
      rates: steady_wear,
    })

    for (row, message) in [
      ("WX7,2027-03", "WX7 isn't on lease in 2027-03 of this forecast"),
      ("WX7,2026-12", "WX7 isn't on lease in 2026-12 of this forecast"),
      ("WX9,2027-01", "WX9 isn't on lease in 2027-01 of this forecast"),
      ("wx7,2027-01", "wx7 isn't on lease in 2027-01 of this forecast"),
      (" WX8 ,2027-01", "WX8 has a call already"),
    ] {
      expect forecast_with("wagon,month\nWX8,2027-06\n{row}\n", "--return-days 110")
        == refused(1, "calls.csv: line 3: {message}")
    }

    expect forecast_with("wagon\nWX8", "--return-days 110")
      == refused(1, `calls.csv: there's no column "month"`)
    expect forecast_with("wagon,month\nWX8,2027-01", "--return-days 110 --call-cost 1e300")
      == refused(1, "the costs or the hours add up to more than can be counted")
  })
}

test "ids are printed as pairs prints them, and read back, whatever they hold" (seed: u32)
    with scenarios {
  set_time_limit(120s)
  with_tool(() => {
    var rng = random.new(seed), ids = Set.of<Text>(["=A", "'=A", "''=A"])
    pieces = ["=", "'", "-", "+", "@", ",", ";", `"`, "\n", "A", "0", "é", "a b", "a\t=b"]
    for _ in 0..8 {
      ids.add(List.filled_by(1 + rng.below(4), _ => pieces[rng.below(pieces.size)]).join(""))
    }

    write_plan(worn_wagons(ids.keys()))
    listed = calls_with("--return-days 100").stdout
    expect first_cells(listed) == first_cells(run_command("pairs {record_files} --grades 3").stdout)
    printed = forecast_with(listed, "--return-days 100").stdout
    expect printed.contains("Calls home: {ids.size}.")
    expect rows_in(printed, "2027-").map(row => row[9]) == ["{11 * ids.size}.00", "0.00"]

    // As agreed calls they're kept, and still read back when their rows are quoted for a loss.
    write_file("agreed.csv", listed)
    again = "--return-days 100 --agreed agreed.csv"
    losses = calls_with("{again} --call-cost 9000").stdout
    expect first_cells(losses) == first_cells(listed)
    write_file("agreed.csv", losses)
    expect calls_with(again).stdout == listed
  })
}

test "an id that's typed into a list of calls needs no mark" with scenarios {
  with_tool(() => {
    write_plan(worn_wagons(["=A", "'=B"]))
    expect forecast_with("wagon,month\n=A,2027-01\n'=B,2027-02", "").stdout
      .contains("Calls home: 2.")
    expect forecast_with("wagon,month\n=A,2027-01\n'=A,2027-02", "")
      == refused(1, "calls.csv: line 3: =A has a call already")
  })
}
