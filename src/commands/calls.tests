// The command `calls`, with none agreed.
import csv
import random
import server/scenarios { run_command }
import /src/condition { Scale }
import /src/main { with_tool }
import /src/rates { Rates }
import ./helpers/files {
  Fleet, one_wagon, plan_files, plan_with_visits, seven_wagons, three_grade_prices, write_plan,
}
import ./helpers/generated { any_fleet }
import ./helpers/printed {
  a_in_january, b_in_february, b_in_january, figure_of, g_in_january, hundredths, list_of_calls,
  premises, refused, rows_in, seven_notes, seven_premises, seven_warning, three_calls,
}
import ./helpers/running { calls_with, forecast_with }

test "calls gives each wagon its best month if the workshop has the hours" with scenarios {
  with_tool(() => {
    write_plan(seven_wagons)
    expect calls_with("--return-days 120 --call-cost 50")
      == list_of_calls([a_in_january, b_in_january, g_in_january], "3, saving 2507.53", seven_notes)
  })
}

test "calls puts off the smaller savings if it hasn't, but not past --within" with scenarios {
  with_tool(() => {
    write_plan(Fleet { ..seven_wagons, capacity: "2027-01,29\n2027-02,14" })
    expect calls_with("--return-days 120 --call-cost 50 --within 3") == three_calls
    expect calls_with("--return-days 120 --call-cost 50 --within 2")
      == list_of_calls([a_in_january, b_in_february], "2, saving 1610.90", seven_notes)
  })
}

test "equal savings go to the earlier month, and then to the first id" with scenarios {
  with_tool(() => {
    write_plan(Fleet {
      inspections: "W9,2026-12-01,3,1,1\nW10,2026-12-01,3,1,1\nW2,2026-12-01,3,1,1",
      leases: "W9,2027-02-28\nW10,2027-02-28\nW2,2027-02-28",
      capacity: "2027-01,18\n2027-02,12",
      prices: three_grade_prices.replace(",40,", ",0,").replace(",400,", ",0,"),
    })

    rows = ["W10,2027-01,1.00,0.00,0.00,11.00,290.34", "W2,2027-02,0.70,0.00,0.00,7.66,290.34"]
    expect calls_with("--return-days 100")
      == list_of_calls(rows, "2, saving 580.68", premises(3, 100))
  })
}

test "a call isn't taken if its wagon would wear out again in a month that's full" with scenarios {
  with_tool(() => {
    rates = Rates.new(Scale { worst: 3 }, (_, part) => if part == :wheels { 6.0 } else { 0.0 })
    write_plan(Fleet {
      inspections: "A,2026-12-31,3,1,1",
      leases: "A,2027-05-31",
      capacity: "2027-01,50\n2027-05,2.13",
      rates: rates.to_csv(),
      prices: three_grade_prices.replace(",400,", ",2000,"),
    })

    expect calls_with("--return-days 45") == list_of_calls(
      ["A,2027-02,0.38,0.00,0.00,4.24,181.82"],
      "1, saving 181.82",
      premises(1, 45),
    )
  })
}

test "calls prints no list if the policy doesn't fit without one" with scenarios {
  with_tool(() => {
    write_plan(Fleet { ..seven_wagons, capacity: "2027-01,200\n2027-03,5\n2027-04,200" })
    message = "3/3/3 doesn't fit even with no calls: 2027-03 needs 5.45 of 5.00 hours"
    expect calls_with("--return-days 120") == refused(3, message, seven_notes)
  })
}

test "calls prints just the header if no call saves a cent" with scenarios {
  with_tool(() => {
    write_plan(seven_wagons)
    expect calls_with("--return-days 30")
      == list_of_calls([], "0, saving 0.00", seven_warning + seven_premises(30))
    expect calls_with("--return-days 120 --call-cost 1e300")
      == list_of_calls([], "0, saving 0.00", seven_notes)

    // The call saves 600 in fifteen cases out of sixteen, which is 562.50.
    write_plan(Fleet {
      inspections: "A,2026-12-01,3,1,1",
      leases: "A,2027-01-31",
      capacity: "2027-01,11",
    })

    expect calls_with("--return-days 487 --call-cost 562.496")
      == list_of_calls([], "0, saving 0.00", premises(1, 487))
    row = "A,2027-01,1.00,0.00,0.00,11.00,0.01"
    expect calls_with("--return-days 487 --call-cost 562.494")
      == list_of_calls([row], "1, saving 0.01", premises(1, 487))
  })
}

test "calls refuses what forecast does, and options that are out of range" with scenarios {
  with_tool(() => {
    write_plan(one_wagon)
    for options in [
      "3/2/2 {plan_files}",
      "2/2/2 {plan_files} --from 2027-03",
      "2/2/2 {plan_files} --from 2026-12",
      "2/2/2 {plan_files} --visit-cost 1e300",
      "2/2/2 {plan_files} --max-gap 5",
    ] {
      listed = run_command("calls {options}")
      expect listed.exit_code == 1 and listed == run_command("forecast {options}")
    }

    expect run_command("calls 2/2/2 {plan_files} --within 24").exit_code == 0
    for option in ["--within 0", "--within 25", "--within 1.5", "--call-cost -1", "--calls x"] {
      expect run_command("calls 2/2/2 {plan_files} {option}").exit_code == 2
    }
  })
}

test "given the list from calls, forecast fits, keeps every wagon and saves as much" (seed: u32)
    with scenarios {
  set_time_limit(120s)
  with_tool(() => {
    var rng = random.new(seed)
    lease_months = List.filled_by(6, _ => 1 + rng.below(6))
    fleet = any_fleet(lease_months, seed, edit rng)
    write_plan(fleet)
    options = "--return-days 150 --call-cost 20"
    usual = rows_in(run_command("forecast 3/3/3 {plan_with_visits} {options}").stdout, "2027-")
    room = usual.map(
      row => "{row[0]},{figure_of(hundredths(row[9]) + rng.below([1, 3000][rng.below(2)]))}"
    )
    write_plan(Fleet { ..fleet, capacity: room.join("\n") })

    listed = calls_with(options)
    expect listed.exit_code == 0
    called = rows_in(forecast_with(listed.stdout, options).stdout, "2027-")
    expect called.all(row => row[11] == "yes")
    expect called.map(row => row[1]) == usual.map(row => row[1])

    // Each of these figures was rounded by up to half a cent.
    savings = csv.rows(listed.stdout, ',')[1..].map(row => hundredths(row[6]))
    costs = [usual, called].map(rows => rows.sum(row => row[6..9].sum(cost => hundredths(cost))))
    expect savings.all(saving => saving > 0)
    expect 2 * (costs[0] - costs[1] - savings.sum()).abs() <= savings.size + 6 * usual.size
  })
}
