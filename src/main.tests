// These tests run the real main on a simulated machine.
import csv
import random
import time { Date }
import server/scenarios { CommandResult, run_command, start_command, write_file }
import ./condition { Part }
import ./samples
import ./commands/helpers/files {
  Fleet, no_wear, one_wagon, plan_files, plan_with_visits, record_files, seven_wagons, steady_wear,
  three_grade_prices, two_grade_prices, worn_wagons, write_plan, write_records,
}
import ./commands/helpers/generated {
  Graded, Mended, Records, any_grade, any_records, day_of, id_of,
}
import ./commands/helpers/printed {
  a_in_february, a_in_january, b_in_february, b_in_january, b_in_march, figure_of, first_cells,
  g_in_january, hundredths, list_of_calls, old_records_warning, premises, refused, rows_in,
  seven_notes, seven_premises, seven_warning, three_calls,
}

// Only the wheels wear. They have an even chance of lasting four years, which is 1,461 days.
const rates_csv = """
  wheels,brakes,body,wheels_per_year,brakes_per_year,body_per_year
  1,1,1,0.17328679513998632,0,0
  1,1,2,0.17328679513998632,0,0
  1,2,1,0.17328679513998632,0,0
  1,2,2,0.17328679513998632,0,0
  2,1,1,0,0,0
  2,1,2,0,0,0
  2,2,1,0,0,0
  2,2,2,0,0,0
  """

const inspections_csv = """
  wagon,date,wheels,brakes,body
  B,2026-03-01,1,1,1
  A,2026-01-01,1,1,1
  A,2026-04-11,2,1,1
  A,2026-07-20,1,1,1
  B,2026-06-09,1,1,1
  B,2026-09-17,1,,1
  """

const repairs_csv = "wagon,date,part\nA,2026-04-11,wheels\n"

// Runs a scene on a machine that has those three files.
pub fn with_tool(scene: fn()) {
  given = [
    ("rates.csv", rates_csv),
    ("inspections.csv", inspections_csv),
    ("repairs.csv", repairs_csv),
  ]
  scenarios.run(main, autostart: false, files: given.map(x => (x.0, x.1.bytes)), scene)
}

const three_leases = "A,2027-04-30\nB,2027-03-31\nC,2027-04-15"

fn forecast_with(list: Str, options: Str) -> CommandResult {
  write_file("calls.csv", list)
  run_command("forecast 3/3/3 {plan_with_visits} --calls calls.csv {options}")
}

fn calls_with(options: Str) -> CommandResult {
  run_command("calls 3/3/3 {plan_with_visits} {options}")
}

fn calls_around(list: Str, options: Str = "") -> CommandResult {
  write_file("agreed.csv", list)
  calls_with("--return-days 120 --call-cost 50 --agreed agreed.csv {options}")
}

// Worn wheels take 11 hours, and about a quarter of these wagons come home in a month.
fn calls_for_worn(ids: [Str], agreed: Str, capacity: Str) -> CommandResult {
  write_plan(Fleet { ..worn_wagons(ids.map(id => "{id}")), capacity })
  write_file("agreed.csv", "wagon,month\n{agreed}")
  calls_with("--return-days 121 --agreed agreed.csv")
}

fn no_list(wagon_count: Int, reason: Str) -> CommandResult {
  refused(3, "3/3/3 doesn't fit {reason} hours", premises(wagon_count, 121))
}

fn wagons_and_months(listed: CommandResult) -> List<Text> {
  expect listed.exit_code == 0
  csv.rows(listed.stdout, ',')[1..].map(row => "{row[0]},{row[1]}")
}

// The workshop has no hours, until a test gives it some.
fn any_fleet(lease_months: [Int], seed: Int, edit rng: random.Rng) -> Fleet {
  (inspections, repairs) = any_records(edit rng).shuffled_rows(edit rng)
  leases = List.filled_by(6, wagon => "{id_of(wagon)},2027-0{lease_months[wagon]}-01").join("\n")
  rates = samples.uneven_rates(3, [1.0, 900.0][rng.below(2)], seed).to_csv()
  Fleet { inspections, repairs, leases, capacity: "2027-01,0", rates }
}

fn expect_repeat_refused(command: Str, option: Str) {
  expect run_command(command) == refused(2, "{option} was given twice, but takes one file")
}

test "forecast prints each month until the last lease ends" with scenarios {
  with_tool(() => {
    write_plan(one_wagon)
    expect run_command("forecast 2/2/2 {plan_files} --visit-cost 100 --visit-hours 1.5")
      == CommandResult {
        stdout: """
          On lease in 2027-01: 1 wagon, coming home every 20 days on average.
          Left out: 1 wagon not on lease.
          Overhauling wheels from grade 2, brakes from 2 and bodies from 2.

          Month    wagons  visits  wheels  brakes  bodies  overhauls  running  handback  hours  capacity  fits
          2027-01       1     1.0     1.0     0.0     0.0    1000.00    50.00      0.00   9.50      9.00  no
          2027-02       1     0.0     0.0     0.0     0.0       0.00     1.00     20.00   0.00      9.00  yes

          The expected cost is 1071.00: 1000.00 for overhauls, 51.00 for running and 20.00 at handback.

          """,
      }
  })
}

test "forecast points out a wagon with no lease, and a repair that it can't place" with scenarios {
  with_tool(() => {
    write_plan(Fleet { ..one_wagon, repairs: "A,2026-12-21,wheels\n\u{1b}[31mC,2026-01-01,body" })
    doubtful = run_command("forecast 2/2/2 {plan_files}")
    expect doubtful.stdout.contains("Left out: 2 wagons not on lease.")
    expect doubtful.stderr.contains("--same-day") and not doubtful.stderr.contains("\u{1b}")
    expect doubtful.stdout.contains("900.00 for overhauls")

    settled = run_command("forecast 2/2/2 {plan_files} --same-day inspection-first")
    expect not settled.stderr.contains("--same-day")
    expect settled.stdout.contains(": 0.00 for overhauls")
  })
}

test "forecast refuses what it can't forecast" with scenarios {
  with_tool(() => {
    write_plan(one_wagon)
    expect run_command("forecast 3/2/2 {plan_files}")
      == refused(1, "the rates only go up to grade 2")
    expect run_command("forecast 1/2/2 {plan_files}").exit_code == 2
    expect run_command("forecast 2/2/2 {plan_files} --from 2027-03") == CommandResult {
      exit_code: 1,
      stderr: """
        warning: the inspections end on 2026-12-21, 70 days before 2027-03. The forecast knows of none since.
        wagons: no wagon is on lease in 2027-03

        """,
    }

    expect run_command("forecast 2/2/2 {plan_files} --from 2026-12")
      == refused(1, "A is on lease, but has no inspection of all three parts before 2026-12")
    expect run_command("forecast 2/2/2 {plan_files} --visit-cost 1e300")
      == refused(1, "the costs or the hours add up to more than can be counted")
    expect run_command("forecast 2/2/2 {plan_files} --max-gap 5")
      == refused(1, "the records don't show how often wagons come home, so give --return-days")
    expect run_command("forecast 2/2/2 {plan_files} --max-gap 5 --return-days 90").stdout
      .contains("every 90 days")
  })
}

test "a lease that's open-ended isn't forecast for thousands of years" with scenarios {
  with_tool(() => {
    write_plan(Fleet { ..one_wagon, leases: "A,9999-12-31" })
    message = "a lease ends in 9999-12, but a forecast covers at most 100 years. "
      + "If it's open-ended, give the date that you're planning for"
    expect run_command("compare {plan_files}") == refused(1, message)
  })
}

test "a forecast covers a hundred years, and not a month more" with scenarios {
  with_tool(() => {
    write_plan(Fleet { ..one_wagon, leases: "A,2126-12-31" })
    expect rows_in(run_command("forecast 2/2/2 {plan_files}").stdout, "2").size == 1200
    write_plan(Fleet { ..one_wagon, leases: "A,2127-01-01" })
    expect run_command("forecast 2/2/2 {plan_files}").stderr.contains("a lease ends in 2127-01,")
  })
}

// Overhauling the wheels now takes 6 hours and saves money. Leaving them takes none.
test "compare recommends the cheapest policy only if the workshop has the hours" with scenarios {
  with_tool(() => {
    prices = samples.prices_csv.replace("wheels,2,900", "wheels,2,100")
    fleet = Fleet { ..one_wagon, rates: no_wear(3), prices }
    write_plan(Fleet { ..fleet, capacity: "2027-01,6\n2027-02,0" })
    expect run_command("compare {plan_files}").stdout
      .contains("Recommended: 2/3/3, at an expected cost of 119.00.")

    write_plan(Fleet { ..fleet, capacity: "2027-01,5.99\n2027-02,1000" })
    expect run_command("compare {plan_files}") == CommandResult {
      stdout: """
        On lease in 2027-01: 1 wagon, coming home every 20 days on average.
        Left out: 1 wagon not on lease.

        Policy   total  overhauls  running  handback  peak hours  fits
        2/3/3   119.00     100.00    12.00      7.00        6.00  no: 2027-01 needs 6.00 of 5.99 hours
        2/3/2   119.00     100.00    12.00      7.00        6.00  no: 2027-01 needs 6.00 of 5.99 hours
        2/2/3   119.00     100.00    12.00      7.00        6.00  no: 2027-01 needs 6.00 of 5.99 hours
        2/2/2   119.00     100.00    12.00      7.00        6.00  no: 2027-01 needs 6.00 of 5.99 hours
        3/3/3   329.00       0.00    22.00    307.00        0.00  yes
        3/3/2   329.00       0.00    22.00    307.00        0.00  yes
        3/2/3   329.00       0.00    22.00    307.00        0.00  yes
        3/2/2   329.00       0.00    22.00    307.00        0.00  yes

        Recommended: 3/3/3, at an expected cost of 329.00.
        That overhauls wheels from grade 3, brakes from 3 and bodies from 3.

        """,
    }
  })
}

test "compare recommends nothing if nothing fits, and exits with 3" with scenarios {
  with_tool(() => {
    write_plan(one_wagon)
    compared = run_command("compare {plan_files} --visit-hours 1.5")
    expect compared.exit_code == 3 and not compared.stdout.contains("Recommended")
    expect compared.stdout.contains("no: 2027-01 needs 9.50 of 9.00 hours")
  })
}

test "compare recommends a policy that needs just the hours that there are" with scenarios {
  with_tool(() => {
    prices = two_grade_prices.replace("900,8,", "900,8.8,")
    write_plan(Fleet { ..one_wagon, capacity: "2027-01,8.95", prices })
    compared = run_command("compare {plan_files} --visit-hours 0.15")
    expect compared.exit_code == 0 and compared.stdout.contains("8.95  yes")
  })
}

test "compare recommends the cheapest forecast that fits each month's capacity" (seed: u32)
    with scenarios {
  set_time_limit(120s)
  with_tool(() => {
    var rng = random.new(seed), leases = ""
    (inspections, repairs) = any_records(edit rng).shuffled_rows(edit rng)
    rates = samples.random_rates(3, [1.0, 900.0][rng.below(2)], seed).to_csv()
    prices = samples.prices_csv.replace("wheels,2,900", "wheels,2,100")

    // The first lease has the most months. Any other may have ended just before the start.
    ends = ["2026-12-31", "2027-01-01", "2027-02-28", "2027-03-01"]
    months = List.filled_by(6, wagon => if wagon == 0 { 3 } else { rng.below(4) })
    for wagon, count in months { leases.add("{id_of(wagon)},{ends[count]}\n") }

    fleet = Fleet { inspections, repairs, leases, capacity: "2027-01,0", rates, prices }
    write_plan(fleet)
    options = "{plan_files} --return-days 60"
    policies = ["3/3/3", "3/3/2", "3/2/3", "3/2/2", "2/3/3", "2/3/2", "2/2/3", "2/2/2"]
    var hours = List<List<Int>>(), costs = List<Int>()
    for policy in policies {
      printed = run_command("forecast {policy} {options}").stdout
      rows = rows_in(printed, "2027-")
      expect rows.map(row => row[1].to_int() else 0)
        == List.filled_by(3, month => months.count(count => count > month))
      hours.push(rows.map(row => hundredths(row[9])))
      costs.push(rows.sum(row => row[6..9].sum(cost => hundredths(cost))))
    }

    // Each month has just the hours that some policy needs then, or a hundredth less.
    room = List.filled_by(3, month => max(hours[rng.below(8)][month] - rng.below(2), 0))
    given = room.map(units => figure_of(units))
    write_plan(Fleet {
      ..fleet,
      capacity: "2027-03,{given[2]}\n2026-11,{given[0]}\n2027-04,0\n2027-02,{given[1]}\n2026-10,0",
    })

    fitting =
      List.filled_by(8, i => i).filter(i => every month in 0..3 { hours[i][month] <= room[month] })
    compared = run_command("compare {options}")
    recommended = rows_in(compared.stdout, "Recommended").map(row => "{row[1]}")
    match fitting.min_by(i => costs[i]) {
      some(best) => expect compared.exit_code == 0 and recommended == ["{policies[best]},"]
      none => expect compared.exit_code == 3 and recommended.is_empty()
    }
  })
}

// Every wagon has worn wheels and comes home in the first month. Only that work takes any hours.
test "work that's certain is billed at just its hours, however the other parts wear" (seed: u32)
    with scenarios {
  set_time_limit(120s)
  with_tool(() => {
    var rng = random.new(seed)
    rates = samples.uneven_rates(2, [0.0, 1.0, 40.0, 900.0, 1e6][rng.below(5)], seed).to_csv()
    var inspections = "", leases = ""
    wagon_count = 1 + rng.below([3, 200][rng.below(2)])
    for wagon in 0..wagon_count {
      inspections.add("{wagon},{2017 + rng.below(10)}-11-01,2,{1 + rng.below(2)},1\n")
      if rng.chance(0.3) { inspections.add("{wagon},2026-12-01,,,{1 + rng.below(2)}\n") }
      leases.add("{wagon},2027-0{1 + rng.below(3)}-01\n")
    }

    (overhaul, visit) = (rng.below(10_000), rng.below(1000))
    prices = two_grade_prices
      .replace("400,4,", "400,0,")
      .replace("3000,30,", "3000,0,")
      .replace("900,8,", "900,{figure_of(overhaul)},")
    write_plan(Fleet { inspections, leases, capacity: "2027-01,9", rates, prices })
    options = "{plan_files} --return-days 14 --visit-hours {figure_of(visit)}"
    printed = run_command("forecast 2/2/2 {options}").stdout
    expect rows_in(printed, "2027-01")[0][9] == figure_of(wagon_count * (overhaul + visit))
  })
}

// Two gaps of 100 days have ended. A's open gap has 243, B's none, and C's 69.
test "the days since each wagon was last home count toward how often they come" with scenarios {
  with_tool(() => {
    inspections = """
      A,2026-01-01,1,1,1
      A,2026-04-11,2,1,1
      B,2026-09-01,1,2,1
      B,2026-12-10,2,2,1
      C,2026-10-02,2,3,1
      """
    write_plan(Fleet { inspections, leases: three_leases, rates: steady_wear })
    expect run_command("forecast 3/3/3 {plan_with_visits}") == CommandResult {
      stdout: """
        On lease in 2027-01: 3 wagons, coming home every 256 days on average.
        Overhauling wheels from grade 3, brakes from 3 and bodies from 3.

        Month    wagons  visits  wheels  brakes  bodies  overhauls  running  handback  hours  capacity  fits
        2027-01       3     0.2     0.1     0.1     0.0     393.91   813.35      0.00   2.27    200.00  yes
        2027-02       3     0.2     0.1     0.1     0.0     399.02   805.53      0.00   2.27    200.00  yes
        2027-03       3     0.2     0.1     0.1     0.0     400.98   793.68   1239.82   2.27    200.00  yes
        2027-04       2     0.1     0.1     0.1     0.0     318.44   593.06   3712.65   1.80    200.00  yes

        The expected cost is 9470.44: 1512.35 for overhauls, 3005.62 for running and 4952.47 at handback.

        """,
    }
  })
}

// F isn't on lease, but has the latest inspection. A's open gap has 200 days, and B's 201.
test "an open gap runs to any wagon's latest inspection, within --max-gap" with scenarios {
  with_tool(() => {
    inspections = """
      A,2026-01-01,1,1,1
      A,2026-06-14,2,1,1
      A,2027-01-05,3,1,1
      B,2025-06-01,1,1,1
      B,2026-06-13,2,2,1
      C,2026-09-30,2,2,1
      C,2026-12-01,2,3,
      F,2026-12-01,1,1,1
      F,2026-12-31,1,1,1
      """
    write_plan(Fleet { inspections, leases: three_leases + "\nF,2026-12-31", rates: steady_wear })
    expect run_command("forecast 3/3/3 {plan_with_visits} --max-gap 200") == CommandResult {
      stdout: """
        On lease in 2027-01: 3 wagons, coming home every 228 days on average.
        Left out: 1 wagon not on lease.
        Overhauling wheels from grade 3, brakes from 3 and bodies from 3.

        Month    wagons  visits  wheels  brakes  bodies  overhauls  running  handback  hours  capacity  fits
        2027-01       3     0.3     0.1     0.2     0.0     500.99   902.47      0.00   2.92    200.00  yes
        2027-02       3     0.2     0.1     0.2     0.0     491.51   868.14      0.00   2.83    200.00  yes
        2027-03       3     0.2     0.1     0.2     0.0     479.84   832.68   1833.09   2.74    200.00  yes
        2027-04       2     0.1     0.1     0.1     0.0     303.39   522.97   3278.95   1.74    200.00  yes

        The expected cost is 10014.03: 1775.73 for overhauls, 3126.26 for running and 5112.04 at handback.

        """,
    }
  })
}

test "forecast warns of inspections that end 32 days before it, but not of repairs at 31"
    with scenarios {
  with_tool(() => {
    inspections = "A,2026-11-30,2,1,1\nA,2027-01-01,2,1,1\nB,2026-10-01,3,2,1\nC,2026-08-15,1,2,2"
    repairs = "B,2026-12-01,wheels"
    write_plan(Fleet { inspections, repairs, leases: three_leases, rates: steady_wear })
    expect run_command("forecast 3/3/3 {plan_with_visits} --return-days 120") == CommandResult {
      stdout: """
        On lease in 2027-01: 3 wagons, coming home every 120 days on average.
        Overhauling wheels from grade 3, brakes from 3 and bodies from 3.

        Month    wagons  visits  wheels  brakes  bodies  overhauls  running  handback  hours  capacity  fits
        2027-01       3     0.2     0.0     0.1     0.0     393.09   316.85      0.00   2.78    200.00  yes
        2027-02       3     0.2     0.0     0.1     0.0     390.61   317.76      0.00   2.70    200.00  yes
        2027-03       3     0.2     0.1     0.1     0.0     389.57   318.40    550.89   2.65    200.00  yes
        2027-04       2     0.1     0.0     0.1     0.0     308.04   224.22   2244.76   2.05    200.00  yes

        The expected cost is 5454.19: 1481.31 for overhauls, 1177.23 for running and 2795.65 at handback.

        """,
      stderr: old_records_warning("inspections", "2026-11-30", 32),
    }
  })
}

test "compare warns of repairs that end long before it, and still recommends" with scenarios {
  with_tool(() => {
    inspections = "A,2026-12-01,2,1,1\nB,2026-10-01,3,2,1\nC,2026-08-15,1,2,2"
    repairs = "B,2025-12-28,wheels\nC,2025-03-02,body"
    write_plan(Fleet { inspections, repairs, leases: three_leases, rates: steady_wear })
    options = "{plan_with_visits} --return-days 120"
    expect run_command("compare {options}") == CommandResult {
      stdout: """
        On lease in 2027-01: 3 wagons, coming home every 120 days on average.

        Policy     total  overhauls  running  handback  peak hours  fits
        3/3/3    8798.06    2809.74  2065.51   3922.81        5.43  yes
        3/2/3    9081.45    3405.66  1998.88   3676.91        7.38  yes
        2/3/3    9139.50    3707.06  1975.66   3456.78        7.67  yes
        2/2/3    9367.47    4245.96  1909.38   3212.13        9.50  yes
        3/3/2   10199.39    4685.22  2062.12   3452.05       11.88  yes
        3/2/2   10370.22    5168.58  1995.49   3206.15       13.53  yes
        2/3/2   10503.07    5544.78  1972.27   2986.02       14.05  yes
        2/2/2   10647.63    6000.28  1905.99   2741.36       15.64  yes

        Recommended: 3/3/3, at an expected cost of 8798.06.
        That overhauls wheels from grade 3, brakes from 3 and bodies from 3.

        """,
      stderr: old_records_warning("repairs", "2025-12-28", 369),
    }
  })
}

// Wagon 0 is on lease, and the others aren't.
test "each plan warns of just the files that end over 31 days before it" (seed: u32)
    with scenarios {
  set_time_limit(120s)
  with_tool(() => {
    var rng = random.new(seed), given = Records {}
    start = day_of("2027-01-01")
    given.inspections.push(Graded { wagon: 0, day: start - 369, grades: ["1", "2", "1"] })
    days = [9369, 269, 33, 32, 31, 1, 0, -131].map(days_before => start - days_before)
    for _ in 0..rng.below(4) {
      grades = Part.all.map(_ => any_grade(edit rng))
      given.inspections.push(Graded { wagon: rng.below(9), day: days[rng.below(8)], grades })
    }

    for _ in 0..rng.below(4) {
      given.repairs.push(Mended { wagon: rng.below(9), day: days[rng.below(8)], part: :body })
    }

    (inspections, repairs) = given.shuffled_rows(edit rng)
    write_plan(Fleet { inspections, repairs, leases: "{id_of(0)},2027-01-31" })
    var expected = ""
    for (file, dated) in [
      ("inspections", given.inspections.map(it => it.day)),
      ("repairs", given.repairs.map(it => it.day)),
    ] {
      if dated.filter(day => day < start).max() is some(last) and start - last > 31 {
        expected.add(old_records_warning(file, "{Date.from_day_number(last)}", start - last))
      }
    }

    for command in ["forecast 3/3/3", "compare", "calls 3/3/3"] {
      planned = run_command("{command} {plan_files} --return-days 100")
      expect planned.exit_code == 0
      warnings = planned.stderr.lines().filter(line => line.starts_with("warning: the "))
      expect warnings == expected.lines()
    }
  })
}

test "forecast allows for a printed list of calls in every figure" with scenarios {
  with_tool(() => {
    write_plan(Fleet { ..seven_wagons, capacity: "2027-01,29\n2027-02,14" })
    expect forecast_with(three_calls.stdout, "--return-days 120 --call-cost 50") == CommandResult {
      stdout: seven_premises(120) + """
        Overhauling wheels from grade 3, brakes from 3 and bodies from 3.
        Calls home: 3.

        Month    wagons  visits  wheels  brakes  bodies  overhauls  running  handback  hours  capacity  fits
        2027-01       6     1.8     1.1     0.8     0.3    4767.09  1381.14   3446.00  28.80     29.00  yes
        2027-02       5     1.0     0.3     1.0     0.0    1697.81   691.95      0.00  10.39     14.00  yes
        2027-03       5     0.6     0.1     0.6     0.0    1035.73   362.94      0.00   6.54     14.00  yes
        2027-04       5     0.1     0.0     0.0     0.0     163.53   202.48    364.50   1.01     14.00  yes
        2027-05       4     0.1     0.0     0.1     0.0     186.44   209.01    639.56   1.15     14.00  yes
        2027-06       3     0.1     0.0     0.1     0.0     150.87   161.94   1357.34   0.99     14.00  yes

        The expected cost is 16818.33: 8001.47 for overhauls, 3009.46 for running and 5807.40 at handback.

        """,
      stderr: seven_warning,
    }
  })
}

test "a call that's written by hand needn't fit, or overhaul anything" with scenarios {
  with_tool(() => {
    write_plan(Fleet {
      inspections: "A,2026-12-01,3,1,1\nB,2026-12-01,1,3,1\nC,2026-12-01,1,1,1",
      leases: "A,2027-03-31\nB,2027-03-31\nC,2027-03-31",
      capacity: "2027-01,18\n2027-02,0",
    })

    list = "month,wagon\n2027-03,C\n2027-01,B\n2027-01,A\n"
    expect forecast_with(list, "--return-days 110 --call-cost 75") == CommandResult {
      stdout: """
        On lease in 2027-01: 3 wagons, coming home every 110 days on average.
        Overhauling wheels from grade 3, brakes from 3 and bodies from 3.
        Calls home: 3.

        Month    wagons  visits  wheels  brakes  bodies  overhauls  running  handback  hours  capacity  fits
        2027-01       3     2.0     1.0     1.0     0.0    3650.00   700.00      0.00  19.00     18.00  no
        2027-02       3     0.0     0.0     0.0     0.0       0.00     0.00      0.00   0.00      0.00  yes
        2027-03       3     0.0     0.0     0.0     0.0      75.00     0.00      0.00   0.00      0.00  yes

        The expected cost is 4425.00: 3725.00 for overhauls, 700.00 for running and 0.00 at handback.

        """,
    }
  })
}

test "a call's cost does nothing with no list, or with an empty one" with scenarios {
  with_tool(() => {
    write_plan(Fleet { ..seven_wagons, capacity: "2027-01,29" })
    usual = run_command("forecast 3/3/3 {plan_with_visits} --return-days 120")
    expect usual.exit_code == 0 and not usual.stdout.contains("Calls")
    expect run_command("forecast 3/3/3 {plan_with_visits} --return-days 120 --call-cost 50")
      == usual
    expect forecast_with("wagon,month", "--return-days 120 --call-cost 50").stdout
      == usual.stdout.replace("bodies from 3.\n", "bodies from 3.\nCalls home: 0.\n")
    expect run_command("compare {plan_files} --call-cost 50").exit_code == 2
  })
}

test "forecast refuses a wagon that's called twice, or outside its lease" with scenarios {
  with_tool(() => {
    write_plan(Fleet {
      inspections: "WX7,2026-12-01,3,1,1\nWX8,2026-12-01,3,1,1",
      leases: "WX7,2027-02-28\nWX8,2027-06-30\nWX9,2026-12-31",
      capacity: "2027-01,50",
      rates: steady_wear,
    })

    for (row, message) in [
      ("WX7,2027-03", "WX7 isn't on lease in 2027-03 of this forecast"),
      ("WX7,2026-12", "WX7 isn't on lease in 2026-12 of this forecast"),
      ("WX9,2027-01", "WX9 isn't on lease in 2027-01 of this forecast"),
      ("wx7,2027-01", "wx7 isn't on lease in 2027-01 of this forecast"),
      (" WX8 ,2027-01", "WX8 has a call already"),
    ] {
      expect forecast_with("wagon,month\nWX8,2027-06\n{row}\n", "--return-days 110")
        == refused(1, "calls.csv: line 3: {message}")
    }

    expect forecast_with("wagon\nWX8", "--return-days 110")
      == refused(1, `calls.csv: there's no column "month"`)
    expect forecast_with("wagon,month\nWX8,2027-01", "--return-days 110 --call-cost 1e300")
      == refused(1, "the costs or the hours add up to more than can be counted")
  })
}

test "calls gives each wagon its best month if the workshop has the hours" with scenarios {
  with_tool(() => {
    write_plan(seven_wagons)
    expect calls_with("--return-days 120 --call-cost 50")
      == list_of_calls([a_in_january, b_in_january, g_in_january], "3, saving 2507.53", seven_notes)
  })
}

test "calls puts off the smaller savings if it hasn't, but not past --within" with scenarios {
  with_tool(() => {
    write_plan(Fleet { ..seven_wagons, capacity: "2027-01,29\n2027-02,14" })
    expect calls_with("--return-days 120 --call-cost 50 --within 3") == three_calls
    expect calls_with("--return-days 120 --call-cost 50 --within 2")
      == list_of_calls([a_in_january, b_in_february], "2, saving 1610.90", seven_notes)
  })
}

test "equal savings go to the earlier month, and then to the first id" with scenarios {
  with_tool(() => {
    write_plan(Fleet {
      inspections: "W9,2026-12-01,3,1,1\nW10,2026-12-01,3,1,1\nW2,2026-12-01,3,1,1",
      leases: "W9,2027-02-28\nW10,2027-02-28\nW2,2027-02-28",
      capacity: "2027-01,18\n2027-02,12",
      prices: three_grade_prices.replace(",40,", ",0,").replace(",400,", ",0,"),
    })

    rows = ["W10,2027-01,1.00,0.00,0.00,11.00,290.34", "W2,2027-02,0.70,0.00,0.00,7.66,290.34"]
    expect calls_with("--return-days 100")
      == list_of_calls(rows, "2, saving 580.68", premises(3, 100))
  })
}

test "a call isn't taken if its wagon would wear out again in a month that's full" with scenarios {
  with_tool(() => {
    rates = Rates.new(Scale { worst: 3 }, (_, part) => if part == :wheels { 6.0 } else { 0.0 })
    write_plan(Fleet {
      inspections: "A,2026-12-31,3,1,1",
      leases: "A,2027-05-31",
      capacity: "2027-01,50\n2027-05,2.13",
      rates: rates.to_csv(),
      prices: three_grade_prices.replace(",400,", ",2000,"),
    })

    expect calls_with("--return-days 45") == list_of_calls(
      ["A,2027-02,0.38,0.00,0.00,4.24,181.82"],
      "1, saving 181.82",
      premises(1, 45),
    )
  })
}

test "calls prints no list if the policy doesn't fit without one" with scenarios {
  with_tool(() => {
    write_plan(Fleet { ..seven_wagons, capacity: "2027-01,200\n2027-03,5\n2027-04,200" })
    message = "3/3/3 doesn't fit even with no calls: 2027-03 needs 5.45 of 5.00 hours"
    expect calls_with("--return-days 120") == refused(3, message, seven_notes)
  })
}

test "calls prints just the header if no call saves a cent" with scenarios {
  with_tool(() => {
    write_plan(seven_wagons)
    expect calls_with("--return-days 30")
      == list_of_calls([], "0, saving 0.00", seven_warning + seven_premises(30))
    expect calls_with("--return-days 120 --call-cost 1e300")
      == list_of_calls([], "0, saving 0.00", seven_notes)

    // The call saves 600 in fifteen cases out of sixteen, which is 562.50.
    write_plan(Fleet {
      inspections: "A,2026-12-01,3,1,1",
      leases: "A,2027-01-31",
      capacity: "2027-01,11",
    })

    expect calls_with("--return-days 487 --call-cost 562.496")
      == list_of_calls([], "0, saving 0.00", premises(1, 487))
    row = "A,2027-01,1.00,0.00,0.00,11.00,0.01"
    expect calls_with("--return-days 487 --call-cost 562.494")
      == list_of_calls([row], "1, saving 0.01", premises(1, 487))
  })
}

test "calls refuses what forecast does, and options that are out of range" with scenarios {
  with_tool(() => {
    write_plan(one_wagon)
    for options in [
      "3/2/2 {plan_files}",
      "2/2/2 {plan_files} --from 2027-03",
      "2/2/2 {plan_files} --from 2026-12",
      "2/2/2 {plan_files} --visit-cost 1e300",
      "2/2/2 {plan_files} --max-gap 5",
    ] {
      listed = run_command("calls {options}")
      expect listed.exit_code == 1 and listed == run_command("forecast {options}")
    }

    expect run_command("calls 2/2/2 {plan_files} --within 24").exit_code == 0
    for option in ["--within 0", "--within 25", "--within 1.5", "--call-cost -1", "--calls x"] {
      expect run_command("calls 2/2/2 {plan_files} {option}").exit_code == 2
    }
  })
}

test "an agreed call keeps its month, though another would save more" with scenarios {
  with_tool(() => {
    write_plan(seven_wagons)
    expect calls_around("wagon,month\nB,2027-03\n")
      == list_of_calls([a_in_january, g_in_january, b_in_march], "3, saving 2037.15", seven_notes)
  })
}

test "agreed calls come first in their month, in order of their ids" with scenarios {
  with_tool(() => {
    write_plan(seven_wagons)
    expect calls_around("month,note,wagon\n2027-01,by phone,G\n2027-01,by letter,B\n")
      == list_of_calls([b_in_january, g_in_january, a_in_january], "3, saving 2507.53", seven_notes)
  })
}

test "the other calls get the hours that the agreed ones leave" with scenarios {
  with_tool(() => {
    write_plan(Fleet { ..seven_wagons, capacity: "2027-01,29\n2027-02,14" })
    expect calls_around("wagon,month\nG,2027-01\n", "--within 3")
      == list_of_calls([g_in_january, a_in_february, b_in_march], "3, saving 1781.01", seven_notes)
    expect calls_around("wagon,month\n", "--within 3") == three_calls
  })
}

test "an agreed call may lose money, or save nothing" with scenarios {
  with_tool(() => {
    write_plan(seven_wagons)
    loss = `"C","2027-02","0.01","0.01","0.00","0.20","-37.60"`
    expect calls_around("wagon,month\nC,2027-02\n") == list_of_calls(
      [a_in_january, b_in_january, g_in_january, loss],
      "4, saving 2469.93",
      seven_notes,
    )

    // The call saves 562.50, and a loss that's rounded away has no sign.
    write_plan(Fleet {
      inspections: "A,2026-12-01,3,1,1",
      leases: "A,2027-01-31",
      capacity: "2027-01,11",
    })

    write_file("agreed.csv", "wagon,month\nA,2027-01")
    options = "--return-days 487 --agreed agreed.csv --call-cost"
    expect calls_with("{options} 562.504")
      == list_of_calls(["A,2027-01,1.00,0.00,0.00,11.00,0.00"], "1, saving 0.00", premises(1, 487))
    cent = `"A","2027-01","1.00","0.00","0.00","11.00","-0.01"`
    expect calls_with("{options} 562.506")
      == list_of_calls([cent], "1, saving -0.01", premises(1, 487))
    too_large = calls_with("{options} 1e300")
    expect too_large.exit_code == 1 and too_large.stdout == ""
    expect too_large.stderr.ends_with("add up to more than can be counted\n")
  })
}

test "agreed calls are refused as forecast's are, and past --within" with scenarios {
  with_tool(() => {
    write_plan(Fleet {
      ..seven_wagons,
      inspections: seven_wagons.inspections.replace("B,", "WX7,"),
      leases: seven_wagons.leases.replace("B,", "WX7,"),
    })

    expect calls_around("wagon,month\nWX7,2027-03\n", "--within 3").exit_code == 0
    expect calls_around("wagon,month\nWX7,2027-04\n", "--within 3") == refused(
      1,
      "agreed.csv: line 2: WX7 is called in 2027-04, which is past --within 3",
      seven_warning,
    )
    expect calls_around("wagon,month\nWX7,2027-02\nA,2027-01\nWX7,2027-03\n")
      == refused(1, "agreed.csv: line 4: WX7 has a call already", seven_warning)
    for rows in ["WX7,2027-06", "WX7,2026-12", "F,2027-01", "Z,2027-01", "A,soon", ",2027-01"] {
      listed = calls_around("wagon,month\n{rows}")
      expect listed.exit_code == 1
      expect listed
        == run_command("forecast 3/3/3 {plan_with_visits} --return-days 120 --calls agreed.csv")
    }

    expect calls_with("--agreed x") == refused(2, `"x": no such file or folder`, seven_warning)
    for command in ["forecast 3/3/3 {plan_with_visits}", "compare {plan_files}"] {
      expect run_command("{command} --agreed agreed.csv").exit_code == 2
    }
  })
}

test "calls prints no list if the agreed calls overload the workshop" with scenarios {
  with_tool(() => {
    both = "A,2027-01\nB,2027-01"
    expect wagons_and_months(calls_for_worn(["A", "B"], both, "2027-01,22")).join("\n") == both
    expect calls_for_worn(["A", "B"], both, "2027-01,21.99")
      == no_list(2, "with the agreed calls: 2027-01 needs 22.00 of 21.99")

    // February has room for B, but that doesn't help January.
    expect calls_for_worn(["A", "B"], "A,2027-01", "2027-01,13\n2027-02,50")
      == no_list(2, "with the agreed calls: 2027-01 needs 13.77 of 13.00")
  })
}

test "an agreed call may take the room that one other call makes, agreed or not" with scenarios {
  with_tool(() => {
    capacity = "2027-01,30\n2027-02,9"
    for agreed in ["A,2027-02\nB,2027-01", "A,2027-02"] {
      expect wagons_and_months(calls_for_worn(["A", "B"], agreed, capacity))
        == ["B,2027-01", "A,2027-02"]
    }

    // Here it takes two, and neither is taken, since February wouldn't fit with just that one.
    expect calls_for_worn(["A", "B", "C"], "A,2027-02", capacity)
      == no_list(3, "with the agreed calls: 2027-02 needs 12.38 of 9.00")
    all = "B,2027-01\nC,2027-01\nA,2027-02"
    expect wagons_and_months(calls_for_worn(["A", "B", "C"], all, capacity)).join("\n") == all
  })
}

test "the policy has to fit with no calls, even if some are agreed" with scenarios {
  with_tool(() => {
    expect calls_for_worn(["A"], "A,2027-01", "2027-01,11\n2027-02,2")
      == no_list(1, "even with no calls: 2027-02 needs 2.08 of 2.00")
  })
}

test "ids are printed as pairs prints them, and read back, whatever they hold" (seed: u32)
    with scenarios {
  set_time_limit(120s)
  with_tool(() => {
    var rng = random.new(seed), ids = Set.of<Text>(["=A", "'=A", "''=A"])
    pieces = ["=", "'", "-", "+", "@", ",", ";", `"`, "\n", "A", "0", "é", "a b", "a\t=b"]
    for _ in 0..8 {
      ids.add(List.filled_by(1 + rng.below(4), _ => pieces[rng.below(pieces.size)]).join(""))
    }

    write_plan(worn_wagons(ids.keys()))
    listed = calls_with("--return-days 100").stdout
    expect first_cells(listed) == first_cells(run_command("pairs {record_files} --grades 3").stdout)
    printed = forecast_with(listed, "--return-days 100").stdout
    expect printed.contains("Calls home: {ids.size}.")
    expect rows_in(printed, "2027-").map(row => row[9]) == ["{11 * ids.size}.00", "0.00"]

    // As agreed calls they're kept, and still read back when their rows are quoted for a loss.
    write_file("agreed.csv", listed)
    again = "--return-days 100 --agreed agreed.csv"
    losses = calls_with("{again} --call-cost 9000").stdout
    expect first_cells(losses) == first_cells(listed)
    write_file("agreed.csv", losses)
    expect calls_with(again).stdout == listed
  })
}

test "an id that's typed into a list of calls needs no mark" with scenarios {
  with_tool(() => {
    write_plan(worn_wagons(["=A", "'=B"]))
    expect forecast_with("wagon,month\n=A,2027-01\n'=B,2027-02", "").stdout
      .contains("Calls home: 2.")
    expect forecast_with("wagon,month\n=A,2027-01\n'=A,2027-02", "")
      == refused(1, "calls.csv: line 3: =A has a call already")
  })
}

test "given the list from calls, forecast fits, keeps every wagon and saves as much" (seed: u32)
    with scenarios {
  set_time_limit(120s)
  with_tool(() => {
    var rng = random.new(seed)
    lease_months = List.filled_by(6, _ => 1 + rng.below(6))
    fleet = any_fleet(lease_months, seed, edit rng)
    write_plan(fleet)
    options = "--return-days 150 --call-cost 20"
    usual = rows_in(run_command("forecast 3/3/3 {plan_with_visits} {options}").stdout, "2027-")
    room = usual.map(
      row => "{row[0]},{figure_of(hundredths(row[9]) + rng.below([1, 3000][rng.below(2)]))}"
    )
    write_plan(Fleet { ..fleet, capacity: room.join("\n") })

    listed = calls_with(options)
    expect listed.exit_code == 0
    called = rows_in(forecast_with(listed.stdout, options).stdout, "2027-")
    expect called.all(row => row[11] == "yes")
    expect called.map(row => row[1]) == usual.map(row => row[1])

    // Each of these figures was rounded by up to half a cent.
    savings = csv.rows(listed.stdout, ',')[1..].map(row => hundredths(row[6]))
    costs = [usual, called].map(rows => rows.sum(row => row[6..9].sum(cost => hundredths(cost))))
    expect savings.all(saving => saving > 0)
    expect 2 * (costs[0] - costs[1] - savings.sum()).abs() <= savings.size + 6 * usual.size
  })
}

test "a list that's planned again fits and has every agreed call, or isn't printed" (seed: u32)
    with scenarios {
  set_time_limit(120s)
  with_tool(() => {
    var rng = random.new(seed), agreed = List<Text>()
    lease_months = List.filled_by(6, _ => 1 + rng.below(6))
    fleet = any_fleet(lease_months, seed, edit rng)
    write_plan(fleet)
    options = "--return-days 120 --call-cost 50"
    usual = rows_in(run_command("forecast 3/3/3 {plan_with_visits} {options}").stdout, "2027-")
    room = usual.map(row => "{row[0]},{figure_of(hundredths(row[9]) + rng.below(6000))}")
    write_plan(Fleet { ..fleet, capacity: room.join("\n") })
    for wagon, months in lease_months {
      if rng.below(2) == 0 { agreed.push("{id_of(wagon)},2027-0{1 + rng.below(months)}") }
    }

    list = "wagon,month\n" + agreed.join("\n")
    listed = calls_around(list)
    rng.shuffle(edit agreed)
    expect calls_around("wagon,month\n" + agreed.join("\n")) == listed
    if listed.exit_code == 3 {
      full = rows_in(forecast_with(list, options).stdout, "2027-").filter(row => row[11] == "no")
      expect listed.stdout == "" and not full.is_empty()
      expect listed.stderr.ends_with(": {full[0][0]} needs {full[0][9]} of {full[0][10]} hours\n")
      return
    }

    printed = wagons_and_months(listed)
    expect agreed.all(call => printed.has(call))
    expect Set.of(first_cells(listed.stdout)).size == printed.size
    called = rows_in(forecast_with(listed.stdout, options).stdout, "2027-")
    expect called.size == usual.size and called.all(row => row[11] == "yes")
  })
}

test "a second file of agreed calls or of repairs is refused, and not put in the first one's place"
    with scenarios {
  with_tool(() => {
    write_plan(seven_wagons)
    write_file("march.csv", "wagon,month\nB,2027-03\n")
    write_file("january.csv", "wagon,month\nA,2027-01\n")
    agreed = "--agreed march.csv --agreed january.csv"
    expect_repeat_refused("calls 3/3/3 {plan_with_visits} --return-days 120 {agreed}", "--agreed")

    write_records("A,2025-01-01,1,1,1\nA,2026-01-01,2,1,1", "A,2025-03-01,wheels")
    write_file("more.csv", "wagon,date,part\n")
    expect_repeat_refused("pairs {record_files} --repairs more.csv --grades 2", "--repairs")
  })
}

// It finds the options in the help, so one that's added later has to refuse a second file too.
test "no option drops a file, except that the last rates, prices and capacity win" with scenarios {
  set_time_limit(120s)
  with_tool(() => {
    write_plan(one_wagon)
    write_file("calls.csv", "wagon,month")
    write_file("agreed.csv", "wagon,month")
    command = each(
      "fit {record_files} --grades 2",
      "pairs {record_files} --grades 2",
      "chances --rates rates.csv --start 1/1/1 --days 1",
      "forecast 2/2/2 {plan_files} --calls calls.csv",
      "compare {plan_files}",
      "calls 2/2/2 {plan_files} --agreed agreed.csv",
    )
    (name, rest) = command.cut(' ')
    help = run_command("{name} --help").stdout
    options = rows_in(help, "  --").filter(row => row[1] == "PATH").map(row => row[0])
    expect not options.is_empty()
    for option in options {
      for first in ["{option} {option[2..]}.csv", "{option} missing.csv", "{option}=missing.csv"] {
        twice = "{name} {first} {rest else ""}"
        if option is "--rates" | "--prices" | "--capacity" {
          expect run_command(twice) == run_command(command)
        } else {
          expect_repeat_refused(twice, option)
        }
      }
    }
  })
}

test "a file that's missing or wrong is named" with scenarios {
  with_tool(() => {
    expect run_command("chances --rates x --start 1/1/1 --days 1")
      == refused(2, `"x": no such file or folder`)
    write_file("x", rates_csv.replace("2,1,2,0,0,0\n", ""))
    expect run_command("chances --rates x --start 1/1/1 --days 1")
      == refused(1, "x: there's no row for 2/1/2")
  })
}

test "a reader that goes away ends the tool with 141" with scenarios {
  with_tool(() => {
    process = start_command("chances --rates rates.csv --start 1/1/1 --days 1")
    process.close_output()
    expect process.wait_for_exit(1m) == 141
  })
}
