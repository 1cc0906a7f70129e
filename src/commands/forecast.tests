// The command `forecast`, with no list of calls.
import random
import server/scenarios { CommandResult, run_command }
import /src/main { with_tool }
import /src/samples
import ./helpers/files {
  Fleet, one_wagon, plan_files, plan_with_visits, steady_wear, three_leases, two_grade_prices,
  write_plan,
}
import ./helpers/printed { figure_of, refused, rows_in }

test "forecast prints each month until the last lease ends" with scenarios {
  with_tool(() => {
    write_plan(one_wagon)
    expect run_command("forecast 2/2/2 {plan_files} --visit-cost 100 --visit-hours 1.5")
      == CommandResult {
        stdout: """
          On lease in 2027-01: 1 wagon, coming home every 20 days on average.
          Left out: 1 wagon not on lease.
          Overhauling wheels from grade 2, brakes from 2 and bodies from 2.

          Month    wagons  visits  wheels  brakes  bodies  overhauls  running  handback  hours  capacity  fits
          2027-01       1     1.0     1.0     0.0     0.0    1000.00    50.00      0.00   9.50      9.00  no
          2027-02       1     0.0     0.0     0.0     0.0       0.00     1.00     20.00   0.00      9.00  yes

          The expected cost is 1071.00: 1000.00 for overhauls, 51.00 for running and 20.00 at handback.

          """,
      }
  })
}

test "forecast points out a wagon with no lease, and a repair that it can't place" with scenarios {
  with_tool(() => {
    write_plan(Fleet { ..one_wagon, repairs: "A,2026-12-21,wheels\n\u{1b}[31mC,2026-01-01,body" })
    doubtful = run_command("forecast 2/2/2 {plan_files}")
    expect doubtful.stdout.contains("Left out: 2 wagons not on lease.")
    expect doubtful.stderr.contains("--same-day") and not doubtful.stderr.contains("\u{1b}")
    expect doubtful.stdout.contains("900.00 for overhauls")

    settled = run_command("forecast 2/2/2 {plan_files} --same-day inspection-first")
    expect not settled.stderr.contains("--same-day")
    expect settled.stdout.contains(": 0.00 for overhauls")
  })
}

test "forecast refuses what it can't forecast" with scenarios {
  with_tool(() => {
    write_plan(one_wagon)
    expect run_command("forecast 3/2/2 {plan_files}")
      == refused(1, "the rates only go up to grade 2")
    expect run_command("forecast 1/2/2 {plan_files}").exit_code == 2
    expect run_command("forecast 2/2/2 {plan_files} --from 2027-03") == CommandResult {
      exit_code: 1,
      stderr: """
        warning: the inspections end on 2026-12-21, 70 days before 2027-03. The forecast knows of none since.
        wagons: no wagon is on lease in 2027-03

        """,
    }

    expect run_command("forecast 2/2/2 {plan_files} --from 2026-12")
      == refused(1, "A is on lease, but has no inspection of all three parts before 2026-12")
    expect run_command("forecast 2/2/2 {plan_files} --visit-cost 1e300")
      == refused(1, "the costs or the hours add up to more than can be counted")
    expect run_command("forecast 2/2/2 {plan_files} --max-gap 5")
      == refused(1, "the records don't show how often wagons come home, so give --return-days")
    expect run_command("forecast 2/2/2 {plan_files} --max-gap 5 --return-days 90").stdout
      .contains("every 90 days")
  })
}

test "a lease that's open-ended isn't forecast for thousands of years" with scenarios {
  with_tool(() => {
    write_plan(Fleet { ..one_wagon, leases: "A,9999-12-31" })
    message = "a lease ends in 9999-12, but a forecast covers at most 100 years. "
      + "If it's open-ended, give the date that you're planning for"
    expect run_command("compare {plan_files}") == refused(1, message)
  })
}

test "a forecast covers a hundred years, and not a month more" with scenarios {
  with_tool(() => {
    write_plan(Fleet { ..one_wagon, leases: "A,2126-12-31" })
    expect rows_in(run_command("forecast 2/2/2 {plan_files}").stdout, "2").size == 1200
    write_plan(Fleet { ..one_wagon, leases: "A,2127-01-01" })
    expect run_command("forecast 2/2/2 {plan_files}").stderr.contains("a lease ends in 2127-01,")
  })
}

// Every wagon has worn wheels and comes home in the first month. Only that work takes any hours.
test "work that's certain is billed at just its hours, however the other parts wear" (seed: u32)
    with scenarios {
  set_time_limit(120s)
  with_tool(() => {
    var rng = random.new(seed)
    rates = samples.uneven_rates(2, [0.0, 1.0, 40.0, 900.0, 1e6][rng.below(5)], seed).to_csv()
    var inspections = "", leases = ""
    wagon_count = 1 + rng.below([3, 200][rng.below(2)])
    for wagon in 0..wagon_count {
      inspections.add("{wagon},{2017 + rng.below(10)}-11-01,2,{1 + rng.below(2)},1\n")
      if rng.chance(0.3) { inspections.add("{wagon},2026-12-01,,,{1 + rng.below(2)}\n") }
      leases.add("{wagon},2027-0{1 + rng.below(3)}-01\n")
    }

    (overhaul, visit) = (rng.below(10_000), rng.below(1000))
    prices = two_grade_prices
      .replace("400,4,", "400,0,")
      .replace("3000,30,", "3000,0,")
      .replace("900,8,", "900,{figure_of(overhaul)},")
    write_plan(Fleet { inspections, leases, capacity: "2027-01,9", rates, prices })
    options = "{plan_files} --return-days 14 --visit-hours {figure_of(visit)}"
    printed = run_command("forecast 2/2/2 {options}").stdout
    expect rows_in(printed, "2027-01")[0][9] == figure_of(wagon_count * (overhaul + visit))
  })
}

// Two gaps of 100 days have ended. A's open gap has 243, B's none, and C's 69.
test "the days since each wagon was last home count toward how often they come" with scenarios {
  with_tool(() => {
    inspections = """
      A,2026-01-01,1,1,1
      A,2026-04-11,2,1,1
      B,2026-09-01,1,2,1
      B,2026-12-10,2,2,1
      C,2026-10-02,2,3,1
      """
    write_plan(Fleet { inspections, leases: three_leases, rates: steady_wear })
    expect run_command("forecast 3/3/3 {plan_with_visits}") == CommandResult {
      stdout: """
        On lease in 2027-01: 3 wagons, coming home every 256 days on average.
        Overhauling wheels from grade 3, brakes from 3 and bodies from 3.

        Month    wagons  visits  wheels  brakes  bodies  overhauls  running  handback  hours  capacity  fits
        2027-01       3     0.2     0.1     0.1     0.0     393.91   813.35      0.00   2.27    200.00  yes
        2027-02       3     0.2     0.1     0.1     0.0     399.02   805.53      0.00   2.27    200.00  yes
        2027-03       3     0.2     0.1     0.1     0.0     400.98   793.68   1239.82   2.27    200.00  yes
        2027-04       2     0.1     0.1     0.1     0.0     318.44   593.06   3712.65   1.80    200.00  yes

        The expected cost is 9470.44: 1512.35 for overhauls, 3005.62 for running and 4952.47 at handback.

        """,
    }
  })
}

// F isn't on lease, but has the latest inspection. A's open gap has 200 days, and B's 201.
test "an open gap runs to any wagon's latest inspection, within --max-gap" with scenarios {
  with_tool(() => {
    inspections = """
      A,2026-01-01,1,1,1
      A,2026-06-14,2,1,1
      A,2027-01-05,3,1,1
      B,2025-06-01,1,1,1
      B,2026-06-13,2,2,1
      C,2026-09-30,2,2,1
      C,2026-12-01,2,3,
      F,2026-12-01,1,1,1
      F,2026-12-31,1,1,1
      """
    write_plan(Fleet { inspections, leases: three_leases + "\nF,2026-12-31", rates: steady_wear })
    expect run_command("forecast 3/3/3 {plan_with_visits} --max-gap 200") == CommandResult {
      stdout: """
        On lease in 2027-01: 3 wagons, coming home every 228 days on average.
        Left out: 1 wagon not on lease.
        Overhauling wheels from grade 3, brakes from 3 and bodies from 3.

        Month    wagons  visits  wheels  brakes  bodies  overhauls  running  handback  hours  capacity  fits
        2027-01       3     0.3     0.1     0.2     0.0     500.99   902.47      0.00   2.92    200.00  yes
        2027-02       3     0.2     0.1     0.2     0.0     491.51   868.14      0.00   2.83    200.00  yes
        2027-03       3     0.2     0.1     0.2     0.0     479.84   832.68   1833.09   2.74    200.00  yes
        2027-04       2     0.1     0.1     0.1     0.0     303.39   522.97   3278.95   1.74    200.00  yes

        The expected cost is 10014.03: 1775.73 for overhauls, 3126.26 for running and 5112.04 at handback.

        """,
    }
  })
}
