// Every plan's warnings of records that end long before it.
import random
import time { Date }
import server/scenarios { CommandResult, run_command }
import /src/condition { Part }
import /src/main { with_tool }
import ./helpers/files {
  Fleet, plan_files, plan_with_visits, steady_wear, three_leases, write_plan,
}
import ./helpers/generated { Graded, Mended, Records, any_grade, day_of, id_of }
import ./helpers/printed { old_records_warning }

test "forecast warns of inspections that end 32 days before it, but not of repairs at 31"
    with scenarios {
  with_tool(() => {
    inspections = "A,2026-11-30,2,1,1\nA,2027-01-01,2,1,1\nB,2026-10-01,3,2,1\nC,2026-08-15,1,2,2"
    repairs = "B,2026-12-01,wheels"
    write_plan(Fleet { inspections, repairs, leases: three_leases, rates: steady_wear })
    expect run_command("forecast 3/3/3 {plan_with_visits} --return-days 120") == CommandResult {
      stdout: """
        On lease in 2027-01: 3 wagons, coming home every 120 days on average.
        Overhauling wheels from grade 3, brakes from 3 and bodies from 3.

        Month    wagons  visits  wheels  brakes  bodies  overhauls  running  handback  hours  capacity  fits
        2027-01       3     0.2     0.0     0.1     0.0     393.09   316.85      0.00   2.78    200.00  yes
        2027-02       3     0.2     0.0     0.1     0.0     390.61   317.76      0.00   2.70    200.00  yes
        2027-03       3     0.2     0.1     0.1     0.0     389.57   318.40    550.89   2.65    200.00  yes
        2027-04       2     0.1     0.0     0.1     0.0     308.04   224.22   2244.76   2.05    200.00  yes

        The expected cost is 5454.19: 1481.31 for overhauls, 1177.23 for running and 2795.65 at handback.

        """,
      stderr: old_records_warning("inspections", "2026-11-30", 32),
    }
  })
}

test "compare warns of repairs that end long before it, and still recommends" with scenarios {
  with_tool(() => {
    inspections = "A,2026-12-01,2,1,1\nB,2026-10-01,3,2,1\nC,2026-08-15,1,2,2"
    repairs = "B,2025-12-28,wheels\nC,2025-03-02,body"
    write_plan(Fleet { inspections, repairs, leases: three_leases, rates: steady_wear })
    options = "{plan_with_visits} --return-days 120"
    expect run_command("compare {options}") == CommandResult {
      stdout: """
        On lease in 2027-01: 3 wagons, coming home every 120 days on average.

        Policy     total  overhauls  running  handback  peak hours  fits
        3/3/3    8798.06    2809.74  2065.51   3922.81        5.43  yes
        3/2/3    9081.45    3405.66  1998.88   3676.91        7.38  yes
        2/3/3    9139.50    3707.06  1975.66   3456.78        7.67  yes
        2/2/3    9367.47    4245.96  1909.38   3212.13        9.50  yes
        3/3/2   10199.39    4685.22  2062.12   3452.05       11.88  yes
        3/2/2   10370.22    5168.58  1995.49   3206.15       13.53  yes
        2/3/2   10503.07    5544.78  1972.27   2986.02       14.05  yes
        2/2/2   10647.63    6000.28  1905.99   2741.36       15.64  yes

        Recommended: 3/3/3, at an expected cost of 8798.06.
        That overhauls wheels from grade 3, brakes from 3 and bodies from 3.

        """,
      stderr: old_records_warning("repairs", "2025-12-28", 369),
    }
  })
}

// Wagon 0 is on lease, and the others aren't.
test "each plan warns of just the files that end over 31 days before it" (seed: u32)
    with scenarios {
  set_time_limit(120s)
  with_tool(() => {
    var rng = random.new(seed), given = Records {}
    start = day_of("2027-01-01")
    given.inspections.push(Graded { wagon: 0, day: start - 369, grades: ["1", "2", "1"] })
    days = [9369, 269, 33, 32, 31, 1, 0, -131].map(days_before => start - days_before)
    for _ in 0..rng.below(4) {
      grades = Part.all.map(_ => any_grade(edit rng))
      given.inspections.push(Graded { wagon: rng.below(9), day: days[rng.below(8)], grades })
    }

    for _ in 0..rng.below(4) {
      given.repairs.push(Mended { wagon: rng.below(9), day: days[rng.below(8)], part: :body })
    }

    (inspections, repairs) = given.shuffled_rows(edit rng)
    write_plan(Fleet { inspections, repairs, leases: "{id_of(0)},2027-01-31" })
    var expected = ""
    for (file, dated) in [
      ("inspections", given.inspections.map(it => it.day)),
      ("repairs", given.repairs.map(it => it.day)),
    ] {
      if dated.filter(day => day < start).max() is some(last) and start - last > 31 {
        expected.add(old_records_warning(file, "{Date.from_day_number(last)}", start - last))
      }
    }

    for command in ["forecast 3/3/3", "compare", "calls 3/3/3"] {
      planned = run_command("{command} {plan_files} --return-days 100")
      expect planned.exit_code == 0
      warnings = planned.stderr.lines().filter(line => line.starts_with("warning: the "))
      expect warnings == expected.lines()
    }
  })
}
