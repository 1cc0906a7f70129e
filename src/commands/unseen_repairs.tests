// `fit`'s warnings of repairs that no inspection saw coming.
import random
import server/scenarios { CommandResult, run_command, write_file }
import /src/condition { Part }
import /src/main { with_tool }
import ./helpers/files { record_files, write_records }
import ./helpers/generated { Graded, Mended, Records, any_same_day, day_of }

fn unseen_warning(counts: Str) -> Text {
  "warning: unseen repairs to {counts}. "
    + "Wear that no inspection saw is left out, so forecasts may be too low."
}

fn unseen_warnings_in(stderr: Str) -> List<Text> {
  stderr.lines().filter(line => line.contains("unseen")).map(line => "{line}")
}

// Fits these rows, along with two wagons that wear and are never repaired.
fn fit_rows(inspections: Str, repairs: Str, options: Str = "") -> CommandResult {
  worn = "A,2025-01-01,1,1,1\nA,2026-01-01,2,1,1\nB,2025-01-01,1,1,1\nB,2026-01-01,1,2,1"
  write_records("{worn}\n{inspections}", repairs)
  run_command("fit {record_files} --grades 2 {options}".trim_end())
}

// The rates are those of the two wagons alone, and there are just these warnings of unseen repairs.
fn expect_only_warned(fitted: CommandResult, counts: [Str]) {
  expect unseen_warnings_in(fitted.stderr) == counts.map(one => unseen_warning(one))
  expect fitted.exit_code == 0
  expect fitted.stdout == """
    wheels,brakes,body,wheels_per_year,brakes_per_year,body_per_year
    1,1,1,0.560133,0.560133,0.139392
    1,1,2,0.509284,0.509284,0.000000
    1,2,1,0.482160,0.000000,0.140733
    1,2,2,0.509284,0.000000,0.000000
    2,1,1,0.000000,0.482160,0.140733
    2,1,2,0.000000,0.509284,0.000000
    2,2,1,0.000000,0.000000,0.142955
    2,2,2,0.000000,0.000000,0.000000

    """
}

// Each of these wagons has its wheels repaired once, and only the first one's repair is unseen.
fn fit_one_unseen_in(wagon_count: Int) -> CommandResult {
  var inspections = "", repairs = ""
  for wagon in 0..wagon_count {
    inspections.add("W{wagon},2026-02-01,2,1,1\nW{wagon},2026-09-01,1,1,1\n")
    repairs.add("W{wagon},{if wagon == 0 { "2026-06-01" } else { "2026-02-03" }},wheels\n")
  }

  fit_rows(inspections, repairs)
}

// README.md's rule for unseen repairs, by comparing every row with every other.
fn model_warnings(inspections: [Graded], repairs: [Mended], same_day: Str) -> List<Text> {
  var lines = List<Text>()
  for part in Part.all {
    var counted = 0, unseen = 0
    for repair in repairs.filter(one => one.part == part) {
      own = inspections.filter(one => one.wagon == repair.wagon)
      if own.all(one => one.day > repair.day) or own.all(one => one.day < repair.day) { continue }
      counted += 1
      waits = own.filter(one => one.grades[Int(part)] != "").map(one => repair.day - one.day)
      if not waits.any(days => 1 <= days <= 14 or (days == 0 and same_day != "repair-first")) {
        unseen += 1
      }
    }

    if F64(unseen) / F64(counted) > 0.05 {
      lines.push(unseen_warning("{part.name}: {unseen} of {counted}"))
    }
  }

  lines
}

test "fit warns of a repair that's more than 14 days after an inspection" with scenarios {
  with_tool(() => {
    on_the_road = fit_rows("C,2026-01-01,1,1,1\nC,2026-09-01,1,1,1", "C,2026-05-01,wheels")
    expect_only_warned(on_the_road, ["wheels: 1 of 1"])

    inspections = "C,2026-03-01,2,1,1\nC,2026-09-01,1,1,1\nD,2026-03-01,2,1,1\nD,2026-09-01,1,1,1"
    a_day_apart = fit_rows(inspections, "D,2026-03-16,wheels\nC,2026-03-15,wheels")
    expect_only_warned(a_day_apart, ["wheels: 1 of 2"])
  })
}

test "fit warns of a repair on an inspection's date if the repair came first" with scenarios {
  with_tool(() => {
    inspections = "C,2026-01-01,1,1,1\nC,2026-03-01,1,2,1\nC,2026-09-01,1,1,1"
    repairs = "C,2026-03-01,brakes"
    expect_only_warned(fit_rows(inspections, repairs), [])
    expect_only_warned(fit_rows(inspections, repairs, "--same-day repair-first"), [
      "brakes: 1 of 1",
    ])

    fitted = fit_rows(inspections, repairs, "--same-day inspection-first")
    expect fitted.exit_code == 0 and unseen_warnings_in(fitted.stderr).is_empty()
    expect fitted.stdout == """
      wheels,brakes,body,wheels_per_year,brakes_per_year,body_per_year
      1,1,1,0.612735,1.164168,0.150130
      1,1,2,0.562425,0.978322,0.000000
      1,2,1,0.522197,0.000000,0.151115
      1,2,2,0.562425,0.000000,0.000000
      2,1,1,0.000000,0.879660,0.151627
      2,1,2,0.000000,0.978322,0.000000
      2,2,1,0.000000,0.000000,0.154309
      2,2,2,0.000000,0.000000,0.000000

      """
  })
}

test "fit counts a repeated repair again, and none outside a wagon's inspections" with scenarios {
  with_tool(() => {
    inspections = "C,2026-09-01,1,1,1\nC,2026-03-01,1,1,\nC,2026-01-01,1,1,2"
    repairs = """
      C,2025-12-31,body
      C,2026-03-02,body
      C,2026-09-02,body
      C,2026-03-02,body
      C,2026-09-01,body
      Z,2026-05-01,body
      """
    expect_only_warned(fit_rows(inspections, repairs), ["body: 2 of 3"])
  })
}

test "fit warns of one unseen repair in nineteen, but not of one in twenty" with scenarios {
  with_tool(() => {
    expect_only_warned(fit_one_unseen_in(19), ["wheels: 1 of 19"])
    expect_only_warned(fit_one_unseen_in(20), [])
  })
}

test "unseen repairs are listed by part, after the pairs and before a refusal" with scenarios {
  with_tool(() => {
    rows = "A,2025-01-01,1,1,1\nA,2025-07-01,1,1,1\nA,2026-01-01,1,1,1"
    write_file("inspections.csv", "wagon,date,wheels,brakes,body\n{rows}")
    repairs = "wagon,date,part\nA,2025-10-01,brakes\n"
    write_file("repairs.csv", repairs)
    fitted = run_command("fit {record_files} --grades 2")
    expect fitted.exit_code == 1 and fitted.stdout == ""
    expect unseen_warnings_in(fitted.stderr) == [unseen_warning("brakes: 1 of 1")]

    write_file("repairs.csv", repairs + "A,2025-01-01,body\nA,2025-09-01,body\nA,2025-11-01,wheels")
    expect run_command("fit {record_files} --grades 2") == CommandResult {
      exit_code: 1,
      stderr: """
        Pairs of inspections            count
        used                                0
        excluded: repair_between            1
        excluded: repair_order_unknown      1
        warning: some repairs have the date of an inspection. Leaving those pairs out makes wear look slower than it is, so say which came first with --same-day.
        {unseen_warning("wheels: 1 of 1")}
        {unseen_warning("brakes: 1 of 1")}
        {unseen_warning("body: 1 of 2")}
        wagons: no used pair shows any wear, so there's nothing to fit

        """,
    }

    expect run_command("pairs {record_files} --grades 2").stderr == ""
  })
}

// Most repairs are close to an inspection. In some fleets so few aren't that a part gets no
// warning.
test "fit warns of just the unseen repairs that a plain count finds" (seed: u32) with scenarios {
  set_time_limit(120s)
  with_tool(() => {
    var rng = random.new(seed), inspections = List<Graded>(), repairs = List<Mended>()
    oddness = [0.02, 0.1, 0.5][rng.below(3)]
    first_day = day_of("2025-12-28")  // So some waits span a new year.
    for wagon in 0..1 + rng.below(40) {
      for _ in 0..rng.below(7) {
        day = first_day + rng.below([20, 90][wagon % 2])
        grades = Part.all.map(_ => if rng.chance(oddness) { "" } else { "{1 + rng.below(2)}" })
        inspections.push(Graded { wagon, day, grades })
        for _ in 0..rng.below(4) {
          wait = if rng.chance(oddness) { [-1, 0, 15, 30][rng.below(4)] } else { 1 + rng.below(14) }
          repairs.push(Mended { wagon, day: day + wait, part: Part.all[rng.below(3)] })
        }
      }

      if rng.chance(oddness) {
        repairs.push(Mended { wagon, day: first_day + rng.below(90), part: :wheels })
      }
    }

    same_day = any_same_day(edit rng)
    expected = model_warnings(inspections, repairs, same_day)
    for max_gap in [3650, 1] {
      (inspected, repaired) = Records { inspections, repairs }.shuffled_rows(edit rng)
      fitted = fit_rows(inspected, repaired, "--same-day {same_day} --max-gap {max_gap}")
      expect fitted.stderr.contains("Pairs of inspections")
      expect unseen_warnings_in(fitted.stderr) == expected
    }
  })
}
