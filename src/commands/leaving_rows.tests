// What `fit` and `pairs` make of a wagon that's graded again as it leaves the workshop.
import csv
import random
import server/scenarios { CommandResult, run_command }
import /src/condition { Part }
import /src/main { with_tool }
import ./helpers/files { record_files, write_records }
import ./helpers/generated { Graded, Mended, Records, any_grade, day_of }

// Up to two leaving rows for each row that shows wear on a part that's repaired on its date.
fn any_leaving_rows(
  inspections: [Graded],
  repairs: [Mended],
  edit rng: random.Rng,
) -> List<Graded> {
  var rows = List<Graded>()
  for one in inspections {
    parts = repairs.filter(it => it.wagon == one.wagon and it.day == one.day).map(it => it.part)
    if parts.all(part => one.grades[Int(part)] is "" | "1") { continue }
    for _ in 0..rng.below(3) {
      grades = Part.all.map(part => if parts.has(part) { "1" } else { any_grade(edit rng) })
      rows.push(Graded { ..one, grades })
    }
  }

  rows
}

fn fit_and_pairs(given: Records, edit rng: random.Rng) -> (CommandResult, CommandResult) {
  (inspections, repairs) = given.shuffled_rows(edit rng)
  write_records(inspections, repairs)
  options = "{record_files} --grades 3 --same-day inspection-first"
  (run_command("fit {options}"), run_command("pairs {options}"))
}

// Each pair of two dates, without its lines in the file.
fn pairs_of_dates(listed: CommandResult) -> List<Text> {
  csv.rows(listed.stdout, ',')
    .filter(row => row[1] != row[2])
    .map(row => "{row[0]} {row[1]} {row[2]} {row[5]}")
}

test "fit learns from a wagon's wear, though it's graded again as it leaves" with scenarios {
  with_tool(() => {
    inspections = """
      A,2025-01-01,1,1,1
      A,2026-01-01,2,1,1
      A,2026-01-01,1,1,1
      A,2026-09-01,1,1,1
      B,2025-01-01,1,1,1
      B,2026-01-01,1,2,1
      C,2025-10-01,1,1,1
      C,2025-01-01,1,1,1
      C,2025-10-01,2,1,2
      """
    write_records(inspections, "A,2026-01-01,wheels\nC,2025-10-01,wheels\nC,2025-10-01,body")
    fitted = run_command("fit {record_files} --grades 2 --same-day inspection-first")
    expect fitted.exit_code == 0
    expect fitted.stdout == """
      wheels,brakes,body,wheels_per_year,brakes_per_year,body_per_year
      1,1,1,0.991927,0.508470,0.441096
      1,1,2,0.966125,0.461421,0.000000
      1,2,1,0.821036,0.000000,0.422324
      1,2,2,0.903738,0.000000,0.000000
      2,1,1,0.000000,0.436513,0.462269
      2,1,2,0.000000,0.454045,0.000000
      2,2,1,0.000000,0.000000,0.443185
      2,2,2,0.000000,0.000000,0.000000

      """
  })
}

// C's brakes aren't as new, D is repaired a day later, and two of E's other rows conflict.
test "a leaving row follows its date's other rows, and settles no other conflict" with scenarios {
  with_tool(() => {
    inspections = """
      A,2025-01-01,2,1,1
      A,2025-07-01,1,2,1
      A,2025-07-01,3,2,1
      A,2026-01-01,1,2,2
      B,2025-01-01,1,2,1
      B,2025-07-01,2,3,1
      B,2025-07-01,,1,2
      C,2025-01-01,2,2,1
      C,2025-07-01,3,3,1
      C,2025-07-01,1,2,1
      D,2025-01-01,2,1,1
      D,2025-07-01,3,1,1
      D,2025-07-01,1,1,1
      E,2025-01-01,2,1,1
      E,2025-07-01,1,1,1
      E,2025-07-01,3,1,1
      E,2025-07-01,2,1,1
      """
    repairs = """
      A,2025-07-01,wheels
      B,2025-07-01,brakes
      C,2025-07-01,wheels
      C,2025-07-01,brakes
      D,2025-07-02,wheels
      E,2025-07-01,wheels
      """
    write_records(inspections, repairs)
    expect run_command("pairs {record_files} --grades 3 --same-day inspection-first")
      == CommandResult {
        stdout: """
          wagon,from,to,from_line,to_line,verdict
          A,2025-01-01,2025-07-01,2,4,used
          A,2025-07-01,2025-07-01,4,3,same_day
          A,2025-07-01,2026-01-01,3,5,repair_between
          B,2025-01-01,2025-07-01,6,7,used
          B,2025-07-01,2025-07-01,7,8,same_day
          C,2025-01-01,2025-07-01,9,10,conflicting_grades
          C,2025-07-01,2025-07-01,10,11,same_day
          D,2025-01-01,2025-07-01,12,13,conflicting_grades
          D,2025-07-01,2025-07-01,13,14,same_day
          E,2025-01-01,2025-07-01,15,17,conflicting_grades
          E,2025-07-01,2025-07-01,17,18,same_day
          E,2025-07-01,2025-07-01,18,16,same_day

          """,
      }

    for same_day in ["unknown", "repair-first"] {
      listed = run_command("pairs {record_files} --grades 3 --same-day {same_day}").stdout
      expect listed.contains("A,2025-07-01,2025-07-01,3,4,same_day")
      expect not listed.contains("used")
    }
  })
}

test "adding leaving rows changes no rate, and only adds pairs within a date" (seed: u32)
    with scenarios {
  set_time_limit(120s)
  with_tool(() => {
    var rng = random.new(seed), inspections = List<Graded>(), repairs = List<Mended>()
    for wagon in 0..8 {
      inspections.push(Graded { wagon, day: day_of("2025-06-11"), grades: ["1", "1", "1"] })
      for _ in 0..rng.below(5) {
        day = day_of("2025-12-28") + 100 * rng.below(3)
        inspections.push(Graded { wagon, day, grades: Part.all.map(_ => any_grade(edit rng)) })
        for _ in 0..rng.below(3) {
          repairs.push(Mended { wagon, day: day + rng.below(5) / 4, part: Part.all[rng.below(3)] })
        }
      }
    }

    leaving = any_leaving_rows(inspections, repairs, edit rng)
    (fitted, listed) = fit_and_pairs(Records { inspections, repairs }, edit rng)
    (refitted, relisted) =
      fit_and_pairs(Records { inspections: inspections + leaving, repairs }, edit rng)
    expect refitted.stdout == fitted.stdout and refitted.exit_code == fitted.exit_code
    expect pairs_of_dates(relisted) == pairs_of_dates(listed)
    expect relisted.stdout.lines().size == listed.stdout.lines().size + leaving.size
  })
}
