// The command `pairs`.
import random
import server/scenarios { CommandResult, run_command }
import /src/main { with_tool }
import ./helpers/files { record_files, write_records }
import ./helpers/generated { any_records, any_same_day }
import ./helpers/printed { rows_in }

test "pairs accounts for every pair of consecutive inspections" with scenarios {
  with_tool(() => {
    expect run_command("pairs {record_files} --grades 2 --same-day inspection-first")
      == CommandResult {
        stdout: """
          wagon,from,to,from_line,to_line,verdict
          A,2026-01-01,2026-04-11,3,4,used
          A,2026-04-11,2026-07-20,4,5,repair_between
          B,2026-03-01,2026-06-09,2,6,used
          B,2026-06-09,2026-09-17,6,7,missing_grade

          """,
      }

    expect run_command("pairs {record_files} --grades 2").stdout.count("repair_order_unknown") == 2
    expect run_command("pairs {record_files} --grades 2 --max-gap 99").stdout.count("gap_too_long")
      == 1
  })
}

// A's first gap has 200 days, and its second 201.
test "pairs uses a gap of just --max-gap days, and warns of a repair under a misspelled id"
    with scenarios {
  with_tool(() => {
    inspections = """
      B,2025-01-01,1,2,1
      A,2024-01-01,1,1,1
      A,2024-07-19,2,1,1
      A,2025-02-05,2,2,1
      A,2025-06-01,3,2,1
      A,2025-09-01,1,2,1
      B,2025-03-01,1,1,1
      B,2025-06-01,2,,1
      B,2025-09-01,2,1,1
      """
    write_records(inspections, "A,2025-06-01,wheels\nb,2025-02-01,brakes")
    expect run_command("pairs {record_files} --grades 3 --max-gap 200") == CommandResult {
      stdout: """
        wagon,from,to,from_line,to_line,verdict
        A,2024-01-01,2024-07-19,3,4,used
        A,2024-07-19,2025-02-05,4,5,gap_too_long
        A,2025-02-05,2025-06-01,5,6,repair_order_unknown
        A,2025-06-01,2025-09-01,6,7,repair_order_unknown
        B,2025-01-01,2025-03-01,2,8,improved_without_repair
        B,2025-03-01,2025-06-01,8,9,missing_grade
        B,2025-06-01,2025-09-01,9,10,missing_grade

        """,
      stderr: "warning: 1 wagon has repairs but no inspections. Check the spelling of \"b\".\n",
    }
  })
}

test "fit counts just the verdicts that pairs lists" (seed: u32) with scenarios {
  with_tool(() => {
    var rng = random.new(seed)
    (inspections, repairs) = any_records(edit rng).shuffled_rows(edit rng)
    write_records(inspections, repairs)
    same_day = any_same_day(edit rng)
    options = "{record_files} --grades 3 --same-day {same_day} --max-gap 450"

    var listed = Map<Text, Int>(), counted = Map<Text, Int>()
    listed["used"] = 0
    for line in run_command("pairs {options}").stdout.lines()[1..] {
      listed.increment(line.cut_last(',').1 else panic("a row has cells"))
    }

    summary = run_command("fit {options}").stderr
    for row in rows_in(summary, "used") + rows_in(summary, "excluded: ") {
      counted[row[row.size - 2]] = row[row.size - 1].to_int() else panic("it's a count")
    }

    expect counted == listed
  })
}
