// The tests here are about the command line as a whole, and those in commands/ about each command.
// They all run the real main on a simulated machine.
import server/scenarios { run_command, start_command, write_file }
import ./commands/helpers/files {
  one_wagon, plan_files, plan_with_visits, record_files, seven_wagons, write_plan, write_records,
}
import ./commands/helpers/printed { refused, rows_in }

// Only the wheels wear. They have an even chance of lasting four years, which is 1,461 days.
const rates_csv = """
  wheels,brakes,body,wheels_per_year,brakes_per_year,body_per_year
  1,1,1,0.17328679513998632,0,0
  1,1,2,0.17328679513998632,0,0
  1,2,1,0.17328679513998632,0,0
  1,2,2,0.17328679513998632,0,0
  2,1,1,0,0,0
  2,1,2,0,0,0
  2,2,1,0,0,0
  2,2,2,0,0,0
  """

const inspections_csv = """
  wagon,date,wheels,brakes,body
  B,2026-03-01,1,1,1
  A,2026-01-01,1,1,1
  A,2026-04-11,2,1,1
  A,2026-07-20,1,1,1
  B,2026-06-09,1,1,1
  B,2026-09-17,1,,1
  """

const repairs_csv = "wagon,date,part\nA,2026-04-11,wheels\n"

// Runs a scene on a machine that has those three files.
pub fn with_tool(scene: fn()) {
  given = [
    ("rates.csv", rates_csv),
    ("inspections.csv", inspections_csv),
    ("repairs.csv", repairs_csv),
  ]
  scenarios.run(main, autostart: false, files: given.map(x => (x.0, x.1.bytes)), scene)
}

fn expect_repeat_refused(command: Str, option: Str) {
  expect run_command(command) == refused(2, "{option} was given twice, but takes one file")
}

test "a second file of agreed calls or of repairs is refused, and not put in the first one's place"
    with scenarios {
  with_tool(() => {
    write_plan(seven_wagons)
    write_file("march.csv", "wagon,month\nB,2027-03\n")
    write_file("january.csv", "wagon,month\nA,2027-01\n")
    agreed = "--agreed march.csv --agreed january.csv"
    expect_repeat_refused("calls 3/3/3 {plan_with_visits} --return-days 120 {agreed}", "--agreed")

    write_records("A,2025-01-01,1,1,1\nA,2026-01-01,2,1,1", "A,2025-03-01,wheels")
    write_file("more.csv", "wagon,date,part\n")
    expect_repeat_refused("pairs {record_files} --repairs more.csv --grades 2", "--repairs")
  })
}

// It finds the options in the help, so one that's added later has to refuse a second file too.
test "no option drops a file, except that the last rates, prices and capacity win" with scenarios {
  set_time_limit(120s)
  with_tool(() => {
    write_plan(one_wagon)
    write_file("calls.csv", "wagon,month")
    write_file("agreed.csv", "wagon,month")
    command = each(
      "fit {record_files} --grades 2",
      "pairs {record_files} --grades 2",
      "chances --rates rates.csv --start 1/1/1 --days 1",
      "forecast 2/2/2 {plan_files} --calls calls.csv",
      "compare {plan_files}",
      "calls 2/2/2 {plan_files} --agreed agreed.csv",
    )
    (name, rest) = command.cut(' ')
    help = run_command("{name} --help").stdout
    options = rows_in(help, "  --").filter(row => row[1] == "PATH").map(row => row[0])
    expect not options.is_empty()
    for option in options {
      for first in ["{option} {option[2..]}.csv", "{option} missing.csv", "{option}=missing.csv"] {
        twice = "{name} {first} {rest else ""}"
        if option is "--rates" | "--prices" | "--capacity" {
          expect run_command(twice) == run_command(command)
        } else {
          expect_repeat_refused(twice, option)
        }
      }
    }
  })
}

test "a file that's missing or wrong is named" with scenarios {
  with_tool(() => {
    expect run_command("chances --rates x --start 1/1/1 --days 1")
      == refused(2, `"x": no such file or folder`)
    write_file("x", rates_csv.replace("2,1,2,0,0,0\n", ""))
    expect run_command("chances --rates x --start 1/1/1 --days 1")
      == refused(1, "x: there's no row for 2/1/2")
  })
}

test "a reader that goes away ends the tool with 141" with scenarios {
  with_tool(() => {
    process = start_command("chances --rates rates.csv --start 1/1/1 --days 1")
    process.close_output()
    expect process.wait_for_exit(1m) == 141
  })
}
