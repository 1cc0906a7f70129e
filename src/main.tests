// These tests run the real main on a simulated machine.
import server/scenarios { CommandResult, run_command, start_command, write_file }

// Only the wheels wear. They have an even chance of lasting four years, which is 1,461 days.
const rates_csv = """
  wheels,brakes,body,wheels_per_year,brakes_per_year,body_per_year
  1,1,1,0.17328679513998632,0,0
  1,1,2,0.17328679513998632,0,0
  1,2,1,0.17328679513998632,0,0
  1,2,2,0.17328679513998632,0,0
  2,1,1,0,0,0
  2,1,2,0,0,0
  2,2,1,0,0,0
  2,2,2,0,0,0
  """

fn with_tool(scene: fn()) {
  scenarios.run(main, autostart: false, files: [("rates.csv", rates_csv)], scene)
}

fn refusal(exit_code: u8, message: Str) -> CommandResult {
  CommandResult { exit_code, stderr: "wagons: {message}\n" }
}

test "chances lists every condition that wear can lead to" with scenarios {
  with_tool(() => {
    expect run_command("chances --rates rates.csv --start 1/2/1 --days 2922") == CommandResult {
      stdout: """
        wheels,brakes,body,chance
        1,2,1,0.250000000000
        1,2,2,0.000000000000
        2,2,1,0.750000000000
        2,2,2,0.000000000000

        """,
    }

    expect run_command("chances --rates rates.csv --start 1/3/1 --days 1")
      == refusal(1, "the rates only go up to grade 2")
  })
}

test "a file that's missing or wrong is named" with scenarios {
  with_tool(() => {
    expect run_command("chances --rates x --start 1/1/1 --days 1")
      == refusal(2, `"x": no such file or folder`)
    write_file("x", rates_csv.replace("2,1,2,0,0,0\n", ""))
    expect run_command("chances --rates x --start 1/1/1 --days 1")
      == refusal(1, "x: there's no row for 2/1/2")
  })
}

test "a reader that goes away ends the tool with 141" with scenarios {
  with_tool(() => {
    process = start_command("chances --rates rates.csv --start 1/1/1 --days 1")
    process.close_output()
    expect process.wait_for_exit(1m) == 141
  })
}
