// The command `chances`.
import server/scenarios { CommandResult, run_command }
import /src/main { with_tool }
import ./helpers/printed { refused }

test "chances lists every condition that wear can lead to" with scenarios {
  with_tool(() => {
    expect run_command("chances --rates rates.csv --start 1/2/1 --days 2922") == CommandResult {
      stdout: """
        wheels,brakes,body,chance
        1,2,1,0.250000000000
        1,2,2,0.000000000000
        2,2,1,0.750000000000
        2,2,2,0.000000000000

        """,
    }

    expect run_command("chances --rates rates.csv --start 1/3/1 --days 1")
      == refused(1, "the rates only go up to grade 2")
  })
}
