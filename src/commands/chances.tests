// The command `chances`.
import server/scenarios { CommandResult, run_command, write_file }
import /src/main { with_tool }
import ./helpers/files { steady_wear }
import ./helpers/printed { refused }

test "chances lists every condition that wear can lead to" with scenarios {
  with_tool(() => {
    expect run_command("chances --rates rates.csv --start 1/2/1 --days 2922") == CommandResult {
      stdout: """
        wheels,brakes,body,chance
        1,2,1,0.250000000000
        1,2,2,0.000000000000
        2,2,1,0.750000000000
        2,2,2,0.000000000000

        """,
    }

    expect run_command("chances --rates rates.csv --start 1/3/1 --days 1")
      == refused(1, "the rates only go up to grade 2")
  })
}

test "chances lets one part's wear speed up another's" with scenarios {
  with_tool(() => {
    write_file("rates.csv", steady_wear)
    expect run_command("chances --rates rates.csv --start 2/2/1 --days 500") == CommandResult {
      stdout: """
        wheels,brakes,body,chance
        2,2,1,0.104483418022
        2,2,2,0.035757501034
        2,2,3,0.006880721002
        2,3,1,0.131620756158
        2,3,2,0.045044748856
        2,3,3,0.008667841446
        3,2,1,0.133067885681
        3,2,2,0.045540001944
        3,2,3,0.008763141683
        3,3,1,0.341011825942
        3,3,2,0.116704937010
        3,3,3,0.022457221222

        """,
    }
  })
}
