// The command `fit`. Its warnings of unseen repairs, and leaving rows, have their own files.
import server/scenarios { CommandResult, run_command, write_file }
import /src/main { with_tool }
import ./helpers/files { record_files }

test "fit prints rates that chances can read, and keeps its summary apart" with scenarios {
  with_tool(() => {
    fitted = run_command("fit {record_files} --grades 2 --same-day inspection-first")
    expect fitted.exit_code == 0
    expect fitted.stderr == """
      Pairs of inspections      count
      used                          2
      excluded: repair_between      1
      excluded: missing_grade       1

      Part    grade   moves  wagon-years  years per move
      wheels  1 to 2      1          0.4            0.40
      brakes  1 to 2      0          0.5     no evidence
      body    1 to 2      0          0.5     no evidence
      The log-likelihood is -1.94 after 4 rounds.

      """
    write_file("fitted.csv", fitted.stdout)
    expect run_command("chances --rates fitted.csv --start 1/1/1 --days 0").stdout
      .contains("1,1,1,1.000000000000")
  })
}

test "fit warns of repairs that it can't place, and refuses records with no wear" with scenarios {
  with_tool(() => {
    write_file("repairs.csv", "wagon,date,part\nA,2026-04-11,wheels\nb,2026-04-01,body\n")
    expect run_command("fit {record_files} --grades 2") == CommandResult {
      exit_code: 1,
      stderr: """
        warning: 1 wagon has repairs but no inspections. Check the spelling of "b".
        Pairs of inspections            count
        used                                1
        excluded: repair_order_unknown      2
        excluded: missing_grade             1
        warning: some repairs have the date of an inspection. Leaving those pairs out makes wear look slower than it is, so say which came first with --same-day.
        wagons: no used pair shows any wear, so there's nothing to fit

        """,
    }
  })
}

test "fit names a pair that no rates can reconcile with the rest" with scenarios {
  with_tool(() => {
    var rows = "wagon,date,wheels,brakes,body\nA,2010-01-01,1,1,1\nA,2019-01-01,1,1,1\n"
    for wagon in 0..800 {
      rows.add("{wagon},2020-01-01,1,1,1\n{wagon},2020-01-02,2,1,1\n")
    }

    write_file("inspections.csv", rows)
    fitted = run_command("fit {record_files} --grades 2")
    expect fitted.exit_code == 1 and fitted.stdout == ""
    expect fitted.stderr.contains("from 1/1/1 to 1/1/1 in 3287 days is all but impossible")
  })
}

test "fit points out a grade that inspectors never give" with scenarios {
  with_tool(() => {
    var rows = "wagon,date,wheels,brakes,body\n"
    for wagon in 0..800 {
      rows.add("{wagon},2020-01-01,1,1,1\n{wagon},2020-01-15,1,{[1, 3][wagon % 2]},1\n")
    }

    write_file("inspections.csv", rows)
    fitted = run_command("fit {record_files} --grades 3")
    expect fitted.exit_code == 0
    expect fitted.stderr.contains("warning: wagons seem to skip these grades: brakes 2. ")
  })
}
