// The command `fit`. Its warnings of unseen repairs, and leaving rows, have their own files.
import server/scenarios { CommandResult, run_command, write_file }
import /src/main { with_tool }
import ./helpers/files { record_files, write_records }

// Each wagon is seen on two days running, and the first few have worn brakes on the second.
fn fit_worn_overnight(worn_count: Int, wagon_count: Int) -> CommandResult {
  rows = List.filled_by(wagon_count, wagon => {
    "W{wagon},2026-03-01,1,1,1\nW{wagon},2026-03-02,1,{if wagon < worn_count { 2 } else { 1 }},1"
  })

  write_records(rows.join("\n"), "")
  run_command("fit {record_files} --grades 2")
}

test "fit prints rates that chances can read, and keeps its summary apart" with scenarios {
  with_tool(() => {
    fitted = run_command("fit {record_files} --grades 2 --same-day inspection-first")
    expect fitted.exit_code == 0
    expect fitted.stderr == """
      Pairs of inspections      count
      used                          2
      excluded: repair_between      1
      excluded: missing_grade       1

      Part    grade   moves  wagon-years  years per move
      wheels  1 to 2      1          0.4            0.40
      brakes  1 to 2      0          0.5     no evidence
      body    1 to 2      0          0.5     no evidence
      The log-likelihood is -1.94 after 4 rounds.

      """
    write_file("fitted.csv", fitted.stdout)
    expect run_command("chances --rates fitted.csv --start 1/1/1 --days 0").stdout
      .contains("1,1,1,1.000000000000")
  })
}

test "fit warns of repairs that it can't place, and refuses records with no wear" with scenarios {
  with_tool(() => {
    write_file("repairs.csv", "wagon,date,part\nA,2026-04-11,wheels\nb,2026-04-01,body\n")
    expect run_command("fit {record_files} --grades 2") == CommandResult {
      exit_code: 1,
      stderr: """
        warning: 1 wagon has repairs but no inspections. Check the spelling of "b".
        Pairs of inspections            count
        used                                1
        excluded: repair_order_unknown      2
        excluded: missing_grade             1
        warning: some repairs have the date of an inspection. Leaving those pairs out makes wear look slower than it is, so say which came first with --same-day.
        wagons: no used pair shows any wear, so there's nothing to fit

        """,
    }
  })
}

test "fit names a pair that no rates can reconcile with the rest" with scenarios {
  with_tool(() => {
    var rows = "wagon,date,wheels,brakes,body\nA,2010-01-01,1,1,1\nA,2019-01-01,1,1,1\n"
    for wagon in 0..800 {
      rows.add("{wagon},2020-01-01,1,1,1\n{wagon},2020-01-02,2,1,1\n")
    }

    write_file("inspections.csv", rows)
    fitted = run_command("fit {record_files} --grades 2")
    expect fitted.exit_code == 1 and fitted.stdout == ""
    expect fitted.stderr.contains("from 1/1/1 to 1/1/1 in 3287 days is all but impossible")
  })
}

test "fit points out a grade that inspectors never give" with scenarios {
  with_tool(() => {
    var rows = "wagon,date,wheels,brakes,body\n"
    for wagon in 0..800 {
      rows.add("{wagon},2020-01-01,1,1,1\n{wagon},2020-01-15,1,{[1, 3][wagon % 2]},1\n")
    }

    write_file("inspections.csv", rows)
    fitted = run_command("fit {record_files} --grades 3")
    expect fitted.exit_code == 0
    expect fitted.stderr.contains("warning: wagons seem to skip these grades: brakes 2. ")
  })
}

test "fit warns of a grade that lasts just under two days" with scenarios {
  with_tool(() => {
    fitted = fit_worn_overnight(4, 10)
    expect fitted.exit_code == 0
    expect fitted.stderr.contains("warning: wagons seem to skip these grades: brakes 1.")
    expect fitted.stdout == """
      wheels,brakes,body,wheels_per_year,brakes_per_year,body_per_year
      1,1,1,12.563910,158.396510,12.563910
      1,1,2,13.281818,141.608488,0.000000
      1,2,1,13.077975,0.000000,13.077975
      1,2,2,13.281818,0.000000,0.000000
      2,1,1,0.000000,141.608488,13.281818
      2,1,2,0.000000,141.608488,0.000000
      2,2,1,0.000000,0.000000,13.281818
      2,2,2,0.000000,0.000000,0.000000

      """
  })
}

test "fit gives no warning for a grade that lasts just over two days" with scenarios {
  with_tool(() => {
    fitted = fit_worn_overnight(5, 13)
    expect fitted.exit_code == 0
    expect not fitted.stderr.contains("warning")
    expect fitted.stdout == """
      wheels,brakes,body,wheels_per_year,brakes_per_year,body_per_year
      1,1,1,10.184172,157.084530,10.184172
      1,1,2,10.806213,141.247478,0.000000
      1,2,1,10.637671,0.000000,10.637671
      1,2,2,10.806213,0.000000,0.000000
      2,1,1,0.000000,141.247478,10.806213
      2,1,2,0.000000,141.247478,0.000000
      2,2,1,0.000000,0.000000,10.806213
      2,2,2,0.000000,0.000000,0.000000

      """
  })
}
