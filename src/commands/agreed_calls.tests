// The command `calls`, as it plans around the calls in `--agreed`.
import csv
import random
import server/scenarios { CommandResult, run_command, write_file }
import /src/main { with_tool }
import ./helpers/files {
  Fleet, plan_files, plan_with_visits, seven_wagons, steady_wear, worn_wagons, write_plan,
}
import ./helpers/generated { any_fleet, id_of }
import ./helpers/printed {
  a_in_february, a_in_january, b_in_january, b_in_march, figure_of, first_cells, g_in_january,
  hundredths, list_of_calls, premises, refused, rows_in, seven_notes, seven_warning, three_calls,
}
import ./helpers/running { calls_with, forecast_with }

fn calls_around(list: Str, options: Str = "") -> CommandResult {
  write_file("agreed.csv", list)
  calls_with("--return-days 120 --call-cost 50 --agreed agreed.csv {options}")
}

// Worn wheels take 11 hours, and about a quarter of these wagons come home in a month.
fn calls_for_worn(ids: [Str], agreed: Str, capacity: Str) -> CommandResult {
  write_plan(Fleet { ..worn_wagons(ids.map(id => "{id}")), capacity })
  write_file("agreed.csv", "wagon,month\n{agreed}")
  calls_with("--return-days 121 --agreed agreed.csv")
}

fn no_list(wagon_count: Int, reason: Str) -> CommandResult {
  refused(3, "3/3/3 doesn't fit {reason} hours", premises(wagon_count, 121))
}

fn wagons_and_months(listed: CommandResult) -> List<Text> {
  expect listed.exit_code == 0
  csv.rows(listed.stdout, ',')[1..].map(row => "{row[0]},{row[1]}")
}

test "an agreed call keeps its month, though another would save more" with scenarios {
  with_tool(() => {
    write_plan(seven_wagons)
    expect calls_around("wagon,month\nB,2027-03\n")
      == list_of_calls([a_in_january, g_in_january, b_in_march], "3, saving 2037.15", seven_notes)
  })
}

test "agreed calls come first in their month, in order of their ids" with scenarios {
  with_tool(() => {
    write_plan(seven_wagons)
    expect calls_around("month,note,wagon\n2027-01,by phone,G\n2027-01,by letter,B\n")
      == list_of_calls([b_in_january, g_in_january, a_in_january], "3, saving 2507.53", seven_notes)
  })
}

test "the other calls get the hours that the agreed ones leave" with scenarios {
  with_tool(() => {
    write_plan(Fleet { ..seven_wagons, capacity: "2027-01,29\n2027-02,14" })
    expect calls_around("wagon,month\nG,2027-01\n", "--within 3")
      == list_of_calls([g_in_january, a_in_february, b_in_march], "3, saving 1781.01", seven_notes)
    expect calls_around("wagon,month\n", "--within 3") == three_calls
  })
}

test "an agreed call may lose money, or save nothing" with scenarios {
  with_tool(() => {
    write_plan(seven_wagons)
    loss = `"C","2027-02","0.01","0.01","0.00","0.20","-37.60"`
    expect calls_around("wagon,month\nC,2027-02\n") == list_of_calls(
      [a_in_january, b_in_january, g_in_january, loss],
      "4, saving 2469.93",
      seven_notes,
    )

    // The call saves 562.50, and a loss that's rounded away has no sign.
    write_plan(Fleet {
      inspections: "A,2026-12-01,3,1,1",
      leases: "A,2027-01-31",
      capacity: "2027-01,11",
    })

    write_file("agreed.csv", "wagon,month\nA,2027-01")
    options = "--return-days 487 --agreed agreed.csv --call-cost"
    expect calls_with("{options} 562.504")
      == list_of_calls(["A,2027-01,1.00,0.00,0.00,11.00,0.00"], "1, saving 0.00", premises(1, 487))
    cent = `"A","2027-01","1.00","0.00","0.00","11.00","-0.01"`
    expect calls_with("{options} 562.506")
      == list_of_calls([cent], "1, saving -0.01", premises(1, 487))
    too_large = calls_with("{options} 1e300")
    expect too_large.exit_code == 1 and too_large.stdout == ""
    expect too_large.stderr.ends_with("add up to more than can be counted\n")
  })
}

test "agreed calls are refused as forecast's are, and past --within" with scenarios {
  with_tool(() => {
    write_plan(Fleet {
      ..seven_wagons,
      inspections: seven_wagons.inspections.replace("B,", "WX7,"),
      leases: seven_wagons.leases.replace("B,", "WX7,"),
    })

    expect calls_around("wagon,month\nWX7,2027-03\n", "--within 3").exit_code == 0
    expect calls_around("wagon,month\nWX7,2027-04\n", "--within 3") == refused(
      1,
      "agreed.csv: line 2: WX7 is called in 2027-04, which is past --within 3",
      seven_warning,
    )
    expect calls_around("wagon,month\nWX7,2027-02\nA,2027-01\nWX7,2027-03\n")
      == refused(1, "agreed.csv: line 4: WX7 has a call already", seven_warning)
    for rows in ["WX7,2027-06", "WX7,2026-12", "F,2027-01", "Z,2027-01", "A,soon", ",2027-01"] {
      listed = calls_around("wagon,month\n{rows}")
      expect listed.exit_code == 1
      expect listed
        == run_command("forecast 3/3/3 {plan_with_visits} --return-days 120 --calls agreed.csv")
    }

    expect calls_with("--agreed x") == refused(2, `"x": no such file or folder`, seven_warning)
    for command in ["forecast 3/3/3 {plan_with_visits}", "compare {plan_files}"] {
      expect run_command("{command} --agreed agreed.csv").exit_code == 2
    }
  })
}

test "calls prints no list if the agreed calls overload the workshop" with scenarios {
  with_tool(() => {
    both = "A,2027-01\nB,2027-01"
    expect wagons_and_months(calls_for_worn(["A", "B"], both, "2027-01,22")).join("\n") == both
    expect calls_for_worn(["A", "B"], both, "2027-01,21.99")
      == no_list(2, "with the agreed calls: 2027-01 needs 22.00 of 21.99")

    // February has room for B, but that doesn't help January.
    expect calls_for_worn(["A", "B"], "A,2027-01", "2027-01,13\n2027-02,50")
      == no_list(2, "with the agreed calls: 2027-01 needs 13.77 of 13.00")
  })
}

test "the hours that agreed calls need include the wear before them" with scenarios {
  with_tool(() => {
    write_plan(Fleet {
      inspections: "A,2026-12-10,3,3,1\nB,2026-11-20,3,2,2\nC,2026-12-20,1,2,1",
      repairs: "C,2026-12-05,wheels",
      leases: "A,2027-12-31\nB,2027-10-31\nC,2027-12-15",
      capacity: "2027-01,20",
      rates: steady_wear,
    })

    write_file("agreed.csv", "wagon,month\nB,2027-01\nA,2027-01\n")
    message = "3/3/3 doesn't fit with the agreed calls: 2027-01 needs 31.13 of 20.00 hours"
    expect calls_with("--return-days 120 --agreed agreed.csv")
      == refused(3, message, premises(3, 120))
  })
}

test "an agreed call may take the room that one other call makes, agreed or not" with scenarios {
  with_tool(() => {
    capacity = "2027-01,30\n2027-02,9"
    for agreed in ["A,2027-02\nB,2027-01", "A,2027-02"] {
      expect wagons_and_months(calls_for_worn(["A", "B"], agreed, capacity))
        == ["B,2027-01", "A,2027-02"]
    }

    // Here it takes two, and neither is taken, since February wouldn't fit with just that one.
    expect calls_for_worn(["A", "B", "C"], "A,2027-02", capacity)
      == no_list(3, "with the agreed calls: 2027-02 needs 12.38 of 9.00")
    all = "B,2027-01\nC,2027-01\nA,2027-02"
    expect wagons_and_months(calls_for_worn(["A", "B", "C"], all, capacity)).join("\n") == all
  })
}

test "the policy has to fit with no calls, even if some are agreed" with scenarios {
  with_tool(() => {
    expect calls_for_worn(["A"], "A,2027-01", "2027-01,11\n2027-02,2")
      == no_list(1, "even with no calls: 2027-02 needs 2.08 of 2.00")
  })
}

test "a list that's planned again fits and has every agreed call, or isn't printed" (seed: u32)
    with scenarios {
  set_time_limit(120s)
  with_tool(() => {
    var rng = random.new(seed), agreed = List<Text>()
    lease_months = List.filled_by(6, _ => 1 + rng.below(6))
    fleet = any_fleet(lease_months, seed, edit rng)
    write_plan(fleet)
    options = "--return-days 120 --call-cost 50"
    usual = rows_in(run_command("forecast 3/3/3 {plan_with_visits} {options}").stdout, "2027-")
    room = usual.map(row => "{row[0]},{figure_of(hundredths(row[9]) + rng.below(6000))}")
    write_plan(Fleet { ..fleet, capacity: room.join("\n") })
    for wagon, months in lease_months {
      if rng.below(2) == 0 { agreed.push("{id_of(wagon)},2027-0{1 + rng.below(months)}") }
    }

    list = "wagon,month\n" + agreed.join("\n")
    listed = calls_around(list)
    rng.shuffle(edit agreed)
    expect calls_around("wagon,month\n" + agreed.join("\n")) == listed
    if listed.exit_code == 3 {
      full = rows_in(forecast_with(list, options).stdout, "2027-").filter(row => row[11] == "no")
      expect listed.stdout == "" and not full.is_empty()
      expect listed.stderr.ends_with(": {full[0][0]} needs {full[0][9]} of {full[0][10]} hours\n")
      return
    }

    printed = wagons_and_months(listed)
    expect agreed.all(call => printed.has(call))
    expect Set.of(first_cells(listed.stdout)).size == printed.size
    called = rows_in(forecast_with(listed.stdout, options).stdout, "2027-")
    expect called.size == usual.size and called.all(row => row[11] == "yes")
  })
}
