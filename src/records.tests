import ./history { History }
import ./rules { Rules }

const inspection_header = "wagon,date,wheels,brakes,body\n"

fn read(inspections: Str, repairs: Str) -> List<History> {
  history.by_wagon(
    read_inspections(inspection_header + inspections, Scale { worst: 4 }),
    read_repairs("wagon,date,part\n" + repairs),
    Rules { same_day: :unknown, max_gap: 3650 },
  )
}

fn problem(inspections: Str, repairs: Str) -> Text {
  _ = read(inspections, repairs) catch e { return e.message }
  "none"
}

test "records are gathered by wagon and put in order of date" {
  all = read(
    "B,1970-01-09,2,1,1\nA,1970-01-05,1,,3\nB,1970-01-02,1,1,1\n",
    "B,1970-01-08,body\nC,1970-01-01,wheels\nB,1970-01-03,brakes\n",
  )
  expect all.map(history => history.wagon) == ["A", "B", "C"]
  expect all[0].inspections == [Inspection { day: 4, line: 3, wheels: 1, brakes: none, body: 3 }]
  expect all[1].inspections.map(inspection => inspection.line) == [4, 2]
  expect all[1].repairs.by_day == [Repair { day: 2, part: :brakes }, Repair { day: 7, part: :body }]
  expect all[2].inspections.is_empty() and all[2].repairs.by_day.size == 1
}

test "inspections on one day contradict each other only if their grades differ" {
  all = read(
    """
      A,2020-01-01,1,1,1
      A,2020-01-01,1,1,1
      A,2020-01-02,1,1,1
      A,2020-01-03,1,1,1
      A,2020-01-02,1,1,1
      A,2020-01-02,1,2,1
      """,
    "",
  )
  expect all[0].inspections.map(inspection => inspection.is_contradicted)
    == [false, false, true, true, true, false]
}

test "a spreadsheet's export is read, whatever its columns' order" {
  text =
    "\u{feff}Date, Body,Depot,Wagon,Brakes,Wheels\r\n1970-01-02, 3 ,\"Hamm, Ost\", W 1 ,2, \r\n"
  expect read_inspections(text, Scale { worst: 3 }).get("W 1")
    == [Inspection { day: 1, line: 2, wheels: none, brakes: 2, body: 3 }]
}

test "a row that can't be read is refused, and never skipped" {
  expect problem("A,2020-01-01,1,5,1\n", "") == "line 2: brakes is 5, but the worst grade is 4"
  expect problem(each("A,2020-02-30,1,1,1", " ,2020-01-01,1,1,1", "A,2020-01-01,0,1,1"), "")
    .contains("line 2")
  expect problem("", each("A,2020-01-01,roof", "A,,body", "A,2020-01-01")).contains("line 2")
}
