import time { DayNumber }
import ./condition { Grade }
import ./history { History }
import ./inspections { Inspection }
import ./repairs { Repair }
import ./rules { Rules }

fn graded(day: DayNumber, wheels: Grade? = 1) -> Inspection {
  Inspection { day, line: 0, wheels, brakes: 1, body: 1 }
}

fn counts(inspections: [Inspection], repair_days: [DayNumber], same_day: SameDay) -> RepairCounts {
  repairs = repair_days.map(day => Repair { day, part: :wheels })
  history = History.new("A", copy inspections, repairs, Rules { same_day, max_gap: 3650 })
  packed = history.inspections.map(one => facts.of_inspection(one))
  var found = RepairCounts.empty()
  found.add_wagon(packed, history.repairs, same_day)
  found
}

fn unseen_wheels(
  inspections: [Inspection],
  repair_days: [DayNumber],
  same_day: SameDay = :unknown,
) -> Text {
  found = counts(inspections, repair_days, same_day)
  "{found.unseen[0]} of {found.counted[0]}"
}

test "each row counts from the first inspection to the last, even if those are blank" {
  blank = Inspection { day: 0, line: 0, wheels: none, brakes: none, body: none }
  ends = [Inspection { ..blank, day: 100 }, blank]
  expect unseen_wheels(ends, [101, 100, 50, 50, 0, -1]) == "4 of 4"
  expect unseen_wheels([graded(5)], [4, 5, 6]) == "0 of 1"
  expect unseen_wheels([], [5]) == "0 of 0"
  expect unseen_wheels(ends, []) == "0 of 0"
}

test "a repair is seen from 1 to 14 days after a grade, and never by a later one" {
  same_day = each(SameDay.all)
  inspections = [graded(0), graded(100)]
  expect unseen_wheels(inspections, [1, 14, 14], same_day) == "0 of 3"
  expect unseen_wheels(inspections, [15, 99], same_day) == "2 of 2"
}

test "a grade on the repair's own date sees it, unless the repair came first" {
  inspections = [graded(0), graded(100)]
  expect unseen_wheels(inspections, [0, 100], each(SameDay.unknown, :inspection_first)) == "0 of 2"
  expect unseen_wheels(inspections, [0, 100], :repair_first) == "2 of 2"
  expect unseen_wheels([graded(86), graded(100)], [100], :repair_first) == "0 of 1"
}

test "a blank grade sees nothing and hides nothing, and conflicting grades still see" {
  expect unseen_wheels([graded(0, none), graded(100)], [1]) == "1 of 1"
  expect unseen_wheels([graded(0), graded(5, none), graded(100)], [14, 15]) == "1 of 2"
  expect unseen_wheels([graded(0, 2), graded(0, 3), graded(0, none), graded(100)], [1]) == "0 of 1"
}

test "the first and last dates that can be written are like any others" {
  (first, last) = (-719_528, 2_932_896)
  expect unseen_wheels([graded(first, none), graded(last)], [first, last]) == "1 of 2"
}

test "a part gets a warning if more than one in twenty of its repairs were unseen" {
  found = RepairCounts { counted: [20, 39, 0], unseen: [1, 2, 0] }
  expect Part.all.map(part => found.warning(part))
    == [none, Warning { unseen: 2, counted: 39 }, none]
}
