// The firm's inspections and repairs, read from CSV and gathered into a history for each wagon.
part proofs/days

import csv
import time { Date, DayNumber }
import ./batch { Batch, Packer }
import ./condition { Condition, Grade, Part, Scale }
import ./facts { Kind, Lease }
import ./input
import ./repairs { Repair, Repairs }
import ./rules { SameDay }

pub type WagonId = Text where not it.is_empty(), "can't be blank"

pub data Inspection {
  day: DayNumber,
  line: Int,       // Its line in the file.
  wheels: Grade?,  // A part that wasn't graded is none.
  brakes: Grade?,
  body: Grade?,
  // Another on the same day has other grades, and neither is leaving.
  is_contradicted: Bool = false,
}

pub fn Inspection.grade(self, part: Part) -> Grade? {
  match part {
    :wheels => @wheels
    :brakes => @brakes
    :body => @body
  }
}

// Returns none unless all three parts were graded.
pub fn Inspection.condition(self) -> Condition? {
  claim match result {
    some(all) => @wheels == all.wheels and @brakes == all.brakes and @body == all.body
    none => @wheels is none or @brakes is none or @body is none
  }

  Condition { wheels: try @wheels, brakes: try @brakes, body: try @body }
}

pub spec fn Inspection.conflicts_with(self, other: Inspection) -> Bool {
  @day == other.day and (@wheels != other.wheels or @brakes != other.brakes or @body != other.body)
}

// README.md's rule for a leaving row, which grades a wagon as it leaves the workshop.
spec fn Inspection.is_leaving(
  self,
  inspections: [Inspection],
  repairs: [Repair],
  same_day: SameDay,
) -> Bool {
  opaque
  same_day == :inspection_first
    and (every repair in repairs { repair.day != @day or @grade(repair.part) == 1 })
    and any other in inspections {
      other.day == @day and any repair in repairs {
        repair.day == @day and other.grade(repair.part) is some(grade) and grade > 1
      }
    }
}

// The inspections go by date, with a date's leaving rows after its others. Just those that conflict
// with another are marked, and a leaving row conflicts with none.
pub spec fn are_in_order(inspections: [Inspection], repairs: [Repair], same_day: SameDay) -> Bool {
  inspections.sorted((a, b) => a.day < b.day) and every i, one in inspections {
    if one.is_leaving(inspections, repairs, same_day) {
      not one.is_contradicted and every later in inspections[i..] {
        later.day != one.day or later.is_leaving(inspections, repairs, same_day)
      }
    } else {
      one.is_contradicted == any other in inspections {
        one.conflicts_with(other) and not other.is_leaving(inspections, repairs, same_day)
      }
    }
  }
}

pub spec fn Inspection.unmarked(self) -> Inspection {
  Inspection { ..self, is_contradicted: false }
}

// Apart from their order and their marks.
pub spec fn are_the_same(these: [Inspection], those: [Inspection]) -> Bool {
  is_permutation(these.map(one => one.unmarked()), those.map(one => one.unmarked()))
}

pub fn put_in_order(edit inspections: [Inspection], repairs: Repairs, same_day: SameDay) {
  claim are_in_order(inspections, repairs.by_day, same_day)
  claim are_the_same(inspections, old inspections)

  inspections.sort_by(inspection => inspection.day)
  spec given = inspections
  var start = 0
  while start < inspections.size {
    // No row bears on another day's, so the days that are done stay in order.
    invariant are_in_order(inspections[..start], repairs.by_day, same_day)
    invariant are_the_same(inspections[..start], given[..start])
    invariant start == given.size
      or every one in inspections[..start] { one.day < given[start].day }

    day = inspections[start].day
    var end = start + 1
    while end < inspections.size and inspections[end].day == day {
      invariant every i in start..end { given[i].day == day }

      end += 1
    }

    spec done = inspections[..start]
    put_day_in_order(edit inspections[start..end], day, repairs, same_day)
    spec rows = inspections[start..end]
    proof days_join(done, rows, day, repairs.by_day, same_day)
    proof sameness_joins(done, given[..start], rows, given[start..end])
    start = end
  }
}

inline fn put_day_in_order(edit rows: [Inspection], day: Int, repairs: Repairs, same_day: SameDay) {
  proved require not rows.is_empty(), every row in rows { row.day == day }

  claim are_in_order(rows, repairs.by_day, same_day)
  claim are_the_same(rows, old rows) and every row in rows { row.day == day }

  repaired = parts_to_leave_new(rows, day, repairs, same_day)
  if repaired is not none { rows.sort_by(row => row.leaves_new(repaired)) }
  spec sorted_rows = rows
  prove is_permutation(sorted_rows, old rows)
  mark_contradictions(edit rows, repaired)
  prove are_the_same(rows, old rows)
  prove every row in rows {
    row.is_leaving(rows, repairs.by_day, same_day) == row.leaves_new(repaired)
  } by {
    leaving_ignores_order(row, rows, old rows, repairs.by_day, same_day)
  }
}

// The leaving rows are last, so the first row is one of the others if there are any.
inline fn mark_contradictions(edit rows: [Inspection], repaired: [Bool; 3]?) {
  proved require not rows.is_empty(), every row in rows { row.day == rows[0].day }
  proved require every i, row in rows {
    not row.leaves_new(repaired) or every later in rows[i..] { later.leaves_new(repaired) }
  }

  claim rows.map(row => row.unmarked()) == (old rows).map(row => row.unmarked())
  claim every row in rows {
    row.is_contradicted
      == (not row.leaves_new(repaired)
        and any other in rows { row.conflicts_with(other) and not other.leaves_new(repaired) })
  }

  first = rows[0]
  agree = rows.all(row => {
    row.leaves_new(repaired) or Part.all.all(part => row.grade(part) == first.grade(part))
  })

  for edit row in rows {
    row.is_contradicted = not agree and not row.leaves_new(repaired)
  }
}

// The parts that a leaving row of this day gives grade 1, or none if the day can have no such row.
inline fn parts_to_leave_new(
  rows: [Inspection],
  day: Int,
  repairs: Repairs,
  same_day: SameDay,
) -> [Bool; 3]? {
  proved require every row in rows { row.day == day }

  claim every row in rows {
    row.leaves_new(result) == row.is_leaving(rows, repairs.by_day, same_day)
  }

  if same_day != :inspection_first or rows.size < 2 { return none }
  repaired = repairs.parts_on(day)
  arrives_worn = rows.any(row => {
    Part.all.any(part => repaired[Int(part)] and row.grade(part) is some(grade) and grade > 1)
  })

  if arrives_worn { repaired } else { none }
}

fn Inspection.leaves_new(self, repaired: [Bool; 3]?) -> Bool {
  repaired is some(parts) and Part.all.all(part => not parts[Int(part)] or @grade(part) == 1)
}

data InspectionRow { wagon: WagonId, date: Date, wheels: Grade?, brakes: Grade?, body: Grade? }
data RepairRow { wagon: WagonId, date: Date, part: Part }

InspectionRow is csv.Csv
RepairRow is csv.Csv

fn each_inspection(text: Str, scale: Scale, handle: fn(Str, Inspection)) {
  input.each_row<InspectionRow>(text, (row, line) => {
    day = row.date.day_number()
    inspection = Inspection { day, line, wheels: row.wheels, brakes: row.brakes, body: row.body }
    for part in Part.all {
      if inspection.grade(part) is some(grade) and grade > scale.worst {
        fail input.invalid_line(
          line,
          "{part.name} is {grade}, but the worst grade is {scale.worst}",
        )
      }
    }

    handle(row.wagon, inspection)
  })
}

pub fn read_inspections(text: Str, scale: Scale) -> Map<Text, List<Inspection>> {
  var by_wagon = Map<Text, List<Inspection>>()
  each_inspection(text, scale, (wagon, seen) => by_wagon.get_or_insert(wagon, []).push(seen))
  by_wagon
}

pub fn read_repairs(text: Str) -> Map<Text, List<Repair>> {
  var by_wagon = Map<Text, List<Repair>>()
  input.each_row<RepairRow>(text, (row, _) => {
    by_wagon.get_or_insert(row.wagon, [])
      .push(Repair { day: row.date.day_number(), part: row.part })
  })

  by_wagon
}

data LeaseRow { wagon: WagonId, lease_end: Date }

LeaseRow is csv.Csv

// Returns the date on which each wagon's lease ends.
pub fn read_leases(text: Str) -> Map<Text, Date> {
  var leases = Map<Text, Date>()
  input.each_row<LeaseRow>(text, (row, line) => {
    if leases.has(row.wagon) {
      fail input.invalid_line(line, "{row.wagon} has a lease already")
    }

    leases[row.wagon] = row.lease_end
  })

  leases
}

// Reads any of the three files into packed rows.
pub fn pack(text: Str, kind: Kind, scale: Scale, first_rank: Size = 0) -> List<Batch> {
  var packer = Packer.new()
  match kind {
    :inspections => each_inspection(text, scale, (wagon, seen) => {
      packer.add(wagon, facts.of_inspection(seen))
    })
    :repairs => input.each_row<RepairRow>(text, (row, _) => {
      packer.add(row.wagon, facts.of_repair(Repair { day: row.date.day_number(), part: row.part }))
    })
    :leases => {
      var rank = first_rank
      for wagon, end in read_leases(text) {
        packer.add(wagon, facts.of_lease(Lease { end: end.day_number(), rank }))
        rank += 1
      }
    }
  }

  packer.finish()
}
