// Puts a wagon's inspections in order, and marks those that conflict.
part proofs/days

import ./condition { Part }
import ./inspections { Inspection, are_in_order, are_the_same }
import ./repairs { Repair, Repairs }
import ./rules { SameDay }

pub fn put_in_order(edit inspections: [Inspection], repairs: Repairs, same_day: SameDay) {
  claim are_in_order(inspections, repairs.by_day, same_day)
  claim are_the_same(inspections, old inspections)

  inspections.sort_by(inspection => inspection.day)
  spec given = inspections
  var start = 0
  while start < inspections.size {
    // No row bears on another day's, so the days that are done stay in order.
    invariant are_in_order(inspections[..start], repairs.by_day, same_day)
    invariant are_the_same(inspections[..start], given[..start])
    invariant start == given.size
      or every one in inspections[..start] { one.day < given[start].day }

    day = inspections[start].day
    var end = start + 1
    while end < inspections.size and inspections[end].day == day {
      invariant every i in start..end { given[i].day == day }

      end += 1
    }

    spec done = inspections[..start]
    put_day_in_order(edit inspections[start..end], day, repairs, same_day)
    spec rows = inspections[start..end]
    proof days_join(done, rows, day, repairs.by_day, same_day)
    proof sameness_joins(done, given[..start], rows, given[start..end])
    start = end
  }
}

inline fn put_day_in_order(edit rows: [Inspection], day: Int, repairs: Repairs, same_day: SameDay) {
  proved require not rows.is_empty(), every row in rows { row.day == day }

  claim are_in_order(rows, repairs.by_day, same_day)
  claim are_the_same(rows, old rows) and every row in rows { row.day == day }

  repaired = parts_to_leave_new(rows, day, repairs, same_day)
  if repaired is not none { rows.sort_by(row => leaves_new(row, repaired)) }
  spec sorted_rows = rows
  prove is_permutation(sorted_rows, old rows)
  mark_contradictions(edit rows, repaired)
  prove are_the_same(rows, old rows)
  prove every row in rows {
    row.is_leaving(rows, repairs.by_day, same_day) == leaves_new(row, repaired)
  } by {
    leaving_ignores_order(row, rows, old rows, repairs.by_day, same_day)
  }
}

// The leaving rows are last, so the first row is one of the others if there are any.
inline fn mark_contradictions(edit rows: [Inspection], repaired: [Bool; 3]?) {
  proved require not rows.is_empty(), every row in rows { row.day == rows[0].day }
  proved require every i, row in rows {
    not leaves_new(row, repaired) or every later in rows[i..] { leaves_new(later, repaired) }
  }

  claim rows.map(row => row.unmarked()) == (old rows).map(row => row.unmarked())
  claim every row in rows {
    row.is_contradicted
      == (not leaves_new(row, repaired) and any other in rows {
        row.conflicts_with(other) and not leaves_new(other, repaired)
      })
  }

  first = rows[0]
  agree = rows.all(row => {
    leaves_new(row, repaired) or Part.all.all(part => row.grade(part) == first.grade(part))
  })

  for edit row in rows {
    row.is_contradicted = not agree and not leaves_new(row, repaired)
  }
}

// The parts that a leaving row of this day gives grade 1, or none if the day can have no such row.
inline fn parts_to_leave_new(
  rows: [Inspection],
  day: Int,
  repairs: Repairs,
  same_day: SameDay,
) -> [Bool; 3]? {
  proved require every row in rows { row.day == day }

  claim every row in rows {
    leaves_new(row, result) == row.is_leaving(rows, repairs.by_day, same_day)
  }

  if same_day != :inspection_first or rows.size < 2 { return none }
  repaired = repairs.parts_on(day)
  arrives_worn = rows.any(row => {
    Part.all.any(part => repaired[Int(part)] and row.grade(part) is some(grade) and grade > 1)
  })

  if arrives_worn { repaired } else { none }
}

fn leaves_new(row: Inspection, repaired: [Bool; 3]?) -> Bool {
  repaired is some(parts) and Part.all.all(part => not parts[Int(part)] or row.grade(part) == 1)
}
