// Puts a wagon's inspections in order, and marks those that conflict.
part proofs/days

import ./condition { Part }
import ./inspections { Inspection, are_in_order, are_the_same }
import ./repairs { Repair, Repairs }
import ./rules { SameDay }

pub fn put_in_order(edit inspections: [Inspection], repairs: Repairs, same_day: SameDay) {
  claim are_in_order(inspections, repairs.by_day, same_day)
  claim are_the_same(inspections, old inspections)

  inspections.sort_by(inspection => inspection.day)
  spec given = inspections
  var start = 0
  while start < inspections.size {
    // No row bears on another day's, so the days that are done stay in order.
    invariant are_in_order(inspections[..start], repairs.by_day, same_day)
    invariant are_the_same(inspections[..start], given[..start])
    invariant start == given.size
      or every one in inspections[..start] { one.day < given[start].day }

    day = inspections[start].day
    var end = start + 1
    while end < inspections.size and inspections[end].day == day {
      invariant every i in start..end { given[i].day == day }

      end += 1
    }

    spec done = inspections[..start]
    put_day_in_order(edit inspections[start..end], day, repairs, same_day)
    spec rows = inspections[start..end]
    proof days_join(done, rows, day, repairs.by_day, same_day)
    proof sameness_joins(done, given[..start], rows, given[start..end])
    start = end
  }
}

inline fn put_day_in_order(edit rows: [Inspection], day: Int, repairs: Repairs, same_day: SameDay) {
  proved require not rows.is_empty(), every row in rows { row.day == day }

  claim are_in_order(rows, repairs.by_day, same_day)
  claim are_the_same(rows, old rows) and every row in rows { row.day == day }

  leaving = Leaving.among(rows, day, repairs, same_day)
  if leaving is not :no_row { rows.sort_by(row => leaving.has(row)) }
  spec sorted_rows = rows
  prove is_permutation(sorted_rows, old rows)
  mark_contradictions(edit rows, leaving)
  prove are_the_same(rows, old rows)
  prove every row in rows {
    row.is_leaving(rows, repairs.by_day, same_day) == leaving.has(row)
  } by {
    leaving_ignores_order(row, rows, old rows, repairs.by_day, same_day)
  }
}

// The leaving rows are last, so the first row is one of the others if there are any.
inline fn mark_contradictions(edit rows: [Inspection], leaving: Leaving) {
  proved require not rows.is_empty(), every row in rows { row.day == rows[0].day }
  proved require every i, row in rows {
    not leaving.has(row) or every later in rows[i..] { leaving.has(later) }
  }

  claim rows.map(row => row.unmarked()) == (old rows).map(row => row.unmarked())
  claim every row in rows {
    row.is_contradicted
      == (not leaving.has(row)
        and any other in rows { row.conflicts_with(other) and not leaving.has(other) })
  }

  first = rows[0]
  agree = rows.all(row => {
    leaving.has(row) or Part.all.all(part => row.grade(part) == first.grade(part))
  })

  for edit row in rows { row.is_contradicted = not agree and not leaving.has(row) }
}

// Which of one day's rows are leaving rows.
type Leaving =
  | no_row                                     // Whether or not the day has repairs.
  | rows_at_grade_one(is_repaired: [Bool; 3])  // Those that give grade 1 to every repaired part.

inline fn Leaving.among(
  rows: [Inspection],
  day: Int,
  repairs: Repairs,
  same_day: SameDay,
) -> Leaving {
  proved require every row in rows { row.day == day }

  claim every row in rows {
    result.has(row) == row.is_leaving(rows, repairs.by_day, same_day)
  }

  if same_day != :inspection_first or rows.size < 2 { return :no_row }
  is_repaired = repairs.parts_on(day)
  arrives_worn = rows.any(row => {
    Part.all.any(part => is_repaired[Int(part)] and row.grade(part) is some(grade) and grade > 1)
  })

  if arrives_worn { :rows_at_grade_one(is_repaired) } else { :no_row }
}

fn Leaving.has(self, row: Inspection) -> Bool {
  :rows_at_grade_one(is_repaired) = self else return false
  Part.all.all(part => not is_repaired[Int(part)] or row.grade(part) == 1)
}
