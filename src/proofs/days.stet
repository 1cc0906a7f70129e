// Why a wagon's inspections can be put in order one day at a time.
part of ordering

proof fn days_join(
  earlier: [Inspection],
  rows: [Inspection],
  day: Int,
  repairs: [Repair],
  same_day: SameDay,
) {
  require are_in_order(earlier, repairs, same_day), are_in_order(rows, repairs, same_day)
  require every one in earlier { one.day < day }, every row in rows { row.day == day }

  claim are_in_order(earlier + rows, repairs, same_day)

  prove every one in earlier {
    one.is_leaving(earlier + rows, repairs, same_day) == one.is_leaving(earlier, repairs, same_day)
  }

  prove every row in rows {
    row.is_leaving(earlier + rows, repairs, same_day) == row.is_leaving(rows, repairs, same_day)
  }
}

proof fn sameness_joins(a: [Inspection], b: [Inspection], c: [Inspection], d: [Inspection]) {
  require are_the_same(a, b), are_the_same(c, d)

  claim are_the_same(a + c, b + d)

  prove (a + c).map(one => one.unmarked())
    == a.map(one => one.unmarked()) + c.map(one => one.unmarked())
}

// A row is leaving or not whatever the order of the rows, and their marks.
proof fn leaving_ignores_order(
  row: Inspection,
  these: [Inspection],
  those: [Inspection],
  repairs: [Repair],
  same_day: SameDay,
) {
  require are_the_same(these, those), these.has(row)

  claim any same in those {
    same.unmarked() == row.unmarked()
      and same.is_leaving(those, repairs, same_day) == row.is_leaving(these, repairs, same_day)
  }

  prove every one in those {
    any same in these { same.unmarked() == one.unmarked() }
  }
}

pub proof fn order_holds_for_shuffled_repairs(
  inspections: [Inspection],
  these: [Repair],
  those: [Repair],
  same_day: SameDay,
) {
  require is_permutation(these, those), are_in_order(inspections, these, same_day)

  claim are_in_order(inspections, those, same_day)

  prove every one in inspections {
    one.is_leaving(inspections, these, same_day) == one.is_leaving(inspections, those, same_day)
  }
}
