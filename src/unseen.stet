// Counts the repairs that no inspection saw coming. The fit knows nothing of the wear behind them.
import ./batch { Fact }
import ./condition { Part }
import ./facts { day_in }
import ./inspections { Inspection, are_the_same }
import ./ledger { Wagon }
import ./repairs { Repair, Repairs }
import ./rules { SameDay }

// An inspection sees a repair coming if it graded the part at most this many days before.
const most_days_before = 14

// A part gets a warning if more than one in this many of its counted repairs were unseen.
const repairs_per_unseen = 20

// README.md's rule, for one wagon's records in any order.
spec fn is_counted(repair: Repair, inspections: [Inspection]) -> Bool {
  (any one in inspections { one.day <= repair.day })
    and any one in inspections { one.day >= repair.day }
}

spec fn is_seen(repair: Repair, inspections: [Inspection], same_day: SameDay) -> Bool {
  any one in inspections {
    one.grade(repair.part) is not none
      and (1 <= repair.day - one.day <= 14 or (one.day == repair.day and same_day != :repair_first))
  }
}

spec fn counted_among(repairs: [Repair], part: Part, inspections: [Inspection]) -> Int {
  repairs.count(repair => repair.part == part and is_counted(repair, inspections))
}

spec fn unseen_among(
  repairs: [Repair],
  part: Part,
  inspections: [Inspection],
  same_day: SameDay,
) -> Int {
  repairs.count(repair => {
    repair.part == part
      and is_counted(repair, inspections)
      and not is_seen(repair, inspections, same_day)
  })
}

pub proof fn order_of_rows_is_ignored(one: Wagon, other: Wagon, part: Part, same_day: SameDay) {
  require are_the_same(one.inspections, other.inspections),
    is_permutation(one.repairs, other.repairs)

  claim counted_among(one.repairs, part, one.inspections)
    == counted_among(other.repairs, part, other.inspections)
  claim unseen_among(one.repairs, part, one.inspections, same_day)
    == unseen_among(other.repairs, part, other.inspections, same_day)

  prove every seen in one.inspections {
    any same in other.inspections { same.unmarked() == seen.unmarked() }
  }

  prove every seen in other.inspections {
    any same in one.inspections { same.unmarked() == seen.unmarked() }
  }
}

// By part, the repairs from a wagon's first inspection to its last, and how many were unseen.
pub type RepairCounts { counted: [Int; 3] = [0; 3], unseen: [Int; 3] = [0; 3] }

// These are the counts of just these wagons' repairs.
pub spec fn RepairCounts.are_of(self, wagons: [Wagon], same_day: SameDay) -> Bool {
  every part: Part {
    @counted[Int(part)] == wagons.sum(one => counted_among(one.repairs, part, one.inspections))
      and @unseen[Int(part)]
        == wagons.sum(one => unseen_among(one.repairs, part, one.inspections, same_day))
  }
}

pub fn RepairCounts.empty() -> RepairCounts { RepairCounts {} }

// Adds one wagon's repairs.
pub inline fn RepairCounts.add_wagon(
  edit self,
  inspections: [Fact],
  repairs: Repairs,
  same_day: SameDay,
) {
  spec said = facts.inspections_said(inspections)
  proved require said.sorted((a, b) => a.day < b.day)

  claim every part: Part {
    @counted[Int(part)] == (old @counted)[Int(part)] + counted_among(repairs.by_day, part, said)
      and @unseen[Int(part)]
        == (old @unseen)[Int(part)] + unseen_among(repairs.by_day, part, said, same_day)
  }

  // The harm: whatever the options, a part that's repaired a month into a gap never goes unnoticed.
  claim every i in 1..said.size {
    every repair in repairs.by_day {
      if said[i - 1].day + 30 <= repair.day < said[i].day {
        @unseen[Int(repair.part)] > (old @unseen)[Int(repair.part)]
      }
    }
  }

  first_day = day_in(inspections.first() else return)
  last_day = day_in(inspections[inspections.size - 1])
  least_days_before = if same_day == :repair_first { 1 } else { 0 }

  // The day on which each part was last graded, by the inspections that have been unpacked.
  var last_graded = [Int.min_value(); 3], next: Size = 0
  for at, repair in repairs.by_day {
    invariant every part: Part {
      @counted[Int(part)]
          == (old @counted)[Int(part)] + counted_among(repairs.by_day[..at], part, said)
        and @unseen[Int(part)]
          == (old @unseen)[Int(part)] + unseen_among(repairs.by_day[..at], part, said, same_day)
    }

    invariant next <= said.size
    invariant if at < repairs.by_day.size {
      is_up_to_date(last_graded, said[..next], repairs.by_day[at].day, least_days_before)
    }

    prove repairs.by_day[..at + 1] == repairs.by_day[..at] + [repair]
    prove is_counted(repair, said) == (first_day <= repair.day <= last_day)
    if not (first_day <= repair.day <= last_day) { continue }

    // Most inspections are too old to see this repair or a later one, and needn't be unpacked.
    earliest = repair.day - most_days_before
    spec from = next
    next += inspections[next..].partition_point(fact => day_in(fact) < earliest)
    prove next == from or said[next - 1].day < earliest

    while next < inspections.size and day_in(inspections[next]) <= repair.day - least_days_before {
      // This is why one day for each part is enough to judge the repair by.
      invariant is_up_to_date(last_graded, said[..next], repair.day, least_days_before)

      inspection = facts.to_inspection(inspections[next])
      spec before = last_graded
      for part in Part.all {
        if inspection.grade(part) is not none { last_graded[Int(part)] = inspection.day }
      }

      prove every part: Part {
        last_graded[Int(part)]
          == if inspection.grade(part) is none { before[Int(part)] } else { inspection.day }
      }

      prove said[..next + 1] == said[..next] + [inspection]
      prove every one in said[..next] { one.day <= inspection.day }

      next += 1
    }

    prove is_seen(repair, said, same_day) == (last_graded[Int(repair.part)] >= earliest)
    @counted[Int(repair.part)] += 1
    if last_graded[Int(repair.part)] < earliest { @unseen[Int(repair.part)] += 1 }
  }
}

// The passed inspections all precede a repair on this day. Of those that are recent enough to see
// it, `last_graded` has the latest day for each part.
spec fn is_up_to_date(
  last_graded: [Int; 3],
  passed: [Inspection],
  day: Int,
  least_days: Int,
) -> Bool {
  (every one in passed { one.day <= day - least_days }) and every part: Part {
    last = last_graded[Int(part)]
    (last < day - 14 or any one in passed { one.day == last and one.grade(part) is not none })
      and every one in passed {
        one.day < day - 14 or one.grade(part) is none or one.day <= last
      }
  }
}

pub spec fn RepairCounts.is_sum_of(self, these: RepairCounts, those: RepairCounts) -> Bool {
  every part: Part {
    @counted[Int(part)] == these.counted[Int(part)] + those.counted[Int(part)]
      and @unseen[Int(part)] == these.unseen[Int(part)] + those.unseen[Int(part)]
  }
}

pub fn RepairCounts.add(edit self, other: RepairCounts) {
  claim @is_sum_of(old self, other)

  for part in Part.all {
    @counted[Int(part)] += other.counted[Int(part)]
    @unseen[Int(part)] += other.unseen[Int(part)]
  }
}

pub data Warning { unseen: Int, counted: Int }

// Returns none unless too many of the part's repairs were unseen.
pub fn RepairCounts.warning(self, part: Part) -> Warning? {
  claim (result is not none) == (20 * @unseen[Int(part)] > @counted[Int(part)])
  claim if result is some(given) {
    given.unseen == @unseen[Int(part)] and given.counted == @counted[Int(part)]
  }

  (unseen, counted) = (@unseen[Int(part)], @counted[Int(part)])
  if unseen * repairs_per_unseen > counted { Warning { unseen, counted } } else { none }
}
