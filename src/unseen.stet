// Counts the repairs that no inspection saw coming. The fit knows nothing of the wear behind them.
import ./batch { Fact }
import ./condition { Part }
import ./facts { day_in }
import ./pairs { SameDay }
import ./records { Repairs }

// An inspection sees a repair coming if it graded the part at most this many days before.
const most_days_before = 14

// A part gets a warning if more than one in this many of its counted repairs were unseen.
const repairs_per_unseen = 20

// By part, the repairs from a wagon's first inspection to its last, and how many were unseen.
pub type RepairCounts { counted: [Int; 3] = [0; 3], unseen: [Int; 3] = [0; 3] }

pub fn RepairCounts.empty() -> RepairCounts { RepairCounts {} }

// Adds one wagon's repairs. Its inspections are in order of date.
pub inline fn RepairCounts.add_wagon(
  edit self,
  inspections: [Fact],
  repairs: Repairs,
  same_day: SameDay,
) {
  first_day = day_in(inspections.first() else return)
  last_day = day_in(inspections[inspections.size - 1])
  least_days_before = if same_day == :repair_first { 1 } else { 0 }

  // The day on which each part was last graded, by the inspections before `next`.
  var last_graded = [Int.min_value(); 3], next: Size = 0
  for repair in repairs.by_day {
    if not (first_day <= repair.day <= last_day) { continue }

    // Most inspections are too old to see this repair or a later one, and needn't be unpacked.
    earliest = repair.day - most_days_before
    next += inspections[next..].partition_point(fact => day_in(fact) < earliest)
    while next < inspections.size and day_in(inspections[next]) <= repair.day - least_days_before {
      inspection = facts.to_inspection(inspections[next])
      for part in Part.all {
        if inspection.grade(part) is not none { last_graded[Int(part)] = inspection.day }
      }

      next += 1
    }

    @counted[Int(repair.part)] += 1
    if last_graded[Int(repair.part)] < earliest { @unseen[Int(repair.part)] += 1 }
  }
}

pub fn RepairCounts.add(edit self, other: RepairCounts) {
  for part in Part.all {
    @counted[Int(part)] += other.counted[Int(part)]
    @unseen[Int(part)] += other.unseen[Int(part)]
  }
}

pub data Warning { unseen: Int, counted: Int }

// Returns none unless too many of the part's repairs were unseen.
pub fn RepairCounts.warning(self, part: Part) -> Warning? {
  (unseen, counted) = (@unseen[Int(part)], @counted[Int(part)])
  if unseen * repairs_per_unseen > counted { Warning { unseen, counted } } else { none }
}
