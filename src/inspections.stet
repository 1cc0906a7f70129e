// An inspection, and the rules for the order of a wagon's inspections, which ordering.stet follows.
import time { DayNumber }
import ./condition { Condition, Grade, Part }
import ./repairs { Repair }
import ./rules { SameDay }

pub data Inspection {
  day: DayNumber,
  line: Int,       // Its line in the file.
  wheels: Grade?,  // A part that wasn't graded is none.
  brakes: Grade?,
  body: Grade?,
  // Another on the same day has other grades, and neither is leaving.
  is_contradicted: Bool = false,
}

pub fn Inspection.grade(self, part: Part) -> Grade? {
  match part {
    :wheels => @wheels
    :brakes => @brakes
    :body => @body
  }
}

// Returns none unless all three parts were graded.
pub fn Inspection.condition(self) -> Condition? {
  claim match result {
    some(all) => @wheels == all.wheels and @brakes == all.brakes and @body == all.body
    none => @wheels is none or @brakes is none or @body is none
  }

  Condition { wheels: try @wheels, brakes: try @brakes, body: try @body }
}

pub spec fn Inspection.conflicts_with(self, other: Inspection) -> Bool {
  @day == other.day and (@wheels != other.wheels or @brakes != other.brakes or @body != other.body)
}

// README.md's rule for a leaving row, which grades a wagon as it leaves the workshop.
pub spec fn Inspection.is_leaving(
  self,
  inspections: [Inspection],
  repairs: [Repair],
  same_day: SameDay,
) -> Bool {
  opaque
  same_day == :inspection_first
    and (every repair in repairs { repair.day != @day or @grade(repair.part) == 1 })
    and any other in inspections {
      other.day == @day and any repair in repairs {
        repair.day == @day and other.grade(repair.part) is some(grade) and grade > 1
      }
    }
}

// The inspections go by date, with a date's leaving rows after its others. Just those that conflict
// with another are marked, and a leaving row conflicts with none.
pub spec fn are_in_order(inspections: [Inspection], repairs: [Repair], same_day: SameDay) -> Bool {
  inspections.sorted((a, b) => a.day < b.day) and every i, one in inspections {
    if one.is_leaving(inspections, repairs, same_day) {
      not one.is_contradicted and every later in inspections[i..] {
        later.day != one.day or later.is_leaving(inspections, repairs, same_day)
      }
    } else {
      one.is_contradicted == any other in inspections {
        one.conflicts_with(other) and not other.is_leaving(inspections, repairs, same_day)
      }
    }
  }
}

pub spec fn Inspection.unmarked(self) -> Inspection {
  Inspection { ..self, is_contradicted: false }
}

// Apart from their order and their marks.
pub spec fn are_the_same(these: [Inspection], those: [Inspection]) -> Bool {
  is_permutation(these.map(one => one.unmarked()), those.map(one => one.unmarked()))
}
