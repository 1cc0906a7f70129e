// Packs what a row of inspections, repairs or leases says into one number. Its day is above its
// grades or its part, so that rows with close dates have close numbers.
import time { DayNumber }
import ./batch { Fact }
import ./condition { Grade, Part }
import ./records { Inspection, Repair }

const day_bits = 22
const first_day = -719_528

// A blank grade is zero.
const grade_bits = 4
const day_shift = 3 * grade_bits

// This is only set once a wagon's inspections are together.
const contradicted: Fact = 1 << (day_shift + day_bits)

pub type Kind = inspections | repairs | leases

pub inline fn of_day(day: DayNumber) -> Fact { u64(day - first_day) << day_shift }

// The wheels have the lowest four bits.
pub inline fn of_grade(part: Part, grade: u64) -> Fact { grade << (grade_bits * Int(part)) }

pub inline fn of_part(part: Part) -> Fact { u64(Int(part)) }

pub fn of_inspection(inspection: Inspection) -> Fact {
  var fact = of_day(inspection.day)
  for part in Part.all {
    if inspection.grade(part) is some(grade) { fact |= of_grade(part, u64(grade)) }
  }

  if inspection.is_contradicted { fact | contradicted } else { fact }
}

pub inline fn day_in(fact: Fact) -> DayNumber {
  Int((fact >> day_shift) % (1 << day_bits)) + first_day
}

inline fn grade_in(fact: Fact, part: Part) -> Grade? {
  grade = Int((fact >> (grade_bits * Int(part))) % (1 << grade_bits))
  if grade == 0 { none } else { Grade(grade) }
}

pub inline fn to_inspection(fact: Fact) -> Inspection {
  Inspection {
    day: day_in(fact),
    line: 0,
    wheels: grade_in(fact, :wheels),
    brakes: grade_in(fact, :brakes),
    body: grade_in(fact, :body),
    is_contradicted: fact & contradicted != 0,
  }
}

pub inline fn to_repair(fact: Fact) -> Repair {
  Repair { day: day_in(fact), part: Part.all[Int(fact % (1 << day_shift))] }
}

// A lease that's further down its file has a higher rank.
pub data Lease { end: DayNumber, rank: Size }

// A lease has no grades, and needs those bits for its rank.
pub inline fn of_lease(lease: Lease) -> Fact {
  (u64(lease.rank) << day_bits) | u64(lease.end - first_day)
}

pub inline fn to_lease(fact: Fact) -> Lease {
  Lease { end: Int(fact % (1 << day_bits)) + first_day, rank: Int(fact >> day_bits) }
}
