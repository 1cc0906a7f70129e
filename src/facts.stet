// Packs what a row of inspections, repairs or leases says into one number. Its day is in the low
// bits.
import time { DayNumber }
import ./batch { Fact }
import ./condition { Grade, Part }
import ./records { Inspection, Repair }

const day_bits = 22
const first_day = -719_528

// A blank grade is zero.
const grade_bits = 4

// This is only set once a wagon's inspections are together.
const contradicted: Fact = 1 << (day_bits + 3 * grade_bits)

pub table Kind | fact_bits: Int {
  inspections  | 34
  repairs      | 24
  leases       | 58
}

pub inline fn of_day(day: DayNumber) -> Fact { u64(day - first_day) }

pub inline fn of_grade(part: Part, grade: u64) -> Fact {
  grade << (day_bits + grade_bits * Int(part))
}

// All three at once, from the wheels in the low four bits.
pub inline fn of_grades(grades: u64) -> Fact { grades << day_bits }

pub inline fn of_part(part: Part) -> Fact { u64(Int(part)) << day_bits }

pub inline fn of_rank(rank: Size) -> Fact { u64(rank) << day_bits }

pub fn of_inspection(inspection: Inspection) -> Fact {
  var fact = of_day(inspection.day)
  for part in Part.all {
    if inspection.grade(part) is some(grade) { fact |= of_grade(part, u64(grade)) }
  }

  if inspection.is_contradicted { fact | contradicted } else { fact }
}

pub inline fn day_in(fact: Fact) -> DayNumber { Int(fact % (1 << day_bits)) + first_day }

inline fn grade_in(fact: Fact, part: Part) -> Grade? {
  grade = Int((fact >> (day_bits + grade_bits * Int(part))) % (1 << grade_bits))
  if grade == 0 { none } else { Grade(grade) }
}

pub inline fn to_inspection(fact: Fact) -> Inspection {
  Inspection {
    day: day_in(fact),
    line: 0,
    wheels: grade_in(fact, :wheels),
    brakes: grade_in(fact, :brakes),
    body: grade_in(fact, :body),
    is_contradicted: fact & contradicted != 0,
  }
}

pub inline fn to_repair(fact: Fact) -> Repair {
  Repair { day: day_in(fact), part: Part.all[Int(fact >> day_bits)] }
}

// A lease that's further down its file has a higher rank.
pub data Lease { end: DayNumber, rank: Size }

pub inline fn to_lease(fact: Fact) -> Lease {
  Lease { end: day_in(fact), rank: Int(fact >> day_bits) }
}
