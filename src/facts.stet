// Packs what a row of inspections, repairs or leases says into one number. Its day is above its
// grades or its part, so that rows with close dates have close numbers.
import time { DayNumber }
import ./batch { Fact }
import ./condition { Grade, Part }
import ./inspections { Inspection }
import ./repairs { Repair }

const day_bits = 22
const first_day = -719_528
const last_day = 2_932_896

// A blank grade is zero.
const grade_bits = 4
const day_shift = 3 * grade_bits

// This is only set once a wagon's inspections are together.
const contradicted: Fact = 1 << (day_shift + day_bits)

pub type Kind = inspections | repairs | leases

// What a fact says, for claims. The limits only matter for numbers that aren't any row's fact,
// which the code refuses to unpack.
pub spec fn day_said(fact: Fact) -> DayNumber {
  min(Int((fact >> day_shift) % (1 << day_bits)) + first_day, last_day)
}

spec fn grade_said(digit: Int) -> Grade? {
  if 1 <= digit <= 10 { digit } else { none }
}

pub spec fn inspection_said(fact: Fact) -> Inspection {
  opaque

  claim result.day == day_said(fact) and result.line == 0

  Inspection {
    day: day_said(fact),
    line: 0,
    wheels: grade_said(fact % 16),
    brakes: grade_said((fact >> 4) % 16),
    body: grade_said((fact >> 8) % 16),
    is_contradicted: fact & contradicted != 0,
  }
}

pub spec fn inspections_said(packed: [Fact]) -> [Inspection] {
  packed.map(fact => inspection_said(fact))
}

pub spec fn repairs_said(packed: [Fact]) -> [Repair] { packed.map(fact => repair_said(fact)) }

pub spec fn repair_said(fact: Fact) -> Repair {
  opaque
  Repair { day: day_said(fact), part: Part.all[min(Int(fact % (1 << day_shift)), 2)] }
}

pub inline fn of_day(day: DayNumber) -> Fact { u64(day - first_day) << day_shift }

// The wheels have the lowest four bits.
pub inline fn of_grade(part: Part, grade: u64) -> Fact { grade << (grade_bits * Int(part)) }

pub inline fn of_part(part: Part) -> Fact { u64(Int(part)) }

pub fn of_inspection(inspection: Inspection) -> Fact {
  claim inspection_said(result) == Inspection { ..inspection, line: 0 }

  var fact = of_day(inspection.day)
  for part in Part.all {
    if inspection.grade(part) is some(grade) { fact |= of_grade(part, u64(grade)) }
  }

  if inspection.is_contradicted { fact | contradicted } else { fact }
}

pub fn of_repair(repair: Repair) -> Fact {
  claim repair_said(result) == repair

  of_day(repair.day) | of_part(repair.part)
}

pub inline fn day_in(fact: Fact) -> DayNumber {
  claim result == day_said(fact)

  Int((fact >> day_shift) % (1 << day_bits)) + first_day
}

pub inline fn is_marked(fact: Fact) -> Bool {
  claim result == inspection_said(fact).is_contradicted

  fact & contradicted != 0
}

inline fn grade_in(fact: Fact, part: Part) -> Grade? {
  grade = Int((fact >> (grade_bits * Int(part))) % (1 << grade_bits))
  if grade == 0 { none } else { Grade(grade) }
}

pub inline fn to_inspection(fact: Fact) -> Inspection {
  claim result == inspection_said(fact)

  Inspection {
    day: day_in(fact),
    line: 0,
    wheels: grade_in(fact, :wheels),
    brakes: grade_in(fact, :brakes),
    body: grade_in(fact, :body),
    is_contradicted: is_marked(fact),
  }
}

pub inline fn to_repair(fact: Fact) -> Repair {
  claim result == repair_said(fact)

  Repair { day: day_in(fact), part: Part.all[Int(fact % (1 << day_shift))] }
}

// A lease that's further down its file has a higher rank.
pub data Lease { end: DayNumber, rank: Size }

pub spec fn lease_end_said(fact: Fact) -> DayNumber {
  min(Int(fact % (1 << day_bits)) + first_day, last_day)
}

// A lease has no grades, and needs those bits for its rank.
pub inline fn of_lease(lease: Lease) -> Fact {
  claim lease_end_said(result) == lease.end

  (u64(lease.rank) << day_bits) | u64(lease.end - first_day)
}

pub inline fn to_lease(fact: Fact) -> Lease {
  claim result.end == lease_end_said(fact)

  Lease { end: Int(fact % (1 << day_bits)) + first_day, rank: Int(fact >> day_bits) }
}
