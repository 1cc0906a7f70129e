// What one wagon's records say of its grades before a forecast starts.
import ./batch { Fact }
import ./condition { Condition, Grade, Part }
import ./facts { day_in }
import ./inspections { Inspection }
import ./repairs { Repairs }
import ./rules { SameDay }

// The order of one day's facts.
pub type Turn = repair_before | inspection | repair_after

// A part was seen at this grade, or was restored to it.
pub data Known { day: Int, turn: Turn, grade: Grade, part: Part }

// What is known of a wagon, in order, from its last inspection of all three parts on.
pub type Trail = List<Known> where not it.is_empty()

pub spec fn has_full_inspection(inspections: [Inspection], start_day: Int) -> Bool {
  any seen in inspections { seen.day < start_day and seen.condition() is not none }
}

// What a wagon starts from. Most trails would have just one day, and a sighting is far cheaper.
pub type Latest = sighting(day: Int, Condition) | trail(Trail) | no_full_inspection

pub inline fn latest(
  inspections: [Fact],
  repairs: Repairs,
  start_day: Int,
  same_day: SameDay,
) -> Latest {
  claim (result is not :no_full_inspection)
    == has_full_inspection(facts.inspections_said(inspections), start_day)

  if last_sighting(inspections, repairs, start_day, same_day) is some((day, condition)) {
    return :sighting(day, condition)
  }

  :trail(of_records(inspections, repairs, start_day, same_day) else return :no_full_inspection)
}

// Where the records leave doubt, the worse grade comes last, so that demand isn't understated.
// Returns none if no inspection graded all three parts.
pub fn of_records(
  inspections: [Fact],
  repairs: Repairs,
  start_day: Int,
  same_day: SameDay,
) -> Trail? {
  claim (result is not none) == has_full_inspection(facts.inspections_said(inspections), start_day)

  all = inspections.map(fact => facts.to_inspection(fact))
  full = try all.last_where(seen => seen.day < start_day and seen.condition() is not none)
  repair_turn: Turn = if same_day == :inspection_first { :repair_after } else { :repair_before }
  var known = List<Known>()
  for inspection in all {
    if not (full.day <= inspection.day < start_day) { continue }
    for part in Part.all {
      grade = inspection.grade(part) else continue
      known.push(Known { day: inspection.day, turn: :inspection, grade, part })
    }
  }

  for repair in repairs.by_day {
    if not (full.day <= repair.day < start_day) { continue }
    known.push(Known { day: repair.day, turn: repair_turn, grade: 1, part: repair.part })
  }

  known.sort_by(fact => (fact.day, Int(fact.turn), fact.grade))
  known
}

// The day and the condition at its end, if the wagon's trail would have just that one day.
inline fn last_sighting(
  inspections: [Fact],
  repairs: Repairs,
  start_day: Int,
  same_day: SameDay,
) -> (Int, Condition)? {
  claim result is none or has_full_inspection(facts.inspections_said(inspections), start_day)

  at = try inspections.find_last_where(seen => day_in(seen) < start_day)
  last = facts.to_inspection(inspections[at])

  // A leaving row isn't marked as contradicted, but its day's other grades count here too.
  for earlier in reverse inspections[..at] {
    if day_in(earlier) < last.day { break }
    if earlier != inspections[at] { return none }
  }

  var condition = try last.condition()
  for repair in reverse repairs.by_day {
    if repair.day < last.day { break }
    if repair.day >= start_day { continue }
    if repair.day > last.day { return none }
    if same_day == :inspection_first { condition = condition.with_grade(repair.part, 1) }
  }

  (last.day, condition)
}

pub fn of_one_inspection(day: Int, condition: Condition) -> Trail {
  Part.all.map(part => Known { day, turn: :inspection, grade: condition.grade(part), part })
}

pub fn first_day(trail: Trail) -> Int { trail[0].day }

pub fn last_day(trail: Trail) -> Int { trail[trail.size - 1].day }

// The wagon's condition at the end of its first day, which has a grade for every part.
pub fn first_condition(trail: Trail) -> Condition {
  grades_after(trail[..trail.partition_point(fact => fact.day == first_day(trail))])
}

// The grades that one day's facts end with. A part that has no fact is at 1.
pub fn grades_after(one_day: [Known]) -> Condition {
  var grades = Condition { wheels: 1, brakes: 1, body: 1 }
  for fact in one_day { grades = grades.with_grade(fact.part, fact.grade) }
  grades
}
