// The pairs that a fit learns from, in four bytes each, grouped by the condition that they start
// in.
import sorted/numbers
import ./condition { Condition, State, widest }
import ./ledger { Shard }
import ./pairs { Course, Reason, Rules, Tally, Wear }

// How many pairs of inspections showed the same wear.
pub data Observation { wear: Wear, count: Int }

// One tally's pairs. Those that start in state s of the widest scale are from `bounds[s]` to just
// before `bounds[s + 1]`.
type Page { courses: List<Course>, bounds: [u32; 1001] }

fn Page.starting_in(self, start: State) -> [Course] { @courses[@bounds[start]..@bounds[start + 1]] }

pub type Evidence {
  pages: List<Page> = [],
  excluded: [Int; 7] = [0; 7],
  pub readonly moves: Int = 0,  // In all of the used pairs.
  pub readonly days: Int = 0,
}

pub fn Evidence.of(tally: Tally) -> Evidence {
  var bounds = [u32(0); 1001]
  for pair in tally.used { bounds[pair.start] += 1 }
  for start in 1..bounds.size { bounds[start] += bounds[start - 1] }

  var courses = List<Course>.filled(tally.used.size, 0)
  for pair in tally.used {
    bounds[pair.start] -= 1
    courses[bounds[pair.start]] = pair.course
  }

  (moves, days) = moves_and_days(courses)
  Evidence { pages: [Page { courses, bounds }], excluded: tally.excluded, moves, days }
}

simd fn moves_and_days(courses: [Course]) -> (Int, Int) {
  var moves = 0, days = 0
  for few in courses.chunks(1024) {
    // This many courses' days fit in 32 bits.
    var few_moves: u32 = 0, few_days: u32 = 0
    for course in few {
      few_moves += condition.moves_in(u16(course >> pairs.day_bits))
      few_days += u32(pairs.days_of(course))
    }

    moves += few_moves
    days += few_days
  }

  (moves, days)
}

pub fn Evidence.in_shard(shard: Shard, rules: Rules) -> Evidence {
  var tally = Tally.with_room(shard.inspection_count())
  shard.each_wagon((_, inspections, repairs) => tally.add_pairs(inspections, repairs, rules))
  Evidence.of(tally)
}

pub fn Evidence.empty() -> Evidence { Evidence {} }

pub fn Evidence.add(edit self, take other: Evidence) {
  for reason, count in other.excluded { @excluded[reason] += count }
  @moves += other.moves
  @days += other.days
  @pages.append(take other.pages)
}

pub fn Evidence.used_count(self) -> Int { @pages.sum(page => page.courses.size) }

pub fn Evidence.excluded_count(self, reason: Reason) -> Int { @excluded[Int(reason)] }

pub fn Evidence.count_from(self, from: Condition) -> Int {
  start = widest.state(from)
  @pages.sum(page => page.starting_in(start).size)
}

// In order of their advances and then their days, so the order of the records doesn't matter.
pub fn Evidence.courses_from(self, from: Condition) -> List<Course> {
  var courses = List<Course>()
  courses.reserve(@count_from(from))
  for page in @pages { courses.extend(page.starting_in(widest.state(from))) }
  numbers.sort_u32s(edit courses)
  courses
}

// In order of their days, and then of the states that they start and end in.
pub fn Evidence.observations(self) -> List<Observation> {
  var all = List<Observation>()
  for start, from in widest.conditions() {
    courses = @courses_from(from)
    for alike in courses.chunks_by(course => course) {
      to = widest.condition(start + pairs.advance_of(alike[0]))
      wear = Wear { from, to, days: pairs.days_of(alike[0]) }
      all.push(Observation { wear, count: alike.size })
    }
  }

  all.sort_by_int(seen => seen.wear.days)
  all
}
