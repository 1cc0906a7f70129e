// Follows trails through whole matrices, where a series would take too many ticks.
//
// A product of a whole matrix and a full spread is slow, and most stretches here need none. A
// stretch is a leap of whole blocks of days, and then a step of the days that are left. The leap
// only reads a few rows, since the records at its start leave a wagon few states. And the step only
// has to find the grades of the parts that the records at its end say nothing about.
import parallel
import ./chances { Chances, are_chances }
import ./condition { Part, Scale, State }
import ./exponential { Exponential }
import ./rates { Rates, days_per_year }
import ./spread { Spread }
import ./trails { Known, Trail, first_condition, grades_after, last_day }

// There may be a matrix for each step, and for each leap of fewer than this many blocks. Longer
// leaps are made up of powers of two.
const block_days = 32
const most_blocks = 32

// The matrices for some trails, up to one day.
pub type Leaps { scale: Scale, end_day: Int, daily: Exponential, landings: Map<Step, Landing> }

// The last few days of a stretch. `is_known` says, by part, whether it ends in a grade or a repair.
data Step { days: Size, is_known: [Bool; 3] }

// A step's chances, if the parts that become known are all put at grade 1. For each state that can
// follow, it has the chance of that from every state.
type Landing = List<(State, List<F64>)>

pub fn Leaps.new(rates: Rates, trails: [Trail], end_day: Int) -> Leaps {
  var lengths = Set<Size>(), steps = Set<Step>()
  for trail in trails {
    each_stretch(trail, (days, facts) => {
      lengths.add(days)
      steps.add(step_to(facts, days))
    })

    lengths.add(end_day - last_day(trail))
  }

  var daily = Exponential.new(rates, 1.0 / days_per_year)
  for days in lengths {
    _ = daily.prepare(days % block_days)
    each_leap(days, leap => { _ = daily.prepare(leap) })
  }

  landings = parallel.map(steps.keys(), step => {
    (step, landing(step, rates.scale, daily.prepared(step.days)))
  })

  Leaps { scale: rates.scale, end_day, daily, landings: Map.of_pairs(landings) }
}

// Passes the days of each stretch between a trail's records, and the facts at its end.
inline fn each_stretch(trail: Trail, visit: fn(Size, [Known])) {
  by_day = trail.chunks_by(fact => fact.day)
  for i in 1..by_day.size { visit(by_day[i][0].day - by_day[i - 1][0].day, by_day[i]) }
}

// Passes the days of each leap in a stretch. They add up to all but its step.
inline fn each_leap(days: Size, visit: fn(Size)) {
  blocks = days / block_days
  if blocks % most_blocks > 0 { visit(blocks % most_blocks * block_days) }
  for bit in most_blocks.trailing_zeros()..blocks.bit_width() {
    if (blocks >> bit) & 1 == 1 { visit(block_days << bit) }
  }
}

fn step_to(facts: [Known], days: Size) -> Step {
  var is_known = [false; 3]
  for fact in facts { is_known[Int(fact.part)] = true }
  Step { days: days % block_days, is_known }
}

fn landing(step: Step, scale: Scale, over_step: Chances) -> Landing {
  var columns = Map<State, List<F64>>()
  for to, condition in scale.conditions() {
    var end = condition
    for part in Part.all {
      if step.is_known[Int(part)] { end = end.with_grade(part, 1) }
    }

    edit column =
      columns.get_or_insert_by(scale.state(end), () => List.filled(scale.state_count(), 0.0))
    for from in 0..=to { column[from] += over_step.between(from, to) }
  }

  columns.map((end, column) => (end, column))
}

// Wagons with the same last step take it together, in shares that are dealt out to the cores.
const most_in_a_share = 256

// The trails' chances on the end day, added together.
pub fn Leaps.total(self, trails: [Trail]) -> Spread {
  by_step = trails.sorted_by(trail => @last_step(trail))
  shares = by_step
    .chunks_by(trail => @last_step(trail))
    .flat_map(alike => alike.chunks(most_in_a_share).list())
  var all = Spread.empty(@scale)
  for sum in parallel.map(shares, share => @total_of_alike(share)) { all.add(sum) }
  all
}

// Each trail's chances on the end day.
pub fn Leaps.each(self, trails: [Trail]) -> List<Spread> {
  // In this order, a last step's matrix stays in the cache.
  order = List.filled_by(trails.size, i => i).sorted_by(i => @last_step(trails[i]))
  var found = parallel.map(order, i => (i, @total_of_alike(trails[i..i + 1])))
  found.sort_by_int(one => one.0)
  var spreads = List<Spread>()
  for (_, one) in take found { spreads.push(one) }
  spreads
}

fn Leaps.last_step(self, trail: Trail) -> Size { (@end_day - last_day(trail)) % block_days }

fn Leaps.total_of_alike(self, trails: [Trail]) -> Spread {
  require trails.all(trail => @last_step(trail) == @last_step(trails[0]))

  var all = Spread.empty(@scale)
  for trail in trails {
    var wagon = @follow(trail)
    @leap(edit wagon, @end_day - last_day(trail))
    all.add(wagon)
  }

  all.wear(@daily.prepared(@last_step(trails[0])))
  all
}

// One wagon's chances on the last day of its trail.
fn Leaps.follow(self, trail: Trail) -> Spread {
  var wagon = Spread.one_wagon(@scale, @scale.state(first_condition(trail)))
  each_stretch(trail, (days, facts) => {
    @leap(edit wagon, days)

    // Each state is the sum of one with just the known grades, and one with just the rest.
    known = @scale.state(grades_after(facts))
    var wagons = List.filled(@scale.state_count(), 0.0)
    for (rest, column) in @landings[step_to(facts, days)] {
      wagons[known + rest] = wagon.total(column)
    }

    if not are_chances(wagons) { panic("a wagon's chances don't sum to one") }
    wagon = Spread.of(@scale, wagons)
  })

  wagon
}

fn Leaps.leap(self, edit wagon: Spread, days: Size) {
  each_leap(days, leap => wagon.wear(@daily.prepared(leap)))
}
