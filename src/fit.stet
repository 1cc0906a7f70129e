// Fits the rates by expectation-maximization. Each round works out the time and the moves that the
// current rates imply, and the next rates are the moves divided by the time.
import cores
import ./anderson { Accelerator }
import ./condition { Condition, Grade, Part, Scale }
import ./evidence { Evidence, Observation }
import ./exposure { Exposure, StateExposure }
import ./rates { Rates, days_per_year }
import ./series { Series }

// Most combined states are seldom seen. So a state's rate is blended with the part's average at
// that grade, as if this many more moves had been seen at the average.
const state_prior_moves = 5.0

// That average is blended with the whole fleet's in turn. This keeps it above zero at a grade that
// no wagon has left yet, and finite at one that every wagon has.
const grade_prior_moves = 0.5

// Records are dated by the day, so they can't show wear that's faster than this. Without a limit,
// the rate out of a grade that's passed through but never seen grows with the size of the fleet.
const fastest_rate = days_per_year

// The fit has settled when no rate changes by more than this fraction in a round.
const settled_change = 1e-7

const default_max_rounds = 2000

pub data Fit {
  rates: Rates,
  exposure: Exposure,  // At those rates.
  rounds: Int,
  is_settled: Bool,
}

// No used pair shows any part wearing, so nothing says how fast they do.
pub data NoWear {}

pub fn fit(scale: Scale, evidence: Evidence, max_rounds: Int = default_max_rounds) -> Fit {
  fleet_rate = crude_rate(evidence)
  var series = Series.new(scale, evidence, cores.count())
  var observed = List<Observation>()  // Only listed if a round needs whole matrices.
  var rates = limited_rates(scale, (_, _) => fleet_rate), rounds = 0
  var accelerator = Accelerator.new()
  loop {
    var log_likelihood: F64? = none
    implied = series.exposure(rates) else {
      if observed.is_empty() { observed = evidence.observations() }
      whole = exposure.expected(rates, observed)
      log_likelihood = whole.log_likelihood
      whole.by_state
    }

    next = next_rates(scale, implied, fleet_rate)
    rounds += 1
    point = logarithms(rates)
    image = logarithms(next)
    is_settled = every i in 0..point.size { (image[i] - point[i]).abs() <= settled_change }
    if is_settled or rounds >= max_rounds {
      likelihood = log_likelihood else series.log_likelihood(rates)
      last = Exposure { by_state: implied, log_likelihood: likelihood }
      return Fit { rates, exposure: last, rounds, is_settled }
    }

    rates = from_logarithms(scale, accelerator.propose(point, image))
  }
}

fn limited_rates(scale: Scale, rate: fn(Condition, Part) -> F64) -> Rates {
  Rates.new(scale, (condition, part) => min(rate(condition, part), fastest_rate))
}

// The moves of any one part in a year, on average.
fn crude_rate(evidence: Evidence) -> F64 {
  if evidence.moves == 0 { fail NoWear {} }
  F64(evidence.moves) / F64(Part.all.size * evidence.days) * days_per_year
}

// What one part did at one grade, whatever the other parts' grades were.
pub data GradeExposure { years: F64 = 0.0, moves: F64 = 0.0 }

// Wagons leave it almost as fast as a fit allows.
pub fn GradeExposure.is_skipped(self) -> Bool { @moves > 0.5 * max(fastest_rate * @years, 1.0) }

pub fn at_grade(scale: Scale, implied: [StateExposure], part: Part, grade: Grade) -> GradeExposure {
  var total = GradeExposure {}
  stride = scale.strides()[Int(part)]
  for start in (grade - 1) * stride..implied.size by stride * scale.worst {
    for own in implied[start..start + stride] {
      total.years += own.years
      total.moves += own.moves[Int(part)]
    }
  }

  total
}

fn blend(moves: F64, years: F64, prior_rate: F64, prior_moves: F64) -> F64 {
  (moves + prior_moves) / (years + prior_moves / prior_rate)
}

fn next_rates(scale: Scale, implied: [StateExposure], fleet_rate: F64) -> Rates {
  averages = Part.all.map(part => List.filled_by(scale.worst - 1, i => {
    total = at_grade(scale, implied, part, i + 1)
    blend(total.moves, total.years, fleet_rate, grade_prior_moves)
  }))

  limited_rates(scale, (condition, part) => {
    own = implied[scale.state(condition)]
    average = averages[Int(part)][condition.grade(part) - 1]
    blend(own.moves[Int(part)], own.years, average, state_prior_moves)
  })
}

// The accelerator works on logarithms, so that it can't propose a negative rate. There are three
// for each state, and a part that can't wear has a zero.
fn logarithms(rates: Rates) -> List<F64> {
  var logs = List<F64>()
  for state, condition in rates.scale.conditions() {
    for part in Part.all {
      can_wear = condition.grade(part) < rates.scale.worst
      logs.push(if can_wear { rates.per_year(state, part).ln() } else { 0.0 })
    }
  }

  logs
}

fn from_logarithms(scale: Scale, logs: [F64]) -> Rates {
  limited_rates(scale, (condition, part) => logs[3 * scale.state(condition) + Int(part)].exp())
}
