// The tick matrix of uniformization (see exponential.stet), without its zeros.
//
// A tick leaves a wagon as it is, or wears one part by one grade, so each row has four cells. On
// the largest scale, a product with it is some forty times less work than one with a whole
// exponential.
import ./chances
import ./condition { Part, Scale }
import ./rates { Rates }

// One row, whose `moves` are by part.
pub data Tick { stay: F64, moves: [F64; 3] }

pub type Ticks {
  pub readonly scale: Scale,
  pub readonly per_year: F64,
  pub readonly by_state: List<Tick>,
} where by_state.all(tick => tick.is_stochastic())

fn Tick.is_stochastic(self) -> Bool {
  chances.are_chances([@stay, @moves[0], @moves[1], @moves[2]])
}

// A series takes a term for each tick. Past this many on average, whole matrices are squared
// instead. It keeps e to that power well inside a float's range.
pub const most_mean_ticks = 400.0

// The clock is as slow as it can be, which keeps the series short. It needs some speed even if
// nothing wears.
const fewest_per_year = 1e-3

pub fn Ticks.new(rates: Rates) -> Ticks {
  leaving = List.filled_by(rates.scale.state_count(), state => rates.leaving(state))
  var per_year = fewest_per_year
  for rate in leaving { per_year = max(per_year, rate) }
  by_state = List.filled_by(leaving.size, state => {
    var moves = [0.0; 3]
    for part in Part.all { moves[Int(part)] = rates.per_year(state, part) / per_year }
    Tick { stay: (per_year - leaving[state]) / per_year, moves }
  })

  Ticks { scale: rates.scale, per_year, by_state }
}

// How many terms of the series for e^mean leave out no more than this share of it.
pub fn term_count(mean: F64, share_left_out: F64) -> Size {
  require 0.0 <= mean <= most_mean_ticks

  var count: Size = 0, term = (-mean).exp()

  // Once the terms are falling, the rest are below a geometric series.
  while term > share_left_out * (1.0 - mean / F64(count + 1)) {
    count += 1
    term *= mean / F64(count)
  }

  count
}

// The chance of each number of ticks, until what's left is below a float's precision.
pub fn count_chances(mean: F64, at_least: Size = 0) -> List<F64> {
  var by_count = List.filled(max(term_count(mean, F64.epsilon()), at_least), (-mean).exp())
  for count in 1..by_count.size { by_count[count] = by_count[count - 1] * (mean / F64(count)) }
  if not chances.are_chances(by_count) { panic("the chances of ticks don't sum to one") }

  sum = by_count.sum()
  for edit chance in by_count { chance /= sum }
  by_count
}

test "the terms that are left out are within the share" {
  mean = each(0.0, 1e-9, 0.4, 1.0, 30.0, most_mean_ticks)
  var term = (-mean).exp(), left_out = 0.0
  count = term_count(mean, 1e-13)
  for ticks in 0..1000 {
    if ticks >= count { left_out += term }
    term *= mean / F64(ticks + 1)
  }

  expect left_out <= 1e-13
}
