// Wears spreads of wagons by the series of the sparse tick matrix, with no whole exponential.
import ./chances { are_chances }
import ./condition { Scale, State }
import ./rates { Rates, days_per_year }
import ./spread { Spread }
import ./ticks { Ticks }

// The tick matrix by columns. `arrivals` has the chances of moving into each state, by part.
pub type Drift {
  pub readonly scale: Scale,
  pub readonly ticks_per_day: F64,
  stays: List<F64>,
  arrivals: List<List<F64>>,
} where has_rows_of_chances(scale, stays, arrivals)

// Puts each row together again from the columns.
fn has_rows_of_chances(scale: Scale, stays: [F64], arrivals: [List<F64>]) -> Bool {
  strides = scale.strides()
  every state in 0..stays.size {
    are_chances([
      stays[state],
      arrivals[0].get(state + strides[0]) else 0.0,
      arrivals[1].get(state + strides[1]) else 0.0,
      arrivals[2].get(state + strides[2]) else 0.0,
    ])
  }
}

pub fn Drift.new(rates: Rates) -> Drift {
  clock = Ticks.new(rates)
  strides = rates.scale.strides()
  arrivals = List.filled_by(3, part => List.filled_by(clock.by_state.size, state => {
    if state < strides[part] { 0.0 } else { clock.by_state[state - strides[part]].moves[part] }
  }))

  stays = clock.by_state.map(tick => tick.stay)
  Drift { scale: rates.scale, ticks_per_day: clock.per_year / days_per_year, stays, arrivals }
}

// No series can span more than `ticks.most_mean_ticks`, so ask reach.stet about the days first.
pub fn Drift.tick_chances(self, days: Int) -> List<F64> {
  ticks.count_chances(@ticks_per_day * F64(days))
}

// A vector here has this many zeros before its first state, so that every state has three below it.
fn Drift.margin(self) -> Int { @scale.strides()[0] }

fn Drift.zeros(self) -> List<F64> { List.filled(@margin() + @stays.size, 0.0) }

// Adds the product of a vector and the tick matrix. The vector has nothing below the state `first`.
simd fn Drift.add_tick(self, edit sums: [F64], vector: [F64], first: State) {
  [wheels_stride, brakes_stride, _] = @scale.strides()
  at = @margin() + first
  edit own = sums[at..]
  size = own.size
  (here, stays) = (vector[at..][..size], @stays[first..][..size])
  (by_wheels, wheels) = (vector[at - wheels_stride..][..size], @arrivals[0][first..][..size])
  (by_brakes, brakes) = (vector[at - brakes_stride..][..size], @arrivals[1][first..][..size])
  (by_body, body) = (vector[at - 1..][..size], @arrivals[2][first..][..size])
  for i in 0..size {
    some_ways = by_wheels[i].mul_add(wheels[i], by_brakes[i].mul_add(brakes[i], own[i]))
    own[i] = here[i].mul_add(stays[i], by_body[i].mul_add(body[i], some_ways))
  }
}

// A spread after each number of ticks, as far as that's been needed. The vectors are end to end.
pub type Powers { first: State = 0, vectors: List<F64> = [] }

pub fn Powers.empty() -> Powers { Powers {} }

// Starts the powers again from this spread, and keeps their memory.
pub fn Drift.restart(self, edit powers: Powers, start: Spread) {
  powers.first = start.wagons.find_where(count => count != 0.0) else 0
  powers.vectors.clear()
  powers.vectors.grow_by(@margin(), 0.0)
  powers.vectors.extend(start.wagons)
}

// One wagon's chances, this many days after the start of its powers.
pub fn Drift.after(self, edit powers: Powers, days: Int) -> Spread {
  tick_chances = @tick_chances(days)
  size = @margin() + @stays.size
  first = powers.first
  edit vectors = powers.vectors
  while vectors.size < tick_chances.size * size {
    end = vectors.size
    vectors.grow_by(size, 0.0)
    @add_tick(edit vectors[end..], vectors[end - size..end], first)
  }

  var wagons = List.filled(@stays.size, 0.0)
  for count, chance in tick_chances {
    vector = vectors[count * size..][@margin() + first..size]
    spread.add_scaled(edit wagons[first..], vector, chance)
  }

  if not are_chances(wagons[first..]) { panic("a wagon's chances don't sum to one") }
  Spread.of(@scale, wagons)
}

// Wagons that have different times to wear: for each state, how many have each number of ticks to
// go.
pub type Waiting { by_state: List<List<F64>> }

const usual_most_ticks = 48

pub fn Drift.nobody_waiting(self) -> Waiting { Waiting { by_state: List.filled(@stays.size, []) } }

pub inline fn Drift.wait(
  self,
  edit waiting: Waiting,
  state: State,
  wagons: F64,
  tick_chances: [F64],
) {
  edit by_ticks = waiting.by_state[state]
  if by_ticks.is_empty() { by_ticks.reserve(usual_most_ticks) }
  by_ticks.grow_to(tick_chances.size, 0.0)
  spread.add_scaled(edit by_ticks[..tick_chances.size], tick_chances, wagons)
}

// Wears them all at once, by Horner's rule.
pub fn Drift.after_waiting(self, waiting: Waiting) -> Spread {
  var states = List.filled_by(@stays.size, state => state)
  states.sort_by_int(state => -waiting.by_state[state].size)
  var vector = @zeros(), next = @zeros()
  for to_go in reverse 0..waiting.by_state[states[0]].size {
    next.fill(0.0)
    for state in states {
      next[@margin() + state] = waiting.by_state[state].get(to_go) else break
    }

    @add_tick(edit next, vector, 0)
    swap(edit vector, edit next)
  }

  Spread.of(@scale, vector.split_off(@margin()))
}
