// The vector code of series.stet: one pass forward over a bundle's stages, and one backward.
//
// A stage that's m moves from the start needs at least m ticks, so its term j is for m + j ticks.
import ./bundle { Block, Bundle, block_height }
import ./exposure { smallest_chance }
import ./lanes { Lanes, add, lane_count, mul, mul_add, splat, zeros }
import ./pairs { day_bits }
import ./rates { Rates, days_per_year }
import ./row_sums { Cell, RowSums }
import ./ticks { Tick, Ticks, most_mean_ticks }

// A series stops when what's left is at most this share of the chance, however small that is.
const share_left_out = 1e-13

// How many terms that takes, by the mean number of ticks that leave a wagon as it is. The slopes
// need one more than the chance does, and terms are taken two at a time.
const steps_per_tick = 16.0

const terms_by_step: List<u16> = List.filled_by(
  step_of(most_mean_ticks) + 1,
  step => u16((1 + ticks.term_count(F64(step) / steps_per_tick, share_left_out)).round_up(2)),
)

inline fn step_of(mean_ticks: F64) -> Int {
  (mean_ticks * steps_per_tick).ceil().to_int() else panic("the ticks are few")
}

// What the bundles have in common, under one set of rates. Time is measured in longest gaps.
pub data Round {
  by_state: List<Tick>,  // With zeros after the last state, for idle lanes.
  per_year: F64,
  mean_ticks: F64,
  one_day: F64,
  weights: List<F64>,     // For k ticks, mean_ticks^k / k!.
  least_sums: List<F64>,  // By moves, a polynomial's value that surely isn't too small a chance.
}

pub fn Round.of(rates: Rates, longest_days: F64) -> Round? {
  clock = Ticks.new(rates)
  mean_ticks = clock.per_year * longest_days / days_per_year
  if mean_ticks > most_mean_ticks - 1.0 { return none }

  most_moves = 3 * (rates.scale.worst - 1)
  var weights: List<F64> = [1.0]
  for k in 1..most_moves + terms_by_step[step_of(mean_ticks) + 1] {
    weights.push(weights[k - 1] * mean_ticks / F64(k))
  }

  least_sum = smallest_chance * mean_ticks.exp()
  Round {
    by_state: clock.by_state + [Tick { stay: 0.0, moves: [0.0; 3] }],
    per_year: clock.per_year,
    mean_ticks,
    one_day: 1.0 / longest_days,
    weights,
    least_sums: List.filled_by(most_moves + 1, moves => least_sum * longest_days.powi(moves)),
  }
}

// A stage under one round's rates.
data Step {
  stay: Lanes = zeros,
  moves: [Lanes; 3] = [zeros; 3],
  idle_ticks_per_day: F64 = 0.0,  // At most, on the way here.
  term_count: u32 = 0,
  first_term: u32 = 0,
  room: u32 = 0,  // The most terms that any stage before it has.
}

inline fn Step.terms_for(self, days: u32) -> u32 {
  terms_by_step[step_of(@idle_ticks_per_day * F64(days))]
}

// The work on one bundle.
pub type Pass {
  // A lane's clock only has to keep up with its own states. It runs slower by this share, which
  // comes off its chances of staying and shortens its series.
  slack: Lanes = zeros,
  steps: List<Step> = [],
  // Each stage's terms. Going backward replaces them with their slopes, and fills its room with
  // zeros.
  terms: List<Lanes> = [],
  most_terms: Size = 0,
  last_zeros: Size = 0,
}

pub fn Pass.new() -> Pass { Pass {} }

inline fn Pass.plan(edit self, one: Bundle, round: Round) {
  idle = round.by_state.size - 1
  var slack = splat(1.0)
  @steps.grow_to(one.stages.size, Step {})
  for id, stage in one.stages {
    edit step = @steps[id]
    for lane, state in stage.states {
      tick = round.by_state[state]
      step.stay[lane] = tick.stay
      for part in 0..3 { step.moves[part][lane] = tick.moves[part] }
    }
  }

  for id, stage in one.stages {
    stay = @steps[id].stay
    for lane in 0..lane_count {
      is_lower = (stage.states[lane] != idle) & (stay[lane] < slack[lane])
      slack[lane] = if is_lower { stay[lane] } else { slack[lane] }
    }
  }

  for id in 1..one.stages.size {
    var stay = @steps[id].stay
    for lane in 0..lane_count {
      stay[lane] = if stay[lane] > slack[lane] { stay[lane] - slack[lane] } else { 0.0 }
    }

    var most = lanes.largest(stay) * round.mean_ticks * round.one_day
    for before in one.stages[id].before { most = max(most, @steps[before].idle_ticks_per_day) }
    @steps[id].stay = stay
    @steps[id].idle_ticks_per_day = most
  }

  for id in reverse 1..one.stages.size {
    stage = one.stages[id]
    has_gaps = stage.first_block < stage.end_block
    var count = if has_gaps { @steps[id].terms_for(one.longest_days[stage.first_block]) } else { 0 }
    for after in stage.after { count = max(count, @steps[after].term_count) }
    @steps[id].term_count = count
  }

  // Zeros come first and last, for the neighbors that are missing on either side.
  @slack = slack
  @most_terms = @steps[1].term_count
  var size = @steps[1].term_count
  for id in 1..one.stages.size {
    var room = @steps[id].term_count
    for before in one.stages[id].before { room = max(room, @steps[before].term_count) }
    @steps[id].first_term = size
    @steps[id].room = room
    size += room
  }

  @last_zeros = size
  if @terms.size < size + @most_terms {
    @terms = []
    @terms = List.filled(size + size / 8 + @most_terms, zeros)
  }

  @terms[size..size + @most_terms].fill(zeros)
  @terms[..@most_terms].fill(zeros)
}

// Multiplies the starting states' rows of the identity by the tick matrix, over and over.
pub fn Pass.forward(edit self, one: Bundle, round: Round) {
  if not @fill_terms(one, round) { panic("a fit's chances don't sum to one") }
}

// Returns whether the rows that the terms make are chances.
simd fn Pass.fill_terms(edit self, one: Bundle, round: Round) -> Bool {
  @plan(one, round)
  idle = u16(round.by_state.size - 1)
  var rows = RowSums.new(round.weights, round.mean_ticks, @slack)
  edit terms = @terms[..]
  for id in 1..one.stages.size {
    stage = one.stages[id]
    var inflow = [zeros; 3], sources = [0; 3]
    for part in 0..3 {
      before = @steps[stage.before[part]]
      inflow[part] = before.moves[part]
      sources[part] = before.first_term
    }

    step = @steps[id]
    first = Int(step.first_term)
    end = first + step.term_count
    cell = flow_in(
      edit terms[first..end],
      terms[..first],
      sources,
      inflow,
      step.stay,
      splat(F64(Int(id == 1))),
      round.weights[stage.moves..],
      rows.more_than(stage.moves),
    )

    // Nothing is worked out beyond a lane that's idle, a stage that's missing or a series' end.
    var leaving = zeros
    for lane in 0..lane_count {
      leaving[lane] = if stage.states[lane] == idle { rows.pace[lane] } else { 0.0 }
    }

    for part, after in stage.after {
      followed = Int(@steps[after].term_count)
      if after == 0 {
        leaving = add(leaving, step.moves[part])
      } else if followed < step.term_count {
        rows.add_cut_off(terms[first + followed..end], stage.moves + followed, step.moves[part])
      }
    }

    rows.add_cut_off(terms[end - 1..end], Int(stage.moves) + step.term_count - 1, step.stay)
    rows.add_cell(cell, leaving)
  }

  rows.are_chances()
}

// One stage's terms, from those of the three stages that lead to it. They're added up on the way,
// since another loop over them would slow a large fit by a sixth.
inline fn flow_in(
  edit own: [Lanes],
  earlier: [Lanes],
  sources: [Int; 3],
  inflow: [Lanes; 3],
  take stay: Lanes,
  start: Lanes,
  all_weights: [F64],
  all_weights_of_more: [Lanes],
) -> Cell {
  wheels = earlier[sources[0]..][..own.size]
  brakes = earlier[sources[1]..][..own.size]
  body = earlier[sources[2]..][..own.size]
  weights = all_weights[..own.size]
  weights_of_more = all_weights_of_more[..own.size]
  var term = start, kept = splat(1.0), cell = Cell {}
  for j in 0..own.size {
    arriving = mul_add(inflow[0], wheels[j], mul_add(inflow[1], brakes[j], mul(inflow[2], body[j])))
    term = mul_add(kept, term, arriving)
    own[j] = term
    kept = stay
    cell.add(term, weights[j], weights_of_more[j])
  }

  cell
}

// Adds to the totals. Returns false if some pair may be too unlikely.
pub simd fn Pass.backward(edit self, one: Bundle, round: Round, edit totals: [[F64; 4]]) -> Bool {
  var polynomial = List.filled(@most_terms, zeros), moments = List.filled(@most_terms, zeros)
  edit terms = @terms[..]
  for id in reverse 1..one.stages.size {
    stage = one.stages[id]
    step = @steps[id]
    first = Int(step.first_term)
    weights = round.weights[stage.moves..][..step.term_count]
    if stage.first_block < stage.end_block {
      for j in 0..Int(step.terms_for(one.longest_days[stage.first_block])) {
        polynomial[j] = mul(terms[first + j], splat(weights[j]))
      }

      for at in reverse stage.first_block..stage.end_block {
        one.blocks.prefetch(at - 6)
        count = step.terms_for(one.longest_days[at])
        add_moments(edit moments[..count], polynomial[..count], one.blocks[at], round.one_day)
      }

      if lanes.largest(moments[0]) * round.least_sums[stage.moves] > 1.0 { return false }
    }

    end = first + step.room
    terms[first + weights.size..end].fill(zeros)
    var targets = [0; 3]
    for part, after in stage.after {
      targets[part] = Int(@steps[after].first_term) + Int(after == 0) * @last_zeros - end
    }

    (stays, moves) =
      flow_back(edit terms[first..end], terms[end..], targets, step, edit moments, weights)
    for lane in 0..lane_count {
      edit total = totals[stage.states[lane]]
      total[0] += stays[lane]
      for part in 0..3 { total[1 + part] += moves[part][lane] }
    }
  }

  true
}

// Replaces one stage's terms with their slopes, from its own moments, which it clears, and the
// slopes of the three stages that it leads to. Returns its ticks of exposure and its moves.
inline fn flow_back(
  edit room: [Lanes],
  later: [Lanes],
  targets: [Int; 3],
  step: Step,
  edit all_moments: [Lanes],
  weights: [F64],
) -> (Lanes, [Lanes; 3]) {
  edit own = room[..weights.size]
  edit moments = all_moments[..weights.size]
  wheels = later[targets[0]..][..weights.size]
  brakes = later[targets[1]..][..weights.size]
  body = later[targets[2]..][..weights.size]
  stay = copy step.stay
  outflow = copy step.moves
  var slope = zeros, stays = zeros, moves = [zeros; 3]
  for j in reverse 0..weights.size {
    term = copy own[j]
    onward = [wheels[j], brakes[j], body[j]]
    var leaving = mul(moments[j], splat(weights[j]))
    for part in 0..3 {
      moves[part] = mul_add(term, onward[part], moves[part])
      leaving = mul_add(outflow[part], onward[part], leaving)
    }

    stays = mul_add(term, slope, stays)
    slope = mul_add(stay, slope, leaving)
    own[j] = slope
    moments[j] = zeros
  }

  for part in 0..3 { moves[part] = mul(moves[part], outflow[part]) }
  (stays, moves)
}

type Rows = [Lanes; block_height]

inline fn times_in(block: Block, one_day: F64) -> Rows {
  var times = [zeros; block_height]
  for row in 0..block_height {
    for lane in 0..lane_count {
      times[row][lane] = F64(block[row][lane] % (1 << day_bits)) * one_day
    }
  }

  times
}

// Horner's rule, on the even and the odd terms side by side.
inline fn values_at(polynomial: [Lanes], times: Rows) -> Rows {
  var evens = [zeros; block_height], odds = [zeros; block_height], end = polynomial.size
  squares = squares_of(times)
  while end >= 2 {
    for row in 0..block_height {
      odds[row] = mul_add(odds[row], squares[row], polynomial[end - 1])
      evens[row] = mul_add(evens[row], squares[row], polynomial[end - 2])
    }

    end -= 2
  }

  for row in 0..block_height { evens[row] = mul_add(odds[row], times[row], evens[row]) }
  evens
}

inline fn squares_of(times: Rows) -> Rows {
  var squares = times
  for row in 0..block_height { squares[row] = mul(times[row], times[row]) }
  squares
}

// Adds the slope of the block's log-likelihood with respect to each coefficient.
inline fn add_moments(edit moments: [Lanes], polynomial: [Lanes], block: Block, one_day: F64) {
  times = times_in(block, one_day)
  var shares = values_at(polynomial, times)
  for row in 0..block_height {
    for lane in 0..lane_count {
      count = F64(block[row][lane] >> day_bits)
      shares[row][lane] = if count > 0.0 { count / shares[row][lane] } else { 0.0 }
    }
  }

  squares = squares_of(times)
  var j: Size = 0
  while j + 2 <= moments.size {
    var even = moments[j], odd = moments[j + 1]
    for row in 0..block_height {
      even = add(even, shares[row])
      odd = mul_add(shares[row], times[row], odd)
      shares[row] = mul(shares[row], squares[row])
    }

    moments[j] = even
    moments[j + 1] = odd
    j += 2
  }
}

pub simd fn Pass.log_likelihood(edit self, one: Bundle, round: Round) -> F64 {
  var total = 0.0
  for id, stage in one.stages {
    if stage.first_block == stage.end_block { continue }
    step = @steps[id]
    edit polynomial = @terms[step.first_term..][..step.term_count]
    for j, edit term in polynomial { term = mul(term, splat(round.weights[stage.moves + j])) }
    for at in stage.first_block..stage.end_block {
      times = times_in(one.blocks[at], round.one_day)
      var sums = values_at(polynomial[..step.terms_for(one.longest_days[at])], times)
      for _ in 0..stage.moves {
        for row in 0..block_height { sums[row] = mul(sums[row], times[row]) }
      }

      for row, gaps in one.blocks[at] {
        for lane, gap in gaps {
          if gap == 0 { continue }
          decay = round.mean_ticks * (1.0 - @slack[lane]) * times[row][lane]
          total += F64(gap >> day_bits) * (sums[row][lane].ln() - decay)
        }
      }
    }
  }

  total
}
