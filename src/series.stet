// Works out what exposure.stet does, from only those cells of the exponentials that the pairs need.
//
// The chance of going from one state to another in a time t is that cell of exp(Q t). That's a
// polynomial in t, times a decay. Its coefficients are the same cell of the tick matrix's powers,
// which all of the gaps share. So each round multiplies a bundle's eight rows by the tick matrix,
// evaluates the polynomials at the gaps, and then retraces both to get the likelihood's slopes.
//
// A stage that's m moves from the start needs at least m ticks, so its term j is for m + j ticks.
import parallel
import ./bundle { Block, Bundle, block_height }
import ./condition { Scale }
import ./evidence { Evidence }
import ./exposure { StateExposure, smallest_chance }
import ./lanes { Lanes, add, lane_count, mul, mul_add, splat, zeros }
import ./pairs { day_bits }
import ./rates { Rates, days_per_year }
import ./ticks { Tick, Ticks, most_mean_ticks }

// A series stops when what's left is at most this share of the chance, however small that is.
const share_left_out = 1e-13

// How many terms that takes, by the mean number of ticks that leave a wagon as it is. The slopes
// need one more than the chance does.
const steps_per_tick = 16.0

const terms_by_step: List<u16> = List.filled_by(
  step_of(most_mean_ticks) + 1,
  step => u16(1 + ticks.term_count(F64(step) / steps_per_tick, share_left_out)),
)

inline fn step_of(mean_ticks: F64) -> Int {
  (mean_ticks * steps_per_tick).ceil().to_int() else panic("the ticks are few")
}

// The bundles are dealt into this many jobs, so the sums are the same on any number of cores.
const job_count = 16

pub type Series { bundles: List<Bundle>, longest_days: F64 }

pub fn Series.new(scale: Scale, evidence: Evidence) -> Series {
  bundles = bundle.bundles(scale, evidence)
  longest_days = bundles.filter_map(one => one.longest_days.max()).max() else 1
  Series { bundles, longest_days: F64(longest_days) }
}

// What the bundles have in common, under one set of rates. Time is measured in longest gaps.
data Round {
  by_state: List<Tick>,  // With zeros after the last state, for idle lanes.
  per_year: F64,
  mean_ticks: F64,
  one_day: F64,
  weights: List<F64>,     // For k ticks, mean_ticks^k / k!.
  least_sums: List<F64>,  // By moves, a polynomial's value that surely isn't too small a chance.
}

fn Series.round(self, rates: Rates) -> Round? {
  clock = Ticks.new(rates)
  mean_ticks = clock.per_year * @longest_days / days_per_year
  if mean_ticks > most_mean_ticks - 1.0 { return none }

  most_moves = 3 * (rates.scale.worst - 1)
  var weights: List<F64> = [1.0]
  for k in 1..most_moves + terms_by_step[step_of(mean_ticks) + 1] {
    weights.push(weights[k - 1] * mean_ticks / F64(k))
  }

  least_sum = smallest_chance * mean_ticks.exp()
  Round {
    by_state: clock.by_state + [Tick { stay: 0.0, moves: [0.0; 3] }],
    per_year: clock.per_year,
    mean_ticks,
    one_day: 1.0 / @longest_days,
    weights,
    least_sums: List.filled_by(most_moves + 1, moves => least_sum * @longest_days.powi(moves)),
  }
}

// Returns none if the rates are too fast for a series, or if some pair may be too unlikely.
pub fn Series.exposure(self, rates: Rates) -> List<StateExposure>? {
  round = try @round(rates)
  jobs = parallel.filled_by(min(job_count, @bundles.size), job => {
    var pass = Pass {}, totals = List.filled(round.by_state.size, [0.0; 4]), is_sound = true
    for at in job..@bundles.size by job_count {
      pass.forward(@bundles[at], round)
      is_sound = is_sound and pass.backward(@bundles[at], round, edit totals)
    }

    if is_sound { some(totals) } else { none }
  })

  var by_state = List.filled(round.by_state.size - 1, StateExposure { years: 0.0, moves: [0.0; 3] })
  for job in jobs {
    totals = try job
    for state, edit sum in by_state {
      sum.years += totals[state][0]
      for part in 0..3 { sum.moves[part] += totals[state][1 + part] }
    }
  }

  for edit sum in by_state { sum.years /= round.per_year }
  by_state
}

// Only for rates that `exposure` has an answer for.
pub fn Series.log_likelihood(self, rates: Rates) -> F64 {
  round = @round(rates) else panic("the rates suit a series")
  parallel
    .map(@bundles, one => {
      var pass = Pass {}
      pass.forward(one, round)
      pass.log_likelihood(one, round)
    })
    .sum()
}

// A stage under one round's rates.
data Step {
  stay: Lanes = zeros,
  moves: [Lanes; 3] = [zeros; 3],
  idle_ticks_per_day: F64 = 0.0,  // At most, on the way here.
  term_count: u32 = 0,
  first_term: u32 = 0,
}

inline fn Step.terms_for(self, days: u32) -> u32 {
  terms_by_step[step_of(@idle_ticks_per_day * F64(days))]
}

// The work on one bundle.
type Pass {
  // A lane's clock only has to keep up with its own states. It runs slower by this share, which
  // comes off its chances of staying and shortens its series.
  slack: Lanes = zeros,
  steps: List<Step> = [],
  // Each stage's terms, and then a zero. Going backward replaces them with their slopes.
  terms: List<Lanes> = [],
  most_terms: Size = 0,
}

inline fn Pass.plan(edit self, one: Bundle, round: Round) {
  idle = round.by_state.size - 1
  var slack = splat(1.0)
  @steps.grow_to(one.stages.size, Step {})
  for id, stage in one.stages {
    edit step = @steps[id]
    for lane, state in stage.states {
      tick = round.by_state[state]
      step.stay[lane] = tick.stay
      for part in 0..3 { step.moves[part][lane] = tick.moves[part] }
    }
  }

  for id, stage in one.stages {
    stay = @steps[id].stay
    for lane in 0..lane_count {
      is_lower = (stage.states[lane] != idle) & (stay[lane] < slack[lane])
      slack[lane] = if is_lower { stay[lane] } else { slack[lane] }
    }
  }

  for id in 1..one.stages.size {
    var stay = @steps[id].stay
    for lane in 0..lane_count {
      stay[lane] = if stay[lane] > slack[lane] { stay[lane] - slack[lane] } else { 0.0 }
    }

    var most = lanes.largest(stay) * round.mean_ticks * round.one_day
    for before in one.stages[id].before { most = max(most, @steps[before].idle_ticks_per_day) }
    @steps[id].stay = stay
    @steps[id].idle_ticks_per_day = most
  }

  for id in reverse 1..one.stages.size {
    stage = one.stages[id]
    has_gaps = stage.first_block < stage.end_block
    var count = if has_gaps { @steps[id].terms_for(one.longest_days[stage.first_block]) } else { 0 }
    for after in stage.after { count = max(count, @steps[after].term_count) }
    @steps[id].term_count = count
  }

  // The empty stage's terms come first, and are zeros.
  @slack = slack
  @most_terms = @steps[1].term_count
  var size = @steps[1].term_count
  for edit step in @steps[1..one.stages.size] {
    step.first_term = size
    size += step.term_count + 1
  }

  @terms.grow_to(size, zeros)
  @terms[..@most_terms].fill(zeros)
}

// Multiplies the starting states' rows of the identity by the tick matrix, over and over.
simd fn Pass.forward(edit self, one: Bundle, round: Round) {
  @plan(one, round)
  edit terms = @terms[..]
  for id in 1..one.stages.size {
    var inflow = [zeros; 3], sources = [0; 3]
    for part in 0..3 {
      before = @steps[one.stages[id].before[part]]
      inflow[part] = before.moves[part]
      sources[part] = before.first_term
    }

    stay = copy @steps[id].stay
    first = Int(@steps[id].first_term)
    count = Int(@steps[id].term_count)
    var term = zeros, arriving = splat(F64(Int(id == 1)))
    for j in 0..count {
      for part in 0..3 {
        arriving = mul_add(inflow[part], terms[sources[part] + j], arriving)
      }

      term = mul_add(stay, term, arriving)
      terms[first + j] = term
      arriving = zeros
    }

    terms[first + count] = zeros
  }
}

// Adds each state's ticks of exposure, and then its moves, to `totals`. Returns false if some pair
// may be too unlikely.
simd fn Pass.backward(edit self, one: Bundle, round: Round, edit totals: [[F64; 4]]) -> Bool {
  var polynomial = List.filled(@most_terms, zeros), moments = List.filled(@most_terms, zeros)
  edit terms = @terms[..]
  for id in reverse 1..one.stages.size {
    stage = one.stages[id]
    step = @steps[id]
    first = Int(step.first_term)
    weights = round.weights[stage.moves..][..step.term_count]
    if stage.first_block < stage.end_block {
      for j in 0..Int(step.terms_for(one.longest_days[stage.first_block])) {
        polynomial[j] = mul(terms[first + j], splat(weights[j]))
      }

      for at in stage.first_block..stage.end_block {
        count = step.terms_for(one.longest_days[at])
        add_moments(edit moments[..count], polynomial[..count], one.blocks[at], round.one_day)
      }

      if lanes.largest(moments[0]) * round.least_sums[stage.moves] > 1.0 { return false }
    }

    var targets = [0; 3], ends = [0; 3]
    for part in 0..3 {
      targets[part] = @steps[stage.after[part]].first_term
      ends[part] = @steps[stage.after[part]].term_count
    }

    stay = copy step.stay
    outflow = copy step.moves
    var slope = zeros, stays = zeros, moves = [zeros; 3]
    for j in reverse 0..weights.size {
      term = terms[first + j]
      var leaving = mul(moments[j], splat(weights[j]))
      for part in 0..3 {
        onward = terms[targets[part] + min(j, ends[part])]
        moves[part] = mul_add(term, onward, moves[part])
        leaving = mul_add(outflow[part], onward, leaving)
      }

      stays = mul_add(term, slope, stays)
      slope = mul_add(stay, slope, leaving)
      terms[first + j] = slope
      moments[j] = zeros
    }

    for part in 0..3 { moves[part] = mul(moves[part], outflow[part]) }
    for lane in 0..lane_count {
      edit total = totals[stage.states[lane]]
      total[0] += stays[lane]
      for part in 0..3 { total[1 + part] += moves[part][lane] }
    }
  }

  true
}

type Rows = [Lanes; block_height]

inline fn times_in(block: Block, one_day: F64) -> Rows {
  var times = [zeros; block_height]
  for row in 0..block_height {
    for lane in 0..lane_count {
      times[row][lane] = F64(block[row][lane] % (1 << day_bits)) * one_day
    }
  }

  times
}

inline fn values_at(polynomial: [Lanes], times: Rows) -> Rows {
  var sums = [zeros; block_height]
  for coefficient in reverse polynomial {
    for row in 0..block_height { sums[row] = mul_add(sums[row], times[row], coefficient) }
  }

  sums
}

// Adds the slope of the block's log-likelihood with respect to each coefficient.
inline fn add_moments(edit moments: [Lanes], polynomial: [Lanes], block: Block, one_day: F64) {
  times = times_in(block, one_day)
  var shares = values_at(polynomial, times)
  for row in 0..block_height {
    for lane in 0..lane_count {
      count = F64(block[row][lane] >> day_bits)
      shares[row][lane] = if count > 0.0 { count / shares[row][lane] } else { 0.0 }
    }
  }

  for edit moment in moments {
    var sum = moment
    for row in 0..block_height {
      sum = add(sum, shares[row])
      shares[row] = mul(shares[row], times[row])
    }

    moment = sum
  }
}

simd fn Pass.log_likelihood(edit self, one: Bundle, round: Round) -> F64 {
  var total = 0.0
  for id, stage in one.stages {
    if stage.first_block == stage.end_block { continue }
    step = @steps[id]
    edit polynomial = @terms[step.first_term..][..step.term_count]
    for j, edit term in polynomial { term = mul(term, splat(round.weights[stage.moves + j])) }
    for at in stage.first_block..stage.end_block {
      times = times_in(one.blocks[at], round.one_day)
      var sums = values_at(polynomial[..step.terms_for(one.longest_days[at])], times)
      for _ in 0..stage.moves {
        for row in 0..block_height { sums[row] = mul(sums[row], times[row]) }
      }

      for row, gaps in one.blocks[at] {
        for lane, gap in gaps {
          if gap == 0 { continue }
          decay = round.mean_ticks * (1.0 - @slack[lane]) * times[row][lane]
          total += F64(gap >> day_bits) * (sums[row][lane].ln() - decay)
        }
      }
    }
  }

  total
}
