// Multiplies eight columns of amounts by the chances over a month, which is most of what compare
// does.
//
// A month has few ticks, so a dozen products with the sparse tick matrix take the place of one with
// the whole exponential.
import ./chances { Chances }
import ./condition { Part, Scale, State }
import ./exponential { Exponential }
import ./lanes { Lanes, lane_count, mul, mul_add, splat, zeros }
import ./matrix { Matrix }
import ./rates { Rates }
import ./ticks { Tick, Ticks }

pub type MonthlyWear = sparse(Sparse) | whole(Chances)

pub type Sparse {
  clock: Ticks,
  weights: List<F64>,  // The chance of each number of ticks, from the most.
  unwearing: List<State>,
}

// Past this, the series is slower than the whole exponential on any scale.
const most_mean_ticks = 40.0

// The chance of more ticks than the series has. They count as its most, so that little of even this
// is an error.
const share_left_out = 1e-14

pub fn MonthlyWear.new(rates: Rates) -> MonthlyWear {
  clock = Ticks.new(rates)
  mean = clock.per_year / 12.0
  if mean > most_mean_ticks {
    var monthly = Exponential.new(rates, 1.0 / 12.0)
    return :whole(monthly.over(1))
  }

  most_ticks = max(max(ticks.term_count(mean, share_left_out) - 1, fewest_ticks(rates)), 6)
  var weights = List.filled(most_ticks + 1, 0.0)
  for count, chance in ticks.count_chances(mean, at_least: weights.size) {
    weights[max(most_ticks - count, 0)] += chance
  }

  var unwearing = List<State>()
  for state, tick in clock.by_state {
    if tick.moves == [0.0; 3] { unwearing.push(state) }
  }

  sparse = Sparse { clock, weights, unwearing }
  if not sparse.sums_to_one() { panic("a month's chances don't sum to one") }
  :sparse(sparse)
}

// Hours are rounded up, so an overhaul that's possible has to keep a chance, however small. That
// takes enough ticks to wear one part out, or all three if a rate of zero may be in the way.
fn fewest_ticks(rates: Rates) -> Int {
  worst = rates.scale.worst
  for state, condition in rates.scale.conditions() {
    for part in Part.all {
      if condition.grade(part) < worst and rates.per_year(state, part) == 0.0 {
        return Part.all.size * (worst - 1)
      }
    }
  }

  worst - 1
}

// The product with a column of ones has the sum of each row of chances.
fn Sparse.sums_to_one(self) -> Bool {
  ones = List.filled(@clock.by_state.size, splat(1.0))
  var sums = copy ones
  @multiply(edit sums, ones)
  sums.all(sum => chances.are_chances(sum[..1]))
}

// Turns amounts by a wagon's state after a month's wear into amounts by its state before it.
pub fn MonthlyWear.multiply(self, edit before: [Lanes], after: [Lanes]) {
  match self {
    :sparse(sparse) => sparse.multiply(edit before, after)
    :whole(whole) => {
      var columns = Matrix.zeros(after.size, lane_count, :full)
      for state, amounts in after {
        for lane, amount in amounts { columns.add(state, lane, amount) }
      }

      product = whole.matrix.times(columns)
      for state, edit amounts in before { amounts.copy_from(product.row(state)) }
    }
  }
}

// Horner's rule, with its steps in fours and threes. Any number from six up can be made of those.
fn Sparse.multiply(self, edit sums: [Lanes], amounts: [Lanes]) {
  var done = 1
  while done < @weights.size {
    if (@weights.size - done) % 4 == 0 {
      horner_steps<4>(self, done, edit sums, amounts)
      done += 4
    } else {
      horner_steps<3>(self, done, edit sums, amounts)
      done += 3
    }
  }

  // Exact amounts stay exact, or a rounding error could be rounded up to a hundredth of an hour.
  for state in @unwearing { sums[state] = amounts[state] }
}

// Each step multiplies the sums by the tick matrix, and adds the amounts times the next weight.
//
// A state's step only needs the step before, for itself and the three states that it wears to. So
// one sweep down the states does several, and keeps only a grade of the wheels' worth of them in
// between, which fits the first-level cache. Beyond a worst grade it reads a stale sum, and
// multiplies it by zero.
simd fn horner_steps<n>(sparse: Sparse, done: Size, edit sums: [Lanes], amounts: [Lanes]) {
  [plane, line, _] = sparse.clock.scale.strides()
  var weights = [zeros; n]
  for step in 0..n { weights[step] = splat(sparse.weights[done + step]) }
  first_weight = splat(sparse.weights[0])

  var kept = [[zeros; n]; 110], worn_body = [zeros; n]
  for wheels in reverse 0..line {
    edit own_sums = sums[wheels * plane..][..plane]
    own_amounts = amounts[wheels * plane..][..plane]
    own_ticks = sparse.clock.by_state[wheels * plane..][..plane]
    for at in reverse 0..plane {
      Tick { stay, moves } = copy own_ticks[at]
      amount = copy own_amounts[at]
      var sum = if done == 1 { mul(first_weight, amount) } else { own_sums[at] }
      for step in 0..n {
        var others = mul(weights[step], amount)
        others = mul_add(splat(moves[0]), kept[at][step], others)
        others = mul_add(splat(moves[1]), kept[at + line][step], others)
        others = mul_add(splat(moves[2]), worn_body[step], others)
        kept[at][step] = sum
        worn_body[step] = sum
        sum = mul_add(splat(stay), sum, others)
      }

      own_sums[at] = sum
    }
  }
}
