// Multiplies eight columns of amounts by the chances over a month, which is most of what compare
// does.
//
// A month has few ticks, so a dozen products with the sparse tick matrix take the place of one with
// the whole exponential.
part proofs/columns

import ./chances { Chances }
import ./condition { Part, Scale }
import ./exponential { Exponential }
import ./lanes { Lanes, column, lane_count, mul, mul_add, splat, zeros }
import ./rates { Rates }
import ./ticks { Tick, Ticks }

pub type MonthlyWear = sparse(Sparse) | whole(Chances)

pub type Sparse {
  clock: Ticks,
  weights: List<F64>,  // The chance of each number of ticks, from the most.
}

// Past this, the series is slower than the whole exponential on any scale.
const most_mean_ticks = 40.0

// The chance of more ticks than the series has. They count as its most, so that little of even this
// is an error.
const share_left_out = 1e-14

pub fn MonthlyWear.new(rates: Rates) -> MonthlyWear {
  clock = Ticks.new(rates)
  mean = clock.per_year / 12.0
  if mean > most_mean_ticks {
    var monthly = Exponential.new(rates, 1.0 / 12.0)
    return :whole(monthly.over(1))
  }

  most_ticks = max(max(ticks.term_count(mean, share_left_out) - 1, fewest_ticks(rates)), 6)
  var weights = List.filled(most_ticks + 1, 0.0)
  for count, chance in ticks.count_chances(mean, at_least: weights.size) {
    weights[max(most_ticks - count, 0)] += chance
  }

  sparse = Sparse { clock, weights }
  if not sparse.sums_to_one() { panic("a month's chances don't sum to one") }
  :sparse(sparse)
}

// Hours are rounded up, so an overhaul that's possible has to keep a chance, however small. That
// takes enough ticks to wear one part out, or all three if a rate of zero may be in the way.
fn fewest_ticks(rates: Rates) -> Int {
  worst = rates.scale.worst
  for state, condition in rates.scale.conditions() {
    for part in Part.all {
      if condition.grade(part) < worst and rates.per_year(state, part) == 0.0 {
        return Part.all.size * (worst - 1)
      }
    }
  }

  worst - 1
}

// The product with a column of ones has the sum of each row of chances.
fn Sparse.sums_to_one(self) -> Bool {
  ones = List.filled(@clock.by_state.size, splat(1.0))
  var sums = copy ones
  @multiply(edit sums, ones)
  sums.all(sum => chances.are_chances(sum[..1]))
}

// The product with just one column of amounts.
pub spec fn MonthlyWear.times(self, amounts: [F64]) -> [F64] {
  opaque

  claim result.size == amounts.size

  match self {
    :sparse(sparse) => sparse.times(amounts)
    :whole(whole) => whole_times(whole, amounts)
  }
}

// Turns amounts by a wagon's state after a month's wear into amounts by its state before it.
pub fn MonthlyWear.multiply(self, edit before: [Lanes], after: [Lanes]) {
  require before.size == after.size

  // No lane has any effect on another.
  claim every lane in 0..lane_count { identical(column(before, lane), @times(column(after, lane))) }

  match self {
    :sparse(sparse) => sparse.multiply(edit before, after)
    :whole(whole) => multiply_whole(whole, edit before, after)
  }
}

// Four rows at a time, which hides the latency of a multiply-add. A matrix's last rows are padded.
simd fn multiply_whole(whole: Chances, edit sums: [Lanes], amounts: [Lanes]) {
  require sums.size == amounts.size

  claim every lane in 0..lane_count {
    identical(column(sums, lane), whole_times(whole, column(amounts, lane)))
  }

  var top = 0
  while top < sums.size {
    invariant top % 4 == 0 and top >= 0
    invariant every state in 0..min(top, sums.size) {
      every lane in 0..lane_count {
        identical(
          sums[state][lane],
          dot(whole.matrix.row_said(state), column(amounts, lane), state - state % 4, amounts.size),
        )
      }
    }

    four = four_rows_times(whole, top, amounts)
    for k in 0..min(4, sums.size - top) { sums[top + k] = four[k] }
    top += 4
  }
}

inline fn four_rows_times(whole: Chances, top: Size, amounts: [Lanes]) -> [Lanes; 4] {
  require top <= amounts.size

  claim every k in 0..4 {
    every lane in 0..lane_count {
      identical(
        result[k][lane],
        dot(whole.matrix.row_said(top + k), column(amounts, lane), top, amounts.size),
      )
    }
  }

  row_0 = whole.matrix.row(top)
  row_1 = whole.matrix.row(top + 1)
  row_2 = whole.matrix.row(top + 2)
  row_3 = whole.matrix.row(top + 3)
  var sums = [zeros; 4]
  for to in top..amounts.size {
    invariant every k in 0..4 {
      every lane in 0..lane_count {
        identical(
          sums[k][lane],
          dot(whole.matrix.row_said(top + k), column(amounts, lane), top, to),
        )
      }
    }

    factors = [row_0[to], row_1[to], row_2[to], row_3[to]]
    for k in 0..4 { sums[k] = mul_add(splat(factors[k]), amounts[to], sums[k]) }
  }

  sums
}

// Horner's rule, with its steps in fours and threes. Any number from six up can be made of those.
fn Sparse.multiply(self, edit sums: [Lanes], amounts: [Lanes]) {
  require sums.size == amounts.size, @weights.size > 1

  claim every lane in 0..lane_count { identical(column(sums, lane), @times(column(amounts, lane))) }

  var done = 1
  while done < @weights.size {
    invariant done == 1
      or every state in 0..sums.size { @is_sum(sums[state], amounts, done, state) }

    if (@weights.size - done) % 4 == 0 {
      horner_steps<4>(self, done, edit sums, amounts)
      done += 4
    } else {
      horner_steps<3>(self, done, edit sums, amounts)
      done += 3
    }
  }
}

// One state's next sum, from its own and those of the states that each part wears it to.
inline fn horner_step(tick: Tick, added: Lanes, sum: Lanes, worn: [Lanes; 3]) -> Lanes {
  var others = mul_add(splat(tick.moves[0]), worn[0], added)
  others = mul_add(splat(tick.moves[1]), worn[1], others)
  others = mul_add(splat(tick.moves[2]), worn[2], others)
  mul_add(splat(tick.stay), sum, others)
}

// Each step multiplies the sums by the tick matrix, and adds the amounts times the next weight.
//
// A state's step only needs the step before, for itself and the three states that it wears to. So
// one sweep down the states does several, and keeps only a grade of the wheels' worth of them in
// between, which fits the first-level cache. Beyond a worst grade it reads a stale sum, and
// multiplies it by zero.
simd fn horner_steps<n>(sparse: Sparse, done: Size, edit sums: [Lanes], amounts: [Lanes]) {
  require 1 <= done <= sparse.weights.size - n, sums.size == amounts.size
  require amounts.size == sparse.clock.scale.state_count(),
    amounts.size == sparse.clock.by_state.size
  proved require done == 1
    or every state in 0..sums.size { sparse.is_sum(sums[state], amounts, done, state) }

  claim every state in 0..sums.size { sparse.is_sum(sums[state], amounts, done + n, state) }

  [plane, line, _] = sparse.clock.scale.strides()
  var weights = [zeros; n]
  for step in 0..n { weights[step] = splat(sparse.weights[done + step]) }
  first_weight = splat(sparse.weights[0])

  var kept = [[zeros; n]; 110], worn_body = [zeros; n]
  for wheels in reverse 0..line {
    invariant every state in 0..wheels * plane { identical(sums[state], (old sums)[state]) }
    invariant every state in wheels * plane..sums.size {
      sparse.is_sum(sums[state], amounts, done + n, state)
    }

    // What's kept is the steps of the next worse grade of the wheels, and then zeros.
    invariant every at in 0..plane {
      sparse.are_steps(kept[at], amounts, done, wheels * plane + at)
    }

    invariant every at in plane..110 { identical(kept[at], [zeros; n]) }
    invariant sparse.are_steps(worn_body, amounts, done, wheels * plane)

    first = wheels * plane
    edit own_sums = sums[first..][..plane]
    own_amounts = amounts[first..][..plane]
    own_ticks = sparse.clock.by_state[first..][..plane]
    for at in reverse 0..plane {
      invariant every i in at..plane { sparse.is_sum(own_sums[i], amounts, done + n, first + i) }
      invariant sparse.are_steps(worn_body, amounts, done, first + at)
      invariant every i in 0..at { sparse.are_steps(kept[i], amounts, done, first + plane + i) }
      invariant every i in at..plane { sparse.are_steps(kept[i], amounts, done, first + i) }

      tick = copy own_ticks[at]
      amount = copy own_amounts[at]
      var sum = if done == 1 { mul(first_weight, amount) } else { own_sums[at] }
      proof sums_start(sparse, amounts, first + at)
      prove (first + at) % plane == at
      spec kept_before = kept
      spec body_before = worn_body
      for step in 0..n {
        invariant sparse.is_sum(sum, amounts, done + step, first + at)
        invariant every s in step..n {
          identical(kept[at][s], kept_before[at][s]) and identical(worn_body[s], body_before[s])
        }

        invariant every s in 0..step {
          identical(kept[at][s], worn_body[s])
            and sparse.is_sum(worn_body[s], amounts, done + s, first + at)
        }

        worn = [kept[at][step], kept[at + line][step], worn_body[step]]
        proof sums_step(sparse, amounts, done + step, first + at, sum, worn)
        next = horner_step(tick, mul(weights[step], amount), sum, worn)
        kept[at][step] = sum
        worn_body[step] = sum
        sum = next
      }

      own_sums[at] = sum
    }
  }
}
