// What a month's product does to one column of amounts. Nothing here reads any other column.
part of monthly

// One state's sum, once Horner's rule has used this many of the weights. It's zero beyond the last
// state.
spec fn Sparse.sum_at(self, amounts: [F64], done: Int, state: Int) -> F64 {
  opaque

  decreases done

  if not (0 <= state < min(amounts.size, @clock.by_state.size) and 1 <= done <= @weights.size) {
    return 0.0
  }

  own = @weights[done - 1] * amounts[state]
  if done == 1 { return own }

  line = @clock.scale.worst
  plane = line * line
  tick = @clock.by_state[state]
  worn_wheels = @sum_at(amounts, done - 1, state + plane)
  worn_brakes = if state % plane + line < plane {
    @sum_at(amounts, done - 1, state + line)
  } else {
    0.0
  }

  worn_body = @sum_at(amounts, done - 1, state + 1)
  others = tick.moves[2].mul_add(
    worn_body,
    tick.moves[1].mul_add(worn_brakes, tick.moves[0].mul_add(worn_wheels, own)),
  )
  tick.stay.mul_add(@sum_at(amounts, done - 1, state), others)
}

spec fn Sparse.is_sum(self, sum: Lanes, amounts: [Lanes], done: Int, state: Int) -> Bool {
  opaque
  every lane in 0..lane_count {
    identical(sum[lane], @sum_at(column(amounts, lane), done, state))
  }
}

spec fn Sparse.are_steps(self, sums: [Lanes], amounts: [Lanes], done: Int, state: Int) -> Bool {
  every step in 0..sums.size { @is_sum(sums[step], amounts, done + step, state) }
}

spec fn Sparse.times(self, amounts: [F64]) -> [F64] {
  range_list(0, amounts.size).map(state => @sum_at(amounts, @weights.size, state))
}

proof fn sums_end(sparse: Sparse, amounts: [Lanes], done: Int, state: Int) {
  require state >= amounts.size

  about sparse.is_sum(zeros, amounts, done, state)

  claim sparse.is_sum(zeros, amounts, done, state)
}

proof fn sums_start(sparse: Sparse, amounts: [Lanes], state: Int) {
  require 0 <= state < amounts.size,
    amounts.size == sparse.clock.by_state.size,
    sparse.weights.size >= 1

  claim sparse.is_sum(mul(splat(sparse.weights[0]), amounts[state]), amounts, 1, state)
}

proof fn sums_step(
  sparse: Sparse,
  amounts: [Lanes],
  done: Int,
  state: Int,
  sum: Lanes,
  worn: [Lanes; 3],
) {
  spec line = sparse.clock.scale.worst
  spec plane = line * line

  require 0 <= state < amounts.size,
    amounts.size == sparse.clock.by_state.size,
    1 <= done < sparse.weights.size
  require sparse.is_sum(sum, amounts, done, state),
    sparse.is_sum(worn[0], amounts, done, state + plane)
  require if state % plane + line < plane {
    sparse.is_sum(worn[1], amounts, done, state + line)
  } else {
    identical(worn[1], zeros)
  }

  require sparse.is_sum(worn[2], amounts, done, state + 1)

  claim sparse.is_sum(
    horner_step(
      sparse.clock.by_state[state],
      mul(splat(sparse.weights[done]), amounts[state]),
      sum,
      worn,
    ),
    amounts,
    done + 1,
    state,
  )
}

// A row of chances times the amounts, from the state `first` to just before `end`.
spec fn dot(row: [F64], amounts: [F64], first: Int, end: Int) -> F64 {
  decreases end

  if not (0 <= first < end <= min(row.size, amounts.size)) { return 0.0 }
  row[end - 1].mul_add(amounts[end - 1], dot(row, amounts, first, end - 1))
}

spec fn whole_times(whole: Chances, amounts: [F64]) -> [F64] {
  range_list(0, amounts.size)
    .map(state => dot(whole.matrix.row_said(state), amounts, state - state % 4, amounts.size))
}
