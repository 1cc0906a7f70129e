// Transition chances as matrix exponentials: over a time t they're exp(Q t), where Q has the rates.
//
// The exponential is worked out by uniformization. Imagine a clock that ticks at random, at least
// as fast as any state is left, and a matrix U of what one tick does. Over a short step, exp(Q t)
// is the sum of the powers of U, each weighted by the chance of that many ticks. Longer times are
// products of shorter ones. No term is negative, so no chance can turn out negative, and even a
// tiny one is accurate.
import ./chances { Chances }
import ./condition { Part }
import ./matrix { Matrix }
import ./rates { Rates }

// The mean number of ticks in a step. Fewer would take more squarings, and more a longer series.
const ticks_per_step = 0.5

// How far the series goes past the ticks that the longest path needs. The first term that's left
// out is at most 0.5^15 / 15! of its cell, which is below a float's precision.
const spare_terms = 14

// The chances over whole numbers of one unit of time, such as a day. Each is worked out once.
// All that led to them is kept, so that `slopes_of_rates` can retrace it.
pub type Exponential {
  tick: Matrix,
  tick_years: F64,
  series: List<Matrix>,
  powers: List<Chances>,  // The identity, then one step, and then the products.
  products: List<Product> = [],
  position_by_units: Map<Int, Size>,
}

// The positions of a power's two factors.
data Product { first: Size, second: Size }

const step_position = 1

pub fn Exponential.new(rates: Rates, unit_years: F64) -> Exponential {
  require 0.0 < unit_years <= 1.0

  var fastest = 0.0
  for state in 0..rates.scale.state_count() { fastest = max(fastest, rates.leaving(state)) }
  var step_years = unit_years, squarings = 0
  while fastest * step_years > ticks_per_step {
    step_years /= 2.0
    squarings += 1
  }

  tick_years = step_years / ticks_per_step
  tick = tick_matrix(rates, tick_years)
  series = partial_sums(tick, Part.all.size * (rates.scale.worst - 1) + spare_terms)
  identity = Chances.new(Matrix.identity(tick.height))
  step = Chances.new(series[series.size - 1])
  var exponential = Exponential {
    tick,
    tick_years,
    series,
    powers: [identity, step],
    position_by_units: Map.of_pairs([(0, 0)]),
  }

  var unit: Size = step_position
  for _ in 0..squarings { unit = exponential.multiply(unit, unit) }
  exponential.position_by_units[1] = unit
  exponential
}

// U, which is the identity plus Q times the mean time between ticks.
fn tick_matrix(rates: Rates, tick_years: F64) -> Matrix {
  var tick = Matrix.identity(rates.scale.state_count())
  for state, condition in rates.scale.conditions() {
    tick.add(state, state, -rates.leaving(state) * tick_years)
    for part in Part.all {
      worn = rates.scale.worn(condition, part) else continue
      tick.add(state, worn, rates.per_year(state, part) * tick_years)
    }
  }

  tick
}

// Sums the series up to the term for `most_ticks` by Horner's rule. Each partial sum is `tick`
// times the one before it, plus a weight on the diagonal, and the last is the whole series.
fn partial_sums(tick: Matrix, most_ticks: Int) -> List<Matrix> {
  var weights: List<F64> = [(-ticks_per_step).exp()]
  for ticks in 1..=most_ticks {
    weights.push(weights[ticks - 1] * ticks_per_step / F64(ticks))
  }

  var sums = List<Matrix>()
  for weight in reverse weights {
    var sum = Matrix.zeros(tick.height, tick.width, :upper)
    if sums.last() is some(previous) { sum.add_product(tick, previous) }
    sum.add_to_diagonal(weight)
    sums.push(sum)
  }

  sums
}

// Keeps the product of the powers at two positions, and returns its position.
fn Exponential.multiply(edit self, first: Size, second: Size) -> Size {
  @powers.push(@powers[first].then(@powers[second]))
  @products.push(Product { first, second })
  @powers.size - 1
}

// Works out the chances over this many units, if that hasn't been done, and returns their position.
// It splits off the lowest bit, so that nearby times share most of their products.
pub fn Exponential.prepare(edit self, units: Size) -> Size {
  if @position_by_units.get(units) is some(position) { return position }

  last_part = if units.is_power_of_two() { units / 2 } else { 1 << units.trailing_zeros() }
  first = @prepare(units - last_part)
  second = @prepare(last_part)
  position = @multiply(first, second)
  @position_by_units[units] = position
  position
}

// The chances at a position that `prepare` returned.
pub fn Exponential.at(self, position: Size) -> read Chances { @powers[position] }

// The chances over a number of units that `prepare` has been given.
pub fn Exponential.prepared(self, units: Size) -> read Chances { @at(@position_by_units[units]) }

pub fn Exponential.over(edit self, units: Size) -> Chances { @at(@prepare(units)) }

// A matrix of zeros for each position.
pub fn Exponential.zero_slopes(self) -> List<Matrix> { @powers.map(_ => @zeros()) }

fn Exponential.zeros(self) -> Matrix { Matrix.zeros(@tick.height, @tick.width, :upper) }

// Differentiates in reverse. `slopes` says how some function changes with each chance at each
// position, and the result says how it changes with each cell of Q. That takes two products for
// each one that was made, however many rates there are.
pub fn Exponential.slopes_of_rates(self, take slopes: List<Matrix>) -> Matrix {
  require slopes.size == @powers.size

  for product in reverse @products {
    slope = slopes.pop() else panic("each product has a slope")
    slopes[product.first].add_product(slope, @powers[product.second].matrix.transposed())
    slopes[product.second].add_product(@powers[product.first].matrix.transposed(), slope)
  }

  tick_transposed = @tick.transposed()
  var sum_slope = slopes.swap_remove(step_position), tick_slope = @zeros()
  for previous in reverse @series[..@series.size - 1] {
    tick_slope.add_product(sum_slope, previous.transposed())
    var previous_slope = @zeros()
    previous_slope.add_product(tick_transposed, sum_slope)
    sum_slope = previous_slope
  }

  for state in 0..tick_slope.height { tick_slope.scale_row(state, @tick_years) }
  tick_slope
}
