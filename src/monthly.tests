import random
import ./samples { WorstUpToFour, random_rates }

test "the sparse product agrees with the whole exponential's" (seed: u32, worst: WorstUpToFour) {
  var rng = random.new(seed)
  rates = random_rates(worst, [0.0, 1e-4, 0.3, 1.0, 3.0, 20.0, 150.0, 1e6][rng.below(8)], seed)
  var amounts = List.filled(rates.scale.state_count(), zeros), product = copy amounts
  for edit row in amounts {
    for edit amount in row { amount = rng.float() }
  }

  MonthlyWear.new(rates).multiply(edit product, amounts)
  var exponential = Exponential.new(rates, 1.0 / 12.0)
  whole = exponential.over(1)
  lane = rng.below(lane_count)
  for from, row in product {
    var plain = 0.0
    for to, later in amounts { plain += whole.between(from, to) * later[lane] }
    expect row[lane].is_near(plain, 1e-13)
  }
}

test "a new wagon keeps a chance of wearing a part out, even if another has to wear out first" {
  scale = Scale { worst: 10 }
  brakes_first = each(false, true)
  rates = Rates.new(scale, (condition, part) => {
    if brakes_first and part == :wheels and condition.brakes < 10 { 0.0 } else { 1e-4 }
  })

  amounts = scale.conditions().map(condition => splat(F64(Int(condition.wheels == 10))))
  var product = copy amounts
  MonthlyWear.new(rates).multiply(edit product, amounts)
  expect product[0][0] > 0.0
}
