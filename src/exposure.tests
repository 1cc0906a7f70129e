import random
import ./samples { random_rates }

const scale = Scale { worst: 3 }

fn random_observations(seed: Int) -> List<Observation> {
  var rng = random.new(seed), observations = List<Observation>()
  conditions = scale.conditions()
  while observations.size < 6 {
    wear = Wear {
      from: conditions[rng.below(27)],
      to: conditions[rng.below(27)],
      days: 1 + rng.below([3, 64, 900][rng.below(3)]),
    }

    if wear.from.can_wear_to(wear.to) {
      observations.push(Observation { wear, count: 1 + rng.below(5) })
    }
  }

  observations
}

// This takes each chance from a whole matrix, and doesn't split the gaps.
fn plain_log_likelihood(rates: Rates, observations: [Observation]) -> F64 {
  var daily = Exponential.new(rates, 1.0 / days_per_year), sum = 0.0
  for Observation { wear, count } in observations {
    chance = daily.over(wear.days).between(scale.state(wear.from), scale.state(wear.to))
    sum += F64(count) * chance.ln()
  }

  sum
}

test "every observed day and every observed move is accounted for once" (seed: u32) {
  observations = random_observations(seed)
  by_state = expected(random_rates(3, 4.0, seed), observations).by_state
  days = observations.sum(seen => seen.count * seen.wear.days)
  expect (by_state.sum(state => state.years) * days_per_year).is_near(F64(days), 1e-7)
  for part in Part.all {
    moves = observations.sum(seen => {
      seen.count * (seen.wear.to.grade(part) - seen.wear.from.grade(part))
    })

    expect by_state.sum(state => state.moves[Int(part)]).is_near(F64(moves), 1e-9)
  }
}

// Scaling one rate by 1 + h changes the log-likelihood by h times (moves - rate * years).
test "the exposure agrees with the likelihood's slope, measured by nudging a rate" (seed: u32) {
  observations = random_observations(seed)
  rates = random_rates(3, 4.0, seed)
  exposure = expected(rates, observations)
  expect exposure.log_likelihood.is_near(plain_log_likelihood(rates, observations), 1e-8)

  nudged_state = scale.state(observations[0].wear.from)
  nudged_part = Part.all[Int(seed) % 3]
  likelihoods = [1.0 - 1e-5, 1.0 + 1e-5].map(factor => {
    nudged = Rates.new(scale, (condition, part) => {
      state = scale.state(condition)
      is_nudged = state == nudged_state and part == nudged_part
      rates.per_year(state, part) * if is_nudged { factor } else { 1.0 }
    })

    plain_log_likelihood(nudged, observations)
  })

  StateExposure { years, moves } = exposure.by_state[nudged_state]
  slope = moves[Int(nudged_part)] - rates.per_year(nudged_state, nudged_part) * years
  expect ((likelihoods[1] - likelihoods[0]) / 2e-5).is_near(slope, 1e-6)
}

test "rates so fast that a day needs squarings still account for the time" {
  wear = Wear { from: scale.conditions()[0], to: scale.conditions()[14], days: 3 }
  by_state = expected(random_rates(3, 900.0, 1), [Observation { wear, count: 1 }]).by_state
  expect (by_state.sum(state => state.years) * days_per_year).is_near(3.0, 1e-9)
}

test "wear whose chance would underflow is reported" {
  new = scale.conditions()[0]
  wear = Wear { from: new, to: new, days: 3650 }
  rates = Rates.new(scale, (_, _) => 50.0)
  expect expected(rates, [Observation { wear, count: 1 }]) fails TooUnlikely { .. }
}
