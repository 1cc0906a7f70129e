import random
import ./condition { Condition, Scale }
import ./rates { days_per_year }
import ./samples { random_rates }

fn over_days(rates: Rates, days: Size) -> Chances {
  var exponential = Exponential.new(rates, 1.0 / days_per_year)
  exponential.over(days)
}

// The textbook series, 1 + Qt + (Qt)^2 / 2! + ..., for one starting state.
fn plain_chances(rates: Rates, from: Int, years: F64) -> List<F64> {
  var term = List.filled_by(rates.scale.state_count(), state => F64(Int(state == from)))
  var sum = copy term
  for n in 1..60 {
    var next = List.filled(term.size, 0.0)
    for state, condition in rates.scale.conditions() {
      for part in Part.all {
        worn = rates.scale.worn(condition, part) else continue
        flow = term[state] * rates.per_year(state, part) * years / F64(n)
        next[state] -= flow
        next[worn] += flow
      }
    }

    for state, amount in next { sum[state] += amount }
    term = next
  }

  sum
}

type Days = Int where 0 <= it <= 730

test "the chances agree with the textbook series" (seed: u32, days: Days, start: u8) {
  rates = random_rates(3, 0.7, seed)
  from = Int(start) % 27
  chances = over_days(rates, days)
  for to, plain in plain_chances(rates, from, F64(days) / days_per_year) {
    expect chances.between(from, to).is_near(plain, 1e-12)
  }
}

// The chance of exactly this many moves, when `mean` are expected.
fn poisson(moves: Int, mean: F64) -> F64 {
  (-mean).exp() * mean.powi(moves) / F64(moves + 1).gamma()
}

test "at one rate for all, moves follow Poisson's law, even where the chance is tiny" {
  (rate, days) = each((0.01, 1), (0.5, 1000), (900.0, 1), (900.0, 7))
  scale = Scale { worst: 4 }
  chances = over_days(Rates.new(scale, (_, _) => rate), days)
  mean = rate * F64(days) / days_per_year
  to = scale.state(Condition { wheels: 3, brakes: 2, body: 3 })
  expected = poisson(2, mean) * poisson(1, mean) * poisson(2, mean)
  expect (chances.between(0, to) / expected).is_near(1.0, 1e-11)
}

test "chances are nonnegative and sum to one, at any rates and over any time" (
  seed: u32,
  days: u32,
) {
  var rng = random.new(seed)
  scale = Scale { worst: 3 }
  speeds = [0.0, 1e-12, 1e-3, 1.0, 1e3, 1e6]
  chances = over_days(Rates.new(scale, (_, _) => speeds[rng.below(6)]), days)
  for from, start in scale.conditions() {
    var sum = 0.0
    for to, end in scale.conditions() {
      chance = chances.between(from, to)
      expect chance >= 0.0
      expect start.can_wear_to(end) or chance == 0.0
      sum += chance
    }

    expect sum.is_near(1.0, 1e-12)
  }
}

test "a slow move keeps its accuracy beside the fastest one" {
  rates = Rates.new(Scale { worst: 2 }, (_, part) => [1e6, 0.1, 0.0][Int(part)])
  worn_wheels_only = 4
  expected = (-0.1 * 3650.0 / days_per_year).exp()
  expect over_days(rates, 3650).between(0, worn_wheels_only).is_near(expected, 1e-7)
}
