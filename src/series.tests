import ./samples { evidence_of, history_of, random_evidence, random_rates, seen, uneven_rates }

fn expect_to_agree(rates: Rates, evidence: Evidence) {
  whole = exposure.expected(rates, evidence.observations())
  var series = Series.new(rates.scale, evidence, 2)
  by_state = series.exposure(rates) else panic("these rates suit a series")
  for state, plain in whole.by_state {
    expect by_state[state].years.is_near(plain.years, 1e-10 * plain.years)
    for part, moves in plain.moves {
      expect by_state[state].moves[part].is_near(moves, 1e-10 * moves)
    }
  }

  expect series.log_likelihood(rates).is_near(whole.log_likelihood, 1e-8)
}

type WorstUpToThree = Int where 2 <= it <= 3

test "the series agree with whole matrices" (seed: u32, kinds: u8, worst: WorstUpToThree) {
  rates = random_rates(worst, [0.001, 1.5, 12.0][Int(seed) % 3], seed)
  expect_to_agree(rates, random_evidence(rates.scale, kinds % 24, seed))
}

test "they agree when stages have several blocks, and a job has several bundles" {
  set_time_limit(120s)
  (worst, kinds, longest_days) = each((2, 600, 12), (2, 4000, 3650), (6, 600, 12))
  rates = random_rates(worst, 1.5, 1)
  expect_to_agree(rates, random_evidence(rates.scale, kinds, 1, longest_days))
}

test "too many ticks, or a chance that's too small, are left to whole matrices" {
  scale = Scale { worst: 2 }
  rate = each(14.0, 1e-85, 1e-200)
  wagon = history_of([seen(0, scale.condition(0)), seen(3650, scale.condition(7))])
  var series = Series.new(scale, evidence_of([wagon]), 2)
  expect series.exposure(Rates.new(scale, (_, _) => rate)) is none
}

test "the sums are exactly the same on any number of cores" {
  rates = random_rates(4, 1.5, 1)
  evidence = random_evidence(rates.scale, 80, 1, longest_days: 12)
  var alone = Series.new(rates.scale, evidence, 1)
  var several = Series.new(rates.scale, evidence, each(3, 64))
  expect alone.exposure(rates) == several.exposure(rates)
  expect alone.log_likelihood(rates) == several.log_likelihood(rates)
}

test "rates that are far apart still explain every day and move" (
  seed: u32,
  worst: WorstUpToThree,
) {
  longest_days = [1, 30, 3650][Int(seed) % 3]
  rates = uneven_rates(worst, 132.0 * days_per_year / F64(longest_days), seed)
  var series = Series.new(rates.scale, random_evidence(rates.scale, 3, seed, longest_days), 2)
  if series.exposure(rates) is some(by_state) { expect series.is_explained_by(by_state) }
}

test "the check notices a pair that's lost" {
  scale = Scale { worst: 2 }
  new = scale.condition(0)
  rates = random_rates(2, 1.5, 1)
  worn = history_of([seen(0, new), seen(900, scale.condition(7))])
  lost = history_of([seen(0, new), seen(1, new)])
  whole = Series.new(scale, evidence_of(List.filled(1000, worn) + [lost]), 2)
  var partial = Series.new(scale, evidence_of(List.filled(1000, worn)), 2)
  expect not whole.is_explained_by(partial.exposure(rates) else panic("these suit a series"))
}
