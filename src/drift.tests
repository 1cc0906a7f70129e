import random
import ./exponential { Exponential }
import ./samples { WorstUpToFour, random_rates }
import ./ticks { most_mean_ticks }

test "both series agree with the whole exponential, as far as they reach" (
  seed: u32,
  worst: WorstUpToFour,
) {
  var rng = random.new(seed)
  rates = random_rates(worst, [0.0, 1e-300, 1e-4, 1.0, 40.0, 3e4][rng.below(6)], seed)
  drift = Drift.new(rates)
  longest =
    min(most_mean_ticks / drift.ticks_per_day, 3.6e6).floor().to_int() else panic("it's few")
  days = [longest, min(longest, 1), rng.below(longest + 1)][rng.below(3)]
  from = rng.below(rates.scale.state_count())

  var powers = Powers.empty(), waiting = drift.nobody_waiting()
  drift.restart(edit powers, Spread.one_wagon(rates.scale, from))
  drift.wait(edit waiting, from, 1.0, drift.tick_chances(days))
  var daily = Exponential.new(rates, 1.0 / days_per_year)
  whole = daily.over(days)
  for found in [drift.after(edit powers, days), drift.after_waiting(waiting)] {
    for to, chance in found.wagons { expect chance.is_near(whole.between(from, to), 1e-10) }
  }
}

test "the check notices a column that's out of place" {
  drift = Drift.new(random_rates(3, 1.0, 1))
  var arrivals = copy drift.arrivals
  expect has_rows_of_chances(drift.scale, drift.stays, arrivals)
  arrivals[each(0..3)].swap(13, 14)
  expect not has_rows_of_chances(drift.scale, drift.stays, arrivals)
}
