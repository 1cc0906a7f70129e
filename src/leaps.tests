import random
import ./samples { WorstUpToFour, follow_plainly, uneven_rates }

// Its stretches are often at the edge of a block, or of the leaps that have their own matrix.
fn any_trail(scale: Scale, edit rng: random.Rng) -> Trail {
  var facts = List<Known>(), day = 0
  for _ in 0..rng.below(5) {
    day -= any_days(edit rng)
    for _ in 0..1 + rng.below(4) {
      part = Part.all[rng.below(3)]
      facts.push(Known { day, turn: :inspection, grade: 1 + rng.below(scale.worst), part })
    }
  }

  day -= any_days(edit rng)
  for part in Part.all {
    facts.push(Known { day, turn: :inspection, grade: 1 + rng.below(scale.worst), part })
  }

  facts.reversed()
}

fn any_days(edit rng: random.Rng) -> Int {
  if rng.chance(0.5) { return [1, 31, 32, 33, 1023, 1024, 1025, 2048][rng.below(8)] }
  1 + rng.below([40, 5000, 700_000][rng.below(3)])
}

test "leaps agree with a whole matrix for each stretch" (seed: u32, worst: WorstUpToFour) {
  set_time_limit(120s)
  var rng = random.new(seed)
  rates = uneven_rates(worst, [1e-3, 1.0, 365.25, 1e6][rng.below(4)], seed)
  trails = List.filled_by(rng.below(6), _ => any_trail(rates.scale, edit rng))
  leaps = Leaps.new(rates, trails, 0)
  var daily = Exponential.new(rates, 1.0 / days_per_year), total = Spread.empty(rates.scale)
  each_alone = leaps.each(trails)
  for i, trail in trails {
    plain = follow_plainly(trail, 0, rates.scale, edit daily)
    for state, chance in plain.wagons { expect each_alone[i].wagons[state].is_near(chance, 1e-12) }
    total.add(plain)
  }

  for state, count in leaps.total(trails).wagons {
    expect count.is_near(total.wagons[state], 1e-12)
  }
}
