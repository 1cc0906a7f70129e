import random
import ./condition { Condition }
import ./history { History }
import ./inspections { Inspection }
import ./repairs { Repair }
import ./samples { evidence_of, history_of, seen, wear_for }

const new = Condition { wheels: 1, brakes: 1, body: 1 }

// This many wagons start new, and are in this condition after these days.
fn wagons(count: Size, end: Condition, days: Int) -> List<History> {
  List.filled(count, history_of([seen(0, new), seen(days, end)]))
}

// Wagons come home at uneven times, and a part that's found at the worst grade is repaired.
fn simulated_fleet(truth: Rates, count: Size) -> List<History> {
  var rng = random.new(7)
  List.filled_by(count, _ => {
    var day = 0, condition = new
    var inspections: List<Inspection> = [seen(0, new)], repairs = List<Repair>()
    for _ in 0..10 {
      days = 30 + rng.below(300)
      day += days
      condition = wear_for(truth, condition, F64(days) / days_per_year, edit rng)
      inspections.push(seen(day, condition))
      for part in Part.all {
        if condition.grade(part) == truth.scale.worst and rng.chance(0.5) {
          repairs.push(Repair { day, part })
          condition = condition.with_grade(part, 1)
        }
      }
    }

    history_of(inspections, repairs)
  })
}

test "the fit recovers a simulated fleet's rates, and that bad brakes wear the wheels" {
  set_time_limit(120s)
  scale = Scale { worst: 3 }
  truth = Rates.new(scale, (condition, part) => match part {
    :wheels => if condition.brakes == 3 { 2.4 } else { 0.8 }
    :brakes => 0.6 * F64(condition.brakes)
    :body => 0.3
  })

  fitted = fit(scale, evidence_of(simulated_fleet(truth, 64_000)))
  expect fitted.is_settled
  for state in 0..27 {
    for part in Part.all {
      // If each move were seen, a rate's relative error would be one over the root of its moves.
      // Not knowing their order can double that, and this allows five such errors.
      error = 10.0 / (fitted.exposure.by_state[state].moves[Int(part)] + 1.0).sqrt()
      true_rate = truth.per_year(state, part)
      expect fitted.rates.per_year(state, part).is_near(true_rate, true_rate * error)
    }
  }
}

test "if half of the wheels last four years, the rate is ln 2 over four" {
  worn = new.with_grade(:wheels, 2)
  fitted = fit(Scale { worst: 2 }, evidence_of(wagons(5000, new, 1461) + wagons(5000, worn, 1461)))
  expect fitted.rates.per_year(0, :wheels).is_near(2.0.ln() / 4.0, 1e-4)
  expect 0.0 < fitted.rates.per_year(0, :brakes) < 1e-4
}

test "the rates stay finite when every wagon wears out in a day" {
  worst = Condition { wheels: 2, brakes: 2, body: 2 }
  fitted = fit(Scale { worst: 2 }, evidence_of(wagons(20, worst, 1)))
  expect fitted.is_settled and 365.0 < fitted.rates.per_year(0, :body) < 3650.0
}

test "brakes that are only ever graded 1 or 3 can be fitted" {
  failed = new.with_grade(:brakes, 3)
  evidence = evidence_of(wagons(10_000, new, 1) + wagons(10_000, failed, 1))
  expect fit(Scale { worst: 3 }, evidence).is_settled
}

test "records with no wear in them are refused" {
  expect fit(Scale { worst: 2 }, evidence_of(wagons(each(0, 3), new, 100))) fails NoWear {}
}

test "a fit that runs out of rounds says so" {
  fitted = fit(Scale { worst: 2 }, evidence_of(wagons(3, new.with_grade(:body, 2), 100)), 2)
  expect fitted.rounds == 2 and not fitted.is_settled
}

type Sighting = (u8, u8, u16, u16)

// A few pairs that repeat many times are far from any smooth fleet, and the hardest to settle on.
fn expect_to_settle(sightings: [Sighting]) {
  scale = Scale { worst: 3 }
  conditions = scale.conditions()
  var histories = wagons(1, conditions[1], 30)
  for (from, to, days, count) in sightings {
    start = seen(0, conditions[Int(from) % 27])
    end = seen(1 + Int(days) % 400, conditions[Int(to) % 27])
    histories.append(List.filled(1 + Int(count) % 100, history_of([start, end])))
  }

  evidence = evidence_of(histories)
  fitted = fit(scale, evidence)
  expect fitted.is_settled
  next = next_rates(scale, fitted.exposure.by_state, crude_rate(evidence))
  for state in 0..27 {
    rate = next.leaving(state)
    expect fitted.rates.leaving(state).is_near(rate, 1e-6 * rate)
  }
}

test "odd records settle on rates that a plain round leaves alone" (sightings: List<Sighting>) {
  expect_to_settle(sightings.first_items(6))
}

test "records that once kept the accelerator circling settle" {
  expect_to_settle([(0, 0, 0, 0), (64, 230, 0, 34), (109, 26, 197, 35)])
}

type WorstWithGradesToSkip = Int where 3 <= it <= 4

// The faster that wagons pass through a grade that's never seen, the likelier the records are.
test "whichever grades are skipped, no rate is more than a move a day" (
  seed: u32,
  worst: WorstWithGradesToSkip,
) {
  set_time_limit(120s)
  var rng = random.new(seed), histories = List<History>()
  scale = Scale { worst }
  days = [1, 7, 30, 400][rng.below(4)]
  histories.append(wagons(rng.below(2000), new, days))
  for _ in 0..1 + rng.below(3) {
    end = scale.condition(1 + rng.below(scale.state_count() - 1))
    histories.append(wagons(1 + rng.below(2000), end, 1 + rng.below(days)))
  }

  fitted = fit(scale, evidence_of(histories), max_rounds: 1 + rng.below(400))
  for state in 0..scale.state_count() {
    for part in Part.all {
      expect 0.0 <= fitted.rates.per_year(state, part) <= days_per_year
    }
  }
}

test "a fleet that skips a grade settles on the true rates for the grade before" {
  set_time_limit(120s)
  scale = Scale { worst: 3 }
  skipping = each(Part.all)
  truth = Rates.new(scale, (condition, part) => {
    if part == skipping and condition.grade(part) == 2 { 1e6 } else { 1.0 }
  })

  fitted = fit(scale, evidence_of(simulated_fleet(truth, 20_000)))
  expect fitted.is_settled
  for part in Part.all { expect fitted.rates.per_year(0, part).is_near(1.0, 0.05) }
}
