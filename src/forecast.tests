import random
import ./plain_forecast {
  PlainMonth, Sample, float, november, plain_months, random_sample, sample_prices, scale,
}
import ./samples { random_rates }

// A thousand wagons that are all in one condition.
fn cohort(months: Int, condition: Condition) -> Cohort {
  var wagon = Spread.one_wagon(scale, 0), spread = Spread.empty(scale)
  for part in Part.all { wagon.set_grade(part, condition.grade(part)) }
  for _ in 0..1000 { spread.add(wagon) }
  Cohort { months, wagon_count: 1000, spread }
}

test "the forecast agrees with following each cohort forward" (seed: u32) {
  var rng = random.new(seed), cohorts = List<Cohort>(), last_month = 0
  for _ in 0..1 + rng.below(4) {
    last_month += 1 + rng.below(4)
    cohorts.push(cohort(last_month, scale.condition(rng.below(27))))
  }

  rates = random_rates(3, 3.0, seed)
  policy = Condition { wheels: 2 + rng.below(2), brakes: 2 + rng.below(2), body: 2 + rng.below(2) }
  days_between_returns = 1.0 + 200.0 * rng.float()
  workshop = Workshop { days_between_returns, visit_cost: 250.0, visit_hours: 1.5 }
  months = Forecaster.new(rates, november, cohorts, sample_prices(), workshop).months(policy)
  expect months.size == last_month
  expect_near(months, plain_months(rates, cohorts, policy, workshop))
}

fn expect_near(months: [Month], plains: [PlainMonth]) {
  expect months.size == plains.size
  for i, plain in plains {
    month = months[i]
    expect month.month == november.plus_months(i) and month.wagons == plain.wagons
    expect month.visits.is_near(plain.visits, 1e-8)
    for part in 0..3 {
      expect month.overhauls[part].is_near(plain.overhauls[part], 1e-8)
    }

    expect plain.hours * (1.0 - 1e-10) - 1e-8 <= float(month.bill.hours) <= plain.hours + 0.0100001
    expect float(month.bill.overhaul_cost).is_near(plain.overhaul_cost, 0.005001)
    expect float(month.bill.running_cost).is_near(plain.running_cost, 0.005001)
    expect float(month.bill.handback_cost).is_near(plain.handback_cost, 0.005001)
  }
}

test "two policies side by side get exactly the bills that each does alone" (seed: u32) {
  var rng = random.new(seed)
  cohorts = [2, 5].map(months => cohort(months, scale.condition(rng.below(27))))
  workshop = Workshop { days_between_returns: 170.0, visit_cost: 2.5e11, visit_hours: 1.5 }
  forecaster =
    Forecaster.new(random_rates(3, 3.0, seed), november, cohorts, sample_prices(), workshop)
  all = scale.conditions().filter_map(condition => Policy.of(condition))
  policies: [Policy; 2] = [all[rng.below(8)], all[rng.below(8)]]
  for i, bills in forecaster.bills(policies) {
    expect bills == forecaster.months(policies[i]).map(month => month.bill)
  }
}

fn without_wear(visit_cost: Amount) -> List<Month> {
  worn_wheels = Condition { wheels: 3, brakes: 1, body: 1 }
  workshop = Workshop { days_between_returns: 60.875, visit_cost, visit_hours: 1.0 }
  rates = Rates.new(scale, (_, _) => 0.0)
  Forecaster.new(rates, november, [cohort(3, worn_wheels)], sample_prices(), workshop)
    .months(Condition { wheels: 3, brakes: 3, body: 3 })
}

test "if half of the wagons come home each month, a backlog halves each month" {
  months = without_wear(100.0)
  expect months.map(month => month.bill.hours) == [7500, 3750, 1875]
  expect months.map(month => month.bill.overhaul_cost) == [1_300_000, 650_000, 325_000]
  expect months.map(month => month.bill.running_cost) == [201_000, 101_000, 51_000]
  expect months.map(month => month.bill.handback_cost) == [0, 0, 257_000]
}

expect without_wear(each(1e15, 1e308)) fails TooLarge {}

test "a forecast with calls agrees with following each wagon forward" (seed: u32) {
  var rng = random.new(seed), calls = List<Size?>()
  sample = random_sample(edit rng)
  for wagon in sample.wagons {
    calls.push(if rng.chance(0.6) { rng.below(wagon.months) } else { none })
  }

  months = sample.forecaster().months_with(sample.policy, sample.wagons, calls, 75.0)
  expect_near(months, sample.plain_months(calls, 75.0))
}

test "a month that no call reaches has exactly its usual figures" (seed: u32) {
  var rng = random.new(seed)
  sample = random_sample(edit rng)
  var calls = List<Size?>.filled(sample.wagons.size, none)
  forecaster = sample.forecaster()
  usual = forecaster.months(sample.policy)
  expect forecaster.months_with(sample.policy, sample.wagons, calls, 75.0) == usual

  last = sample.wagons[0].months - 1
  calls[0] = last
  for i, month in forecaster.months_with(sample.policy, sample.wagons, calls, 75.0) {
    expect (month == usual[i]) == (i != last)
  }
}

test "after a call, work that's ruled out takes no hours, and work that's possible takes some" {
  (rate, later_hours) = each((0.0, 0), (1e-9, 1))
  sample = Sample {
    rates: Rates.new(scale, (_, _) => rate),
    wagons: [Leased { id: "A", months: 3, spread: Spread.one_wagon(scale, 18) }],
    policy: Condition { wheels: 3, brakes: 3, body: 3 },
    workshop: Workshop { days_between_returns: 110.0, visit_cost: 0.0, visit_hours: 0.0 },
  }

  months = sample.forecaster().months_with(sample.policy, sample.wagons, [0], 0.0)
  expect months.map(month => month.bill.hours.units) == [1400, later_hours, later_hours]
}

test "a call's effect is the difference that it makes to its wagon's forecast" (seed: u32) {
  var rng = random.new(seed)
  fleet_sample = random_sample(edit rng)
  effects = fleet_sample.forecaster().call_effects(fleet_sample.policy, 24)
  wagon = fleet_sample.wagons[0]
  month = rng.below(wagon.months)
  sample = Sample { ..fleet_sample, wagons: [wagon] }
  (usual, called) = (sample.plain_months([], 0.0), sample.plain_months([month], 0.0))

  saving = usual.sum(one => one.cost()) - called.sum(one => one.cost())
  expect effects[month].saving(wagon.spread, wagon.months - 1 - month).is_near(saving, 1e-7)
  for later in month..wagon.months {
    extra = called[later].hours - usual[later].hours
    expect effects[month].added_hours(wagon.spread, later - month).is_near(extra, 1e-9)
  }

  work = effects[month].work(wagon.spread)
  expect called[month].hours - 1e-7 <= float(work.hours) <= called[month].hours + 0.0100001
  for part in 0..3 {
    expect work.overhauls[part].is_near(called[month].overhauls[part], 1e-10)
  }

  for i, needed in sample.forecaster().unrounded_hours(sample.policy) {
    expect needed.is_near(usual[i].hours, 1e-9)
  }
}
