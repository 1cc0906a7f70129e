// A slow, plain forecast, and small fleets to compare it on.
import random
import time { YearMonth }
import ./condition { Condition, Part, Scale }
import ./exponential { Exponential }
import ./fleet { Cohort, Leased }
import ./forecast { Forecaster, Policy, Workshop }
import ./prices { Prices }
import ./rates { Rates }
import ./samples { prices_csv, random_rates }
import ./spread { Spread }

pub const scale = Scale { worst: 3 }
pub const november = YearMonth { year: 2026, month: 11 }

pub fn sample_prices() -> Prices {
  Prices.from_csv(prices_csv, scale) catch _ { panic("the sample is valid") }
}

pub fn float<D: Decimal>(amount: D) -> F64 { F64(amount.units) / 100.0 }

pub data PlainMonth {
  wagons: Int = 0,
  visits: F64 = 0.0,
  overhauls: [F64; 3] = [0.0; 3],
  hours: F64 = 0.0,
  overhaul_cost: F64 = 0.0,
  running_cost: F64 = 0.0,
  handback_cost: F64 = 0.0,
}

// Follows each cohort forward by itself, and adds up what happens to it. If a cohort has a month in
// `calls`, all of it comes home then.
pub fn plain_months(
  rates: Rates,
  cohorts: [Cohort],
  policy: Policy,
  workshop: Workshop,
  calls: [Size?] = [],
  call_cost: F64 = 0.0,
) -> List<PlainMonth> {
  var exponential = Exponential.new(rates, 1.0 / 12.0), months = List<PlainMonth>()
  wear = exponential.over(1)
  prices = sample_prices()
  usual_share = min(30.4375 / workshop.days_between_returns, 1.0)
  for i, group in cohorts {
    var counts = copy group.spread.wagons
    months.grow_to(group.months, PlainMonth {})
    for at, edit month in months[..group.months] {
      is_called = i < calls.size and calls[i] == at
      share = if is_called { 1.0 } else { usual_share }
      if is_called { month.overhaul_cost += call_cost }
      month.wagons += group.wagon_count
      var next = List.filled(27, 0.0)
      for state, condition in scale.conditions() {
        var worn = 0.0, restored = condition
        for from, count in counts { worn += count * wear.between(from, state) }
        home = worn * share
        for part in Part.all {
          price = prices.of(part, condition.grade(part))
          month.running_cost += worn * price.monthly_cost
          if condition.grade(part) < policy.grade(part) { continue }
          month.overhauls[Int(part)] += home
          month.hours += home * price.overhaul_hours
          month.overhaul_cost += home * price.overhaul_cost
          restored = restored.with_grade(part, 1)
        }

        if restored != condition {
          month.visits += home
          month.hours += home * workshop.visit_hours
          month.overhaul_cost += home * workshop.visit_cost
        }

        next[scale.state(restored)] += home
        next[state] += worn - home
      }

      counts = next
    }

    for state, condition in scale.conditions() {
      due = Part.all.sum(part => prices.of(part, condition.grade(part)).handback_cost)
      months[group.months - 1].handback_cost += counts[state] * due
    }
  }

  months
}

pub fn PlainMonth.cost(self) -> F64 { @overhaul_cost + @running_cost + @handback_cost }

// A few wagons, each of which is in one of two conditions, and how they're run.
pub data Sample { rates: Rates, wagons: List<Leased>, policy: Policy, workshop: Workshop }

pub fn random_sample(edit rng: random.Rng) -> Sample {
  wagons = List.filled_by(1 + rng.below(8), i => {
    var chances = List.filled(27, 0.0)
    for chance in [0.25, 0.75] { chances[rng.below(27)] += chance }
    Leased { id: "W{i}", months: 1 + rng.below(7), spread: Spread.of(scale, chances) }
  })

  Sample {
    rates: random_rates(3, [0.0, 3.0, 3.0, 900.0][rng.below(4)], rng.below(1000)),
    wagons,
    policy: Condition {
      wheels: 2 + rng.below(2),
      brakes: 2 + rng.below(2),
      body: 2 + rng.below(2),
    },
    workshop: Workshop {
      days_between_returns: 1.0 + 200.0 * rng.float(),
      visit_cost: 250.0,
      visit_hours: 1.5,
    },
  }
}

pub fn Sample.forecaster(self) -> Forecaster {
  var cohorts = List<Cohort>()
  for alike in @wagons.sorted_by(wagon => wagon.months).chunks_by(wagon => wagon.months) {
    var spread = Spread.empty(scale)
    for wagon in alike { spread.add(wagon.spread) }
    cohorts.push(Cohort { months: alike[0].months, wagon_count: alike.size, spread })
  }

  Forecaster.new(@rates, november, cohorts, sample_prices(), @workshop)
}

pub fn Sample.plain_months(self, calls: [Size?], call_cost: F64) -> List<PlainMonth> {
  alone =
    @wagons.map(wagon => Cohort { months: wagon.months, wagon_count: 1, spread: wagon.spread })
  plain_months(@rates, alone, @policy, @workshop, calls, call_cost)
}
