// Forecasts what the fleet will need from the workshop, and what it will cost, under one policy.
//
// In each month the wagons wear, and then a share of them come home. At home, each part that has
// reached the policy's grade is overhauled. Nobody sees the wear on the others.
//
// The work runs backward from the amounts and not forward from the wagons: it finds what a wagon
// that starts in each state adds to each later month. That serves every cohort at once.
import time { YearMonth }
import ./condition { Condition, Part, Scale, State }
import ./exponential { Exponential }
import ./fleet { Cohort }
import ./matrix { Matrix }
import ./prices { Amount, Prices }
import ./rates { Rates, days_per_year }
import ./spread { Spread }

pub type Money = Decimal(2)
pub type Hours = Decimal(2)

// The grade from which each part is overhauled.
pub type Policy = Condition
  where it.wheels >= 2 and it.brakes >= 2 and it.body >= 2, "a part at grade 1 needs no overhaul"

// What happens when wagons come home.
pub data Workshop {
  days_between_returns: F64,  // On average, for one wagon.
  visit_cost: Amount,         // For each wagon that has anything overhauled, on top of its parts.
  visit_hours: Amount,
} where days_between_returns > 0.0

// The expected figures for one month.
pub data Month {
  month: YearMonth,
  wagons: Int,  // On lease.
  visits: F64,
  overhauls: [F64; 3],  // By part.
  hours: Hours,         // Rounded up, so that rounding can't make a month fit the workshop.
  overhaul_cost: Money,
  running_cost: Money,
  handback_cost: Money,
}

// A cost or a count of hours is beyond what Money or Hours can hold.
pub data TooLarge {}

// The rows of the matrix of amounts. The first three are the parts, in the same order.
type Measure =
  | wheels
  | brakes
  | body
  | visits
  | hours
  | overhaul_cost
  | running_cost
  | handback_cost

// All that the policies have in common.
pub type Forecaster {
  pub readonly scale: Scale,
  start: YearMonth,
  prices: Prices,
  workshop: Workshop,
  share_home: F64,          // The share of the wagons that come home in a month.
  wear_transposed: Matrix,  // Over a month of average length.
  cohorts: List<Cohort>,
}

// The cohorts have to be in the order that they leave.
pub fn Forecaster.new(
  rates: Rates,
  start: YearMonth,
  take cohorts: List<Cohort>,
  take prices: Prices,
  workshop: Workshop,
) -> Forecaster {
  var monthly = Exponential.new(rates, 1.0 / 12.0)
  Forecaster {
    scale: rates.scale,
    start,
    prices,
    workshop,
    share_home: min(days_per_year / 12.0 / workshop.days_between_returns, 1.0),
    wear_transposed: monthly.over(1).matrix.transposed(),
    cohorts,
  }
}

// One entry for each month from the start until the last lease ends.
pub fn Forecaster.months(self, policy: Policy) -> List<Month> {
  overhauled = @scale.conditions().map(condition => @scale.state(after_overhaul(condition, policy)))
  var amounts = @amounts_after_wear(policy).times(@wear_transposed), months = List<Month>()
  for i, leaving in @cohorts {
    var on_lease = Spread.empty(@scale), wagons = 0
    for cohort in @cohorts[i..] {
      on_lease.add(cohort.spread)
      wagons += cohort.wagon_count
    }

    while months.size < leaving.months {
      is_last = months.size + 1 == leaving.months
      handback = if is_last { total(leaving.spread, amounts, :handback_cost) } else { 0.0 }
      months.push(Month {
        month: @start.plus_months(months.size) else panic("a lease ends in this month or later"),
        wagons,
        visits: total(on_lease, amounts, :visits),
        overhauls: [
          total(on_lease, amounts, :wheels),
          total(on_lease, amounts, :brakes),
          total(on_lease, amounts, :body),
        ],
        hours: Hours.from_float(total(on_lease, amounts, :hours), :up) else fail TooLarge {},
        overhaul_cost: money(total(on_lease, amounts, :overhaul_cost)),
        running_cost: money(total(on_lease, amounts, :running_cost)),
        handback_cost: money(handback),
      })

      amounts = @before_returns(amounts, overhauled).times(@wear_transposed)
    }
  }

  months
}

fn total(spread: Spread, amounts: Matrix, measure: Measure) -> F64 {
  spread.total(amounts.row(Int(measure)))
}

fn money(amount: F64) -> Money { Money.from_float(amount, :half_even) else fail TooLarge {} }

fn after_overhaul(condition: Condition, policy: Policy) -> Condition {
  var after = condition
  for part in Part.all {
    if condition.grade(part) >= policy.grade(part) { after = after.with_grade(part, 1) }
  }

  after
}

// What a wagon adds to a month, by the state that the month's wear leaves it in.
fn Forecaster.amounts_after_wear(self, policy: Policy) -> Matrix {
  var amounts = Matrix.zeros(Measure.all.size, @scale.state_count(), :full)
  for state, condition in @scale.conditions() {
    after = after_overhaul(condition, policy)
    if after != condition {
      amounts.add(Int(Measure.visits), state, @share_home)
      amounts.add(Int(Measure.hours), state, @share_home * @workshop.visit_hours)
      amounts.add(Int(Measure.overhaul_cost), state, @share_home * @workshop.visit_cost)
    }

    for part in Part.all {
      price = @prices.of(part, condition.grade(part))
      if after.grade(part) != condition.grade(part) {
        amounts.add(Int(part), state, @share_home)
        amounts.add(Int(Measure.hours), state, @share_home * price.overhaul_hours)
        amounts.add(Int(Measure.overhaul_cost), state, @share_home * price.overhaul_cost)
      }

      handback = @mix(@prices.of(part, after.grade(part)).handback_cost, price.handback_cost)
      amounts.add(Int(Measure.running_cost), state, price.monthly_cost)
      amounts.add(Int(Measure.handback_cost), state, handback)
    }
  }

  amounts
}

// Turns amounts by a wagon's state after a month's returns into amounts by its state before them.
fn Forecaster.before_returns(self, amounts: Matrix, overhauled: [State]) -> Matrix {
  var earlier = Matrix.zeros(amounts.height, amounts.width, :full)
  for measure in 0..amounts.height {
    row = amounts.row(measure)
    for state, after in overhauled { earlier.add(measure, state, @mix(row[after], row[state])) }
  }

  earlier
}

fn Forecaster.mix(self, if_home: F64, if_away: F64) -> F64 {
  @share_home * if_home + (1.0 - @share_home) * if_away
}
