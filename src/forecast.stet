// Forecasts what the fleet will need from the workshop, and what it will cost, under one policy.
//
// In each month the wagons wear, and then a share of them come home. At home, each part that has
// reached the policy's grade is overhauled. Nobody sees the wear on the others.
//
// The work runs backward from the amounts and not forward from the wagons: it finds what a wagon
// that starts in each state adds to each later month. That serves every cohort at once.
import time { YearMonth }
import ./condition { Condition, Part, Scale }
import ./fleet { Cohort }
import ./lanes { Lanes, add, lane_count, mul, mul_add, splat, zeros }
import ./monthly { MonthlyWear }
import ./prices { Amount, Prices }
import ./rates { Rates, days_per_year }
import ./spread { Spread }

pub type Money = Decimal(2)
pub type Hours = Decimal(2)

// The grade from which each part is overhauled.
pub type Policy = Condition
  where it.wheels >= 2 and it.brakes >= 2 and it.body >= 2, "a part at grade 1 needs no overhaul"

// What happens when wagons come home.
pub data Workshop {
  days_between_returns: F64,  // On average, for one wagon.
  visit_cost: Amount,         // For each wagon that has anything overhauled, on top of its parts.
  visit_hours: Amount,
} where days_between_returns > 0.0

// The expected figures for one month.
pub data Month {
  month: YearMonth,
  wagons: Int,  // On lease.
  visits: F64,
  overhauls: [F64; 3],  // By part.
  bill: Bill,
}

pub data Bill {
  hours: Hours,  // Rounded up, so that rounding can't make a month fit the workshop.
  overhaul_cost: Money,
  running_cost: Money,
  handback_cost: Money,
}

// A cost or a count of hours is beyond what Money or Hours can hold.
pub data TooLarge {}

// The lanes of the amounts. The first three are the parts, in the same order. A comparison only
// needs the second half, so it puts another policy's in the first.
type Measure =
  | wheels
  | brakes
  | body
  | visits
  | hours
  | overhaul_cost
  | running_cost
  | handback_cost

const half = lane_count / 2

// All that the policies have in common.
pub type Forecaster {
  pub readonly scale: Scale,
  start: YearMonth,
  prices: Prices,
  workshop: Workshop,
  share_home: F64,  // The share of the wagons that come home in a month.
  wear: MonthlyWear,
  cohorts: List<Cohort>,
  on_lease: List<Spread>,  // For each cohort, it and those that leave later.
}

// The cohorts have to be in the order that they leave.
pub fn Forecaster.new(
  rates: Rates,
  start: YearMonth,
  take cohorts: List<Cohort>,
  take prices: Prices,
  workshop: Workshop,
) -> Forecaster {
  var on_lease = cohorts.map(cohort => cohort.spread)
  for i in reverse 1..on_lease.size { on_lease[i - 1].add(on_lease[i]) }
  Forecaster {
    scale: rates.scale,
    start,
    prices,
    workshop,
    share_home: min(days_per_year / 12.0 / workshop.days_between_returns, 1.0),
    wear: MonthlyWear.new(rates),
    cohorts,
    on_lease,
  }
}

// One entry for each month from the start until the last lease ends.
pub fn Forecaster.months(self, policy: Policy) -> List<Month> {
  totals = @totals(@amounts_after_wear(policy), [policy, policy])
  var months = List<Month>(), wagons = @cohorts.sum(cohort => cohort.wagon_count)
  for leaving in @cohorts {
    for month in totals[months.size..leaving.months] {
      total = month.on_lease
      months.push(Month {
        month: @start.plus_months(months.size) else panic("a lease ends in this month or later"),
        wagons,
        visits: total[Int(Measure.visits)],
        overhauls: [
          total[Int(Measure.wheels)],
          total[Int(Measure.brakes)],
          total[Int(Measure.body)],
        ],
        bill: month.bill(1),
      })
    }

    wagons -= leaving.wagon_count
  }

  months
}

// Two policies' monthly bills, for the work of one. They're exactly those that `months` gives.
pub fn Forecaster.bills(self, policies: [Policy; 2]) -> [List<Bill>; 2] {
  var amounts = @amounts_after_wear(policies[1])
  for state, first in @amounts_after_wear(policies[0]) {
    for lane in 0..half { amounts[state][lane] = first[half + lane] }
  }

  totals = @totals(amounts, policies)
  [totals.map(month => month.bill(0)), totals.map(month => month.bill(1))]
}

// A month's amounts, summed over the wagons on lease, and over those that are handed back after it.
data Totals { on_lease: Lanes, leaving: Lanes }

// The bill that's in the first half of the lanes, or the second.
fn Totals.bill(self, side: Int) -> Bill {
  shift = (1 - side) * half
  Bill {
    hours: Hours.from_float(@on_lease[Int(Measure.hours) - shift], :up) else fail TooLarge {},
    overhaul_cost: money(@on_lease[Int(Measure.overhaul_cost) - shift]),
    running_cost: money(@on_lease[Int(Measure.running_cost) - shift]),
    handback_cost: money(@leaving[Int(Measure.handback_cost) - shift]),
  }
}

fn money(amount: F64) -> Money { Money.from_float(amount, :half_even) else fail TooLarge {} }

// The fleet's total of these amounts in each month. Each half of the lanes has its own policy.
fn Forecaster.totals(self, take after_wear: List<Lanes>, policies: [Policy; 2]) -> List<Totals> {
  overhauled = [@overhauled_states(policies[0]), @overhauled_states(policies[1])]
  var amounts = List.filled(after_wear.size, zeros), totals = List<Totals>()
  for i, leaving in @cohorts {
    while totals.size < leaving.months {
      @wear.multiply(edit amounts, after_wear)
      (on_lease, on_leaving) = weigh(amounts, @on_lease[i].wagons, leaving.spread.wagons)
      is_last = totals.size + 1 == leaving.months
      totals.push(Totals { on_lease, leaving: if is_last { on_leaving } else { zeros } })
      @before_returns(edit after_wear, amounts, overhauled[0], overhauled[1])
    }
  }

  totals
}

// The amounts' totals over two spreads. Each has four running sums, so that they don't wait on one.
simd fn weigh(amounts: [Lanes], first: [F64], second: [F64]) -> (Lanes, Lanes) {
  require first.size == amounts.size, second.size == amounts.size

  var firsts = [zeros; 4], seconds = [zeros; 4], at: Size = 0
  while at + 4 <= amounts.size {
    for k in 0..4 {
      firsts[k] = mul_add(splat(first[at + k]), amounts[at + k], firsts[k])
      seconds[k] = mul_add(splat(second[at + k]), amounts[at + k], seconds[k])
    }

    at += 4
  }

  var first_total = add(add(firsts[0], firsts[1]), add(firsts[2], firsts[3]))
  var second_total = add(add(seconds[0], seconds[1]), add(seconds[2], seconds[3]))
  for state in at..amounts.size {
    first_total = mul_add(splat(first[state]), amounts[state], first_total)
    second_total = mul_add(splat(second[state]), amounts[state], second_total)
  }

  (first_total, second_total)
}

// For each state, the one that a wagon leaves home in.
fn Forecaster.overhauled_states(self, policy: Policy) -> List<u16> {
  var states: List<u16> = [0]
  states.reserve(@scale.state_count())
  for part in reverse Part.all {
    stride = states.size
    for grade in 2..=@scale.worst {
      offset = if grade >= policy.grade(part) { 0 } else { u16((grade - 1) * stride) }
      for state in 0..stride { states.push(states[state] + offset) }
    }
  }

  states
}

// What a wagon adds to a month, by the state that the month's wear leaves it in.
simd fn Forecaster.amounts_after_wear(self, policy: Policy) -> List<Lanes> {
  var visit = zeros, amounts = List<Lanes>()
  visit[Int(Measure.visits)] = @share_home
  visit[Int(Measure.hours)] = @share_home * @workshop.visit_hours
  visit[Int(Measure.overhaul_cost)] = @share_home * @workshop.visit_cost

  by_part = Part.all.map(part => @part_amounts(part, policy))
  amounts.reserve(@scale.state_count())
  for wheels, for_wheels in by_part[0] {
    for brakes, for_brakes in by_part[1] {
      for body, for_body in by_part[2] {
        is_visit =
          wheels + 1 >= policy.wheels or brakes + 1 >= policy.brakes or body + 1 >= policy.body
        for_visit = if is_visit { visit } else { zeros }
        amounts.push(add(add(add(for_visit, for_wheels), for_brakes), for_body))
      }
    }
  }

  amounts
}

// What one part adds, from its best grade to its worst.
fn Forecaster.part_amounts(self, part: Part, policy: Policy) -> List<Lanes> {
  as_new = @prices.of(part, 1)
  List.filled_by(@scale.worst, i => {
    price = @prices.of(part, i + 1)
    is_overhauled = price.grade >= policy.grade(part)
    var amounts = zeros
    if is_overhauled {
      amounts[Int(part)] = @share_home
      amounts[Int(Measure.hours)] = @share_home * price.overhaul_hours
      amounts[Int(Measure.overhaul_cost)] = @share_home * price.overhaul_cost
    }

    if_home = if is_overhauled { as_new.handback_cost } else { price.handback_cost }
    amounts[Int(Measure.running_cost)] = price.monthly_cost
    amounts[Int(Measure.handback_cost)] = @mix(if_home, price.handback_cost)
    amounts
  })
}

// Turns amounts by a wagon's state after a month's returns into amounts by its state before them.
simd fn Forecaster.before_returns(
  self,
  edit before: [Lanes],
  after: [Lanes],
  first_overhauled: [u16],
  second_overhauled: [u16],
) {
  home = splat(@share_home)
  away = splat(1.0 - @share_home)
  for state, edit amounts in before {
    first = copy after[first_overhauled[state]]
    var if_home = copy after[second_overhauled[state]]
    for lane in 0..lane_count {
      if_home[lane] = if lane < half { first[lane] } else { if_home[lane] }
    }

    amounts = add(mul(home, if_home), mul(away, after[state]))
  }
}

fn Forecaster.mix(self, if_home: F64, if_away: F64) -> F64 {
  @share_home * if_home + (1.0 - @share_home) * if_away
}
