// Forecasts what the fleet will need from the workshop, and what it will cost, under one policy.
//
// In each month the wagons wear, and then a share of them come home. At home, each part that has
// reached the policy's grade is overhauled. Nobody sees the wear on the others.
//
// The work runs backward from the amounts and not forward from the wagons: it finds what a wagon
// that starts in each state adds to each later month. That serves every cohort at once.
part called, proofs/bills

import parallel
import time { YearMonth }
import ./chances
import ./condition { Condition, Part, Scale }
import ./fleet { Cohort, Leased, on_lease_in }
import ./lanes { Lanes, add, column, lane_count, mul, mul_add, splat, zeros }
import ./monthly { MonthlyWear }
import ./prices { Amount, Prices }
import ./rates { Rates, days_per_year }
import ./spread { Spread }

pub type Money = Decimal(2)
pub type Hours = Decimal(2)

// The grade from which each part is overhauled.
pub type Policy = Condition
  where it.wheels >= 2 and it.brakes >= 2 and it.body >= 2, "a part at grade 1 needs no overhaul"

// What happens when wagons come home.
pub data Workshop {
  days_between_returns: F64,  // On average, for one wagon.
  visit_cost: Amount,         // For each wagon that has anything overhauled, on top of its parts.
  visit_hours: Amount,
} where days_between_returns > 0.0

// The expected figures for one month.
pub data Month {
  month: YearMonth,
  wagons: Int,  // On lease.
  visits: F64,
  overhauls: [F64; 3],  // By part.
  bill: Bill,
}

pub data Bill {
  hours: Hours,  // Rounded up, so that rounding can't make a month fit the workshop.
  overhaul_cost: Money,
  running_cost: Money,
  handback_cost: Money,
}

// A cost or a count of hours is beyond what Money or Hours can hold.
pub data TooLarge {}

// The lanes of the amounts. The first three are the parts, in the same order. A comparison only
// needs the second half, so it puts another policy's in the first.
type Measure =
  | wheels
  | brakes
  | body
  | visits
  | hours
  | overhaul_cost
  | running_cost
  | handback_cost

const half = lane_count / 2

// No wagon lasts this long, so a lease's end that's any later only stands for "never".
pub const most_years = 100

// All that the policies have in common.
pub type Forecaster {
  pub readonly scale: Scale,
  pub readonly start: YearMonth,
  prices: Prices,
  workshop: Workshop,
  share_home: F64,  // The share of the wagons that come home in a month.
  wear: MonthlyWear,
  pub readonly cohorts: List<Cohort>,
  on_lease: List<Spread>,  // For each cohort, it and those that leave later.
} where on_lease.size == cohorts.size, has_all_on_lease(on_lease, cohorts)
  claim fleet.are_in_order(@cohorts)
  claim every cohort in @cohorts { cohort.months <= 12 * most_years }

fn has_all_on_lease(on_lease: [Spread], cohorts: [Cohort]) -> Bool {
  var wagon_count = 0
  for i, cohort in reverse cohorts {
    wagon_count += cohort.wagon_count
    if not chances.are_chances_of(wagon_count, on_lease[i].wagons) { return false }
  }

  true
}

// The months until the last lease ends.
pub spec fn Forecaster.month_count(self) -> Int {
  if @cohorts.last() is some(last) { max(last.months, 0) } else { 0 }
}

// Whether these are a policy's bills for all of the months. That depends on no other policy.
pub spec fn Forecaster.are_bills_of(self, policy: Policy, bills: [Bill]) -> Bool {
  opaque

  claim not result or bills.size == @month_count()

  bills.size == @month_count() and every month, bill in bills {
    @is_bill(bill, month, @amounts_after_wear(policy), @overhauled_states(policy))
  }
}

pub fn Forecaster.new(
  rates: Rates,
  start: YearMonth,
  take cohorts: List<Cohort>,
  take prices: Prices,
  workshop: Workshop,
) -> Forecaster {
  proved require fleet.are_in_order(cohorts),
    every cohort in cohorts { cohort.months <= 12 * most_years }

  claim result.scale == rates.scale
    and result.start == start
    and identical(result.cohorts, old cohorts)

  var on_lease = cohorts.map(cohort => cohort.spread)
  for i in reverse 1..on_lease.size { on_lease[i - 1].add(on_lease[i]) }
  Forecaster {
    scale: rates.scale,
    start,
    prices,
    workshop,
    share_home: min(days_per_year / 12.0 / workshop.days_between_returns, 1.0),
    wear: MonthlyWear.new(rates),
    cohorts,
    on_lease,
  }
}

// One entry for each month from the start until the last lease ends.
pub fn Forecaster.months(self, policy: Policy) -> List<Month> {
  claim if succeeds { @are_bills_of(policy, result.map(month => month.bill)) }
  claim if succeeds {
    every i, month in result {
      month.month == @start.plus_months(i) and month.wagons == on_lease_in(i, @cohorts)
    }
  }

  overhauled = [@overhauled_states(policy), @overhauled_states(policy)]
  totals = @totals(@amounts_after_wear(policy), overhauled)
  var months = List<Month>()
  for i, month in totals {
    invariant months.size == i and every j in 0..i {
      @is_bill(months[j].bill, j, @amounts_after_wear(policy), overhauled[1])
        and months[j].month == @start.plus_months(j)
        and months[j].wagons == on_lease_in(j, @cohorts)
    }

    months.push(
      month.figures(@start.plus_months(i) else panic("a lease ends in this month or later"))
    )
  }

  months
}

// Two policies' monthly bills, for the work of one. They're exactly those that `months` gives.
pub fn Forecaster.bills(self, policies: [Policy; 2]) -> [List<Bill>; 2] {
  claim if succeeds {
    @are_bills_of(policies[0], result[0]) and @are_bills_of(policies[1], result[1])
  }

  amounts = side_by_side(@amounts_after_wear(policies[0]), @amounts_after_wear(policies[1]))
  totals = @totals(amounts, [@overhauled_states(policies[0]), @overhauled_states(policies[1])])
  [totals.map(month => month.bill(0)), totals.map(month => month.bill(1))]
}

// The second halves of two policies' lanes.
fn side_by_side(first: [Lanes], take both: List<Lanes>) -> List<Lanes> {
  require first.size == both.size

  claim every lane in 0..half {
    identical(column(result, lane), column(first, half + lane))
      and identical(column(result, half + lane), column(old both, half + lane))
  }

  for state, amounts in first {
    for lane in 0..half { both[state][lane] = amounts[half + lane] }
  }

  both
}

// A month's amounts, summed over the wagons on lease, and over those that are handed back after it.
data Totals { wagon_count: Int, on_lease: Lanes, leaving: Lanes }

// One policy's figures, from all of the lanes.
fn Totals.figures(self, month: YearMonth) -> Month {
  Month {
    month,
    wagons: @wagon_count,
    visits: @on_lease[Int(Measure.visits)],
    overhauls: overhauls_in(@on_lease),
    bill: @bill(1),
  }
}

fn overhauls_in(amounts: Lanes) -> [F64; 3] {
  [amounts[Int(Measure.wheels)], amounts[Int(Measure.brakes)], amounts[Int(Measure.body)]]
}

// The bill that's in the first half of the lanes, or the second.
fn Totals.bill(self, side: Int) -> Bill {
  shift = (1 - side) * half
  Bill {
    hours: hours(@on_lease[Int(Measure.hours) - shift]),
    overhaul_cost: money(@on_lease[Int(Measure.overhaul_cost) - shift]),
    running_cost: money(@on_lease[Int(Measure.running_cost) - shift]),
    handback_cost: money(@leaving[Int(Measure.handback_cost) - shift]),
  }
}

// Floats can put a sum too high by up to this share, which mustn't be rounded up to a hundredth of
// an hour. A million wagons' is off by about a tenth of it.
const float_error = 1e-10

fn hours(amount: F64) -> Hours {
  Hours.from_float(amount * (1.0 - float_error), :up) else fail TooLarge {}
}

// The most unrounded hours that are rounded to no more than these.
pub fn most_that_fits(capacity: Hours) -> F64 { F64(capacity.units) / 100.0 / (1.0 - float_error) }

pub fn money(amount: F64) -> Money { Money.from_float(amount, :half_even) else fail TooLarge {} }

// The fleet's total of these amounts in each month. Each half of the lanes has its own overhauls.
fn Forecaster.totals(
  self,
  take after_wear: List<Lanes>,
  overhauled: [List<u16>; 2],
) -> List<Totals> {
  claim result.size == @month_count() and @are_totals(result, old after_wear, overhauled)
  claim every month, total in result { total.wagon_count == on_lease_in(month, @cohorts) }

  var amounts = List.filled(after_wear.size, zeros), totals = List<Totals>()
  var wagon_count = @cohorts.sum(cohort => cohort.wagon_count)
  for i, leaving in @cohorts {
    invariant totals.size == if i == 0 { 0 } else { max(@cohorts[i - 1].months, 0) }
    invariant wagon_count == @cohorts[i..].sum(cohort => cohort.wagon_count)
    invariant @are_totals(totals, old after_wear, overhauled)
    invariant @lead_to(totals.size, after_wear, old after_wear, overhauled)
    invariant every month, total in totals { total.wagon_count == on_lease_in(month, @cohorts) }

    while totals.size < leaving.months {
      invariant totals.size <= max(leaving.months, 0)
        and (i == 0 or @cohorts[i - 1].months <= totals.size)
      invariant @are_totals(totals, old after_wear, overhauled)
      invariant @lead_to(totals.size, after_wear, old after_wear, overhauled)
      invariant every month, total in totals { total.wagon_count == on_lease_in(month, @cohorts) }

      spec month = totals.size
      proof later_cohorts_stay(@cohorts, i, month)
      @wear.multiply(edit amounts, after_wear)
      (on_lease, on_leaving) = weigh(amounts, @on_lease[i].wagons, leaving.spread.wagons)
      is_last = totals.size + 1 == leaving.months
      total = Totals { wagon_count, on_lease, leaving: if is_last { on_leaving } else { zeros } }
      prove every lane in 0..lane_count {
        identical(
          (total.on_lease[lane], total.leaving[lane]),
          @total_in(month, column(old after_wear, lane), overhauled[lane / half]),
        )
      }

      totals.push(total)
      @before_returns(edit after_wear, amounts, overhauled[0], overhauled[1])
    }

    wagon_count -= leaving.wagon_count
  }

  totals
}

// The amounts' totals over two spreads. Each has four running sums, so that they don't wait on one.
simd fn weigh(amounts: [Lanes], first: [F64], second: [F64]) -> (Lanes, Lanes) {
  require first.size == amounts.size, second.size == amounts.size

  claim is_weighed(result.0, first, amounts, amounts.size)
    and is_weighed(result.1, second, amounts, amounts.size)

  var firsts = [zeros; 4], seconds = [zeros; 4], at: Size = 0
  while at + 4 <= amounts.size {
    invariant at % 4 == 0 and at <= amounts.size
    invariant are_fourths(firsts, first, amounts, at) and are_fourths(seconds, second, amounts, at)

    for k in 0..4 {
      firsts[k] = mul_add(splat(first[at + k]), amounts[at + k], firsts[k])
      seconds[k] = mul_add(splat(second[at + k]), amounts[at + k], seconds[k])
    }

    at += 4
  }

  var first_total = add(add(firsts[0], firsts[1]), add(firsts[2], firsts[3]))
  var second_total = add(add(seconds[0], seconds[1]), add(seconds[2], seconds[3]))
  for state in at..amounts.size {
    first_total = mul_add(splat(first[state]), amounts[state], first_total)
    second_total = mul_add(splat(second[state]), amounts[state], second_total)
  }

  (first_total, second_total)
}

// For each state, the one that a wagon leaves home in.
fn Forecaster.overhauled_states(self, policy: Policy) -> List<u16> {
  var states: List<u16> = [0]
  states.reserve(@scale.state_count())
  for part in reverse Part.all {
    stride = states.size
    for grade in 2..=@scale.worst {
      offset = if grade >= policy.grade(part) { 0 } else { u16((grade - 1) * stride) }
      for state in 0..stride { states.push(states[state] + offset) }
    }
  }

  states
}

// What a wagon adds to a month, by the state that the month's wear leaves it in.
fn Forecaster.amounts_after_wear(self, policy: Policy) -> List<Lanes> {
  @amounts_with_share(policy, @share_home)
}

// The same, if it has this chance of coming home.
simd fn Forecaster.amounts_with_share(self, policy: Policy, share_home: F64) -> List<Lanes> {
  var visit = zeros, amounts = List<Lanes>()
  visit[Int(Measure.visits)] = share_home
  visit[Int(Measure.hours)] = share_home * @workshop.visit_hours
  visit[Int(Measure.overhaul_cost)] = share_home * @workshop.visit_cost

  by_part = Part.all.map(part => @part_amounts(part, policy, share_home))
  amounts.reserve(@scale.state_count())
  for wheels, for_wheels in by_part[0] {
    for brakes, for_brakes in by_part[1] {
      for body, for_body in by_part[2] {
        is_visit =
          wheels + 1 >= policy.wheels or brakes + 1 >= policy.brakes or body + 1 >= policy.body
        for_visit = if is_visit { visit } else { zeros }
        amounts.push(add(add(add(for_visit, for_wheels), for_brakes), for_body))
      }
    }
  }

  amounts
}

// What one part adds, from its best grade to its worst.
fn Forecaster.part_amounts(self, part: Part, policy: Policy, share_home: F64) -> List<Lanes> {
  as_new = @prices.of(part, 1)
  List.filled_by(@scale.worst, i => {
    price = @prices.of(part, i + 1)
    is_overhauled = price.grade >= policy.grade(part)
    var amounts = zeros
    if is_overhauled {
      amounts[Int(part)] = share_home
      amounts[Int(Measure.hours)] = share_home * price.overhaul_hours
      amounts[Int(Measure.overhaul_cost)] = share_home * price.overhaul_cost
    }

    if_home = if is_overhauled { as_new.handback_cost } else { price.handback_cost }
    amounts[Int(Measure.running_cost)] = price.monthly_cost
    amounts[Int(Measure.handback_cost)] =
      share_home * if_home + (1.0 - share_home) * price.handback_cost
    amounts
  })
}

// Turns amounts by a wagon's state after a month's returns into amounts by its state before them.
simd fn Forecaster.before_returns(
  self,
  edit before: [Lanes],
  after: [Lanes],
  first_overhauled: [u16],
  second_overhauled: [u16],
) {
  require before.size == after.size

  claim every lane in 0..lane_count {
    identical(
      column(before, lane),
      @mixed(column(after, lane), if lane < half { first_overhauled } else { second_overhauled }),
    )
  }

  home = splat(@share_home)
  away = splat(1.0 - @share_home)
  for state, edit amounts in before {
    invariant every done in 0..state {
      every lane in 0..lane_count {
        identical(
          before[done][lane],
          @mixed(
            column(after, lane),
            if lane < half { first_overhauled } else { second_overhauled },
          )[done],
        )
      }
    }

    first = copy after[first_overhauled[state]]
    var if_home = copy after[second_overhauled[state]]
    for lane in 0..lane_count {
      if_home[lane] = if lane < half { first[lane] } else { if_home[lane] }
    }

    amounts = add(mul(home, if_home), mul(away, after[state]))
  }
}
