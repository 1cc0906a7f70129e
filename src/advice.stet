// Compares the overhaul policies, and recommends one that the workshop can carry out.
import parallel
import ./capacity { Capacity }
import ./condition { Scale }
import ./forecast { Bill, Forecaster, Hours, Money, Policy, TooLarge }

// A policy's expected costs until the last lease ends, and its hours in each month.
pub data Outcome {
  policy: Policy,
  hours: List<Hours>,
  overhaul_cost: Money,
  running_cost: Money,
  handback_cost: Money,
  total_cost: Money,
  bills: ProofOnly<List<Bill>> = proof_only([]),  // The months that it sums up.
}

// Its hours and its cost are those of its own policy's forecast.
spec fn Outcome.is_forecast_by(self, forecaster: Forecaster) -> Bool {
  forecaster.scale.has(@policy)
    and forecaster.are_bills_of(@policy, @bills)
    and @sums_up_its_bills()
}

spec fn Outcome.sums_up_its_bills(self) -> Bool {
  opaque
  @hours == @bills.map(bill => bill.hours)
    and @total_cost.units == @bills.sum(
      bill => bill.overhaul_cost.units + bill.running_cost.units + bill.handback_cost.units
    )
}

// Every policy, starting with the one that overhauls latest.
fn policies(scale: Scale) -> List<Policy> {
  claim every policy: Policy { result.has(policy) == scale.has(policy) }

  all = scale.conditions().reversed()
  all.filter_map(condition => Policy.of(condition))
}

pub fn sum(amounts: [Money]) -> Money {
  claim if succeeds { result.units == amounts.sum(amount => amount.units) }

  var total: Money = 0
  for amount in amounts { total = total.checked_add(amount) else fail TooLarge {} }
  total
}

pub fn outcome(policy: Policy, months: [Bill]) -> Outcome {
  claim if succeeds {
    result.policy == policy and result.bills == months and result.sums_up_its_bills()
  }

  overhaul_cost = sum(months.map(month => month.overhaul_cost))
  running_cost = sum(months.map(month => month.running_cost))
  handback_cost = sum(months.map(month => month.handback_cost))
  Outcome {
    policy,
    hours: months.map(month => month.hours),
    overhaul_cost,
    running_cost,
    handback_cost,
    total_cost: sum([overhaul_cost, running_cost, handback_cost]),
    bills: proof_only(months),
  }
}

// Every policy's outcome, from the cheapest. Of two that cost the same, the one that overhauls
// later comes first.
fn outcomes(forecaster: Forecaster) -> List<Outcome> {
  claim if succeeds { are_all_outcomes(result, forecaster) }

  every_policy = policies(forecaster.scale)
  chunks = every_policy.chunks(2).list()
  var twos = parallel.map(chunks, few => outcomes_of(forecaster, few))
  spec made = twos

  var all = List<Outcome>()
  for i, few in take twos {
    // The outcomes so far are those of the policies so far, in the same order.
    invariant are_outcomes_of(chunks[..i].flat_map(done => done), all, forecaster)

    proof outcomes_join(chunks[..i].flat_map(done => done), all, chunks[i], made[i], forecaster)
    all.append(few)
  }

  prove are_outcomes_of(every_policy, all, forecaster)
  prove are_all_outcomes(all, forecaster)
  all.sort_by(each => each.total_cost)
  all
}

// Two policies share a vector.
fn outcomes_of(forecaster: Forecaster, few: [Policy]) -> List<Outcome> {
  require 1 <= few.size <= 2

  claim if succeeds { are_outcomes_of(few, result, forecaster) }

  bills = forecaster.bills([few[0], few[few.size - 1]])
  List.filled_by(few.size, i => outcome(few[i], bills[i]))
}

spec fn are_outcomes_of(chosen: [Policy], all: [Outcome], forecaster: Forecaster) -> Bool {
  opaque
  all.size == chosen.size and every i, one in all {
    one.policy == chosen[i]
      and forecaster.are_bills_of(chosen[i], one.bills)
      and one.sums_up_its_bills()
  }
}

proof fn outcomes_join(
  chosen: [Policy],
  all: [Outcome],
  few: [Policy],
  more: [Outcome],
  forecaster: Forecaster,
) {
  require are_outcomes_of(chosen, all, forecaster), are_outcomes_of(few, more, forecaster)

  claim are_outcomes_of(chosen + few, all + more, forecaster)
}

// Each of the scale's policies has an outcome, which is its own.
spec fn are_all_outcomes(all: [Outcome], forecaster: Forecaster) -> Bool {
  (every one in all { one.is_forecast_by(forecaster) }) and every policy: Policy {
    not forecaster.scale.has(policy) or any one in all { one.policy == policy }
  }
}

// A month that has no capacity given doesn't fit.
pub spec fn fits(hours: [Hours], capacity: [Hours]) -> Bool {
  every month in 0..hours.size { month < capacity.size and hours[month] <= capacity[month] }
}

// The position of the first month that needs more hours than the workshop has.
pub fn first_overload(hours: [Hours], capacity: [Hours]) -> Size? {
  require hours.size == capacity.size

  claim (result is none) == fits(hours, capacity)

  for month, needed in hours {
    if needed > capacity[month] { return month }
  }

  none
}

// The position of the cheapest outcome that fits the workshop, or none if there's no such outcome.
fn recommend(outcomes: [Outcome], capacity: [Hours]) -> Size? {
  claim if result is some(best) {
    best < outcomes.size and fits(outcomes[best].hours, capacity)
  }

  claim every other in outcomes {
    if fits(other.hours, capacity) {
      result is some(best) and outcomes[best].total_cost <= other.total_cost
    }
  }

  // The harm: the workshop is never promised more hours than it has, in any month.
  claim if result is some(best) {
    every month, needed in outcomes[best].hours { needed <= capacity[month] }
  }

  var best: Size? = none
  for position, candidate in outcomes {
    if first_overload(candidate.hours, capacity) is not none { continue }
    if best is some(leader) and outcomes[leader].total_cost <= candidate.total_cost { continue }
    best = position
  }

  best
}

// The outcome at this position fits, and no cheaper one does. It's none only if none fits.
spec fn is_best(chosen: Size?, all: [Outcome], capacity: [Hours]) -> Bool {
  match chosen {
    some(best) => best < all.size and fits(all[best].hours, capacity) and every other in all {
      not fits(other.hours, capacity) or all[best].total_cost <= other.total_cost
    }
    none => every other in all { not fits(other.hours, capacity) }
  }
}

// Only `Advice.new` can make this, so nothing else can be printed as a recommendation.
pub type Advice {
  pub readonly outcomes: List<Outcome>,
  pub readonly capacity: Capacity,
  pub readonly best: Size?,
}
  claim is_best(@best, @outcomes, @capacity.by_month)

pub fn Advice.new(forecaster: Forecaster, take capacity: Capacity) -> Advice {
  // So each month's hours are held against that same month's capacity.
  proved require capacity.start == forecaster.start,
    capacity.by_month.size == forecaster.month_count()

  claim if succeeds {
    are_all_outcomes(result.outcomes, forecaster) and identical(result.capacity, old capacity)
  }

  all = outcomes(forecaster)
  Advice { best: recommend(all, capacity.by_month), outcomes: all, capacity }
}
