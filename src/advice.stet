// Compares the overhaul policies, and recommends one that the workshop can carry out.
import parallel
import ./condition { Scale }
import ./forecast { Bill, Forecaster, Hours, Money, Policy, TooLarge }

// A policy's expected costs until the last lease ends, and its hours in each month.
pub data Outcome {
  policy: Policy,
  hours: List<Hours>,
  overhaul_cost: Money,
  running_cost: Money,
  handback_cost: Money,
  total_cost: Money,
}

// Every policy, starting with the one that overhauls latest.
fn policies(scale: Scale) -> List<Policy> {
  scale.conditions().reversed().filter_map(condition => Policy.of(condition))
}

fn sum(amounts: [Money]) -> Money {
  var total: Money = 0
  for amount in amounts { total = total.checked_add(amount) else fail TooLarge {} }
  total
}

pub fn outcome(policy: Policy, months: [Bill]) -> Outcome {
  overhaul_cost = sum(months.map(month => month.overhaul_cost))
  running_cost = sum(months.map(month => month.running_cost))
  handback_cost = sum(months.map(month => month.handback_cost))
  Outcome {
    policy,
    hours: months.map(month => month.hours),
    overhaul_cost,
    running_cost,
    handback_cost,
    total_cost: sum([overhaul_cost, running_cost, handback_cost]),
  }
}

// Every policy's outcome, from the cheapest. Of two that cost the same, the one that overhauls
// later comes first.
pub fn outcomes(forecaster: Forecaster) -> List<Outcome> {
  var all = parallel
    .map(policies(forecaster.scale).chunks(2).list(), few => {
      bills = forecaster.bills([few[0], few[few.size - 1]])
      List.filled_by(few.size, i => outcome(few[i], bills[i]))
    })
    .flatten()

  all.sort_by(each => each.total_cost)
  all
}

// A month that has no capacity given doesn't fit.
spec fn fits(hours: [Hours], capacity: [Hours]) -> Bool {
  every month in 0..hours.size { month < capacity.size and hours[month] <= capacity[month] }
}

// The position of the first month that needs more hours than the workshop has.
pub fn first_overload(hours: [Hours], capacity: [Hours]) -> Size? {
  require hours.size == capacity.size

  claim (result is none) == fits(hours, capacity)

  for month, needed in hours {
    if needed > capacity[month] { return month }
  }

  none
}

// The position of the cheapest outcome that fits the workshop, or none if there's no such outcome.
pub fn recommend(outcomes: [Outcome], capacity: [Hours]) -> Size? {
  claim if result is some(best) {
    best < outcomes.size and fits(outcomes[best].hours, capacity)
  }

  claim every other in outcomes {
    if fits(other.hours, capacity) {
      result is some(best) and outcomes[best].total_cost <= other.total_cost
    }
  }

  // The harm: the workshop is never promised more hours than it has, in any month.
  claim if result is some(best) {
    every month, needed in outcomes[best].hours { needed <= capacity[month] }
  }

  var best: Size? = none
  for position, candidate in outcomes {
    if first_overload(candidate.hours, capacity) is not none { continue }
    if best is some(leader) and outcomes[leader].total_cost <= candidate.total_cost { continue }
    best = position
  }

  best
}
