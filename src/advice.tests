import ./condition { Condition }

fn costing(total_cost: Money, hours: [Hours]) -> Outcome {
  Outcome {
    policy: Condition { wheels: 2, brakes: 2, body: 2 },
    hours: copy hours,
    overhaul_cost: total_cost,
    running_cost: 0,
    handback_cost: 0,
    total_cost,
  }
}

test "one month that's over by a hundredth of an hour rules a policy out" {
  all = [costing(500, [1, 1, 1]), costing(100, [0, 0, 10.01]), costing(300, [10, 10, 10])]
  expect recommend(all, [10, 10, 10.01]) == 1
  expect recommend(all, [10, 10, 10]) == 2
  expect recommend(all, [10, 9, 10]) == 0
  expect recommend(all, [1000, 0, 10]) is none
}

test "a tie goes to the first, and no policies give no advice" {
  expect recommend([costing(5, [2]), costing(5, [1]), costing(5, [1])], [1]) == 1
  expect recommend([], [1]) is none
}

test "there's a policy for each mix of grades above 1" {
  expect policies(Scale { worst: 3 }).map(policy => "{policy}").join(" ")
    == "3/3/3 3/3/2 3/2/3 3/2/2 2/3/3 2/3/2 2/2/3 2/2/2"
}

expect sum([Money.units(Int.max_value()), 0.01]) fails TooLarge {}
