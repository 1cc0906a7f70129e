import random
import ./condition { Scale }
import ./samples { WorstUpToFour, random_evidence, random_rates, uneven_rates }

test "the rows are chances under any rates that suit a series" (seed: u32, worst: WorstUpToFour) {
  var rng = random.new(seed), pass = Pass.new()
  longest_days = [1, 30, 3650][rng.below(3)]

  // Three parts at this rate make nearly the most ticks that a series allows.
  rates = uneven_rates(worst, 132.0 * days_per_year / F64(longest_days), seed)
  round = Round.of(rates, F64(longest_days)) else panic("these rates suit a series")
  for one in bundle.bundles(rates.scale, random_evidence(rates.scale, 12, seed, longest_days)) {
    expect pass.fill_terms(one, round)
  }
}

type Slip = wrong_stay | wrong_move | negative_move | wrong_weight | wrong_decay | lost_inflow

test "the check notices a slip in the ticks, the weights or the stages" {
  scale = Scale { worst: 3 }
  var round = Round.of(random_rates(3, 1.5, 1), 900.0) else panic("these rates suit a series")
  var one = copy bundle.bundles(scale, random_evidence(scale, 200, 1, longest_days: 900))[0]
  var pass = Pass.new()
  expect pass.fill_terms(one, round)

  lane = one.stages[1].states.find_min_by(state => state) else panic("there are eight")
  edit tick = round.by_state[one.stages[1].states[lane]]
  match each(Slip.all) {
    :wrong_stay => tick.stay += 1e-7
    :wrong_move => tick.moves[2] -= 1e-7
    :negative_move => tick.moves = [tick.moves[0] + tick.moves[2] + 1e-7, tick.moves[1], -1e-7]
    :wrong_weight => round.weights[5] *= 1.000_001
    :wrong_decay => round.mean_ticks -= 1e-7
    :lost_inflow => one.stages[2].before = [0; 3]
  }

  expect not pass.fill_terms(one, round)
}
