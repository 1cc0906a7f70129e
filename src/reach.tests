import ./condition { Scale }
import ./rates { Rates, days_per_year }

// A forecast that starts on day 0, for eight states and one tick a day.
fn reach_for(first_days: [Int]) -> Reach {
  rates =
    Rates.new(Scale { worst: 2 }, (_, part) => if part == :body { days_per_year } else { 0.0 })
  Reach.new(Drift.new(rates), 0, first_days)
}

fn trail_from(day: Int) -> Trail { trails.of_one_inspection(day, condition.widest.condition(0)) }

test "a sighting is distant past 400 ticks, whatever the trails" {
  reach = reach_for(List.filled(each(0, 1000), -300))
  expect reach.covers_sighting(400) and not reach.covers_sighting(401)
}

test "a trail is distant past 400 ticks, or past 40 if over ten for each state are that long" {
  few = reach_for(List.filled(80, -41) + List.filled(1000, -40))
  expect few.covers_trail(trail_from(-400)) and not few.covers_trail(trail_from(-401))

  many = reach_for(List.filled(81, -41))
  expect many.covers_trail(trail_from(-40)) and not many.covers_trail(trail_from(-41))
}
