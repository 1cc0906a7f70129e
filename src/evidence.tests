import time { DayNumber }
import ./condition { Part }
import ./history { History }
import ./samples { seen, tally }

test "each used pair comes back as it went in" (sightings: List<(DayNumber, Condition)>) {
  rules = Rules { same_day: :unknown, max_gap: Int.max_value() }
  drawn = History.new("A", sightings.map(((day, condition)) => seen(day, condition)), [], rules)
  ends = [seen(-719_528, widest.condition(0)), seen(2_932_896, widest.condition(999))]
  histories = [drawn, History.new("B", ends, [], rules), drawn]

  var counts = Map<Wear, Int>(), moves = 0, days = 0
  for history in histories {
    for verdict in pairs.verdicts(history) {
      :used(wear) = verdict else continue
      counts.increment(wear)
      moves += Part.all.sum(part => wear.to.grade(part) - wear.from.grade(part))
      days += wear.days
    }
  }

  found = Evidence.of(tally(histories))
  expect found.moves == moves and found.days == days
  expect found.observations() == counts
    .map((wear, count) => Observation { wear, count })
    .sorted_by(one => (one.wear.days, widest.state(one.wear.from), widest.state(one.wear.to)))
}
