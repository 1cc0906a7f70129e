// The text that the commands print.
import csv
import time { Date }
import ./chances { Chances }
import ./condition { Condition, Scale }
import ./pairs { Rules }
import ./records { History }

// A CSV row for each condition that wear can lead to from `start`.
pub fn chances_csv(scale: Scale, chances: Chances, start: Condition) -> Text {
  var text = "wheels,brakes,body,chance\n"
  for state, end in scale.conditions() {
    if not start.can_wear_to(end) { continue }
    chance = chances.between(scale.state(start), state)
    text.add("{end.wheels},{end.brakes},{end.body},{chance.to_fixed(12)}\n")
  }

  text
}

// A CSV row for each pair of consecutive inspections, which says what becomes of it.
pub fn pairs_csv(histories: [History], rules: Rules) -> Text {
  var out = csv.Writer.for_people(',', line_ending: :lf)
  out.write_row(["wagon", "from", "to", "from_line", "to_line", "verdict"])
  for history in histories {
    for i, verdict in pairs.verdicts(history, rules) {
      earlier = history.inspections[i]
      later = history.inspections[i + 1]
      out.write_row([
        history.wagon,
        "{Date.from_day_number(earlier.day)}",
        "{Date.from_day_number(later.day)}",
        "{earlier.line}",
        "{later.line}",
        if verdict is :excluded(reason) { reason.name } else { "used" },
      ])
    }
  }

  out.take_text()
}
