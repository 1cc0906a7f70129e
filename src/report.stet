// The text that the commands print.
import ./chances { Chances }
import ./condition { Condition, Scale }

// A CSV row for each condition that wear can lead to from `start`.
pub fn chances_csv(scale: Scale, chances: Chances, start: Condition) -> Text {
  var text = "wheels,brakes,body,chance\n"
  for state, end in scale.conditions() {
    if not start.can_wear_to(end) { continue }
    chance = chances.between(scale.state(start), state)
    text.add("{end.wheels},{end.brakes},{end.body},{chance.to_fixed(12)}\n")
  }

  text
}
