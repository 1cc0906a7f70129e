// Rates of wear, which are all that a fit learns, and the CSV file that holds them.
import csv
import ./condition { Condition, Grade, Part, Scale, State, WorstGrade }
import ./input { InputError }

pub const days_per_year = 365.25

// Moves to the next grade per year. The limit is a move every half a minute. Far above it, rounding
// would hide the slow moves that compete with such a fast one.
pub type Rate = F64 where 0.0 <= it <= 1e6, "must be from 0 to 1,000,000 a year"

// For each combined state, how fast each part moves to its next grade. A part's rate can depend on
// the others, as when bad brakes wear the wheels.
pub type Rates { pub readonly scale: Scale, by_state: List<[Rate; 3]> }

// `rate` isn't asked about a part that's at the worst grade, which has nowhere to move.
pub fn Rates.new<E>(scale: Scale, rate: fn(Condition, Part) -> Rate fails E) -> Rates {
  var by_state = List<[Rate; 3]>()
  for condition in scale.conditions() {
    var row: [Rate; 3] = [0.0; 3]
    for part in Part.all {
      if condition.grade(part) < scale.worst { row[Int(part)] = rate(condition, part) }
    }

    by_state.push(row)
  }

  Rates { scale, by_state }
}

pub fn Rates.per_year(self, state: State, part: Part) -> Rate { @by_state[state][Int(part)] }

// The rate at which a wagon leaves this state.
pub fn Rates.leaving(self, state: State) -> F64 { Part.all.sum(part => @per_year(state, part)) }

data Row {
  wheels: Grade,
  brakes: Grade,
  body: Grade,
  wheels_per_year: Rate,
  brakes_per_year: Rate,
  body_per_year: Rate,
}

Row is csv.Csv { is_saved = true }

pub fn Rates.to_csv(self) -> Text {
  var text = csv.column_names<Row>().join(",") + "\n"
  for state, condition in @scale.conditions() {
    rates = @by_state[state].map(rate => rate.to_fixed(6)).join(",")
    text.add("{condition.wheels},{condition.brakes},{condition.body},{rates}\n")
  }

  text
}

// The scale is given by the highest grade in the file, which has to have a row for every state.
pub fn Rates.from_csv(text: Str) -> Rates {
  var rows = Map<Condition, [Rate; 3]>(), worst: WorstGrade = 2
  input.each_row<Row>(text, (row, line) => {
    condition = Condition { wheels: row.wheels, brakes: row.brakes, body: row.body }
    if rows.has(condition) {
      fail input.invalid_line(line, "{condition} has a row already")
    }

    rows[condition] = [row.wheels_per_year, row.brakes_per_year, row.body_per_year]
    for part in Part.all { worst = max(worst, condition.grade(part)) }
  })

  scale = Scale { worst }
  var by_state = List<[Rate; 3]>()
  for condition in scale.conditions() {
    row = rows.get(condition) else fail InputError { message: "there's no row for {condition}" }
    for part in Part.all {
      if condition.grade(part) == worst and row[Int(part)] > 0.0 {
        fail InputError { message: "in {condition}, the {part.name} can't wear any further" }
      }
    }

    by_state.push(row)
  }

  Rates { scale, by_state }
}
