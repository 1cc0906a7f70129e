// A wagon's condition: a grade for each of its parts, and the numbering of those combined states.

pub type Part = wheels | brakes | body

// Grade 1 is as new, and higher grades are more worn.
pub type Grade = Int where 1 <= it <= 10, "must be a grade from 1 to 10"
pub type WorstGrade = Int where 2 <= it <= 10, "must be from 2 to 10"

// The number of a combined state. Wear always leads to a higher number.
pub type State = Int where 0 <= it < 1000

pub data Condition { wheels: Grade, brakes: Grade, body: Grade }

pub Condition is Shown {
  fn text(self) -> Text { "{@wheels}/{@brakes}/{@body}" }
}

pub Condition is FromText {
  fn read(text: Str) -> Condition? {
    [wheels, brakes, body] = text.split('/').list() else return none
    Condition {
      wheels: try Grade.of(try wheels.to_int()),
      brakes: try Grade.of(try brakes.to_int()),
      body: try Grade.of(try body.to_int()),
    }
  }
}

pub fn Condition.grade(self, part: Part) -> Grade {
  match part {
    :wheels => @wheels
    :brakes => @brakes
    :body => @body
  }
}

pub fn Condition.with_grade(self, part: Part, grade: Grade) -> Condition {
  match part {
    :wheels => Condition { ..self, wheels: grade }
    :brakes => Condition { ..self, brakes: grade }
    :body => Condition { ..self, body: grade }
  }
}

// Whether wear alone can lead from this condition to a later one.
pub fn Condition.can_wear_to(self, later: Condition) -> Bool {
  @wheels <= later.wheels and @brakes <= later.brakes and @body <= later.body
}

// The firm's grading scale, which is the same for all three parts.
pub data Scale { worst: WorstGrade }

// Every condition has a state on this scale, whose three digits are its grades less one.
pub const widest = Scale { worst: 10 }

// How far a wagon wore: the difference of two states on the widest scale. Its three digits are the
// moves of the wheels, the brakes and the body.
pub type Advance = Int where 0 <= it < 1000

pub inline fn moves_in(advance: u16) -> u16 { advance - 9 * (advance / 10 + advance / 100) }

pub fn Scale.state_count(self) -> Int { @worst * @worst * @worst }

// What one more grade adds to a state, by part.
pub fn Scale.strides(self) -> [Size; 3] { [@worst * @worst, @worst, 1] }

pub fn Scale.has(self, condition: Condition) -> Bool {
  condition.wheels <= @worst and condition.brakes <= @worst and condition.body <= @worst
}

pub inline fn Scale.state(self, condition: Condition) -> State {
  require @has(condition)

  ((condition.wheels - 1) * @worst + condition.brakes - 1) * @worst + condition.body - 1
}

pub fn Scale.condition(self, state: State) -> Condition {
  require state < @state_count()

  Condition {
    wheels: state / (@worst * @worst) + 1,
    brakes: state / @worst % @worst + 1,
    body: state % @worst + 1,
  }
}

spec fn Condition.is_before(self, wheels: Int, brakes: Int, body: Int) -> Bool {
  if @wheels != wheels { return @wheels < wheels }
  if @brakes != brakes { @brakes < brakes } else { @body < body }
}

// Every condition, in the order of their states.
pub fn Scale.conditions(self) -> List<Condition> {
  claim every condition: Condition { result.has(condition) == @has(condition) }

  var all = List<Condition>()
  all.reserve(@state_count())
  for wheels in 1..@worst + 1 {
    for brakes in 1..@worst + 1 {
      for body in 1..@worst + 1 {
        invariant every one: Condition {
          all.has(one) == (@has(one) and one.is_before(wheels, brakes, body))
        }

        all.push(Condition { wheels, brakes, body })
      }
    }
  }

  all
}

// The state that follows when this part wears by one grade, or none if it's at the worst.
pub fn Scale.worn(self, condition: Condition, part: Part) -> State? {
  grade = condition.grade(part)
  if grade < @worst { @state(condition.with_grade(part, grade + 1)) } else { none }
}

test "states are numbered in order, and wear raises the number" {
  scale = Scale { worst: each(2..=10) }
  for state, condition in scale.conditions() {
    expect scale.state(condition) == state
    for part in Part.all {
      match scale.worn(condition, part) {
        some(next) => expect next > state
        none => expect condition.grade(part) == scale.worst
      }
    }
  }
}

test "a condition reads back from its text" (condition: Condition) {
  expect Condition.read("{condition}") == condition
}

expect Condition.read(each("", "1/2", "1/2/3/4", "0/1/1", "1/11/1", "1/1/x")) is none
