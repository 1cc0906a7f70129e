// How many wagons are expected to be in each combined state. For one wagon, those are its chances.
import math
import ./chances { Chances }
import ./condition { Grade, Part, Scale, State }

pub type Spread { scale: Scale, pub readonly wagons: List<F64> }

pub fn Spread.of(scale: Scale, take wagons: List<F64>) -> Spread {
  require wagons.size == scale.state_count()

  Spread { scale, wagons }
}

pub fn Spread.empty(scale: Scale) -> Spread {
  Spread { scale, wagons: List.filled(scale.state_count(), 0.0) }
}

pub fn Spread.one_wagon(scale: Scale, state: State) -> Spread {
  var spread = Spread.empty(scale)
  spread.wagons[state] = 1.0
  spread
}

pub fn Spread.add(edit self, other: Spread) { add_scaled(edit @wagons, other.wagons, 1.0) }

// The total over the wagons of an amount that depends on a wagon's state.
pub fn Spread.total(self, amount_by_state: [F64]) -> F64 { math.dot(@wagons, amount_by_state) }

// Puts one part of every wagon at this grade.
pub fn Spread.set_grade(edit self, part: Part, grade: Grade) {
  stride = @scale.strides()[Int(part)]
  span = stride * @scale.worst
  for start in 0..@wagons.size by span {
    for best in start..start + stride {
      var count = 0.0
      for worn in 0..@scale.worst { count += replace(edit @wagons[best + worn * stride], 0.0) }
      @wagons[best + (grade - 1) * stride] = count
    }
  }
}

// Lets the wagons wear. It only reads the rows of the states that have any.
pub fn Spread.wear(edit self, chances: Chances) {
  var later = List.filled(@wagons.size, 0.0)
  for state, count in @wagons {
    if count != 0.0 {
      add_scaled(edit later[state..], chances.matrix.row(state)[state..], count)
    }
  }

  @wagons = later
}

pub simd fn add_scaled(edit sums: [F64], amounts: [F64], factor: F64) {
  require sums.size == amounts.size

  for i in 0..sums.size { sums[i] = amounts[i].mul_add(factor, sums[i]) }
}
