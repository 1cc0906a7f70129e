// A matrix of transition chances. Only this module can make one, and it checks every one.
import math
import ./condition { State }
import ./matrix { Matrix }

// How far the chances from one state may be from a sum of one.
const tolerance = 1e-9

// The cell in row i and column j is the chance that a wagon in state i is later in state j.
pub type Chances { pub readonly matrix: Matrix } where is_stochastic(matrix)

fn is_stochastic(matrix: Matrix) -> Bool {
  every i in 0..matrix.height { are_chances(matrix.row(i)) }
}

pub fn are_chances(row: [F64]) -> Bool { add_up_to(row, 1.0, tolerance) }

pub fn is_one(sum: F64) -> Bool { (sum - 1.0).abs() <= tolerance }

// Whether these can be the chances of this many wagons, added together. Adding each may round.
pub fn are_chances_of(wagon_count: Int, sums: [F64]) -> Bool {
  count = F64(wagon_count)
  add_up_to(sums, count, count * (tolerance + count * F64.epsilon()))
}

simd fn add_up_to(amounts: [F64], total: F64, margin: F64) -> Bool {
  var negatives = 0
  for amount in amounts { negatives += Int(amount < 0.0) }

  // A NaN or an infinity spoils the sum, so it's refused too.
  negatives == 0 and (math.sum(amounts) - total).abs() <= margin
}

// Each squaring doubles the rounding error in a row's sum, so the rows are scaled back to one.
// They're checked before that too, or the scaling could hide a real mistake.
pub fn Chances.new(take matrix: Matrix) -> Chances {
  require is_stochastic(matrix)

  for i in 0..matrix.height { matrix.scale_row(i, 1.0 / math.sum(matrix.row(i))) }
  Chances { matrix }
}

pub inline fn Chances.between(self, from: State, to: State) -> F64 { @matrix.at(from, to) }

// The chances over this stretch of time followed by another.
pub fn Chances.then(self, later: Chances) -> Chances { Chances.new(@matrix.times(later.matrix)) }

test "the check refuses a negative chance, a wrong sum and a NaN" {
  (stay, move, is_accepted) = each(
    (0.25, 0.75, true),
    (1.25, -0.25, false),
    (0.25, 0.750001, false),
    (0.25, 0.749999, false),
    (1.0, F64.nan(), false),
  )
  var matrix = Matrix.zeros(2, 2, :upper)
  matrix.add(0, 0, stay)
  matrix.add(0, 1, move)
  matrix.add(1, 1, 1.0)
  expect is_stochastic(matrix) == is_accepted
}

test are_chances_of {
  100_000, [60_000.0, 40_000.0]  => true
  100_000, [60_000.0, 39_999.0]  => false
  100_000, [60_000.0, 40_000.01] => false
  100_000, [100_001.0, -1.0]     => false
  1, [0.5, 0.500_000_002]        => false
  1, [1.0, F64.nan()]            => false
}
