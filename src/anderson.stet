// Anderson acceleration, which speeds up an iteration x = g(x) that closes in slowly.
//
// It remembers how the image g(x) and the residual g(x) - x changed in the last few rounds, and
// proposes the mix of those changes that would best cancel the residual. A proposal is only a place
// to try next, so the caller still has to judge by g whether it has arrived.
import math

const remembered_changes = 12

// A change that is this close to a mix of newer ones adds only noise.
const least_new_share = 1e-6

// A proposal moves no coordinate further than this from the plain iteration's next point.
const longest_leap = 0.5

// The image and the residual of a point, or the change in them from one point to another.
data Sample { image: List<F64>, residual: List<F64> }

fn Sample.size(self) -> F64 { math.dot(@residual, @residual).sqrt() }

fn Sample.subtract(edit self, other: Sample, times: F64) {
  subtract_scaled(edit @image, other.image, times)
  subtract_scaled(edit @residual, other.residual, times)
}

simd fn subtract_scaled(edit xs: [F64], ys: [F64], times: F64) {
  require xs.size == ys.size

  for i in 0..xs.size { xs[i] -= times * ys[i] }
}

// How much there is of each remembered change.
type Mix = [F64; remembered_changes]

data Direction { mix: Mix, residual: List<F64>, squared_size: F64 }

// Removes as much of the residual as it can along orthogonal directions, and returns what it
// removed.
fn cancel(edit residual: [F64], basis: [Direction]) -> Mix {
  var removed: Mix = [0.0; remembered_changes]
  for direction in basis {
    times = math.dot(residual, direction.residual) / direction.squared_size
    subtract_scaled(edit residual, direction.residual, times)
    subtract_scaled(edit removed, direction.mix, -times)
  }

  removed
}

pub type Accelerator { latest: Sample? = none, changes: List<Sample> = [] }

pub fn Accelerator.new() -> Accelerator { Accelerator {} }

// Returns the next point to try, given the last one and its image.
pub fn Accelerator.propose(edit self, point: [F64], image: [F64]) -> List<F64> {
  require point.size == image.size

  residual = List.filled_by(point.size, i => image[i] - point[i])
  var sample = Sample { image: copy image, residual }

  @remember(sample)
  removed = cancel(edit sample.residual, @orthogonal_changes())
  for i, change in @changes { subtract_scaled(edit sample.image, change.image, removed[i]) }

  // Where the plain iteration is gathering speed, the mix points back at the ridge that it's
  // leaving. Following it would keep the search there.
  step = List.filled_by(point.size, i => sample.image[i] - point[i])
  if math.dot(step, residual) <= 0.0 { return copy image }

  var leap = 0.0
  for i, x in sample.image { leap = max(leap, (x - image[i]).abs()) }
  share = if leap > longest_leap { longest_leap / leap } else { 1.0 }
  List.filled_by(image.size, i => image[i] + share * (sample.image[i] - image[i]))
}

// If the residual has doubled, the old changes no longer describe g here, and are forgotten.
fn Accelerator.remember(edit self, sample: Sample) {
  if @latest is some(previous) and sample.size() < 2.0 * previous.size() {
    var change = copy sample
    change.subtract(previous, 1.0)
    @changes.insert(0, change)
    @changes.truncate(remembered_changes)
  } else {
    @changes.clear()
  }

  @latest = sample
}

// Gram-Schmidt, from the newest change to the oldest.
fn Accelerator.orthogonal_changes(self) -> List<Direction> {
  var basis = List<Direction>()
  for i, change in @changes {
    var residual = copy change.residual, mix = cancel(edit residual, basis)
    for edit share in mix { share = -share }
    mix[i] = 1.0
    squared_size = math.dot(residual, residual)
    if squared_size.sqrt() > least_new_share * change.size() {
      basis.push(Direction { mix, residual, squared_size })
    }
  }

  basis
}

test "it finds in 20 rounds a point that the plain iteration needs thousands for" {
  slowness = [0.999, 0.99, 0.9, 0.5]
  var accelerator = Accelerator.new(), point = List.filled(4, 0.0)
  for _ in 0..20 {
    point = accelerator.propose(point, List.filled_by(4, i => 1.0 + slowness[i] * (point[i] - 1.0)))
  }

  expect point.all(x => x.is_near(1.0, 1e-9))
}

test "it stays at a point that's already fixed" {
  var accelerator = Accelerator.new()
  for _ in 0..3 { expect accelerator.propose([2.0], [2.0]) == [2.0] }
}
