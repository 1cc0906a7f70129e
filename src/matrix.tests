import random

// Sizes on both sides of one, two and three whole tiles.
type SmallExtent = Int where 0 <= it <= 26

fn has_cell(shape: Shape, i: Int, j: Int) -> Bool {
  shape is :full or (shape is :upper and i <= j) or (shape is :lower and j <= i)
}

// The cells are small whole numbers, so sums are exact in any order.
fn sample(height: Extent, width: Extent, shape: Shape, seed: Int) -> Matrix {
  var rng = random.new(seed), matrix = Matrix.zeros(height, width, shape)
  for i in 0..height {
    for j in 0..width {
      if has_cell(shape, i, j) { matrix.add(i, j, F64(rng.below(19) - 9)) }
    }
  }

  matrix
}

fn plain_product_cell(a: Matrix, b: Matrix, i: Extent, j: Extent) -> F64 {
  var sum = 0.0
  for k in 0..a.width { sum += a.at(i, k) * b.at(k, j) }
  sum
}

test "the vector product agrees with the plain one, for every mix of shapes" (
  height: SmallExtent,
  depth: SmallExtent,
  width: SmallExtent,
  shapes: [Shape; 3],
  seed: u32,
) {
  a = sample(height, depth, shapes[0], seed)
  b = sample(depth, width, shapes[1], Int(seed) + 1)
  start = sample(height, width, shapes[2], Int(seed) + 2)
  var sum = copy start
  sum.add_product(a, b)
  product = a.times(b)
  for i in 0..height {
    for j in 0..width {
      plain = plain_product_cell(a, b, i, j)
      expect product.at(i, j) == plain
      expect sum.at(i, j) == if has_cell(shapes[2], i, j) { start.at(i, j) + plain } else { 0.0 }
    }
  }
}

test "transposing swaps rows and columns" (height: SmallExtent, width: SmallExtent, shape: Shape) {
  matrix = sample(height, width, shape, 1)
  flipped = matrix.transposed()
  expect flipped.transposed() == matrix
  for i in 0..height {
    for j in 0..width { expect flipped.at(j, i) == matrix.at(i, j) }
  }
}

test "the identity changes nothing" {
  matrix = sample(11, 11, :upper, 1)
  expect Matrix.identity(11).times(matrix) == matrix
}

test "a product that's shared among cores agrees with the plain one" {
  size = most_rows_for_one_core + 3
  a = sample(size, 9, :full, 1)
  b = sample(9, size, :full, 2)
  shape = each(Shape.all)
  var sum = Matrix.zeros(size, size, shape)
  sum.add_product(a, b)
  for i in 0..size {
    for j in 0..size {
      expect sum.at(i, j)
        == if has_cell(shape, i, j) { plain_product_cell(a, b, i, j) } else { 0.0 }
    }
  }
}
