// Matrices of floats, and their product in vector code.
//
// Wear only leads to higher-numbered states, so nearly every matrix here is triangular. A matrix
// knows its shape, and a product of two triangles skips five sixths of the work.

// A product is worked out one tile at a time. A tile fills eight of AVX2's sixteen registers,
// which is enough to hide the latency of a fused multiply-add.
const tile_height = 4
const tile_width = 8

// A large product is shared among the cores in bands of whole tiles.
const band_height = 8 * tile_height
const most_rows_for_one_core = 200

// Where a matrix may be other than zero. Both triangles include the diagonal.
pub type Shape = full | upper | lower

pub type Extent = Int where 0 <= it <= 1 << 24

// The cells are stored by rows, with zeros added below and to the right to make whole tiles.
pub type Matrix {
  pub readonly height: Extent,
  pub readonly width: Extent,
  pub readonly shape: Shape,
  stride: Extent,
  cells: List<F64>,
}

pub fn Matrix.zeros(height: Extent, width: Extent, shape: Shape) -> Matrix {
  // With an odd number of tiles in a row, a column's cells don't compete for a few cache sets.
  stride = (width.ceil_div(tile_width) | 1) * tile_width
  cells = List.filled(height.round_up(tile_height) * stride, 0.0)
  Matrix { height, width, shape, stride, cells }
}

pub fn Matrix.identity(size: Extent) -> Matrix {
  var matrix = Matrix.zeros(size, size, :upper)
  matrix.add_to_diagonal(1.0)
  matrix
}

pub spec fn Matrix.row_said(self, i: Int) -> [F64] {
  opaque
  if 0 <= i and i * @stride + @width <= @cells.size {
    @cells[i * @stride..i * @stride + @width]
  } else {
    []
  }
}

pub fn Matrix.row(self, i: Extent) -> [F64] {
  claim identical(result, @row_said(i))

  @cells[i * @stride..i * @stride + @width]
}

pub inline fn Matrix.at(self, i: Extent, j: Extent) -> F64 { @cells[i * @stride + j] }

pub inline fn Matrix.add(edit self, i: Extent, j: Extent, amount: F64) {
  require @shape is not :upper or i <= j, @shape is not :lower or j <= i

  @cells[i * @stride + j] += amount
}

pub fn Matrix.add_to_diagonal(edit self, amount: F64) {
  for i in 0..min(@height, @width) { @add(i, i, amount) }
}

pub simd fn Matrix.scale_row(edit self, i: Extent, factor: F64) {
  (first, end) = @shape.columns(i, i + 1, @width)
  for edit cell in @cells[i * @stride + first..i * @stride + end] { cell *= factor }
}

// The columns in which the rows from `top` to just before `bottom` may be other than zero.
inline fn Shape.columns(self, top: Int, bottom: Int, width: Int) -> (Int, Int) {
  match self {
    :full => (0, width)
    :upper => (min(top, width), width)
    :lower => (0, min(bottom, width))
  }
}

// The rows in which the columns from `left` to just before `right` may be other than zero.
inline fn Shape.rows(self, left: Int, right: Int, height: Int) -> (Int, Int) {
  mirrored(self).columns(left, right, height)
}

table mirrored(shape: Shape) -> Shape {
  :full  => :full
  :upper => :lower
  :lower => :upper
}

pub fn Matrix.transposed(self) -> Matrix {
  var flipped = Matrix.zeros(@width, @height, mirrored(@shape))
  for i in 0..@height {
    (first, end) = @shape.columns(i, i + 1, @width)
    for j in first..end { flipped.cells[j * flipped.stride + i] = @at(i, j) }
  }

  flipped
}

pub fn Matrix.times(self, other: Matrix) -> Matrix {
  var product =
    Matrix.zeros(@height, other.width, if @shape == other.shape { @shape } else { :full })
  product.add_product(self, other)
  product
}

// Adds the product of `a` and `b`. The part of it that's outside this matrix's shape is dropped.
// Each cell's terms are added in one order, so the result is the same on any number of cores.
pub fn Matrix.add_product(edit self, a: Matrix, b: Matrix) {
  require a.height == @height, a.width == b.height, b.width == @width

  shape = @shape
  if @height <= most_rows_for_one_core { return add_to_band(edit @cells, 0, shape, a, b) }
  @cells.parallel_chunks(band_height * b.stride, (start, edit band) => {
    add_to_band(edit band, start / b.stride, shape, a, b)
  })
}

// Adds to the rows of the product that start at `band_top`. They have the same stride as `b`.
// Going down a column of tiles keeps that column of `b` in cache.
simd fn add_to_band(edit band: [F64], band_top: Extent, shape: Shape, a: Matrix, b: Matrix) {
  band_bottom = band_top + band.size / b.stride
  for left in 0..b.width by tile_width {
    (b_first, b_end) = b.shape.rows(left, left + tile_width, b.height)
    (first_row, end_row) = shape.rows(left, left + tile_width, band_bottom)
    for top in max(first_row, band_top)..end_row by tile_height {
      (a_first, a_end) = a.shape.columns(top, top + tile_height, a.width)
      first = max(a_first, b_first)
      end = min(a_end, b_end)
      if first >= end { continue }

      tile = tile_product(a, b, top, left, first, end)
      for i in 0..tile_height {
        (first_column, end_column) = shape.columns(top + i, top + i + 1, b.width)
        start = (top + i - band_top) * b.stride + left
        edit lanes = band[start..start + tile_width]
        for j in 0..tile_width {
          is_inside = (first_column <= left + j) & (left + j < end_column)
          lanes[j] += if is_inside { tile[i][j] } else { 0.0 }
        }
      }
    }
  }
}

type Tile = [[F64; tile_width]; tile_height]

// One tile of the product, from the terms that are numbered from `first` to just before `end`.
inline fn tile_product(
  a: Matrix,
  b: Matrix,
  top: Extent,
  left: Extent,
  first: Extent,
  end: Extent,
) -> Tile {
  row_0 = a.row(top)[first..end]
  row_1 = a.row(top + 1)[first..end]
  row_2 = a.row(top + 2)[first..end]
  row_3 = a.row(top + 3)[first..end]
  var tile = [[0.0; tile_width]; tile_height]
  for k in 0..end - first {
    start = (first + k) * b.stride + left
    lanes = b.cells[start..start + tile_width]
    factors = [row_0[k], row_1[k], row_2[k], row_3[k]]
    for i in 0..tile_height {
      for j in 0..tile_width { tile[i][j] = factors[i].mul_add(lanes[j], tile[i][j]) }
    }
  }

  tile
}
