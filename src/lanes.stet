// Eight floats side by side, which is one vector with AVX-512 and two with AVX2.

pub const lane_count = 8

pub type Lanes = [F64; lane_count]

pub const zeros: Lanes = [0.0; lane_count]

pub spec fn column(rows: [Lanes], lane: Int) -> [F64] {
  claim result.size == rows.size

  rows.map(row => row[lane.clamp(0, lane_count - 1)])
}

pub inline fn splat(x: F64) -> Lanes { [x; lane_count] }

pub inline fn add(a: Lanes, b: Lanes) -> Lanes {
  var sum = zeros
  for lane in 0..lane_count { sum[lane] = a[lane] + b[lane] }
  sum
}

pub inline fn mul(a: Lanes, b: Lanes) -> Lanes {
  var product = zeros
  for lane in 0..lane_count { product[lane] = a[lane] * b[lane] }
  product
}

pub inline fn mul_add(a: Lanes, b: Lanes, c: Lanes) -> Lanes {
  var sum = zeros
  for lane in 0..lane_count { sum[lane] = a[lane].mul_add(b[lane], c[lane]) }
  sum
}

pub inline fn lower(a: Lanes, b: Lanes) -> Lanes {
  var least = zeros
  for lane in 0..lane_count {
    least[lane] = if a[lane] < b[lane] { a[lane] } else { b[lane] }
  }

  least
}

pub inline fn largest(a: Lanes) -> F64 {
  var most = a[0]
  for x in a {
    most = if x > most { x } else { most }
  }

  most
}
