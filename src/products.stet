// The algebra that the vector code rests on. Only claims and proofs use it.
import ./pose { Pose, energy_limit, square, squared_distance }

// The plain distance between a row's pose and a column's, or none if either isn't there.
pub spec fn distance_at(rows: [Pose], row: Int, columns: [Pose], column: Int) -> u32? {
  (a, b) = (try rows.get(row), try columns.get(column))
  distance_from_energies(a, b, max(a.values.size, b.values.size))
  u32(squared_distance(a, b))
}

// The distance of a blend that starts at a row and a column, which is that of its farthest pair.
pub spec fn blend_distance(
  rows: [Pose],
  row: Int,
  columns: [Pose],
  column: Int,
  frames: Int,
) -> Int {
  claim result >= 0

  if frames <= 0 { return 0 }
  last = distance_at(rows, row + frames - 1, columns, column + frames - 1) else 0
  max(blend_distance(rows, row, columns, column, frames - 1), Int(last))
}

// A list is taken to have zeros after its last value.
pub spec fn item(values: [Int], at: Int) -> Int { values.get(at) else 0 }

pub spec fn difference(a: [Int], b: [Int]) -> [Int] {
  claim result.size == a.size
  claim every at in 0..a.size { result[at] == a[at] - item(b, at) }

  range_list(0, a.size).map(at => item(a, at) - item(b, at))
}

// The dot product of the first `size` values of two lists.
pub spec fn product(a: [Int], b: [Int], size: Int) -> Int {
  if size <= 0 {
    0
  } else {
    product(a, b, size - 1) + item(a, size - 1) * item(b, size - 1)
  }
}

pub spec fn total(values: [Int], size: Int) -> Int {
  if size <= 0 { 0 } else { total(values, size - 1) + item(values, size - 1) }
}

// None of the values is more than `most` from zero.
pub spec fn is_within(values: [Int], most: Int) -> Bool {
  0 <= most and every value in values { -most <= value <= most }
}

// Whether a 32-bit sum that may have wrapped stands for `exact`.
pub spec fn wraps_to(exact: Int, sum: Int) -> Bool { (exact - sum) % (1 << 32) == 0 }

// Adding zeros to the lists doesn't change their product.
pub proof fn zeros_add_nothing(a: [Int], b: [Int], size: Int, padded: Int) {
  require 0 <= size <= padded, every at in size..padded { item(a, at) == 0 or item(b, at) == 0 }
  claim product(a, b, padded) == product(a, b, size)

  if size < padded { zeros_add_nothing(a, b, size, padded - 1) }
}

pub proof fn zeros_add_nothing_to_total(values: [Int], size: Int, padded: Int) {
  require 0 <= size <= padded, every at in size..padded { item(values, at) == 0 }
  claim total(values, padded) == total(values, size)

  if size < padded { zeros_add_nothing_to_total(values, size, padded - 1) }
}

pub proof fn product_is_within(a: [Int], most_a: Int, b: [Int], most_b: Int, size: Int) {
  require is_within(a, most_a), is_within(b, most_b), 0 <= size
  claim -most_a * most_b * size <= product(a, b, size) <= most_a * most_b * size

  if size > 0 { product_is_within(a, most_a, b, most_b, size - 1) }
}

pub proof fn energy_is_product(pose: Pose, size: Int) {
  require pose.values.size <= size
  claim pose.energy == product(pose.values, pose.values, size)
}

// The distance between two poses is |a|² + |b|² - 2 a·b, and fits in 32 bits.
pub proof fn distance_from_energies(a: Pose, b: Pose, size: Int) {
  require a.values.size <= size, b.values.size <= size
  claim squared_distance(a, b) == Int(a.energy) + b.energy - 2 * product(a.values, b.values, size)
  claim 0 <= squared_distance(a, b) < u32.max_value()

  longer = max(a.values.size, b.values.size)
  squares_expand(a, b, longer)
  energy_is_product(a, longer)
  energy_is_product(b, longer)
}

proof fn squares_expand(a: Pose, b: Pose, size: Int) {
  spec total = range_list(0, size).sum(at => square(a.value(at) - b.value(at)))
  spec energies = product(a.values, a.values, size) + product(b.values, b.values, size)
  claim total == energies - 2 * product(a.values, b.values, size)
  claim 0 <= total <= 2 * energies

  if size > 0 { squares_expand(a, b, size - 1) }
}

// This is the Cauchy-Schwarz inequality.
pub proof fn product_is_limited(a: [Int], b: [Int], size: Int) {
  require product(a, a, size) > 0
  claim square(product(a, b, size)) <= product(a, a, size) * product(b, b, size)

  (aa, ab, bb) = (product(a, a, size), product(a, b, size), product(b, b, size))
  mixture_has_energy(a, ab, b, aa, size)
}

// |x a - y b|² isn't negative.
proof fn mixture_has_energy(a: [Int], x: Int, b: [Int], y: Int, size: Int) {
  claim x * x * product(a, a, size) - 2 * x * y * product(a, b, size) + y * y * product(b, b, size)
    >= 0

  if size > 0 {
    mixture_has_energy(a, x, b, y, size - 1)
    squares_are_positive(x * item(a, size - 1) - y * item(b, size - 1))
  }
}

proof fn squares_are_positive(n: Int) { claim n * n >= 0 }
