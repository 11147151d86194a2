// A pose is a frame as whole numbers that don't depend on where the coach stands or faces.

// The sum of the squares of a pose's values is below this. So each value fits in 16 bits, and the
// distance between any two poses fits in 32, which is what the vector code computes in.
pub const energy_limit = 1 << 30

pub type Pose { pub readonly values: List<i16>, pub readonly energy: u32 }
  claim @energy == sum_of_squares(@values) and @energy < energy_limit

spec fn sum_of_squares(values: [i16]) -> Int { values.sum(value => Int(value) * Int(value)) }

// Returns none if the values are too large to compare exactly.
pub simd fn Pose.of(values: [Int]) -> Pose? {
  claim if result is some(pose) { pose.values == values }

  var narrow = List.filled(values.size, i16(0)), misfits = 0
  for i, value in values {
    narrow[i] = i16.wrap(value)
    misfits |= value ^ i16.wrap(value)
  }

  if misfits != 0 { return none }
  var energy = 0
  for value in narrow { energy += i32(value) * value }
  if energy >= energy_limit { return none }
  Pose { values: narrow, energy: u32(energy) }
}

pub spec fn square(n: Int) -> Int { n * n }

// A pose is taken to have zeros after its last value.
pub spec fn Pose.value(self, at: Int) -> Int { @values.get(at) else 0 }

// The distance between two poses: the sum of their squared differences.
pub spec fn squared_distance(a: Pose, b: Pose) -> Int {
  range_list(0, max(a.values.size, b.values.size)).sum(at => square(a.value(at) - b.value(at)))
}

// The plain version of that.
pub fn distance(a: Pose, b: Pose) -> Int {
  require a.values.size == b.values.size
  claim result == squared_distance(a, b)
  claim 0 <= result < u32.max_value()

  var total = 0
  for i in 0..a.values.size {
    invariant total == range_list(0, i).sum(at => square(a.value(at) - b.value(at)))
    invariant 0 <= total <= 2 * (sum_of_squares(a.values[..i]) + sum_of_squares(b.values[..i]))

    difference = Int(a.values[i]) - Int(b.values[i])
    total += difference * difference
  }

  total
}
