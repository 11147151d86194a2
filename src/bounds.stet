// The range of each value over some poses, which compares all of those poses at once.
import ./pose { Pose, square, squared_distance }

pub type Bounds { pub readonly low: List<i16>, pub readonly high: List<i16> }
  where low.size == high.size

pub spec fn Bounds.contains(self, pose: Pose) -> Bool {
  pose.values.size == @low.size and every i, value in pose.values { @low[i] <= value <= @high[i] }
}

// The poses all have to be the same size.
pub simd fn Bounds.of(poses: [Pose]) -> Bounds {
  require not poses.is_empty()
  claim every pose in poses { result.contains(pose) }

  var low = poses[0].values, high = poses[0].values
  for pose in poses { widen(edit low, edit high, pose.values) }

  Bounds { low, high }
}

// Widens each range to take in its value.
pub inline fn widen<T: Ordered + Plain>(edit low: [T], edit high: [T], values: [T]) {
  require low.size == values.size, high.size == values.size
  claim every i, value in values {
    identical(low[i], min((old low)[i], value)) and identical(high[i], max((old high)[i], value))
  }

  for i, value in values {
    low[i] = min(low[i], value)
    high[i] = max(high[i], value)
  }
}

// No pose within these bounds is nearer than this to one within `other`.
pub simd fn Bounds.least_distance(self, other: Bounds) -> Int {
  require @low.size == other.low.size
  claim every a: Pose {
    every b: Pose {
      if @contains(a) and other.contains(b) { result <= squared_distance(a, b) }
    }
  } by {
    gaps_are_least(self, other, a, b, @low.size)
  }

  var total = 0
  for i in 0..@low.size {
    invariant total == range_list(0, i).sum(at => square(@gap(other, at)))

    gap = max(max(i32(@low[i]) - other.high[i], i32(other.low[i]) - @high[i]), 0)
    total += Int(gap) * gap
  }

  total
}

// How far it is from one range of a value to the other.
spec fn Bounds.gap(self, other: Bounds, at: Int) -> Int {
  if not (0 <= at < min(@low.size, other.low.size)) { return 0 }
  max(max(Int(@low[at]) - other.high[at], Int(other.low[at]) - @high[at]), 0)
}

proof fn gaps_are_least(first: Bounds, second: Bounds, a: Pose, b: Pose, size: Int) {
  claim if first.contains(a) and second.contains(b) {
    range_list(0, size).sum(at => square(first.gap(second, at)))
      <= range_list(0, size).sum(at => square(a.value(at) - b.value(at)))
  }

  if size > 0 and first.contains(a) and second.contains(b) {
    gaps_are_least(first, second, a, b, size - 1)
    (gap, difference) = (first.gap(second, size - 1), (a.value(size - 1) - b.value(size - 1)).abs())
    product_grows(gap, gap, difference, difference)
  }
}

pub simd fn Bounds.including(self, other: Bounds) -> Bounds {
  claim every pose: Pose {
    if @contains(pose) or other.contains(pose) { result.contains(pose) }
  }

  var low = copy @low, high = copy @high
  widen(edit low, edit high, other.low)
  widen(edit low, edit high, other.high)
  Bounds { low, high }
}

pub fn Bounds.center(self) -> List<i16> {
  claim result.size == @low.size
  claim every i, value in result {
    if @low[i] == @high[i] { value == @low[i] }
  }

  List.filled_by(@low.size, i => i16((Int(@low[i]) + @high[i]) >> 1))
}

pub fn Bounds.widest_range(self) -> Int {
  var widest = 0
  for i, low in @low { widest = max(widest, Int(@high[i]) - low) }
  widest
}

// How many values there are, not counting those at the end that never change.
pub fn Bounds.varying_size(self) -> Size {
  claim result <= @low.size and every i in result..@low.size { @low[i] == @high[i] }

  for i in reverse 0..@low.size {
    if @low[i] != @high[i] { return i + 1 }
  }

  0
}
