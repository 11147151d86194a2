// The range of each value over some poses, which compares all of those poses at once.
import ./pose { Pose }

pub type Bounds { pub readonly low: List<i16>, pub readonly high: List<i16> }
  where low.size == high.size

// The poses all have to be the same size.
pub simd fn Bounds.of(poses: [Pose]) -> Bounds {
  require not poses.is_empty()

  var low = poses[0].values, high = poses[0].values
  for pose in poses { widen(edit low, edit high, pose.values) }
  Bounds { low, high }
}

// Widens each range to take in its value.
pub inline fn widen<T: Ordered + Plain>(edit low: [T], edit high: [T], values: [T]) {
  require low.size == values.size, high.size == values.size

  for i, value in values {
    low[i] = min(low[i], value)
    high[i] = max(high[i], value)
  }
}

// No pose within these bounds is nearer than this to one within `other`.
pub simd fn Bounds.least_distance(self, other: Bounds) -> Int {
  require @low.size == other.low.size

  var total = 0
  for i in 0..@low.size {
    gap = max(max(i32(@low[i]) - other.high[i], i32(other.low[i]) - @high[i]), 0)
    total += Int(gap) * gap
  }

  total
}

pub simd fn Bounds.including(self, other: Bounds) -> Bounds {
  var low = copy @low, high = copy @high
  widen(edit low, edit high, other.low)
  widen(edit low, edit high, other.high)
  Bounds { low, high }
}

pub fn Bounds.center(self) -> List<i16> {
  List.filled_by(@low.size, i => i16((Int(@low[i]) + @high[i]) >> 1))
}

pub fn Bounds.widest_range(self) -> Int {
  var widest = 0
  for i, low in @low { widest = max(widest, Int(@high[i]) - low) }
  widest
}

// How many values there are, not counting those at the end that never change.
pub fn Bounds.varying_size(self) -> Size {
  for i in reverse 0..@low.size {
    if @low[i] != @high[i] { return i + 1 }
  }

  0
}
