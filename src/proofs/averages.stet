// Why a blend's distance is at least what its pairs' average along s says.
part of comparison

import ../products { product_is_limited }

spec fn sum_from(values: [i32], first: Int, count: Int) -> Int {
  if 0 <= first <= first + count <= values.size {
    values[first..first + count].sum(value => Int(value))
  } else {
    0
  }
}

// s·(s + a - b), which is how far apart a pair is along s, times |s|.
spec fn Comparison.along(self, row: Int, column: Int) -> Int {
  Int(@shift_energy) + (@row_shifts.get(row) else 0) - (@column_shifts.get(column) else 0)
}

// The greatest of those over a blend's pairs, or else 0.
spec fn Comparison.most_along(self, row: Int, column: Int, frames: Int) -> Int {
  if frames <= 0 { return 0 }
  max(@most_along(row, column, frames - 1), @along(row + frames - 1, column + frames - 1))
}

proof fn differences_expand(
  first: Pose,
  second: Pose,
  d: [Int],
  s: [Int],
  a: [Int],
  b: [Int],
  size: Int,
) {
  require every at in 0..size {
    item(d, at) == first.value(at) - second.value(at)
      and item(d, at) == item(s, at) + item(a, at) - item(b, at)
  }

  claim product(s, d, size) == product(s, s, size) + product(s, a, size) - product(s, b, size)
  claim product(d, d, size)
    == range_list(0, size).sum(at => square(first.value(at) - second.value(at)))

  if size > 0 { differences_expand(first, second, d, s, a, b, size - 1) }
}

// A pair is at least as far apart as it is along s.
proof fn along_is_least(poses: Comparison, row: Int, column: Int) {
  require 0 <= row < poses.rows.offsets.count,
    0 <= column < poses.columns.count,
    poses.shift_energy > 0
  claim poses.distance(row, column) is some(distance)
    and square(poses.along(row, column)) <= Int(poses.shift_energy) * distance

  (first, second) = (poses.rows.offsets.poses[row], poses.columns.poses[column])
  (s, d) = (shift_of(poses.rows, poses.columns), difference(first.values, second.values))
  differences_expand(
    first,
    second,
    d,
    s,
    poses.rows.offsets.at(row),
    poses.columns.at(column),
    s.size,
  )
  product_is_limited(s, d, s.size)
}

proof fn most_along_is_least(poses: Comparison, row: Int, column: Int, frames: Int) {
  require 0 <= row <= row + frames <= poses.rows.offsets.count,
    0 <= column <= poses.columns.count - frames
  require poses.shift_energy > 0

  spec most = poses.most_along(row, column, frames)
  claim 0 <= most
  claim square(most)
    <= poses.shift_energy
      * blend_distance(poses.rows.offsets.poses, row, poses.columns.poses, column, frames)
  claim frames * poses.shift_energy
      + sum_from(poses.row_shifts, row, frames)
      - sum_from(poses.column_shifts, column, frames)
    <= frames * most

  if frames > 0 {
    most_along_is_least(poses, row, column, frames - 1)
    along_is_least(poses, row + frames - 1, column + frames - 1)
  }
}

proof fn gap_is_least(poses: Comparison, row: Int, column: Int, frames: Int, gap: Int) {
  require 0 <= row < row + frames <= poses.rows.offsets.count,
    0 <= column <= poses.columns.count - frames
  require poses.shift_energy > 0
  require 0
    < gap
    <= frames * poses.shift_energy
      + sum_from(poses.row_shifts, row, frames)
      - sum_from(poses.column_shifts, column, frames)

  spec distance = blend_distance(poses.rows.offsets.poses, row, poses.columns.poses, column, frames)
  claim gap * gap / (frames * frames * poses.shift_energy) <= distance

  most_along_is_least(poses, row, column, frames)
  most = poses.most_along(row, column, frames)
  product_grows(gap, gap, frames * most, frames * most)
  mul_monotonic(most * most, poses.shift_energy * distance, frames * frames)
}
