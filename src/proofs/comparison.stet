// Why sums of weighted bytes give the distance between two poses.
part of comparison

import ../offsets { max_offset }
import ../products {
  difference, item, product_is_within, zeros_add_nothing, zeros_add_nothing_to_total,
}

// s, which is the rows' center less the columns'.
spec fn shift_of(rows: Rows, columns: Offsets) -> [Int] {
  difference(rows.offsets.center, columns.center)
}

spec fn row_term(s: [Int], a: [Int]) -> Int {
  product(s, s, s.size) + product(a, a, s.size) + 2 * product(s, a, s.size)
}

spec fn column_term(s: [Int], b: [Int]) -> Int {
  product(b, b, s.size) - 2 * product(s, b, s.size) - bias * total(b, s.size)
}

spec fn are_shifts(shifts: [i32], poses: Offsets, s: [Int]) -> Bool {
  poses.count <= shifts.size
    and every i in 0..poses.count { shifts[i] == product(s, poses.at(i), s.size) }
}

// A weight is `base` plus `factor` times a value.
spec fn weight(base: Int, factor: Int, values: [Int], at: Int) -> Int {
  base + factor * item(values, at)
}

// They're the weights of the four values from `4 * at` on.
spec fn are_weights(weights: [u8; 4], base: Int, factor: Int, values: [Int], at: Int) -> Bool {
  weights[0] == weight(base, factor, values, 4 * at)
    and weights[1] == weight(base, factor, values, 4 * at + 1)
    and weights[2] == weight(base, factor, values, 4 * at + 2)
    and weights[3] == weight(base, factor, values, 4 * at + 3)
}

spec fn has_row(tiles: [Weights], tile_size: Int, row: Int, offsets: [Int]) -> Bool {
  0 <= row and every at in 0..tile_size {
    tiles.get(row / tile_rows * tile_size + at) is some(weights)
      and are_weights(weights[row % tile_rows], bias, -2, offsets, at)
  }
}

spec fn quad_product(weights: [u8; 4], quads: Quads, lane: Int) -> Int {
  require 0 <= lane < lanes

  Int(quads[4 * lane]) * weights[0]
    + Int(quads[4 * lane + 1]) * weights[1]
    + Int(quads[4 * lane + 2]) * weights[2]
    + Int(quads[4 * lane + 3]) * weights[3]
}

// The product of some offsets with the weights of some values, over their first `quads` fours.
spec fn weighed(offsets: [Int], base: Int, factor: Int, values: [Int], quads: Int) -> Int {
  if quads <= 0 { return 0 }
  at = 4 * (quads - 1)
  weighed(offsets, base, factor, values, quads - 1)
    + item(offsets, at) * weight(base, factor, values, at)
    + item(offsets, at + 1) * weight(base, factor, values, at + 1)
    + item(offsets, at + 2) * weight(base, factor, values, at + 2)
    + item(offsets, at + 3) * weight(base, factor, values, at + 3)
}

// Each lane has that product for its pose, of those from `first` on.
spec fn are_sums(
  sums: Lanes,
  poses: Offsets,
  first: Int,
  base: Int,
  factor: Int,
  values: [Int],
  quads: Int,
) -> Bool {
  every k in 0..lanes {
    if first + k < poses.count {
      wraps_to(weighed(poses.at(first + k), base, factor, values, quads), sums[k])
    }
  }
}

proof fn weights_expand(offsets: [Int], base: Int, factor: Int, values: [Int], quads: Int) {
  claim weighed(offsets, base, factor, values, quads)
    == base * total(offsets, 4 * quads) + factor * product(values, offsets, 4 * quads)

  if quads > 0 {
    weights_expand(offsets, base, factor, values, quads - 1)
    unfold total(offsets, 4 * quads) 4
    unfold product(values, offsets, 4 * quads) 4
  }
}

// The quads that are left out of a pose would add nothing.
proof fn kept_quads_are_enough(poses: Offsets, i: Int, base: Int, factor: Int, values: [Int]) {
  require 0 <= i < poses.count

  spec offsets = poses.at(i)
  claim weighed(offsets, base, factor, values, poses.quads_per_pose)
    == base * total(offsets, poses.center.size)
      + factor * product(values, offsets, poses.center.size)

  weights_expand(offsets, base, factor, values, poses.quads_per_pose)
  (kept, size) = (4 * poses.quads_per_pose, poses.center.size)
  zeros_add_nothing(values, offsets, min(kept, size), max(kept, size))
  zeros_add_nothing_to_total(offsets, min(kept, size), max(kept, size))
}

// A pose's product with the shift, and the sum of its offsets, are too small to have wrapped.
proof fn sums_are_exact(poses: Offsets, i: Int, s: [Int]) {
  require 0 <= i < poses.count, s.size == poses.center.size, is_within(s, bias)

  spec a = poses.at(i)
  claim weighed(a, 1, 0, s, poses.quads_per_pose) == total(a, s.size)
  claim weighed(a, bias, 1, s, poses.quads_per_pose)
    == bias * total(a, s.size) + product(s, a, s.size)
  claim i32.min_value() <= product(s, a, s.size) <= i32.max_value()

  kept_quads_are_enough(poses, i, 1, 0, s)
  kept_quads_are_enough(poses, i, bias, 1, s)
  product_is_within(s, bias, a, max_offset, s.size)
}
