// Compares every pose of one list with every pose of another, in vector code.
//
// The distance between a and b is |a|² + |b|² - 2 a·b, so the work is a matrix product, which has
// no subtraction in its inner loop. The terms are added modulo 2^32. That's exact, because
// pose.energy_limit keeps the true distance below 2^32.
import ./matrix { Cell, Matrix }
import ./pose { Pose, squared_distance }
import ./products { distance_from_energies, energy_is_product, product, wraps_to }

pub const lanes = 16

// How many rows are summed at once. Fewer leave AVX-512 waiting, and these already fill AVX2's
// registers.
const height = 8

// Two neighboring 16-bit values from each of 16 poses. One instruction multiplies both halves of
// each lane, and adds the products.
pub type Pairs = [i32; lanes]

// Poses in panels of 16, one pose to a lane.
pub type Packed {
  pub readonly count: Size,
  pub readonly poses: ProofOnly<List<Pose>>,
  pairs_per_pose: Size,
  pairs: List<Pairs>,            // Each panel's are together.
  energies: List<[u32; lanes]>,  // One for each panel.
}
  claim @poses.size == @count and @energies.size == @count.ceil_div(lanes)
  claim every pose in @poses { pose.values.size <= 2 * @pairs_per_pose }
  claim every panel, energies in @energies {
    has_energies(energies, @poses, panel) and has_panel(@pairs, @pairs_per_pose, @poses, panel)
  }

// Each lane has the pair of values numbered `at` from its pose in the panel.
pub spec fn has_pairs(pairs: Pairs, poses: [Pose], panel: Int, at: Int) -> Bool {
  every k in 0..lanes {
    if poses.get(panel * lanes + k) is some(pose) {
      low(pairs[k]) == pose.value(2 * at) and high(pairs[k]) == pose.value(2 * at + 1)
    }
  }
}

spec fn has_panel(all: [Pairs], pairs_per_pose: Int, poses: [Pose], panel: Int) -> Bool {
  every at in 0..pairs_per_pose {
    all.get(panel * pairs_per_pose + at) is some(pairs) and has_pairs(pairs, poses, panel, at)
  }
}

spec fn has_energies(energies: [u32; lanes], poses: [Pose], panel: Int) -> Bool {
  every k in 0..lanes {
    if poses.get(panel * lanes + k) is some(pose) { energies[k] == pose.energy }
  }
}

// The poses all have to be the same size.
pub fn Packed.of(poses: [Pose]) -> Packed {
  claim result.poses == poses

  size = poses.first()?.values.size else 0
  if poses.any(pose => pose.values.size != size) { panic("the poses are all of one skeleton") }
  Packed.of_pairs(
    proof_only(poses),
    poses.size,
    size.ceil_div(2),
    (panel, at) => pairs_of(poses, panel, at),
  )
}

inline fn pairs_of(poses: [Pose], panel: Size, at: Size) -> Pairs {
  claim has_pairs(result, poses, panel, at)

  var pairs = [i32(0); lanes]
  for k in 0..lanes {
    invariant every j in 0..k {
      if poses.get(panel * lanes + j) is some(pose) {
        low(pairs[j]) == pose.value(2 * at) and high(pairs[j]) == pose.value(2 * at + 1)
      }
    }

    if poses.get(panel * lanes + k) is some(pose) {
      pairs[k] = pair_of(pose.values.get(2 * at) else 0, pose.values.get(2 * at + 1) else 0)
    }
  }

  pairs
}

// `pairs_at` is given a panel and the number of a pair of values. What it puts in the lanes past
// `count` means nothing, and nor do their distances.
pub inline fn Packed.of_pairs(
  poses: ProofOnly<List<Pose>>,
  count: Size,
  pairs_per_pose: Size,
  pairs_at: fn(Size, Size) -> Pairs,
) -> Packed {
  proved require poses.size == count, every pose in poses { pose.values.size <= 2 * pairs_per_pose }
  proved require every panel in 0..count.ceil_div(lanes) {
    every at in 0..pairs_per_pose {
      if pairs_at(panel, at) returns pairs { has_pairs(pairs, poses, panel, at) }
    }
  }

  claim result.poses == poses

  var pairs = List<Pairs>(), energies = List.filled(count.ceil_div(lanes), [u32(0); lanes])
  pairs.reserve(energies.size * pairs_per_pose)
  for panel in 0..energies.size {
    invariant pairs.size == panel * pairs_per_pose and energies.size == count.ceil_div(lanes)
    invariant every done in 0..panel {
      has_energies(energies[done], poses, done) and has_panel(pairs, pairs_per_pose, poses, done)
    }

    var energy = [u32(0); lanes]
    for at in 0..pairs_per_pose {
      invariant pairs.size == panel * pairs_per_pose + at
      invariant every done in 0..panel { has_panel(pairs, pairs_per_pose, poses, done) }
      invariant every done in 0..at {
        has_pairs(pairs[panel * pairs_per_pose + done], poses, panel, done)
      }

      invariant every k in 0..lanes {
        if poses.get(panel * lanes + k) is some(pose) {
          wraps_to(product(pose.values, pose.values, 2 * at), energy[k])
        }
      }

      next = pairs_at(panel, at)
      add_squares(edit energy, next)
      pairs.push(next)
    }

    prove every k in 0..lanes {
      if poses.get(panel * lanes + k) is some(pose) { energy[k] == pose.energy }
    } by {
      if poses.get(panel * lanes + k) is some(pose) { energy_is_product(pose, 2 * pairs_per_pose) }
    }

    energies[panel] = energy
  }

  Packed { count, poses, pairs_per_pose, pairs, energies }
}

inline fn add_squares(edit energies: [u32; lanes], pairs: Pairs) {
  claim every k in 0..lanes {
    wraps_to((old energies)[k] + exact_dot(pairs[k], pairs[k]), energies[k])
  }

  for k in 0..lanes {
    energies[k] = energies[k] +% u32.wrap(dot(pairs[k], pairs[k]))
  }
}

inline fn Packed.panel(self, index: Size) -> [Pairs] {
  @pairs[index * @pairs_per_pose..][..@pairs_per_pose]
}

// The distance between two of the packed poses, or none if either isn't there.
pub spec fn distance_at(rows: Packed, row: Int, columns: Packed, column: Int) -> Int? {
  squared_distance(try rows.poses.get(row), try columns.poses.get(column))
}

// Fills the 16 rows of the matrix that belong to one panel of `rows`.
pub simd fn fill_panel<T: Cell>(
  rows: Packed,
  panel: Size,
  columns: Packed,
  edit matrix: Matrix<T>,
) {
  update_panel(rows, panel, columns, edit matrix, (_, distance) => T.of_distance(distance))
}

// Makes a pair in those rows too far wherever these poses are more than `limit` apart.
pub simd fn rule_out<T: Cell>(
  rows: Packed,
  panel: Size,
  columns: Packed,
  limit: u32,
  edit matrix: Matrix<T>,
) {
  update_panel(rows, panel, columns, edit matrix, (cell, distance) => if distance > limit {
    T.too_far
  } else {
    cell
  })
}

inline fn update_panel<T: Cell>(
  rows: Packed,
  panel: Size,
  columns: Packed,
  edit matrix: Matrix<T>,
  update: fn(T, u32) -> T,
) {
  require rows.pairs_per_pose == columns.pairs_per_pose

  row_energies = rows.energies[panel]
  var starts = [u32(0); lanes]
  for row in 0..lanes { starts[row] = u32(matrix.index(panel * lanes + row, 0)) }
  for column_panel, column_energies in columns.energies {
    edit cells = matrix.cells[column_panel * lanes..]
    for first in 0..lanes by height {
      products = dot_products(rows.panel(panel), first, columns.panel(column_panel))
      for r in 0..height {
        (row_energy, start) = (row_energies[first + r], Int(starts[first + r]))
        edit out = cells[start..start + lanes]
        var distances = [u32(0); lanes]
        for k in 0..lanes {
          distances[k] = row_energy +% column_energies[k] -% 2 *% u32.wrap(products[r][k])
        }

        for k in 0..lanes { out[k] = update(out[k], distances[k]) }
      }
    }
  }
}

// The product of two panels' lanes, over their first `size` pairs.
spec fn lane_product(rows: [Pairs], row: Int, columns: [Pairs], column: Int, size: Int) -> Int {
  if not (0 < size <= min(rows.size, columns.size) and 0 <= row < lanes and 0 <= column < lanes) {
    return 0
  }

  lane_product(rows, row, columns, column, size - 1)
    + exact_dot(columns[size - 1][column], rows[size - 1][row])
}

// Multiplies `height` poses of one panel, from the lane `first` on, by each pose of another.
inline fn dot_products(rows: [Pairs], first: Size, columns: [Pairs]) -> [[i32; lanes]; height] {
  require rows.size == columns.size, first + height <= lanes
  claim every r in 0..height {
    every k in 0..lanes {
      wraps_to(lane_product(rows, first + r, columns, k, columns.size), result[r][k])
    }
  }

  var sums = [[i32(0); lanes]; height]
  for at in 0..columns.size {
    invariant every r in 0..height {
      every k in 0..lanes {
        wraps_to(lane_product(rows, first + r, columns, k, at), sums[r][k])
      }
    }

    column = columns[at]
    for r in 0..height {
      invariant every i in 0..height {
        every k in 0..lanes {
          wraps_to(
            lane_product(rows, first + i, columns, k, if i < r { at + 1 } else { at }),
            sums[i][k],
          )
        }
      }

      add_dots(edit sums[r], column, rows[at][first + r])
    }
  }

  sums
}

inline fn add_dots(edit sums: [i32; lanes], column: Pairs, row: i32) {
  claim every k in 0..lanes { wraps_to((old sums)[k] + exact_dot(column[k], row), sums[k]) }

  for k in 0..lanes { sums[k] = sums[k] +% dot(column[k], row) }
}

spec fn exact_dot(a: i32, b: i32) -> Int { Int(low(a)) * low(b) + Int(high(a)) * high(b) }

// The dot product of two pairs of 16-bit values.
inline fn dot(a: i32, b: i32) -> i32 {
  claim wraps_to(exact_dot(a, b), result)

  low(a) * low(b) +% high(a) * high(b)
}

// Each value is cut to 16 bits.
pub inline fn pair_of(first: i32, second: i32) -> i32 {
  claim low(result) == i16.wrap(first) and high(result) == i16.wrap(second)

  (second <<% 16) | (first & 0xffff)
}

pub inline fn low(pair: i32) -> i32 { i16.wrap(pair) }
pub inline fn high(pair: i32) -> i32 { pair >> 16 }
