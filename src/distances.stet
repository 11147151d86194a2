// Compares every pose of one list with every pose of another, in vector code.
//
// The distance between a and b is |a|² + |b|² - 2 a·b, so the work is a matrix product, which has
// no subtraction in its inner loop. The terms are added modulo 2^32. That's proved to be exact,
// because pose.energy_limit keeps the true distance below 2^32.
part proofs/distances

import ./matrix { Cell, Matrix, are_apart, changes_only, rows_are_apart, writes_keep_earlier_rows }
import ./pose { Pose }
import ./products { distance_at, distance_from_energies, energy_is_product, product, wraps_to }

pub const lanes = 16

// How many rows are summed at once. Fewer leave AVX-512 waiting, and these already fill AVX2's
// registers.
const height = 8

// Two neighboring 16-bit values from each of 16 poses. One instruction multiplies both halves of
// each lane, and adds the products.
pub type Pairs = [i32; lanes]

// Poses in panels of 16, one pose to a lane.
pub type Packed {
  pub readonly count: Size,
  pub readonly poses: ProofOnly<List<Pose>>,
  pairs_per_pose: Size,
  pairs: List<Pairs>,            // Each panel's are together.
  energies: List<[u32; lanes]>,  // One for each panel.
}
  claim @poses.size == @count and @energies.size == @count.ceil_div(lanes)
  claim every pose in @poses { pose.values.size <= 2 * @pairs_per_pose }
  claim every panel, energies in @energies {
    has_energies(energies, @poses, panel) and has_panel(@pairs, @pairs_per_pose, @poses, panel)
  }

// Each lane has the pair of values numbered `at` from its pose in the panel.
pub spec fn has_pairs(pairs: Pairs, poses: [Pose], panel: Int, at: Int) -> Bool {
  every k in 0..lanes {
    if poses.get(panel * lanes + k) is some(pose) { is_pair(pairs[k], pose, at) }
  }
}

pub spec fn is_pair(pair: i32, pose: Pose, at: Int) -> Bool {
  low(pair) == pose.value(2 * at) and high(pair) == pose.value(2 * at + 1)
}

spec fn has_panel(all: [Pairs], pairs_per_pose: Int, poses: [Pose], panel: Int) -> Bool {
  every at in 0..pairs_per_pose {
    all.get(panel * pairs_per_pose + at) is some(pairs) and has_pairs(pairs, poses, panel, at)
  }
}

spec fn has_energies(energies: [u32; lanes], poses: [Pose], panel: Int) -> Bool {
  every k in 0..lanes {
    if poses.get(panel * lanes + k) is some(pose) { energies[k] == pose.energy }
  }
}

// The poses all have to be the same size.
pub fn Packed.of(poses: [Pose]) -> Packed {
  claim result.poses == poses

  size = poses.first()?.values.size else 0
  if poses.any(pose => pose.values.size != size) { panic("the poses are all of one skeleton") }
  Packed.of_pairs(
    proof_only(poses),
    poses.size,
    size.ceil_div(2),
    (panel, at) => pairs_of(poses, panel, at),
  )
}

inline fn pairs_of(poses: [Pose], panel: Size, at: Size) -> Pairs {
  claim has_pairs(result, poses, panel, at)

  var pairs = [i32(0); lanes]
  for k in 0..lanes {
    if poses.get(panel * lanes + k) is some(pose) {
      pairs[k] = pair_of(pose.values.get(2 * at) else 0, pose.values.get(2 * at + 1) else 0)
    }
  }

  pairs
}

// `pairs_at` is given a panel and the number of a pair of values. What it puts in the lanes past
// `count` means nothing, and nor do their distances.
pub inline fn Packed.of_pairs(
  poses: ProofOnly<List<Pose>>,
  count: Size,
  pairs_per_pose: Size,
  pairs_at: fn(Size, Size) -> Pairs,
) -> Packed {
  proved require poses.size == count, every pose in poses { pose.values.size <= 2 * pairs_per_pose }
  proved require every panel in 0..count.ceil_div(lanes) {
    every at in 0..pairs_per_pose {
      if pairs_at(panel, at) returns pairs { has_pairs(pairs, poses, panel, at) }
    }
  }

  claim result.poses == poses

  var pairs = List<Pairs>(), energies = List.filled(count.ceil_div(lanes), [u32(0); lanes])
  pairs.reserve(energies.size * pairs_per_pose)
  for panel in 0..energies.size {
    invariant pairs.size == panel * pairs_per_pose and energies.size == count.ceil_div(lanes)
    invariant every done in 0..panel {
      has_energies(energies[done], poses, done) and has_panel(pairs, pairs_per_pose, poses, done)
    }

    var energy = [u32(0); lanes]
    for at in 0..pairs_per_pose {
      invariant every done in 0..panel { has_panel(pairs, pairs_per_pose, poses, done) }
      invariant every done in 0..at {
        has_pairs(pairs[panel * pairs_per_pose + done], poses, panel, done)
      }

      invariant every k in 0..lanes {
        if poses.get(panel * lanes + k) is some(pose) {
          wraps_to(product(pose.values, pose.values, 2 * at), energy[k])
        }
      }

      next = pairs_at(panel, at)
      add_squares(edit energy, next)
      pairs.push(next)
    }

    prove every k in 0..lanes {
      if poses.get(panel * lanes + k) is some(pose) { energy[k] == pose.energy }
    } by {
      if poses.get(panel * lanes + k) is some(pose) { energy_is_product(pose, 2 * pairs_per_pose) }
    }

    energies[panel] = energy
  }

  Packed { count, poses, pairs_per_pose, pairs, energies }
}

inline fn add_squares(edit energies: [u32; lanes], pairs: Pairs) {
  claim every k in 0..lanes {
    wraps_to((old energies)[k] + exact_dot(pairs[k], pairs[k]), energies[k])
  }

  for k in 0..lanes {
    energies[k] = energies[k] +% u32.wrap(dot(pairs[k], pairs[k]))
  }
}

inline fn Packed.panel(self, index: Size) -> [Pairs] {
  @pairs[index * @pairs_per_pose..][..@pairs_per_pose]
}

// Fills the 16 rows of the matrix that belong to one panel of `rows`.
pub simd fn fill_panel<T: Cell>(
  rows: Packed,
  panel: Size,
  columns: Packed,
  edit matrix: Matrix<T>,
) {
  // Each cell has the plain distance, or `too_far` if that doesn't fit.
  claim every row in panel * lanes..(panel + 1) * lanes {
    every column in 0..columns.count {
      if distance_at(rows.poses, row, columns.poses, column) is some(distance) {
        matrix.cell(row, column) == T.of_distance(distance)
      }
    }
  }

  claim matrix.keeps_earlier_rows(old matrix, panel * lanes, (panel + 1) * lanes)

  update_panel(rows, panel, columns, edit matrix, (_, distance) => T.of_distance(distance))
}

// Makes a pair in those rows too far wherever these poses are more than `limit` apart.
pub simd fn rule_out<T: Cell>(
  rows: Packed,
  panel: Size,
  columns: Packed,
  limit: u32,
  edit matrix: Matrix<T>,
) {
  claim every row in panel * lanes..(panel + 1) * lanes {
    every column in 0..columns.count {
      if distance_at(rows.poses, row, columns.poses, column) is some(distance) {
        matrix.cell(row, column)
          == if distance > limit { some(T.too_far) } else { (old matrix).cell(row, column) }
      }
    }
  }

  claim matrix.keeps_earlier_rows(old matrix, panel * lanes, (panel + 1) * lanes)

  update_panel(rows, panel, columns, edit matrix, (cell, distance) => if distance > limit {
    T.too_far
  } else {
    cell
  })
}

inline fn update_panel<T: Cell>(
  rows: Packed,
  panel: Size,
  columns: Packed,
  edit matrix: Matrix<T>,
  update: fn(T, u32) -> T,
) {
  require rows.pairs_per_pose == columns.pairs_per_pose, matrix.has_room(lanes, columns.count)
  spec top = panel * lanes
  claim every row in top..top + lanes {
    every column in 0..columns.count {
      if distance_at(rows.poses, row, columns.poses, column) is some(distance) {
        (old matrix).cell(row, column) is some(cell)
          and matrix.cell(row, column) == update(cell, distance)
      }
    }
  }

  claim matrix.keeps_earlier_rows(old matrix, top, top + lanes)

  var starts = [u32(0); lanes]
  for row in 0..lanes { starts[row] = u32(matrix.index(panel * lanes + row, 0)) }
  proof rows_are_apart(matrix, top, starts, columns.count)
  for column_panel in 0..columns.energies.size {
    invariant every r in 0..lanes {
      every column in column_panel * lanes..columns.count {
        matrix.cells.get(starts[r] + column) == (old matrix).cells.get(starts[r] + column)
      }
    }

    invariant every r in 0..lanes {
      every column in 0..column_panel * lanes {
        if distance_at(rows.poses, top + r, columns.poses, column) is some(distance) {
          (old matrix).cells.get(starts[r] + column) is some(cell)
            and matrix.cells.get(starts[r] + column) == update(cell, distance)
        }
      }
    }

    spec before = matrix
    update_square(
      rows,
      panel,
      columns,
      column_panel,
      starts,
      edit matrix.cells[column_panel * lanes..],
      update,
    )
    proof writes_keep_earlier_rows(
      old matrix,
      before,
      matrix,
      top,
      starts,
      column_panel * lanes,
      lanes,
    )
  }
}

// Updates the cells of one panel with another. Their rows begin at `starts`.
inline fn update_square<T: Cell>(
  rows: Packed,
  panel: Size,
  columns: Packed,
  column_panel: Size,
  starts: [u32; lanes],
  edit cells: [T],
  update: fn(T, u32) -> T,
) {
  require rows.pairs_per_pose == columns.pairs_per_pose
  proved require are_apart(starts, lanes)
  spec top = panel * lanes
  spec left = column_panel * lanes
  claim every r in 0..lanes {
    every k in 0..lanes {
      if distance_at(rows.poses, top + r, columns.poses, left + k) is some(distance) {
        (old cells).get(starts[r] + k) is some(cell)
          and cells.get(starts[r] + k) == update(cell, distance)
      }
    }
  }

  claim changes_only(old cells, cells, starts, lanes)

  (row_energies, column_energies) = (rows.energies[panel], columns.energies[column_panel])
  for half in 0..lanes / height {
    first = half * height
    products = dot_products(rows.panel(panel), first, columns.panel(column_panel))
    for r in 0..height {
      invariant changes_only(old cells, cells, starts[..first + r], lanes)
      invariant every i in 0..first + r {
        every k in 0..lanes {
          if distance_at(rows.poses, top + i, columns.poses, left + k) is some(distance) {
            (old cells).get(starts[i] + k) is some(cell)
              and cells.get(starts[i] + k) == update(cell, distance)
          }
        }
      }

      (row_energy, start) = (row_energies[first + r], Int(starts[first + r]))
      distances = distances_from(row_energy, column_energies, products[r])
      prove every k in 0..lanes {
        if distance_at(rows.poses, top + first + r, columns.poses, left + k) is some(distance) {
          distances[k] == distance
        }
      } by {
        lanes_give_distance(rows, panel, first + r, columns, column_panel, k)
      }

      update_row(edit cells[start..start + lanes], distances, update)
    }
  }
}

inline fn distances_from(
  energy: u32,
  energies: [u32; lanes],
  products: [i32; lanes],
) -> [u32; lanes] {
  claim every k in 0..lanes {
    wraps_to(Int(energy) + energies[k] - 2 * products[k], result[k])
  }

  var distances = [u32(0); lanes]
  for k in 0..lanes {
    distances[k] = energy +% energies[k] -% 2 *% u32.wrap(products[k])
  }

  distances
}

inline fn update_row<T: Cell>(edit cells: [T], distances: [u32; lanes], update: fn(T, u32) -> T) {
  require cells.size == lanes
  claim every k in 0..lanes { cells[k] == update((old cells)[k], distances[k]) }

  for k in 0..lanes { cells[k] = update(cells[k], distances[k]) }
}

// Multiplies `height` poses of one panel, from the lane `first` on, by each pose of another.
inline fn dot_products(rows: [Pairs], first: Size, columns: [Pairs]) -> [[i32; lanes]; height] {
  require rows.size == columns.size, first + height <= lanes
  claim every r in 0..height {
    every k in 0..lanes {
      wraps_to(lane_product(rows, first + r, columns, k, columns.size), result[r][k])
    }
  }

  var sums = [[i32(0); lanes]; height]
  for at in 0..columns.size {
    column = columns[at]
    for r in 0..height {
      invariant every i in 0..height {
        every k in 0..lanes {
          wraps_to(
            lane_product(rows, first + i, columns, k, if i < r { at + 1 } else { at }),
            sums[i][k],
          )
        }
      }

      add_dots(edit sums[r], column, rows[at][first + r])
    }
  }

  sums
}

inline fn add_dots(edit sums: [i32; lanes], column: Pairs, row: i32) {
  claim every k in 0..lanes { wraps_to((old sums)[k] + exact_dot(column[k], row), sums[k]) }

  for k in 0..lanes { sums[k] = sums[k] +% dot(column[k], row) }
}

spec fn exact_dot(a: i32, b: i32) -> Int { Int(low(a)) * low(b) + Int(high(a)) * high(b) }

// The dot product of two pairs of 16-bit values.
inline fn dot(a: i32, b: i32) -> i32 {
  claim wraps_to(exact_dot(a, b), result)

  low(a) * low(b) +% high(a) * high(b)
}

// Each value is cut to 16 bits.
pub inline fn pair_of(first: i32, second: i32) -> i32 {
  claim low(result) == i16.wrap(first) and high(result) == i16.wrap(second)

  (second <<% 16) | (first & 0xffff)
}

inline fn low(pair: i32) -> i32 { i16.wrap(pair) }
inline fn high(pair: i32) -> i32 { pair >> 16 }
