// Compares every pose of one list with every pose of another, in vector code.
//
// The distance between a and b is |a|² + |b|² - 2 a·b, so the work is a matrix product, which has
// no subtraction in its inner loop. The terms are added modulo 2^32. That's exact, because
// pose.energy_limit keeps the true distance below 2^32.
import ./matrix { Cell, Matrix }
import ./pose { Pose }

pub const lanes = 16

// How many rows are summed at once. Fewer leave AVX-512 waiting, and these already fill AVX2's
// registers.
const height = 8

// Two neighboring 16-bit values from each of 16 poses. One instruction multiplies both halves of
// each lane, and adds the products.
pub type Pairs = [i32; lanes]

// Poses in panels of 16, one pose to a lane.
pub type Packed {
  pub readonly count: Size,
  pairs_per_pose: Size,
  pairs: List<Pairs>,            // Each panel's are together.
  energies: List<[u32; lanes]>,  // One for each panel.
}

// The poses all have to be the same size.
pub fn Packed.of(poses: [Pose]) -> Packed {
  size = poses.first()?.values.size else 0
  pairs_per_pose = size.ceil_div(2)
  panels = poses.size.ceil_div(lanes)
  var pairs = List.filled(panels * pairs_per_pose, [i32(0); lanes])
  var energies = List.filled(panels, [u32(0); lanes])
  for i, pose in poses {
    if pose.values.size != size { panic("the poses are all of one skeleton") }
    (panel, lane) = (i / lanes, i % lanes)
    energies[panel][lane] = pose.energy
    for at, value in pose.values {
      pairs[panel * pairs_per_pose + at / 2][lane] |= i32.wrap(
        Int(u16.wrap(value)) << (at % 2 * 16)
      )
    }
  }

  Packed { count: poses.size, pairs_per_pose, pairs, energies }
}

// `pairs_at` is given a panel and the number of a pair of values. Each lane has to make up a pose,
// apart from those past `count`, whose distances mean nothing.
pub inline fn Packed.of_pairs(
  count: Size,
  pairs_per_pose: Size,
  pairs_at: fn(Size, Size) -> Pairs,
) -> Packed {
  var pairs = List<Pairs>(), energies = List.filled(count.ceil_div(lanes), [u32(0); lanes])
  pairs.reserve(energies.size * pairs_per_pose)
  for panel, edit energy in energies {
    for at in 0..pairs_per_pose {
      next = pairs_at(panel, at)
      for k in 0..lanes { energy[k] = energy[k] +% u32.wrap(dot(next[k], next[k])) }
      pairs.push(next)
    }
  }

  Packed { count, pairs_per_pose, pairs, energies }
}

inline fn Packed.panel(self, index: Size) -> [Pairs] {
  @pairs[index * @pairs_per_pose..][..@pairs_per_pose]
}

// Fills the 16 rows of the matrix that belong to one panel of `rows`.
pub simd fn fill_panel<T: Cell>(
  rows: Packed,
  panel: Size,
  columns: Packed,
  edit matrix: Matrix<T>,
) {
  update_panel(rows, panel, columns, edit matrix, (_, distance) => T.of_distance(distance))
}

// Makes a pair in those rows too far wherever these poses are more than `limit` apart.
pub simd fn rule_out<T: Cell>(
  rows: Packed,
  panel: Size,
  columns: Packed,
  limit: u32,
  edit matrix: Matrix<T>,
) {
  update_panel(rows, panel, columns, edit matrix, (cell, distance) => if distance > limit {
    T.too_far
  } else {
    cell
  })
}

inline fn update_panel<T: Cell>(
  rows: Packed,
  panel: Size,
  columns: Packed,
  edit matrix: Matrix<T>,
  update: fn(T, u32) -> T,
) {
  require rows.pairs_per_pose == columns.pairs_per_pose

  row_energies = rows.energies[panel]
  var starts = [u32(0); lanes]
  for row in 0..lanes { starts[row] = u32(matrix.index(panel * lanes + row, 0)) }
  for column_panel, column_energies in columns.energies {
    edit cells = matrix.cells[column_panel * lanes..]
    for first in 0..lanes by height {
      products = dot_products(rows.panel(panel), first, columns.panel(column_panel))
      for r in 0..height {
        (row_energy, start) = (row_energies[first + r], Int(starts[first + r]))
        edit out = cells[start..start + lanes]
        var distances = [u32(0); lanes]
        for k in 0..lanes {
          distances[k] = row_energy +% column_energies[k] -% 2 *% u32.wrap(products[r][k])
        }

        for k in 0..lanes { out[k] = update(out[k], distances[k]) }
      }
    }
  }
}

// Multiplies `height` poses of one panel, from the lane `first` on, by each pose of another.
inline fn dot_products(rows: [Pairs], first: Size, columns: [Pairs]) -> [[i32; lanes]; height] {
  require rows.size == columns.size, first + height <= lanes

  var sums = [[i32(0); lanes]; height]
  for at in 0..columns.size {
    column = columns[at]
    for r in 0..height {
      row = rows[at][first + r]
      for k in 0..lanes { sums[r][k] = sums[r][k] +% dot(column[k], row) }
    }
  }

  sums
}

// The dot product of two pairs of 16-bit values.
inline fn dot(a: i32, b: i32) -> i32 { low(a) * low(b) +% high(a) * high(b) }

inline fn low(pair: i32) -> i32 { i16.wrap(pair) }
inline fn high(pair: i32) -> i32 { pair >> 16 }
