// Compares every pose of one list with every pose of another, in vector code.
//
// The distance between a and b is |a|² + |b|² - 2 a·b, so the work is a matrix product, which has
// no subtraction in its inner loop. The terms are added modulo 2^32. That's exact, because
// pose.energy_limit keeps the true distance below 2^32.
import ./pose { Pose }

pub const lanes = 16
const run_size = 32

// How many rows are summed at once. Fewer leave AVX-512 waiting, and these already fill AVX2's
// registers.
const height = 8

// This is above any real distance.
pub const too_far = u32.max_value()

// Two neighboring 16-bit values from each of 16 poses. One instruction multiplies both halves of
// each lane, and adds the products.
type Pairs = [i32; lanes]

// Poses in panels of 16, one pose to a lane. The last panel is filled up with zeros.
pub type Packed {
  pub readonly count: Size,
  pairs_per_pose: Size,
  pairs: List<Pairs>,            // Each panel's are together.
  energies: List<[u32; lanes]>,  // One for each panel.
}

// The poses all have to be the same size.
pub fn Packed.of(count: Size, pose_at: fn(Int) -> read Pose) -> Packed {
  size = if count == 0 { 0 } else { pose_at(0).values.size }
  pairs_per_pose = size.ceil_div(2)
  panels = count.ceil_div(lanes)
  var pairs = List.filled(panels * pairs_per_pose, [i32(0); lanes])
  var energies = List.filled(panels, [u32(0); lanes])
  for i in 0..count {
    pose = pose_at(i)
    if pose.values.size != size { panic("the poses are all of one skeleton") }
    (panel, lane) = (i / lanes, i % lanes)
    energies[panel][lane] = pose.energy
    for at, value in pose.values {
      pairs[panel * pairs_per_pose + at / 2][lane] |= i32.wrap(
        Int(u16.wrap(value)) << (at % 2 * 16)
      )
    }
  }

  Packed { count, pairs_per_pose, pairs, energies }
}

inline fn Packed.panel(self, index: Size) -> [Pairs] {
  @pairs[index * @pairs_per_pose..][..@pairs_per_pose]
}

// The distance from each pose of one list, the rows, to each pose of another, the columns.
pub type Matrix { stride: Size = 0, used: Size = 0, cells: List<u32> = [] }

pub fn Matrix.new() -> Matrix { Matrix {} }

pub fn Matrix.at(self, row: Size, column: Size) -> u32 { @cells[row * @stride + column] }

// A row's distances from `column` on, for vector code. Those past the last column mean nothing.
pub inline fn Matrix.run(self, row: Size, column: Size) -> [u32] {
  @cells[row * @stride + column..][..run_size]
}

// Replaces the distances, and reuses their memory.
pub fn Matrix.compare(edit self, rows: Packed, columns: Packed) {
  require rows.pairs_per_pose == columns.pairs_per_pose

  @stride = columns.energies.size * lanes
  @used = rows.energies.size * lanes * @stride
  @cells.grow_to(@used + run_size, 0)
  fill(rows, columns, edit @cells)
}

// Makes a pair too far apart wherever it's more than `limit` apart in `other`, which has to compare
// the same number of rows and columns.
pub simd fn Matrix.rule_out(edit self, other: Matrix, limit: u32) {
  require @stride == other.stride, @used == other.used

  edit cells = @cells[..@used]
  others = other.cells[..@used]
  for i in 0..cells.size {
    cells[i] = if others[i] > limit { too_far } else { cells[i] }
  }
}

simd fn fill(rows: Packed, columns: Packed, edit cells: [u32]) {
  stride = columns.energies.size * lanes
  for row_panel, row_energies in rows.energies {
    for column_panel, column_energies in columns.energies {
      for first in 0..lanes by height {
        products = dot_products(rows.panel(row_panel), first, columns.panel(column_panel))
        for r in 0..height {
          row_energy = row_energies[first + r]
          edit out =
            cells[(row_panel * lanes + first + r) * stride + column_panel * lanes..][..lanes]
          for k in 0..lanes {
            out[k] = row_energy +% column_energies[k] -% 2 *% u32.wrap(products[r][k])
          }
        }
      }
    }
  }
}

// Multiplies `height` poses of one panel, from the lane `first` on, by each pose of another.
inline fn dot_products(rows: [Pairs], first: Size, columns: [Pairs]) -> [[i32; lanes]; height] {
  require rows.size == columns.size, first + height <= lanes

  var sums = [[i32(0); lanes]; height]
  for at in 0..columns.size {
    column = columns[at]
    for r in 0..height {
      row = rows[at][first + r]
      for k in 0..lanes {
        sums[r][k] = sums[r][k] +% (low(column[k]) * low(row) +% high(column[k]) * high(row))
      }
    }
  }

  sums
}

inline fn low(pair: i32) -> i32 { i16.wrap(pair) }
inline fn high(pair: i32) -> i32 { pair >> 16 }
