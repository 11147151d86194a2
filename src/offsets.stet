// Poses that stay close together, as a coach's do at rest. Each value is kept as a byte, which is
// its offset from their center. That's half the memory, and an instruction multiplies twice as
// many.
//
// For poses c + a and d + b, where c and d are the centers and s = c - d, the distance is
//
//     (|s|² + |a|² + 2 s·a) + (|b|² - 2 s·b) - 2 a·b
//
// The first term belongs to a row and the second to a column, which leaves one product for each
// pair. The instruction wants one side unsigned, so that side has 128 added, and the terms make up
// for it.
import ./bounds { Bounds }
import ./matrix { Cell, Matrix, run_size }
import ./pose { Pose }

// Twice an offset still fits in a byte.
const max_offset = 63
const bias = 128

// With no more values than this, a distance is below 2^31.
const max_values = 32_768

const lanes = 16
const height = 8

// How many rows are filled at a time.
pub const band_rows = 16

// Four neighboring offsets from each of 16 poses.
type Quads = [i8; 4 * lanes]
type Lanes = [i32; lanes]

// Poses in runs of 32, one pose to a lane. The last run is filled up with the center.
pub type Offsets {
  center: List<i16>,
  quads_per_pose: Size,
  quads: List<[Quads; 2]>,     // Each run's are together.
  energies: List<[Lanes; 2]>,  // One for each run.
}

// Whether poses within these bounds can be kept as offsets.
pub fn can_hold(bounds: Bounds) -> Bool {
  bounds.low.size <= max_values and bounds.widest_range() <= 2 * max_offset
}

pub simd fn Offsets.of(poses: [Pose], bounds: Bounds) -> Offsets {
  require can_hold(bounds)

  center = bounds.center()
  quads_per_pose = center.size.ceil_div(4)
  runs = poses.size.ceil_div(run_size)
  var quads = List.filled(runs * quads_per_pose, [[i8(0); 4 * lanes]; 2])
  var energies = List.filled(runs, [[i32(0); lanes]; 2])
  var offsets = List.filled(4 * quads_per_pose, i8(0))
  for i, pose in poses {
    (run, half, lane) = (i / run_size, i / lanes % 2, i % lanes)
    energies[run][half][lane] = subtract(pose.values, center, edit offsets[..center.size])
    for at, edit quad in quads.chunk(run, quads_per_pose) {
      quad[half][4 * lane..][..4].copy_from(offsets[4 * at..][..4])
    }
  }

  Offsets { center, quads_per_pose, quads, energies }
}

// Returns the sum of the squares of the offsets.
inline fn subtract(values: [i16], center: [i16], edit offsets: [i8]) -> i32 {
  require center.size == values.size, offsets.size == values.size

  var energy: i32 = 0
  for i, value in values {
    offsets[i] = i8.wrap(value -% center[i])
    energy = energy +% i32(offsets[i]) * offsets[i]
  }

  energy
}

inline fn Offsets.run(self, index: Size) -> [[Quads; 2]] {
  @quads[index * @quads_per_pose..][..@quads_per_pose]
}

// The first `count` poses.
pub fn Offsets.poses(self, count: Size) -> List<Pose> {
  List.filled_by(count, i => {
    run = @run(i / run_size)
    values = List.filled_by(
      @center.size,
      at => Int(@center[at]) + run[at / 4][i / lanes % 2][4 * (i % lanes) + at % 4],
    )
    Pose.of(values) else panic("it was a pose before")
  })
}

// Compares two lists of poses, a band of rows at a time. Its memory is reused for the next two.
pub type Comparison {
  row_terms: List<[Lanes; 2]> = [],
  column_terms: List<[Lanes; 2]> = [],
  // The current band's offsets, each as `bias` less twice its value.
  band: List<[u8; 4 * lanes]> = [],
}

pub fn Comparison.new() -> Comparison { Comparison {} }

// Returns false if the centers are too far apart for their difference to fit in bytes.
pub simd fn Comparison.start(edit self, rows: Offsets, columns: Offsets) -> Bool {
  var shift = List.filled(rows.center.size.round_up(4), u8(bias)), shift_energy: i32 = 0
  for i, value in rows.center {
    difference = i8.of(Int(value) - columns.center[i]) else return false
    shift[i] = u8(Int(difference) + bias)
    shift_energy += i32(difference) * difference
  }

  @row_terms.clear()
  for run, energies in rows.energies {
    (products, sums) = project(rows.run(run), shift)
    var terms = energies
    for half in 0..2 {
      for k in 0..lanes {
        terms[half][k] =
          terms[half][k] +% shift_energy +% 2 *% (products[half][k] -% bias *% sums[half][k])
      }
    }

    @row_terms.push(terms)
  }

  // A band's product with a column has `bias` times the column's sum too much, so that's taken off.
  @column_terms.clear()
  for run, energies in columns.energies {
    (products, sums) = project(columns.run(run), shift)
    var terms = energies
    for half in 0..2 {
      for k in 0..lanes {
        terms[half][k] = terms[half][k] -% 2 *% products[half][k] +% bias *% sums[half][k]
      }
    }

    @column_terms.push(terms)
  }

  true
}

// For each pose of a run, the product of its offsets with `weights`, and their sum.
inline fn project(run: [[Quads; 2]], weights: [u8]) -> ([Lanes; 2], [Lanes; 2]) {
  var products = [[i32(0); lanes]; 2], sums = [[i32(0); lanes]; 2]
  for at, quads in run {
    for half in 0..2 {
      add_products(edit products[half], weights[4 * at..][..4], quads[half])
      add_products(edit sums[half], [1, 1, 1, 1], quads[half])
    }
  }

  (products, sums)
}

// Fills the band of the matrix's rows that begins at `first`, for the poses that `start` was given.
pub simd fn Comparison.fill_band<T: Cell>(
  edit self,
  rows: Offsets,
  first: Size,
  columns: Offsets,
  edit matrix: Matrix<T>,
) {
  (row_run, row_half) = (first / run_size, first / lanes % 2)
  size = rows.quads_per_pose
  @band.grow_to(size, [0; 4 * lanes])
  edit band = @band[..size]
  for at, quads in rows.run(row_run) {
    for k in 0..4 * lanes { band[at][k] = bias -% 2 *% u8.wrap(quads[row_half][k]) }
  }

  row_terms = @row_terms[row_run][row_half]
  for run, column_terms in @column_terms {
    for top in 0..band_rows by height {
      sums = dot_products(band, top, columns.run(run)[..size], column_terms)
      for r in 0..height {
        var distances = [i32(0); run_size]
        for k in 0..lanes { distances[k] = sums[r][0][k] +% row_terms[top + r] }
        for k in 0..lanes { distances[lanes + k] = sums[r][1][k] +% row_terms[top + r] }
        edit out = matrix.run(first + top + r, run * run_size, run_size)
        for k in 0..run_size { out[k] = T.of_signed(distances[k]) }
      }
    }
  }
}

// Multiplies `height` rows of a band, from the lane `top` on, by each pose of a run.
inline fn dot_products(
  band: [[u8; 4 * lanes]],
  top: Size,
  run: [[Quads; 2]],
  initial: [Lanes; 2],
) -> [[Lanes; 2]; height] {
  require band.size == run.size, top + height <= lanes

  var sums = [initial; height]
  for at, quads in run {
    for r in 0..height {
      for half in 0..2 {
        add_products(edit sums[r][half], band[at][4 * (top + r)..][..4], quads[half])
      }
    }
  }

  sums
}

// With AVX-512, this is one instruction.
inline fn add_products(edit sums: Lanes, weights: [u8], quads: Quads) {
  require weights.size == 4

  for k in 0..lanes {
    sums[k] = sums[k] +% (
      i32(quads[4 * k]) * i32(weights[0]) + i32(quads[4 * k + 1]) * i32(weights[1])
        + i32(quads[4 * k + 2]) * i32(weights[2]) + i32(quads[4 * k + 3]) * i32(weights[3])
    )
  }
}
