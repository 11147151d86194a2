// Poses that stay close together, as a coach's do at rest. Each value is kept as a byte, which is
// its offset from their center. That's half the memory, and an instruction multiplies twice as
// many.
//
// For poses c + a and d + b, where c and d are the centers and s = c - d, the distance is
//
//     (|s|² + |a|² + 2 s·a) + (|b|² - 2 s·b) - 2 a·b
//
// The first term belongs to a row and the second to a column, which leaves one product for each
// pair. The instruction wants one side unsigned, so that side has 128 added, and the terms make up
// for it.
import ./bounds { Bounds }
import ./matrix { Cell, Matrix, run_size }
import ./pose { Pose }

// Twice an offset still fits in a byte.
const max_offset = 63
const bias = 128

// With no more values than this, a distance is below 2^31.
const max_values = 32_768

const lanes = 16

// A tile is the rows and columns that are summed at once, in 24 of AVX-512's registers. A squarer
// tile needs fewer loads for each product.
const tile_rows = 6
const tile_runs = 2

// How many rows are filled at a time.
const band_tiles = 3
pub const band_rows = band_tiles * tile_rows

// Four neighboring offsets from each of 16 poses.
type Quads = [i8; 4 * lanes]
type Lanes = [i32; lanes]

// Poses in runs of 32, one pose to a lane. The last run is filled up with the center.
pub type Offsets {
  center: List<i16>,
  quads_per_pose: Size,
  quads: List<[Quads; 2]>,     // Each run's are together.
  energies: List<[Lanes; 2]>,  // One for each run.
}

// Whether poses within these bounds can be kept as offsets.
pub fn can_hold(bounds: Bounds) -> Bool {
  bounds.low.size <= max_values and bounds.widest_range() <= 2 * max_offset
}

pub simd fn Offsets.of(poses: [Pose], bounds: Bounds) -> Offsets {
  require can_hold(bounds)

  center = bounds.center()
  quads_per_pose = center.size.ceil_div(4)
  runs = poses.size.ceil_div(run_size)
  var quads = List.filled(runs * quads_per_pose, [[i8(0); 4 * lanes]; 2])
  var energies = List.filled(runs, [[i32(0); lanes]; 2])
  var offsets = List.filled(4 * quads_per_pose, i8(0))
  for i, pose in poses {
    (run, half, lane) = (i / run_size, i / lanes % 2, i % lanes)
    energies[run][half][lane] = subtract(pose.values, center, edit offsets[..center.size])
    for at, edit quad in quads.chunk(run, quads_per_pose) {
      quad[half][4 * lane..][..4].copy_from(offsets[4 * at..][..4])
    }
  }

  Offsets { center, quads_per_pose, quads, energies }
}

// Returns the sum of the squares of the offsets.
inline fn subtract(values: [i16], center: [i16], edit offsets: [i8]) -> i32 {
  require center.size == values.size, offsets.size == values.size

  var energy: i32 = 0
  for i, value in values {
    offsets[i] = i8.wrap(value -% center[i])
    energy = energy +% i32(offsets[i]) * offsets[i]
  }

  energy
}

inline fn Offsets.run(self, index: Size) -> [[Quads; 2]] {
  @quads[index * @quads_per_pose..][..@quads_per_pose]
}

// The first `count` poses.
pub fn Offsets.poses(self, count: Size) -> List<Pose> {
  List.filled_by(count, i => {
    run = @run(i / run_size)
    values = List.filled_by(
      @center.size,
      at => Int(@center[at]) + run[at / 4][i / lanes % 2][4 * (i % lanes) + at % 4],
    )
    Pose.of(values) else panic("it was a pose before")
  })
}

// Compares some poses, the rows, with one list of columns after another.
pub type Comparison {
  rows: read Offsets,
  // The rows a tile at a time, with each offset as `bias` less twice its value.
  tiles: List<[[u8; 4]; tile_rows]>,
  row_terms: List<i32>,
  column_terms: List<[Lanes; 2]> = [],
}

pub fn Comparison.new(rows: Offsets) -> Comparison {
  count = rows.energies.size * run_size
  size = rows.quads_per_pose
  var tiles = List.filled(count.round_up(band_rows) / tile_rows * size, [[u8(bias); 4]; tile_rows])
  for row in 0..count {
    edit tile = tiles.chunk(row / tile_rows, size)
    for at, quads in rows.run(row / run_size) {
      offsets = quads[row / lanes % 2][4 * (row % lanes)..][..4]
      for k in 0..4 {
        tile[at][row % tile_rows][k] = bias -% 2 *% u8.wrap(offsets[k])
      }
    }
  }

  Comparison { rows, tiles, row_terms: List.filled(count.round_up(band_rows), 0) }
}

// Returns false if the centers are too far apart for their difference to fit in bytes.
pub simd fn Comparison.start(edit self, columns: Offsets) -> Bool {
  rows = @rows
  var shift = List.filled(rows.center.size.round_up(4), u8(bias)), shift_energy: i32 = 0
  for i, value in rows.center {
    difference = i8.of(Int(value) - columns.center[i]) else return false
    shift[i] = u8(Int(difference) + bias)
    shift_energy += i32(difference) * difference
  }

  for run, energies in rows.energies {
    (products, sums) = project(rows.run(run), shift)
    for half in 0..2 {
      edit terms = @row_terms[run * run_size + half * lanes..][..lanes]
      for k in 0..lanes {
        terms[k] =
          energies[half][k] +% shift_energy +% 2 *% (products[half][k] -% bias *% sums[half][k])
      }
    }
  }

  // A tile's product with a column has `bias` times the column's sum too much, so that's taken off.
  @column_terms.clear()
  for run, energies in columns.energies {
    (products, sums) = project(columns.run(run), shift)
    var terms = energies
    for half in 0..2 {
      for k in 0..lanes {
        terms[half][k] = terms[half][k] -% 2 *% products[half][k] +% bias *% sums[half][k]
      }
    }

    @column_terms.push(terms)
  }

  true
}

// For each pose of a run, the product of its offsets with `weights`, and their sum.
inline fn project(run: [[Quads; 2]], weights: [u8]) -> ([Lanes; 2], [Lanes; 2]) {
  var products = [[i32(0); lanes]; 2], sums = [[i32(0); lanes]; 2]
  for at, quads in run {
    for half in 0..2 {
      add_products(edit products[half], weights[4 * at..][..4], quads[half])
      add_products(edit sums[half], [1, 1, 1, 1], quads[half])
    }
  }

  (products, sums)
}

// Fills the band of the matrix's rows that begins at `first`, for the columns that `start` was
// given.
pub simd fn Comparison.fill_band<T: Cell>(
  self,
  first: Size,
  columns: Offsets,
  edit matrix: Matrix<T>,
) {
  size = columns.quads_per_pose
  var band = Band {
    tiles: @tiles[first / tile_rows * size..][..band_tiles * size],
    terms: @row_terms[first..][..band_rows],
    starts: [0; band_rows],
  }

  for row in 0..band_rows { band.starts[row] = u32(matrix.index(first + row, 0)) }
  for run in 0..@column_terms.size by tile_runs {
    edit cells = matrix.cells[run * run_size..]
    if run + tile_runs <= @column_terms.size {
      band.fill<T, tile_runs>(
        columns.run(run),
        columns.run(run + 1),
        @column_terms[run..],
        edit cells,
      )
    } else {
      band.fill<T, 1>(columns.run(run), columns.run(run), @column_terms[run..], edit cells)
    }
  }
}

// `starts` says where each row begins in the matrix's cells.
data Band { tiles: [[[u8; 4]; tile_rows]], terms: [i32], starts: [u32; band_rows] }

// Fills the columns of one or two runs.
inline fn Band.fill<T: Cell, runs>(
  self,
  left: [[Quads; 2]],
  right: [[Quads; 2]],
  column_terms: [[Lanes; 2]],
  edit cells: [T],
) {
  require left.size == right.size, column_terms.size >= runs, @terms.size == band_rows

  var tiles = @tiles
  initial = column_terms[..runs]
  for top in 0..band_rows by tile_rows {
    row_terms = @terms[top..][..tile_rows]
    var sums = [[[[i32(0); lanes]; 2]; runs]; tile_rows]
    for r in 0..tile_rows {
      for c in 0..runs {
        for half in 0..2 {
          for k in 0..lanes { sums[r][c][half][k] = row_terms[r] +% initial[c][half][k] }
        }
      }
    }

    for at, weights in tiles[..left.size] {
      for r in 0..tile_rows {
        for c in 0..runs {
          quads = if c == 0 { left[at] } else { right[at] }
          for half in 0..2 { add_products(edit sums[r][c][half], weights[r], quads[half]) }
        }
      }
    }

    tiles = tiles[left.size..]
    for r in 0..tile_rows {
      start = Int(@starts[top + r])
      edit out = cells[start..start + runs * run_size]
      for c in 0..runs {
        var distances = [i32(0); run_size]
        for k in 0..lanes { distances[k] = sums[r][c][0][k] }
        for k in 0..lanes { distances[lanes + k] = sums[r][c][1][k] }
        for k in 0..run_size { out[c * run_size + k] = T.of_signed(distances[k]) }
      }
    }
  }
}

// With AVX-512, this is one instruction.
inline fn add_products(edit sums: Lanes, weights: [u8], quads: Quads) {
  require weights.size == 4

  for k in 0..lanes {
    sums[k] = sums[k] +% (
      i32(quads[4 * k]) * i32(weights[0]) + i32(quads[4 * k + 1]) * i32(weights[1])
        + i32(quads[4 * k + 2]) * i32(weights[2]) + i32(quads[4 * k + 3]) * i32(weights[3])
    )
  }
}
