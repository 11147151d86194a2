// Compares two lists of offsets in vector code. For poses c + a and d + b, where c and d are the
// centers and s = c - d, the distance is
//
//     (|s|² + |a|² + 2 s·a) + (|b|² - 2 s·b) - 2 a·b
//
// The first term belongs to a row and the second to a column, which leaves one product for each
// pair. The instruction wants one side unsigned, so that side has `bias` added, and the terms make
// up for it. They're added modulo 2^32, which is exact because the true distance is below 2^31.
part proofs/averages, proofs/comparison

import ./clip { BlendFrames }
import ./matrix {
  Cell, Matrix, are_apart, changes_only, rows_are_apart, run_size, writes_keep_earlier_rows,
}
import ./offsets { Lanes, Offsets, Quads, lanes }
import ./products { blend_distance, distance_at, is_within, product, total, wraps_to }

const bias = 128

// A tile is the rows and columns that are summed at once, in 24 of AVX-512's registers. A squarer
// tile needs fewer loads for each product.
pub const tile_rows = 6
const tile_runs = 2

// The most rows that are filled at a time.
const band_rows = 8 * tile_rows

// Four neighboring offsets from each row of a tile, each as `bias` less twice its value.
type Weights = [[u8; 4]; tile_rows]

// Offsets that are laid out to be the rows of some comparisons.
pub type Rows { pub readonly offsets: read Offsets, tile_size: Size, tiles: List<Weights> }
  claim @tile_size == @offsets.center.size.ceil_div(4)
  claim every row in 0..@offsets.count { has_row(@tiles, @tile_size, row, @offsets.at(row)) }

pub fn Rows.of(offsets: Offsets) -> Rows {
  claim result.offsets == offsets

  tile_size = offsets.center.size.ceil_div(4)
  tile_count = offsets.count.ceil_div(tile_rows)
  var tiles = List.filled(tile_count * tile_size, [[u8(bias); 4]; tile_rows])
  for row in 0..offsets.count {
    invariant every done in 0..row { has_row(tiles, tile_size, done, offsets.at(done)) }

    store_row(offsets, row, tile_size, edit tiles)
  }

  Rows { offsets, tile_size, tiles }
}

inline fn store_row(offsets: Offsets, row: Size, tile_size: Size, edit tiles: [Weights]) {
  proved require row < offsets.count, has_row(tiles, tile_size, row, [])
  claim has_row(tiles, tile_size, row, offsets.at(row))
  claim every other in 0..offsets.count {
    every values: List<Int> {
      if other != row and has_row(old tiles, tile_size, other, values) {
        has_row(tiles, tile_size, other, values)
      }
    }
  }

  run = offsets.run(row / run_size)
  (half, lane, place) = (row / lanes % 2, row % lanes, row % tile_rows)
  edit tile = tiles.chunk(row / tile_rows, tile_size)[..run.size]
  for at, quads in run { tile[at][place] = weights_of(quads[half], lane) }
}

inline fn weights_of(quads: Quads, lane: Size) -> [u8; 4] {
  require lane < lanes
  claim every k in 0..4 { result[k] == bias - 2 * quads[4 * lane + k] }

  var weights = [u8(0); 4]
  for k in 0..4 { weights[k] = bias -% 2 *% u8.wrap(quads[4 * lane + k]) }
  weights
}

pub type Comparison {
  pub readonly rows: read Rows,
  pub readonly columns: read Offsets,
  shift_energy: i32,  // |s|²
  // s·a and s·b, for each row and each column.
  row_shifts: List<i32>,
  column_shifts: List<i32>,
  row_terms: List<i32>,
  column_terms: List<i32>,
}
  claim @rows.offsets.center.size == @columns.center.size
  claim is_within(shift_of(@rows, @columns), bias)
  claim @shift_energy
    == product(shift_of(@rows, @columns), shift_of(@rows, @columns), @columns.center.size)
  claim are_shifts(@row_shifts, @rows.offsets, shift_of(@rows, @columns))
  claim are_shifts(@column_shifts, @columns, shift_of(@rows, @columns))
  claim every row in 0..@rows.offsets.count {
    @row_terms.get(row) is some(term)
      and wraps_to(row_term(shift_of(@rows, @columns), @rows.offsets.at(row)), term)
  }
  claim every column in 0..@columns.count {
    @column_terms.get(column) is some(term)
      and wraps_to(column_term(shift_of(@rows, @columns), @columns.at(column)), term)
  }

// Returns none if the centers are too far apart for their difference to fit in bytes.
pub simd fn Comparison.of(rows: Rows, columns: Offsets) -> Comparison? {
  require rows.offsets.center.size == columns.center.size
  claim if result is some(comparison) { comparison.rows == rows and comparison.columns == columns }

  spec s = shift_of(rows, columns)
  var shift = List.filled(rows.tile_size, [u8(bias); 4]), shift_energy: i32 = 0
  for i, value in rows.offsets.center {
    invariant shift.size == rows.tile_size and shift_energy == product(s, s, i)
    invariant every j in 0..i { -bias <= s[j] <= bias }
    invariant every at in 0..shift.size {
      every k in 0..4 {
        shift[at][k] == bias + if 4 * at + k < i { s[4 * at + k] } else { 0 }
      }
    }

    difference = try i8.of(Int(value) - columns.center[i])
    shift[i / 4][i % 4] = u8(Int(difference) + bias)
    shift_energy += i32(difference) * difference
  }

  (row_shifts, row_terms) = project(rows.offsets, shift, proof_only(s), (energy, shifted, _) => {
    shift_energy +% energy +% 2 *% shifted
  })

  // A tile's product with a column has `bias` times the column's sum too much, so that's taken off.
  (column_shifts, column_terms) = project(columns, shift, proof_only(s), (energy, shifted, sum) => {
    energy -% 2 *% shifted -% bias *% sum
  })

  Comparison { rows, columns, shift_energy, row_shifts, column_shifts, row_terms, column_terms }
}

// Returns the product of each pose's offsets with the shift, and each pose's term. `term_of` works
// that out from the offsets' energy, that product and the offsets' sum.
inline fn project(
  poses: Offsets,
  biased_shift: [[u8; 4]],
  shift: ProofOnly<List<Int>>,
  term_of: fn(i32, i32, i32) -> i32,
) -> (List<i32>, List<i32>) {
  proved require shift.size == poses.center.size, is_within(shift, bias)
  proved require every at, weights in biased_shift { are_weights(weights, bias, 1, shift, at) }
  claim are_shifts(result.0, poses, shift)
  claim every i in 0..poses.count {
    result.1.get(i)
      == term_of(poses.energy(i), result.0[i], i32.wrap(total(poses.at(i), shift.size)))
  }

  size = poses.energies.size * run_size + tile_rows
  var shifts = List.filled(size, i32(0)), terms = List.filled(size, i32(0))
  for run, energies in poses.energies {
    (products, sums) = weigh_run(poses, run, biased_shift, shift)
    for half in 0..2 {
      invariant every i in 0..min(run * run_size + half * lanes, poses.count) {
        shifts[i] == product(shift, poses.at(i), shift.size)
          and terms[i]
            == term_of(poses.energy(i), shifts[i], i32.wrap(total(poses.at(i), shift.size)))
      }

      spec first = run * run_size + half * lanes
      var some_shifts = [i32(0); lanes], some_terms = [i32(0); lanes]
      for k in 0..lanes {
        invariant every j in 0..k {
          some_shifts[j] == products[half][j] -% bias *% sums[half][j]
            and some_terms[j] == term_of(energies[half][j], some_shifts[j], sums[half][j])
        }

        some_shifts[k] = products[half][k] -% bias *% sums[half][k]
        some_terms[k] = term_of(energies[half][k], some_shifts[k], sums[half][k])
      }

      prove every k in 0..lanes {
        if first + k < poses.count {
          some_shifts[k] == product(shift, poses.at(first + k), shift.size)
            and sums[half][k] == i32.wrap(total(poses.at(first + k), shift.size))
            and energies[half][k] == poses.energy(first + k)
        }
      } by {
        sums_are_exact(poses, first + k, shift)
      }

      shifts[run * run_size + half * lanes..][..lanes].copy_from(some_shifts)
      terms[run * run_size + half * lanes..][..lanes].copy_from(some_terms)
    }
  }

  (shifts, terms)
}

// For each pose of a run, the product of its offsets with the biased shift, and their sum.
inline fn weigh_run(
  poses: Offsets,
  run: Size,
  biased_shift: [[u8; 4]],
  shift: ProofOnly<List<Int>>,
) -> ([Lanes; 2], [Lanes; 2]) {
  proved require every at, weights in biased_shift { are_weights(weights, bias, 1, shift, at) }
  claim every half in 0..2 {
    is_weighed(result.0[half], result.1[half], poses, 2 * run + half, shift, poses.quads_per_pose)
  }

  var products = [[i32(0); lanes]; 2], sums = [[i32(0); lanes]; 2]
  for at, quads in poses.run(run) {
    invariant every h in 0..2 {
      is_weighed(products[h], sums[h], poses, 2 * run + h, shift, at)
    }

    for half in 0..2 {
      invariant every h in 0..2 {
        done = if h < half { at + 1 } else { at }
        is_weighed(products[h], sums[h], poses, 2 * run + h, shift, done)
      }

      // Without these steps, the proof takes a long search.
      prove poses.is_half(quads[half], (2 * run + half) * lanes, at)
      prove are_weights([1, 1, 1, 1], 1, 0, shift, at)
      add_products(edit products[half], biased_shift[at], quads[half])
      add_products(edit sums[half], [1, 1, 1, 1], quads[half])
    }
  }

  (products, sums)
}

// No blend from the rows to the columns has a smaller distance than this. A blend's farthest pair
// is at least as far apart as its pairs are on average along s, and averaging cancels most of the
// noise.
pub fn Comparison.least_distance(self, frames: BlendFrames) -> Int {
  require frames <= @rows.offsets.count, frames <= @columns.count
  claim every row in 0..=@rows.offsets.count - frames {
    every column in 0..=@columns.count - frames {
      result <= blend_distance(@rows.offsets.poses, row, @columns.poses, column, frames)
    }
  }

  (least, _) = range_of_sums(@row_shifts[..@rows.offsets.count], frames)
  (_, greatest) = range_of_sums(@column_shifts[..@columns.count], frames)
  gap = frames * @shift_energy + least - greatest
  if gap <= 0 { return 0 }
  least_distance = i128(gap) * gap / (frames * frames * @shift_energy)
  prove @shift_energy > 0

  prove every row in 0..=@rows.offsets.count - frames {
    every column in 0..=@columns.count - frames {
      least_distance <= blend_distance(@rows.offsets.poses, row, @columns.poses, column, frames)
    }
  } by {
    gap_is_least(self, row, column, frames, gap)
  }

  Int(least_distance)
}

// The least and greatest sums of `count` neighboring values.
fn range_of_sums(values: [i32], count: Size) -> (Int, Int) {
  claim every first in 0..=values.size - count {
    result.0 <= sum_from(values, first, count) <= result.1
  }

  var sum = values[..count].sum(value => Int(value)), least = sum, greatest = sum
  for i, value in values[count..] {
    invariant sum == sum_from(values, i, count)
    invariant every first in 0..=i { least <= sum_from(values, first, count) <= greatest }

    sum += Int(value) - values[i]
    (least, greatest) = (min(least, sum), max(greatest, sum))
  }

  (least, greatest)
}

// Fills the matrix's rows from `first`, which begins a tile, toward `end`, and returns where it got
// to. It may leave out the columns before `first_column`. A pair is too far wherever it's more than
// `slide_limit` apart in `slides`, which compares the poses' footprints.
pub simd fn Comparison.fill_band<T: Cell>(
  self,
  slides: Comparison,
  slide_limit: u32,
  first: Size,
  end: Size,
  first_column: Size,
  edit matrix: Matrix<T>,
) -> Size {
  require slides.rows.tile_size == 1, first < end, first % tile_rows == 0
  require @columns.quads_per_pose <= @rows.tile_size, matrix.has_room(band_rows, @columns.count)
  claim first < result < end + tile_rows and result % tile_rows == 0
  claim every row in first..result {
    every column in first_column..@columns.count {
      @is_cell(slides, slide_limit, row, column, matrix.cell(row, column))
    }
  }

  claim matrix.keeps_earlier_rows(old matrix, first, result)

  tile = first / tile_rows
  tiles = min(end - first, band_rows).ceil_div(tile_rows)
  var band = Band {
    first: proof_only(first),
    slide_limit: proof_only(slide_limit),
    tile_size: @rows.tile_size,
    tiles: @rows.tiles[tile * @rows.tile_size..],
    footprints: slides.rows.tiles[tile..][..tiles],
  }

  limit = i32(min(slide_limit, u32(i32.max_value())))
  for row, term in slides.row_terms[first..][..tiles * tile_rows] {
    invariant every r in 0..row {
      band.has_row(self, slides, r) and band.starts[r] == matrix.row_start(first + r)
    }

    band.terms[row] = @row_terms[first + row]
    band.slide_limits[row] = limit - term
    band.starts[row] = u32(matrix.index(first + row, 0))
  }

  spec starts = band.starts[..tiles * tile_rows]
  proof rows_are_apart(matrix, first, starts, @columns.count)
  runs = @columns.energies.size
  var run = first_column / run_size
  while run < runs {
    invariant matrix.keeps_earlier_rows(old matrix, first, first + starts.size)
    invariant every r, start in starts {
      every column in first_column..min(run * run_size, @columns.count) {
        @is_cell(slides, slide_limit, first + r, column, matrix.cells.get(start + column))
      }
    }

    spec before = matrix
    if run + tile_runs <= runs {
      band.fill<T, tile_runs>(self, slides, run, edit matrix.cells[run * run_size..])
    } else {
      band.fill<T, 1>(self, slides, run, edit matrix.cells[run * run_size..])
    }

    proof writes_keep_earlier_rows(
      old matrix,
      before,
      matrix,
      first,
      starts,
      run * run_size,
      min(tile_runs, runs - run) * run_size,
    )
    run += tile_runs
  }

  first + tiles * tile_rows
}

// The cell has the plain distance between a row's pose and a column's. It's `too_far` if that
// doesn't fit, or if their footprints are more than `slide_limit` apart.
pub spec fn Comparison.is_cell<T: Cell>(
  self,
  slides: Comparison,
  slide_limit: u32,
  row: Int,
  column: Int,
  cell: T?,
) -> Bool {
  distance = @distance(row, column) else return true
  slide = slides.distance(row, column) else return true
  cell == if slide > slide_limit { T.too_far } else { T.of_distance(distance) }
}

pub spec fn Comparison.distance(self, row: Int, column: Int) -> u32? {
  distance_at(@rows.offsets.poses, row, @columns.poses, column)
}

data Band {
  first: ProofOnly<Size>,
  slide_limit: ProofOnly<u32>,
  tile_size: Size,
  tiles: [Weights],
  footprints: [Weights],  // One for each tile.
  terms: [i32; band_rows] = [0; band_rows],
  slide_limits: [i32; band_rows] = [0; band_rows],  // Each has its row's term taken off.
  starts: [u32; band_rows] = [0; band_rows],        // Where each row begins in the matrix's cells.
}

// Fills the columns of one or two runs. Small changes here can spill the sums, or lose `fill_band`
// its version for AVX-512, so look at `stet asm fill_band src/main.stet` after each one.
inline fn Band.fill<T: Cell, runs>(
  self,
  poses: Comparison,
  slides: Comparison,
  run: Size,
  edit cells: [T],
) {
  require @footprints.size * tile_rows <= band_rows
  spec starts = @starts[..@footprints.size * tile_rows]
  spec width = runs * run_size
  proved require @is_of(poses, slides), are_apart(starts, width)
  claim every r in 0..starts.size { @has_cells(poses, slides, r, run, width, cells) }
  claim changes_only(old cells, cells, starts, width)

  columns = poses.columns_of<runs>(run)
  prints = slides.columns_of<runs>(run)
  for tile, footprints in @footprints {
    top = tile * tile_rows
    sums = columns.sums<runs>(@tiles[tile * @tile_size..], @terms[top..][..tile_rows])
    for r in 0..tile_rows {
      invariant every i in 0..top + r { @has_cells(poses, slides, i, run, width, cells) }

      start = Int(@starts[top + r])
      prints.store<T, runs>(
        edit cells[start..start + runs * run_size],
        sums[r],
        footprints[r],
        @slide_limits[top + r],
      )
      proof row_is_right(self, poses, slides, columns, prints, tile, r, run, sums[r], cells)
    }
  }
}

// The quads and the terms of one or two runs of columns. With one, `right` is the same as `left`.
data Columns { left: [[Quads; 2]], right: [[Quads; 2]], terms: [i32] } where left.size == right.size

inline fn Comparison.columns_of<runs>(self, run: Size) -> Columns {
  claim result.is_of(self, run, runs)

  left = @columns.run(run)
  Columns {
    left,
    right: @columns.run(run + runs - 1)[..left.size],
    terms: @column_terms[run * run_size..][..runs * run_size],
  }
}

// For each of a tile's rows and each column, their two terms plus their product.
inline fn Columns.sums<runs>(
  self,
  tile: [Weights],
  row_terms: [i32],
) -> [[[Lanes; 2]; runs]; tile_rows] {
  require row_terms.size == tile_rows
  claim @left.size <= tile.size
  claim every r in 0..tile_rows { @has_sums(result[r], tile, r, row_terms[r], @left.size) }

  var sums = [[[[i32(0); lanes]; 2]; runs]; tile_rows]
  for r in 0..tile_rows {
    invariant every i in 0..r { @has_sums(sums[i], tile, i, row_terms[i], 0) }

    sums[r] = first_sums<runs>(row_terms[r], @terms)
  }

  for at, weights in tile[..@left.size] {
    for r in 0..tile_rows {
      invariant every i in 0..tile_rows {
        @has_sums(sums[i], tile, i, row_terms[i], if i < r { at + 1 } else { at })
      }

      add_to_row(edit sums[r], weights[r], @left[at], @right[at])
    }
  }

  sums
}

inline fn first_sums<runs>(row_term: i32, column_terms: [i32]) -> [[Lanes; 2]; runs] {
  require column_terms.size == runs * run_size
  claim every k in 0..runs * run_size { lane_of(result, k) == row_term +% column_terms[k] }

  var sums = [[[i32(0); lanes]; 2]; runs]
  for c in 0..runs {
    for half in 0..2 {
      for k in 0..lanes {
        sums[c][half][k] = row_term +% column_terms[(2 * c + half) * lanes + k]
      }
    }
  }

  sums
}

inline fn add_to_row<runs>(
  edit sums: [[Lanes; 2]; runs],
  weights: [u8; 4],
  left: [Quads; 2],
  right: [Quads; 2],
) {
  claim every k in 0..runs * run_size {
    wraps_to(
      lane_of(old sums, k) + quad_product(weights, half_of(left, right, k), k % lanes),
      lane_of(sums, k),
    )
  }

  for c in 0..runs {
    quads = if c == 0 { left } else { right }
    for half in 0..2 { add_products(edit sums[c][half], weights, quads[half]) }
  }
}

// Writes a row's sums to its cells, apart from those whose slide is above `limit`. These columns
// are the footprints, and `weights` is the row's.
inline fn Columns.store<T: Cell, runs>(
  self,
  edit cells: [T],
  sums: [[Lanes; 2]; runs],
  weights: [u8; 4],
  limit: i32,
) {
  require cells.size == runs * run_size
  claim every k, cell in cells { @is_stored(cell, lane_of(sums, k), weights, limit, k) }

  for c in 0..runs {
    prints = if c == 0 { @left[0] } else { @right[0] }
    terms = @terms[c * run_size..][..run_size]
    store_run(edit cells[c * run_size..][..run_size], sums[c], terms, weights, prints, limit)
  }
}

inline fn store_run<T: Cell>(
  edit cells: [T],
  sums: [Lanes; 2],
  terms: [i32],
  weights: [u8; 4],
  prints: [Quads; 2],
  limit: i32,
) {
  require cells.size == run_size, terms.size == run_size
  claim every k, cell in cells {
    cell == T.of_signed(
      unless_slid<T>(
        sums[k / lanes][k % lanes],
        terms[k] + quad_product(weights, prints[k / lanes], k % lanes),
        limit,
      )
    )
  }

  var distances = [i32(0); run_size]
  for half in 0..2 {
    invariant every k in 0..half * lanes {
      distances[k] == unless_slid<T>(
        sums[k / lanes][k % lanes],
        terms[k] + quad_product(weights, prints[k / lanes], k % lanes),
        limit,
      )
    }

    var slide = [i32(0); lanes]
    for k in 0..lanes { slide[k] = terms[half * lanes + k] }
    add_products(edit slide, weights, prints[half])
    for k in 0..lanes {
      distances[half * lanes + k] = if slide[k] > limit { T.signed_too_far } else { sums[half][k] }
    }
  }

  for k in 0..run_size { cells[k] = T.of_signed(distances[k]) }
}

// Adds the product of four weights with each lane's four offsets.
inline fn add_products(edit sums: Lanes, weights: [u8; 4], quads: Quads) {
  claim same as plain_add_products
  claim every k in 0..lanes {
    wraps_to((old sums)[k] + quad_product(weights, quads, k), sums[k])
  }

  if has_avx512() {
    plain_add_products(edit sums, weights, quads)
  } else {
    // AVX2 has an instruction that clamps each two products' sum. Offsets are too small to reach
    // that.
    var pairs = [i16(0); 2 * lanes]
    for k in 0..2 * lanes {
      pair = i32(quads[2 * k]) * i32(weights[2 * k % 4])
        + i32(quads[2 * k + 1]) * i32(weights[(2 * k + 1) % 4])
      pairs[k] = i16(pair.clamp(i16.min_value(), i16.max_value()))
    }

    for k in 0..lanes {
      sums[k] = sums[k] +% (i32(pairs[2 * k]) + i32(pairs[2 * k + 1]))
    }
  }
}

// With AVX-512, this is one instruction.
inline fn plain_add_products(edit sums: Lanes, weights: [u8; 4], quads: Quads) {
  claim every k in 0..lanes {
    wraps_to((old sums)[k] + quad_product(weights, quads, k), sums[k])
  }

  for k in 0..lanes {
    sums[k] = sums[k] +% (
      i32(quads[4 * k]) * i32(weights[0]) + i32(quads[4 * k + 1]) * i32(weights[1])
        + i32(quads[4 * k + 2]) * i32(weights[2]) + i32(quads[4 * k + 3]) * i32(weights[3])
    )
  }
}
