// Why sums of weighted bytes give the distance between two poses.
part of comparison

import ../offsets { has_quad, max_offset }
import ../pose { Pose, square }
import ../products {
  difference, item, product_is_within, zeros_add_nothing, zeros_add_nothing_to_total,
}

// s, which is the rows' center less the columns'.
spec fn shift_of(rows: Rows, columns: Offsets) -> [Int] {
  difference(rows.offsets.center, columns.center)
}

spec fn row_term(s: [Int], a: [Int]) -> Int {
  product(s, s, s.size) + product(a, a, s.size) + 2 * product(s, a, s.size)
}

spec fn column_term(s: [Int], b: [Int]) -> Int {
  product(b, b, s.size) - 2 * product(s, b, s.size) - bias * total(b, s.size)
}

spec fn are_shifts(shifts: [i32], poses: Offsets, s: [Int]) -> Bool {
  poses.count <= shifts.size
    and every i in 0..poses.count { shifts[i] == product(s, poses.at(i), s.size) }
}

// A weight is `base` plus `factor` times a value.
spec fn weight(base: Int, factor: Int, values: [Int], at: Int) -> Int {
  base + factor * item(values, at)
}

// They're the weights of the four values from `4 * at` on.
spec fn are_weights(weights: [u8; 4], base: Int, factor: Int, values: [Int], at: Int) -> Bool {
  weights[0] == weight(base, factor, values, 4 * at)
    and weights[1] == weight(base, factor, values, 4 * at + 1)
    and weights[2] == weight(base, factor, values, 4 * at + 2)
    and weights[3] == weight(base, factor, values, 4 * at + 3)
}

spec fn has_row(tiles: [Weights], tile_size: Int, row: Int, offsets: [Int]) -> Bool {
  0 <= row and every at in 0..tile_size {
    tiles.get(row / tile_rows * tile_size + at) is some(weights)
      and are_weights(weights[row % tile_rows], bias, -2, offsets, at)
  }
}

spec fn quad_product(weights: [u8; 4], quads: Quads, lane: Int) -> Int {
  require 0 <= lane < lanes

  Int(quads[4 * lane]) * weights[0]
    + Int(quads[4 * lane + 1]) * weights[1]
    + Int(quads[4 * lane + 2]) * weights[2]
    + Int(quads[4 * lane + 3]) * weights[3]
}

// The product of some offsets with the weights of some values, over their first `quads` fours.
spec fn weighed(offsets: [Int], base: Int, factor: Int, values: [Int], quads: Int) -> Int {
  if quads <= 0 { return 0 }
  at = 4 * (quads - 1)
  weighed(offsets, base, factor, values, quads - 1)
    + item(offsets, at) * weight(base, factor, values, at)
    + item(offsets, at + 1) * weight(base, factor, values, at + 1)
    + item(offsets, at + 2) * weight(base, factor, values, at + 2)
    + item(offsets, at + 3) * weight(base, factor, values, at + 3)
}

// For each pose in a panel of 16, its product with the biased shift and its sum, over `quads`
// fours.
spec fn is_weighed(
  products: Lanes,
  sums: Lanes,
  poses: Offsets,
  panel: Int,
  s: [Int],
  quads: Int,
) -> Bool {
  every k in 0..lanes {
    offsets = poses.at(panel * lanes + k)
    if panel * lanes + k < poses.count {
      wraps_to(weighed(offsets, bias, 1, s, quads), products[k])
        and wraps_to(weighed(offsets, 1, 0, s, quads), sums[k])
    }
  }
}

proof fn weights_expand(offsets: [Int], base: Int, factor: Int, values: [Int], quads: Int) {
  claim weighed(offsets, base, factor, values, quads)
    == base * total(offsets, 4 * quads) + factor * product(values, offsets, 4 * quads)

  if quads > 0 { weights_expand(offsets, base, factor, values, quads - 1) }
}

// The quads that are left out of a pose would add nothing.
proof fn kept_quads_are_enough(poses: Offsets, i: Int, base: Int, factor: Int, values: [Int]) {
  require 0 <= i < poses.count

  spec offsets = poses.at(i)
  claim weighed(offsets, base, factor, values, poses.quads_per_pose)
    == base * total(offsets, poses.center.size)
      + factor * product(values, offsets, poses.center.size)

  weights_expand(offsets, base, factor, values, poses.quads_per_pose)
  (kept, size) = (4 * poses.quads_per_pose, poses.center.size)
  zeros_add_nothing(values, offsets, min(kept, size), max(kept, size))
  zeros_add_nothing_to_total(offsets, min(kept, size), max(kept, size))
}

// A pose's product with the shift, and the sum of its offsets, are too small to have wrapped.
proof fn sums_are_exact(poses: Offsets, i: Int, s: [Int]) {
  require 0 <= i < poses.count, s.size == poses.center.size, is_within(s, bias)

  spec a = poses.at(i)
  claim weighed(a, 1, 0, s, poses.quads_per_pose) == total(a, s.size)
  claim weighed(a, bias, 1, s, poses.quads_per_pose)
    == bias * total(a, s.size) + product(s, a, s.size)
  claim i32.min_value() <= product(s, a, s.size) <= i32.max_value()

  kept_quads_are_enough(poses, i, 1, 0, s)
  product_is_within(s, bias, a, max_offset, s.size)
}

// The sum for the column that's `k` after the first.
spec fn lane_of(sums: [[Lanes; 2]], k: Int) -> i32 {
  if 0 <= k < sums.size * run_size { sums[k / run_size][k / lanes % 2][k % lanes] } else { 0 }
}

// What a pair's sum stands for once `quads` of its quads have been added.
spec fn Comparison.sum(self, row: Int, column: Int, quads: Int) -> Int {
  Int(@row_terms.get(row) else 0)
    + (@column_terms.get(column) else 0)
    + weighed(@columns.at(column), bias, -2, @rows.offsets.at(row), quads)
}

spec fn Comparison.has_weights(self, weights: [u8; 4], row: Int, at: Int) -> Bool {
  row >= @rows.offsets.count or are_weights(weights, bias, -2, @rows.offsets.at(row), at)
}

// The quads that have the column `k`.
spec fn half_of(left: [Quads; 2], right: [Quads; 2], k: Int) -> Quads {
  (if k < run_size { left } else { right })[k.floor_mod(run_size) / lanes]
}

spec fn Columns.is_of(self, poses: Comparison, run: Int, runs: Int) -> Bool {
  poses.columns.is_run(@left, run)
    and poses.columns.is_run(@right, run + runs - 1)
    and @terms.size == runs * run_size
    and every k, term in @terms { poses.column_terms.get(run * run_size + k) == term }
}

// The product of the quad numbered `at` of the column `k` with some weights.
spec fn Columns.product(self, weights: [u8; 4], k: Int, at: Int) -> Int {
  (left, right) = (@left.get(at), @right.get(at))
  if left is some(first) and right is some(second) {
    quad_product(weights, half_of(first, second, k), k.floor_mod(lanes))
  } else {
    0
  }
}

// The product of a tile's row `r` with the column `k`, over their first `quads` fours.
spec fn Columns.tile_product(self, tile: [Weights], r: Int, k: Int, quads: Int) -> Int {
  if not (0 < quads <= tile.size and 0 <= r < tile_rows) { return 0 }
  @tile_product(tile, r, k, quads - 1) + @product(tile[quads - 1][r], k, quads - 1)
}

spec fn Columns.has_sums(
  self,
  sums: [[Lanes; 2]],
  tile: [Weights],
  r: Int,
  term: Int,
  quads: Int,
) -> Bool {
  @terms.size == sums.size * run_size and every k, column_term in @terms {
    wraps_to(term + column_term + @tile_product(tile, r, k, quads), lane_of(sums, k))
  }
}

// `slide` is compared as the 32-bit sum that it wraps to.
spec fn unless_slid<T: Cell>(sum: i32, slide: Int, limit: i32) -> i32 {
  if (slide + (1 << 31)).floor_mod(1 << 32) - (1 << 31) > limit { T.signed_too_far } else { sum }
}

spec fn Columns.is_stored<T: Cell>(
  self,
  cell: T,
  sum: i32,
  weights: [u8; 4],
  limit: i32,
  k: Int,
) -> Bool {
  @left.size > 0
    and @terms.get(k) is some(term)
    and cell == T.of_signed(unless_slid<T>(sum, term + @product(weights, k, 0), limit))
}

// The band has the terms of its row `r`.
spec fn Band.has_row(self, poses: Comparison, slides: Comparison, r: Int) -> Bool {
  0 <= r < band_rows
    and poses.row_terms.get(@first + r) == @terms[r]
    and slides.row_terms.get(@first + r) is some(term)
    and @slide_limits[r] == min(Int(@slide_limit), i32.max_value()) - term
}

spec fn Band.is_of(self, poses: Comparison, slides: Comparison) -> Bool {
  tile = @first / tile_rows
  @first % tile_rows == 0
    and slides.rows.tile_size == 1
    and poses.columns.quads_per_pose <= @tile_size
    and @tile_size == poses.rows.tile_size
    and tile * @tile_size <= poses.rows.tiles.size
    and @tiles == poses.rows.tiles[tile * @tile_size..]
    and tile + @footprints.size <= slides.rows.tiles.size
    and @footprints == slides.rows.tiles[tile..tile + @footprints.size]
    and every r in 0..@footprints.size * tile_rows { @has_row(poses, slides, r) }
}

// The band's row `r` has its `width` cells from the run on. `cells` begins with that run's columns.
spec fn Band.has_cells<T: Cell>(
  self,
  poses: Comparison,
  slides: Comparison,
  r: Int,
  run: Int,
  width: Int,
  cells: [T],
) -> Bool {
  0 <= r < band_rows and every k in 0..width {
    poses.is_cell(slides, @slide_limit, @first + r, run * run_size + k, cells.get(@starts[r] + k))
  }
}

// The differences between two poses are s + a - b, so their squares expand as the formula says.
proof fn offsets_expand(first: Pose, second: Pose, s: [Int], a: [Int], b: [Int], size: Int) {
  require every at in 0..size {
    first.value(at) - second.value(at) == item(s, at) + item(a, at) - item(b, at)
  }

  claim range_list(0, size).sum(at => square(first.value(at) - second.value(at)))
    == product(s, s, size)
      + product(a, a, size)
      + 2 * product(s, a, size)
      + product(b, b, size)
      - 2 * product(s, b, size)
      - 2 * product(a, b, size)

  if size > 0 { offsets_expand(first, second, s, a, b, size - 1) }
}

// The most that two poses' values can differ by, if they can be compared as offsets.
const max_difference = bias + 2 * max_offset

proof fn squares_are_small(first: Pose, second: Pose, size: Int) {
  require 0 <= size,
    every at in 0..size { (first.value(at) - second.value(at)).abs() <= max_difference }
  claim range_list(0, size).sum(at => square(first.value(at) - second.value(at)))
    <= max_difference * max_difference * size

  if size > 0 {
    squares_are_small(first, second, size - 1)
    last = (first.value(size - 1) - second.value(size - 1)).abs()
    product_grows(last, last, max_difference, max_difference)
  }
}

// With all of its quads, a pair's sum is its distance, which is below 2^31.
proof fn sum_is_distance(poses: Comparison, row: Int, column: Int) {
  claim if poses.distance(row, column) is some(distance) {
    wraps_to(poses.sum(row, column, poses.columns.quads_per_pose), distance)
      and distance <= max_difference * max_difference * poses.columns.center.size
      and distance <= i32.max_value()
  }

  if poses.rows.offsets.poses.get(row) is some(first)
      and poses.columns.poses.get(column) is some(second) {
    (s, a, b) =
      (shift_of(poses.rows, poses.columns), poses.rows.offsets.at(row), poses.columns.at(column))
    offsets_expand(first, second, s, a, b, s.size)
    squares_are_small(first, second, s.size)
    kept_quads_are_enough(poses.columns, column, bias, -2, a)
  }
}

// A footprint has one quad. Its sum leaves out the row's term, which is too small to have wrapped.
proof fn slide_is_distance(slides: Comparison, row: Int, column: Int) {
  require slides.rows.tile_size == 1
  claim if slides.distance(row, column) is some(distance) {
    slides.row_terms.get(row) is some(term)
      and -1_000_000 <= term <= 1_000_000
      and wraps_to(slides.sum(row, column, 1), distance)
      and distance <= 1_000_000
  }

  if slides.distance(row, column) is not none {
    (s, a, b) = (
      shift_of(slides.rows, slides.columns),
      slides.rows.offsets.at(row),
      slides.columns.at(column),
    )
    sum_is_distance(slides, row, column)
    kept_quads_are_enough(slides.columns, column, bias, -2, a)
    weights_expand(b, bias, -2, a, 1)
    zeros_add_nothing(a, b, s.size, 4)
    zeros_add_nothing_to_total(b, s.size, 4)
    product_is_within(s, bias, a, max_offset, s.size)
    product_is_within(a, max_offset, a, max_offset, s.size)
  }
}

proof fn band_has_weights(band: Band, poses: Comparison, slides: Comparison, tile: Int, r: Int) {
  require band.is_of(poses, slides), 0 <= tile < band.footprints.size, 0 <= r < tile_rows

  spec row = band.first + tile * tile_rows + r
  claim slides.has_weights(band.footprints[tile][r], row, 0)
  claim every at in 0..band.tile_size {
    if band.tiles.get(tile * band.tile_size + at) is some(weights) {
      poses.has_weights(weights[r], row, at)
    }
  }
}

// A quad's product is the next part of the weighed sum.
proof fn quad_is_weighed(
  poses: Comparison,
  columns: Columns,
  run: Int,
  runs: Int,
  weights: [u8; 4],
  row: Int,
  k: Int,
  at: Int,
) {
  require columns.is_of(poses, run, runs),
    0 <= run,
    1 <= runs <= 2,
    0 <= k < runs * run_size,
    0 <= at < columns.left.size
  require run * run_size + k < poses.columns.count,
    are_weights(weights, bias, -2, poses.rows.offsets.at(row), at)
  claim poses.sum(row, run * run_size + k, at + 1)
    == poses.sum(row, run * run_size + k, at) + columns.product(weights, k, at)

  quads = half_of(columns.left[at], columns.right[at], k)
  prove poses.columns.is_half(quads, run * run_size + k - k % lanes, at)
}

proof fn tile_is_weighed(
  poses: Comparison,
  columns: Columns,
  run: Int,
  runs: Int,
  tile: [Weights],
  r: Int,
  row: Int,
  k: Int,
  quads: Int,
) {
  require columns.is_of(poses, run, runs),
    0 <= run,
    1 <= runs <= 2,
    0 <= k < runs * run_size,
    0 <= r < tile_rows
  require 0 <= quads <= min(columns.left.size, tile.size),
    row < poses.rows.offsets.count,
    run * run_size + k < poses.columns.count
  require every at in 0..quads { poses.has_weights(tile[at][r], row, at) }
  claim poses.sum(row, run * run_size + k, quads)
    == poses.sum(row, run * run_size + k, 0) + columns.tile_product(tile, r, k, quads)

  if quads > 0 {
    tile_is_weighed(poses, columns, run, runs, tile, r, row, k, quads - 1)
    quad_is_weighed(poses, columns, run, runs, tile[quads - 1][r], row, k, quads - 1)
  }
}

// Storing the sums of a tile's row `r` gives it its cells.
proof fn row_is_right<T: Cell>(
  band: Band,
  poses: Comparison,
  slides: Comparison,
  columns: Columns,
  prints: Columns,
  tile: Int,
  r: Int,
  run: Int,
  sums: [[Lanes; 2]],
  cells: [T],
) {
  spec in_band = tile * tile_rows + r

  require band.is_of(poses, slides),
    0 <= tile < band.footprints.size,
    0 <= r < tile_rows,
    0 <= run,
    1 <= sums.size <= 2
  require in_band < band_rows, 0 <= tile * band.tile_size <= band.tiles.size - columns.left.size
  require columns.is_of(poses, run, sums.size), prints.is_of(slides, run, sums.size)
  require columns.has_sums(
    sums,
    band.tiles[tile * band.tile_size..],
    r,
    band.terms[in_band],
    columns.left.size,
  )
  require every k in 0..sums.size * run_size {
    cells.get(band.starts[in_band] + k) is some(cell)
      and prints.is_stored(
        cell,
        lane_of(sums, k),
        band.footprints[tile][r],
        band.slide_limits[in_band],
        k,
      )
  }

  claim band.has_cells(poses, slides, in_band, run, sums.size * run_size, cells)

  row = band.first + in_band
  band_has_weights(band, poses, slides, tile, r)
  prove band.has_row(poses, slides, in_band)
  prove every k in 0..sums.size * run_size {
    poses.is_cell(
      slides,
      band.slide_limit,
      row,
      run * run_size + k,
      cells.get(band.starts[in_band] + k),
    )
  } by {
    column = run * run_size + k
    if poses.distance(row, column) is some(distance)
        and slides.distance(row, column) is some(slide) {
      tile_is_weighed(
        poses,
        columns,
        run,
        sums.size,
        band.tiles[tile * band.tile_size..],
        r,
        row,
        k,
        columns.left.size,
      )
      sum_is_distance(poses, row, column)
      prove lane_of(sums, k) == distance
      quad_is_weighed(slides, prints, run, sums.size, band.footprints[tile][r], row, k, 0)
      slide_is_distance(slides, row, column)
      sum = prints.terms[k] + prints.product(band.footprints[tile][r], k, 0)
      prove unless_slid<T>(lane_of(sums, k), sum, band.slide_limits[in_band])
        == if slide > band.slide_limit { T.signed_too_far } else { lane_of(sums, k) }
    }
  }
}
