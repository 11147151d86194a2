// Compares every frame that may be blended with every other, and keeps the best crossing points.
// A pair is left out only if it can't be part of a crossing: a frame is protected, their planted
// feet differ, or a bound shows that their batches are too far apart.
import parallel
import ./batches { Batch, Member }
import ./blends { Best, Blends }
import ./block { Block }
import ./body { Rig }
import ./comparison { Comparison, Rows }
import ./distances { lanes }
import ./footwork { Trial }
import ./matrix { Cell, Matrix, run_size }
import ./pose { squared_distance }
import ./products { blend_distance }
import ./sections { max_starts }
import ./smoothness { Smoothness }

// The best crossing between each two sections that have one. The two sides of a crossing can be
// blended in either direction without changing which feet are planted, and its distance is that of
// their farthest pair of frames.
pub data Crossings { batches: List<Outline>, blocks: List<Block> }

// What's kept of a batch once it has been compared.
pub data Outline { clip: Size, members: List<Member> }

// The batches are in the order of their clips.
pub fn find(take batches: List<Batch>, rig: Rig, smoothness: Smoothness) -> Crossings {
  outlines = batches.map(batch => Outline { clip: batch.clip, members: batch.members })
  var blocks = List<Block>()

  // A wave compares a few batches with themselves and all later ones. They're then dropped, so the
  // poses make way for the crossings.
  while not batches.is_empty() {
    done = outlines.size - batches.size
    count = min(wave_size, batches.size)
    found = compare_wave(batches, count, done, rig, smoothness)
    for some_blocks in take found { blocks.append(some_blocks) }
    batches.remove_range(0, count)
  }

  Crossings { batches: outlines, blocks }
}

// Smaller waves leave the cores idle more often, and larger ones hold on to more poses.
const wave_size = 16

// A batch's poses and footprints, laid out as rows.
data CloseRows { poses: Rows, footprints: Rows }

// Compares the first `count` batches with all of them. `done` is the number of the first.
fn compare_wave(
  batches: [Batch],
  count: Size,
  done: Size,
  rig: Rig,
  smoothness: Smoothness,
) -> List<List<Block>> {
  wave = parallel.filled_by(count, i => {
    :close(poses, footprints) = batches[i].poses else return none
    some(CloseRows { poses: Rows.of(poses), footprints: Rows.of(footprints) })
  })

  // The first batches have the fewest rows to compare, so doing them last keeps every core busy.
  parallel.filled_by(batches.size, i => {
    columns = batches.size - 1 - i
    rows = wave[..min(count, columns + 1)]
    if smoothness.max_distance < u16.max_value() {
      blocks_to<u16>(batches, rows, columns, done, rig, smoothness)
    } else {
      blocks_to<u32>(batches, rows, columns, done, rig, smoothness)
    }
  })
}

// The crossings from a wave's batches to one batch.
fn blocks_to<T: Cell>(
  batches: [Batch],
  wave: [CloseRows?],
  columns: Size,
  done: Size,
  rig: Rig,
  smoothness: Smoothness,
) -> List<Block> {
  var finder = Finder<T> { smoothness, trial: Trial.new(rig, smoothness.blend_frames) }
  var found = List<Block>()
  other = batches[columns]
  for rows, close in wave {
    batch = batches[rows]
    if not may_cross(batch, other, smoothness) { continue }
    finder.present.clear()
    finder.found.clear()
    if close is some(laid_out)
        and other.poses is :close(poses, footprints)
        and Comparison.of(laid_out.poses, poses) is some(apart)
        and Comparison.of(laid_out.footprints, footprints) is some(slides) {
      finder.compare_close(batch, other, apart, slides, is_same: rows == columns)
    } else {
      finder.compare_spread(batch, other)
    }

    found.push(Block.of(done + rows, done + columns, finder.present, finder.found) else continue)
  }

  found
}

fn may_cross(a: Batch, b: Batch, smoothness: Smoothness) -> Bool {
  // Batches with other feet planted are never joined.
  claim if result { a.feet == b.feet }

  // Any others are only skipped if none of their poses are close enough.
  claim if a.feet == b.feet and not result {
    every first in a.poses.listed() {
      every second in b.poses.listed() { squared_distance(first, second) > smoothness.max_distance }
    }
  }

  a.feet == b.feet and a.bounds.least_distance(b.bounds) <= smoothness.max_distance
}

fn may_blend(poses: Comparison, smoothness: Smoothness) -> Bool {
  spec rows = poses.rows.offsets.poses
  spec columns = poses.columns.poses
  spec frames = smoothness.blend_frames

  // Two batches are only skipped if none of their blends is close enough.
  claim if not result {
    every row in 0..=rows.size - frames {
      every column in 0..=columns.size - frames {
        blend_distance(rows, row, columns, column, frames) > smoothness.max_distance
      }
    }
  }

  poses.least_distance(smoothness.blend_frames) <= smoothness.max_distance
}

// Finds the crossings between two batches at a time, and keeps its buffers from one pair to the
// next.
type Finder<T> {
  smoothness: Smoothness,
  trial: Trial,
  matrix: Matrix<T> = Matrix.new(),
  blends: Blends<T> = Blends.new(),
  // The latest crossings, as `Block.of` takes them.
  present: List<u32> = [],
  found: List<Best> = [],
}

fn Finder.compare_close<T: Cell>(
  edit self,
  rows: Batch,
  columns: Batch,
  poses: Comparison,
  slides: Comparison,
  is_same: Bool,
) {
  if not may_blend(poses, @smoothness) { return }
  slide_limit = @smoothness.slide_limit()
  @compare(rows, columns, (first, end, edit matrix) => {
    // Within a batch, the columns before a row would only be ruled out as overlaps.
    poses.fill_band(slides, slide_limit, first, end, if is_same { first } else { 0 }, edit matrix)
  })
}

fn Finder.compare_spread<T: Cell>(edit self, rows: Batch, columns: Batch) {
  slide_limit = @smoothness.slide_limit()
  rows.with_packed((row_poses, row_footprints) => columns.with_packed((poses, footprints) => {
    @compare(rows, columns, (first, _, edit matrix) => {
      distances.fill_panel(row_poses, first / lanes, poses, edit matrix)
      distances.rule_out(row_footprints, first / lanes, footprints, slide_limit, edit matrix)
      first + lanes
    })
  }))
}

// Finds the crossings from one batch's sections to those of a later batch, or of the same one.
// `fill` is given a range of rows, works out some from its start on, and returns where it got to.
// That may be up to a panel past the end.
fn Finder.compare<T: Cell>(
  edit self,
  rows: Batch,
  columns: Batch,
  fill: fn(Size, Size, edit Matrix<T>) -> Size,
) {
  frames = @smoothness.blend_frames
  @matrix.reset(max_starts + frames + lanes, columns.size)
  var filled = 0
  for section in rows.members {
    end = section.offset + section.count + frames - 1
    while filled < end { filled = fill(filled, end, edit @matrix) }
    if rows.clip == columns.clip { @rule_out_overlaps(section, columns) }
    @blends.find(@matrix, section.offset, section.count, columns.size - frames + 1, frames)
    @keep_best(rows, section, columns)
  }
}

// A frame is always like its neighbors, so within a clip, a blend's two sides mustn't overlap.
// Earlier frames are ruled out too, or each crossing would be found from both of its sides.
fn Finder.rule_out_overlaps<T: Cell>(edit self, section: Member, columns: Batch) {
  frames = @smoothness.blend_frames
  for i in 0..section.count {
    too_early = columns.poses_before(section.first + i + frames, frames)
    @matrix.run(section.offset + i, 0, too_early).fill(T.too_far)
  }
}

// Keeps the best of the latest blends to each of the columns' sections.
simd fn Finder.keep_best<T: Cell>(edit self, rows: Batch, section: Member, columns: Batch) {
  limit = min(@smoothness.max_distance, T.too_far.distance() - 1)
  var present: u32 = 0
  for i, other in columns.members {
    var best = @blends.best_among(other.offset, other.count)
    if best.distance > limit { continue }
    (a, b) = (rows.side(section, best.row), columns.side(other, best.column))
    if not @trial.quickly_keeps_feet(rows.feet, a, b) {
      best = @best_that_keeps_feet(rows, section, columns, other, limit) else continue
    }

    present |= u32(1) << i
    @found.push(best)
  }

  @present.push(present)
}

// The nearest blend has turned out to change the planted feet, so this tries the nearest that
// starts in each column. Trying them all would take 32 times as long. The earliest column wins a
// tie.
fn Finder.best_that_keeps_feet<T: Cell>(
  edit self,
  rows: Batch,
  section: Member,
  columns: Batch,
  other: Member,
  limit: Int,
) -> Best? {
  var best: Best? = none, most = limit
  for column in 0..other.count {
    next = @blends.best_in_column(other.offset, column)
    if next.distance > most { continue }
    (a, b) = (rows.side(section, next.row), columns.side(other, column))
    if @trial.quickly_keeps_feet(rows.feet, a, b) { (best, most) = (next, Int(next.distance) - 1) }
  }

  best
}
