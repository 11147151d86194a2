// Compares every frame that may be blended with every other, and keeps the best crossing points.
// A pair is left out only if it can't be part of a crossing: a frame is protected, their planted
// feet differ, or their batches' bounds are too far apart.
import parallel
import ./batches { Batch, Member }
import ./blends { Best, Blends }
import ./block { Block }
import ./clip { BlendFrames }
import ./distances { lanes }
import ./matrix { Cell, Matrix, run_size }
import ./offsets { Comparison, band_rows }
import ./sections { max_starts }

// The best crossing between each two sections that have one. The two sides of a crossing can be
// blended in either direction, and its distance is that of their farthest pair of frames.
pub data Crossings { batches: List<Outline>, blocks: List<Block> }

// What's kept of a batch once it has been compared.
pub data Outline { clip: Size, members: List<Member> }

// `max_distance` limits the distance between two blended poses. That's spread over every joint, so
// `max_slide` limits how far apart their planted feet are, in mm.
pub data Smoothness { blend_frames: BlendFrames, max_distance: Size, max_slide: Size }

// The batches are in the order of their clips.
pub fn find(take batches: List<Batch>, smoothness: Smoothness) -> Crossings {
  blocks = parallel.filled_by(batches.size, rows => {
    if smoothness.max_distance < u16.max_value() {
      blocks_from<u16>(batches, rows, smoothness)
    } else {
      blocks_from<u32>(batches, rows, smoothness)
    }
  })

  Crossings {
    batches: batches.map(batch => Outline { clip: batch.clip, members: batch.members }),
    blocks: blocks.flatten(),
  }
}

// The crossings from one batch to itself and to later ones.
fn blocks_from<T: Cell>(batches: [Batch], rows: Size, smoothness: Smoothness) -> List<Block> {
  var search = Search<T> { smoothness }, found = List<Block>()
  batch = batches[rows]
  var comparison: Comparison? = if batch.poses is :close(close) {
    Comparison.new(close)
  } else {
    none
  }

  for columns in rows..batches.size {
    other = batches[columns]
    if not may_cross(batch, other, smoothness) { continue }
    if edit comparison is some(bytes) and other.poses is :close(close) and bytes.start(close) {
      search.compare(
        batch,
        other,
        band_rows,
        (first, edit matrix) => bytes.fill_band(first, close, edit matrix),
      )
    } else {
      batch.with_packed(a => other.with_packed(b => {
        search.compare(
          batch,
          other,
          lanes,
          (first, edit matrix) => distances.fill_panel(a, first / lanes, b, edit matrix),
        )
      }))
    }

    found.push(Block.of(rows, columns, search.present, search.found) else continue)
  }

  found
}

fn may_cross(a: Batch, b: Batch, smoothness: Smoothness) -> Bool {
  a.feet == b.feet and a.bounds.least_distance(b.bounds) <= smoothness.max_distance
}

// A limit that doesn't fit is above any real slide, so it rules nothing out.
fn Smoothness.slide_limit(self) -> u32 {
  u32.of(i128(@max_slide) * @max_slide) else u32.max_value()
}

type Search<T> {
  smoothness: Smoothness,
  matrix: Matrix<T> = Matrix.new(),
  blends: Blends<T> = Blends.new(),
  // The latest crossings, as `Block.of` takes them.
  present: List<u32> = [],
  found: List<Best> = [],
}

// Finds the crossings from one batch's sections to those of a later batch, or of the same one.
// `fill` works out the distances of `at_once` rows, from the one that it's given on.
fn Search.compare<T: Cell>(
  edit self,
  rows: Batch,
  columns: Batch,
  at_once: Size,
  fill: fn(Size, edit Matrix<T>),
) {
  frames = @smoothness.blend_frames
  starts = columns.size - frames + 1
  @matrix.reset(max_starts + frames + at_once - 2, columns.size)
  @present.clear()
  @found.clear()

  // Most pairs of batches have no blend that drags a foot. So slides are only ruled out once the
  // best blend has turned out to have one, and `checked` is the first row that hasn't been.
  var filled = 0, checked: Size? = none
  for section in rows.members {
    end = section.offset + section.count + frames - 1
    while filled < end {
      fill(filled, edit @matrix)
      filled += at_once
    }

    if rows.clip == columns.clip { @rule_out_overlaps(section, columns) }
    if checked is none {
      @blends.find(@matrix, section.offset, section.count, starts, frames)
      if @keep_best(rows, section, columns) { continue }
    }

    @rule_out_slides(rows, checked else section.offset, end, columns)
    checked = end
    @blends.find(@matrix, section.offset, section.count, starts, frames)
    if not @keep_best(rows, section, columns) { panic("no blend that's left drags a foot") }
  }
}

fn Search.rule_out_slides<T: Cell>(edit self, rows: Batch, first: Size, end: Size, columns: Batch) {
  limit = @smoothness.slide_limit()
  for row in first..end {
    edit cells = @matrix.run(row, 0, columns.size.round_up(run_size))
    rows.footprints.rule_out(row, columns.footprints, limit, edit cells)
  }
}

// A frame is always like its neighbors, so within a clip, a blend's two sides mustn't overlap.
// Earlier frames are ruled out too, or each crossing would be found from both of its sides.
fn Search.rule_out_overlaps<T: Cell>(edit self, section: Member, columns: Batch) {
  frames = @smoothness.blend_frames
  for i in 0..section.count {
    too_early = columns.poses_before(section.first + i + frames, frames)
    @matrix.run(section.offset + i, 0, too_early).fill(T.too_far)
  }
}

// Keeps the best blend from a section to each of the columns' sections. If one of those drags a
// foot, it keeps none and returns false.
simd fn Search.keep_best<T: Cell>(edit self, rows: Batch, section: Member, columns: Batch) -> Bool {
  (frames, slide_limit) = (@smoothness.blend_frames, @smoothness.slide_limit())
  before = @found.size
  var present: u32 = 0
  for i, other in columns.members {
    best = @blends.best_among(other.offset, other.count)
    if best.distance == u32.max_value() or best.distance > @smoothness.max_distance { continue }
    (row, column) = (section.offset + best.row, other.offset + best.column)
    if rows.footprints.drags(row, columns.footprints, column, frames, slide_limit) {
      @found.truncate(before)
      return false
    }

    present |= u32(1) << i
    @found.push(best)
  }

  @present.push(present)
  true
}
