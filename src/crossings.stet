// Compares every frame that may be blended with every other, and keeps the best crossing points.
// A pair is left out only if it can't be part of a crossing: a frame is protected, their planted
// feet differ, or their batches' bounds are too far apart.
import parallel
import ./batches { Batch, Member, batches_of }
import ./blends { Blends }
import ./clip { BlendFrames, Clip }
import ./distances { lanes }
import ./matrix { Matrix, run_size, too_far }
import ./sections { max_starts }

// A frame of the library. `clip` is an index into its clips.
pub data Spot { clip: u32, frame: u32 }
pub Spot is Ordered

// The frames from `a` on can be blended with the frames from `b` on, in either direction.
// `distance` is that of the blend's farthest pair of frames.
pub data Crossing { a: Spot, b: Spot, distance: u32 }

// `max_distance` limits the distance between two blended poses. That's spread over every joint, so
// `max_slide` limits how far apart their planted feet are, in mm.
pub data Smoothness { blend_frames: BlendFrames, max_distance: Size, max_slide: Size }

// The crossings are in an order that depends only on the clips and `smoothness`.
pub fn find(clips: [Clip], smoothness: Smoothness) -> List<Crossing> {
  batches =
    parallel.filled_by(clips.size, i => batches_of(clips[i], i, smoothness.blend_frames)).flatten()
  parallel
    .filled_by(batches.size, i => {
      var search = Search { smoothness }
      for other in batches[i..] {
        if may_cross(batches[i], other, smoothness) { search.compare(batches[i], other) }
      }

      take search.found
    })
    .flatten()
}

fn may_cross(a: Batch, b: Batch, smoothness: Smoothness) -> Bool {
  a.feet == b.feet and a.bounds.least_distance(b.bounds) <= smoothness.max_distance
}

// A limit that doesn't fit is above any real slide, so it rules nothing out.
fn Smoothness.slide_limit(self) -> u32 { u32.of(i128(@max_slide) * @max_slide) else too_far }

type Search {
  smoothness: Smoothness,
  matrix: Matrix = Matrix.new(),
  blends: Blends = Blends.new(),
  found: List<Crossing> = [],
}

// Finds the crossings from one batch's sections to those of a later batch, or of the same one.
fn Search.compare(edit self, rows: Batch, columns: Batch) {
  frames = @smoothness.blend_frames
  width = columns.size.round_up(run_size)
  @matrix.reset(max_starts + frames + lanes, columns.size)
  var filled = 0
  for section in rows.members {
    while filled < section.offset + section.count + frames - 1 {
      distances.fill_panel(rows.poses, filled / lanes, columns.poses, edit @matrix)
      for row in filled..filled + lanes {
        limit = @smoothness.slide_limit()
        rows.footprints.rule_out(row, columns.footprints, limit, edit @matrix.run(row, 0, width))
      }

      filled += lanes
    }

    if rows.clip == columns.clip { @rule_out_overlaps(section, columns) }
    @blends.find(@matrix, section.offset, section.count, columns.size - frames + 1, frames)
    @keep_best(rows, section, columns)
  }
}

// A frame is always like its neighbors, so within a clip, a blend's two sides mustn't overlap.
// Earlier frames are ruled out too, or each crossing would be found from both of its sides.
fn Search.rule_out_overlaps(edit self, section: Member, columns: Batch) {
  frames = @smoothness.blend_frames
  for i in 0..section.count {
    too_early = columns.poses_before(section.first + i + frames, frames)
    @matrix.run(section.offset + i, 0, too_early).fill(too_far)
  }
}

simd fn Search.keep_best(edit self, rows: Batch, section: Member, columns: Batch) {
  for other in columns.members {
    best = @blends.best_among(other.offset, other.count)
    if best.distance == too_far or best.distance > @smoothness.max_distance { continue }
    @found.push(Crossing {
      a: Spot { clip: u32(rows.clip), frame: u32(section.first + best.row) },
      b: Spot { clip: u32(columns.clip), frame: u32(other.first + best.column) },
      distance: best.distance,
    })
  }
}
