// Compares every frame that may be blended with every other, and keeps the best crossing points.
// Frames that are protected, or whose planted feet differ, aren't compared, since no distance
// could make them a crossing.
import parallel
import ./body { Feet }
import ./clip { BlendFrames, Clip }
import ./distances { Matrix, Packed, too_far }
import ./sections { Section, max_starts, sections_of }

// A frame of the library. `clip` is an index into its clips.
pub data Spot { clip: u32, frame: u32 }
pub Spot is Ordered

// The frames from `a` on can be blended with the frames from `b` on, in either direction.
// `distance` is that of the blend's farthest pair of frames.
pub data Crossing { a: Spot, b: Spot, distance: u32 }

// `max_distance` limits the distance between two blended poses. That's spread over every joint, so
// `max_slide` limits how far apart their planted feet are, in mm.
pub data Smoothness { blend_frames: BlendFrames, max_distance: Size, max_slide: Size }

// Two batches of this size, and the distances between them, fit in a core's cache.
const batch_frames = 256

// Sections that have the same feet planted, with the poses that their blends cover.
type Batch { members: List<Member>, poses: Packed, footprints: Packed }

// A section in a batch. `offset` is where its first frame is among the batch's poses.
data Member { first: Spot, count: Size, offset: Size }

// The crossings are in an order that depends only on the clips and `smoothness`.
pub fn find(clips: [Clip], smoothness: Smoothness) -> List<Crossing> {
  sections = clips.map(clip => sections_of(clip, smoothness.blend_frames))
  var crossings = List<Crossing>()
  for feet in Feet.all {
    batches = batches_of(clips, sections, feet, smoothness.blend_frames)
    found = parallel.filled_by(batches.size, i => search(batches[i], batches[i..], smoothness))
    for some_crossings in take found { crossings.append(some_crossings) }
  }

  crossings
}

fn batches_of(
  clips: [Clip],
  sections: [List<Section>],
  feet: Feet,
  blend_frames: BlendFrames,
) -> List<Batch> {
  // Long blends get larger batches, or most of each batch would repeat the one before.
  capacity = max(batch_frames, 4 * blend_frames)
  var batches = List<Batch>(), members = List<Member>(), spots = List<Spot>()
  for clip, clip_sections in sections {
    for section in clip_sections {
      if section.feet != feet { continue }
      first = Spot { clip: u32(clip), frame: u32(section.first) }
      frames = section.count + blend_frames - 1
      if spots.size + frames - shared_frames(spots, first) > capacity {
        batches.push(pack(clips, replace(edit members, []), replace(edit spots, [])))
      }

      shared = shared_frames(spots, first)
      members.push(Member { first, count: section.count, offset: spots.size - shared })
      for i in shared..frames { spots.push(Spot { ..first, frame: first.frame + u32(i) }) }
    }
  }

  if not members.is_empty() { batches.push(pack(clips, members, spots)) }
  batches
}

// A section's last blends run into the next section. This counts the frames from `first` on that
// `spots` already ends with.
fn shared_frames(spots: [Spot], first: Spot) -> Size {
  last = spots.last() else return 0
  if last >= first { Int(last.frame - first.frame) + 1 } else { 0 }
}

fn pack(clips: [Clip], take members: List<Member>, spots: [Spot]) -> Batch {
  Batch {
    members,
    poses: Packed.of(spots.size, i => clips[spots[i].clip].poses[spots[i].frame]),
    footprints: Packed.of(spots.size, i => clips[spots[i].clip].footprints[spots[i].frame]),
  }
}

// Finds the crossings from one batch's sections to themselves and to later ones.
fn search(batch: Batch, others: [Batch], smoothness: Smoothness) -> List<Crossing> {
  // A limit that doesn't fit is above any real distance, so it rules nothing out.
  slide_limit = u32.of(i128(smoothness.max_slide) * smoothness.max_slide) else too_far
  var crossings = List<Crossing>(), matrix = Matrix.new(), slides = Matrix.new()
  for other in others {
    matrix.compare(batch.poses, other.poses)
    slides.compare(batch.footprints, other.footprints)
    matrix.rule_out(slides, slide_limit)
    for rows in batch.members {
      for columns in other.members {
        if columns.first < rows.first { continue }
        if best_crossing(matrix, rows, columns, smoothness) is some(best) { crossings.push(best) }
      }
    }
  }

  crossings
}

// A blend is a diagonal of the matrix. Each lane follows the blends that start in one column. Of
// equally good crossings, the one with the earliest `b` wins, and then the earliest `a`.
simd fn best_crossing(
  matrix: Matrix,
  rows: Member,
  columns: Member,
  smoothness: Smoothness,
) -> Crossing? {
  // A frame is always like its neighbors, so within a clip, a blend's two sides mustn't overlap.
  overlap = if rows.first.clip == columns.first.clip {
    max(Int(rows.first.frame) + smoothness.blend_frames - columns.first.frame, -max_starts)
  } else {
    -max_starts
  }

  var best = [too_far; max_starts], best_row = [u32(0); max_starts]
  for row in 0..rows.count {
    first_column = i32(overlap + row)
    var farthest = [u32(0); max_starts]
    for k in 0..max_starts {
      farthest[k] = if i32(k) < first_column { too_far } else { 0 }
    }

    for step in 0..smoothness.blend_frames {
      cells = matrix.run(rows.offset + row + step, columns.offset + step)[..max_starts]
      for k in 0..max_starts { farthest[k] = max(farthest[k], cells[k]) }
    }

    this_row = u32(row)
    for k in 0..max_starts {
      best_row[k] = if farthest[k] < best[k] { this_row } else { best_row[k] }
      best[k] = min(best[k], farthest[k])
    }
  }

  var column = 0
  for k in 1..columns.count {
    if best[k] < best[column] { column = k }
  }

  if best[column] == too_far or best[column] > smoothness.max_distance { return none }
  Crossing {
    a: Spot { ..rows.first, frame: rows.first.frame + best_row[column] },
    b: Spot { ..columns.first, frame: columns.first.frame + u32(column) },
    distance: best[column],
  }
}
