// Random libraries. The figure holds only a few positions, so that clips often meet.
import random
import vectors { vec3 }
import ./batches { Batch, batches_of }
import ./body { FrameRate }
import ./clip { BlendFrames, Capture, Clip, Part }
import ./costs { Costs }
import ./crossings { Crossings }
import ./figures { clip_of, clips_of, figure, in_millimetres, library_of, moved, rig }
import ./gym { Gym }
import ./motion_graph { Join, MotionGraph, Spot }
import ./placement { Placement, Point }
import ./recording { Frame }
import ./sequence { Range }
import ./smoothness { Smoothness }

pub const exercises: List<Text> = ["squat", "lunge", "reach"]

// Each clip has up to `scenes` scenes of up to `length` frames, some of which are marked.
pub fn random_clips(edit rng: random.Rng, scenes: Size, length: Size) -> List<Capture> {
  List.filled_by(1 + rng.below(4), i => {
    var frames = List<Frame>(), parts = List<Part>()
    for _ in 0..1 + rng.below(scenes) {
      start = frames.size
      hand = if rng.below(3) == 0 { 300 } else { 0 }
      left_foot = if rng.below(6) == 0 { 200 } else { 0 }
      step = if rng.below(3) == 0 { 8 } else { 0 }
      noise = 1 + 10 * rng.below(3)
      for _ in 0..1 + rng.below(length) {
        frames.push(figure(hand + rng.below(noise), left_foot, step))
      }

      kind = rng.below(8)
      if kind <= exercises.size {
        parts.push(Part { start, end: frames.size, exercise: exercises.get(kind) })
      }
    }

    clip_of("clip{i}", frames, parts)
  })
}

// Clips with nothing marked, whose feet are near the limits of being planted. The figure faces any
// way and may glide, and each foot has a height and a speed of its own.
pub fn shuffling_clips(edit rng: random.Rng, rate: FrameRate, length: Size) -> List<Capture> {
  List.filled_by(3, i => {
    placement = random_placement(edit rng)
    glide = random_velocity(edit rng)
    feet = List.filled_by(2, _ => ([0.0, 0.0, 45.0, 52.0][rng.below(4)], random_velocity(edit rng)))
    frames = List.filled_by(1 + rng.below(length), at => {
      seconds = F64(at) / F64(rate)
      var frame = figure(hand: rng.below(9))
      for side, (height, velocity) in feet {
        frame[3 + side] += velocity.scale(seconds) + vec3(0.0, height + F64(rng.below(3)), 0.0)
      }

      in_millimetres(moved(frame.map(point => point + glide.scale(seconds)), placement))
    })

    clip_of("clip{i}", frames, rate: rate)
  })
}

// Takes of the first two exercises, in which the figure is mostly still. Its hand and its left foot
// drift, so the nearest blends are at the edges of the unmarked frames, and may jerk the foot.
pub fn drifting_takes(edit rng: random.Rng) -> List<Capture> {
  List.filled_by(1 + rng.below(2), i => {
    var parts = List<Part>(), length = 0
    for done in 0..1 + rng.below(2) {
      start = length + [2, 16, 18][rng.below(3)]
      length = start + 2
      is_protected = done > 0 and rng.below(2) == 0
      parts.push(Part {
        start,
        end: length,
        exercise: if is_protected { none } else { exercises.get(i) },
      })
    }

    length += [2, 16, 18][rng.below(3)]
    (hand, rise) = (rng.below(40), rng.below(9) - 4)
    heights = [0, 1].map(_ => [0, 0, 25, 50][rng.below(4)])
    clip_of(
      "clip{i}",
      List.filled_by(length, at => {
        figure(hand + rise * at / 3, heights[0] + (heights[1] - heights[0]) * at / length)
      }),
      parts,
    )
  })
}

// Anywhere on the floor, facing any way. Half are drawn from a few directions, so that some face
// right along an axis.
pub fn random_placement(edit rng: random.Rng) -> Placement {
  most = [4, 1000][rng.below(2)]
  direction = vec3(F64(rng.below(2 * most + 1) - most), 0.0, F64(rng.below(2 * most + 1) - most))
  Placement.at(vec3(F64(rng.below(4000)), 0.0, F64(rng.below(4000))), direction)
}

// In mm a second, along the floor.
fn random_velocity(edit rng: random.Rng) -> Point {
  most = [0, 0, 150, 400][rng.below(4)]
  vec3(F64(rng.below(2 * most + 1) - most), 0.0, F64(rng.below(2 * most + 1) - most))
}

pub fn crossings_of(clips: [Capture], smoothness: Smoothness, rate: FrameRate = 30) -> Crossings {
  var batches = List<Batch>()
  for index, clip in clips {
    batches.append(batches_of(clip, index, rig(rate), smoothness.blend_frames))
  }

  crossings.find(batches, rig(rate), smoothness)
}

pub fn graph_of(clips: [Capture], blend_frames: BlendFrames = 4) -> MotionGraph {
  found = crossings_of(clips, Smoothness { blend_frames, max_distance: 2000, max_slide: 45 })
  MotionGraph.new(clips_of(clips), found, blend_frames)
}

// Its rig has 10 frames a second, so that a time in tenths of a second is that many frames.
pub fn gym_of(captures: [Capture], stills: [Range] = [], blend_frames: BlendFrames = 4) -> Gym {
  Gym {
    loaded: library_of(captures, rate: 10),
    motion: graph_of(captures, blend_frames),
    costs: Costs { frame_rate: 30, max_distance: 2000 },
    stills,
  }
}

// Stands in for the still stretches: some runs of unprotected frames, with the same feet planted.
pub fn random_stills(edit rng: random.Rng, clips: [Clip]) -> List<Range> {
  rarity = [2, 8, 40][rng.below(3)]
  var stills = List<Range>()
  for index, clip in clips {
    var start = 0
    while start < clip.length() {
      length = 2 + rng.below(4)
      is_still = rng.below(rarity) == 0 and clip.blend_feet(start, length) is not none
      if is_still {
        stills.push(Range { clip: index, start, end: start + length })
      }

      start += if is_still { length } else { 1 }
    }
  }

  stills
}

pub fn has_frame(ranges: [Range], clip: Int, frame: Int) -> Bool {
  ranges.any(range => range.clip == clip and range.start <= frame < range.end)
}

pub fn joins_of(motion: MotionGraph) -> List<Join> {
  motion.junctions.flat_map(junction => motion.joins_from(junction))
}

// The frames from `a` on can be blended with those from `b` on, which come later in the library.
pub data Crossing { a: Spot, b: Spot, distance: u32 }

pub fn listed(found: Crossings) -> List<Crossing> {
  var all = List<Crossing>()
  for block in found.blocks {
    (rows, columns) = (found.batches[block.rows], found.batches[block.columns])
    for row, member in rows.members {
      block.each_in_row(row, (column, best) => all.push(Crossing {
        a: Spot { clip: u32(rows.clip), frame: u32(member.first + best.row) },
        b: Spot {
          clip: u32(columns.clip),
          frame: u32(columns.members[column].first + best.column),
        },
        distance: best.distance,
      }))
    }
  }

  all
}
