// Random libraries. The figure holds only a few positions, so that clips often meet.
import random
import ./body { Frame }
import ./clip { BlendFrames, Clip, Part }
import ./crossings { Smoothness }
import ./figures { clip_of, figure }
import ./motion_graph { MotionGraph }

pub const exercises: List<Text> = ["squat", "lunge", "reach"]

// Each clip has up to `scenes` stretches of up to `length` frames, some of which are marked.
pub fn random_clips(edit rng: random.Rng, scenes: Size, length: Size) -> List<Clip> {
  List.filled_by(1 + rng.below(4), i => {
    var frames = List<Frame>(), parts = List<Part>()
    for _ in 0..1 + rng.below(scenes) {
      start = frames.size
      hand = if rng.below(3) == 0 { 300 } else { 0 }
      left_foot = if rng.below(6) == 0 { 200 } else { 0 }
      step = if rng.below(3) == 0 { 8 } else { 0 }
      noise = 1 + 10 * rng.below(3)
      for _ in 0..1 + rng.below(length) {
        frames.push(figure(hand + rng.below(noise), left_foot, step))
      }

      kind = rng.below(8)
      if kind <= exercises.size {
        parts.push(Part { start, end: frames.size, exercise: exercises.get(kind) })
      }
    }

    clip_of("clip{i}", frames, parts)
  })
}

pub fn graph_of(clips: [Clip], blend_frames: BlendFrames = 4) -> MotionGraph {
  found = crossings.find(clips, Smoothness { blend_frames, max_distance: 2000, max_slide: 45 })
  MotionGraph.new(clips, found, blend_frames)
}
