import random
import ./figures { clip_of, clips_of, figure, repetition }
import ./gyms { graph_of }

// Every two sections can be joined. This is the search as it is when no node is known to be live.
test "the search for dead ends doesn't grow with the square of the sections" (seed: u32) {
  var rng = random.new(seed)
  captures = List.filled_by(1 + rng.below(3), i => {
    parts = List.filled_by(20 + rng.below(20), k => repetition("squat", 4 * k, 4 * k + 1))
    clip_of("clip{i}", List.filled_by(4 * parts.size, _ => figure(rng.below(9))), parts)
  })

  (clips, motion) = (clips_of(captures), graph_of(captures, blend_frames: 2))
  var firsts: List<Size> = [1]
  for i, clip in clips { firsts.push(firsts[i] + clip.length() + 1) }
  moves = moves_of(clips, motion, Numbering { known: List.filled(clips.size, 0), firsts })
  expect moves.targets.size <= moves.node_count + 2 * clips.size * motion.junctions.size
}
