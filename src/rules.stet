// The coach's rules, as someone who watches the steps would put them. Only claims use these.
import ./body { Feet }
import ./clip { Clip }
import ./playback { Step }
import ./sequence { Range, keeps_parts_whole, repetitions_seen }

// Each step is safe, and starts just where the one before it stopped.
pub spec fn follows_rules(clips: [Clip], steps: [Step]) -> Bool {
  (every step in steps { is_safe(clips, step) })
    and every i in 1..steps.size { carries_on(last_range(steps[i - 1]), first_range(steps[i])) }
}

// Repetitions and protected parts are only played whole. A blend touches none of them, and has the
// same feet planted throughout.
spec fn is_safe(clips: [Clip], step: Step) -> Bool {
  match step {
    :play(placed) => keeps_parts_whole(clips, placed.range)
    :blend(from, to) => {
      feet = clips.get(from.range.clip)?.feet.get(from.range.start) else return false
      can_blend(clips, from.range, feet) and can_blend(clips, to.range, feet)
    }
  }
}

spec fn can_blend(clips: [Clip], range: Range, feet: Feet) -> Bool {
  clip = clips.get(range.clip) else return false
  range.start < range.end <= clip.feet.size and every frame in range.start..range.end {
    not clip.is_protected(frame) and clip.feet[frame] == feet
  }
}

spec fn carries_on(before: Range, after: Range) -> Bool {
  after.clip == before.clip and after.start == before.end
}

// The exercise of each repetition that the steps play any of, in order.
pub spec fn repetitions_played(clips: [Clip], steps: [Step]) -> [Text] {
  steps.flat_map(step => repetitions_in(clips, step))
}

// A safe blend has none.
pub spec fn repetitions_in(clips: [Clip], step: Step) -> [Text] {
  :play(placed) = step else return []
  clip = clips.get(placed.range.clip) else return []
  repetitions_seen(clip.parts, placed.range)
}

// A step, apart from where it's placed on the floor.
pub spec type Move = play(Span) | blend(Span, Span)
pub spec data Span { clip: Int, start: Int, end: Int }

// Each range that has a frame, and a blend between each two ranges.
pub spec fn moves_of(ranges: [Range], blend_frames: Int) -> [Move] {
  last = ranges.last() else return []
  earlier = ranges[..ranges.size - 1]
  var moves = moves_of(earlier, blend_frames)
  if earlier.last() is some(before) {
    leaving = Span { clip: before.clip, start: before.end, end: before.end + blend_frames }
    entering = Span { clip: last.clip, start: last.start - blend_frames, end: last.start }
    moves = moves + [Move.blend(leaving, entering)]
  }

  if last.start < last.end { moves + [Move.play(span_of(last))] } else { moves }
}

pub spec fn span_of(range: Range) -> Span {
  Span { clip: range.clip, start: range.start, end: range.end }
}

pub spec fn move_of(step: Step) -> Move {
  match step {
    :play(placed) => :play(span_of(placed.range))
    :blend(from, to) => :blend(span_of(from.range), span_of(to.range))
  }
}

// The range that a step starts in, and the one that it ends in.
spec fn first_range(step: Step) -> Range {
  match step {
    :play(placed) | :blend(placed, _) => placed.range
  }
}

pub spec fn last_range(step: Step) -> Range {
  match step {
    :play(placed) | :blend(_, placed) => placed.range
  }
}
