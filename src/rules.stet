// The coach's rules, as someone who watches the steps would put them. Only claims use these.
import ./body { Feet }
import ./clip { Clip }
import ./placement { Placement }
import ./playback { Step }
import ./sequence { Range, Wait, Waits, can_wait_in, keeps_parts_whole, repetitions_seen }

// Each step is safe, and starts just where the one before it stopped.
pub spec fn follows_rules(clips: [Clip], steps: [Step]) -> Bool {
  (every step in steps { is_safe(clips, step) })
    and every i in 1..steps.size { carries_on(last_range(steps[i - 1]), first_range(steps[i])) }
}

// Repetitions and protected parts are only played whole. A blend touches none of them, and has the
// same feet planted throughout, and the same goes for a wait.
spec fn is_safe(clips: [Clip], step: Step) -> Bool {
  match step {
    :play(placed) => keeps_parts_whole(clips, placed.range)
    :blend(from, to) => {
      feet = clips.get(from.range.clip)?.feet.get(from.range.start) else return false
      can_blend(clips, from.range, feet) and can_blend(clips, to.range, feet)
    }
    :wait(waiting) => can_wait_in(clips, waiting.stretch.range) and waiting.starts_in_stretch()
  }
}

spec fn can_blend(clips: [Clip], range: Range, feet: Feet) -> Bool {
  clip = clips.get(range.clip) else return false
  range.start < range.end <= clip.feet.size and every frame in range.start..range.end {
    not clip.is_protected(frame) and clip.feet[frame] == feet
  }
}

spec fn carries_on(before: Span, after: Span) -> Bool {
  after.clip == before.clip and after.start == before.end
}

// A wait is placed like the step before it, and so is the start of the step after it.
pub spec fn waits_stay_put(steps: [Step]) -> Bool {
  every i in 1..steps.size {
    if steps[i - 1] is :wait(_) or steps[i] is :wait(_) {
      identical(last_placement(steps[i - 1]), first_placement(steps[i]))
    }
  }
}

spec fn first_placement(step: Step) -> Placement {
  match step {
    :play(placed) | :blend(placed, _) => placed.placement
    :wait(waiting) => waiting.stretch.placement
  }
}

pub spec fn last_placement(step: Step) -> Placement {
  match step {
    :play(placed) | :blend(_, placed) => placed.placement
    :wait(waiting) => waiting.stretch.placement
  }
}

// The exercise of each repetition that the steps play any of, in order.
pub spec fn repetitions_played(clips: [Clip], steps: [Step]) -> [Text] {
  steps.flat_map(step => repetitions_in(clips, step))
}

// A safe blend or wait has none.
pub spec fn repetitions_in(clips: [Clip], step: Step) -> [Text] {
  :play(placed) = step else return []
  clip = clips.get(placed.range.clip) else return []
  repetitions_seen(clip.parts, placed.range)
}

// A step, apart from where it's placed on the floor.
pub spec type Move = play(Span) | blend(Span, Span) | wait(stretch: Span, after: Int, frames: Int)
pub spec data Span { clip: Int, start: Int, end: Int }

// Each range that has a frame, and a wait or a blend between each two ranges.
pub spec fn moves_of(ranges: [Range], waits: Waits, blend_frames: Int) -> [Move] {
  last = ranges.last() else return []
  earlier = ranges[..ranges.size - 1]
  var moves = moves_of(earlier, waits, blend_frames)
  if earlier.last() is some(before) {
    moves = moves + [move_between(before, last, waits.get(earlier.size), blend_frames)]
  }

  if last.start < last.end { moves + [Move.play(span_of(last))] } else { moves }
}

pub spec fn move_between(before: Range, after: Range, wait: Wait?, blend_frames: Int) -> Move {
  if wait is some(it) { return :wait(span_of(it.stretch), before.end - 1, it.frames) }
  leaving = Span { clip: before.clip, start: before.end, end: before.end + blend_frames }
  entering = Span { clip: after.clip, start: after.start - blend_frames, end: after.start }
  :blend(leaving, entering)
}

pub spec fn span_of(range: Range) -> Span {
  Span { clip: range.clip, start: range.start, end: range.end }
}

pub spec fn move_of(step: Step) -> Move {
  match step {
    :play(placed) => :play(span_of(placed.range))
    :blend(from, to) => :blend(span_of(from.range), span_of(to.range))
    :wait(waiting) => :wait(span_of(waiting.stretch.range), waiting.after, waiting.frames)
  }
}

// The range that a step starts in, and the one that it ends in. A wait gets no further in its clip.
spec fn first_range(step: Step) -> Span {
  match step {
    :play(placed) | :blend(placed, _) => span_of(placed.range)
    :wait(_) => last_range(step)
  }
}

pub spec fn last_range(step: Step) -> Span {
  match step {
    :play(placed) | :blend(_, placed) => span_of(placed.range)
    :wait(it) => Span { clip: it.stretch.range.clip, start: it.after + 1, end: it.after + 1 }
  }
}
