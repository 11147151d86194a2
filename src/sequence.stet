// A playable sequence. The only way to make one is through a check of the coach's rules, so a slip
// in the search can't reach the output.
import ./clip { BlendFrames, Clip, Part }

// The frames of one clip from `start` up to `end`, which is left out. It may be empty.
pub data Range { clip: Size, start: Size, end: Size }

// The coach wanders about a still stretch for some frames.
pub data Wait { stretch: Range, frames: Size }

// Each wait, by the index of the range that follows it.
pub type Waits = Map<Int, Wait>

// Between each two ranges is a wait or else a blend. A blend mixes the frames that follow the first
// range with the frames that lead up to the second, so nothing is skipped on either side.
pub type Sequence {
  pub readonly ranges: List<Range>,
  pub readonly waits: Waits,
  pub readonly blend_frames: BlendFrames,
}

// `exercises` has an item for each repetition that's wanted. Returns none if a rule is broken.
pub fn Sequence.checked(
  clips: [Clip],
  ranges: [Range],
  blend_frames: BlendFrames,
  exercises: [Text],
  waits: Waits = Map(),
) -> Sequence? {
  claim if result is some(sequence) {
    sequence.ranges == ranges
      and identical(sequence.waits, waits)
      and sequence.blend_frames == blend_frames
  }

  claim (result is not none)
    == (is_playable(clips, ranges, waits, blend_frames)
      and repetitions_done(clips, ranges) == exercises)

  if not ranges.all(range => check_range(clips, range)) { return none }
  for i in 1..ranges.size {
    is_safe = if waits.get(i) is some(wait) {
      check_wait(clips, ranges[i - 1], ranges[i], wait)
    } else {
      check_blend(clips, ranges[i - 1], ranges[i], blend_frames)
    }

    if not is_safe { return none }
  }

  var done = List<Text>()
  for range in ranges { done.append(exercises_in(clips[range.clip], range)) }

  if done != exercises { return none }
  Sequence { ranges, waits, blend_frames }
}

pub spec fn is_playable(clips: [Clip], ranges: [Range], waits: Waits, blend_frames: Int) -> Bool {
  (every range in ranges { keeps_parts_whole(clips, range) }) and every i in 1..ranges.size {
    if waits.get(i) is some(wait) {
      is_safe_wait(clips, ranges[i - 1], ranges[i], wait)
    } else {
      is_safe_blend(clips, ranges[i - 1], ranges[i], blend_frames)
    }
  }
}

// The range is in its clip, and plays either all of a part's frames or none of them.
pub spec fn keeps_parts_whole(clips: [Clip], range: Range) -> Bool {
  range.clip < clips.size
    and range.start <= range.end <= clips[range.clip].feet.size
    and every part in clips[range.clip].parts {
      part.end <= range.start
        or range.end <= part.start
        or (range.start <= part.start and part.end <= range.end)
    }
}

// No frame on either side of the blend is protected, and they all have the same feet planted.
pub spec fn is_safe_blend(clips: [Clip], before: Range, after: Range, frames: Int) -> Bool {
  before.clip < clips.size
    and after.clip < clips.size
    and 0 <= before.end < before.end + frames <= clips[before.clip].feet.size
    and 0 <= after.start - frames < after.start <= clips[after.clip].feet.size
    and (every frame in before.end..before.end + frames {
      not clips[before.clip].is_protected(frame)
        and clips[before.clip].feet[frame] == clips[before.clip].feet[before.end]
    })
    and (every frame in after.start - frames..after.start {
      not clips[after.clip].is_protected(frame)
        and clips[after.clip].feet[frame] == clips[before.clip].feet[before.end]
    })
}

// The wait comes just after a frame of its stretch is played, and the next range goes on from
// there.
pub spec fn is_safe_wait(clips: [Clip], before: Range, after: Range, wait: Wait) -> Bool {
  before.start < before.end
    and after.clip == before.clip
    and after.start == before.end
    and wait.stretch.clip == before.clip
    and wait.stretch.start < before.end <= wait.stretch.end
    and wait.frames > 0
    and can_wait_in(clips, wait.stretch)
}

// It has room to move, no frame of it is protected, and they all have the same feet planted.
pub spec fn can_wait_in(clips: [Clip], stretch: Range) -> Bool {
  stretch.clip < clips.size
    and stretch.start + 2 <= stretch.end <= clips[stretch.clip].feet.size
    and every frame in stretch.start..stretch.end {
      not clips[stretch.clip].is_protected(frame)
        and clips[stretch.clip].feet[frame] == clips[stretch.clip].feet[stretch.start]
    }
}

// The exercise of each repetition that a viewer sees any of, in the order that they're played.
pub spec fn repetitions_done(clips: [Clip], ranges: [Range]) -> [Text] {
  last = ranges.last() else return []
  earlier = repetitions_done(clips, ranges[..ranges.size - 1])
  clip = clips.get(last.clip) else return earlier
  earlier + repetitions_seen(clip.parts, last)
}

pub spec fn repetitions_seen(parts: [Part], range: Range) -> [Text] {
  claim if range.start >= range.end { result == [] }

  last = parts.last() else return []
  earlier = repetitions_seen(parts[..parts.size - 1], range)
  exercise = last.exercise else return earlier
  if max(last.start, range.start) < min(last.end, range.end) {
    earlier + [exercise]
  } else {
    earlier
  }
}

fn check_range(clips: [Clip], range: Range) -> Bool {
  claim result == keeps_parts_whole(clips, range)

  clip = clips.get(range.clip) else return false
  range.start <= range.end <= clip.length()
    and not clip.parts.any(
      part => part.start < range.start < part.end or part.start < range.end < part.end
    )
}

pub fn check_blend(clips: [Clip], before: Range, after: Range, frames: BlendFrames) -> Bool {
  require before.clip < clips.size, after.clip < clips.size
  claim result == is_safe_blend(clips, before, after, frames)

  if after.start < frames { return false }
  leaving = clips[before.clip].blend_feet(before.end, frames) else return false
  entering = clips[after.clip].blend_feet(after.start - frames, frames) else return false
  leaving == entering
}

fn check_wait(clips: [Clip], before: Range, after: Range, wait: Wait) -> Bool {
  claim result == is_safe_wait(clips, before, after, wait)

  before.start < before.end
    and (after.clip, after.start) == (before.clip, before.end)
    and wait.stretch.clip == before.clip
    and wait.stretch.start < before.end <= wait.stretch.end
    and wait.frames > 0
    and check_stretch(clips, wait.stretch)
}

fn check_stretch(clips: [Clip], stretch: Range) -> Bool {
  claim result == can_wait_in(clips, stretch)

  clip = clips.get(stretch.clip) else return false
  Range { start, end, .. } = stretch
  if not (start + 2 <= end <= clip.length()) or clip.touches_part(start, end) { return false }
  for frame in start..end {
    if clip.feet[frame] != clip.feet[start] { return false }
  }

  true
}

// The exercise of each repetition that the range plays.
pub fn exercises_in(clip: Clip, range: Range) -> List<Text> {
  claim result == repetitions_seen(clip.parts, range)

  var exercises = List<Text>()
  for part in clip.parts {
    if range.plays(part) and part.exercise is some(exercise) { exercises.push(exercise) }
  }

  exercises
}

// Whether the range has any of the part's frames.
pub fn Range.plays(self, part: Part) -> Bool {
  @start < @end and @start < part.end and part.start < @end
}
