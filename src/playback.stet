// Turns a sequence into steps for a player, with each clip placed so that the coach carries on
// from where the last one left off.
import json { Json }
import ./library { Library, Recordings }
import ./placement { Placement }
import ./recording { Frame }
import ./rules { follows_rules, last_range, move_of, moves_of, repetitions_in, repetitions_played }
import ./sequence { Range, Sequence, is_playable, repetitions_done }

// Frames of a clip, moved along the floor.
pub data Placed { range: Range, placement: Placement }

// A blend's two sides have the same number of frames.
pub type Step = play(Placed) | blend(from: Placed, to: Placed)

// The first clip stays where it was recorded. A blend lines up its sides at their first frames.
pub fn steps(library: Library, sequence: Sequence) -> List<Step> {
  proved require is_playable(library.clips, sequence.ranges, sequence.blend_frames)
  claim result.map(step => move_of(step)) == moves_of(sequence.ranges, sequence.blend_frames)
  claim follows_rules(library.clips, result)
  claim repetitions_played(library.clips, result)
    == repetitions_done(library.clips, sequence.ranges)

  var found = List<Step>(), placement = Placement {}
  for i, range in sequence.ranges {
    invariant repetitions_played(library.clips, found)
      == repetitions_done(library.clips, sequence.ranges[..i])

    // The coach is at the end of the range before, even if that was empty and so had no step.
    invariant if found.last() is some(last) {
      i > 0
        and last_range(last).clip == sequence.ranges[i - 1].clip
        and last_range(last).end == sequence.ranges[i - 1].end
    }

    if i > 0 {
      before = sequence.ranges[i - 1]
      leaving = Range { ..before, start: before.end, end: before.end + sequence.blend_frames }
      entering = Range { ..range, start: range.start - sequence.blend_frames, end: range.start }
      from = Placed { range: leaving, placement }
      placement =
        placement.after(stance(library, leaving)).after(stance(library, entering).inverse())
      found.push(:blend(from, Placed { range: entering, placement }))
    }

    if range.start < range.end { found.push(:play(Placed { range, placement })) }
  }

  found
}

fn stance(library: Library, range: Range) -> Placement {
  library.clips[range.clip].stance(range.start) else panic("a blend isn't protected")
}

// The number of frames.
pub fn Step.length(self) -> Int {
  match self {
    :play(placed) | :blend(placed, _) => placed.range.end - placed.range.start
  }
}

// The joint positions that a player shows for a step. A blend's weight rises evenly, from 0 at the
// frame before it to 1 at the frame after it.
pub fn Step.frames(self, recordings: Recordings) -> List<Frame> {
  claim result.size == @length()
  claim match self {
    :play(placed) => placed.is_shown_by(recordings, result)
    :blend(from, to) => {
      (leaving, entering) = (from.frames(recordings), to.frames(recordings))
      from.is_shown_by(recordings, leaving)
        and to.is_shown_by(recordings, entering)
        and result.size == leaving.size
        and every i in 0..result.size {
          i < entering.size
            and identical(
              result[i],
              mix(leaving[i], entering[i], F64(i + 1) / F64(result.size + 1)),
            )
        }
    }
  }

  match self {
    :play(placed) => placed.frames(recordings)
    :blend(from, to) => {
      (leaving, entering) = (from.frames(recordings), to.frames(recordings))
      List.filled_by(
        leaving.size,
        i => mix(leaving[i], entering[i], F64(i + 1) / F64(leaving.size + 1)),
      )
    }
  }
}

// The frames are the range's, each once and in order, moved to its place.
spec fn Placed.is_shown_by(self, recordings: Recordings, frames: [Frame]) -> Bool {
  frames.size == @range.end - @range.start and every i, frame in frames {
    recordings.get(@range.clip) is some(recording)
      and frame.size == recording.joints
      and every joint, point in frame {
        identical(point, @placement.apply(recording.point(@range.start + i, joint)))
      }
  }
}

fn Placed.frames(self, recordings: Recordings) -> List<Frame> {
  claim @is_shown_by(recordings, result)

  List.filled_by(@range.end - @range.start, i => {
    recordings[@range.clip].frame(@range.start + i).map(point => @placement.apply(point))
  })
}

fn mix(a: Frame, b: Frame, weight: F64) -> Frame {
  List.filled_by(a.size, joint => a[joint].mix(b[joint], weight))
}

type JsonStep = play(JsonPlay) | blend(JsonBlend)
JsonStep is Json { tag = :member("type") }

data JsonPlay { range: JsonRange, repetitions: List<Text> }
data JsonBlend { from: JsonRange, to: JsonRange }
data JsonRange { clip: Text, start: Int, end: Int, turn: F64, x: F64, z: F64 }

// One line of JSON, without its line break.
pub fn Step.json(self, library: Library) -> Text {
  claim json.spells(result, @json_step(library))

  json.encode(@json_step(library))
}

fn Step.json_step(self, library: Library) -> JsonStep {
  claim match (self, result) {
    (:play(placed), :play(written)) => written.range.names(library, placed.range)
      and written.repetitions == repetitions_in(library.clips, self)
    (:blend(from, to), :blend(written)) =>
      written.from.names(library, from.range) and written.to.names(library, to.range)
    else => false
  }

  match self {
    :play(placed) => JsonStep.play(JsonPlay {
      range: placed.json_range(library),
      repetitions: sequence.exercises_in(library.clips[placed.range.clip], placed.range),
    })
    :blend(from, to) =>
      JsonStep.blend(JsonBlend { from: from.json_range(library), to: to.json_range(library) })
  }
}

spec fn JsonRange.names(self, library: Library, range: Range) -> Bool {
  library.clips.get(range.clip)?.name == @clip and @start == range.start and @end == range.end
}

fn Placed.json_range(self, library: Library) -> JsonRange {
  JsonRange {
    clip: library.clips[@range.clip].name,
    start: @range.start,
    end: @range.end,
    turn: rounded(@placement.sin.atan2(@placement.cos).to_degrees(), 10_000.0),
    x: rounded(@placement.x, 10.0),
    z: rounded(@placement.z, 10.0),
  }
}

// Adding 0 turns -0 into 0.
fn rounded(value: F64, steps_per_unit: F64) -> F64 {
  (value * steps_per_unit).round() / steps_per_unit + 0.0
}
