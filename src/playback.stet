// Turns a sequence into steps for a player, with each clip placed so that the coach carries on
// from where the last one left off.
import json { Json }
import ./library { Library, Recordings }
import ./placement { Placement }
import ./recording { Frame }
import ./rules {
  follows_rules, last_placement, last_range, move_between, move_of, moves_of, repetitions_in,
  repetitions_played, waits_stay_put,
}
import ./sequence { Range, Sequence, is_playable, repetitions_done }
import ./smoothness { Smoothness }

// Frames of a clip, moved along the floor.
pub data Placed { range: Range, placement: Placement }

// A wait of some frames, which follows the frame `after` of its stretch.
pub data Waiting { stretch: Placed, after: Size, frames: Size }

// A blend's two sides have the same number of frames.
pub type Step = play(Placed) | blend(from: Placed, to: Placed) | wait(Waiting)

// The first clip stays where it was recorded. A blend lines up its sides at their first frames,
// unless they fit in place. Lining those up would add on the actor's sway each time round.
pub fn steps(
  library: Library,
  recordings: Recordings,
  smoothness: Smoothness,
  sequence: Sequence,
) -> List<Step> {
  proved require is_playable(library.clips, sequence.ranges, sequence.waits, sequence.blend_frames)
  claim result.map(step => move_of(step))
    == moves_of(sequence.ranges, sequence.waits, sequence.blend_frames)
  claim follows_rules(library.clips, result)
  claim waits_stay_put(result)
  claim every step in result { is_well_placed(library, recordings, smoothness, step) }
  claim repetitions_played(library.clips, result)
    == repetitions_done(library.clips, sequence.ranges)

  var found = List<Step>(), placement = Placement {}

  // A long routine uses the same few blends again and again.
  var fits = Map<(Range, Range), Bool>()
  for i, range in sequence.ranges {
    invariant every blend, answer in fits {
      answer == smoothness.fits_in_place(library, recordings, blend.0, blend.1)
    }

    invariant repetitions_played(library.clips, found)
      == repetitions_done(library.clips, sequence.ranges[..i])

    invariant found.map(step => move_of(step))
      == moves_of(sequence.ranges[..i], sequence.waits, sequence.blend_frames)

    invariant if found.last() is some(last) { identical(last_placement(last), placement) }

    // The coach is at the end of the range before, even if that was empty and so had no step.
    invariant if found.last() is some(last) {
      i > 0
        and last_range(last).clip == sequence.ranges[i - 1].clip
        and last_range(last).end == sequence.ranges[i - 1].end
    }

    if i > 0 and sequence.waits.get(i) is some(wait) {
      stretch = Placed { range: wait.stretch, placement }
      found.push(:wait(Waiting { stretch, after: range.start - 1, frames: wait.frames }))
    } else if i > 0 {
      before = sequence.ranges[i - 1]
      leaving = Range { ..before, start: before.end, end: before.end + sequence.blend_frames }
      entering = Range { ..range, start: range.start - sequence.blend_frames, end: range.start }
      from = Placed { range: leaving, placement }
      is_in_place = fits.get_or_insert_by(
        (leaving, entering),
        () => smoothness.fits_in_place(library, recordings, leaving, entering),
      )
      if not is_in_place { placement = lined_up(library, from, entering) }
      found.push(:blend(from, Placed { range: entering, placement }))
    }

    prove if i > 0 {
      found.map(step => move_of(step))
        == moves_of(sequence.ranges[..i], sequence.waits, sequence.blend_frames) + [
          move_between(sequence.ranges[i - 1], range, sequence.waits.get(i), sequence.blend_frames),
        ]
    }

    if range.start < range.end { found.push(:play(Placed { range, placement })) }
  }

  found
}

// A blend that fits in place leaves its clip where it is, and any other has its sides lined up.
pub spec fn is_well_placed(
  library: Library,
  recordings: Recordings,
  smoothness: Smoothness,
  step: Step,
) -> Bool {
  :blend(from, to) = step else return true
  if smoothness.fits_in_place(library, recordings, from.range, to.range) {
    identical(to.placement, from.placement)
  } else {
    identical(to.placement, lined_up(library, from, to.range))
  }
}

// Where `to` goes, for the coach to stand and face at its first frame as at the first of `from`.
fn lined_up(library: Library, from: Placed, to: Range) -> Placement {
  from.placement.after(stance(library, from.range)).after(stance(library, to).inverse())
}

fn stance(library: Library, range: Range) -> Placement {
  library.clips[range.clip].stance(range.start) else panic("a blend isn't protected")
}

// The number of frames.
pub fn Step.length(self) -> Int {
  match self {
    :play(placed) | :blend(placed, _) => placed.range.end - placed.range.start
    :wait(waiting) => waiting.frames
  }
}

// The joint positions that a player shows for a step. A blend's weight rises evenly, from 0 at the
// frame before it to 1 at the frame after it.
pub fn Step.frames(self, recordings: Recordings) -> List<Frame> {
  claim result.size == @length()
  claim match self {
    :play(placed) => placed.is_shown_by(recordings, result)
    :blend(from, to) => {
      (leaving, entering) = (from.frames(recordings), to.frames(recordings))
      from.is_shown_by(recordings, leaving)
        and to.is_shown_by(recordings, entering)
        and result.size == leaving.size
        and every i in 0..result.size {
          i < entering.size
            and identical(
              result[i],
              mix(leaving[i], entering[i], F64(i + 1) / F64(result.size + 1)),
            )
        }
    }
    :wait(waiting) => every i, frame in result {
      waiting.stretch.shows(recordings, waiting.frame_at(i + 1), frame)
    }
  }

  match self {
    :play(placed) => placed.frames(recordings)
    :blend(from, to) => {
      (leaving, entering) = (from.frames(recordings), to.frames(recordings))
      List.filled_by(
        leaving.size,
        i => mix(leaving[i], entering[i], F64(i + 1) / F64(leaving.size + 1)),
      )
    }
    :wait(waiting) => List.filled_by(
      waiting.frames,
      i => waiting.stretch.frame(recordings, waiting.frame_at(i + 1)),
    )
  }
}

// Which of the clip's frames is the wait's frame `i`, counting from 1. The coach walks forward
// through the stretch and turns back at each end, and then retraces that walk.
fn Waiting.frame_at(self, i: Int) -> Size {
  require @starts_in_stretch(), 1 <= i <= @frames

  // A wait stays in its stretch, and ends on the frame that it left.
  claim @stretch.range.start <= result < @stretch.range.end
  claim if i == @frames { result == @after }

  Range { start, end, .. } = @stretch.range
  width = end - 1 - start
  along = (@after - start + min(i, @frames - i)) % (2 * width)
  start + min(along, 2 * width - along)
}

// The stretch also has to have room to move.
pub fn Waiting.starts_in_stretch(self) -> Bool {
  Range { start, end, .. } = @stretch.range
  start <= @after < end and end - start >= 2
}

// The frames are the range's, each once and in order, moved to its place.
spec fn Placed.is_shown_by(self, recordings: Recordings, frames: [Frame]) -> Bool {
  frames.size == @range.end - @range.start
    and every i, frame in frames { @shows(recordings, @range.start + i, frame) }
}

// The frame is the one at `at` in the range's clip, moved to its place.
spec fn Placed.shows(self, recordings: Recordings, at: Size, frame: Frame) -> Bool {
  recordings.get(@range.clip) is some(recording)
    and frame.size == recording.joints
    and every joint, point in frame {
      identical(point, @placement.apply(recording.point(at, joint)))
    }
}

fn Placed.frames(self, recordings: Recordings) -> List<Frame> {
  claim @is_shown_by(recordings, result)

  List.filled_by(@range.end - @range.start, i => @frame(recordings, @range.start + i))
}

fn Placed.frame(self, recordings: Recordings, at: Size) -> Frame {
  recordings[@range.clip].frame(at).map(point => @placement.apply(point))
}

fn mix(a: Frame, b: Frame, weight: F64) -> Frame {
  List.filled_by(a.size, joint => a[joint].mix(b[joint], weight))
}

type JsonStep = play(JsonPlay) | blend(JsonBlend) | wait(JsonWait)
JsonStep is Json { tag = :member("type") }

data JsonPlay { range: JsonRange, repetitions: List<Text> }
data JsonBlend { from: JsonRange, to: JsonRange }
data JsonWait { range: JsonRange, after: Int, frames: Int }
data JsonRange { clip: Text, start: Int, end: Int, turn: F64, x: F64, z: F64 }

// One line of JSON, without its line break.
pub fn Step.json(self, library: Library) -> Text {
  claim json.spells(result, @json_step(library))

  json.encode(@json_step(library))
}

fn Step.json_step(self, library: Library) -> JsonStep {
  claim match (self, result) {
    (:play(placed), :play(written)) => written.range.names(library, placed.range)
      and written.repetitions == repetitions_in(library.clips, self)
    (:blend(from, to), :blend(written)) =>
      written.from.names(library, from.range) and written.to.names(library, to.range)
    (:wait(waiting), :wait(written)) => written.range.names(library, waiting.stretch.range)
      and written.after == waiting.after
      and written.frames == waiting.frames
    else => false
  }

  match self {
    :play(placed) => JsonStep.play(JsonPlay {
      range: placed.json_range(library),
      repetitions: sequence.exercises_in(library.clips[placed.range.clip], placed.range),
    })
    :blend(from, to) =>
      JsonStep.blend(JsonBlend { from: from.json_range(library), to: to.json_range(library) })
    :wait(Waiting { stretch, after, frames }) =>
      JsonStep.wait(JsonWait { range: stretch.json_range(library), after, frames })
  }
}

spec fn JsonRange.names(self, library: Library, range: Range) -> Bool {
  library.clips.get(range.clip)?.name == @clip and @start == range.start and @end == range.end
}

fn Placed.json_range(self, library: Library) -> JsonRange {
  JsonRange {
    clip: library.clips[@range.clip].name,
    start: @range.start,
    end: @range.end,
    turn: rounded(@placement.sin.atan2(@placement.cos).to_degrees(), 10_000.0),
    x: rounded(@placement.x, 10.0),
    z: rounded(@placement.z, 10.0),
  }
}

// Adding 0 turns -0 into 0.
fn rounded(value: F64, steps_per_unit: F64) -> F64 {
  (value * steps_per_unit).round() / steps_per_unit + 0.0
}
