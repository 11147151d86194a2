// A stick figure for tests.
import vectors { vec3 }
import ./body { FrameRate, Planted, Rig, Skeleton }
import ./clip { Capture, Clip, Part }
import ./library { Library, Recordings }
import ./placement { Placement }
import ./playback { Placed }
import ./recording { Frame, Recording }
import ./sequence { Range }

pub const joint_names: List<Text> = [
  "head", "left_hip", "right_hip", "left_foot", "right_foot", "hand",
]

pub fn skeleton() -> Skeleton {
  Skeleton.new(joint_names) catch _ { panic("it has every joint") }
}

pub fn rig(frame_rate: FrameRate = 30) -> Rig {
  Rig { skeleton: skeleton(), frame_rate, planted: Planted {} }
}

// The figure stands at the origin. `hand` is how far that's raised, `step` is how far forward the
// left foot is, and `lean` is the same for the head. The rest are heights.
pub fn figure(
  hand: Int = 0,
  left_foot: Int = 0,
  step: Int = 0,
  right_foot: Int = 0,
  head: Int = 1700,
  hips: Int = 900,
  lean: Int = 0,
) -> Frame {
  [
    vec3(0.0, F64(head), F64(lean)),
    vec3(-100.0, F64(hips), 0.0),
    vec3(100.0, F64(hips), 0.0),
    vec3(-110.0, F64(left_foot), F64(step)),
    vec3(110.0, F64(right_foot), 0.0),
    vec3(250.0, F64(800 + hand), 50.0),
  ]
}

// The figure with just the five joints that a library has to have, as the owner's cases draw it.
pub fn person(
  head: Int = 1700,
  hips: Int = 900,
  lean: Int = 0,
  left_foot: Int = 20,
  right_foot: Int = 20,
) -> Frame {
  copy figure(0, left_foot, 0, right_foot, head, hips, lean)[..5]
}

pub fn repetition(exercise: Str, start: Size, end: Size) -> Part { Part { start, end, exercise } }

pub fn moved(frame: Frame, placement: Placement) -> Frame {
  frame.map(point => placement.apply(point))
}

// Moved forward by `z`.
pub fn shifted(frame: Frame, z: Int) -> Frame { moved(frame, Placement { z: F64(z) }) }

// As a clip's file has it, in whole millimetres.
pub fn in_millimetres(frame: Frame) -> Frame {
  frame.map(point => vec3(point.x.round(), point.y.round(), point.z.round()))
}

// The positions have to be whole numbers.
pub fn recording_of(frames: [Frame]) -> Recording {
  values =
    frames.flat_map(frame => frame.map(it => it.x) + frame.map(it => it.y) + frame.map(it => it.z))
  Recording {
    joints: frames.first()?.size else joint_names.size,
    coordinates: values.map(value => i32(value.to_int() else panic("a position is finite"))),
  }
}

pub fn frames_of(recording: Recording) -> List<Frame> {
  List.filled_by(recording.length(), at => recording.frame(at))
}

pub fn clip_of(name: Str, frames: [Frame], parts: [Part] = [], rate: FrameRate = 30) -> Capture {
  recording = recording_of(frames)
  clip = Clip.new(name, recording, parts, rig(rate)) catch _ { panic("the clip is valid") }
  Capture { clip, frames: recording }
}

pub fn clips_of(captures: [Capture]) -> List<Clip> { captures.map(capture => capture.clip) }

pub fn library_of(captures: [Capture], rate: FrameRate = 30) -> Library {
  Library { rig: rig(rate), clips: clips_of(captures) }
}

pub fn recordings_of(captures: [Capture]) -> Recordings {
  Map.of_pairs(List.filled_by(captures.size, i => (Size(i), captures[i].frames)))
}

pub fn range_of(clip: Size, start: Size, end: Size) -> Range { Range { clip, start, end } }

pub fn ranges_of(spans: [(Int, Int, Int)]) -> List<Range> {
  spans.map(((clip, start, end)) => range_of(clip, start, end))
}

// A range that's left where it was recorded.
pub fn placed(clip: Size, start: Size, end: Size) -> Placed {
  Placed { range: range_of(clip, start, end), placement: Placement {} }
}

// A figure that holds one position.
pub fn still(frames: Size, hand: Int = 0, left_foot: Int = 0) -> List<Frame> {
  List.filled(frames, figure(hand, left_foot))
}

// A repetition at frames 6..10, with the hand at one height before it and at another after it.
pub fn exercise_clip(exercise: Str, before: Int = 0, after: Int = 0) -> Capture {
  frames = still(6, hand: before) + still(4, hand: 900) + still(6, hand: after)
  clip_of(exercise, frames, [repetition(exercise, 6, 10)])
}
