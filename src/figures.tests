// A stick figure for tests.
import vectors { vec3 }
import ./body { Frame, Planted, Skeleton }
import ./clip { Clip, Part }

pub const joint_names: List<Text> = [
  "head", "left_hip", "right_hip", "left_foot", "right_foot", "hand",
]

pub fn skeleton() -> Skeleton {
  Skeleton.new(joint_names) catch _ { panic("it has every joint") }
}

// The figure stands at the origin. `hand` and `left_foot` are how far those are raised, and `step`
// is how far forward the left foot is.
pub fn figure(hand: Int = 0, left_foot: Int = 0, step: Int = 0) -> Frame {
  [
    vec3(0.0, 1700.0, 0.0),
    vec3(-100.0, 900.0, 0.0),
    vec3(100.0, 900.0, 0.0),
    vec3(-100.0, F64(left_foot), F64(step)),
    vec3(100.0, 0.0, 0.0),
    vec3(250.0, F64(800 + hand), 50.0),
  ]
}

pub fn repetition(exercise: Str, start: Size, end: Size) -> Part { Part { start, end, exercise } }

pub fn clip_of(name: Str, take frames: List<Frame>, parts: [Part] = []) -> Clip {
  Clip.new(name, frames, parts, skeleton(), 30, Planted {}) catch _ { panic("the clip is valid") }
}

// A figure that holds one position.
pub fn still(frames: Size, hand: Int = 0, left_foot: Int = 0) -> List<Frame> {
  List.filled(frames, figure(hand, left_foot))
}

// A repetition at frames 6..10, with the hand at one height before it and at another after it.
pub fn exercise_clip(exercise: Str, before: Int = 0, after: Int = 0) -> Clip {
  frames = still(6, hand: before) + still(4, hand: 900) + still(6, hand: after)
  clip_of(exercise, frames, [repetition(exercise, 6, 10)])
}
