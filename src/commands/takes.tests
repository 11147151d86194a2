// Movements and libraries that more than one group of tests uses.
import /src/figures { exercise_clip, person }
import /src/placement { Placement }
import /src/recording { Frame }
import ./folders { Folder, Take, takes_of }

pub fn standing(frames: Size) -> List<Frame> { List.filled(frames, person()) }

// A squat of four frames that starts and ends in `pose`, with `margin` more of that on each side.
pub fn squat_from(pose: Frame, margin: Size = 6) -> List<Frame> {
  List.filled(margin + 1, pose) + List.filled(2, person(1300, 550)) + List.filled(margin + 1, pose)
}

pub fn one_squat() -> List<Frame> { squat_from(person(), margin: 0) }

// The frames as they'd be recorded a quarter turn round, and some way off.
pub fn elsewhere(frames: [Frame]) -> List<Frame> {
  spot = Placement { cos: 0.0, sin: 1.0, x: 1000.0, z: 2000.0 }
  frames.map(frame => frame.map(point => spot.apply(point)))
}

// The squat and the lunge start and end 10 mm apart, and the bridge is far from both.
pub fn three_exercises() -> Folder {
  Folder {
    takes: takes_of([
      exercise_clip("squat"),
      exercise_clip("lunge", 10, 10),
      exercise_clip("bridge", 300, 300),
    ]),
  }
}

// Two takes with a repetition at 2..6. The first, `a`, is a plain squat.
pub fn short_squats(b: [Frame]) -> Folder {
  a = squat_from(person(), margin: 2)
  Folder { takes: [Take.of_exercise("a", a, 2, 6), Take.of_exercise("b", b, 2, 6)], frame_rate: 10 }
}
