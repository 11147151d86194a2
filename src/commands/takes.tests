// Movements and libraries that more than one group of tests uses.
import vectors { vec3 }
import server/scenarios { CommandResult }
import /src/body { FrameRate }
import /src/clip { Part }
import /src/figures { exercise_clip, moved, person }
import /src/main { printed }
import /src/placement { Placement }
import /src/recording { Frame }
import ./folders { Folder, Take, takes_of }

pub fn standing(frames: Size) -> List<Frame> { List.filled(frames, person()) }

// A squat of four frames that starts and ends in `pose`, with `margin` more of that on each side.
pub fn squat_from(pose: Frame, margin: Size = 6) -> List<Frame> {
  List.filled(margin + 1, pose) + List.filled(2, person(1300, 550)) + List.filled(margin + 1, pose)
}

pub fn one_squat() -> List<Frame> { squat_from(person(), margin: 0) }

// The frames as they'd be recorded a quarter turn round, and some way off.
pub fn elsewhere(frames: [Frame]) -> List<Frame> {
  spot = Placement { cos: 0.0, sin: 1.0, x: 1000.0, z: 2000.0 }
  frames.map(frame => moved(frame, spot))
}

// A take of 70 frames, in which the head, hips and feet stay at these points.
pub fn holding(points: [(Int, Int, Int)]) -> List<Frame> {
  List.filled(70, points.map(((x, y, z)) => vec3(F64(x), F64(y), F64(z))))
}

pub fn on_back(right_hip: Int = 0) -> List<Frame> {
  holding([(0, 110, -760), (-100, 100, 0), (100, 100, right_hip), (-120, 20, 850), (120, 20, 850)])
}

// The squat and the lunge start and end 10 mm apart, and the bridge is far from both.
pub fn three_exercises() -> Folder {
  Folder {
    takes: takes_of([
      exercise_clip("squat"),
      exercise_clip("lunge", 10, 10),
      exercise_clip("bridge", 300, 300),
    ]),
  }
}

// One take, in which a squat follows the frames `before`.
pub fn squat_after(before: [Frame], frame_rate: FrameRate = 10) -> Folder {
  frames = before + one_squat() + standing(6)
  Folder { takes: [Take.of_exercise("squat", frames, before.size, before.size + 4)], frame_rate }
}

// The coach can sit down after a squat, but can't stand up again.
pub fn squat_and_chair() -> Folder {
  seated = List.filled(6, person(1300, 500))
  sinking = List.filled_by(11, i => person(1700 - 40 * i, 900 - 40 * i))
  kick = [20, 400, 400, 200, 20].map(height => person(1300, 500, right_foot: height))
  takes: List<Take> = [
    Take.of_exercise("squat", squat_from(person())),
    Take {
      name: "sit_down",
      frames: standing(6) + sinking + seated,
      parts: [Part { start: 6, end: 17 }],
    },
    Take.of_exercise("knee", seated + kick + seated, 6, 11),
  ]
  Folder { takes, frame_rate: 10 }
}

// Two takes with a repetition at 2..6. The first, `a`, is a plain squat.
pub fn short_squats(b: [Frame]) -> Folder {
  a = squat_from(person(), margin: 2)
  Folder { takes: [Take.of_exercise("a", a, 2, 6), Take.of_exercise("b", b, 2, 6)], frame_rate: 10 }
}

// One or two takes of 70 frames, called `a` and `b`, with a repetition at 30..40.
pub fn long_takes(takes: [List<Frame>]) -> Folder {
  Folder {
    takes: List.filled_by(takes.size, i => Take.of_exercise(["a", "b"][i], takes[i], 30, 40)),
  }
}

// What `timeline gym a:1 rest=5 b:1` prints for two such takes that are joined.
pub fn rest_between_takes() -> CommandResult {
  printed([
    "start,end,kind,exercise,set,repetition",
    "0,10,repetition,a,1,1",
    "10,160,rest,b,1,1",
    "160,170,repetition,b,1,1",
  ])
}
