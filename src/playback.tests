import vectors { vec3 }
import ./clip { Capture }
import ./clip_file
import ./figures { clip_of, clips_of, exercise_clip, figure, frames_of, rig }

// The lunge was recorded a quarter turn round, and a metre away.
fn captures() -> List<Capture> {
  lunge = exercise_clip("lunge", 18, 18)
  turned = frames_of(lunge.frames)
    .map(frame => frame.map(point => vec3(point.z + 1000.0, point.y, -point.x)))
  [exercise_clip("squat"), clip_of("lunge", turned, lunge.clip.parts)]
}

fn gym() -> Library { Library { rig: rig(), clips: clips_of(captures()) } }

fn gym_recordings() -> Recordings { Map.of([0, 1], i => (Size(i), captures()[i].frames)) }

fn steps_of(ranges: [(Int, Int, Int)], exercises: [Text]) -> List<Step> {
  made = ranges.map(((clip, start, end)) => Range { clip, start, end })
  steps(gym(), Sequence.checked(gym().clips, made, 2, exercises) else panic("it follows the rules"))
}

test "a clip is placed where the one before left off" {
  expect steps_of([(0, 6, 11), (1, 4, 10)], ["squat", "lunge"]).map(step => step.json(gym())) == [
    `{"type":"play","range":{"clip":"squat","start":6,"end":11,"turn":0,"x":0,"z":0},"repetitions":["squat"]}`,
    `{"type":"blend","from":{"clip":"squat","start":11,"end":13,"turn":0,"x":0,"z":0},"to":{"clip":"lunge","start":2,"end":4,"turn":-90,"x":0,"z":-1000}}`,
    `{"type":"play","range":{"clip":"lunge","start":4,"end":10,"turn":-90,"x":0,"z":-1000},"repetitions":["lunge"]}`,
  ]
}

test "an empty range between two blends isn't a step" {
  found = steps_of([(0, 6, 11), (1, 2, 2), (0, 4, 10)], ["squat", "squat"])
  expect found is [:play(_), :blend(_, _), :blend(_, _), :play(last)]
    and last.placement == Placement {}
}

test "a blend moves evenly from one clip's pose to the other's, on the spot" {
  frames = steps_of([(0, 6, 11), (1, 4, 10)], ["squat", "lunge"])
    .flat_map(step => step.frames(gym_recordings()))
  hands = [900, 900, 900, 900, 0, 6, 12, 18, 18, 900, 900, 900, 900]
  expect frames.map(frame => clip_file.row(frame)) == hands.map(hand => clip_file.row(figure(hand)))
}
