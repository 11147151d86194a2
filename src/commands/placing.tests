// Where each clip is put on the floor.
import random
import vectors { vec3 }
import server/scenarios { CommandResult }
import /src/figures { moved, person }
import /src/gyms { random_placement }
import /src/main { printed }
import /src/recording { Frame }
import ./folders { Folder, Take, rendered }
import ./takes { elsewhere, long_takes, on_back, one_squat, short_squats, squat_from, standing }

with scenarios

test "render brings a clip that was recorded elsewhere to the coach" {
  gym = short_squats(elsewhere(squat_from(person(1670), margin: 2)))
  shown = one_squat() + [person(1690), person(1680)] + squat_from(person(1670), margin: 0)
  expect gym.run("render gym a:1 b:1 --blend 2") == rendered(shown)
}

// A take with a squat at 3..7, whose last frame and the three after it are `last`.
fn squat_ending(last: Frame) -> Folder {
  frames = standing(3) + one_squat()[..3] + List.filled(4, last)
  Folder { takes: [Take.of_exercise("a", frames, 3, 7)], frame_rate: 10 }
}

test "a take stays where it is if only the hips have shifted a little" {
  var swayed = person()
  (swayed[1], swayed[2]) = (vec3(-96.0, 900.0, 0.0), vec3(104.0, 900.0, 6.0))
  play = `{"type":"play","range":{"clip":"a","start":3,"end":7,"turn":0,"x":0,"z":0},"repetitions":["a"]}`
  blend = `{"type":"blend","from":{"clip":"a","start":7,"end":10,"turn":0,"x":0,"z":0},"to":{"clip":"a","start":0,"end":3,"turn":0,"x":0,"z":0}}`
  expect squat_ending(swayed).run("plan gym a:3") == printed([play, blend, play, blend, play])
}

test "a take is turned if the actor really turned" {
  gym = squat_ending(person().map(point => vec3(point.z, point.y, -point.x)))
  expect gym.run("plan gym a:2") == printed([
    `{"type":"play","range":{"clip":"a","start":3,"end":7,"turn":0,"x":0,"z":0},"repetitions":["a"]}`,
    `{"type":"blend","from":{"clip":"a","start":7,"end":10,"turn":0,"x":0,"z":0},"to":{"clip":"a","start":0,"end":3,"turn":90,"x":0,"z":0}}`,
    `{"type":"play","range":{"clip":"a","start":3,"end":7,"turn":90,"x":0,"z":0},"repetitions":["a"]}`,
  ])
}

// The actor stands or lies anywhere, facing any way, and each joint wanders by a few millimetres.
test "a take never turns or shifts if the actor stayed in place" (seed: u32) {
  var rng = random.new(seed)
  spot = random_placement(edit rng)
  pose = moved([person(), person(1300, 500), on_back()[0]][rng.below(3)], spot)
  drifts = pose.map(_ => vec3(F64(rng.below(21) - 10), 0.0, F64(rng.below(21) - 10)))
  frames = List.filled_by(70, at => List.filled_by(pose.size, joint => {
    pose[joint]
      + drifts[joint].scale(F64(at) / 70.0)
      + vec3(F64(rng.below(2)), 0.0, F64(rng.below(2)))
  }))

  routine = ["a:6", "a:2x3,rest=4,pause=1"][rng.below(2)]
  gym = long_takes([frames])
  CommandResult { exit_code, stdout, .. } = gym.run("plan gym {routine} --lead-in 2")
  expect exit_code == 0 and stdout.count(`"blend"`) >= 5
  expect stdout.count(`"turn":0,"x":0,"z":0}`) == stdout.count(`"turn"`)
}
