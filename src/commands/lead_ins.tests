// The lead-in: where it starts, where the coach waits in it, and when it's short.
import server/scenarios
import /src/clip { Part }
import /src/figures { person, repetition }
import /src/main { printed, refusal }
import /src/recording { Frame }
import ./folders { Folder, Take, rendered }
import ./takes { one_squat, squat_after, squat_and_chair, squat_from, standing }

with scenarios

test "a lead-in starts the first play step earlier" {
  expect squat_after(standing(6)).run("plan gym squat:1 --lead-in 0.4") == printed([
    `{"type":"play","range":{"clip":"squat","start":2,"end":10,"turn":0,"x":0,"z":0},"repetitions":["squat"]}`,
  ])
}

test "a lead-in is rounded up to frames, and the other rows come later" {
  gym = squat_after(standing(6), frame_rate: 12)
  expect gym.run("timeline gym squat:2x1,rest=30 --lead-in 0.3") == printed([
    "start,end,kind,exercise,set,repetition",
    "0,4,lead_in,squat,1,1",
    "4,8,repetition,squat,1,1",
    "8,368,rest,squat,2,1",
    "368,372,repetition,squat,2,1",
  ])
}

test "a lead-in that would start in a protected part starts at its end" {
  frames = standing(2) + one_squat() + squat_from(person())
  parts = [Part { start: 2, end: 6 }, repetition("a", 12, 16)]
  gym = Folder { takes: [Take { name: "a", frames, parts }], frame_rate: 10 }
  expect gym.run("plan gym a:1 --lead-in 0.8") == printed([
    `{"type":"play","range":{"clip":"a","start":6,"end":7,"turn":0,"x":0,"z":0},"repetitions":[]}`,
    `{"type":"wait","range":{"clip":"a","start":6,"end":12,"turn":0,"x":0,"z":0},"after":6,"frames":2}`,
    `{"type":"play","range":{"clip":"a","start":7,"end":16,"turn":0,"x":0,"z":0},"repetitions":["a"]}`,
  ])
}

fn leaning_by(leans: [Int]) -> List<Frame> { leans.map(lean => person(lean: lean)) }

test "the coach waits just after the lead-in's first still frame" {
  gym = squat_after(leaning_by([140, 75, 6, 5, 4, 3, 2, 1, 0]))
  expect gym.run("plan gym squat:1 --lead-in 2") == printed([
    `{"type":"play","range":{"clip":"squat","start":0,"end":4,"turn":0,"x":0,"z":0},"repetitions":[]}`,
    `{"type":"wait","range":{"clip":"squat","start":3,"end":9,"turn":0,"x":0,"z":0},"after":3,"frames":11}`,
    `{"type":"play","range":{"clip":"squat","start":4,"end":13,"turn":0,"x":0,"z":0},"repetitions":["squat"]}`,
  ])

  shown = leaning_by([140, 75, 6, 5, 4, 3, 3, 4, 5, 4, 3, 2, 1, 0]) + one_squat()
  expect gym.run("render gym squat:1 --lead-in 1.4") == rendered(shown)
}

test "a lead-in may last ten minutes" {
  expect squat_and_chair().run("timeline gym squat:1 rest=5 knee:1 --lead-in 600") == printed([
    "start,end,kind,exercise,set,repetition",
    "0,6000,lead_in,squat,1,1",
    "6000,6004,repetition,squat,1,1",
    "6004,6054,rest,knee,1,1",
    "6054,6059,repetition,knee,1,1",
  ])
}

test "a lead-in with nowhere to wait is shorter" {
  expect squat_after(standing(4)).run("timeline gym squat:1 --lead-in 3") == printed([
    "start,end,kind,exercise,set,repetition",
    "0,4,lead_in,squat,1,1",
    "4,8,repetition,squat,1,1",
  ])
}

test "there's no lead-in if the first repetition begins its clip" {
  bow = Take.of_exercise("bow", [person(), person(1500)] + standing(7), 0, 3)
  gym = Folder { takes: [bow, Take.of_exercise("squat", squat_from(person()))], frame_rate: 10 }
  expect gym.run("timeline gym bow:1 squat:1 --lead-in 3") == printed([
    "start,end,kind,exercise,set,repetition",
    "0,3,repetition,bow,1,1",
    "3,9,gap,squat,1,1",
    "9,13,repetition,squat,1,1",
  ])
}

test "a lead-in is written like a rest, and 0 is the same as none" {
  command = each("plan", "render", "timeline")
  gym = squat_after(standing(6))
  for time in ["1.25", "600.1", "-1", ".5", "1.", "3s"] {
    expect gym.run("{command} gym squat:1 --lead-in {time}")
      == refusal("--lead-in must be from 0 to 600 seconds, with at most one decimal place")
  }

  expect gym.run("{command} gym squat:2 --lead-in 0") == gym.run("{command} gym squat:2")
  expect gym.run("joins gym --lead-in 1") == refusal("unknown option --lead-in (see --help)")
}
