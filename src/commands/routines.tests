// What plan, render and timeline print for a routine, which way is chosen, and why one is refused.
import server/scenarios
import /src/figures { exercise_clip, figure, person, repetition, still }
import /src/main { printed, refusal }
import ./folders { Folder, Take, rendered, takes_of }
import ./takes { squat_from, standing, three_exercises }

with scenarios

test "plan prints a step on each line" {
  expect three_exercises().run("plan gym squat:1 lunge:1 --blend 5") == printed([
    `{"type":"play","range":{"clip":"squat","start":6,"end":11,"turn":0,"x":0,"z":0},"repetitions":["squat"]}`,
    `{"type":"blend","from":{"clip":"squat","start":11,"end":16,"turn":0,"x":0,"z":0},"to":{"clip":"lunge","start":0,"end":5,"turn":0,"x":0,"z":0}}`,
    `{"type":"play","range":{"clip":"lunge","start":5,"end":10,"turn":0,"x":0,"z":0},"repetitions":["lunge"]}`,
  ])
}

test "render prints the frames as a clip" {
  hands = [900, 900, 900, 900, 0, 2, 4, 6, 8, 10, 10, 900, 900, 900, 900]
  expect three_exercises().run("render gym squat:1 lunge:1 --blend 4")
    == rendered(hands.map(hand => figure(hand)))
}

test "timeline counts render's frames, and fails as plan does" {
  gym = three_exercises()
  expect gym.run("timeline gym squat:1 lunge:1 --blend 4") == printed([
    "start,end,kind,exercise,set,repetition",
    "0,4,repetition,squat,1,1",
    "4,11,gap,lunge,1,1",
    "11,15,repetition,lunge,1,1",
  ])

  for line in ["squat:1 bridge:1 --blend 5", "squat:2", "jump:1", "squat:0"] {
    expect gym.run("timeline gym {line}") == gym.run("plan gym {line}")
  }
}

test "sets are played one after another, and a mistake in them is named" {
  gym = three_exercises()
  expect gym.run("plan gym squat:2x3 --blend 5") == gym.run("plan gym squat:6 --blend 5")
  expect gym.run("render gym squat:1 lunge:256x256") == refusal(
    "lunge:256x256 in ROUTINE must be EXERCISE:COUNT or EXERCISE:SETSxCOUNT, with 1 to 65535 "
      + "repetitions in all"
  )
}

test "a short wait is played rather than blended away, and a long one isn't" {
  (wait, blends) = each((30, 0), (60, 1))
  parts = [repetition("a", 6, 10), repetition("b", wait + 10, wait + 14)]
  gym = Folder { takes: [Take { name: "pair", frames: still(wait + 20), parts }] }
  found = gym.run("plan gym a:1 b:1 --blend 4")
  expect found.exit_code == 0 and found.stdout.count(`"blend"`) == blends
}

test "of two recordings, the one with the smoother blend is played" {
  var takes = takes_of([
    exercise_clip("squat"),
    exercise_clip("lunge", 40, 40),
    exercise_clip("lunge", 10, 10),
  ])
  takes[1].name = "rough"
  found = Folder { takes }.run("plan gym squat:1 lunge:1 --blend 4")
  expect found.exit_code == 0 and not found.stdout.contains("rough")
}

test "plan says why a routine can't be played, and prints none of it" {
  gym = three_exercises()
  expect gym.run("plan gym lunge:1 squat:2 bridge:1 --blend 5") == refusal(
    "missing transition from squat to bridge, after repetition 3: nothing leads smoothly from "
      + "frame 10 of squat to frame 6 of bridge",
    exit_code: 1,
  )

  // The default blend is 8 frames, which these clips have no room for.
  expect gym.run("plan gym squat:2") == refusal(
    "missing transition out of squat: it's a dead end, since no smooth join leads from it to an "
      + "exercise that can be repeated",
    exit_code: 1,
  )

  expect gym.run("plan gym jump:1") == refusal("the library has no exercise named jump")
  expect gym.run("plan gym squat:0").stderr.contains("must be EXERCISE:COUNT")
  expect gym.run("plan gym").exit_code == 2
}

test "a recording that ends in a dead end isn't played, even after a rest" {
  fall = Take.of_exercise("fall", standing(7) + List.filled(8, person(1300, 550)), 6, 9)
  gym = Folder { takes: [Take.of_exercise("a", squat_from(person())), fall], frame_rate: 10 }
  expect gym.run(each("timeline gym a:1 rest=5 fall:1", "timeline gym a:1 fall:1")) == refusal(
    "missing transition out of fall: it's a dead end, since no smooth join leads from it to an "
      + "exercise that can be repeated",
    exit_code: 1,
  )
}
