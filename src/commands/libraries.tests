// Reading a library, and the two commands that show what's in one: distances and joins.
import random
import server/scenarios
import /src/clip { Part }
import /src/clip_file
import /src/figures { clips_of, figure, joint_names, person, repetition }
import /src/gyms { crossings_of, joins_of, random_clips }
import /src/main { printed, refusal }
import /src/motion_graph { MotionGraph }
import /src/smoothness { Smoothness }
import ./folders { Folder, Take, takes_of }
import ./takes { elsewhere, one_squat, short_squats, squat_from, standing, three_exercises }

with scenarios

fn up() -> Take {
  Take {
    name: "up",
    frames: [figure(hand: 0), figure(hand: 10)],
    parts: [Part { start: 0, end: 1 }],
  }
}

fn held() -> Take { Take { name: "held", frames: [figure(hand: 10)] } }

test "distances has a row for each frame of the first clip" {
  gym = Folder { takes: [up(), held()] }
  expect gym.run("distances gym up held") == printed(["1000", "900"])
  expect gym.run("distances gym held up") == printed(["1000,900"])
  expect gym.run("distances gym up down") == refusal("the library has no clip named down")
}

test "distances count position and speed, wherever a clip was recorded" {
  sinking = [person(1700), person(1690), person(1670)]
  gym = Folder {
    takes: [
      Take { name: "a", frames: sinking },
      Take { name: "b", frames: elsewhere(sinking[..2]) },
    ],
    frame_rate: 10,
  }

  expect gym.run("distances gym a b") == printed(["0,100", "125,25", "1000,500"])
}

test "a mistake in the list of clips is named" {
  (other, message) = each(
    (up(), "library.json: the clip up is listed twice"),
    (
      Take { name: "../up", frames: [] },
      "library.json: ../up.csv isn't inside the library's folder",
    ),
    (Take { name: "down", frames: [] }, `"gym/down.csv": no such file or folder`),
    (
      Take { ..up(), name: "long", parts: [Part { start: 1, end: 3 }] },
      "long.csv: the part 1..3 is empty, or goes past the last frame",
    ),
  )
  expect Folder { takes: [up(), other] }.run("distances gym up up") == refusal(message)
}

test "a misspelled name in library.json is named" {
  manifest = `{"frame_rate":30,"joints":[],"clips":[{"name":"up","protect":[]}]}`
  gym = Folder { takes: [up()], damaged: [("library.json", manifest)] }
  expect gym.run("distances gym up up") == refusal(
    `library.json: "clips[0]": line 1: protect isn't allowed here. Did you mean protected?`
  )
}

test "parts that overlap are named" {
  frames = standing(2) + one_squat() + squat_from(person())
  parts = [Part { start: 2, end: 13 }, repetition("a", 12, 16)]
  expect Folder { takes: [Take { name: "a", frames, parts }], frame_rate: 10 }.run("plan gym a:1")
    == refusal("a.csv: the parts 2..13 and 12..16 overlap")
}

test "a mistake in a clip's file is named" {
  gym = Folder {
    takes: [up(), held()],
    damaged: [("up.csv", clip_file.header(joint_names) + "1,2\n")],
  }

  expect gym.run("distances gym up up")
    == refusal("up.csv: a row has a different number of cells than the header, on line 2")
}

test "a mistake in the joints is named" {
  (joints, message) = each(
    (joint_names + ["knee"], "held.csv: there's no column knee.x"),
    (joint_names + ["hand"], "library.json: the joint hand is listed twice"),
    (copy joint_names[1..], "library.json: the joints have to include head"),
  )
  expect Folder { takes: [held()], joints }.run("distances gym held held") == refusal(message)
}

test "joins lists the kept joins" {
  gym = three_exercises()
  expect gym.run("joins gym --blend 5 --tolerance 4") == printed([
    "from_clip,from_frame,to_clip,to_frame,frames,distance",
    "squat,11,squat,0,5,0",
    "lunge,11,lunge,0,5,0",
    "bridge,11,bridge,0,5,0",
  ])

  // One joint of six is 10 mm out, which is just over 4 mm as a root mean square.
  expect gym.run("joins gym --blend 5 --tolerance 5").stdout.contains("squat,11,lunge,0,5,100\n")
  expect gym.run("joins gym --blend 0").exit_code == 2
}

test "joins lists each direction of a crossing, unless it leads to a dead end" {
  gym = short_squats(squat_from(person(1690), margin: 2))
  expect gym.run("joins gym --blend 2 --tolerance 5") == printed([
    "from_clip,from_frame,to_clip,to_frame,frames,distance",
    "a,0,b,0,2,100",
    "a,6,a,0,2,0",
    "a,6,b,0,2,100",
    "b,0,a,0,2,100",
    "b,6,a,0,2,100",
    "b,6,b,0,2,0",
  ])
}

test "joins prints the whole graph of a library that's read from files" (seed: u32) {
  var rng = random.new(seed)
  captures = random_clips(edit rng, scenes: 12, length: 7)
  smoothness = Smoothness { blend_frames: 2, max_distance: 20 * 20 * 6, max_slide: 15 }
  motion = MotionGraph.new(clips_of(captures), crossings_of(captures, smoothness), 2)
  expected = joins_of(motion).map(it => {
    "clip{it.from.clip},{it.from.frame},clip{it.to.clip},{it.to.frame},2,{it.distance}\n"
  })

  found = Folder { takes: takes_of(captures) }.run("joins gym --blend 2 --tolerance 20")
  expect found.exit_code == 0 and found.stdout.cut('\n').1 == expected.join("")
}
