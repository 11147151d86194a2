// Rests and pauses: how long they last, where the coach waits, and when there's nowhere to.
import random
import server/scenarios { CommandResult }
import /src/figures { clips_of, figure, person, repetition, rig }
import /src/gyms { crossings_of, drifting_takes }
import /src/join_options { JoinOptions }
import /src/main { printed, refusal }
import /src/motion_graph { MotionGraph }
import /src/plain_ways { plain_direct_hops }
import /src/recording { Frame }
import /src/sequence { Range }
import /src/stillness { still_stretches }
import ./folders { Folder, Take, rendered, takes_of }
import ./takes {
  long_takes, one_squat, rest_between_takes, squat_after, squat_and_chair, squat_from, standing,
}

with scenarios

test "the timeline has sets, pauses and rests, and a rest can't come last" {
  gym = squat_after(standing(6), frame_rate: 12)
  expect gym.run("timeline gym squat:2x2,pause=1.1,rest=30 squat:2") == printed([
    "start,end,kind,exercise,set,repetition",
    "0,4,repetition,squat,1,1",
    "4,18,gap,squat,1,2",
    "18,22,repetition,squat,1,2",
    "22,382,rest,squat,2,1",
    "382,386,repetition,squat,2,1",
    "386,400,gap,squat,2,2",
    "400,404,repetition,squat,2,2",
    "404,764,rest,squat,1,1",
    "764,768,repetition,squat,1,1",
    "768,774,gap,squat,1,2",
    "774,778,repetition,squat,1,2",
  ])

  expect gym.run("plan gym squat:2 rest=30")
    == refusal("rest=30 in ROUTINE can't come last, since a rest goes between two exercises")
}

test "a pause splits a play step, and the coach sways through it" {
  leaning = List.filled_by(6, i => person(lean: i + 1))
  frames = standing(6) + one_squat() + leaning + one_squat() + standing(6)
  parts = [repetition("squat", 6, 10), repetition("squat", 16, 20)]
  gym = Folder { takes: [Take { name: "squat", frames, parts }], frame_rate: 10 }
  expect gym.run("plan gym squat:2,pause=1.9") == printed([
    `{"type":"play","range":{"clip":"squat","start":6,"end":11,"turn":0,"x":0,"z":0},"repetitions":["squat"]}`,
    `{"type":"wait","range":{"clip":"squat","start":10,"end":16,"turn":0,"x":0,"z":0},"after":10,"frames":13}`,
    `{"type":"play","range":{"clip":"squat","start":11,"end":20,"turn":0,"x":0,"z":0},"repetitions":["squat"]}`,
  ])

  leans = [1, 2, 3, 4, 5, 6, 5, 5, 6, 5, 4, 3, 2, 1, 2, 3, 4, 5, 6]
  shown = one_squat() + leans.map(lean => person(lean: lean)) + one_squat()
  expect gym.run("render gym squat:2,pause=1.9") == rendered(shown)
}

test "a way may be longer than its rest, and with no way the transition is missing" {
  gym = squat_and_chair()
  expect gym.run("timeline gym squat:2x1,rest=5 rest=0.5 knee:2x2,rest=600") == printed([
    "start,end,kind,exercise,set,repetition",
    "0,4,repetition,squat,1,1",
    "4,54,rest,squat,2,1",
    "54,58,repetition,squat,2,1",
    "58,81,rest,knee,1,1",
    "81,86,repetition,knee,1,1",
    "86,92,gap,knee,1,2",
    "92,97,repetition,knee,1,2",
    "97,6097,rest,knee,2,1",
    "6097,6102,repetition,knee,2,1",
    "6102,6108,gap,knee,2,2",
    "6108,6113,repetition,knee,2,2",
  ])

  expect gym.run("timeline gym knee:2,rest=10 squat:1") == refusal(
    "missing transition from knee to squat, after repetition 2: nothing leads smoothly from "
      + "frame 11 of knee to frame 6 of squat",
    exit_code: 1,
  )
}

// The squat's own margins are too short to wait in. In the other clip, the head nods.
fn squat_and_nodding(reach: Int) -> Folder {
  squat = Take.of_exercise("squat", squat_from(person(), margin: 4), 4, 8)
  nodding = List.filled_by(40, i => person(lean: if i % 4 < 2 { -reach } else { reach }))
  Folder { takes: [squat, Take { name: "stand", frames: nodding }], frame_rate: 10 }
}

test "the coach goes to another clip to wait, if it's still enough" {
  expect squat_and_nodding(27).run("plan gym squat:1 rest=5 squat:1") == printed([
    `{"type":"play","range":{"clip":"squat","start":4,"end":8,"turn":0,"x":0,"z":0},"repetitions":["squat"]}`,
    `{"type":"blend","from":{"clip":"squat","start":8,"end":11,"turn":0,"x":0,"z":0},"to":{"clip":"stand","start":0,"end":3,"turn":0,"x":0,"z":0}}`,
    `{"type":"play","range":{"clip":"stand","start":3,"end":4,"turn":0,"x":0,"z":0},"repetitions":[]}`,
    `{"type":"wait","range":{"clip":"stand","start":0,"end":40,"turn":0,"x":0,"z":0},"after":3,"frames":14}`,
    `{"type":"play","range":{"clip":"stand","start":4,"end":32,"turn":0,"x":0,"z":0},"repetitions":[]}`,
    `{"type":"blend","from":{"clip":"stand","start":32,"end":35,"turn":0,"x":0,"z":0},"to":{"clip":"squat","start":0,"end":3,"turn":0,"x":0,"z":0}}`,
    `{"type":"play","range":{"clip":"squat","start":3,"end":8,"turn":0,"x":0,"z":0},"repetitions":["squat"]}`,
  ])
}

test "there's no place to wait if that clip moves too much" {
  command = each("plan", "render", "timeline")
  expect squat_and_nodding(28).run("{command} gym squat:2x3,rest=3")
    == refusal("no place to wait between squat and squat, after repetition 3", exit_code: 1)
}

// The hand keeps rising, so the kept join leaves at frame 10 and lands at frame 6.
test "only a rest takes another blend, if the kept join blends every still frame away" {
  rising = List.filled_by(16, i => figure(hand: i))
  gym = Folder { takes: [Take.of_exercise("squat", rising)], frame_rate: 10 }
  expect gym.run("timeline gym squat:2x1").stdout.contains("4,7,gap,squat,2,1\n")
  expect gym.run("timeline gym squat:2x2,rest=0.1") == printed([
    "start,end,kind,exercise,set,repetition",
    "0,4,repetition,squat,1,1",
    "4,7,gap,squat,1,2",
    "7,11,repetition,squat,1,2",
    "11,15,rest,squat,2,1",
    "15,19,repetition,squat,2,1",
    "19,22,gap,squat,2,2",
    "22,26,repetition,squat,2,2",
  ])
}

// The head leans ever further, so the nearest blend is the one that leaves out every still frame.
fn slowly_leaning(from: Int) -> List<Frame> { List.filled_by(70, i => person(lean: from + i / 3)) }

test "a take that only repeats by blending its still frames away has pauses" {
  gym = long_takes([slowly_leaning(0)])
  expect gym.run("timeline gym a:2x2,pause=3,rest=30") == printed([
    "start,end,kind,exercise,set,repetition",
    "0,10,repetition,a,1,1",
    "10,100,gap,a,1,2",
    "100,110,repetition,a,1,2",
    "110,1010,rest,a,2,1",
    "1010,1020,repetition,a,2,1",
    "1020,1110,gap,a,2,2",
    "1110,1120,repetition,a,2,2",
  ])

  // No other blend is that close.
  expect gym.run("timeline gym a:2,pause=3 --tolerance 3")
    == refusal("no place to wait between a and a, after repetition 1", exit_code: 1)
}

test "two such takes have a rest between them" {
  gym = long_takes([slowly_leaning(0), slowly_leaning(6)])
  expect gym.run("timeline gym a:1 rest=5 b:1") == rest_between_takes()
}

test "no rest is refused that one blend and a still frame would serve" (seed: u32) {
  var rng = random.new(seed)
  captures = drifting_takes(edit rng)
  options = JoinOptions { blend: 1 + rng.below(2), tolerance: u16([8, 25, 60][rng.below(3)]) }
  smoothness = options.smoothness(rig())
  motion =
    MotionGraph.new(clips_of(captures), crossings_of(captures, smoothness), smoothness.blend_frames)

  var stills = List<Range>()
  for index, capture in captures {
    stills.append(still_stretches(capture, index, rig(), smoothness.max_distance))
  }

  // The routine goes on for as long as such blends lead to a recording that isn't a dead end.
  var words = List<Text>(), reached = List<Range>()
  for done in 0..3 {
    clip = rng.below(captures.size)
    reached = captures[clip].clip.parts
      .filter(part => part.exercise is not none and not motion.is_dead_end(clip, part.end))
      .map(part => Range { clip, start: part.start, end: part.end })
      .filter(
        to => done == 0
          or reached.any(
            from => not plain_direct_hops(captures, stills, smoothness, from, to).is_empty()
          )
      )
    if reached.is_empty() { break }
    words.push("{gyms.exercises[clip]}:1")
  }

  if words.size < 2 { return }
  gym = Folder { takes: takes_of(captures) }
  flags = "--blend {smoothness.blend_frames} --tolerance {options.tolerance}"
  expect gym.run("timeline gym {words.join(" rest=3 ")} {flags}")
    is CommandResult { exit_code: 0, .. }
}
