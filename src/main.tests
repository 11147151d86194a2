// These tests run the real main on a simulated machine.
import random
import vectors { vec3 }
import server/scenarios { CommandResult, run_command, write_file }
import ./clip { Clip }
import ./clip_file
import ./commands/takes { elsewhere, on_back, one_squat, rest_between_takes, squat_from, standing }
import ./figures { person, clips_of, exercise_clip, figure, frames_of, joint_names, rig, still }
import ./gyms { crossings_of, drifting_takes, joins_of, random_clips }
import ./placement { Placement }
import ./plain_ways { plain_direct_hops }
import ./recording { Frame }
import ./stillness { still_stretches }

// Runs a command line on a machine that has these files, by their names, in the folder gym.
pub fn run_with_files(files: Map<Text, Text>, line: Str) -> CommandResult {
  var result = CommandResult {}
  scenarios.run(main, autostart: false, () => {
    for name, text in files { write_file("gym/{name}", text) }
    result = run_command(line)
  })

  result
}

pub fn printed(lines: [Text]) -> CommandResult { CommandResult { stdout: lines.join("\n") + "\n" } }

pub fn refusal(message: Str, exit_code: u8 = 2) -> CommandResult {
  CommandResult { exit_code, stderr: "smooth-joins: {message}\n" }
}

fn write_clip(name: Str, frames: [Frame]) {
  rows = frames.map(frame => clip_file.row(frame))
  write_file("gym/{name}.csv", clip_file.header(joint_names) + rows.join(""))
}

fn write_manifest(clips: Str, joints: [Text] = joint_names, settings: Str = `"frame_rate":30`) {
  names = joints.map(name => "\"{name}\"").join(",")
  write_file("gym/library.json", "\{{settings},\"joints\":[{names}],\"clips\":[{clips}]}")
}

fn with_gym(scene: fn()) {
  scenarios.run(main, autostart: false, () => {
    write_clip("up", [figure(hand: 0), figure(hand: 10)])
    write_clip("held", [figure(hand: 10)])
    write_manifest(`{"name":"up","protected":[{"start":0,"end":1}]},{"name":"held"}`)
    scene()
  })
}

fn manifest_entry(name: Str) -> Text {
  `{"name":"NAME","repetitions":[{"exercise":"NAME","start":6,"end":10}]}`.replace("NAME", name)
}

// The parts are listed from last to first.
fn entry_of(clip: Clip) -> Text {
  var repetitions = List<Text>(), protected = List<Text>()
  for part in reverse clip.parts {
    span = "\"start\":{part.start},\"end\":{part.end}"
    if part.exercise is some(name) {
      repetitions.push("\{\"exercise\":\"{name}\",{span}}")
    } else {
      protected.push("\{{span}}")
    }
  }

  "\{\"name\":\"{clip.name}\",\"repetitions\":[{repetitions.join(",")}],"
    + "\"protected\":[{protected.join(",")}]}"
}

// The hand keeps rising, so the kept join leaves at frame 10 and lands at frame 6.
test "only a rest takes another blend, if the kept join blends every still frame away"
    with scenarios {
  with_gym(() => {
    write_clip("squat", List.filled_by(16, i => figure(hand: i)))
    write_manifest(manifest_entry("squat"), settings: `"frame_rate":10`)
    expect run_command("timeline gym squat:2x1").stdout.contains("4,7,gap,squat,2,1\n")
    expect run_command("timeline gym squat:2x2,rest=0.1") == printed([
      "start,end,kind,exercise,set,repetition",
      "0,4,repetition,squat,1,1",
      "4,7,gap,squat,1,2",
      "7,11,repetition,squat,1,2",
      "11,15,rest,squat,2,1",
      "15,19,repetition,squat,2,1",
      "19,22,gap,squat,2,2",
      "22,26,repetition,squat,2,2",
    ])
  })
}

fn person_text(frames: [Frame]) -> Text {
  clip_file.header(joint_names[..5]) + clip_file.rows(frames)
}

fn with_people(rate: Int, entries: Str, clips: [(Text, List<Frame>)], scene: fn()) {
  with_gym(() => {
    for (name, frames) in clips { write_file("gym/{name}.csv", person_text(frames)) }
    write_manifest(entries, joint_names[..5], "\"frame_rate\":{rate}")
    scene()
  })
}

test "the timeline has sets, pauses and rests, and a rest can't come last" with scenarios {
  clips: List<(Text, List<Frame>)> = [("squat", standing(6) + one_squat() + standing(6))]
  with_people(12, manifest_entry("squat"), clips, () => {
    expect run_command("timeline gym squat:2x2,pause=1.1,rest=30 squat:2") == printed([
      "start,end,kind,exercise,set,repetition",
      "0,4,repetition,squat,1,1",
      "4,18,gap,squat,1,2",
      "18,22,repetition,squat,1,2",
      "22,382,rest,squat,2,1",
      "382,386,repetition,squat,2,1",
      "386,400,gap,squat,2,2",
      "400,404,repetition,squat,2,2",
      "404,764,rest,squat,1,1",
      "764,768,repetition,squat,1,1",
      "768,774,gap,squat,1,2",
      "774,778,repetition,squat,1,2",
    ])

    expect run_command("plan gym squat:2 rest=30")
      == refusal("rest=30 in ROUTINE can't come last, since a rest goes between two exercises")
  })
}

test "a pause splits a play step, and the coach sways through it" with scenarios {
  leaning = List.filled_by(6, i => person(lean: i + 1))
  frames = standing(6) + one_squat() + leaning + one_squat() + standing(6)
  entry = `{"name":"squat","repetitions":[{"exercise":"squat","start":6,"end":10},`
    + `{"exercise":"squat","start":16,"end":20}]}`
  with_people(10, entry, [("squat", frames)], () => {
    expect run_command("plan gym squat:2,pause=1.9") == printed([
      `{"type":"play","range":{"clip":"squat","start":6,"end":11,"turn":0,"x":0,"z":0},"repetitions":["squat"]}`,
      `{"type":"wait","range":{"clip":"squat","start":10,"end":16,"turn":0,"x":0,"z":0},"after":10,"frames":13}`,
      `{"type":"play","range":{"clip":"squat","start":11,"end":20,"turn":0,"x":0,"z":0},"repetitions":["squat"]}`,
    ])

    leans = [1, 2, 3, 4, 5, 6, 5, 5, 6, 5, 4, 3, 2, 1, 2, 3, 4, 5, 6]
    shown = one_squat() + leans.map(lean => person(lean: lean)) + one_squat()
    expect run_command("render gym squat:2,pause=1.9")
      == CommandResult { stdout: person_text(shown) }
  })
}

// The coach can sit down after a squat, but can't stand up again.
fn with_chair(scene: fn()) {
  seated = List.filled(6, person(1300, 500))
  sinking = List.filled_by(11, i => person(1700 - 40 * i, 900 - 40 * i))
  kick = [20, 400, 400, 200, 20].map(height => person(1300, 500, right_foot: height))
  clips: List<(Text, List<Frame>)> = [
    ("squat", standing(6) + one_squat() + standing(6)),
    ("sit_down", standing(6) + sinking + seated),
    ("knee", seated + kick + seated),
  ]
  entries = manifest_entry("squat")
    + `,{"name":"sit_down","protected":[{"start":6,"end":17}]},`
    + `{"name":"knee","repetitions":[{"exercise":"knee","start":6,"end":11}]}`
  with_people(10, entries, clips, scene)
}

test "a way may be longer than its rest, and with no way the transition is missing" with scenarios {
  with_chair(() => {
    expect run_command("timeline gym squat:2x1,rest=5 rest=0.5 knee:2x2,rest=600") == printed([
      "start,end,kind,exercise,set,repetition",
      "0,4,repetition,squat,1,1",
      "4,54,rest,squat,2,1",
      "54,58,repetition,squat,2,1",
      "58,81,rest,knee,1,1",
      "81,86,repetition,knee,1,1",
      "86,92,gap,knee,1,2",
      "92,97,repetition,knee,1,2",
      "97,6097,rest,knee,2,1",
      "6097,6102,repetition,knee,2,1",
      "6102,6108,gap,knee,2,2",
      "6108,6113,repetition,knee,2,2",
    ])

    expect run_command("timeline gym knee:2,rest=10 squat:1") == refusal(
      "missing transition from knee to squat, after repetition 2: nothing leads smoothly from "
        + "frame 11 of knee to frame 6 of squat",
      exit_code: 1,
    )
  })
}

// The squat's own margins are too short to wait in. In the other clip, the head nods.
fn with_nodding(reach: Int, scene: fn()) {
  nodding = List.filled_by(40, i => person(lean: if i % 4 < 2 { -reach } else { reach }))
  entries =
    `{"name":"squat","repetitions":[{"exercise":"squat","start":4,"end":8}]},{"name":"stand"}`
  squat = standing(4) + one_squat() + standing(4)
  with_people(10, entries, [("squat", squat), ("stand", nodding)], scene)
}

test "the coach goes to another clip to wait, if it's still enough" with scenarios {
  with_nodding(27, () => {
    expect run_command("plan gym squat:1 rest=5 squat:1") == printed([
      `{"type":"play","range":{"clip":"squat","start":4,"end":8,"turn":0,"x":0,"z":0},"repetitions":["squat"]}`,
      `{"type":"blend","from":{"clip":"squat","start":8,"end":11,"turn":0,"x":0,"z":0},"to":{"clip":"stand","start":0,"end":3,"turn":0,"x":0,"z":0}}`,
      `{"type":"play","range":{"clip":"stand","start":3,"end":4,"turn":0,"x":0,"z":0},"repetitions":[]}`,
      `{"type":"wait","range":{"clip":"stand","start":0,"end":40,"turn":0,"x":0,"z":0},"after":3,"frames":14}`,
      `{"type":"play","range":{"clip":"stand","start":4,"end":32,"turn":0,"x":0,"z":0},"repetitions":[]}`,
      `{"type":"blend","from":{"clip":"stand","start":32,"end":35,"turn":0,"x":0,"z":0},"to":{"clip":"squat","start":0,"end":3,"turn":0,"x":0,"z":0}}`,
      `{"type":"play","range":{"clip":"squat","start":3,"end":8,"turn":0,"x":0,"z":0},"repetitions":["squat"]}`,
    ])
  })
}

test "there's no place to wait if that clip moves too much" with scenarios {
  command = each("plan", "render", "timeline")
  with_nodding(28, () => {
    expect run_command("{command} gym squat:2x3,rest=3")
      == refusal("no place to wait between squat and squat, after repetition 3", exit_code: 1)
  })
}

// A take of 70 frames, whose one repetition is named after it.
fn take_entry(name: Str) -> Text {
  manifest_entry(name).replace(`"start":6,"end":10`, `"start":30,"end":40`)
}

fn with_takes(a: [Frame], b: [Frame], scene: fn()) {
  with_people(30, "{take_entry("a")},{take_entry("b")}", [("a", a), ("b", b)], scene)
}

// The head leans ever further, so the nearest blend is the one that leaves out every still frame.
fn slowly_leaning(from: Int) -> List<Frame> { List.filled_by(70, i => person(lean: from + i / 3)) }

test "a take that only repeats by blending its still frames away has pauses" with scenarios {
  with_people(30, take_entry("a"), [("a", slowly_leaning(0))], () => {
    expect run_command("timeline gym a:2x2,pause=3,rest=30") == printed([
      "start,end,kind,exercise,set,repetition",
      "0,10,repetition,a,1,1",
      "10,100,gap,a,1,2",
      "100,110,repetition,a,1,2",
      "110,1010,rest,a,2,1",
      "1010,1020,repetition,a,2,1",
      "1020,1110,gap,a,2,2",
      "1110,1120,repetition,a,2,2",
    ])

    // No other blend is that close.
    expect run_command("timeline gym a:2,pause=3 --tolerance 3")
      == refusal("no place to wait between a and a, after repetition 1", exit_code: 1)
  })
}

test "two such takes have a rest between them" with scenarios {
  with_takes(slowly_leaning(0), slowly_leaning(6), () => {
    expect run_command("timeline gym a:1 rest=5 b:1") == rest_between_takes()
  })
}

test "no rest is refused that one blend and a still frame would serve" (seed: u32) with scenarios {
  var rng = random.new(seed)
  captures = drifting_takes(edit rng)
  options = JoinOptions { blend: 1 + rng.below(2), tolerance: u16([8, 25, 60][rng.below(3)]) }
  smoothness = options.smoothness(rig())
  motion =
    MotionGraph.new(clips_of(captures), crossings_of(captures, smoothness), smoothness.blend_frames)

  var stills = List<Range>()
  for index, capture in captures {
    stills.append(still_stretches(capture, index, rig(), smoothness.max_distance))
  }

  // The routine goes on for as long as such blends lead to a recording that isn't a dead end.
  var words = List<Text>(), reached = List<Range>()
  for done in 0..3 {
    clip = rng.below(captures.size)
    reached = captures[clip].clip.parts
      .filter(part => part.exercise is not none and not motion.is_dead_end(clip, part.end))
      .map(part => Range { clip, start: part.start, end: part.end })
      .filter(
        to => done == 0
          or reached.any(
            from => not plain_direct_hops(captures, stills, smoothness, from, to).is_empty()
          )
      )
    if reached.is_empty() { break }
    words.push("{gyms.exercises[clip]}:1")
  }

  if words.size < 2 { return }
  with_gym(() => {
    for capture in captures { write_clip(capture.clip.name, frames_of(capture.frames)) }
    write_manifest(captures.map(capture => entry_of(capture.clip)).join(","))
    flags = "--blend {smoothness.blend_frames} --tolerance {options.tolerance}"
    expect run_command("timeline gym {words.join(" rest=3 ")} {flags}")
      is CommandResult { exit_code: 0, .. }
  })
}

// A take with a squat at 3..7, whose last frame and the three after it are `last`.
fn with_squat_ending(last: Frame, scene: fn()) {
  entry = `{"name":"a","repetitions":[{"exercise":"a","start":3,"end":7}]}`
  with_people(10, entry, [("a", standing(3) + one_squat()[..3] + List.filled(4, last))], scene)
}

test "a take stays where it is if only the hips have shifted a little" with scenarios {
  var shifted = person()
  (shifted[1], shifted[2]) = (vec3(-96.0, 900.0, 0.0), vec3(104.0, 900.0, 6.0))
  play = `{"type":"play","range":{"clip":"a","start":3,"end":7,"turn":0,"x":0,"z":0},"repetitions":["a"]}`
  blend = `{"type":"blend","from":{"clip":"a","start":7,"end":10,"turn":0,"x":0,"z":0},"to":{"clip":"a","start":0,"end":3,"turn":0,"x":0,"z":0}}`
  with_squat_ending(shifted, () => {
    expect run_command("plan gym a:3") == printed([play, blend, play, blend, play])
  })
}

test "a take is turned if the actor really turned" with scenarios {
  with_squat_ending(person().map(point => vec3(point.z, point.y, -point.x)), () => {
    expect run_command("plan gym a:2") == printed([
      `{"type":"play","range":{"clip":"a","start":3,"end":7,"turn":0,"x":0,"z":0},"repetitions":["a"]}`,
      `{"type":"blend","from":{"clip":"a","start":7,"end":10,"turn":0,"x":0,"z":0},"to":{"clip":"a","start":0,"end":3,"turn":90,"x":0,"z":0}}`,
      `{"type":"play","range":{"clip":"a","start":3,"end":7,"turn":90,"x":0,"z":0},"repetitions":["a"]}`,
    ])
  })
}

// The actor stands or lies anywhere, facing any way, and each joint wanders by a few millimetres.
test "a take never turns or shifts if the actor stayed in place" (seed: u32) with scenarios {
  var rng = random.new(seed)
  direction = vec3(F64(rng.below(9) - 4), 0.0, F64(rng.below(9) - 4))
  spot = Placement.at(vec3(F64(rng.below(3000)), 0.0, F64(rng.below(3000))), direction)
  pose = [person(), person(1300, 500), on_back()[0]][rng.below(3)].map(point => spot.apply(point))
  drifts = pose.map(_ => vec3(F64(rng.below(21) - 10), 0.0, F64(rng.below(21) - 10)))
  frames = List.filled_by(70, at => List.filled_by(pose.size, joint => {
    pose[joint]
      + drifts[joint].scale(F64(at) / 70.0)
      + vec3(F64(rng.below(2)), 0.0, F64(rng.below(2)))
  }))

  routine = ["a:6", "a:2x3,rest=4,pause=1"][rng.below(2)]
  with_people(30, take_entry("a"), [("a", frames)], () => {
    CommandResult { exit_code, stdout, .. } = run_command("plan gym {routine} --lead-in 2")
    expect exit_code == 0 and stdout.count(`"blend"`) >= 5
    expect stdout.count(`"turn":0,"x":0,"z":0}`) == stdout.count(`"turn"`)
  })
}

// A library of one clip, in which a squat follows the frames `before`.
fn with_squat_after(before: [Frame], scene: fn(), rate: Int = 10) {
  span = "\"start\":{before.size},\"end\":{before.size + 4}"
  entry = `{"name":"squat","repetitions":[{"exercise":"squat",` + span + "}]}"
  with_people(rate, entry, [("squat", before + one_squat() + standing(6))], scene)
}

test "a lead-in starts the first play step earlier" with scenarios {
  with_squat_after(standing(6), () => {
    expect run_command("plan gym squat:1 --lead-in 0.4") == printed([
      `{"type":"play","range":{"clip":"squat","start":2,"end":10,"turn":0,"x":0,"z":0},"repetitions":["squat"]}`,
    ])
  })
}

test "a lead-in is rounded up to frames, and the other rows come later" with scenarios {
  with_squat_after(standing(6), rate: 12, scene: () => {
    expect run_command("timeline gym squat:2x1,rest=30 --lead-in 0.3") == printed([
      "start,end,kind,exercise,set,repetition",
      "0,4,lead_in,squat,1,1",
      "4,8,repetition,squat,1,1",
      "8,368,rest,squat,2,1",
      "368,372,repetition,squat,2,1",
    ])
  })
}

fn leaning_by(leans: [Int]) -> List<Frame> { leans.map(lean => person(lean: lean)) }

test "the coach waits just after the lead-in's first still frame" with scenarios {
  with_squat_after(leaning_by([140, 75, 6, 5, 4, 3, 2, 1, 0]), () => {
    expect run_command("plan gym squat:1 --lead-in 2") == printed([
      `{"type":"play","range":{"clip":"squat","start":0,"end":4,"turn":0,"x":0,"z":0},"repetitions":[]}`,
      `{"type":"wait","range":{"clip":"squat","start":3,"end":9,"turn":0,"x":0,"z":0},"after":3,"frames":11}`,
      `{"type":"play","range":{"clip":"squat","start":4,"end":13,"turn":0,"x":0,"z":0},"repetitions":["squat"]}`,
    ])

    shown = leaning_by([140, 75, 6, 5, 4, 3, 3, 4, 5, 4, 3, 2, 1, 0]) + one_squat()
    expect run_command("render gym squat:1 --lead-in 1.4")
      == CommandResult { stdout: person_text(shown) }
  })
}

test "a lead-in may last ten minutes" with scenarios {
  with_chair(() => {
    expect run_command("timeline gym squat:1 rest=5 knee:1 --lead-in 600") == printed([
      "start,end,kind,exercise,set,repetition",
      "0,6000,lead_in,squat,1,1",
      "6000,6004,repetition,squat,1,1",
      "6004,6054,rest,knee,1,1",
      "6054,6059,repetition,knee,1,1",
    ])
  })
}

test "a lead-in with nowhere to wait is shorter" with scenarios {
  with_squat_after(standing(4), () => {
    expect run_command("timeline gym squat:1 --lead-in 3") == printed([
      "start,end,kind,exercise,set,repetition",
      "0,4,lead_in,squat,1,1",
      "4,8,repetition,squat,1,1",
    ])
  })
}

test "there's no lead-in if the first repetition begins its clip" with scenarios {
  clips: List<(Text, List<Frame>)> = [
    ("bow", [person(), person(1500)] + standing(7)),
    ("squat", standing(6) + one_squat() + standing(6)),
  ]
  bow = `{"name":"bow","repetitions":[{"exercise":"bow","start":0,"end":3}]}`
  with_people(10, "{bow},{manifest_entry("squat")}", clips, () => {
    expect run_command("timeline gym bow:1 squat:1 --lead-in 3") == printed([
      "start,end,kind,exercise,set,repetition",
      "0,3,repetition,bow,1,1",
      "3,9,gap,squat,1,1",
      "9,13,repetition,squat,1,1",
    ])
  })
}

test "a lead-in is written like a rest, and 0 is the same as none" with scenarios {
  command = each("plan", "render", "timeline")
  with_squat_after(standing(6), () => {
    for time in ["1.25", "600.1", "-1", ".5", "1.", "3s"] {
      expect run_command("{command} gym squat:1 --lead-in {time}")
        == refusal("--lead-in must be from 0 to 600 seconds, with at most one decimal place")
    }

    expect run_command("{command} gym squat:2 --lead-in 0") == run_command("{command} gym squat:2")
    expect run_command("joins gym --lead-in 1") == refusal("unknown option --lead-in (see --help)")
  })
}

fn with_short_squats(b: [Frame], scene: fn()) {
  entries = ["a", "b"].map(it => manifest_entry(it).replace(`:6,"end":10`, `:2,"end":6`))
  with_people(10, entries.join(","), [("a", squat_from(person(), 2)), ("b", b)], scene)
}

test "render brings a clip that was recorded elsewhere to the coach" with scenarios {
  with_short_squats(elsewhere(squat_from(person(1670), 2)), () => {
    shown = one_squat() + [person(1690), person(1680)] + squat_from(person(1670), 0)
    expect run_command("render gym a:1 b:1 --blend 2")
      == CommandResult { stdout: person_text(shown) }
  })
}

// The repetition is at 12..16, and a protected part goes from frame 2 up to `end`.
fn with_protected_up_to(end: Int, scene: fn()) {
  entry = `{"name":"a","repetitions":[{"exercise":"a","start":12,"end":16}],"protected":[`
    + "\{\"start\":2,\"end\":{end}}]}"
  with_people(10, entry, [("a", standing(2) + one_squat() + squat_from(person(), 6))], scene)
}

test "a lead-in that would start in a protected part starts at its end" with scenarios {
  with_protected_up_to(6, () => {
    expect run_command("plan gym a:1 --lead-in 0.8") == printed([
      `{"type":"play","range":{"clip":"a","start":6,"end":7,"turn":0,"x":0,"z":0},"repetitions":[]}`,
      `{"type":"wait","range":{"clip":"a","start":6,"end":12,"turn":0,"x":0,"z":0},"after":6,"frames":2}`,
      `{"type":"play","range":{"clip":"a","start":7,"end":16,"turn":0,"x":0,"z":0},"repetitions":["a"]}`,
    ])
  })
}
