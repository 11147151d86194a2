import random
import ./arrivals { Arrival, Hop }
import ./clip { Capture, Clip, Part }
import ./figures { clip_of, clips_of, exercise_clip, frames_of, range_of, repetition, still }
import ./gyms { gym_of, has_frame, joins_of, random_clips, random_stills }
import ./motion_graph { Spot }
import ./routine { Repetition, Tenths }
import ./sequence { Wait }

// `delays` has an item for each repetition. In these libraries, times are in frames.
fn session_of(exercises: [Text], delays: [Size], lead_in: Tenths = 0) -> Session {
  repetitions = List.filled_by(exercises.size, i => Repetition {
    exercise: exercises[i],
    set: 1,
    number: i + 1,
    delay: Tenths(delays[i]),
  })

  Session { lead_in, repetitions }
}

// With no direct ways.
fn plan_by_joins(gym: Gym, exercises: [Text], delays: [Size], lead_in: Tenths = 0) -> Sequence {
  plan(gym, session_of(exercises, delays, lead_in), (_, _) => [])
}

fn planned(clips: [Capture], exercises: [Text]) -> List<(Int, Int, Int)> {
  plan_by_joins(gym_of(clips), exercises, exercises.map(_ => 0)).ranges
    .map(it => (it.clip, it.start, it.end))
}

test "a clip is joined to itself for another repetition" {
  clips = [exercise_clip("squat"), exercise_clip("lunge")]
  expect planned(clips, ["lunge"]) == [(1, 6, 10)]
  expect planned(clips, ["squat", "squat", "lunge"]) == [(0, 6, 11), (0, 4, 11), (1, 4, 10)]
}

test "repetitions that were recorded together are played without a blend" {
  pair = clip_of("pair", still(20), [repetition("left", 6, 10), repetition("right", 10, 14)])
  expect planned([pair], ["left", "right"]) == [(0, 6, 14)]
  expect planned([pair], ["left", "left"]) fails :missing_transition(Gap { done: 1, .. })
}

test "a way may lead through a protected move, but not through another exercise" {
  ends = [exercise_clip("squat"), exercise_clip("bridge", before: 300, after: 300)]
  burpee = exercise_clip("burpee", after: 300)
  lie_down = clip_of("lie_down", frames_of(burpee.frames), [Part { start: 6, end: 10 }])
  expect planned(ends + [lie_down], ["squat", "bridge"]) == [(0, 6, 11), (2, 4, 11), (1, 4, 10)]
  expect planned(ends + [burpee], ["squat", "squat", "bridge"]) fails Unplayable.missing_transition(
    Gap {
      from: "squat",
      to: "bridge",
      done: 2,
      leaving: Range { clip: 0, start: 6, end: 10 },
      entering: Range { clip: 1, start: 6, end: 10 },
    }
  )
}

test "a recording is chosen for what comes after it" {
  clips = [
    exercise_clip("squat"),
    exercise_clip("squat", after: 300),
    exercise_clip("bridge", 300, 300),
  ]
  expect planned(clips, ["squat", "bridge"]) == [(1, 6, 11), (2, 4, 10)]
}

test "of two ways, the smoother is taken" {
  clips = [exercise_clip("squat"), exercise_clip("lunge", 30, 30), exercise_clip("lunge", 5, 5)]
  expect planned(clips, ["squat", "lunge"]) == [(0, 6, 11), (2, 4, 10)]
}

test "a dead end and an unknown exercise are named" {
  clips = [exercise_clip("squat"), exercise_clip("fall", after: 300)]
  expect planned(clips, ["squat", "fall"]) fails Unplayable.dead_end("fall")
  expect planned(clips, ["fall", "jump"]) fails Unplayable.unknown_exercise("jump")
}

fn planned_squats(clips: [Capture], delays: [Size], stills: [Range]) -> Sequence {
  plan_by_joins(gym_of(clips, stills), delays.map(_ => "squat"), delays)
}

// The way from one squat to the next plays frame 10, blends for 4 frames, and plays frames 4 and 5.
test "the coach waits for what the way lacks, just after its first still frame" {
  (clips, stills) = ([exercise_clip("squat")], [range_of(0, 0, 6), range_of(0, 10, 16)])
  found = planned_squats(clips, [0, 8, 7], stills)
  expect found.ranges
    == [range_of(0, 6, 11), range_of(0, 11, 11), range_of(0, 4, 11), range_of(0, 4, 10)]
  expect found.waits == Map.of_pairs([(1, Wait { stretch: stills[1], frames: 1 })])
}

test "a still frame in a blend won't do, even if the way is long enough" {
  expect planned_squats(
    [exercise_clip("squat")],
    [0, 0, 1],
    [range_of(0, 11, 15)],
  ) fails :no_place_to_wait(Gap { done: 2, .. })
}

// The kept joins only reach the first squat after a rest, and only the second leads to the bridge.
test "a direct way is only taken if the kept joins can't play the routine, even an earlier one" {
  clips = [
    exercise_clip("lunge"),
    exercise_clip("squat"),
    exercise_clip("squat", after: 300),
    exercise_clip("bridge", 300, 300),
  ]
  (last, expected) = each(
    ("lunge", [range_of(0, 6, 11), range_of(1, 4, 11), range_of(0, 4, 10)]),
    ("bridge", [range_of(0, 6, 12), range_of(2, 6, 11), range_of(3, 4, 10)]),
  )
  hop = Hop { from: Spot { clip: 0, frame: 12 }, landing: Spot { clip: 2, frame: 6 } }
  (exercises, stills) = (["lunge", "squat", last].map(it => "{it}"), [range_of(1, 4, 6)])
  found = plan(gym_of(clips, stills), session_of(exercises, [0, 1, 0]), (_, goals) => {
    expect goals == [range_of(2, 6, 10)]
    [Arrival { recording: goals[0], hops: [hop] }]
  })

  expect found.ranges == expected
}

fn planned_lead_in(clips: [Capture], lead_in: Tenths, stills: [Range]) -> Sequence {
  plan_by_joins(gym_of(clips, stills), ["squat"], [0], lead_in)
}

test "a lead-in starts earlier in the clip, and the coach waits for what the clip lacks" {
  (clips, stills) = ([exercise_clip("squat")], [range_of(0, 2, 6)])
  expect planned_lead_in(clips, 4, stills).ranges == [range_of(0, 2, 10)]
  expect planned_lead_in(clips, 6, stills).ranges == [range_of(0, 0, 10)]

  found = planned_lead_in(clips, 7, stills)
  expect found.ranges == [range_of(0, 0, 3), range_of(0, 3, 10)]
  expect found.waits == Map.of_pairs([(1, Wait { stretch: stills[0], frames: 1 })])
}

test "a lead-in with no still frame is just shorter" {
  found = planned_lead_in([exercise_clip("squat")], 50, [range_of(0, 10, 16)])
  expect found.ranges == [range_of(0, 0, 10)] and found.waits.is_empty()
}

test "a lead-in plays a protected part whole or not at all, and never another repetition" {
  parts = [repetition("lunge", 2, 4), Part { start: 6, end: 9 }, repetition("squat", 11, 14)]
  clips = [clip_of("mixed", still(30), parts), exercise_clip("reach")]
  (asked, start) = each((2, 9), (3, 9), (4, 9), (5, 6), (7, 4), (8, 4), (9, 4), (50, 4))
  expect planned_lead_in(clips, asked, []).ranges == [range_of(0, start, 14)]
}

// It's at a frame with some repetitions done, and may have played a still frame since the last.
data PlainState { clip: Int, frame: Int, done: Int = 0, was_still: Bool = false }

// For each number of repetitions from 1 up that can be played, the least cost of doing so. It
// tries every move from every state until nothing improves.
fn plain_costs(gym: Gym, exercises: [Text], delays: [Size]) -> Map<Int, Int> {
  Gym { loaded, motion, costs, stills } = gym
  clips = loaded.clips[..]
  joins = joins_of(motion)
  var due = Deque<(PlainState, Int)>()
  var best = Map<PlainState, Int>()
  var totals = Map<Int, Int>()
  for clip, it in clips {
    for part in it.parts {
      if part.exercise == exercises[0] {
        due.push_back((PlainState { clip, frame: part.start }, 0))
      }
    }
  }

  while due.pop_front() is some((state, cost)) {
    if best.get(state) is some(known) and known <= cost { continue }
    best[state] = cost
    PlainState { clip, frame, done, was_still } = state
    for join in joins.filter(it => it.from.clip == clip and it.from.frame == frame) {
      landed = PlainState { ..state, clip: join.to.clip, frame: join.to.frame + 2 }
      due.push_back((landed, cost + costs.of_join(join.distance, 2)))
    }

    starting = clips[clip].parts.first_where(it => it.start == frame and it.exercise is not none)
    if starting is some(part) {
      if part.exercise != exercises[done] or motion.is_dead_end(clip, part.end) { continue }
      if delays[done] > 0 and not was_still { continue }

      totals[done + 1] = min(cost, totals.get(done + 1) else cost)
      if done + 1 < exercises.size {
        due.push_back((PlainState { clip, frame: part.end, done: done + 1 }, cost))
      }
    } else if frame < clips[clip].length() {
      is_still = was_still or has_frame(stills, clip, frame)
      due.push_back((PlainState { ..state, frame: frame + 1, was_still: is_still }, cost + 100))
    }
  }

  totals
}

// This panics unless each blend is one of the kept joins.
fn cost_of(gym: Gym, sequence: Sequence) -> Int {
  (joins, ranges) = (joins_of(gym.motion), sequence.ranges)
  var total = 0
  for i, range in ranges {
    for frame in range.start..range.end {
      parts = gym.loaded.clips[range.clip].parts
      if not parts.any(it => it.exercise is not none and it.start <= frame < it.end) {
        total += 100
      }
    }

    next = ranges.get(i + 1) else break
    if sequence.waits.has(i + 1) { continue }
    join = joins.first_where(it => {
      it.from.clip == range.clip
        and it.from.frame == range.end
        and it.to.clip == next.clip
        and it.to.frame + 2 == next.start
    }) else panic("the blend is a kept join")

    total += gym.costs.of_join(join.distance, 2)
  }

  total
}

// Follows the sequence a frame at a time, and checks each way between two repetitions.
fn expect_waits(gym: Gym, sequence: Sequence, delays: [Size]) {
  var done = 0, elapsed = 0, still_frames = 0, has_waited = false
  for i, range in sequence.ranges {
    if sequence.waits.get(i) is some(wait) {
      expect still_frames == 1 and not has_waited and gym.stills.has(wait.stretch)
      (elapsed, has_waited) = (elapsed + wait.frames, true)
    } else if i > 0 {
      elapsed += sequence.blend_frames
    }

    for frame in range.start..range.end {
      part = gym.loaded.clips[range.clip].parts.first_where(it => it.start <= frame < it.end)
      if part?.exercise is none {
        elapsed += 1
        still_frames += Int(has_frame(gym.stills, range.clip, frame))
      } else if part?.start == frame {
        expect if has_waited { elapsed == delays[done] } else { elapsed >= delays[done] }
        expect delays[done] == 0 or still_frames > 0
        (done, elapsed, still_frames, has_waited) = (done + 1, 0, 0, false)
      }
    }
  }
}

// A library, and the exercise of each repetition to play. Returns none if it has no exercises.
fn random_routine(edit rng: random.Rng, longest: Size) -> (Gym, List<Text>)? {
  captures = random_clips(edit rng, scenes: 10, length: 7)
  clips = clips_of(captures)
  recorded = clips.flat_map(clip => clip.parts.filter_map(part => part.exercise))
  if recorded.is_empty() { return none }
  exercises = List.filled_by(1 + rng.below(longest), _ => copy recorded[rng.below(recorded.size)])
  (gym_of(captures, random_stills(edit rng, clips), blend_frames: 2), exercises)
}

test "plays a routine whenever it can be played, as cheaply as it can be" (seed: u32) {
  var rng = random.new(seed)
  (gym, exercises) = random_routine(edit rng, longest: 5) else return
  longest = each(0, 15)
  delays = List.filled_by(exercises.size, i => Size(min(i, rng.below(2)) * rng.below(longest + 1)))
  expected = plain_costs(gym, exercises, delays)

  sequence = plan_by_joins(gym, exercises, delays) catch failure {
    expect expected.size < exercises.size
    match failure {
      :missing_transition(gap) | :no_place_to_wait(gap) => {
        expect gap.done == expected.size
        expect gap.from == exercises[gap.done - 1] and gap.to == exercises[gap.done]

        var hurried = copy delays
        hurried[gap.done] = 0
        has_way = plain_costs(gym, exercises, hurried).size > gap.done
        expect has_way == (failure is :no_place_to_wait(_))
      }
      :dead_end(exercise) => expect exercise == exercises[expected.size]
      :unknown_exercise(_) => panic("every exercise is recorded")
    }

    return
  }

  expect expected.get(exercises.size) == cost_of(gym, sequence)
  expect_waits(gym, sequence, delays)
}

// Steps back from the repetition at `end` a frame at a time, and keeps the last place that will do.
fn plain_lead_in_start(clip: Clip, end: Int, frames: Int) -> Int {
  var start = end
  for frame in reverse max(end - frames, 0)..end {
    part = clip.parts.first_where(it => it.start <= frame < it.end)
    if part?.exercise is not none { break }
    if part is none or part?.start == frame { start = frame }
  }

  start
}

test "a lead-in is as long as it can be, and changes nothing else" (seed: u32) {
  var rng = random.new(seed)
  (gym, exercises) = random_routine(edit rng, longest: 3) else return
  delays = [Size(0)] + List.filled_by(exercises.size - 1, _ => Size(rng.below(2) * rng.below(16)))
  asked: Tenths = each(1, 4, 9, 16, 100)

  // As in main, there are no still stretches unless something asks for time.
  bare = Gym { ..gym, stills: if delays.any(it => it > 0) { gym.stills } else { [] } }
  without = plan_by_joins(bare, exercises, delays) catch failure {
    expect plan_by_joins(gym, exercises, delays, asked) fails failure
    return
  }

  first = without.ranges[0]
  start = plain_lead_in_start(gym.loaded.clips[first.clip], first.start, asked)
  var ranges = copy without.ranges, waits = copy without.waits
  ranges[0].start = start
  for frame in start..first.start {
    if first.start - start == asked { break }
    still = gym.stills.first_where(it => has_frame([it], first.clip, frame)) else continue
    ranges[0].start = frame + 1
    ranges.insert(0, range_of(first.clip, start, frame + 1))
    waits = Map.of_pairs(without.waits.map((at, wait) => (at + 1, wait)))
    waits[1] = Wait { stretch: still, frames: asked - (first.start - start) }
    break
  }

  found = plan_by_joins(gym, exercises, delays, asked)
  expect found.ranges == ranges and found.waits == waits
}
