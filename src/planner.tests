import random
import ./clip { Capture }
import ./figures { clip_of, clips_of, exercise_clip, frames_of, repetition, still }
import ./gyms { graph_of, joins_of, random_clips }

const prices = Costs { frame_rate: 30, max_distance: 2000 }

fn planned(clips: [Capture], exercises: [Text]) -> List<(Int, Int, Int)> {
  plan(clips_of(clips), graph_of(clips), prices, exercises).ranges
    .map(it => (it.clip, it.start, it.end))
}

test "a clip is joined to itself for another repetition" {
  clips = [exercise_clip("squat"), exercise_clip("lunge")]
  expect planned(clips, ["lunge"]) == [(1, 6, 10)]
  expect planned(clips, ["squat", "squat", "lunge"]) == [(0, 6, 11), (0, 4, 11), (1, 4, 10)]
}

test "repetitions that were recorded together are played without a blend" {
  pair = clip_of("pair", still(20), [repetition("left", 6, 10), repetition("right", 10, 14)])
  expect planned([pair], ["left", "right"]) == [(0, 6, 14)]
  expect planned([pair], ["left", "left"]) fails :missing_transition(Gap { done: 1, .. })
}

test "a way may lead through a protected move, but not through another exercise" {
  ends = [exercise_clip("squat"), exercise_clip("bridge", before: 300, after: 300)]
  burpee = exercise_clip("burpee", after: 300)
  lie_down = clip_of("lie_down", frames_of(burpee.frames), [clip.Part { start: 6, end: 10 }])
  expect planned(ends + [lie_down], ["squat", "bridge"]) == [(0, 6, 11), (2, 4, 11), (1, 4, 10)]
  expect planned(ends + [burpee], ["squat", "squat", "bridge"]) fails Unplayable.missing_transition(
    Gap {
      from: "squat",
      to: "bridge",
      done: 2,
      leaving: Range { clip: 0, start: 6, end: 10 },
      entering: Range { clip: 1, start: 6, end: 10 },
    }
  )
}

test "a recording is chosen for what comes after it" {
  clips = [
    exercise_clip("squat"),
    exercise_clip("squat", after: 300),
    exercise_clip("bridge", 300, 300),
  ]
  expect planned(clips, ["squat", "bridge"]) == [(1, 6, 11), (2, 4, 10)]
}

test "of two ways, the smoother is taken" {
  clips = [exercise_clip("squat"), exercise_clip("lunge", 30, 30), exercise_clip("lunge", 5, 5)]
  expect planned(clips, ["squat", "lunge"]) == [(0, 6, 11), (2, 4, 10)]
}

test "a dead end and an unknown exercise are named" {
  clips = [exercise_clip("squat"), exercise_clip("fall", after: 300)]
  expect planned(clips, ["squat", "fall"]) fails Unplayable.dead_end("fall")
  expect planned(clips, ["fall", "jump"]) fails Unplayable.unknown_exercise("jump")
}

// For each number of repetitions from 1 up that can be played, the least cost of doing so. It
// tries every move from every (clip, frame, repetitions done) until nothing improves.
fn plain_costs(clips: [Clip], motion: MotionGraph, exercises: [Text]) -> Map<Int, Int> {
  joins = joins_of(motion)
  var due = Deque<(Int, Int, Int, Int)>()
  var best = Map<(Int, Int, Int), Int>()
  var totals = Map<Int, Int>()
  for index, clip in clips {
    for part in clip.parts {
      if part.exercise == exercises[0] { due.push_back((index, part.start, 0, 0)) }
    }
  }

  while due.pop_front() is some((clip, frame, done, cost)) {
    if best.get((clip, frame, done)) is some(known) and known <= cost { continue }
    best[(clip, frame, done)] = cost
    starting = clips[clip].parts.first_where(it => it.start == frame and it.exercise is not none)
    if starting is some(part) {
      if part.exercise != exercises[done] or motion.is_dead_end(clip, part.end) { continue }

      totals[done + 1] = min(cost, totals.get(done + 1) else cost)
      if done + 1 < exercises.size { due.push_back((clip, part.end, done + 1, cost)) }
    } else if frame < clips[clip].length() {
      due.push_back((clip, frame + 1, done, cost + 100))
    }

    for join in joins.filter(it => it.from.clip == clip and it.from.frame == frame) {
      due.push_back(
        (join.to.clip, join.to.frame + 2, done, cost + prices.of_join(join.distance, 2))
      )
    }
  }

  totals
}

// This panics unless each blend is one of the kept joins.
fn cost_of(clips: [Clip], motion: MotionGraph, ranges: [Range]) -> Int {
  joins = joins_of(motion)
  var total = 0
  for i, range in ranges {
    for frame in range.start..range.end {
      parts = clips[range.clip].parts
      if not parts.any(it => it.exercise is not none and it.start <= frame < it.end) {
        total += 100
      }
    }

    next = ranges.get(i + 1) else break
    join = joins.first_where(it => {
      it.from.clip == range.clip
        and it.from.frame == range.end
        and it.to.clip == next.clip
        and it.to.frame + 2 == next.start
    }) else panic("the blend is a kept join")

    total += prices.of_join(join.distance, 2)
  }

  total
}

test "plays a routine whenever it can be played, as cheaply as it can be" (seed: u32) {
  var rng = random.new(seed)
  captures = random_clips(edit rng, scenes: 10, length: 7)
  clips = clips_of(captures)
  recorded = clips.flat_map(clip => clip.parts.filter_map(part => part.exercise))
  if recorded.is_empty() { return }
  exercises = List.filled_by(1 + rng.below(5), _ => copy recorded[rng.below(recorded.size)])
  motion = graph_of(captures, blend_frames: 2)
  expected = plain_costs(clips, motion, exercises)

  sequence = plan(clips, motion, prices, exercises) catch failure {
    expect expected.size < exercises.size
    match failure {
      :missing_transition(gap) => {
        expect gap.done == expected.size
        expect gap.from == exercises[gap.done - 1] and gap.to == exercises[gap.done]
      }
      :dead_end(exercise) => expect exercise == exercises[expected.size]
      :unknown_exercise(_) => panic("every exercise is recorded")
    }

    return
  }

  expect expected.get(exercises.size) == cost_of(clips, motion, sequence.ranges)
}
