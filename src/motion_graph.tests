import random
import ./figures { clip_of, clips_of, exercise_clip, still }
import ./gyms { crossings_of, graph_of, joins_of, listed, random_clips }
import ./smoothness { Smoothness }

fn enters(motion: MotionGraph, clip: u32) -> Bool {
  joins_of(motion).any(join => join.to.clip == clip)
}

test "no join leads into a clip that has no way out" {
  motion = graph_of([exercise_clip("squat"), exercise_clip("fall", after: 300)])
  expect enters(motion, 0) and not enters(motion, 1)
  expect motion.is_dead_end(1, 10)
}

test "somewhere that the coach can only wait is a dead end" {
  waiting = clip_of("wait", still(40, hand: 300))
  motion = graph_of([exercise_clip("squat"), exercise_clip("fall", after: 300), waiting])
  expect not enters(motion, 1) and not enters(motion, 2)
}

test "a one-way join is kept if there are exercises beyond it" {
  motion = graph_of([
    exercise_clip("squat"),
    exercise_clip("lie", after: 300),
    exercise_clip("bridge", before: 300, after: 300),
  ])
  expect enters(motion, 0) and enters(motion, 1) and enters(motion, 2)
}

fn plain_reachable(clips: [Clip], joins: [Join], blend_frames: Int, start: Spot) -> Set<Spot> {
  var reached = Set<Spot>(), due: List<Spot> = [start]
  while due.pop() is some(spot) {
    if reached.has(spot) { continue }
    reached.add(spot)
    if spot.frame < clips[spot.clip].length() { due.push(Spot { ..spot, frame: spot.frame + 1 }) }
    for join in joins {
      if join.from == spot {
        due.push(Spot { ..join.to, frame: join.to.frame + u32(blend_frames) })
      }
    }
  }

  reached
}

test "keeps just the joins that lead to a repetition that can be done again" (seed: u32) {
  var rng = random.new(seed)
  captures = random_clips(edit rng, scenes: 6, length: 8)
  clips = clips_of(captures)
  found = crossings_of(captures, Smoothness { blend_frames: 2, max_distance: 2000, max_slide: 45 })
  all = listed(found).map(it => Join { from: it.a, to: it.b, distance: it.distance })
    + listed(found).map(it => Join { from: it.b, to: it.a, distance: it.distance })

  var repeatable = Set<Spot>()
  for index, clip in clips {
    for part in clip.parts.filter(part => part.exercise is not none) {
      start = Spot { clip: u32(index), frame: u32(part.start) }
      after = plain_reachable(clips, all, 2, Spot { ..start, frame: u32(part.end) })
      if after.has(start) { repeatable.add(start) }
    }
  }

  expected = all.filter(join => {
    plain_reachable(clips, all, 2, Spot { ..join.to, frame: join.to.frame + 2 }).has_any(repeatable)
  })

  expect joins_of(MotionGraph.new(clips, found, 2))
    == expected.sorted_by(join => (join.from, join.to))
}
