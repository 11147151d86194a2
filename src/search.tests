import random
import ./arrivals { Arrival, Hop }
import ./costs { Costs }
import ./figures { clips_of }
import ./gyms { gym_of, has_frame, joins_of, random_clips, random_stills }
import ./motion_graph { Spot }

// Dijkstra's algorithm, over every node and join.
fn plain_advance(gym: Gym, sources: [Arrival], goals: [Range]) -> List<Arrival> {
  Gym { loaded, motion, costs, .. } = gym
  joins = joins_of(motion).group_by(join => join.from)
  var best = Map<Spot, Arrival>(), queue = Heap<(Int, Spot)>()
  for previous, source in sources {
    end = Spot { clip: u32(source.recording.clip), frame: u32(source.recording.end) }
    offer(edit best, edit queue, end, Arrival {
      recording: source.recording,
      cost: source.cost,
      previous,
    })
  }

  while queue.pop((a, b) => a < b) is some((cost, spot)) {
    way = copy best[spot]
    if cost > way.cost { continue }
    clip = loaded.clips[spot.clip]
    if spot.frame < clip.length()
        and not clip.parts.any(part => part.start == spot.frame and part.exercise is not none) {
      offer(
        edit best,
        edit queue,
        Spot { ..spot, frame: spot.frame + 1 },
        Arrival { ..way, cost: cost + 100 },
      )
    }

    for join in joins.get(spot) else continue {
      landing = Spot { ..join.to, frame: join.to.frame + u32(motion.blend_frames) }
      offer(edit best, edit queue, landing, Arrival {
        ..way,
        cost: cost + costs.of_join(join.distance, motion.blend_frames),
        hops: way.hops + [Hop { from: spot, landing }],
      })
    }
  }

  goals.filter_map(recording => {
    way = try best.get(Spot { clip: u32(recording.clip), frame: u32(recording.start) })
    Arrival { ..way, recording }
  })
}

fn offer(
  edit best: Map<Spot, Arrival>,
  edit queue: Heap<(Int, Spot)>,
  spot: Spot,
  take way: Arrival,
) {
  if best.get(spot) is some(known) and known.cost <= way.cost { return }
  queue.push((way.cost, spot), (a, b) => a < b)
  best[spot] = way
}

fn live_recordings(gym: Gym, exercise: Str) -> List<Range> {
  var found = List<Range>()
  for index, clip in gym.loaded.clips {
    for part in clip.parts {
      if part.exercise == exercise and not gym.motion.is_dead_end(index, part.end) {
        found.push(Range { clip: index, start: part.start, end: part.end })
      }
    }
  }

  found
}

// A high limit on the distance makes every join cost the same, so that many ways tie.
fn random_gym(edit rng: random.Rng, longest_blend: Size) -> Gym {
  captures =
    random_clips(edit rng, scenes: 12, length: 7) + random_clips(edit rng, scenes: 4, length: 40)
  stills = random_stills(edit rng, clips_of(captures))
  Gym {
    ..gym_of(captures, stills, blend_frames: 1 + rng.below(longest_blend)),
    costs: Costs {
      frame_rate: [1, 5, 30][rng.below(3)],
      max_distance: [2000, 1 << 40][rng.below(2)],
    },
  }
}

// Each costs less than `spread` frames.
fn random_starts(edit rng: random.Rng, recordings: [Range], spread: Size) -> List<Arrival> {
  recordings.map(recording => Arrival { recording, cost: 100 * rng.below(spread) })
}

test "finds just the ways that Dijkstra's algorithm does" (seed: u32) {
  var rng = random.new(seed)
  gym = random_gym(edit rng, longest_blend: 3)
  var search = Search.new(gym), sources = List<Arrival>(), exercise = 0
  for _ in 0..8 {
    if rng.below(3) == 0 { exercise = rng.below(gyms.exercises.size) }
    goals = live_recordings(gym, gyms.exercises[exercise])
    arrivals = search.advance(sources, goals)
    expect arrivals == plain_advance(gym, sources, goals)
    sources = if arrivals.is_empty() { random_starts(edit rng, goals, 20) } else { arrivals }
  }
}

// The least cost of each goal that a way with a still frame reaches. It tries every move from every
// (spot, whether a still frame has been played) until nothing improves.
fn plain_still_costs(gym: Gym, sources: [Arrival], goals: [Range]) -> List<(Range, Int)> {
  Gym { loaded, motion, costs, stills } = gym
  joins = joins_of(motion).group_by(join => join.from)
  var best = Map<(Spot, Bool), Int>(), due = Deque<(Spot, Bool, Int)>()
  for it in sources {
    due.push_back((spot_at(it.recording.clip, it.recording.end), false, it.cost))
  }

  while due.pop_front() is some((spot, was_still, cost)) {
    if best.get((spot, was_still)) is some(known) and known <= cost { continue }
    best[(spot, was_still)] = cost
    clip = loaded.clips[spot.clip]
    if spot.frame < clip.length()
        and not clip.parts.any(part => part.start == spot.frame and part.exercise is not none) {
      is_still = has_frame(stills, spot.clip, spot.frame)
      due.push_back((spot_at(spot.clip, spot.frame + 1), was_still or is_still, cost + 100))
    }

    for join in joins.get(spot) else continue {
      landing = spot_at(join.to.clip, join.to.frame + motion.blend_frames)
      due.push_back((landing, was_still, cost + costs.of_join(join.distance, motion.blend_frames)))
    }
  }

  goals.filter_map(goal => (goal, try best.get((spot_at(goal.clip, goal.start), true))))
}

fn spot_at(clip: Int, frame: Int) -> Spot { Spot { clip: u32(clip), frame: u32(frame) } }

fn plays_any(stills: [Range], sources: [Arrival], arrival: Arrival) -> Bool {
  (from, to) = (sources[arrival.previous].recording, arrival.recording)
  starts = [spot_at(from.clip, from.end)].map(it => it) + arrival.hops.map(hop => hop.landing)
  ends = arrival.hops.map(hop => hop.from) + [spot_at(to.clip, to.start)]
  for i, start in starts {
    for frame in start.frame..ends[i].frame {
      if has_frame(stills, start.clip, frame) { return true }
    }
  }

  false
}

test "finds the cheapest ways that play a still frame, in turn with ways that needn't" (seed: u32) {
  var rng = random.new(seed)
  gym = random_gym(edit rng, longest_blend: 6)
  var search = Search.new(gym), sources = List<Arrival>(), exercise = 0
  for _ in 0..8 {
    if rng.below(3) == 0 { exercise = rng.below(gyms.exercises.size) }
    goals = live_recordings(gym, gyms.exercises[exercise])
    usual = plain_advance(gym, sources, goals)
    if rng.below(3) == 0 { expect search.advance(sources, goals) == usual }

    arrivals = search.advance(sources, goals, needs_still_frame: true)
    expect arrivals.map(it => (it.recording, it.cost)) == plain_still_costs(gym, sources, goals)
    expect arrivals.all(it => plays_any(gym.stills, sources, it))

    // A way that already has somewhere to wait is kept, whatever ties with it.
    expect usual.all(it => arrivals.has(it) == plays_any(gym.stills, sources, it))
    sources = if arrivals.is_empty() { random_starts(edit rng, goals, 20) } else { arrivals }
  }
}

// The sources' costs jump about, so that a survey sometimes serves again and sometimes doesn't.
test "surveys find just the ways that a search without them does" (seed: u32) {
  var rng = random.new(seed)
  gym = random_gym(edit rng, longest_blend: 3)
  var patient = Search.new(gym), hasty = Search.new(gym)
  (patient.patience, hasty.patience) = (1 << 30, rng.below(3))
  recorded = gyms.exercises.map(exercise => live_recordings(gym, exercise))
  for _ in 0..12 {
    (goals, needs_still_frame) = (recorded[rng.below(2)], rng.below(2) == 0)
    spread = [1, 4, 100][rng.below(3)]
    sources = random_starts(edit rng, recorded[0] + recorded[2], spread)
    expect hasty.advance(sources, goals, needs_still_frame)
      == patient.advance(sources, goals, needs_still_frame)
  }
}
