// Finds the cheapest way through the graph that does a routine's repetitions and no others.
//
// It takes a repetition at a time. One search starts from the end of every recording of the last
// one, and finds the best way to each recording of the next.
import ./arrivals { Arrival }
import ./clip { BlendFrames, Clip }
import ./gym { Gym }
import ./motion_graph { MotionGraph }
import ./search { Search }
import ./sequence { Range, Sequence, Wait, Waits, is_playable, repetitions_done }
import ./stillness { first_still }

pub type Unplayable =
  | unknown_exercise(Text)
  | dead_end(Text)  // Every recording of this exercise ends in a dead end.
  | missing_transition(Gap)
  | no_place_to_wait(Gap)  // There are ways on, but none of them plays a still frame.

// Nothing leads on to the exercise `to` once `done` repetitions have been played. `leaving` and
// `entering` are recordings that would do, if a clip led from one to the other.
pub data Gap { from: Text, to: Text, done: Size, leaving: Range, entering: Range }

// `exercises` has an item for each repetition, and `delays` has the number of frames that's asked
// for before each. The first is the lead-in, which the search takes no notice of. `direct`
// finds the direct ways from some arrivals to some
// recordings, which are only used if the kept joins can't play the routine.
pub fn plan<E>(
  gym: Gym,
  exercises: [Text],
  delays: [Size],
  direct: fn([Arrival], [Range]) -> List<Arrival> fails E,
) -> Sequence {
  require not exercises.is_empty(), delays.size == exercises.size
  claim if succeeds {
    is_playable(gym.loaded.clips, result.ranges, result.waits, result.blend_frames)
      and repetitions_done(gym.loaded.clips, result.ranges) == exercises
  }

  (clips, blend_frames) = (gym.loaded.clips[..], gym.motion.blend_frames)
  recordings = live_recordings(clips, gym.motion)
  for exercise in exercises {
    if not recordings.has(exercise) { fail Unplayable.unknown_exercise(exercise) }
  }

  var search = Search.new(gym)
  var stages = stages_of(edit search, recordings, exercises, delays, (_, _) => [])
  if stages.size < exercises.size and delays[1..stages.size + 1].any(it => it > 0) {
    stages = stages_of(edit search, recordings, exercises, delays, direct)
  }

  done = stages.size
  if exercises.get(done) is some(exercise) {
    goals = recordings[exercise]
    if goals.is_empty() { fail Unplayable.dead_end(exercise) }
    sources = stages[done - 1]
    (from, leaving) = (exercises[done - 1], sources[0].recording)
    gap = Gap { from, to: exercise, done, leaving, entering: goals[0] }
    if delays[done] > 0 and not search.advance(sources, goals).is_empty() {
      fail Unplayable.no_place_to_wait(gap)
    }

    fail Unplayable.missing_transition(gap)
  }

  (ranges, waits) = lay_out(clips, cheapest_route(stages), delays, gym.stills, blend_frames)
  Sequence.checked(clips, ranges, blend_frames, exercises, waits)
    else panic("the planned sequence follows the rules")
}

// The arrivals for each repetition, up to the first that has none. After a rest or a pause,
// `direct` is asked for the recordings that the kept joins don't lead to.
fn stages_of<E>(
  edit search: Search,
  recordings: Map<Text, List<Range>>,
  exercises: [Text],
  delays: [Size],
  direct: fn([Arrival], [Range]) -> List<Arrival> fails E,
) -> List<List<Arrival>> {
  var stages = List<List<Arrival>>()
  for done, exercise in exercises {
    goals = recordings[exercise]
    var arrivals = if done == 0 {
      goals.map(recording => Arrival { recording })
    } else {
      search.advance(stages[done - 1], goals, needs_still_frame: delays[done] > 0)
    }

    if done > 0 and delays[done] > 0 and arrivals.size < goals.size {
      reached = Set.of(arrivals.map(it => it.recording))
      arrivals.append(direct(stages[done - 1], goals.filter(goal => not reached.has(goal))))
    }

    if arrivals.is_empty() { break }
    stages.push(arrivals)
  }

  stages
}

// For each exercise of the library, its repetitions that don't end in a dead end.
fn live_recordings(clips: [Clip], motion: MotionGraph) -> Map<Text, List<Range>> {
  var recordings = Map<Text, List<Range>>()
  for index, clip in clips {
    for part in clip.parts {
      edit live = recordings.get_or_insert(part.exercise else continue, [])
      if not motion.is_dead_end(index, part.end) {
        live.push(Range { clip: index, start: part.start, end: part.end })
      }
    }
  }

  recordings
}

// Follows the cheapest of the last arrivals back to the first repetition.
fn cheapest_route(stages: [List<Arrival>]) -> List<Arrival> {
  last = stages[stages.size - 1]
  var at = last.find_min_by(arrival => arrival.cost) else panic("no stage is empty")
  var route = List<Arrival>()
  for stage in reverse stages {
    route.push(stage[at])
    at = stage[at].previous
  }

  route.reversed()
}

// The ranges that play a route, with a wait in each way that's shorter than its delay. The way to
// the first repetition is the lead-in.
fn lay_out(
  clips: [Clip],
  route: [Arrival],
  delays: [Size],
  stills: [Range],
  blend_frames: BlendFrames,
) -> (List<Range>, Waits) {
  first = route[0].recording
  lead_in = Range {
    clip: first.clip,
    start: lead_in_start(clips[first.clip], first.start, delays[0]),
    end: first.start,
  }

  var ranges = List<Range>(), waits = Waits(), open = lead_in
  for done, arrival in route {
    way: List<Range> = if done == 0 {
      [lead_in]
    } else {
      way_between(route[done - 1].recording, arrival)
    }

    var shortfall =
      delays[done] - way.sum(leg => leg.end - leg.start) - blend_frames * (way.size - 1)
    for i, leg in way {
      if i > 0 { ranges.push(replace(edit open, leg)) }
      open.end = leg.end
      if shortfall > 0 and first_still(stills, leg) is some((stretch, frame)) {
        ranges.push(Range { ..open, end: frame + 1 })
        waits[ranges.size] = Wait { stretch, frames: shortfall }
        (open.start, shortfall) = (frame + 1, 0)
      }
    }

    open.end = arrival.recording.end
  }

  ranges.push(open)
  (ranges, waits)
}

// The first frame of the longest lead-in of at most `frames` that the clip has before the frame
// `end`. It can't show another repetition, or begin inside a protected part.
fn lead_in_start(clip: Clip, end: Size, frames: Size) -> Size {
  require clip.parts.any(part => part.start == end)
  claim end - frames <= result <= end and can_lead_in(clip, result, end)
  claim every earlier in max(end - frames, 0)..result { not can_lead_in(clip, earlier, end) }

  var start = max(end - frames, 0)
  for part in clip.parts {
    if part.end > end { break }
    if start < part.end and (part.exercise is not none or part.start < start) { start = part.end }
  }

  start
}

// Any part that has one of these frames is a protected part, and lies wholly among them.
spec fn can_lead_in(clip: Clip, start: Int, end: Int) -> Bool {
  every part in clip.parts {
    part.end <= start
      or end <= part.start
      or (part.exercise is none and start <= part.start and part.end <= end)
  }
}

// What's played between two repetitions, with a blend between each two ranges.
fn way_between(from: Range, to: Arrival) -> List<Range> {
  var way = List<Range>(), start = from.end
  for hop in to.hops {
    way.push(Range { clip: hop.from.clip, start, end: hop.from.frame })
    start = hop.landing.frame
  }

  way.push(Range { clip: to.recording.clip, start, end: to.recording.start })
  way
}
