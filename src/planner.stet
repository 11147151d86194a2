// Finds the cheapest way through the graph that does a routine's repetitions and no others.
//
// It takes a repetition at a time. One search starts from the end of every recording of the last
// one, and finds the best way to each recording of the next.
import ./arrivals { Arrival }
import ./clip { Clip }
import ./gym { Gym }
import ./layout { lay_out }
import ./motion_graph { MotionGraph }
import ./routine { Session, Tenths }
import ./search { Search }
import ./sequence { Range, Sequence, is_playable, repetitions_done }

pub type Unplayable =
  | unknown_exercise(Text)
  | dead_end(Text)  // Every recording of this exercise ends in a dead end.
  | missing_transition(Gap)
  | no_place_to_wait(Gap)  // There are ways on, but none of them plays a still frame.

// Nothing leads on to the exercise `to` once `done` repetitions have been played. `leaving` and
// `entering` are recordings that would do, if a clip led from one to the other.
pub data Gap { from: Text, to: Text, done: Size, leaving: Range, entering: Range }

// `direct` finds the direct ways from some arrivals to some recordings, which are only used if the
// kept joins can't play the routine.
pub fn plan<E>(
  gym: Gym,
  session: Session,
  direct: fn([Arrival], [Range]) -> List<Arrival> fails E,
) -> Sequence {
  require not session.repetitions.is_empty()
  claim if succeeds {
    is_playable(gym.loaded.clips, result.ranges, result.waits, result.blend_frames)
      and repetitions_done(gym.loaded.clips, result.ranges) == session.exercises()
  }

  (clips, blend_frames) = (gym.loaded.clips[..], gym.motion.blend_frames)
  (exercises, delays) = (session.exercises(), session.repetitions.map(it => it.delay))
  recordings = live_recordings(clips, gym.motion)
  for exercise in exercises {
    if not recordings.has(exercise) { fail Unplayable.unknown_exercise(exercise) }
  }

  var search = Search.new(gym)
  var stages = stages_of(edit search, recordings, exercises, delays, (_, _) => [])
  if stages.size < exercises.size and delays[1..stages.size + 1].any(it => it > 0) {
    stages = stages_of(edit search, recordings, exercises, delays, direct)
  }

  done = stages.size
  if exercises.get(done) is some(exercise) {
    goals = recordings[exercise]
    if goals.is_empty() { fail Unplayable.dead_end(exercise) }
    sources = stages[done - 1]
    (from, leaving) = (exercises[done - 1], sources[0].recording)
    gap = Gap { from, to: exercise, done, leaving, entering: goals[0] }
    if delays[done] > 0 and not search.advance(sources, goals).is_empty() {
      fail Unplayable.no_place_to_wait(gap)
    }

    fail Unplayable.missing_transition(gap)
  }

  (ranges, waits) = lay_out(gym, session, cheapest_route(stages))
  Sequence.checked(clips, ranges, blend_frames, exercises, waits)
    else panic("the planned sequence follows the rules")
}

// The arrivals for each repetition, up to the first that has none. After a rest or a pause,
// `direct` is asked for the recordings that the kept joins don't lead to.
fn stages_of<E>(
  edit search: Search,
  recordings: Map<Text, List<Range>>,
  exercises: [Text],
  delays: [Tenths],
  direct: fn([Arrival], [Range]) -> List<Arrival> fails E,
) -> List<List<Arrival>> {
  var stages = List<List<Arrival>>()
  for done, exercise in exercises {
    goals = recordings[exercise]
    var arrivals = if done == 0 {
      goals.map(recording => Arrival { recording })
    } else {
      search.advance(stages[done - 1], goals, needs_still_frame: delays[done] > 0)
    }

    if delays[done] > 0 and arrivals.size < goals.size {
      reached = Set.of(arrivals.map(it => it.recording))
      arrivals.append(direct(stages[done - 1], goals.filter(goal => not reached.has(goal))))
    }

    if arrivals.is_empty() { break }
    stages.push(arrivals)
  }

  stages
}

// For each exercise of the library, its repetitions that don't end in a dead end.
fn live_recordings(clips: [Clip], motion: MotionGraph) -> Map<Text, List<Range>> {
  var recordings = Map<Text, List<Range>>()
  for index, clip in clips {
    for part in clip.parts {
      edit live = recordings.get_or_insert(part.exercise else continue, [])
      if not motion.is_dead_end(index, part.end) {
        live.push(Range { clip: index, start: part.start, end: part.end })
      }
    }
  }

  recordings
}

// Follows the cheapest of the last arrivals back to the first repetition.
fn cheapest_route(stages: [List<Arrival>]) -> List<Arrival> {
  last = stages[stages.size - 1]
  var at = last.find_min_by(arrival => arrival.cost) else panic("no stage is empty")
  var route = List<Arrival>()
  for stage in reverse stages {
    route.push(stage[at])
    at = stage[at].previous
  }

  route.reversed()
}
