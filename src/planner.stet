// Finds the cheapest way through the graph that does a routine's repetitions and no others.
//
// It takes a repetition at a time. One search starts from the end of every recording of the last
// one, and finds the best way to each recording of the next.
import ./arrivals { Arrival }
import ./gym { Gym }
import ./layout { lay_out }
import ./routine { Repetition, Session }
import ./search { Search }
import ./sequence { Range, Sequence, is_playable, repetitions_done }

pub type Unplayable =
  | unknown_exercise(Text)
  | dead_end(Text)  // Every recording of this exercise ends in a dead end.
  | missing_transition(Gap)
  | no_place_to_wait(Gap)  // There are ways on, but none of them plays a still frame.

// Nothing leads on to the exercise `to` once `done` repetitions have been played. `leaving` and
// `entering` are recordings that would do, if a clip led from one to the other.
pub data Gap { from: Text, to: Text, done: Size, leaving: Range, entering: Range }

// `direct` finds the direct ways from some arrivals to some recordings, which are only used if the
// kept joins can't play the routine.
pub fn plan<E>(
  gym: Gym,
  session: Session,
  direct: fn([Arrival], [Range]) -> List<Arrival> fails E,
) -> Sequence {
  require not session.repetitions.is_empty()
  claim if succeeds {
    is_playable(gym.loaded.clips, result.ranges, result.waits, result.blend_frames)
      and repetitions_done(gym.loaded.clips, result.ranges) == session.exercises()
  }

  (ranges, waits) = lay_out(gym, session, find_route(gym, session.repetitions, direct))
  Sequence.checked(gym.loaded.clips, ranges, gym.motion.blend_frames, session.exercises(), waits)
    else panic("the planned sequence follows the rules")
}

// The ways to have got as far as one repetition, with an arrival for each of its recordings that
// can be reached. It's never empty.
type Stage = List<Arrival>

// By exercise, the recordings that may be played.
type LiveRecordings = Map<Text, List<Range>>

// Returns an arrival for each repetition.
fn find_route<E>(
  gym: Gym,
  repetitions: [Repetition],
  direct: fn([Arrival], [Range]) -> List<Arrival> fails E,
) -> List<Arrival> {
  live = live_recordings(gym)
  for it in repetitions {
    if not live.has(it.exercise) { fail Unplayable.unknown_exercise(it.exercise) }
  }

  var search = Search.new(gym)
  var stages = stages_of(live, repetitions, (sources, next) => {
    search.advance(sources, live[next.exercise], needs_still_frame: next.has_delay())
  })

  if stages.size < repetitions.size and direct_ways_may_help(repetitions, failed: stages.size) {
    stages = stages_of(live, repetitions, (sources, next) => {
      goals = live[next.exercise]
      found = search.advance(sources, goals, needs_still_frame: next.has_delay())
      if not next.has_delay() or found.size == goals.size { return found }
      found + direct(sources, not_reached(goals, found))
    })
  }

  if stages.size < repetitions.size { fail why_stuck(edit search, live, repetitions, stages) }
  cheapest_route(stages)
}

// A stage for each repetition, up to the first that can't be reached. Any recording of the first
// will do, and `advance` finds the ways from a stage to the next repetition.
fn stages_of<E>(
  live: LiveRecordings,
  repetitions: [Repetition],
  advance: fn([Arrival], Repetition) -> List<Arrival> fails E,
) -> List<Stage> {
  var stages = List<Stage>()
  var arrivals = live[repetitions[0].exercise].map(recording => Arrival { recording })
  while not arrivals.is_empty() {
    stages.push(arrivals)
    next = repetitions.get(stages.size) else break
    arrivals = advance(stages[stages.size - 1], next)
  }

  stages
}

// Only a rest or a pause may take a direct way. One that comes before the repetition that failed
// counts too, since it may reach another recording, from which the kept joins do lead on.
fn direct_ways_may_help(repetitions: [Repetition], failed: Size) -> Bool {
  repetitions[..failed + 1].any(it => it.has_delay())
}

fn not_reached(recordings: [Range], arrivals: [Arrival]) -> List<Range> {
  reached = Set.of(arrivals.map(it => it.recording))
  recordings.filter(recording => not reached.has(recording))
}

// Why the repetition after the last stage can't be played.
fn why_stuck(
  edit search: Search,
  live: LiveRecordings,
  repetitions: [Repetition],
  stages: [Stage],
) -> Unplayable {
  done = stages.size
  next = repetitions[done]
  goals = live[next.exercise]
  if goals.is_empty() { return :dead_end(next.exercise) }

  sources = stages[done - 1]
  gap = Gap {
    from: repetitions[done - 1].exercise,
    to: next.exercise,
    done,
    leaving: sources[0].recording,
    entering: goals[0],
  }

  lacks_only_stillness = next.has_delay() and not search.advance(sources, goals).is_empty()
  if lacks_only_stillness { :no_place_to_wait(gap) } else { :missing_transition(gap) }
}

// For each exercise of the library, its repetitions that don't end in a dead end.
fn live_recordings(gym: Gym) -> LiveRecordings {
  var recordings = LiveRecordings()
  for index, clip in gym.loaded.clips {
    for part in clip.parts {
      edit found = recordings.get_or_insert(part.exercise else continue, [])
      if not gym.motion.is_dead_end(index, part.end) {
        found.push(Range { clip: index, start: part.start, end: part.end })
      }
    }
  }

  recordings
}

// Follows the cheapest of the last arrivals back to the first repetition.
fn cheapest_route(stages: [Stage]) -> List<Arrival> {
  last = stages[stages.size - 1]
  var at = last.find_min_by(arrival => arrival.cost) else panic("no stage is empty")
  var route = List<Arrival>()
  for stage in reverse stages {
    route.push(stage[at])
    at = stage[at].previous
  }

  route.reversed()
}
