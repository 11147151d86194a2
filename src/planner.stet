// Finds the cheapest way through the graph that does a routine's repetitions and no others.
//
// It takes a repetition at a time. One search starts from the end of every recording of the last
// one, and finds the best way to each recording of the next.
import ./clip { Clip }
import ./costs { Costs }
import ./motion_graph { MotionGraph }
import ./search { Arrival, Search }
import ./sequence { Range, Sequence, is_playable, repetitions_done }

pub type Unplayable =
  | unknown_exercise(Text)
  | dead_end(Text)  // Every recording of this exercise ends in a dead end.
  | missing_transition(Gap)

// Nothing leads on to the exercise `to` once `done` repetitions have been played. `leaving` and
// `entering` are recordings that would do, if a clip led from one to the other.
pub data Gap { from: Text, to: Text, done: Size, leaving: Range, entering: Range }

// `exercises` has an item for each repetition.
pub fn plan(clips: [Clip], motion: MotionGraph, costs: Costs, exercises: [Text]) -> Sequence {
  require not exercises.is_empty()
  claim if succeeds {
    is_playable(clips, result.ranges, result.waits, result.blend_frames)
      and repetitions_done(clips, result.ranges) == exercises
  }

  recordings = live_recordings(clips, motion)
  for exercise in exercises {
    if not recordings.has(exercise) { fail Unplayable.unknown_exercise(exercise) }
  }

  var search = Search.new(clips, motion, costs, []), stages = List<List<Arrival>>()
  for done, exercise in exercises {
    goals = recordings[exercise]
    if goals.is_empty() { fail Unplayable.dead_end(exercise) }
    if done == 0 {
      stages.push(goals.map(recording => Arrival { recording }))
      continue
    }

    arrivals = search.advance(stages[done - 1], goals)
    if arrivals.is_empty() {
      (from, leaving) = (exercises[done - 1], stages[done - 1][0].recording)
      fail Unplayable.missing_transition(Gap {
        from,
        to: exercise,
        done,
        leaving,
        entering: goals[0],
      })
    }

    stages.push(arrivals)
  }

  Sequence.checked(clips, cheapest_ranges(stages), motion.blend_frames, exercises)
    else panic("the planned sequence follows the rules")
}

// For each exercise of the library, its repetitions that don't end in a dead end.
fn live_recordings(clips: [Clip], motion: MotionGraph) -> Map<Text, List<Range>> {
  var recordings = Map<Text, List<Range>>()
  for index, clip in clips {
    for part in clip.parts {
      edit live = recordings.get_or_insert(part.exercise else continue, [])
      if not motion.is_dead_end(index, part.end) {
        live.push(Range { clip: index, start: part.start, end: part.end })
      }
    }
  }

  recordings
}

// Follows the cheapest of the last arrivals back to the first repetition.
fn cheapest_ranges(stages: [List<Arrival>]) -> List<Range> {
  last = stages[stages.size - 1]
  var at = last.find_min_by(arrival => arrival.cost) else panic("no stage is empty")
  var ranges = List<Range>(), open = last[at].recording
  for stage in reverse stages {
    arrival = stage[at]
    open.start = arrival.recording.start
    for hop in reverse arrival.hops {
      ranges.push(Range { ..open, start: hop.landing.frame })
      open = Range { clip: hop.from.clip, start: hop.from.frame, end: hop.from.frame }
    }

    at = arrival.previous
  }

  ranges.push(open)
  ranges.reversed()
}
