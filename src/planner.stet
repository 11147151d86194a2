// Finds the cheapest way through the graph that does a routine's repetitions and no others.
//
// It takes a repetition at a time. One run of Dijkstra's algorithm starts from the end of every
// recording of the last one, and finds the best way to each recording of the next.
import ./body { FrameRate }
import ./clip { Clip }
import ./motion_graph { Join, MotionGraph }
import ./sequence { Range, Sequence }

pub type Unplayable =
  | unknown_exercise(Text)
  | dead_end(Text)  // Every recording of this exercise ends in a dead end.
  | missing_transition(Gap)

// Nothing leads on to the exercise `to` once `done` repetitions have been played. `leaving` and
// `entering` are recordings that would do, if a clip led from one to the other.
pub data Gap { from: Text, to: Text, done: Size, leaving: Range, entering: Range }

// What makes one way better than another. Costs are in hundredths of a frame.
pub data Costs { frame_rate: FrameRate, max_distance: Size }

const frame_cost = 100

// Recorded motion looks better than a blend, so a blend has to save a second to be worth taking.
fn Costs.of_perfect_join(self, blend_frames: Int) -> Int {
  frame_cost * (blend_frames + @frame_rate)
}

// The roughest blend that's allowed has to save two seconds more.
fn Costs.of_join(self, join: Join, blend_frames: Int) -> Int {
  @of_perfect_join(blend_frames)
    + 2 * frame_cost * @frame_rate * join.distance / max(@max_distance, 1)
}

// The cheapest way to have played the routine as far as this recording of a repetition. It comes
// from the arrival numbered `previous` for the repetition before, by way of `joins`.
data Arrival { recording: Range, cost: Int = 0, previous: Size = 0, joins: List<Join> = [] }

// `exercises` has an item for each repetition.
pub fn plan(clips: [Clip], motion: MotionGraph, costs: Costs, exercises: [Text]) -> Sequence {
  require not exercises.is_empty()

  recordings = live_recordings(clips, motion)
  for exercise in exercises {
    if not recordings.has(exercise) { fail Unplayable.unknown_exercise(exercise) }
  }

  var search = Search.new(clips, motion), stages = List<List<Arrival>>()
  for done, exercise in exercises {
    goals = recordings[exercise]
    if goals.is_empty() { fail Unplayable.dead_end(exercise) }
    if done == 0 {
      stages.push(goals.map(recording => Arrival { recording }))
      continue
    }

    arrivals = search.advance(motion, costs, stages[done - 1], goals)
    if arrivals.is_empty() {
      (from, leaving) = (exercises[done - 1], stages[done - 1][0].recording)
      fail Unplayable.missing_transition(Gap {
        from,
        to: exercise,
        done,
        leaving,
        entering: goals[0],
      })
    }

    stages.push(arrivals)
  }

  Sequence.checked(
    clips,
    cheapest_ranges(stages, motion.blend_frames),
    motion.blend_frames,
    exercises,
  ) else panic("the planned sequence follows the rules")
}

// For each exercise of the library, its repetitions that don't end in a dead end.
fn live_recordings(clips: [Clip], motion: MotionGraph) -> Map<Text, List<Range>> {
  var recordings = Map<Text, List<Range>>()
  for index, clip in clips {
    for part in clip.parts {
      edit live = recordings.get_or_insert(part.exercise else continue, [])
      if not motion.is_dead_end(index, part.end) {
        live.push(Range { clip: index, start: part.start, end: part.end })
      }
    }
  }

  recordings
}

// Follows the cheapest of the last arrivals back to the first repetition.
fn cheapest_ranges(stages: [List<Arrival>], blend_frames: Int) -> List<Range> {
  last = stages[stages.size - 1]
  var at = last.find_min_by(arrival => arrival.cost) else panic("no stage is empty")
  var ranges = List<Range>(), open = last[at].recording
  for stage in reverse stages {
    arrival = stage[at]
    open.start = arrival.recording.start
    for join in reverse arrival.joins {
      ranges.push(Range { ..open, start: join.to.frame + blend_frames })
      open = Range { clip: join.from.clip, start: join.from.frame, end: join.from.frame }
    }

    at = arrival.previous
  }

  ranges.push(open)
  ranges.reversed()
}

// How the search got to a node: by starting from an arrival, by playing a frame or by a join.
type Step = started(Size) | played | joined(Join)

type Search {
  // For each node, whether its frame can be played without starting a repetition.
  can_play: List<Bool>,
  joins: List<List<Join>>,  // Each node's.
  costs: List<Int>,
  steps: List<Step>,
  queue: Heap<(Int, Size)>,
}

const unreached = Int.max_value()

fn Search.new(clips: [Clip], motion: MotionGraph) -> Search {
  var can_play = List.filled(motion.node_count(), true)
  for index, clip in clips {
    can_play[motion.node(index, clip.length())] = false
    for part in clip.parts {
      can_play[motion.node(index, part.start)] = part.exercise is none
    }
  }

  var joins = List.filled(motion.node_count(), List<Join>())
  for junction in motion.junctions {
    for join in motion.joins_from(junction) {
      joins[motion.node(join.from.clip, join.from.frame)].push(join)
    }
  }

  Search {
    can_play,
    joins,
    costs: List.filled(motion.node_count(), unreached),
    steps: List.filled(motion.node_count(), Step.played),
    queue: Heap(),
  }
}

// Returns an arrival for each of the goals that can be reached from one of `sources`.
fn Search.advance(
  edit self,
  motion: MotionGraph,
  costs: Costs,
  sources: [Arrival],
  goals: [Range],
) -> List<Arrival> {
  @costs.fill(unreached)
  @queue.clear()
  for index, source in sources {
    @reach(motion.node(source.recording.clip, source.recording.end), source.cost, :started(index))
  }

  var unsettled = Set.of(goals.map(goal => motion.node(goal.clip, goal.start)))
  while not unsettled.is_empty() and @queue.pop((a, b) => a < b) is some((cost, node)) {
    if cost > @costs[node] { continue }
    _ = unsettled.swap_remove(node)
    if @can_play[node] { @reach(node + 1, cost + frame_cost, :played) }
    for index in 0..@joins[node].size {
      join = @joins[node][index]
      landing = motion.node(join.to.clip, motion.landing(join))

      // Most joins can't help however smooth they are, and this saves working out their cost.
      if cost + costs.of_perfect_join(motion.blend_frames) >= @costs[landing] { continue }
      @reach(landing, cost + costs.of_join(join, motion.blend_frames), :joined(join))
    }
  }

  goals.filter_map(goal => @arrival_at(motion, goal))
}

fn Search.reach(edit self, node: Size, cost: Int, step: Step) {
  if cost >= @costs[node] { return }
  @costs[node] = cost
  @steps[node] = step
  @queue.push((cost, node), (a, b) => a < b)
}

fn Search.arrival_at(self, motion: MotionGraph, recording: Range) -> Arrival? {
  var node = motion.node(recording.clip, recording.start), joins = List<Join>()
  cost = @costs[node]
  if cost == unreached { return none }
  loop {
    match @steps[node] {
      :started(previous) => return Arrival { recording, cost, previous, joins: joins.reversed() }
      :played => node -= 1
      :joined(join) => {
        joins.push(join)
        node = motion.node(join.from.clip, join.from.frame)
      }
    }
  }
}
