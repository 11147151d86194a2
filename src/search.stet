// Finds the cheapest way from the end of one repetition to each recording of the next.
//
// It's an A* search of the junctions, with the road map as its guide. A goal that the road map
// proves a poor guide to is hard, and gets a survey instead. A routine asks much the same thing
// again and again, so this module also remembers what may serve next time.
import ./arrivals { Arrival }
import ./costs { unreached }
import ./explorer { Explorer }
import ./guides { Guide }
import ./gym { Gym }
import ./layers { Layer, Layers, first_layer, second_layer }
import ./sequence { Range }
import ./surveys { Survey, Surveyor }

pub type Search {
  graph: Layers,
  // How many links a search follows for each goal that it's waiting for, before they count as hard.
  patience: Size,
  explorer: Explorer = Explorer.new(),
  surveyor: Surveyor = Surveyor.new(),
  memory: Memory = Memory {},
}

// What's kept from one search to the next. It saves time, and changes no answer.
type Memory {
  last_guide: KeptGuide? = none,
  answers: Map<Question, List<Arrival>> = Map(),  // Costs count from the cheapest source's.
  hard_goals: Set<(Layer, Range)> = Set(),
  surveys: Map<(Layer, List<Range>, Range), Survey> = Map(),  // By their sources and their goal.
}

// A search, whose goals are in `layer`. Each source has its cost.
data Question { layer: Layer, sources: List<(Range, Int)>, goals: List<Range> }

data KeptGuide { made_for: Question, guide: Guide }

pub fn Search.new(gym: Gym) -> Search {
  Search { graph: Layers.new(gym), patience: gym.motion.junctions.size }
}

// Returns an arrival for each of the goals that can be reached from one of `sources`.
pub fn Search.advance(
  edit self,
  sources: [Arrival],
  goals: [Range],
  needs_still_frame: Bool = false,
) -> List<Arrival> {
  if not needs_still_frame { return @find(first_layer, sources, goals) }

  // The nearest still frame may be far off, which makes for a long search. But within a few
  // repetitions, the sources' costs usually settle to differences that have been seen before.
  base = sources.map(it => it.cost).min() else return []
  question = Question {
    layer: second_layer,
    sources: sources.map(it => (it.recording, it.cost - base)),
    goals,
  }

  if not @memory.answers.has(question) {
    found = @find(second_layer, sources, goals)
    @memory.answers[question] = found.map(it => Arrival { ..it, cost: it.cost - base })
  }

  @memory.answers[question].map(it => Arrival { ..it, cost: it.cost + base })
}

fn Search.find(edit self, layer: Layer, sources: [Arrival], goals: [Range]) -> List<Arrival> {
  @explorer.start(@graph, layer, sources)
  kept = @take_guide(layer, sources, goals.filter(goal => not @is_hard(layer, goal)))
  for goal in @explorer.explore_or_give_up(@graph, kept.guide, @patience) {
    @memory.hard_goals.add((layer, goal))
  }

  @memory.last_guide = kept

  // A hard goal starts the explorer afresh, so the other arrivals are read first.
  var found = goals.map(goal => {
    if @is_hard(layer, goal) { none } else { @explorer.arrival_at(@graph, goal) }
  })

  for i, goal in goals {
    if @is_hard(layer, goal) { found[i] = @arrive_by_survey(layer, sources, goal) }
  }

  found.filter_map(it => it)
}

fn Search.is_hard(self, layer: Layer, goal: Range) -> Bool { @memory.hard_goals.has((layer, goal)) }

// A guide for the search that has just been started. One repetition of an exercise is much like the
// last, so they can usually share one.
fn Search.take_guide(edit self, layer: Layer, sources: [Arrival], goals: [Range]) -> KeptGuide {
  if take @memory.last_guide.take() is some(last)
      and last.made_for.is_like(layer, sources, goals, guide_slack(@graph)) {
    return last
  }

  KeptGuide {
    made_for: Question { layer, sources: sources.map(it => (it.recording, it.cost)), goals },
    guide: Guide.by_road_map(@graph, layer, goals, @explorer.costs_behind(@graph)[layer]),
  }
}

// A guide is right for any search between the same recordings, in the same layers. But its pars
// only help while the sources' costs stay in step, which is taken to mean within half a join. More
// slack makes for longer searches, and less for more guides.
fn guide_slack(graph: Layers) -> Int { graph.least_join_cost() / 2 }

// Whether a search is the same, but for shifts in its sources' costs that are within `slack` of
// each other.
fn Question.is_like(self, layer: Layer, sources: [Arrival], goals: [Range], slack: Int) -> Bool {
  if layer != @layer or goals != @goals or sources.size != @sources.size { return false }
  var least = Int.max_value(), greatest = Int.min_value()
  for i, (recording, cost) in @sources {
    if sources[i].recording != recording { return false }
    (least, greatest) = (min(least, sources[i].cost - cost), max(greatest, sources[i].cost - cost))
  }

  sources.is_empty() or greatest - least <= slack
}

// The arrival that a search without a survey would find.
fn Search.arrive_by_survey(edit self, layer: Layer, sources: [Arrival], goal: Range) -> Arrival? {
  key = (layer, sources.map(it => it.recording), goal)
  if @memory.surveys.get(key)?.cheapest(sources) is none {
    @explorer.start(@graph, layer, sources)
    behind = @explorer.costs_behind(@graph)
    @memory.surveys[key] = @surveyor.survey(@graph, layer, sources, goal, behind)
  }

  edit survey = @memory.surveys[key]
  (cost, tied) = survey.cheapest(sources) else panic("a survey serves its own sources")
  if cost == unreached { return none }

  // Only a forward search settles ties as the others do. This one can't give up, since there's
  // nothing left to fall back on. Nor need it: the survey has shown that there's a way, and its
  // guide leads only through the batches that the survey reached.
  if not survey.ways.has(tied) {
    @explorer.start(@graph, layer, sources)
    @explorer.explore(@graph, Guide.by_survey(@graph, layer, goal, survey.ahead))
    survey.ways[tied] = @explorer.arrival_at(@graph, goal) else panic("the survey found a way")
  }

  Arrival { ..survey.ways[tied], cost }
}
