// Finds the cheapest way from the end of one repetition to each recording of the next.
//
// It's an A* search of the junctions, with the road map as its estimate.
// The answer is the one that Dijkstra's algorithm would give: of two equally cheap ways to a node,
// it keeps the one from the cheaper node, and then the one from the earlier node.
import ./clip { Clip }
import ./costs { Costs, frame_cost, unreached }
import ./frontier { Estimates, Frontier, Lead, stride }
import ./layers { BatchCosts, Layer, Layers, Node, first_layer, no_junction, second_layer }
import ./motion_graph { MotionGraph, Spot }
import ./sequence { Range }
import ./surveys { Survey, Surveyor }

// The cheapest way to have played the routine as far as this recording of a repetition. It comes
// from the arrival numbered `previous` for the repetition before, by way of `hops`.
pub data Arrival { recording: Range, cost: Int = 0, previous: Size = 0, hops: List<Hop> = [] }

// A blend, from the frame where it begins to the frame that's played once it's over.
pub data Hop { from: Spot, landing: Spot }

// How the search got to a node: by starting from an arrival, by playing a frame, or by a join from
// another node.
type Move = started(u32) | played | joined(u32)

pub type Search {
  graph: Layers,
  frontier: Frontier = Frontier.new(),  // A node's cost is that of getting there from a source.
  moves: List<Move> = [],               // Each node's.
  surveyor: Surveyor = Surveyor.new(),
  last_guide: Guide? = none,
  answers: Map<Question, List<Arrival>> = Map(),
  // The goals that the road map has proved a poor guide to. Both keys begin with the last layer.
  hard_goals: Set<(Layer, Range)> = Set(),
  surveys: Map<(Layer, List<Range>, Range), Survey> = Map(),
  // How many links a search follows for each goal that it's waiting for, before they count as hard.
  patience: Size,
}

// A search for ways that play a still frame. Costs count from that of the cheapest source.
data Question { sources: List<(Range, Int)>, goals: List<Range> }

// `stills` are the library's still stretches.
pub fn Search.new(clips: [Clip], motion: MotionGraph, costs: Costs, stills: [Range]) -> Search {
  Search { graph: Layers.new(clips, motion, costs, stills), patience: motion.junctions.size }
}

// Returns an arrival for each of the goals that can be reached from one of `sources`.
pub fn Search.advance(
  edit self,
  sources: [Arrival],
  goals: [Range],
  needs_still_frame: Bool = false,
) -> List<Arrival> {
  if not needs_still_frame { return @find(sources, goals, first_layer) }

  // The nearest still frame may be far off, which makes for a long search. But within a few
  // repetitions, the sources' costs usually settle to differences that have been seen before.
  base = sources.map(it => it.cost).min() else return []
  question = Question { sources: sources.map(it => (it.recording, it.cost - base)), goals }
  if not @answers.has(question) {
    found = @find(sources, goals, second_layer)
    @answers[question] = found.map(it => Arrival { ..it, cost: it.cost - base })
  }

  @answers[question].map(it => Arrival { ..it, cost: it.cost + base })
}

fn Search.find(edit self, sources: [Arrival], goals: [Range], last_layer: Layer) -> List<Arrival> {
  if last_layer != @frontier.last_layer { @last_guide = none }
  @start(sources, last_layer)

  // One repetition of an exercise is much like the last, so they can usually share a guide.
  easy = goals.filter(goal => not @is_hard(goal))
  guide = if take @last_guide.take() is some(last)
      and last.suits(sources, easy, 2 * stride(@graph)) {
    last
  } else {
    @guide_to(sources, easy)
  }

  @explore(guide)
  @last_guide = guide

  // A survey starts the nodes afresh, so the other arrivals are read first.
  var found = goals.map(goal => if @is_hard(goal) { none } else { @arrival_at(goal) })
  for i, goal in goals {
    if @is_hard(goal) { found[i] = @arrive_by_survey(sources, goal) }
  }

  found.filter_map(it => it)
}

fn Search.is_hard(self, goal: Range) -> Bool { @hard_goals.has((@frontier.last_layer, goal)) }

fn Search.start(edit self, sources: [Arrival], last_layer: Layer) {
  @frontier.reset(@graph, last_layer)
  @moves.grow_to(@frontier.costs.size, :played)
  for index, source in sources {
    @reach(@graph.end_of(source.recording), source.cost, :started(u32(index)))
  }
}

// The arrival that a search without a survey would find.
fn Search.arrive_by_survey(edit self, sources: [Arrival], goal: Range) -> Arrival? {
  last_layer = @frontier.last_layer
  key = (last_layer, sources.map(it => it.recording), goal)
  if @surveys.get(key)?.cheapest(sources) is none {
    @start(sources, last_layer)
    @surveys[key] = @surveyor.survey(@graph, last_layer, sources, goal, @costs_behind())
  }

  (cost, tied) = @surveys[key].cheapest(sources) else panic("a survey serves its own sources")
  if cost == unreached { return none }

  // Only a forward search settles ties as the others do.
  if not @surveys[key].ways.has(tied) {
    target = Target { goal, node: @graph.start_of(goal, last_layer), par: 0 }
    @start(sources, last_layer)
    @explore(Guide { targets: [target], estimates: Estimates.new(@graph, @surveys[key].ahead) })
    @surveys[key].ways[tied] = @arrival_at(goal) else panic("the survey found a way")
  }

  Arrival { ..@surveys[key].ways[tied], cost }
}

// Finds the best way to each of the guide's targets, apart from any that turn out to be hard.
fn Search.explore(edit self, guide: Guide) {
  while @frontier.least_estimate(@graph, guide.estimates) is some(least) {
    limit = min(least + stride(@graph), @bound(guide))
    if least > limit or @gives_up(guide, least) { break }
    while @frontier.next_lead(@graph, guide.estimates, limit) is some(lead) { @follow(lead) }
  }
}

// Once the search has run out of patience, the goals that it's still waiting for count as hard.
// `estimate` is the least that's left to try. It never gives up with a guide from a survey.
fn Search.gives_up(edit self, guide: Guide, estimate: Int) -> Bool {
  if @frontier.links_followed < @patience { return false }
  late = guide.targets.filter(it => @frontier.costs[it.node] >= it.par + estimate)
  if @frontier.links_followed < @patience * late.size or late.any(it => @is_hard(it.goal)) {
    return false
  }

  for target in late { @hard_goals.add((@frontier.last_layer, target.goal)) }
  true
}

// A way's estimate is the least that it could cost by the time it reaches a goal, less that goal's
// par. Taking off the pars lets the search reach near and far goals at about the same time.
type Guide {
  // What it was made for, if it may be used again.
  sources: List<(Range, Int)> = [],
  goals: List<Range> = [],
  targets: List<Target>,
  estimates: Estimates,
}

// A goal that a join may lead to.
data Target { goal: Range, node: Size, par: Int }

// Each goal's par is what the road map says that it costs, from the nodes reached so far.
fn Search.guide_to(self, sources: [Arrival], goals: [Range]) -> Guide {
  behind = @costs_behind()[@frontier.last_layer]
  var ahead = @graph.unreached_batches(@frontier.last_layer)
  var targets = List<Target>()
  for goal in goals {
    road = @graph.road_into(goal) else continue
    if behind[road.batch] == unreached { continue }
    targets.push(Target {
      goal,
      node: @graph.start_of(goal, @frontier.last_layer),
      par: behind[road.batch] + road.cost,
    })

    ahead[@frontier.last_layer][road.batch] = -behind[road.batch]
  }

  Guide {
    sources: sources.map(it => (it.recording, it.cost)),
    goals,
    targets,
    estimates: Estimates.new(@graph, @graph.spread_backward(ahead)),
  }
}

// What the road map says that it costs to get to each batch, in each layer.
fn Search.costs_behind(self) -> BatchCosts {
  @graph.spread_forward(@frontier.least_by_batch(@graph))
}

// A guide is right for any search between the same recordings, in the same layers. But its pars
// only help while their costs stay in step, which is taken to mean within `slack` of each other.
fn Guide.suits(self, sources: [Arrival], goals: [Range], slack: Int) -> Bool {
  if goals != @goals or sources.size != @sources.size { return false }
  var least = Int.max_value(), greatest = Int.min_value()
  for i, (recording, cost) in @sources {
    if sources[i].recording != recording { return false }
    (least, greatest) = (min(least, sources[i].cost - cost), max(greatest, sources[i].cost - cost))
  }

  sources.is_empty() or greatest - least <= slack
}

// No way whose estimate is above this can match what has been found for any goal.
fn Search.bound(self, guide: Guide) -> Int {
  var bound = Int.min_value()
  for target in guide.targets {
    cost = @frontier.costs[target.node]
    if cost == unreached { return unreached }
    bound = max(bound, cost - target.par)
  }

  bound
}

fn Search.follow(edit self, lead: Lead) {
  motion = @graph.motion
  motion.each_join(lead.junction, lead.link, join => {
    (from, landing) = @graph.ends(lead.layer, join)
    cost = @frontier.costs[from]

    // Most joins can't help however smooth they are, and this saves working out their cost.
    if cost == unreached or cost + lead.least_cost > @frontier.costs[landing] { return }
    @land(landing, cost + @graph.cost_of(join), from)
  })
}

fn Search.land(edit self, node: Size, cost: Int, from: Size) {
  if cost < @frontier.costs[node] {
    @reach(node, cost, :joined(u32(from)))
  } else if cost == @frontier.costs[node] and @wins_tie(from, @moves[node]) {
    @moves[node] = :joined(u32(from))
  }
}

// Whether a join from the node `from` is preferred to an equally cheap move.
fn Search.wins_tie(self, from: Size, move: Move) -> Bool {
  match move {
    :started(_) => false
    :played => true  // A join costs more than a frame, so it comes from a cheaper node.
    :joined(other) => (@frontier.costs[from], from) < (@frontier.costs[other], Size(other))
  }
}

// Lowers a node's cost, and those of the nodes that can be played to from there.
fn Search.reach(edit self, first: Size, first_cost: Int, first_move: Move) {
  var at = first, cost = first_cost, move = first_move, last_junction = no_junction
  while @frontier.lower(at, cost) {
    @moves[at] = move
    Node { junction, can_play, is_still } = @graph.node(at)
    if junction != last_junction and junction != no_junction {
      @frontier.note_change(junction, cost)
    }

    if not can_play { break }
    if is_still and @frontier.last_layer == second_layer {
      @reach(@graph.after_still(at), cost + frame_cost, :played)
    }

    (at, cost, move, last_junction) = (at + 1, cost + frame_cost, :played, junction)
  }
}

fn Search.arrival_at(self, recording: Range) -> Arrival? {
  var node = @graph.start_of(recording, @frontier.last_layer), hops = List<Hop>()
  cost = @frontier.costs[node]
  if cost == unreached { return none }
  loop {
    match @moves[node] {
      :started(previous) => return Arrival { recording, cost, previous, hops: hops.reversed() }
      :played => node = @graph.before(node) else panic("it was played to")
      :joined(from) => {
        hops.push(Hop { from: @graph.spot(from), landing: @graph.spot(node) })
        node = from
      }
    }
  }
}
