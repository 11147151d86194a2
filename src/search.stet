// Finds the cheapest way from the end of one repetition to each recording of the next.
//
// It's an A* search of the junctions, with the road map as its estimate. A junction has thousands
// of joins, so they're taken a link at a time, as the search's limit rises to each link's estimate.
// The answer is the one that Dijkstra's algorithm would give: of two equally cheap ways to a node,
// it keeps the one from the cheaper node, and then the one from the earlier node.
part surveys

import ./clip { Clip }
import ./costs { Costs, frame_cost, unreached }
import ./layers { BatchCosts, Layer, Layers, first_layer, no_junction, second_layer }
import ./motion_graph { Junction, Link, MotionGraph, Spot }
import ./sequence { Range }

// The cheapest way to have played the routine as far as this recording of a repetition. It comes
// from the arrival numbered `previous` for the repetition before, by way of `hops`.
pub data Arrival { recording: Range, cost: Int = 0, previous: Size = 0, hops: List<Hop> = [] }

// A blend, from the frame where it begins to the frame that's played once it's over.
pub data Hop { from: Spot, landing: Spot }

// How the search got to a node: by starting from an arrival, by playing a frame, or by a join from
// another node.
type Step = started(u32) | played | joined(u32)

data Node { cost: Int = unreached, step: Step = :played }

// How far the search has got with a junction's joins.
data Progress {
  least: Int = unreached,  // The cost of its cheapest node.
  // The links with estimates up to this have been followed since its nodes last changed.
  followed: Int = Int.min_value(),
  due: Int = unreached,  // The estimate that it's in the queue with.
}

pub type Search {
  graph: Layers,
  // The first layer's, and then the second's, once a search has needed that.
  nodes: List<Node> = [],
  progress: List<Progress> = [],
  last_layer: Layer = first_layer,  // The one that this search's goals are in.
  // The nodes and junctions to clear before the next search.
  reached_nodes: List<u32> = [],
  reached_junctions: List<u32> = [],
  // The junctions that have a node whose cost has fallen, and that aren't queued for it yet.
  changed: List<u32> = [],
  queue: Heap<(Int, u32)> = Heap(),
  last_guide: Guide? = none,
  answers: Map<Question, List<Arrival>> = Map(),
  // The goals that the road map has proved a poor guide to. Both keys begin with the last layer.
  hard_goals: Set<(Layer, Range)> = Set(),
  surveys: Map<(Layer, List<Range>, Range), Survey> = Map(),
  // How many links a search follows for each goal that it's waiting for, before they count as hard.
  patience: Size,
  links_followed: Size = 0,
}

// A search for ways that play a still frame. Costs count from that of the cheapest source.
data Question { sources: List<(Range, Int)>, goals: List<Range> }

// `stills` are the library's still stretches.
pub fn Search.new(clips: [Clip], motion: MotionGraph, costs: Costs, stills: [Range]) -> Search {
  Search { graph: Layers.new(clips, motion, costs, stills), patience: motion.junctions.size }
}

// Returns an arrival for each of the goals that can be reached from one of `sources`.
pub fn Search.advance(
  edit self,
  sources: [Arrival],
  goals: [Range],
  needs_still_frame: Bool = false,
) -> List<Arrival> {
  if not needs_still_frame { return @find(sources, goals, first_layer) }

  // The nearest still frame may be far off, which makes for a long search. But within a few
  // repetitions, the sources' costs usually settle to differences that have been seen before.
  base = sources.map(it => it.cost).min() else return []
  question = Question { sources: sources.map(it => (it.recording, it.cost - base)), goals }
  if not @answers.has(question) {
    found = @find(sources, goals, second_layer)
    @answers[question] = found.map(it => Arrival { ..it, cost: it.cost - base })
  }

  @answers[question].map(it => Arrival { ..it, cost: it.cost + base })
}

fn Search.find(edit self, sources: [Arrival], goals: [Range], last_layer: Layer) -> List<Arrival> {
  @use_layers(last_layer)
  @start(sources)

  // One repetition of an exercise is much like the last, so they can usually share a guide.
  easy = goals.filter(goal => not @is_hard(goal))
  guide = if take @last_guide.take() is some(last) and last.suits(sources, easy, 2 * @step()) {
    last
  } else {
    @guide_to(sources, easy)
  }

  @explore(guide)
  @last_guide = guide

  // A survey starts the nodes afresh, so the other arrivals are read first.
  var found = goals.map(goal => if @is_hard(goal) { none } else { @arrival_at(goal) })
  for i, goal in goals {
    if @is_hard(goal) { found[i] = @arrive_by_survey(sources, goal) }
  }

  found.filter_map(it => it)
}

fn Search.is_hard(self, goal: Range) -> Bool { @hard_goals.has((@last_layer, goal)) }

fn Search.start(edit self, sources: [Arrival]) {
  @clear()
  for index, source in sources {
    @reach(@graph.end_of(source.recording), source.cost, :started(u32(index)))
  }
}

// Larger steps follow more links that turn out not to help, and smaller ones take more rounds.
fn Search.step(self) -> Int { @graph.costs.of_perfect_join(@graph.motion.blend_frames) / 4 }

// Finds the best way to each of the guide's targets, apart from any that turn out to be hard.
fn Search.explore(edit self, guide: Guide) {
  @queue_changed(guide)
  while @queue.peek() is some((least, _)) {
    limit = min(least + @step(), @bound(guide))
    if least > limit or @gives_up(guide, least) { break }
    @expand_up_to(limit, guide)
  }
}

fn Search.expand_up_to(edit self, limit: Int, guide: Guide) {
  while @queue.peek() is some((estimate, junction)) and estimate <= limit {
    @queue.pop((a, b) => a.0 < b.0)
    if estimate == @progress[junction].due { @expand(junction, guide, limit) }
  }
}

// Once the search has run out of patience, the goals that it's still waiting for count as hard.
// `estimate` is the least that's left to try. It never gives up with a guide from a survey.
fn Search.gives_up(edit self, guide: Guide, estimate: Int) -> Bool {
  if @links_followed < @patience { return false }
  late = guide.targets.filter(it => @nodes[it.node].cost >= it.par + estimate)
  if @links_followed < @patience * late.size or late.any(it => @is_hard(it.goal)) { return false }
  for target in late { @hard_goals.add((@last_layer, target.goal)) }
  true
}

fn Search.clear(edit self) {
  for node in @reached_nodes { @nodes[node].cost = unreached }
  for junction in @reached_junctions { @progress[junction] = Progress {} }
  @reached_nodes.clear()
  @reached_junctions.clear()
  @changed.clear()
  @queue.clear()
  @links_followed = 0
}

// Most routines never need the second layer, so it's only made when one does.
fn Search.use_layers(edit self, last: Layer) {
  if last != @last_layer { (@last_layer, @last_guide) = (last, none) }
  @nodes.grow_to(@graph.node_count(last), Node {})
  @progress.grow_to(@graph.junction_count(last), Progress {})
}

// A way's estimate is the least that it could cost by the time it reaches a goal, less that goal's
// par. Taking off the pars lets the search reach near and far goals at about the same time.
type Guide {
  // What it was made for, if it may be used again.
  sources: List<(Range, Int)> = [],
  goals: List<Range> = [],
  targets: List<Target>,
  // For each layer and batch, what the estimate adds to the cost of a node there.
  ahead: BatchCosts,
  // The same, for a way that takes a join from that node.
  ahead_by_join: BatchCosts,
  is_backward: Bool = false,  // Whether it's for a survey.
}

// A goal that a join may lead to.
data Target { goal: Range, node: Size, par: Int }

// Each goal's par is what the road map says that it costs, from the nodes reached so far.
fn Search.guide_to(self, sources: [Arrival], goals: [Range]) -> Guide {
  behind = @costs_behind()[@last_layer]
  var ahead = @graph.unreached_batches(@last_layer)
  var targets = List<Target>()
  for goal in goals {
    road = @graph.road_into(goal) else continue
    if behind[road.batch] == unreached { continue }
    targets.push(Target {
      goal,
      node: @graph.start_of(goal, @last_layer),
      par: behind[road.batch] + road.cost,
    })

    ahead[@last_layer][road.batch] = -behind[road.batch]
  }

  Guide {
    ..@guide(targets, @graph.spread_backward(ahead)),
    sources: sources.map(it => (it.recording, it.cost)),
    goals,
  }
}

fn Search.guide(self, targets: [Target], take ahead: BatchCosts) -> Guide {
  ahead_by_join = ahead.map(costs => @graph.roads.by_joins.map(roads => {
    var least = unreached
    for road in roads {
      if costs[road.batch] != unreached { least = min(least, road.cost + costs[road.batch]) }
    }

    least
  }))

  Guide { targets, ahead, ahead_by_join }
}

// For each layer and batch, the cost of the cheapest node that has been reached.
fn Search.least_by_batch(self) -> BatchCosts {
  var least = @graph.unreached_batches(@last_layer)
  for index in @reached_junctions {
    (layer, junction) = @graph.junction(index)
    edit cost = least[layer][junction.batch]
    cost = min(cost, @progress[index].least)
  }

  least
}

// What the road map says that it costs to get to each batch, in each layer.
fn Search.costs_behind(self) -> BatchCosts { @graph.spread_forward(@least_by_batch()) }

// A guide is right for any search between the same recordings, in the same layers. But its pars
// only help while their costs stay in step, which is taken to mean within `slack` of each other.
fn Guide.suits(self, sources: [Arrival], goals: [Range], slack: Int) -> Bool {
  if goals != @goals or sources.size != @sources.size { return false }
  var least = Int.max_value(), greatest = Int.min_value()
  for i, (recording, cost) in @sources {
    if sources[i].recording != recording { return false }
    (least, greatest) = (min(least, sources[i].cost - cost), max(greatest, sources[i].cost - cost))
  }

  sources.is_empty() or greatest - least <= slack
}

// No way whose estimate is above this can match what has been found for any goal.
fn Search.bound(self, guide: Guide) -> Int {
  var bound = Int.min_value()
  for target in guide.targets {
    cost = @nodes[target.node].cost
    if cost == unreached { return unreached }
    bound = max(bound, cost - target.par)
  }

  bound
}

// Follows the junction's links whose estimates are within `limit`, and queues it for the rest.
fn Search.expand(edit self, index: u32, guide: Guide, limit: Int) {
  (layer, junction) = @graph.junction(index)
  ahead = guide.ahead[layer]
  Progress { least, followed, .. } = @progress[index]
  var next = unreached
  for i in 0..@graph.roads.by_joins[junction.batch].size {
    road = @graph.roads.by_joins[junction.batch][i]
    if ahead[road.batch] == unreached { continue }
    estimate = least + road.cost + ahead[road.batch]
    if estimate > limit {
      next = min(next, estimate)
    } else if estimate > followed {
      link = @graph.motion.links[junction.batch][i]
      @links_followed += 1
      if guide.is_backward {
        @follow_back(layer, junction, link, road.cost)
      } else {
        @follow(layer, junction, link, road.cost)
      }
    }
  }

  @progress[index].followed = limit
  @progress[index].due = next
  if next != unreached { @queue.push((next, index), (a, b) => a.0 < b.0) }
  @queue_changed(guide)
}

// None of the link's joins costs less than `least_cost`.
fn Search.follow(edit self, layer: Layer, junction: Junction, link: Link, least_cost: Int) {
  motion = @graph.motion
  motion.each_join(junction, link, join => {
    (from, landing) = @graph.ends(layer, join)
    cost = @nodes[from].cost

    // Most joins can't help however smooth they are, and this saves working out their cost.
    if cost == unreached or cost + least_cost > @nodes[landing].cost { return }
    @land(landing, cost + @graph.cost_of(join), from)
  })
}

fn Search.land(edit self, node: Size, cost: Int, from: Size) {
  if cost < @nodes[node].cost {
    @reach(node, cost, :joined(u32(from)))
  } else if cost == @nodes[node].cost and @wins_tie(from, @nodes[node].step) {
    @nodes[node].step = :joined(u32(from))
  }
}

// Whether a join from the node `from` is preferred to an equally cheap step.
fn Search.wins_tie(self, from: Size, step: Step) -> Bool {
  match step {
    :started(_) => false
    :played => true  // A join costs more than a frame, so it comes from a cheaper node.
    :joined(other) => (@nodes[from].cost, from) < (@nodes[other].cost, Size(other))
  }
}

// Lowers a node's cost, and those of the nodes that can be played to from there.
fn Search.reach(edit self, first: Size, first_cost: Int, first_step: Step) {
  var at = first, cost = first_cost, step = first_step, last_junction = no_junction
  while cost < @nodes[at].cost {
    edit node = @nodes[at]
    if node.cost == unreached { @reached_nodes.push(u32(at)) }
    (node.cost, node.step) = (cost, step)
    layers.Node { junction, can_play, is_still } = @graph.node(at)
    if junction != last_junction and junction != no_junction { @note_change(junction, cost) }
    if not can_play { break }
    if is_still and @last_layer == second_layer {
      @reach(@graph.after_still(at), cost + frame_cost, :played)
    }

    (at, cost, step, last_junction) = (at + 1, cost + frame_cost, :played, junction)
  }
}

fn Search.note_change(edit self, junction: u32, cost: Int) {
  edit progress = @progress[junction]
  if progress.least == unreached { @reached_junctions.push(junction) }
  progress.least = min(progress.least, cost)
  @changed.push(junction)
}

fn Search.queue_changed(edit self, guide: Guide) {
  while @changed.pop() is some(index) {
    (layer, junction) = @graph.junction(index)
    ahead = guide.ahead_by_join[layer][junction.batch]
    edit progress = @progress[index]
    progress.followed = Int.min_value()
    if ahead == unreached or progress.least + ahead >= progress.due { continue }
    progress.due = progress.least + ahead
    @queue.push((progress.due, index), (a, b) => a.0 < b.0)
  }
}

fn Search.arrival_at(self, recording: Range) -> Arrival? {
  var node = @graph.start_of(recording, @last_layer), hops = List<Hop>()
  cost = @nodes[node].cost
  if cost == unreached { return none }
  loop {
    match @nodes[node].step {
      :started(previous) => return Arrival { recording, cost, previous, hops: hops.reversed() }
      :played => node = @graph.before(node) else panic("it was played to")
      :joined(from) => {
        hops.push(Hop { from: @graph.spot(from), landing: @graph.spot(node) })
        node = from
      }
    }
  }
}
