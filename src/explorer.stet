// Searches forward from some arrivals, one search at a time.
//
// The ways are the ones that Dijkstra's algorithm would give: of two equally cheap ways to a node,
// it keeps the one from the cheaper node, and then the one from the earlier node.
import ./arrivals { Arrival, Hop }
import ./costs { frame_cost, unreached }
import ./frontier { DueLink, Frontier, rise_per_round }
import ./guides { Guide }
import ./layers { BatchCosts, Layer, Layers, Node, no_junction }
import ./sequence { Range }

// A node's cost is that of getting there, and `approaches` says how that's done.
pub type Explorer { frontier: Frontier, approaches: List<Approach> }

// How the search got to a node: by starting from an arrival, by playing a frame, or by a join from
// another node.
type Approach = started(u32) | played | joined(u32)

pub fn Explorer.new() -> Explorer { Explorer { frontier: Frontier.new(), approaches: [] } }

// Forgets the last search, and begins one whose goals are in `last_layer`.
pub fn Explorer.start(edit self, graph: Layers, last_layer: Layer, sources: [Arrival]) {
  @frontier.reset(graph, last_layer)
  @approaches.grow_to(graph.node_count(last_layer), :played)
  for index, source in sources {
    @reach(graph, graph.end_of(source.recording), source.cost, :started(u32(index)))
  }
}

// What the road map says that it costs to get to each batch, from the nodes reached so far.
pub fn Explorer.costs_behind(self, graph: Layers) -> BatchCosts {
  graph.spread_forward(@frontier.least_by_batch(graph))
}

// Finds the best way to each of the guide's targets, however long that takes.
pub fn Explorer.explore(edit self, graph: Layers, guide: Guide) {
  while @next_estimate(graph, guide) is some(least) { @take_round(graph, guide, least) }
}

// The same, but it gives up once it has followed `patience` links for each goal that it's still
// waiting for. Returns the goals that it gave up on.
pub fn Explorer.explore_or_give_up(
  edit self,
  graph: Layers,
  guide: Guide,
  patience: Size,
) -> List<Range> {
  while @next_estimate(graph, guide) is some(least) {
    if @frontier.links_followed >= patience {
      late = guide.unsettled(@frontier.costs, least)
      if @frontier.links_followed >= patience * late.size { return late }
    }

    @take_round(graph, guide, least)
  }

  []
}

// The least estimate that's left to try, unless every target has its best way already.
fn Explorer.next_estimate(edit self, graph: Layers, guide: Guide) -> Int? {
  least = try @frontier.least_estimate(graph, guide.estimates)
  if least <= guide.bound(@frontier.costs) { least } else { none }
}

fn Explorer.take_round(edit self, graph: Layers, guide: Guide, least: Int) {
  limit = min(least + rise_per_round(graph), guide.bound(@frontier.costs))
  while @frontier.next_link(graph, guide.estimates, limit) is some(due) { @follow(graph, due) }
}

fn Explorer.follow(edit self, graph: Layers, due: DueLink) {
  graph.motion.each_join(due.junction, due.link, join => {
    (from, landing) = graph.ends(due.layer, join)
    cost = @frontier.costs[from]

    // Most joins can't help however smooth they are, and this saves working out their cost.
    if cost == unreached or cost + due.least_cost > @frontier.costs[landing] { return }
    @land(graph, landing, cost + graph.cost_of(join), from)
  })
}

fn Explorer.land(edit self, graph: Layers, node: Size, cost: Int, from: Size) {
  if cost < @frontier.costs[node] {
    @reach(graph, node, cost, :joined(u32(from)))
  } else if cost == @frontier.costs[node] and @wins_tie(from, @approaches[node]) {
    @approaches[node] = :joined(u32(from))
  }
}

// Whether a join from the node `from` is preferred to an equally cheap approach.
fn Explorer.wins_tie(self, from: Size, approach: Approach) -> Bool {
  match approach {
    :started(_) => false
    :played => true  // A join costs more than a frame, so it comes from a cheaper node.
    :joined(other) => (@frontier.costs[from], from) < (@frontier.costs[other], Size(other))
  }
}

// Lowers a node's cost, and those of the nodes that can be played to from there.
fn Explorer.reach(edit self, graph: Layers, first: Size, cost: Int, approach: Approach) {
  lowered = @play_on(graph, first, cost, approach)
  (layer, nodes) = graph.onward(first)
  if layer == @frontier.last_layer { return }
  for i, node in nodes[..lowered] {
    if not node.is_still { continue }
    _ = @play_on(graph, graph.after_still(first + i), cost + (i + 1) * frame_cost, :played)
  }
}

// The same, but it stays in the node's layer. Returns how many nodes were lowered.
inline fn Explorer.play_on(
  edit self,
  graph: Layers,
  first: Size,
  cost: Int,
  approach: Approach,
) -> Size {
  (layer, nodes) = graph.onward(first)
  count = count_lowered(layer, nodes, @frontier.costs[first..], cost)
  if count == 0 { return 0 }
  @frontier.lower(first, count, cost)
  @approaches[first] = approach
  @approaches[first + 1..first + count].fill(:played)

  var last_junction = no_junction
  for i, node in nodes[..count] {
    if node.junction == last_junction { continue }
    last_junction = node.junction
    @frontier.note_change(graph.junction_in(layer, node.junction), cost + i * frame_cost)
  }

  count
}

// How many of the nodes would be cheaper than `known`, for playing on from the first at this cost.
inline fn count_lowered(layer: Layer, nodes: [Node], known: [Int], first_cost: Int) -> Size {
  var cost = first_cost
  for i, node in nodes {
    if cost >= known[i] { return i }
    if not node.is_played_in(layer) { return i + 1 }
    cost += frame_cost
  }

  nodes.size
}

// The best way that has been found to a recording.
pub fn Explorer.arrival_at(self, graph: Layers, recording: Range) -> Arrival? {
  var node = graph.start_of(recording, @frontier.last_layer), hops = List<Hop>()
  cost = @frontier.costs[node]
  if cost == unreached { return none }
  loop {
    match @approaches[node] {
      :started(previous) => return Arrival { recording, cost, previous, hops: hops.reversed() }
      :played => node = graph.before(node) else panic("it was played to")
      :joined(from) => {
        hops.push(Hop { from: graph.spot(from), landing: graph.spot(node) })
        node = from
      }
    }
  }
}
