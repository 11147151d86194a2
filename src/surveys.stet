// The road map takes getting about within a batch to be free. So it may say that a goal is near
// when it's far off or out of reach, as after a bad start to a take, and a search that waited for
// that goal would go through every join. A survey searches back from such a goal instead, and finds
// what it really costs. That usually serves for every repetition with the same sources.
import ./arrivals { Arrival }
import ./costs { frame_cost, unreached }
import ./frontier { DueLink, Estimates, Frontier, rise_per_round }
import ./layers { BatchCosts, Layer, Layers, no_junction }
import ./sequence { Range }

pub data Survey {
  // What it costs to get to the goal from each source. For one that was far from being the
  // cheapest, that's only a lower bound.
  from_sources: List<Int>,
  is_exact: List<Bool>,
  // For each layer and batch, the least that it costs from a landing there, on those exact ways.
  ahead: BatchCosts,
  // The way that's taken, by which of the sources tie for the cheapest.
  ways: Map<List<Bool>, Arrival> = Map(),
}

// What the cheapest way costs, and which of the sources it could come from. Returns none if the
// survey doesn't go far enough to say.
pub fn Survey.cheapest(self, sources: [Arrival]) -> (Int, List<Bool>)? {
  totals = List.filled_by(sources.size, i => plus(@from_sources[i], sources[i].cost))
  cost = totals.min() else unreached
  for i, total in totals {
    if total == cost and not @is_exact[i] { return none }
  }

  (cost, totals.map(total => total == cost))
}

fn plus(cost: Int, more: Int) -> Int {
  if cost == unreached { unreached } else { cost + more }
}

// Searches backward. A node's cost is that of going on to the goal, and a junction's nodes are the
// ones where its joins land.
pub type Surveyor { frontier: Frontier }

pub fn Surveyor.new() -> Surveyor { Surveyor { frontier: Frontier.new() } }

// A survey goes this far past its cheapest source, so that it still serves when their costs shift
// from one repetition to the next. A narrower margin means more surveys,
// and a wider one means longer ones, but the answers are the same.
fn margin(graph: Layers) -> Int { graph.least_join_cost() }

// `behind` is what the road map says that it costs to get to each batch from the sources.
pub fn Surveyor.survey(
  edit self,
  graph: Layers,
  last_layer: Layer,
  sources: [Arrival],
  goal: Range,
  take behind: BatchCosts,
) -> Survey {
  estimates = Estimates.new(graph, behind)
  @frontier.reset(graph, last_layer)
  @reach(graph, graph.start_of(goal, last_layer), 0)

  ends = sources.map(it => (graph.end_of(it.recording), it.cost))
  var horizon = unreached
  loop {
    for (node, cost) in ends {
      horizon = min(horizon, plus(@frontier.costs[node], cost + margin(graph)))
    }

    least = @frontier.least_estimate(graph, estimates) else break
    if least > horizon { break }
    limit = min(least + rise_per_round(graph), horizon)
    while @frontier.next_link(graph, estimates, limit) is some(due) { @follow(graph, due) }
  }

  costs = @frontier.costs
  Survey {
    from_sources: ends.map(((node, cost)) => min(costs[node], plus(horizon, 1 - cost))),
    is_exact: ends.map(((node, cost)) => plus(costs[node], cost) <= horizon),
    ahead: @frontier.least_by_batch(graph),
  }
}

fn Surveyor.follow(edit self, graph: Layers, due: DueLink) {
  graph.motion.each_join_into(due.junction, due.link, join => {
    (from, landing) = graph.ends(due.layer, join)
    cost = @frontier.costs[landing]
    if cost == unreached or cost + due.least_cost >= @frontier.costs[from] { return }
    @reach(graph, from, cost + graph.cost_of(join))
  })
}

// Lowers a node's cost, and those of the nodes that can be played to it.
fn Surveyor.reach(edit self, graph: Layers, last: Size, last_cost: Int) {
  var at = last, cost = last_cost, last_junction = no_junction
  while cost < @frontier.costs[at] {
    @frontier.lower(at, 1, cost)
    junction = graph.junction_before(at)
    if junction != last_junction { @frontier.note_change(junction, cost) }
    earlier = graph.before(at) else break
    (at, cost, last_junction) = (earlier, cost + frame_cost, junction)
  }
}
