// What one A* search of the junctions has reached, and which joins it should try next. It doesn't
// know which way the search goes, so what a node's cost means is up to its owner.
//
// A junction has thousands of joins, so they're handed out a link at a time, as the search's limit
// rises to each link's estimate.
import ./costs { frame_cost, unreached }
import ./layers { BatchCosts, Layer, Layers, first_layer, no_junction }
import ./motion_graph { Junction, Link }

pub type Frontier {
  pub readonly last_layer: Layer = first_layer,
  pub readonly costs: List<Int> = [],  // Each node's.
  pub readonly links_followed: Size = 0,
  progress: List<Progress> = [],  // Each junction's.
  // The runs of nodes and the junctions to clear before the next search.
  reached_runs: List<(u32, u32)> = [],
  reached_junctions: List<u32> = [],
  // The junctions that have a node whose cost has fallen, and that aren't queued for it yet.
  changed: List<u32> = [],
  queue: Heap<(Int, u32)> = Heap(),
  due_links: Deque<DueLink> = Deque(),  // Those of the junction that was last taken from the queue.
}

// How far the search has got with a junction's joins.
data Progress {
  least: Int = unreached,  // The cost of its cheapest node.
  // The links with estimates up to this have been followed since its nodes last changed.
  followed: Int = Int.min_value(),
  due: Int = unreached,  // The estimate that it's in the queue with.
}

// One of a junction's links, whose joins are worth trying. None costs less than `least_cost`.
pub data DueLink { layer: Layer, junction: Junction, link: Link, least_cost: Int }

// What's added to a node's cost to give its estimate.
pub type Estimates {
  ahead: BatchCosts,
  ahead_by_join: BatchCosts,  // The same, for a way that takes a join from that node.
}

pub fn Estimates.new(graph: Layers, take ahead: BatchCosts) -> Estimates {
  ahead_by_join = ahead.map(costs => graph.roads.by_joins.map(roads => {
    var least = unreached
    for road in roads {
      if costs[road.batch] != unreached { least = min(least, road.cost + costs[road.batch]) }
    }

    least
  }))

  Estimates { ahead, ahead_by_join }
}

// How far a search's limit rises in each round. Larger rises follow more links that turn out not
// to help, and smaller ones take more rounds.
pub fn rise_per_round(graph: Layers) -> Int { graph.least_join_cost() / 4 }

pub fn Frontier.new() -> Frontier { Frontier {} }

// Gets ready for another search. Most routines never need the second layer, so there's only room
// for it once one has.
pub fn Frontier.reset(edit self, graph: Layers, last_layer: Layer) {
  for (first, end) in @reached_runs { @costs[first..end].fill(unreached) }
  for junction in @reached_junctions { @progress[junction] = Progress {} }
  @reached_runs.clear()
  @reached_junctions.clear()
  @changed.clear()
  @queue.clear()
  @due_links.clear()
  @costs.grow_to(graph.node_count(last_layer), unreached)
  @progress.grow_to(graph.junction_count(last_layer), Progress {})
  (@last_layer, @links_followed) = (last_layer, 0)
}

// Lowers the costs of some nodes in a row. Each costs a frame more than the one before.
pub inline fn Frontier.lower(edit self, first: Size, count: Size, first_cost: Int) {
  var cost = first_cost, is_new = false
  for edit known in @costs[first..first + count] {
    if known == unreached { is_new = true }
    known = cost
    cost += frame_cost
  }

  if is_new { @reached_runs.push((u32(first), u32(first + count))) }
}

// One of the junction's nodes has been lowered to `cost`, so its joins have to be tried again. It
// does nothing for `no_junction`.
pub inline fn Frontier.note_change(edit self, junction: u32, cost: Int) {
  if junction == no_junction { return }
  edit progress = @progress[junction]
  if progress.least == unreached { @reached_junctions.push(junction) }
  progress.least = min(progress.least, cost)
  if @changed.last() != junction { @changed.push(junction) }
}

// No link that's left to follow has a lower estimate than this. It's none if there are no more.
pub fn Frontier.least_estimate(edit self, graph: Layers, estimates: Estimates) -> Int? {
  @queue_changed(graph, estimates)
  @queue.peek().map(it => it.0)
}

// The next link to follow, until there are no more whose estimates are within `limit`.
pub inline fn Frontier.next_link(
  edit self,
  graph: Layers,
  estimates: Estimates,
  limit: Int,
) -> DueLink? {
  while @due_links.is_empty() {
    @queue_changed(graph, estimates)
    (estimate, junction) = try @queue.peek()
    if estimate > limit { return none }
    @queue.pop((a, b) => a.0 < b.0)
    if estimate == @progress[junction].due { @expand(graph, estimates, junction, limit) }
  }

  @due_links.pop_front()
}

// Lists the junction's links that are within `limit` as due, and queues it for the rest.
fn Frontier.expand(edit self, graph: Layers, estimates: Estimates, index: u32, limit: Int) {
  (layer, junction) = graph.junction(index)
  ahead = estimates.ahead[layer]
  Progress { least, followed, .. } = @progress[index]
  var next = unreached
  for i, road in graph.roads.by_joins[junction.batch] {
    if ahead[road.batch] == unreached { continue }
    estimate = least + road.cost + ahead[road.batch]
    if estimate > limit {
      next = min(next, estimate)
    } else if estimate > followed {
      link = graph.motion.links[junction.batch][i]
      @due_links.push_back(DueLink { layer, junction, link, least_cost: road.cost })
      @links_followed += 1
    }
  }

  @progress[index].followed = limit
  @progress[index].due = next
  if next != unreached { @queue.push((next, index), (a, b) => a.0 < b.0) }
}

fn Frontier.queue_changed(edit self, graph: Layers, estimates: Estimates) {
  while @changed.pop() is some(index) {
    (layer, junction) = graph.junction(index)
    ahead = estimates.ahead_by_join[layer][junction.batch]
    edit progress = @progress[index]
    progress.followed = Int.min_value()
    if ahead == unreached or progress.least + ahead >= progress.due { continue }
    progress.due = progress.least + ahead
    @queue.push((progress.due, index), (a, b) => a.0 < b.0)
  }
}

// The cost of the cheapest node that has been reached in each batch.
pub fn Frontier.least_by_batch(self, graph: Layers) -> BatchCosts {
  var least = graph.unreached_batches(@last_layer)
  for index in @reached_junctions {
    (layer, junction) = graph.junction(index)
    edit cost = least[layer][junction.batch]
    cost = min(cost, @progress[index].least)
  }

  least
}
