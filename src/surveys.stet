// The road map takes getting about within a batch to be free. So it may say that a goal is near
// when it's far off or out of reach, as after a bad start to a take, and a search that waited for
// that goal would go through every join. A survey searches back from such a goal instead, and finds
// what it really costs. That usually serves for every repetition with the same sources.
part of search

data Survey {
  // What it costs to get to the goal from each source. For one that was far from being the
  // cheapest, that's only a lower bound.
  from_sources: List<Int>,
  is_exact: List<Bool>,
  // For each layer and batch, the least that it costs from a landing there, on those exact ways.
  ahead: BatchCosts,
  // The way that's taken, by which of the sources tie for the cheapest.
  ways: Map<List<Bool>, Arrival> = Map(),
}

// What the cheapest way costs, and which of the sources it could come from. Returns none if the
// survey doesn't go far enough to say.
fn Survey.cheapest(self, sources: [Arrival]) -> (Int, List<Bool>)? {
  totals = List.filled_by(sources.size, i => plus(@from_sources[i], sources[i].cost))
  cost = totals.min() else unreached
  for i, total in totals {
    if total == cost and not @is_exact[i] { return none }
  }

  (cost, totals.map(total => total == cost))
}

fn plus(cost: Int, more: Int) -> Int {
  if cost == unreached { unreached } else { cost + more }
}

// The arrival that a search without a survey would find.
fn Search.arrive_by_survey(edit self, sources: [Arrival], goal: Range) -> Arrival? {
  key = (@last_layer, sources.map(it => it.recording), goal)
  if @surveys.get(key)?.cheapest(sources) is none { @surveys[key] = @survey(sources, goal) }
  (cost, tied) = @surveys[key].cheapest(sources) else panic("a survey serves its own sources")
  if cost == unreached { return none }

  // Only a forward search settles ties as the others do.
  if not @surveys[key].ways.has(tied) {
    target = Target { goal, node: @graph.start_of(goal, @last_layer), par: 0 }
    @start(sources)
    @explore(@guide([target], @surveys[key].ahead))
    @surveys[key].ways[tied] = @arrival_at(goal) else panic("the survey found a way")
  }

  Arrival { ..@surveys[key].ways[tied], cost }
}

// Here a node's cost is that of going on to the goal, and a junction's nodes are its landings.
fn Search.survey(edit self, sources: [Arrival], goal: Range) -> Survey {
  @start(sources)
  guide = Guide { ..@guide([], @costs_behind()), is_backward: true }
  @clear()
  @reach_back(@graph.start_of(goal, @last_layer), 0)
  @queue_changed(guide)

  // It goes on past the cheapest source, since their costs shift from one repetition to the next.
  ends = sources.map(it => (@graph.end_of(it.recording), it.cost))
  var horizon = unreached
  loop {
    for (node, cost) in ends {
      horizon = min(horizon, plus(@nodes[node].cost, cost + 4 * @step()))
    }

    (least, _) = @queue.peek() else break
    if least > horizon { break }
    @expand_up_to(min(least + @step(), horizon), guide)
  }

  Survey {
    from_sources: ends.map(((node, cost)) => min(@nodes[node].cost, plus(horizon, 1 - cost))),
    is_exact: ends.map(((node, cost)) => plus(@nodes[node].cost, cost) <= horizon),
    ahead: @least_by_batch(),
  }
}

// None of the link's joins costs less than `least_cost`.
fn Search.follow_back(edit self, layer: Layer, junction: Junction, link: Link, least_cost: Int) {
  motion = @graph.motion
  motion.each_join_into(junction, link, join => {
    (from, landing) = @graph.ends(layer, join)
    cost = @nodes[landing].cost
    if cost == unreached or cost + least_cost >= @nodes[from].cost { return }
    @reach_back(from, cost + @graph.cost_of(join))
  })
}

// Lowers a node's cost, and those of the nodes that can be played to it.
fn Search.reach_back(edit self, last: Size, last_cost: Int) {
  var at = last, cost = last_cost, last_junction = no_junction
  while cost < @nodes[at].cost {
    if @nodes[at].cost == unreached { @reached_nodes.push(u32(at)) }
    @nodes[at].cost = cost
    junction = @graph.junction_before(at)
    if junction != last_junction and junction != no_junction { @note_change(junction, cost) }
    earlier = @graph.before(at) else break
    (at, cost, last_junction) = (earlier, cost + frame_cost, junction)
  }
}
