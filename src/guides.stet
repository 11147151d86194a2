// A guide steers a search toward its goals. It only affects how soon the ways are found.
//
// A way's estimate is the least that it could cost by the time it reaches a goal, less that goal's
// par. Taking off the pars lets the search reach near and far goals at about the same time.
import ./costs { unreached }
import ./frontier { Estimates }
import ./layers { BatchCosts, Layer, Layers }
import ./sequence { Range }

pub data Guide { targets: List<Target>, estimates: Estimates }

// A goal that a join may lead to.
pub data Target { goal: Range, node: Size, par: Int }

// Each goal's par is what the road map says that it costs. `behind` has that for each batch.
pub fn Guide.by_road_map(graph: Layers, layer: Layer, goals: [Range], behind: [Int]) -> Guide {
  var ahead = graph.unreached_batches(layer), targets = List<Target>()
  for goal in goals {
    road = graph.road_into(goal) else continue
    if behind[road.batch] == unreached { continue }
    par = behind[road.batch] + road.cost
    targets.push(Target { goal, node: graph.start_of(goal, layer), par })
    ahead[layer][road.batch] = -behind[road.batch]
  }

  Guide { targets, estimates: Estimates.new(graph, graph.spread_backward(ahead)) }
}

// `ahead` is what a survey of the goal found that it costs from each batch.
pub fn Guide.by_survey(graph: Layers, layer: Layer, goal: Range, ahead: BatchCosts) -> Guide {
  Guide {
    targets: [Target { goal, node: graph.start_of(goal, layer), par: 0 }],
    estimates: Estimates.new(graph, ahead),
  }
}

// Given each node's cost so far, no way whose estimate is above this can match what has been found
// for any goal.
pub fn Guide.bound(self, costs: [Int]) -> Int {
  var bound = Int.min_value()
  for target in @targets {
    if costs[target.node] == unreached { return unreached }
    bound = max(bound, costs[target.node] - target.par)
  }

  bound
}

// The goals that a way with this estimate might still improve on.
pub fn Guide.unsettled(self, costs: [Int], estimate: Int) -> List<Range> {
  @targets.filter(it => costs[it.node] >= it.par + estimate).map(it => it.goal)
}
