// The graph as a search sees it, which no search changes.
//
// A way that has to play a still frame is sought in two layers, which each have all of the nodes
// and junctions. It starts in the first, as any way does, and its last still frame takes it to the
// second. The second layer's nodes and junctions are numbered after the first's, and only this
// module knows that.
import ./clip { Clip }
import ./costs { Costs, unreached }
import ./gym { Gym }
import ./motion_graph { Join, Junction, MotionGraph, Spot }
import ./road_map { Road, RoadMap, road_to }
import ./sequence { Range }

pub type Layer = Int where 0 <= it <= 1

pub const first_layer: Layer = 0
pub const second_layer: Layer = 1

// A cost for each layer that's in use, and each batch.
pub type BatchCosts = List<List<Int>>

pub const no_junction = u32.max_value()

pub data Node {
  junction: u32 = no_junction,  // The one that its joins start in.
  can_play: Bool = true,        // Whether its frame can be played without starting a repetition.
  is_still: Bool = false,       // Whether its frame is in a still stretch.
}

// Whether playing its frame leads to the next node of a layer. Still frames are only played from
// the first.
pub inline fn Node.is_played_in(self, layer: Layer) -> Bool {
  @can_play and (layer == first_layer or not @is_still)
}

pub type Layers {
  clips: [Clip],
  pub readonly motion: read MotionGraph,
  pub readonly roads: RoadMap,
  costs: Costs,
  still_batches: Set<u32>,  // Where the still frames are on the road map.
  nodes: List<Node>,        // The first layer's.
}

pub fn Layers.new(gym: Gym) -> Layers {
  Gym { loaded, motion, costs, stills } = gym
  clips = loaded.clips[..]
  var nodes = List.filled(motion.node_count(), Node {})
  for index, clip in clips {
    nodes[motion.node(index, clip.length())].can_play = false
    for part in clip.parts {
      nodes[motion.node(index, part.start)].can_play = part.exercise is none
    }
  }

  for index, junction in motion.junctions {
    first = motion.node(junction.clip, junction.first)
    for edit node in nodes[first..first + junction.count] { node.junction = u32(index) }
  }

  var still_batches = Set<u32>()
  for still in stills {
    for frame in still.start..still.end {
      nodes[motion.node(still.clip, frame)].is_still = true
      road = road_to(clips, motion, u32(still.clip), u32(frame + 1)) else continue
      still_batches.add(road.batch)
    }
  }

  Layers { clips, motion, costs, roads: RoadMap.new(clips, motion, costs), still_batches, nodes }
}

// How many nodes there are, up to the end of a layer.
pub fn Layers.node_count(self, last: Layer) -> Size { (last + 1) * @nodes.size }

pub fn Layers.junction_count(self, last: Layer) -> Size { (last + 1) * @motion.junctions.size }

inline fn Layers.number(self, layer: Layer, clip: Size, frame: Size) -> Size {
  layer * @nodes.size + @motion.node(clip, frame)
}

// The node where a way to a recording ends.
pub fn Layers.start_of(self, recording: Range, layer: Layer) -> Size {
  @number(layer, recording.clip, recording.start)
}

// The node where a way from a recording begins.
pub fn Layers.end_of(self, recording: Range) -> Size {
  @number(first_layer, recording.clip, recording.end)
}

pub fn Layers.spot(self, node: Size) -> Spot { @motion.spot(node % @nodes.size) }

// A node's layer, and what's known of it and of those after it. That's the same in both layers.
pub inline fn Layers.onward(self, node: Size) -> (Layer, [Node]) {
  layer = if node < @nodes.size { first_layer } else { second_layer }
  (layer, @nodes[node - layer * @nodes.size..])
}

// The number that a node's junction has in a layer.
pub inline fn Layers.junction_in(self, layer: Layer, junction: u32) -> u32 {
  if junction == no_junction { junction } else { u32(junction + layer * @motion.junctions.size) }
}

// Where the second layer is entered, by playing the still frame at a node of the first.
pub inline fn Layers.after_still(self, node: Size) -> Size { @nodes.size + node + 1 }

// The node that's played to this one, if there is one. Still frames are only played from the first
// layer.
pub inline fn Layers.before(self, node: Size) -> Size? {
  if node == 0 { return none }
  in_first = if node > @nodes.size { node - 1 - @nodes.size } else { node - 1 }
  Node { can_play, is_still, .. } = @nodes[in_first]
  if not can_play { none } else if is_still { in_first } else { node - 1 }
}

// The junction that the joins which land at a node blend into.
pub inline fn Layers.junction_before(self, landing: Size) -> u32 {
  start = landing - @motion.blend_frames
  if start < 0 { return no_junction }
  (layer, nodes) = @onward(start)
  @junction_in(layer, nodes[0].junction)
}

pub inline fn Layers.junction(self, index: u32) -> (Layer, Junction) {
  layer = if index < @motion.junctions.size { first_layer } else { second_layer }
  (layer, @motion.junctions[index - layer * @motion.junctions.size])
}

// The node where a join starts, and the one where it lands. A join stays in its layer.
pub inline fn Layers.ends(self, layer: Layer, join: Join) -> (Size, Size) {
  (
    @number(layer, join.from.clip, join.from.frame),
    @number(layer, join.to.clip, @motion.landing(join)),
  )
}

pub inline fn Layers.cost_of(self, join: Join) -> Int {
  @costs.of_join(join.distance, @motion.blend_frames)
}

pub fn Layers.least_join_cost(self) -> Int { @costs.of_perfect_join(@motion.blend_frames) }

// The road to a recording from the last junction before it, unless a repetition is in the way.
pub fn Layers.road_into(self, recording: Range) -> Road? {
  road_to(@clips, @motion, u32(recording.clip), u32(recording.start))
}

pub fn Layers.unreached_batches(self, last: Layer) -> BatchCosts {
  List.filled(last + 1, List.filled(@motion.links.size, unreached))
}

// Given what it costs to start at some batches, what the road map says it costs to get to each.
pub fn Layers.spread_forward(self, take costs: BatchCosts) -> BatchCosts {
  @roads.spread_forward(edit costs[first_layer])
  if costs.size > second_layer {
    for batch in @still_batches {
      costs[second_layer][batch] = min(costs[second_layer][batch], costs[first_layer][batch])
    }

    @roads.spread_forward(edit costs[second_layer])
  }

  costs
}

// Given what it costs to finish at some of the last layer's batches, what the road map says it
// costs to finish from each.
pub fn Layers.spread_backward(self, take costs: BatchCosts) -> BatchCosts {
  if costs.size > second_layer {
    @roads.spread_backward(edit costs[second_layer])
    for batch in @still_batches { costs[first_layer][batch] = costs[second_layer][batch] }
  }

  @roads.spread_backward(edit costs[first_layer])
  costs
}
