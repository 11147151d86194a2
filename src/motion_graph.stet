// The graph of where the coach can go. A node is the moment just before a frame, or the end of a
// clip. From there the coach plays that frame, or takes a join.
import graph { Graph }
import ./clip { BlendFrames, Clip }
import ./crossings { Crossing, Spot }

// Blends the frames from `from` on into the frames from `to` on.
pub data Join { from: Spot, to: Spot, distance: u32 }

pub type MotionGraph {
  pub readonly blend_frames: BlendFrames,
  // In order of `from`. None leads to a dead end.
  pub readonly joins: List<Join>,
  first_nodes: List<Size>,       // Each clip's, and then the number of nodes.
  first_joins: List<Size> = [],  // Each node's, and then the number of joins.
  is_live: List<Bool> = [],      // For each node, whether it isn't a dead end.
}

pub fn MotionGraph.new(
  clips: [Clip],
  crossings: [Crossing],
  blend_frames: BlendFrames,
) -> MotionGraph {
  var first_nodes: List<Size> = [0]
  for i, clip in clips { first_nodes.push(first_nodes[i] + clip.length() + 1) }

  var joins = List<Join>()
  joins.reserve(2 * crossings.size)
  for Crossing { a, b, distance } in crossings {
    joins.push(Join { from: a, to: b, distance })
    joins.push(Join { from: b, to: a, distance })
  }

  joins.sort_by_int(join => first_nodes[join.from.clip] + join.from.frame)
  var motion = MotionGraph { blend_frames, joins, first_nodes }
  motion.index_joins()
  motion.remove_dead_ends(clips)
  motion
}

pub fn MotionGraph.node_count(self) -> Size { @first_nodes[@first_nodes.size - 1] }

pub fn MotionGraph.node(self, clip: Size, frame: Size) -> Size { @first_nodes[clip] + frame }

// Where the coach is once the blend is over.
pub fn MotionGraph.landing(self, join: Join) -> Size {
  @node(join.to.clip, join.to.frame + @blend_frames)
}

// Where a node's joins begin in `joins`. They end where the next node's begin.
pub fn MotionGraph.first_join(self, node: Size) -> Size { @first_joins[node] }

// A dead end is a node from which the coach can't go on doing repetitions for ever.
pub fn MotionGraph.is_dead_end(self, node: Size) -> Bool { not @is_live[node] }

fn MotionGraph.index_joins(edit self) {
  var first_joins = List.filled(@node_count() + 1, Size(0))
  for join in @joins { first_joins[@node(join.from.clip, join.from.frame) + 1] += 1 }
  for node in 1..first_joins.size { first_joins[node] += first_joins[node - 1] }
  @first_joins = first_joins
}

fn MotionGraph.remove_dead_ends(edit self, clips: [Clip]) {
  is_live = @find_live_nodes(clips)
  var joins = replace(edit @joins, [])
  joins.retain(join => is_live[@landing(join)])
  @joins = joins
  @is_live = is_live
  @index_joins()
}

// A repetition can be done again and again if its end leads back to its start. A node is live if it
// leads to such a repetition.
fn MotionGraph.find_live_nodes(self, clips: [Clip]) -> List<Bool> {
  var moves = Graph.new()
  for index, clip in clips {
    for frame in 0..=clip.length() {
      node = @node(index, frame)
      if frame < clip.length() { moves.add(node + 1) }
      for i in @first_join(node)..@first_join(node + 1) { moves.add(@landing(@joins[i])) }
      moves.end_node()
    }
  }

  components = moves.strongly_connected_components().labels
  var is_repeatable = List.filled(@node_count(), false)
  for index, clip in clips {
    for part in clip.parts {
      (start, end) = (@node(index, part.start), @node(index, part.end))
      is_repeatable[start] = part.exercise is not none and components[start] == components[end]
    }
  }

  moves.ancestors(is_repeatable)
}
