// A coarse map of the graph, with a place for each batch. Getting about within a batch is free, and
// a road between two costs as little as any way between them. So no way through the graph is
// cheaper than the map says, and a search can leave out the joins that it shows can't help.
import ./clip { Clip }
import ./costs { Costs, frame_cost, unreached }
import ./motion_graph { Junction, MotionGraph }

pub data Road { batch: u32, cost: Int }

pub type RoadMap {
  // For each batch, a road for each of its links. Those go both ways.
  pub readonly by_joins: List<List<Road>>,
  // For each batch, the roads that are played from it, and those that are played to it.
  played_from: List<List<Road>>,
  played_to: List<List<Road>>,
}

pub fn RoadMap.new(clips: [Clip], motion: MotionGraph, costs: Costs) -> RoadMap {
  by_joins = motion.links.map(links => links.map(link => Road {
    batch: link.batch,
    cost: costs.of_join(link.least_distance, motion.blend_frames),
  }))

  var played_from = List.filled(by_joins.size, List<Road>()), played_to = played_from
  for junction in motion.junctions {
    road = road_to(clips, motion, junction.clip, junction.first) else continue
    if road.batch == junction.batch { continue }
    played_from[road.batch].push(Road { ..road, batch: junction.batch })
    played_to[junction.batch].push(road)
  }

  RoadMap { by_joins, played_from, played_to }
}

// The road to a frame from the last junction before it, unless a repetition is in the way.
pub fn road_to(clips: [Clip], motion: MotionGraph, clip: u32, frame: u32) -> Road? {
  earlier = motion.junctions.partition_point(it => (it.clip, it.first) < (clip, frame))
  junction = try motion.junctions[..earlier].last()
  if junction.clip != clip or has_repetition(clips[clip], junction, frame) { return none }
  last_landing = Int(junction.first) + junction.count - 1 + motion.blend_frames
  Road { batch: junction.batch, cost: frame_cost * max(frame - last_landing, 0) }
}

fn has_repetition(clip: Clip, after: Junction, before: u32) -> Bool {
  first = clip.parts.partition_point(part => part.start < after.first)
  end = clip.parts.partition_point(part => part.start < before)
  clip.parts[first..end].any(part => part.exercise is not none)
}

// Given what it costs to start at some batches, lowers each batch's cost to that of getting there.
pub fn RoadMap.spread_forward(self, edit costs: [Int]) { @spread(@played_from, edit costs) }

// Given what it costs to finish at some batches, lowers each one's cost to that of finishing.
pub fn RoadMap.spread_backward(self, edit costs: [Int]) { @spread(@played_to, edit costs) }

// This is Dijkstra's algorithm.
fn RoadMap.spread(self, played: [List<Road>], edit costs: [Int]) {
  var queue = Heap<(Int, Size)>()
  for batch, cost in costs {
    if cost != unreached { queue.push((cost, batch), (a, b) => a.0 < b.0) }
  }

  while queue.pop((a, b) => a.0 < b.0) is some((cost, batch)) {
    if cost > costs[batch] { continue }
    for roads in [@by_joins[batch][..], played[batch][..]] {
      for road in roads {
        if cost + road.cost >= costs[road.batch] { continue }
        costs[road.batch] = cost + road.cost
        queue.push((cost + road.cost, road.batch), (a, b) => a.0 < b.0)
      }
    }
  }
}
