// Finds the nodes that aren't dead ends. A repetition can be done again and again if its end leads
// back to its start, and a node is live if it leads to such a repetition.
//
// A few joins show that most nodes are live, so only the rest are searched in full.
import graph { Graph }
import ./clip { Clip }
import ./motion_graph { Join, MotionGraph }

// For each clip, how many of its nodes are live. Those are always its first ones.
pub fn live_counts(clips: [Clip], motion: MotionGraph) -> List<Size> {
  var known = List.filled(clips.size, Size(0))
  add_repeatable_within_clips(clips, motion, edit known)
  add_one_join_away(motion, edit known)
  add_the_rest(clips, motion, edit known)
  known
}

// Looks for joins that lead straight back over a repetition.
fn add_repeatable_within_clips(clips: [Clip], motion: MotionGraph, edit known: [Size]) {
  for junction in reverse motion.junctions {
    parts = clips[junction.clip].parts
    part = parts[..parts.partition_point(part => part.end <= junction.first)].last() else continue
    if part.exercise is none or part.start < known[junction.clip] { continue }
    for link in motion.links[junction.batch] {
      if motion.clip_of(link.batch) != junction.clip { continue }
      motion.each_join(junction, link, join => {
        if motion.landing(join) <= part.start { known[junction.clip] = part.start + 1 }
      })
    }
  }
}

fn add_one_join_away(motion: MotionGraph, edit known: [Size]) {
  for junction in reverse motion.junctions {
    for link in motion.links[junction.batch] {
      if known[junction.clip] >= junction.first + junction.count { break }
      motion.each_join(junction, link, join => {
        if motion.landing(join) < known[join.to.clip] {
          known[junction.clip] = max(known[junction.clip], Int(join.from.frame) + 1)
        }
      })
    }
  }
}

// Numbers the nodes that aren't known to be live from 1 up. Node 0 stands for all the others.
type Numbering { known: List<Size>, firsts: List<Size> }

fn Numbering.node(self, clip: Size, frame: Size) -> Size {
  if frame < @known[clip] { 0 } else { @firsts[clip] + frame - @known[clip] }
}

fn add_the_rest(clips: [Clip], motion: MotionGraph, edit known: [Size]) {
  var firsts: List<Size> = [1]
  for i, clip in clips { firsts.push(firsts[i] + clip.length() + 1 - known[i]) }
  rest = Numbering { known, firsts }
  moves = moves_of(clips, motion, rest)

  components = moves.strongly_connected_components().labels
  var is_goal = List.filled(moves.node_count, false)
  for index, clip in clips {
    for part in clip.parts {
      (start, end) = (rest.node(index, part.start), rest.node(index, part.end))
      is_goal[start] = part.exercise is not none and components[start] == components[end]
    }
  }

  is_goal[0] = true
  is_live = moves.ancestors(is_goal)
  for i, edit count in known {
    count += is_live[rest.firsts[i]..rest.firsts[i + 1]].count(it => it)
  }
}

fn moves_of(clips: [Clip], motion: MotionGraph, rest: Numbering) -> Graph {
  var edges = List<(Int, Int)>()
  for i in 0..clips.size {
    for node in rest.firsts[i] + 1..rest.firsts[i + 1] { edges.push((node - 1, node)) }
  }

  // For each clip, the earliest landing of a join from further on in the junction's clip. A join
  // that lands no earlier is left out, since the coach could play on and take that one instead.
  var earliest = List.filled(clips.size, Int.max_value())
  for index, junction in reverse motion.junctions {
    if motion.junctions.get(index + 1)?.clip != junction.clip { earliest.fill(Int.max_value()) }
    if rest.known[junction.clip] >= junction.first + junction.count { continue }
    var needed = List<Join>()
    for link in motion.links[junction.batch] {
      motion.each_join(junction, link, join => {
        if motion.landing(join) < earliest[join.to.clip] { needed.push(join) }
      })
    }

    for join in needed {
      earliest[join.to.clip] = min(earliest[join.to.clip], motion.landing(join))
      from = rest.node(join.from.clip, join.from.frame)
      if from != 0 {
        edges.push((from, rest.node(join.to.clip, motion.landing(join))))
      }
    }
  }

  Graph.from_edges(rest.firsts[clips.size], edges) else panic("the graph fits in memory")
}
