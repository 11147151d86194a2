// The graph of where the coach can go. A node is the moment just before a frame, or the end of a
// clip. From there the coach plays that frame, or takes a join. The joins stay in the blocks that
// they were found in, where each crossing is a join in both directions.
import ./block { Block }
import ./clip { BlendFrames, Clip }
import ./crossings { Crossings }
import ./dead_ends

// A frame of the library. `clip` is an index into its clips.
pub data Spot { clip: u32, frame: u32 }
pub Spot is Ordered

// Blends the frames from `from` on into the frames from `to` on.
pub data Join { from: Spot, to: Spot, distance: u32 }

// A section, as a place where joins start. It's the member numbered `member` of its batch.
pub data Junction { clip: u32, first: u32, count: u32, batch: u32, member: u32 }

// The joins from one batch to the batch `batch`.
pub data Link { batch: u32, block: u32, least_distance: u32 }

pub type MotionGraph {
  pub readonly blend_frames: BlendFrames,
  pub readonly junctions: List<Junction>,  // In order of their frames.
  pub readonly links: List<List<Link>>,    // Each batch's.
  first_spots: List<List<Spot>>,           // For each batch, where its sections begin.
  blocks: List<Block>,
  first_nodes: List<Size>,  // Each clip's, and then the number of nodes.
  // For each clip, how many of its nodes aren't dead ends. Those come first, since each node leads
  // to the next.
  live_counts: List<Size>,
}

pub fn MotionGraph.new(
  clips: [Clip],
  take crossings: Crossings,
  blend_frames: BlendFrames,
) -> MotionGraph {
  var first_nodes: List<Size> = [0]
  for i, clip in clips { first_nodes.push(first_nodes[i] + clip.length() + 1) }

  var motion = MotionGraph {
    blend_frames,
    junctions: junctions_of(crossings),
    links: links_of(crossings),
    first_spots: crossings.batches.map(batch => batch.members.map(member => Spot {
      clip: u32(batch.clip),
      frame: u32(member.first),
    })),
    blocks: take crossings.blocks,
    first_nodes,
    live_counts: clips.map(clip => clip.length() + 1),
  }

  motion.live_counts = dead_ends.live_counts(clips, motion)
  motion
}

fn junctions_of(crossings: Crossings) -> List<Junction> {
  var junctions = List<Junction>()
  for index, batch in crossings.batches {
    for i, member in batch.members {
      junctions.push(Junction {
        clip: u32(batch.clip),
        first: u32(member.first),
        count: u32(member.count),
        batch: u32(index),
        member: u32(i),
      })
    }
  }

  junctions.sort_by(junction => (junction.clip, junction.first))
  junctions
}

fn links_of(crossings: Crossings) -> List<List<Link>> {
  var links = List.filled(crossings.batches.size, List<Link>())
  for index, block in crossings.blocks {
    link = Link { batch: block.columns, block: u32(index), least_distance: block.least_distance }
    links[block.rows].push(link)
    if block.rows != block.columns {
      links[block.columns].push(Link { ..link, batch: block.rows })
    }
  }

  links
}

pub fn MotionGraph.node_count(self) -> Size { @first_nodes[@first_nodes.size - 1] }

pub fn MotionGraph.node(self, clip: Size, frame: Size) -> Size { @first_nodes[clip] + frame }

pub fn MotionGraph.spot(self, node: Size) -> Spot {
  clip = @first_nodes.partition_point(first => first <= node) - 1
  Spot { clip: u32(clip), frame: u32(node - @first_nodes[clip]) }
}

// The frame of `join.to`'s clip where the coach is once the blend is over.
pub fn MotionGraph.landing(self, join: Join) -> Size { join.to.frame + @blend_frames }

pub fn MotionGraph.clip_of(self, batch: Size) -> Size { @first_spots[batch][0].clip }

// A dead end is a node from which the coach can't go on doing repetitions for ever.
pub fn MotionGraph.is_dead_end(self, clip: Size, frame: Size) -> Bool {
  frame >= @live_counts[clip]
}

// Calls `visit` with each join that starts in a junction and follows one of its batch's links,
// apart from those that lead to dead ends.
pub inline fn MotionGraph.each_join(self, junction: Junction, link: Link, visit: fn(Join)) {
  @each_crossing(junction, link, join => {
    if not @is_dead_end(join.to.clip, @landing(join)) { visit(join) }
  })
}

// The same, for the joins that blend into a junction.
pub inline fn MotionGraph.each_join_into(self, junction: Junction, link: Link, visit: fn(Join)) {
  @each_crossing(junction, link, out => {
    join = Join { ..out, from: out.to, to: out.from }
    if not @is_dead_end(join.to.clip, @landing(join)) { visit(join) }
  })
}

// Gives each crossing as a join that starts in the junction.
inline fn MotionGraph.each_crossing(self, junction: Junction, link: Link, visit: fn(Join)) {
  block = @blocks[link.block]
  if block.rows == junction.batch {
    block.each_in_row(junction.member, (other, best) => {
      visit(
        join_from(junction, best.row, @first_spots[link.batch][other], best.column, best.distance)
      )
    })
  }

  if block.columns == junction.batch {
    block.each_in_column(junction.member, (other, best) => {
      visit(
        join_from(junction, best.column, @first_spots[link.batch][other], best.row, best.distance)
      )
    })
  }
}

inline fn join_from(junction: Junction, from: Size, target: Spot, to: Size, distance: u32) -> Join {
  Join {
    from: Spot { clip: junction.clip, frame: junction.first + u32(from) },
    to: Spot { ..target, frame: target.frame + u32(to) },
    distance,
  }
}

// The joins that start in a junction, in order of `from` and then `to`.
pub fn MotionGraph.joins_from(self, junction: Junction) -> List<Join> {
  var joins = List<Join>()
  for link in @links[junction.batch] { @each_join(junction, link, join => joins.push(join)) }
  joins.sort_by(join => (join.from, join.to))
  joins
}
