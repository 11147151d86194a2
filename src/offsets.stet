// Poses that stay close together, as a coach's do at rest. Each value is kept as a byte, which is
// its offset from their center. That's half the memory, and an instruction multiplies twice as
// many.
import ./bounds { Bounds }
import ./distances { Packed, Pairs, has_pairs, is_pair, pair_of }
import ./matrix { run_size }
import ./pose { Pose }
import ./products { difference, item, product, wraps_to }

// Twice an offset still fits in a byte.
pub const max_offset = 63
pub type Offset = i8 where -max_offset <= it <= max_offset

// With no more values than this, a distance is below 2^31.
pub const max_values = 32_768

pub const lanes = 16

// Four neighboring offsets from each of 16 poses.
pub type Quads = [Offset; 4 * lanes]
pub type Lanes = [i32; lanes]

// Poses in runs of 32, one pose to a lane. The last run is filled up with the center.
pub type Offsets {
  pub readonly count: Size,
  pub readonly poses: ProofOnly<List<Pose>>,
  pub readonly center: List<i16>,
  // Quads at the end that would be zero in every pose are left out, as long as one is left.
  pub readonly quads_per_pose: Size,
  quads: List<[Quads; 2]>,                  // Each run's are together.
  pub readonly energies: List<[Lanes; 2]>,  // One for each run.
}
  claim @poses.size == @count and @energies.size == @count.ceil_div(run_size)
  claim @center.size <= max_values
  claim every pose in @poses { is_near(pose, @center, 4 * @quads_per_pose) }
  claim every i, pose in @poses {
    has_energy(@energies, i, offsets_of(pose, @center))
      and has_offsets(@quads, @quads_per_pose, i, offsets_of(pose, @center))
  }

// The offsets of the pose numbered `i`.
pub spec fn Offsets.at(self, i: Int) -> [Int] {
  pose = @poses.get(i) else return []
  offsets_of(pose, @center)
}

// The energy that's kept for that pose.
pub spec fn Offsets.energy(self, i: Int) -> i32 {
  if 0 <= i < @count { @energies[i / run_size][i / lanes % 2][i % lanes] } else { 0 }
}

spec fn offsets_of(pose: Pose, center: [i16]) -> [Int] { difference(pose.values, center) }

// Only the first `varying` of the pose's values differ from the center's, and not by much.
spec fn is_near(pose: Pose, center: [i16], varying: Int) -> Bool {
  pose.values.size == center.size and every at, offset in offsets_of(pose, center) {
    -max_offset <= offset <= max_offset and (at < varying or offset == 0)
  }
}

spec fn has_energy(energies: [[Lanes; 2]], i: Int, offsets: [Int]) -> Bool {
  0 <= i
    and energies.get(i / run_size) is some(run)
    and wraps_to(product(offsets, offsets, offsets.size), run[i / lanes % 2][i % lanes])
}

spec fn has_offsets(quads: [[Quads; 2]], quads_per_pose: Int, i: Int, offsets: [Int]) -> Bool {
  0 <= i and every at in 0..quads_per_pose {
    quads.get(i / run_size * quads_per_pose + at) is some(run)
      and has_quad(run[i / lanes % 2], i % lanes, offsets, at)
  }
}

// The lane has the four offsets from `4 * at` on.
pub spec fn has_quad(quads: Quads, lane: Int, offsets: [Int], at: Int) -> Bool {
  0 <= lane < lanes
    and quads[4 * lane] == item(offsets, 4 * at)
    and quads[4 * lane + 1] == item(offsets, 4 * at + 1)
    and quads[4 * lane + 2] == item(offsets, 4 * at + 2)
    and quads[4 * lane + 3] == item(offsets, 4 * at + 3)
}

// Whether poses within these bounds can be kept as offsets.
pub fn can_hold(bounds: Bounds) -> Bool {
  bounds.low.size <= max_values and bounds.widest_range() <= 2 * max_offset
}

pub simd fn Offsets.of(poses: [Pose], bounds: Bounds) -> Offsets {
  require can_hold(bounds)
  proved require every pose in poses { bounds.contains(pose) }
  claim result.poses == poses

  center = bounds.center()
  quads_per_pose = max(bounds.varying_size().ceil_div(4), 1)
  runs = poses.size.ceil_div(run_size)
  var quads = List.filled(runs * quads_per_pose, [[Offset(0); 4 * lanes]; 2])
  var energies = List.filled(runs, [[i32(0); lanes]; 2])
  var offsets = List.filled(center.size + 4, Offset(0))
  for i, pose in poses {
    invariant every at in center.size..offsets.size { offsets[at] == 0 }
    invariant every j in 0..i { is_near(poses[j], center, 4 * quads_per_pose) }
    invariant every j in 0..i { has_energy(energies, j, offsets_of(poses[j], center)) }
    invariant every j in 0..i {
      has_offsets(quads, quads_per_pose, j, offsets_of(poses[j], center))
    }

    energies[i / run_size][i / lanes % 2][i % lanes] =
      subtract(pose.values, center, edit offsets[..center.size])
    store(edit quads, quads_per_pose, i, offsets)
  }

  Offsets { count: poses.size, poses: proof_only(poses), center, quads_per_pose, quads, energies }
}

// Puts the offsets of the pose numbered `i` in its lane.
inline fn store(edit quads: [[Quads; 2]], quads_per_pose: Size, i: Size, offsets: [Offset]) {
  claim 4 * quads_per_pose <= offsets.size and has_offsets(quads, quads_per_pose, i, offsets)
  claim every j in 0..i {
    every other: List<Int> {
      if has_offsets(old quads, quads_per_pose, j, other) {
        has_offsets(quads, quads_per_pose, j, other)
      }
    }
  }

  (run, half, lane) = (i / run_size, i / lanes % 2, i % lanes)
  for at, edit quad in quads.chunk(run, quads_per_pose) {
    quad[half][4 * lane..][..4].copy_from(offsets[4 * at..][..4])
  }
}

// Returns the sum of the squares of the offsets.
inline fn subtract(values: [i16], center: [i16], edit offsets: [Offset]) -> i32 {
  require center.size == values.size, offsets.size == values.size
  spec exact = difference(values, center)
  claim every i in 0..values.size { offsets[i] == exact[i] }
  claim wraps_to(product(exact, exact, exact.size), result)

  var energy: i32 = 0
  for i, value in values {
    invariant wraps_to(product(exact, exact, i), energy)

    offsets[i] = Offset(value - center[i])
    energy = energy +% i32(offsets[i]) * offsets[i]
  }

  energy
}

pub inline fn Offsets.run(self, index: Size) -> [[Quads; 2]] {
  claim @is_run(result, index)

  @quads[index * @quads_per_pose..][..@quads_per_pose]
}

// Each lane has the offsets of its pose in the run numbered `index`.
pub spec fn Offsets.is_run(self, run: [[Quads; 2]], index: Int) -> Bool {
  run.size == @quads_per_pose and every at, quads in run {
    every half in 0..2 { @is_half(quads[half], index * run_size + half * lanes, at) }
  }
}

// The lanes have the quad numbered `at` of the poses from `first` on.
pub spec fn Offsets.is_half(self, quads: Quads, first: Int, at: Int) -> Bool {
  every k in 0..lanes {
    if 0 <= first + k < @count { has_quad(quads, k, @at(first + k), at) }
  }
}

// The same poses, in the form that can be compared with any other.
pub simd fn Offsets.packed(self) -> Packed {
  claim result.poses == @poses

  Packed.of_pairs(@poses, @count, @center.size.ceil_div(2), (panel, pair) => @pairs_at(panel, pair))
}

inline fn Offsets.pairs_at(self, panel: Size, pair: Size) -> Pairs {
  claim has_pairs(result, @poses, panel, pair)

  run = @run(panel / 2)
  quads = if pair / 2 < run.size { run[pair / 2][panel % 2] } else { [0; 4 * lanes] }
  prove every k in 0..lanes {
    if @poses.get(panel * lanes + k) is some(pose) {
      has_quad(quads, k, offsets_of(pose, @center), pair / 2)
    }
  }

  (low, high) = (@center[2 * pair], @center.get(2 * pair + 1) else 0)
  var pairs = [i32(0); lanes]
  for k in 0..lanes {
    invariant every j in 0..k {
      if @poses.get(panel * lanes + j) is some(pose) { is_pair(pairs[j], pose, pair) }
    }

    first = if pair % 2 == 0 { quads[4 * k] } else { quads[4 * k + 2] }
    second = if pair % 2 == 0 { quads[4 * k + 1] } else { quads[4 * k + 3] }
    pairs[k] = pair_of(i32(low) + first, i32(high) + second)
  }

  pairs
}
