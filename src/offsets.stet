// Poses that stay close together, as a coach's do at rest. Each value is kept as a byte, which is
// its offset from their center. That's half the memory, and an instruction multiplies twice as
// many.
import ./bounds { Bounds }
import ./distances { Packed }
import ./matrix { run_size }
import ./pose { Pose }

// Twice an offset still fits in a byte.
const max_offset = 63
pub type Offset = i8 where -max_offset <= it <= max_offset

// With no more values than this, a distance is below 2^31.
const max_values = 32_768

pub const lanes = 16

// Four neighboring offsets from each of 16 poses.
pub type Quads = [Offset; 4 * lanes]
pub type Lanes = [i32; lanes]

// Poses in runs of 32, one pose to a lane. The last run is filled up with the center.
pub type Offsets {
  pub readonly count: Size,
  pub readonly center: List<i16>,
  // Quads at the end that would be zero in every pose are left out, as long as one is left.
  quads_per_pose: Size,
  quads: List<[Quads; 2]>,                  // Each run's are together.
  pub readonly energies: List<[Lanes; 2]>,  // One for each run.
}

// Whether poses within these bounds can be kept as offsets.
pub fn can_hold(bounds: Bounds) -> Bool {
  bounds.low.size <= max_values and bounds.widest_range() <= 2 * max_offset
}

pub simd fn Offsets.of(poses: [Pose], bounds: Bounds) -> Offsets {
  require can_hold(bounds)

  center = bounds.center()
  quads_per_pose = max(bounds.varying_size().ceil_div(4), 1)
  runs = poses.size.ceil_div(run_size)
  var quads = List.filled(runs * quads_per_pose, [[Offset(0); 4 * lanes]; 2])
  var energies = List.filled(runs, [[i32(0); lanes]; 2])
  var offsets = List.filled(center.size + 4, Offset(0))
  for i, pose in poses {
    (run, half, lane) = (i / run_size, i / lanes % 2, i % lanes)
    energies[run][half][lane] = subtract(pose.values, center, edit offsets[..center.size])
    for at, edit quad in quads.chunk(run, quads_per_pose) {
      quad[half][4 * lane..][..4].copy_from(offsets[4 * at..][..4])
    }
  }

  Offsets { count: poses.size, center, quads_per_pose, quads, energies }
}

// Returns the sum of the squares of the offsets.
inline fn subtract(values: [i16], center: [i16], edit offsets: [Offset]) -> i32 {
  require center.size == values.size, offsets.size == values.size

  var energy: i32 = 0
  for i, value in values {
    offsets[i] = Offset(value - center[i])
    energy = energy +% i32(offsets[i]) * offsets[i]
  }

  energy
}

pub inline fn Offsets.run(self, index: Size) -> [[Quads; 2]] {
  @quads[index * @quads_per_pose..][..@quads_per_pose]
}

// The same poses, in the form that can be compared with any other.
pub simd fn Offsets.packed(self) -> Packed {
  Packed.of_pairs(@count, @center.size.ceil_div(2), (panel, pair) => {
    run = @run(panel / 2)
    quads = if pair / 2 < run.size { run[pair / 2][panel % 2] } else { [0; 4 * lanes] }
    (low, high) = (@center[2 * pair], @center.get(2 * pair + 1) else 0)
    var pairs = [i32(0); lanes]
    for k in 0..lanes {
      first = if pair % 2 == 0 { quads[4 * k] } else { quads[4 * k + 2] }
      second = if pair % 2 == 0 { quads[4 * k + 1] } else { quads[4 * k + 3] }
      pairs[k] = ((i32(high) + second) <<% 16) | ((i32(low) + first) & 0xffff)
    }

    pairs
  })
}
