import random
import ./matrix { Matrix }
import ./pose { pose_of }

test "a value may range over 126 mm" {
  expect can_hold(Bounds.of([pose_of([-100, 5]), pose_of([26, 5])]))
  expect not can_hold(Bounds.of([pose_of([-100, 5]), pose_of([27, 5])]))
}

type Few = Int where 1 <= it <= 40

// The values after the first `varying` are the same in every pose.
test "offsets keep their distances when they're packed" (
  seed: u32,
  count: Few,
  size: Few,
  varying: Few,
) {
  var rng = random.new(seed), found = Matrix<u32>.new()
  center = List.filled_by(size, _ => rng.below(8000) - 4000)
  poses = List.filled_by(count, _ => {
    pose_of(List.filled_by(size, i => center[i] + if i < varying { rng.below(127) } else { 0 }))
  })

  other = pose_of(List.filled_by(size, _ => rng.below(8000) - 4000))
  found.reset(lanes, count)
  distances.fill_panel(
    Packed.of([other]),
    0,
    Offsets.of(poses, Bounds.of(poses)).packed(),
    edit found,
  )
  for i in 0..count { expect Int(found.at(0, i)) == pose.distance(other, poses[i]) }
}
