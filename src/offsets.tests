fn poses_of(values: [[Int; 2]]) -> List<Pose> {
  values.map(row => Pose.of(row) else panic("it's small enough"))
}

test "a value may range over 126 mm" {
  expect can_hold(Bounds.of(poses_of([[-100, 5], [26, 5]])))
  expect not can_hold(Bounds.of(poses_of([[-100, 5], [27, 5]])))
}

test "offsets give their poses back" (center: i8, first: u8, others: List<(u8, u8)>) {
  poses = poses_of(
    [[first % 127, 100 * Int(center)]]
      + others.map(((a, b)) => [a % 127, 100 * Int(center) + b % 127])
  )
  expect Offsets.of(poses, Bounds.of(poses)).poses() == poses
}
