import ./pose { pose_of }

fn poses_of(values: [[i8; 3]]) -> List<Pose> {
  values.map(row => pose_of(row.map(value => 100 * Int(value))))
}

test "no two poses are nearer than their bounds say" (a: [[i8; 3]; 2], b: [[i8; 3]; 2]) {
  least = Bounds.of(poses_of(a)).least_distance(Bounds.of(poses_of(b)))
  for first in poses_of(a) {
    for second in poses_of(b) { expect least <= pose.distance(first, second) }
  }
}

test "the bounds of single poses give their distance" (a: [i8; 3], b: [i8; 3]) {
  expect Bounds.of(poses_of([a])).least_distance(Bounds.of(poses_of([b])))
    == pose.distance(poses_of([a])[0], poses_of([b])[0])
}
