pub fn pose_of(values: [Int]) -> Pose { Pose.of(values) else panic("the values are small enough") }

expect distance(pose_of([1, 2, 3]), pose_of([1, 2, 3])) == 0
expect distance(pose_of([1, 2, 3]), pose_of([4, -2, 3])) == 25

test "the two farthest poses are less than 2^32 apart" {
  expect distance(pose_of([32_767, 255]), pose_of([-32_767, -255])) == 4_294_965_256
}

test "a pose that's too large to compare exactly is refused" {
  expect Pose.of([32_767, 256]) is none
  expect Pose.of([-32_768]) is none
  expect Pose.of([Int.max_value()]) is none
}
