import vectors { vec3 }
import ./figures { figure, skeleton }
import ./pose

fn pose_at(frames: [Frame], at: Size, rate: FrameRate = 30) -> Pose {
  skeleton().pose(frames, at, rate) else panic("the figure is of human size")
}

fn moved(frames: [Frame], placement: Placement) -> List<Frame> {
  frames.map(frame => frame.map(point => placement.apply(point)))
}

test "a pose doesn't depend on where the coach stands or faces" (x: i16, z: i16, dx: i8, dz: i8) {
  upright = [figure(hand: 0), figure(hand: 10), figure(hand: 20)]
  on_side = upright.map(frame => frame.map(point => vec3(point.y, 100.0 - point.x, point.z)))
  elsewhere = Placement.at(vec3(F64(x), 0.0, F64(z)), vec3(F64(dx), 0.0, F64(dz)))
  expect pose_at(moved(upright, elsewhere), 1) == pose_at(upright, 1)
  expect pose_at(moved(on_side, elsewhere), 1) == pose_at(on_side, 1)
}

test "the same position at another speed is another pose" {
  rising = pose_at([figure(hand: 0), figure(hand: 10), figure(hand: 20)], 1)
  falling = pose_at([figure(hand: 20), figure(hand: 10), figure(hand: 0)], 1)
  still = pose_at([figure(hand: 10)], 0)
  expect pose.distance(rising, still) == 30 * 30
  expect pose.distance(rising, falling) == 60 * 60
}

test "speed doesn't depend on the frame rate, or on being at the end of a clip" {
  slow = List.filled_by(3, i => figure(hand: 40 * i))
  fast = List.filled_by(9, i => figure(hand: 10 * i))
  for at in 0..3 { expect pose_at(slow, at, 30) == pose_at(fast, 4 * at, 120) }
}

test "a foot is planted while it's low and slow" {
  expect skeleton().feet([figure(left_foot: 50)], 0, 30, Planted {}) == :both
  expect skeleton().feet([figure(left_foot: 51)], 0, 30, Planted {}) == :right
  expect skeleton().feet([figure(), figure(left_foot: 10)], 0, 30, Planted {}) == :both
  expect skeleton().feet([figure(), figure(left_foot: 11)], 0, 30, Planted {}) == :right

  sliding = [figure()] + moved([figure()], Placement { x: 20.0 })
  expect skeleton().feet(sliding, 0, 30, Planted {}) == :neither

  var right_raised = figure()
  right_raised[4].y = 200.0
  expect skeleton().feet([right_raised], 0, 30, Planted {}) == :left
}

expect skeleton().pose([figure(hand: 40_000)], 0, 30) is none
expect Skeleton.new(["head", "left_hip"]) fails MissingJoint { name: "right_hip" }
