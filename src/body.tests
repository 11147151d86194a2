import random
import ./figures { figure, in_millimetres, joint_names, moved, recording_of, rig }
import ./gyms { random_placement }
import ./plain_body { plain_feet, plain_pose, plain_stance }
import ./recording { Frame }

fn pose_at(frames: [Frame], at: Size, rate: FrameRate = 30) -> Pose {
  rig(rate).pose(recording_of(frames), at) else panic("the figure is of human size")
}

fn first_feet(frames: [Frame]) -> Feet { rig().feet(recording_of(frames), 0) }

fn in_plain_order(found: Pose, skeleton: Skeleton) -> Pose? {
  planes: [Plane; 6] = [:x, :y, :z, :move_x, :move_y, :move_z]
  Pose.of(
    List.filled_by(
      found.values.size,
      i => Int(found.values[skeleton.place_of(planes[i % 6], i / 6)]),
    )
  )
}

test "a pose doesn't depend on where the coach stands or faces" (x: i16, z: i16, dx: i8, dz: i8) {
  upright: List<Frame> = [figure(hand: 0), figure(hand: 10), figure(hand: 20)]
  on_side = upright.map(frame => frame.map(point => vec3(point.y, 100.0 - point.x, point.z)))
  elsewhere = Placement.at(vec3(F64(x), 0.0, F64(z)), vec3(F64(dx), 0.0, F64(dz)))

  // Only the plain version takes positions that aren't whole.
  for frames in [upright, on_side] {
    expect plain_pose(frames.map(frame => moved(frame, elsewhere)), 1, 30)
      == in_plain_order(pose_at(frames, 1), rig().skeleton)
  }
}

test "the same position at another speed is another pose" {
  rising = pose_at([figure(hand: 0), figure(hand: 10), figure(hand: 20)], 1)
  falling = pose_at([figure(hand: 20), figure(hand: 10), figure(hand: 0)], 1)
  still = pose_at([figure(hand: 10)], 0)
  expect pose.distance(rising, still) == 30 * 30
  expect pose.distance(rising, falling) == 60 * 60
}

test "speed doesn't depend on the frame rate, or on being at the end of a clip" {
  slow = List.filled_by(3, i => figure(hand: 40 * i))
  fast = List.filled_by(9, i => figure(hand: 10 * i))
  for at in 0..3 { expect pose_at(slow, at, 30) == pose_at(fast, 4 * at, 120) }
}

test "a foot is planted while it's low and slow" {
  expect first_feet([figure(left_foot: 50)]) == :both
  expect first_feet([figure(left_foot: 51)]) == :right
  expect first_feet([figure(), figure(left_foot: 10)]) == :both
  expect first_feet([figure(), figure(left_foot: 11)]) == :right

  sliding = [figure(), moved(figure(), Placement { x: 20.0 })]
  expect first_feet(sliding) == :neither

  var right_raised = figure()
  right_raised[4].y = 200.0
  expect first_feet([right_raised]) == :left
}

expect rig().pose(recording_of([figure(hand: 40_000)]), 0) is none
expect Skeleton.new(["head", "left_hip"]) fails MissingJoint { name: "right_hip" }

// A figure that's anywhere on the floor, and may be too large or too fast to compare.
fn random_frames(edit rng: random.Rng, joints: Size) -> List<Frame> {
  place = [0, 3000, (1 << 31) - 100_000][rng.below(3)]
  reach = [2, 80, 2000, 9000, 40_000][rng.below(5)]
  jitter = [1, 4, 30, 3000][rng.below(4)]
  still = List.filled_by(joints, _ => [
    place + rng.below(reach),
    rng.below(reach) - 9,
    -place - rng.below(reach),
  ])
  List.filled_by(1 + rng.below(9), _ => still.map(([x, y, z]) => {
    vec3(F64(x + rng.below(jitter)), F64(y + rng.below(jitter)), F64(z + rng.below(jitter)))
  }))
}

test "stances, poses and feet are those of the plain version" (seed: u32) {
  var rng = random.new(seed)
  names = joint_names[..5] + List.filled_by(rng.below(22), i => "extra{i}")
  frame_rate = [1, 25, 39, 60, 1000][rng.below(5)]
  planted = [
    Planted {},
    Planted { max_height: 20, max_speed: 40 },
    Planted { max_height: 1500, max_speed: 2000 },
  ][rng.below(3)]
  setup = Rig { skeleton: Skeleton.new(names), frame_rate, planted }
  frames = random_frames(edit rng, names.size)
  recorded = recording_of(frames)
  expected = List.filled_by(frames.size, at => plain_pose(frames, at, frame_rate))
  expect setup.first_too_large(recorded) == expected.find_where(it => it is none)
  for at, frame in frames {
    expect setup.skeleton.stance(recorded, at).placement() == plain_stance(frame)
    expect (if setup.pose(recorded, at) is some(found) {
      in_plain_order(found, setup.skeleton)
    } else {
      none
    }) == expected[at]

    expect setup.feet(recorded, at) == plain_feet(frames, at, frame_rate, planted)
  }
}

test "the order of the joints makes no difference to a distance or a footprint" (seed: u32) {
  var rng = random.new(seed), order = List.filled_by(joint_names.size, joint => joint)
  rng.shuffle(edit order)
  shuffled = Rig { ..rig(), skeleton: Skeleton.new(order.map(joint => joint_names[joint])) }
  frames = [figure(hand: 5, step: 30), figure(hand: 40, step: 33)]
  recorded = recording_of(frames.map(frame => order.map(joint => frame[joint])))
  poses = [0, 1].map(at => shuffled.pose(recorded, at) else panic("the figure is of human size"))
  expect pose.distance(poses[0], poses[1]) == pose.distance(pose_at(frames, 0), pose_at(frames, 1))
  expect shuffled.skeleton.footprint(poses[1], :both).values == [-110, 33, 110, 0]
}

// A figure that lies along z with its head a little raised, on the floor or on a couch. Its legs
// may be drawn up or raised, and it's rolled by `roll` degrees.
fn lying(edit rng: random.Rng, roll: Int) -> Frame {
  (cos, sin) = (F64(roll).to_radians().cos(), F64(roll).to_radians().sin())
  (height, pillow) = ([130, 800][rng.below(2)], rng.below(150))
  (reach, lift) = (450 + rng.below(450), rng.below(300) - 80)
  var frame = [
    (0, 0, -760),
    (-100, 0, 0),
    (100, 0, 0),
    (-120, lift, reach),
    (120, lift, reach),
    (280, 0, 30),
  ].map(
    ((x, y, z)) => vec3(
      F64(x) * cos - F64(y) * sin,
      F64(height) + F64(x) * sin + F64(y) * cos,
      F64(z),
    )
  )
  frame[0].y += F64(pillow)
  frame
}

// A take of the frame, anywhere on the floor and facing any way.
fn recorded_anywhere(edit rng: random.Rng, frame: Frame) -> Frame {
  in_millimetres(moved(frame, random_placement(edit rng)))
}

// No joint is more than 9 mm out, so they have to be well within the default limits.
test "two takes of a coach who lies flat are close, however they're rolled" (seed: u32) {
  var rng = random.new(seed)
  for roll in 0..360 by 15 {
    first = lying(edit rng, roll)
    second = first.map(
      point => point + vec3(F64(rng.below(11) - 5), F64(rng.below(11) - 5), F64(rng.below(11) - 5))
    )
    (a, b) = (
      pose_at([recorded_anywhere(edit rng, first)], 0),
      pose_at([recorded_anywhere(edit rng, second)], 0),
    )
    expect pose.distance(a, b) <= 20 * 20 * joint_names.size
    expect rig().skeleton.drag(a, b, :both) <= 45 * 45
  }
}

test "a coach on their feet faces as their hips do, however they bend" (seed: u32) {
  var rng = random.new(seed), frame = figure()
  (bend, toward) = (F64(rng.below(150)).to_radians(), F64(rng.below(360)).to_radians())
  frame[0] = vec3(0.0, 900.0, 0.0)
    + vec3(bend.sin() * toward.cos(), bend.cos(), bend.sin() * toward.sin()).scale(800.0)
  frame = recorded_anywhere(edit rng, frame)
  expect rig().skeleton.stance(recording_of([frame]), 0).placement()
    == Placement.at((frame[1] + frame[2]).scale(0.5), frame[2] - frame[1])
}

// The coach sits on the floor, and leans either side of where that starts to count as lying.
test "leaning forward makes no jump in a pose, but leaning back does" {
  (way, is_close) = each((1.0, true), (-1.0, false))
  poses = [498.0, 502.0].map(reach => {
    var frame = figure().map(point => vec3(point.x, min(point.y, 100.0), point.z))
    frame[0] = vec3(0.0, 500.0, way * reach)
    pose_at([frame], 0)
  })

  expect (pose.distance(poses[0], poses[1]) == 4 * 4) == is_close
}
