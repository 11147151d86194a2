// Works out poses and planted feet from joint positions.
import ./placement { Placement, Point }
import ./pose { Pose }

// The position of each joint, in the order of the skeleton's names.
pub type Frame = List<Point>

pub type FrameRate = Int where 1 <= it <= 1000

// Which feet are planted.
pub type Feet = neither | left | right | both

// A foot is planted while it's no higher than this, in mm, and no faster than this, in mm a second.
pub data Planted { max_height: u32 = 50, max_speed: u32 = 300 }

pub type Skeleton {
  pub readonly joints: List<Text>,
  head: Size,
  left_hip: Size,
  right_hip: Size,
  left_foot: Size,
  right_foot: Size,
}

const values_per_joint = 6

pub data MissingJoint { name: Text }

pub fn Skeleton.new(take joints: List<Text>) -> Skeleton {
  Skeleton {
    head: find_joint(joints, "head"),
    left_hip: find_joint(joints, "left_hip"),
    right_hip: find_joint(joints, "right_hip"),
    left_foot: find_joint(joints, "left_foot"),
    right_foot: find_joint(joints, "right_foot"),
    joints,
  }
}

fn find_joint(joints: [Text], name: Str) -> Size {
  joints.find_where(joint => joint == name) else fail MissingJoint { name }
}

// Where the coach stands and faces. The line between the hips gives the direction, except for a
// coach who lies on one side. That line is then nearly vertical, so the line to the head is used.
pub fn Skeleton.stance(self, frame: Frame) -> Placement {
  center = (frame[@left_hip] + frame[@right_hip]).scale(0.5)
  across = frame[@right_hip] - frame[@left_hip]
  is_on_side = across.y.abs() > across.xz().length()
  Placement.at(center, if is_on_side { frame[@head] - center } else { across })
}

// Each joint's position, and how far it moves in a tenth of a second, as seen from the coach's
// stance. Returns none if those are too large to compare.
pub fn Skeleton.pose(self, frames: [Frame], at: Size, rate: FrameRate) -> Pose? {
  to_body = @stance(frames[at]).inverse()
  var values = List<Int>()
  values.reserve(values_per_joint * @joints.size)
  for joint, position in frames[at] {
    movement = velocity(frames, at, joint, rate).scale(0.1)
    for point in [to_body.apply(position), to_body.turn(movement)] {
      for value in [point.x, point.y, point.z] { values.push(try value.round().to_int()) }
    }
  }

  Pose.of(values)
}

pub fn Skeleton.feet(self, frames: [Frame], at: Size, rate: FrameRate, planted: Planted) -> Feet {
  is_left_planted = is_planted(frames, at, @left_foot, rate, planted)
  is_right_planted = is_planted(frames, at, @right_foot, rate, planted)
  match (is_left_planted, is_right_planted) {
    (true, true) => :both
    (true, false) => :left
    (false, true) => :right
    (false, false) => :neither
  }
}

// The part of a pose that says where on the floor the planted feet are.
pub fn Skeleton.footprint(self, pose: Pose, feet: Feet) -> Pose {
  var values = [0; 4]
  if feet is :left | :both { (values[0], values[1]) = floor_position(pose, @left_foot) }
  if feet is :right | :both { (values[2], values[3]) = floor_position(pose, @right_foot) }
  Pose.of(values) else panic("a part of a pose is no larger than the whole")
}

fn floor_position(pose: Pose, joint: Size) -> (Int, Int) {
  (pose.values[values_per_joint * joint], pose.values[values_per_joint * joint + 2])
}

// How far a blend may drag the planted feet, in mm. It's half as far as a foot can go in that time
// and still be planted, which leaves the other half for the movement that was recorded.
pub fn Planted.max_slide(self, blend_frames: Size, rate: FrameRate) -> Size {
  @max_speed * (blend_frames + 1) / (2 * rate)
}

fn is_planted(frames: [Frame], at: Size, foot: Size, rate: FrameRate, planted: Planted) -> Bool {
  frames[at][foot].y <= F64(planted.max_height)
    and velocity(frames, at, foot, rate).length() <= F64(planted.max_speed)
}

// In mm a second. It's measured over about a tenth of a second, since at a high frame rate the
// difference between two neighboring frames is mostly noise.
fn velocity(frames: [Frame], at: Size, joint: Size, rate: FrameRate) -> Point {
  reach = max(rate / 20, 1)
  first = max(at - reach, 0)
  last = min(at + reach, frames.size - 1)
  travel = frames[last][joint] - frames[first][joint]
  if first == last { travel } else { travel.scale(F64(rate) / F64(last - first)) }
}
