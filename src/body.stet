// Works out poses and planted feet from joint positions.
import vectors { vec3 }
import ./placement { Placement, Point }
import ./pose { Pose, square, squared_distance }
import ./recording { Extent, Recording }

pub type FrameRate = Int where 1 <= it <= 1000

// Which feet are planted.
pub type Feet = neither | left | right | both

// A foot is planted while it's no higher than this, in mm, and no faster than this, in mm a second.
pub data Planted { max_height: u32 = 50, max_speed: u32 = 300 }

pub type Skeleton {
  pub readonly joints: List<Text>,
  head: Size,
  left_hip: Size,
  right_hip: Size,
  left_foot: Size,
  right_foot: Size,
}

// What all of a library's clips have in common.
pub data Rig { skeleton: Skeleton, frame_rate: FrameRate, planted: Planted }

// A pose has a plane of values for each of these, with a value for each joint.
type Plane = x | y | move_x | move_y | move_z | z
const values_per_joint = 6

pub data MissingJoint { name: Text }

pub fn Skeleton.new(take joints: List<Text>) -> Skeleton {
  Skeleton {
    head: find_joint(joints, "head"),
    left_hip: find_joint(joints, "left_hip"),
    right_hip: find_joint(joints, "right_hip"),
    left_foot: find_joint(joints, "left_foot"),
    right_foot: find_joint(joints, "right_foot"),
    joints,
  }
}

fn find_joint(joints: [Text], name: Str) -> Size {
  joints.find_where(joint => joint == name) else fail MissingJoint { name }
}

// The left foot's joint, and then the right's.
pub fn Skeleton.feet(self) -> [Size; 2] { [@left_foot, @right_foot] }

// Where the coach stands and faces: the x and z of a spot on the floor, and then of a direction.
// They're in halves of a millimetre, since the spot is midway between the hips.
pub data Stance { halves: [Int; 4] }

pub fn Stance.placement(self) -> Placement {
  [x, z, toward_x, toward_z] = @halves
  spot = vec3(F64(x), 0.0, F64(z))
  Placement.at(spot.scale(0.5), vec3(F64(toward_x), 0.0, F64(toward_z)).scale(0.5))
}

// The line between the hips gives the direction, unless the coach is lying. It's then too short to
// line up the whole length of a body, and may be vertical, so the line to the head is used. That's
// given a quarter turn, so that the two agree for a coach who leans forward.
pub fn Skeleton.stance(self, frames: Recording, at: Size) -> Stance {
  (xs, zs) = (frames.along(0, at), frames.along(2, at))
  (x, z) = (Int(xs[@left_hip]) + xs[@right_hip], Int(zs[@left_hip]) + zs[@right_hip])
  if @is_lying(frames, at) {
    Stance { halves: [x, z, 2 * Int(zs[@head]) - z, x - 2 * Int(xs[@head])] }
  } else {
    Stance {
      halves: [
        x,
        z,
        2 * (Int(xs[@right_hip]) - xs[@left_hip]),
        2 * (Int(zs[@right_hip]) - zs[@left_hip]),
      ],
    }
  }
}

// The head and hips are further apart along the floor than either is above the other or a foot. The
// feet count so that bending over isn't lying. A coach on one side is lying however they're
// propped.
fn Skeleton.is_lying(self, frames: Recording, at: Size) -> Bool {
  (head, left, right) =
    (frames.point(at, @head), frames.point(at, @left_hip), frames.point(at, @right_hip))
  (hips, across) = ((left + right).scale(0.5), right - left)
  feet = min(frames.point(at, @left_foot).y, frames.point(at, @right_foot).y)
  height = max(head.y, hips.y) - min(min(head.y, hips.y), feet)
  (head - hips).xz().length() > height or across.y.abs() > across.xz().length()
}

// Each joint's position, and how far it moves in a tenth of a second, as seen from the coach's
// stance. Returns none if those are too large to compare.
pub simd fn Rig.pose(self, frames: Recording, at: Size) -> Pose? {
  to_body = @skeleton.stance(frames, at).placement().inverse()
  Timing { first, last, per_second } = @timing(frames, at)
  joints = frames.joints
  var values = List.filled(values_per_joint * joints, 0)
  for start in 0..joints by lanes {
    // The last group overlaps the one before, unless it's the only one.
    from = max(min(start, joints - lanes), 0)
    now = points(frames, at, from)
    before = points(frames, first, from)
    after = points(frames, last, from)
    var rounded = [[0; lanes]; values_per_joint]
    for k in 0..lanes {
      position = to_body.apply(vec3(now[0][k], now[1][k], now[2][k]))
      travel =
        vec3(after[0][k], after[1][k], after[2][k]) - vec3(before[0][k], before[1][k], before[2][k])
      movement = to_body.turn(travel.scale(per_second).scale(0.1))
      (rounded[Int(Plane.x)][k], rounded[Int(Plane.move_x)][k]) =
        (whole(position.x), whole(movement.x))
      (rounded[Int(Plane.y)][k], rounded[Int(Plane.move_y)][k]) =
        (whole(position.y), whole(movement.y))
      (rounded[Int(Plane.z)][k], rounded[Int(Plane.move_z)][k]) =
        (whole(position.z), whole(movement.z))
    }

    for plane in 0..values_per_joint {
      if joints >= lanes {
        values[plane * joints + from..][..lanes].copy_from(rounded[plane])
      } else {
        values[plane * joints..][..joints].copy_from(rounded[plane][..joints])
      }
    }
  }

  for hip in [
    max(@skeleton.left_hip, @skeleton.right_hip),
    min(@skeleton.left_hip, @skeleton.right_hip),
  ] {
    values.push(values.remove(Int(Plane.z) * joints + hip))
  }

  Pose.of(values)
}

// Where a value is in a pose. The hips' z come last, because they're 0 unless the coach is lying,
// and values at the end that don't change needn't be compared.
fn Skeleton.place_of(self, plane: Plane, joint: Size) -> Size {
  place = Int(plane) * @joints.size + joint
  if plane != :z { return place }
  if joint == max(@left_hip, @right_hip) { return values_per_joint * @joints.size - 2 }
  if joint == min(@left_hip, @right_hip) { return values_per_joint * @joints.size - 1 }
  place - Int(joint > @left_hip) - Int(joint > @right_hip)
}

// How many joints the vector code works on at once.
const lanes = 8

// The x, y and z of the joints from `from` on. Any past the last joint are at the origin.
inline fn points(frames: Recording, at: Size, from: Size) -> [[F64; lanes]; 3] {
  var found = [[0.0; lanes]; 3]
  for axis in 0..3 {
    var group = [i32(0); lanes]
    rest = frames.along(axis, at)[from..]
    if rest.size >= lanes {
      group.copy_from(rest[..lanes])
    } else {
      group[..rest.size].copy_from(rest)
    }

    for k in 0..lanes { found[axis][k] = F64(group[k]) }
  }

  found
}

// A value that's clamped here is still too large for a pose.
inline fn whole(value: F64) -> Int { value.round().to_int_clamped(-65_536, 65_536) }

// The first frame whose pose is too large to compare. Nearly every clip is so far from that that
// its extent rules it out.
pub fn Rig.first_too_large(self, frames: Recording) -> Size? {
  require frames.length() > 0

  // The coach stands within the extent. Adding 1 to each length allows for rounding.
  Extent { low, high, step } = frames.extent()
  height = max(Int(low[1]).abs(), Int(high[1]).abs())
  movement = (Int(step) * @frame_rate).ceil_div(10)
  lengths = [Int(high[0]) - low[0], height, Int(high[2]) - low[2], movement, movement, movement]
  if F64(frames.joints) * lengths.sum(it => F64(it + 1).powi(2)) < F64(pose.energy_limit) {
    return none
  }

  for at in 0..frames.length() {
    if @pose(frames, at) is none { return at }
  }

  none
}

pub fn Rig.feet(self, frames: Recording, at: Size) -> Feet {
  timing = @timing(frames, at)
  is_left_planted = @is_planted(frames, at, @skeleton.left_foot, timing)
  is_right_planted = @is_planted(frames, at, @skeleton.right_foot, timing)
  Feet.with_sides(is_left_planted, is_right_planted)
}

// The feet that are low enough to be planted, however fast they move.
pub fn Rig.low_feet(self, frames: Recording, at: Size) -> Feet {
  [left, right] = @skeleton.feet()
  Feet.with_sides(
    frames.along(1, at)[left] <= Int(@planted.max_height),
    frames.along(1, at)[right] <= Int(@planted.max_height),
  )
}

fn Feet.with_sides(has_left: Bool, has_right: Bool) -> Feet {
  match (has_left, has_right) {
    (true, true) => :both
    (true, false) => :left
    (false, true) => :right
    (false, false) => :neither
  }
}

// The sum of the squares of a pose's movement values.
pub fn Skeleton.squared_movement(self, pose: Pose) -> Int {
  (start, end) = (@place_of(:move_x, 0), @place_of(:move_z, 0) + @joints.size)
  pose.values[start..end].sum(value => Int(value) * value)
}

// The part of a pose that says where on the floor the planted feet are.
pub fn Skeleton.footprint(self, pose: Pose, feet: Feet) -> Pose {
  claim @is_footprint(result, pose, feet)

  var values = [0; 4]
  if feet is :left | :both { (values[0], values[1]) = @floor_position(pose, @left_foot) }
  if feet is :right | :both { (values[2], values[3]) = @floor_position(pose, @right_foot) }
  Pose.of(values) else panic("a part of a pose is no larger than the whole")
}

spec fn Skeleton.is_footprint(self, print: Pose, pose: Pose, feet: Feet) -> Bool {
  (left, right) = (feet is :left | :both, feet is :right | :both)
  print.values.size == 4
    and print.value(0) == (if left { pose.value(@place_of(:x, @left_foot)) } else { 0 })
    and print.value(1) == (if left { pose.value(@place_of(:z, @left_foot)) } else { 0 })
    and print.value(2) == (if right { pose.value(@place_of(:x, @right_foot)) } else { 0 })
    and print.value(3) == (if right { pose.value(@place_of(:z, @right_foot)) } else { 0 })
}

// The kernels compare footprints, and that measures just how far the planted feet are dragged.
pub proof fn footprints_give_the_drag(
  skeleton: Skeleton,
  a: Pose,
  b: Pose,
  feet: Feet,
  first: Pose,
  second: Pose,
) {
  require skeleton.is_footprint(first, a, feet), skeleton.is_footprint(second, b, feet)
  claim squared_distance(first, second) == skeleton.squared_drag(a, b, feet)

  distance_of_four(first, second)
}

proof fn distance_of_four(a: Pose, b: Pose) {
  require a.values.size == 4, b.values.size == 4
  claim squared_distance(a, b)
    == square(a.value(0) - b.value(0))
      + square(a.value(1) - b.value(1))
      + square(a.value(2) - b.value(2))
      + square(a.value(3) - b.value(3))

  prove range_list(0, 4) == [0, 1, 2, 3]
}

fn Skeleton.floor_position(self, pose: Pose, joint: Size) -> (Int, Int) {
  (pose.values[@place_of(:x, joint)], pose.values[@place_of(:z, joint)])
}

// The square of how far the planted feet go along the floor from one pose to another, in total.
pub spec fn Skeleton.squared_drag(self, a: Pose, b: Pose, feet: Feet) -> Int {
  match feet {
    :neither => 0
    :left => @squared_shift(a, b, @left_foot)
    :right => @squared_shift(a, b, @right_foot)
    :both => @squared_shift(a, b, @left_foot) + @squared_shift(a, b, @right_foot)
  }
}

spec fn Skeleton.squared_shift(self, a: Pose, b: Pose, joint: Size) -> Int {
  (x, z) = (@place_of(:x, joint), @place_of(:z, joint))
  square(a.value(x) - b.value(x)) + square(a.value(z) - b.value(z))
}

// The plain version of the distance between two poses' footprints.
pub fn Skeleton.drag(self, a: Pose, b: Pose, feet: Feet) -> Int {
  claim result == @squared_drag(a, b, feet)

  left = if feet is :left | :both { @shift(a, b, @left_foot) } else { 0 }
  right = if feet is :right | :both { @shift(a, b, @right_foot) } else { 0 }
  left + right
}

fn Skeleton.shift(self, a: Pose, b: Pose, joint: Size) -> Int {
  claim result == @squared_shift(a, b, joint)

  ((a_x, a_z), (b_x, b_z)) = (@floor_position(a, joint), @floor_position(b, joint))
  (a_x - b_x) * (a_x - b_x) + (a_z - b_z) * (a_z - b_z)
}

// The distance between two frames of a clip, if neither is moved from where it was recorded. It's a
// float because they may be much too far apart for poses.
pub fn Rig.recorded_distance(self, frames: Recording, a: Size, b: Size) -> F64 {
  var total = 0.0
  for joint in 0..frames.joints {
    apart = frames.point(a, joint) - frames.point(b, joint)
    faster = @movement(frames, a, joint) - @movement(frames, b, joint)
    total += apart.dot(apart) + faster.dot(faster)
  }

  total
}

// How far a joint moves in a tenth of a second, in whole millimetres as a pose has it.
fn Rig.movement(self, frames: Recording, at: Size, joint: Size) -> Point {
  Timing { first, last, per_second } = @timing(frames, at)
  moved = (frames.point(last, joint) - frames.point(first, joint)).scale(per_second).scale(0.1)
  vec3(moved.x.round(), moved.y.round(), moved.z.round())
}

// `drag` for two frames of a clip, if neither is moved from where it was recorded.
pub fn Skeleton.recorded_drag(self, frames: Recording, a: Size, b: Size, feet: Feet) -> F64 {
  var total = 0.0
  for (foot, side) in [(@left_foot, Feet.left), (@right_foot, Feet.right)] {
    shift = (frames.point(a, foot) - frames.point(b, foot)).xz()
    if feet == side or feet == :both { total += shift.dot(shift) }
  }

  total
}

// How far a blend may drag the planted feet, in mm. It's half as far as a foot can go in that time
// and still be planted.
pub fn Planted.max_slide(self, blend_frames: Size, rate: FrameRate) -> Size {
  // The blend's weight takes one frame more than its length to go from 0 to 1.
  claim 2 * result * rate <= @max_speed * (blend_frames + 1) < 2 * (result + 1) * rate

  @max_speed * (blend_frames + 1) / (2 * rate)
}

inline fn Rig.is_planted(self, frames: Recording, at: Size, foot: Size, timing: Timing) -> Bool {
  travel = frames.point(timing.last, foot) - frames.point(timing.first, foot)
  @planted.includes(frames.point(at, foot).y, travel, timing.per_second)
}

// Whether a foot is planted, if its velocity is `travel` times `per_second`.
pub inline fn Planted.includes(self, height: F64, travel: Point, per_second: F64) -> Bool {
  (height <= F64(@max_height)) & (travel.scale(per_second).length() <= F64(@max_speed))
}

// A frame's velocity, in mm a second, is the travel from `first` to `last` times `per_second`.
data Timing { first: Size, last: Size, per_second: F64 }

// Velocity is measured over about a tenth of a second, since at a high frame rate the difference
// between two neighboring frames is mostly noise. That's this many frames on each side.
pub fn Rig.reach(self) -> Size { max(@frame_rate / 20, 1) }

fn Rig.timing(self, frames: Recording, at: Size) -> Timing {
  reach = @reach()
  first = max(at - reach, 0)
  last = min(at + reach, frames.length() - 1)
  Timing { first, last, per_second: F64(@frame_rate) / F64(max(last - first, 1)) }
}
