// Poses and planted feet, worked out a joint at a time.
import vectors { vec3 }
import ./body { Feet, FrameRate, Planted }
import ./placement { Placement, Point }
import ./pose { Pose }
import ./recording { Frame }

// These are the test figure's.
const head = 0
const left_hip = 1
const right_hip = 2
const left_foot = 3
const right_foot = 4

pub fn plain_stance(frame: Frame) -> Placement {
  center = (frame[left_hip] + frame[right_hip]).scale(0.5)
  across = frame[right_hip] - frame[left_hip]
  is_on_side = across.y.abs() > across.xz().length()
  spine = frame[head] - center
  is_flat = [frame[head], center].all(high => {
    [frame[head], center, frame[left_foot], frame[right_foot]].all(
      low => high.y - low.y < spine.xz().length()
    )
  })

  Placement.at(center, if is_flat or is_on_side { vec3(spine.z, 0.0, -spine.x) } else { across })
}

// The values are in another order than the program's, which makes no difference to a distance.
pub fn plain_pose(frames: [Frame], at: Size, rate: FrameRate) -> Pose? {
  to_body = plain_stance(frames[at]).inverse()
  var values = List<Int>()
  for joint, position in frames[at] {
    movement = velocity(frames, at, joint, rate).scale(0.1)
    for point in [to_body.apply(position), to_body.turn(movement)] {
      for value in [point.x, point.y, point.z] { values.push(try value.round().to_int()) }
    }
  }

  Pose.of(values)
}

pub fn plain_feet(frames: [Frame], at: Size, rate: FrameRate, planted: Planted) -> Feet {
  is_planted = [left_foot, right_foot].map(foot => {
    frames[at][foot].y <= F64(planted.max_height)
      and velocity(frames, at, foot, rate).length() <= F64(planted.max_speed)
  })

  match (is_planted[0], is_planted[1]) {
    (true, true) => :both
    (true, false) => :left
    (false, true) => :right
    (false, false) => :neither
  }
}

fn velocity(frames: [Frame], at: Size, joint: Size, rate: FrameRate) -> Point {
  reach = max(rate / 20, 1)
  first = max(at - reach, 0)
  last = min(at + reach, frames.size - 1)
  travel = frames[last][joint] - frames[first][joint]
  if first == last { travel } else { travel.scale(F64(rate) / F64(last - first)) }
}
