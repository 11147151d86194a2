// Tries out a blend on the feet alone. It isn't enough that its two sides have the same feet
// planted: going from one to the other can hurry a planted foot, or stop one that skims the floor.
import vectors { vec3 }
import ./body { Feet, FrameRate, Planted, Rig }
import ./clip { BlendFrames }
import ./placement { Placement, Point }
import ./recording { Recording }
import ./stances { Stances }

// How many frames the vector code works on at once.
const lanes = 8

// Where the feet go in some of a clip's frames, and in those that their speeds are measured over.
pub type Footwork {
  start: Size,
  clip_length: Size,
  stances: Stances,
  // The left foot's x, y and z and then the right's, from `Rig.reach` frames before `start`. Each
  // has room for a whole vector at its end.
  tracks: List<i32>,
  track_size: Size,
  balls: [Ball; 2],
}

// A foot stays within `radius` of `center` in all of those frames.
data Ball { center: Point, radius: F64 }

fn Ball.around(points: [Point]) -> Ball {
  var sum = vec3(0.0, 0.0, 0.0), radius = 0.0
  for point in points { sum += point }
  center = sum.scale(1.0 / F64(points.size))
  for point in points { radius = max(radius, (point - center).length()) }
  Ball { center, radius }
}

// For blends of the frames from `start` up to `end`.
pub fn Footwork.of(frames: Recording, rig: Rig, start: Size, end: Size) -> Footwork {
  var stances = Stances.new()
  for at in start..end { stances.add(at, rig.skeleton.stance(frames, at)) }

  (reach, clip_length) = (rig.reach(), frames.length())
  (first, after) = (max(start - reach, 0), min(end + reach, clip_length))
  track_size = end - start + 2 * reach + lanes
  var tracks = List.filled(6 * track_size, i32(0))
  for side, foot in rig.skeleton.feet() {
    for axis in 0..3 {
      edit track = tracks.chunk(3 * side + axis, track_size)
      for at in first..after { track[at - start + reach] = frames.along(axis, at)[foot] }
    }
  }

  [left, right] = rig.skeleton.feet()
  balls = [
    Ball.around(List.filled_by(after - first, i => frames.point(first + i, left))),
    Ball.around(List.filled_by(after - first, i => frames.point(first + i, right))),
  ]

  Footwork { start, clip_length, stances, tracks, track_size, balls }
}

inline fn Footwork.stance(self, frame: Size) -> Placement {
  (@stances.at(frame) else panic("the footwork has the blend's frames")).placement()
}

// One foot's x, y and z, from `at` on in its tracks.
inline fn Footwork.points(self, side: Size, at: Size) -> [[F64; lanes]; 3] {
  var found = [[0.0; lanes]; 3]
  for axis in 0..3 {
    track = @tracks[(3 * side + axis) * @track_size + at..][..lanes]
    for k in 0..lanes { found[axis][k] = F64(track[k]) }
  }

  found
}

// One side of a blend, which begins at `frame` of its clip.
pub data Side { footwork: read Footwork, frame: Size }

// A blend is tried with `reach` frames of its first clip before it, and of its second after it.
pub type Trial {
  planted: Planted,
  frame_rate: FrameRate,
  reach: Size,
  frames: BlendFrames,
  weights: List<F64>,  // How much each of those frames takes of the second clip.
  // One foot's x, y and z in those frames, as they'd be rendered.
  path: [List<F64>; 3],
}

pub fn Trial.new(rig: Rig, frames: BlendFrames) -> Trial {
  reach = rig.reach()
  size = frames + 2 * reach + lanes
  Trial {
    planted: rig.planted,
    frame_rate: rig.frame_rate,
    reach,
    frames,
    weights: List.filled_by(
      size,
      at => F64((at - reach + 1).clamp(0, frames + 1)) / F64(frames + 1),
    ),
    path: [List.filled(size, 0.0), List.filled(size, 0.0), List.filled(size, 0.0)],
  }
}

inline fn planted_sides(feet: Feet) -> [Bool; 2] { [feet is :left | :both, feet is :right | :both] }

// Whether just these feet are planted in every frame of the blend, whichever side it starts from.
pub simd fn Trial.keeps_feet(edit self, feet: Feet, a: Side, b: Side) -> Bool {
  (a_stance, b_stance) = (a.footwork.stance(a.frame), b.footwork.stance(b.frame))
  @keeps_feet_from(feet, a, b, a_stance.after(b_stance.inverse()))
    and @keeps_feet_from(feet, b, a, b_stance.after(a_stance.inverse()))
}

// The same, if both sides are left where they were recorded.
pub simd fn Trial.keeps_feet_in_place(edit self, feet: Feet, a: Side, b: Side) -> Bool {
  @keeps_feet_from(feet, a, b, Placement {}) and @keeps_feet_from(feet, b, a, Placement {})
}

// `placement` says where `to` goes.
inline fn Trial.keeps_feet_from(
  edit self,
  feet: Feet,
  from: Side,
  to: Side,
  placement: Placement,
) -> Bool {
  // These are the first and last of the path's frames that the clips have.
  first = max(@reach - from.frame, 0)
  last = @reach + min(@frames + @reach, to.footwork.clip_length - to.frame) - 1
  for side, is_planted in planted_sides(feet) {
    @trace_foot(side, from, to, placement)
    for edit track in @path {
      for at in 0..first { track[at] = track[first] }
      for at in last + 1..@frames + 2 * @reach { track[at] = track[last] }
    }

    if @count_planted(first, last) != (if is_planted { @frames } else { 0 }) { return false }
  }

  true
}

inline fn Trial.trace_foot(edit self, side: Size, from: Side, to: Side, placement: Placement) {
  for at in 0..@frames + 2 * @reach by lanes {
    leaving = from.footwork.points(side, from.frame - from.footwork.start + at)
    entering = to.footwork.points(side, to.frame - to.footwork.start + at)
    weights = @weights[at..][..lanes]
    var mixed = [[0.0; lanes]; 3]
    for k in 0..lanes {
      point = lane(leaving, k).mix(placement.apply(lane(entering, k)), weights[k])
      (mixed[0][k], mixed[1][k], mixed[2][k]) = (point.x.round(), point.y.round(), point.z.round())
    }

    for axis in 0..3 { @path[axis][at..][..lanes].copy_from(mixed[axis]) }
  }
}

// In how many of the blend's frames the path's foot is planted.
inline fn Trial.count_planted(self, first: Size, last: Size) -> Int {
  var count = 0
  for at in 0..@frames by lanes {
    (before, now, after) = (@points(at), @points(at + @reach), @points(at + 2 * @reach))
    for k in 0..lanes {
      span = min(at + k + 2 * @reach, last) - max(at + k, first)
      per_second = F64(@frame_rate) / F64(max(span, 1))
      is_planted = @planted.includes(now[1][k], lane(after, k) - lane(before, k), per_second)
      count += Int(is_planted & (at + k < @frames))
    }
  }

  count
}

inline fn Trial.points(self, at: Size) -> [[F64; lanes]; 3] {
  var found = [[0.0; lanes]; 3]
  for axis in 0..3 { found[axis].copy_from(@path[axis][at..][..lanes]) }
  found
}

inline fn lane(points: [[F64; lanes]; 3], k: Size) -> Point {
  vec3(points[0][k], points[1][k], points[2][k])
}

// The same answer as `keeps_feet`, for sides that both have these feet planted. It's much quicker
// for feet that hardly move, as they don't between most repetitions.
pub fn Trial.quickly_keeps_feet(edit self, feet: Feet, a: Side, b: Side) -> Bool {
  @surely_keeps_feet(feet, a, b) or @keeps_feet(feet, a, b)
}

// Rounding moves a point by less than this, in mm.
const rounding = 0.9

// A mixed foot stays as near to a point that glides from one ball's center to the other's as the
// recorded feet do to theirs. That limits its speed, and its height is between theirs.
fn Trial.surely_keeps_feet(self, feet: Feet, a: Side, b: Side) -> Bool {
  if @is_near_an_end(a) or @is_near_an_end(b) { return false }
  placement = a.footwork.stance(a.frame).after(b.footwork.stance(b.frame).inverse())
  share = min(F64(2 * @reach) / F64(@frames + 1), 1.0)
  most_travel = F64(@planted.max_speed) * F64(2 * @reach) / F64(@frame_rate)
  for side, is_planted in planted_sides(feet) {
    (from, to) = (a.footwork.balls[side], b.footwork.balls[side])
    radius = max(from.radius, to.radius) + rounding
    is_sure = if is_planted {
      2.0 * radius + share * (from.center - placement.apply(to.center)).length() <= most_travel
    } else {
      min(from.center.y, to.center.y) - radius > F64(@planted.max_height)
    }

    if not is_sure { return false }
  }

  true
}

// Speeds are measured over fewer frames there.
inline fn Trial.is_near_an_end(self, side: Side) -> Bool {
  side.frame < @reach or side.frame + @frames + @reach > side.footwork.clip_length
}
