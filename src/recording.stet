// A clip's joint positions, in whole millimetres.
import vectors { vec3 }
import ./bounds { widen }
import ./placement { Point }

// The position of each joint, in the order of the skeleton's names.
pub type Frame = List<Point>

// Each frame has every joint's x, then every y and then every z, which suits vector code.
pub data Recording { joints: Size, coordinates: List<i32> } where joints > 0

// The number of frames.
pub fn Recording.length(self) -> Size { @coordinates.size / (3 * @joints) }

// Every joint's coordinate along one axis, from 0 for x to 2 for z.
pub inline fn Recording.along(self, axis: Size, at: Size) -> [i32] {
  @coordinates[(3 * at + axis) * @joints..][..@joints]
}

pub inline fn Recording.point(self, at: Size, joint: Size) -> Point {
  vec3(F64(@along(0, at)[joint]), F64(@along(1, at)[joint]), F64(@along(2, at)[joint]))
}

pub fn Recording.frame(self, at: Size) -> Frame {
  List.filled_by(@joints, joint => @point(at, joint))
}

// The lowest and highest coordinates along each axis, and the most that any changes in a frame.
pub data Extent { low: [i32; 3], high: [i32; 3], step: u32 }

pub simd fn Recording.extent(self) -> Extent {
  require @length() > 0

  size = 3 * @joints
  var low = copy @coordinates[..size], high = copy low
  for at in 1..@length() {
    widen(edit low, edit high, @coordinates[at * size..][..size])
  }

  later = @coordinates[size..]
  earlier = @coordinates[..later.size]
  var step: u32 = 0
  for i in 0..later.size {
    step = max(step, u32.wrap(max(earlier[i], later[i])) -% u32.wrap(min(earlier[i], later[i])))
  }

  var extent = Extent { low: [0; 3], high: [0; 3], step }
  for axis in 0..3 {
    extent.low[axis] = low.chunk(axis, @joints).min() else panic("it has joints")
    extent.high[axis] = high.chunk(axis, @joints).max() else panic("it has joints")
  }

  extent
}
