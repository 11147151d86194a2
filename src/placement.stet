// Positions are in millimetres. The floor is y = 0, and y points up.
import vectors { Vec3, vec3 }

pub type Point = Vec3<F64>

// A turn about the vertical axis, and then a shift along the floor.
pub data Placement { cos: F64 = 1.0, sin: F64 = 0.0, x: F64 = 0.0, z: F64 = 0.0 }

// The placement that takes the origin to the floor below `origin`, and turns the x axis toward
// `direction`. It doesn't turn if the direction is vertical.
pub fn Placement.at(origin: Point, direction: Point) -> Placement {
  length = direction.xz().length()
  if length == 0.0 { return Placement { x: origin.x, z: origin.z } }
  Placement { cos: direction.x / length, sin: -direction.z / length, x: origin.x, z: origin.z }
}

pub fn Placement.turn(self, point: Point) -> Point {
  vec3(point.x * @cos + point.z * @sin, point.y, point.z * @cos - point.x * @sin)
}

pub fn Placement.apply(self, point: Point) -> Point { @turn(point) + vec3(@x, 0.0, @z) }

pub fn Placement.inverse(self) -> Placement {
  back = Placement { cos: @cos, sin: -@sin }
  shift = back.turn(vec3(-@x, 0.0, -@z))
  Placement { ..back, x: shift.x, z: shift.z }
}

// The placement that applies `first`, and then this one.
pub fn Placement.after(self, first: Placement) -> Placement {
  shift = @apply(vec3(first.x, 0.0, first.z))
  Placement {
    cos: @cos * first.cos - @sin * first.sin,
    sin: @sin * first.cos + @cos * first.sin,
    x: shift.x,
    z: shift.z,
  }
}

test "two placements combine" {
  first = Placement { cos: 0.6, sin: 0.8, x: 100.0, z: -50.0 }
  second = Placement { cos: -0.28, sin: 0.96, x: 7.0, z: 900.0 }
  point = vec3(10.0, 20.0, 30.0)
  expect (second.after(first).apply(point) - second.apply(first.apply(point))).length() < 1e-9
}

test "a placement turns and then shifts, and its inverse undoes that" {
  placement = Placement.at(vec3(100.0, 900.0, 200.0), vec3(0.0, 5.0, -7.0))
  expect placement.apply(vec3(10.0, 20.0, 30.0)) == vec3(130.0, 20.0, 190.0)
  expect placement.inverse().apply(vec3(130.0, 20.0, 190.0)) == vec3(10.0, 20.0, 30.0)
}

expect Placement.at(vec3(1.0, 2.0, 3.0), vec3(0.0, 5.0, 0.0)) == Placement { x: 1.0, z: 3.0 }
