import vectors { vec3 }
import ./figures { frames_of }

test "columns are found by name" {
  text = "time,\"a.z\",a.y,a.x\r\n0.00,3,2,1\r\n0.03, -6,5,4\r\n"
  expect frames_of(parse(text, ["a"])) == [[vec3(1.0, 2.0, 3.0)], [vec3(4.0, 5.0, -6.0)]]
  expect parse(text, ["a", "b"]) fails FileError.no_column("b.x")
}

test "a position is a whole number" {
  cell = each("1.7", "", "NaN", "2147483648")
  expect parse("a.x,a.y,a.z\n1,2,3\n1,{cell},3\n", ["a"]) fails FileError.bad_number(
    line: 3,
    column: "a.y",
  )
}

test "what's written reads back" (points: List<(i32, i32, i32)>) {
  frames: List<Frame> = points.map(((x, y, z)) => [vec3(F64(x), F64(y), F64(z))])
  text = header(["a, b"]) + frames.map(frame => row(frame)).join("")
  expect frames_of(parse(text, ["a, b"])) == frames
}
