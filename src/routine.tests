fn parsed(line: Str) -> List<Item> { parse(line.words().map(word => "{word}")) }

fn problem_in(line: Str) -> Problem? {
  _ = parsed(line) catch e { return e.problem }
  none
}

expect parsed("squat:3") == [Item { exercise: "squat", count: 3 }]
expect parsed("box:3x10") == [Item { exercise: "box", sets: 3, count: 10 }]
expect parsed("knee:left:65535") == [Item { exercise: "knee:left", count: 65_535 }]
expect problem_in(each("a:255x257", "a:65535x1", "a:1x65535")) is none
expect problem_in(each("squat", "squat:", "squat:0", "squat:-1", "squat:65536")) == :bad_count
expect problem_in(each("a:0x3", "a:3x0", "a:x3", "a:3x", "a:2x2x2", "a:2X2")) == :bad_count
expect problem_in(each("a:256x256", "a:65535x65535", "a:2x99999999999999999999")) == :bad_count

test "an exercise may come back later in a routine, and its sets then count from 1 again" {
  expect repetitions(parsed("a:2x2 b:1 a:1")).map(it => "{it.exercise} {it.set}.{it.number}")
    == ["a 1.1", "a 1.2", "a 2.1", "a 2.2", "b 1.1", "a 1.1"]
}
