fn parsed(line: Str) -> List<Item> { parse(line.words().map(word => "{word}")) }

fn problem_in(line: Str) -> Problem? {
  _ = parsed(line) catch e { return e.problem }
  none
}

expect parsed("squat:3") == [Item { exercise: "squat", count: 3 }]
expect parsed("box:3x10") == [Item { exercise: "box", sets: 3, count: 10 }]
expect parsed("knee:left:65535") == [Item { exercise: "knee:left", count: 65_535 }]
expect problem_in(each("a:255x257", "a:65535x1", "a:1x65535")) is none
expect problem_in(each("squat", "squat:", "squat:0", "squat:-1", "squat:65536")) == :bad_count
expect problem_in(each("a:0x3", "a:3x0", "a:x3", "a:3x", "a:2x2x2", "a:2X2")) == :bad_count
expect problem_in(each("a:256x256", "a:65535x65535", "a:2x99999999999999999999")) == :bad_count

test "an exercise may come back later in a routine, and its sets then count from 1 again" {
  expect repetitions(parsed("a:2x2 b:1 a:1")).map(it => "{it.exercise} {it.set}.{it.number}")
    == ["a 1.1", "a 1.2", "a 2.1", "a 2.2", "b 1.1", "a 1.1"]
}

test "a rest and a pause may come in either order, and an exercise may have any name" {
  expect parsed(each("a:3x10,rest=600,pause=1.5", "a:3x10,pause=01.5,rest=600.0"))
    == [Item { exercise: "a", sets: 3, count: 10, pause: 15, rest: 6000 }]
  expect parsed("rest=5,b:2") == [Item { exercise: "rest=5,b", count: 2 }]
}

test "a time is 0 to 600 seconds, with at most one decimal place" {
  time =
    each("", "600.1", "601", "65536", "1.25", "1.50", "1.", ".5", "-1", "+1", "1e2", "1.x", "5s")
  expect problem_in(each("a:1,rest={time}", "a:1,pause={time}", "a:1 rest={time} a:1")) == :bad_time
}

expect problem_in(each("a:1,", "a:1,rest", "a:1,wait=1", "a:1,,rest=1")) == :bad_option
expect problem_in(each("a:1,rest=0,rest=0", "a:1,pause=1,rest=1,pause=2")) == :repeated_option
expect problem_in(each("rest=1", "rest=1 a:1")) == :rest_first
expect problem_in("a:1 rest=0") == :rest_last
expect problem_in("a:1 rest=0 rest=1 a:1") == :rest_twice
expect problem_in("a:1 pause=1 a:1") == :bad_count

fn delays_in(line: Str) -> List<Int> { repetitions(parsed(line)).map(it => Int(it.delay)) }

test "pauses come within a set, and a rest follows each set unless an item replaces it" {
  expect delays_in("a:2x3,rest=3,pause=0.1 b:2,rest=9") == [0, 1, 1, 30, 1, 1, 30, 0]
  expect delays_in("a:2x1,rest=3,pause=0.1 rest=6 b:1 c:1") == [0, 30, 60, 0]
  expect delays_in("a:1,rest=3 rest=0 b:2,pause=2") == [0, 0, 20]
}

test "the lead-in is kept apart from the delays, so the first repetition follows no rest" {
  session = Session.of(parsed("a:2x2,rest=3 a:1"), lead_in: 7)
  expect session.lead_in == 7 and session.repetitions.map(it => Int(it.delay)) == [0, 0, 30, 0, 30]
  expect session.repetitions.map(it => it.follows_rest()) == [false, false, true, false, true]
}

test "a delay is rounded up to whole frames" {
  expect repetitions(parsed("a:2x2,pause=1.1,rest=0.5")).map(it => Int(frames_for(it.delay, 12)))
    == [0, 14, 6, 14]
}
