import ./figures { clip_of, clips_of, exercise_clip, repetition, still }

fn gym() -> List<Clip> {
  clips_of([
    exercise_clip("squat"),
    exercise_clip("lunge"),
    clip_of("hop", still(16, left_foot: 200), [repetition("hop", 6, 10)]),
    clip_of("bow", still(16), [Part { start: 4, end: 12 }]),
    clip_of("wait", still(16)),
  ])
}

fn accepts(ranges: [(Int, Int, Int)], exercises: [Text]) -> Bool {
  made = ranges.map(((clip, start, end)) => Range { clip, start, end })
  Sequence.checked(gym(), made, 4, exercises) is not none
}

test "the repetitions have to be just those that are wanted, in order" {
  ranges = [(0, 6, 11), (1, 5, 10)]
  expect accepts(ranges, ["squat", "lunge"])
  expect not accepts(ranges, ["lunge", "squat"])
  expect not accepts(ranges, ["squat"])
  expect not accepts(ranges, ["squat", "lunge", "lunge"])
}

test "a protected part may be played whole, and isn't a repetition" {
  expect accepts([(0, 6, 11), (3, 4, 12), (1, 5, 10)], ["squat", "lunge"])
}

test "one blend may follow another at once" {
  expect accepts([(0, 6, 11), (4, 8, 8), (1, 5, 10)], ["squat", "lunge"])
}

test "a repetition can't be cut short" {
  expect not accepts([(0, 7, 10)], ["squat"])
  expect not accepts([(0, 6, 9)], ["squat"])
  expect not accepts([(0, 6, 9)], [])
}

test "a blend can't touch a part, change feet or leave its clip" {
  expect not accepts([(0, 0, 3), (1, 5, 10)], ["lunge"])
  expect not accepts([(0, 6, 11), (1, 13, 16)], ["squat"])
  expect not accepts([(0, 6, 11), (2, 5, 10)], ["squat", "hop"])
  expect not accepts([(0, 6, 13), (1, 5, 10)], ["squat", "lunge"])
  expect not accepts([(0, 6, 11), (1, 3, 10)], ["squat", "lunge"])
  expect not accepts([(0, 6, 17)], ["squat"])
  expect not accepts([(5, 0, 0)], [])
}
