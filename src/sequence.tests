import ./figures { clip_of, clips_of, exercise_clip, ranges_of, repetition, still }

fn gym() -> List<Clip> {
  clips_of([
    exercise_clip("squat"),
    exercise_clip("lunge"),
    clip_of("hop", still(16, left_foot: 200), [repetition("hop", 6, 10)]),
    clip_of("bow", still(16), [Part { start: 4, end: 12 }]),
    clip_of("wait", still(16)),
    clip_of("lift", still(8) + still(8, left_foot: 200)),
  ])
}

fn accepts(ranges: [(Int, Int, Int)], exercises: [Text]) -> Bool {
  Sequence.checked(gym(), ranges_of(ranges), 4, exercises) is not none
}

test "the repetitions have to be just those that are wanted, in order" {
  ranges = [(0, 6, 11), (1, 5, 10)]
  expect accepts(ranges, ["squat", "lunge"])
  expect not accepts(ranges, ["lunge", "squat"])
  expect not accepts(ranges, ["squat"])
  expect not accepts(ranges, ["squat", "lunge", "lunge"])
}

test "a protected part may be played whole, and isn't a repetition" {
  expect accepts([(0, 6, 11), (3, 4, 12), (1, 5, 10)], ["squat", "lunge"])
}

test "one blend may follow another at once" {
  expect accepts([(0, 6, 11), (4, 8, 8), (1, 5, 10)], ["squat", "lunge"])
}

test "a repetition can't be cut short" {
  expect not accepts([(0, 7, 10)], ["squat"])
  expect not accepts([(0, 6, 9)], ["squat"])
  expect not accepts([(0, 6, 9)], [])
}

test "a blend can't touch a part, change feet or leave its clip" {
  expect not accepts([(0, 0, 3), (1, 5, 10)], ["lunge"])
  expect not accepts([(0, 6, 11), (1, 13, 16)], ["squat"])
  expect not accepts([(0, 6, 11), (2, 5, 10)], ["squat", "hop"])
  expect not accepts([(0, 6, 13), (1, 5, 10)], ["squat", "lunge"])
  expect not accepts([(0, 6, 11), (1, 3, 10)], ["squat", "lunge"])
  expect not accepts([(0, 6, 17)], ["squat"])
  expect not accepts([(6, 0, 0)], [])
}

// Neither range has a repetition.
fn accepts_wait(
  before: (Int, Int, Int),
  stretch: (Int, Int, Int),
  after: (Int, Int, Int),
  frames: Size = 5,
) -> Bool {
  waits = Map.of_pairs([(1, Wait { stretch: ranges_of([stretch])[0], frames })])
  Sequence.checked(gym(), ranges_of([before, after]), 4, [], waits) is not none
}

test "a wait follows a frame of its stretch, and the coach goes on from there" {
  expect accepts_wait((4, 0, 3), (4, 2, 8), (4, 3, 3))
  expect accepts_wait((4, 0, 8), (4, 2, 8), (4, 8, 16))
  expect not accepts_wait((4, 0, 2), (4, 2, 8), (4, 2, 16))
  expect not accepts_wait((4, 0, 9), (4, 2, 8), (4, 9, 16))
  expect not accepts_wait((4, 3, 3), (4, 2, 8), (4, 3, 16))
  expect not accepts_wait((4, 0, 3), (4, 2, 8), (4, 4, 16))
  expect not accepts_wait((4, 0, 3), (4, 2, 8), (5, 3, 16))
  expect not accepts_wait((4, 0, 3), (5, 2, 8), (4, 3, 16))
}

test "a wait can't touch a part, change feet, freeze or leave its clip" {
  expect not accepts_wait((0, 0, 3), (0, 0, 7), (0, 3, 5))
  expect not accepts_wait((3, 12, 13), (3, 11, 16), (3, 13, 16))
  expect not accepts_wait((5, 0, 3), (5, 0, 12), (5, 3, 5))
  expect not accepts_wait((4, 0, 3), (4, 2, 3), (4, 3, 5))
  expect not accepts_wait((4, 0, 3), (4, 2, 17), (4, 3, 5))
  expect not accepts_wait((4, 0, 3), (4, 2, 8), (4, 3, 5), frames: 0)
}
