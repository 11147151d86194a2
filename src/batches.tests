import ./figures { clip_of, repetition, rig, still }

test "sections that follow on share their poses, and other feet get another batch" {
  clip = clip_of("a", still(60) + still(5, left_foot: 200), [repetition("squat", 6, 10)])
  [lifted, standing] = batches_of(clip, 0, rig(), 3) else panic("there are two batches")
  expect lifted.feet == :right and lifted.members == [Member { first: 59, count: 4, offset: 0 }]
  expect standing.size == 55
  expect standing.members == [
    Member { first: 0, count: 4, offset: 0 },
    Member { first: 10, count: 32, offset: 6, strip: 1 },
    Member { first: 42, count: 15, offset: 38, strip: 1 },
  ]
  expect [0, 5, 8, 11, 43, 99].map(frame => standing.poses_before(frame, 3)) == [0, 5, 6, 7, 39, 55]
}

test "a batch ends when it's full" {
  expect batches_of(clip_of("a", still(1100)), 0, rig(), 3).map(batch => batch.size) == [1026, 76]

  parts = List.filled_by(40, i => repetition("squat", 2 * i, 2 * i + 1))
  expect batches_of(clip_of("a", still(80), parts), 0, rig(), 1).map(batch => batch.size) == [32, 8]
}
