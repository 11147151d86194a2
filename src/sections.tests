import ./figures { clip_of, repetition, still }

test "a section ends at a part, at a change of feet, and when it's full" {
  clip = clip_of("a", still(60) + still(5, left_foot: 200), [repetition("squat", 6, 10)])
  expect sections_of(clip.clip, 3) == [
    Section { first: 0, count: 4, feet: :both },
    Section { first: 10, count: 32, feet: :both },
    Section { first: 42, count: 15, feet: :both },
    Section { first: 59, count: 4, feet: :right },
  ]
}

test "with blends of one frame, neighbors with other feet are still apart" {
  expect sections_of(clip_of("a", still(2) + still(2, left_foot: 200)).clip, 1)
    == [Section { first: 0, count: 1, feet: :both }, Section { first: 1, count: 3, feet: :right }]
}
