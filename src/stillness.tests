import random
import ./clip { Part }
import ./figures { clip_of, figure, frames_of, repetition, rig, still }
import ./gyms { random_clips, shuffling_clips }
import ./plain_body { plain_feet, plain_pose }
import ./recording { Frame }

fn stretches_in(
  frames: [Frame],
  parts: [Part] = [],
  rate: FrameRate = 10,
  max_distance: Size = 400,
) -> List<(Int, Int)> {
  still_stretches(clip_of("a", frames, parts, rate), 0, rig(rate), max_distance)
    .map(it => (it.start, it.end))
}

test "a stretch stops at a repetition, a protected part, and a change of feet" {
  parts = [repetition("a", 5, 7), Part { start: 13, end: 14 }]
  expect stretches_in(still(20), parts) == [(0, 5), (7, 13), (14, 20)]
  expect stretches_in(still(6, left_foot: 50) + still(5, left_foot: 51)) == [(0, 6), (6, 11)]
}

test "a stretch lasts at least half a second, and two frames" {
  (rate, least) = each((1, 2), (2, 2), (4, 2), (5, 3), (10, 5), (25, 13))
  expect stretches_in(still(least), rate: rate) == [(0, least)]
  expect stretches_in(still(least - 1), rate: rate) == []
}

test "the squared movement may be a quarter of the limit on distance, and no more" {
  rising = List.filled_by(6, i => figure(hand: 10 * i))
  expect stretches_in(rising, max_distance: 400) == [(0, 6)]
  expect stretches_in(rising, max_distance: 399) == []
}

test "a foot that's too fast to be planted has to be too high as well" {
  (height, stretches) = each((50, 0), (51, 1))
  swinging = List.filled_by(6, i => figure(left_foot: height, step: 31 * i))
  expect stretches_in(swinging, max_distance: 1 << 20).size == stretches
}

// It tries every range of frames.
fn plain_stretches(capture: Capture, rate: FrameRate, max_distance: Size) -> List<(Int, Int)> {
  frames = frames_of(capture.frames)

  // The planted feet, in just the frames that are still.
  resting = List.filled_by(frames.size, at => {
    feet = plain_feet(frames, at, rate, rig().planted)
    values = (plain_pose(frames, at, rate) else panic("the figure is of human size")).values
    movement = values.chunks(6).list().sum(joint => joint[3..].sum(value => Int(value) * value))
    is_resting = not capture.clip.parts.any(part => part.start <= at < part.end)
      and (frames[at][3].y > 50.0 or feet is :left | :both)
      and (frames[at][4].y > 50.0 or feet is :right | :both)
      and F64(movement) <= F64(max_distance) / 4.0
    if is_resting { some(feet) } else { none }
  })

  var found = List<(Int, Int)>()
  for start, feet in resting {
    for end in start + 2..=frames.size {
      is_whole =
        (start == 0 or resting[start - 1] != feet) and (end == frames.size or resting[end] != feet)
      is_run = feet is not none and resting[start..end].all(it => it == feet)
      if is_run and is_whole and F64(end - start) / F64(rate) >= 0.5 { found.push((start, end)) }
    }
  }

  found
}

test "finds just the stretches that trying every range does" (seed: u32) {
  var rng = random.new(seed)
  rate = [3, 7, 10, 40][rng.below(4)]
  max_distance = [40, 400, 4000, 1 << 20][rng.below(4)]
  for made in random_clips(edit rng, scenes: 6, length: 12) + shuffling_clips(edit rng, rate, 40) {
    (frames, parts) = (frames_of(made.frames), made.clip.parts)
    expect stretches_in(frames, parts, rate, max_distance)
      == plain_stretches(clip_of("a", frames, parts, rate), rate, max_distance)
  }
}
