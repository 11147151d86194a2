import random
import vectors { vec3 }
import ./body { Feet, FrameRate, Planted }
import ./clip { Capture, Clip }
import ./figures { clip_of, clips_of, figure, frames_of, in_millimetres, repetition, rig, still }
import ./gyms { Crossing, crossings_of, listed, random_clips, shuffling_clips }
import ./motion_graph { Spot }
import ./plain_body { plain_feet, plain_pose, plain_stance }
import ./pose { Pose }
import ./recording { Frame }

data PlainStart { spot: Spot, section: Int, feet: Feet }

// Each frame where a blend may start, with a number for its section.
fn plain_starts(clips: [Clip], blend_frames: Int) -> List<PlainStart> {
  var starts = List<PlainStart>(), section = 0
  for index, clip in clips {
    var run = 0
    for start in 0..clip.length() - blend_frames + 1 {
      end = start + blend_frames
      feet = clip.feet[start]
      if clip.parts.any(part => part.start < end and start < part.end)
          or clip.feet[start..end].any(other => other != feet) {
        run = 0
        continue
      }

      if run > 0 and clip.feet[start - 1] != feet { run = 0 }
      if run % 32 == 0 { section += 1 }
      run += 1
      starts.push(PlainStart { spot: Spot { clip: u32(index), frame: u32(start) }, section, feet })
    }
  }

  starts
}

// A plain pose has six values for each joint, which begin with its x, y and z.
fn plain_slide(a: Pose, b: Pose, feet: Feet) -> F64 {
  var squares = 0
  for (joint, side) in [(3, Feet.left), (4, Feet.right)] {
    if feet != side and feet != :both { continue }
    for at in [6 * joint, 6 * joint + 2] { squares += (Int(a.values[at]) - b.values[at]).pow(2) }
  }

  F64(squares).sqrt()
}

// Plays a blend between a few frames of each of its clips, and looks at its feet.
fn plain_keeps_feet(
  clips: [List<Frame>],
  from: PlainStart,
  to: PlainStart,
  frames: Int,
  rate: FrameRate,
) -> Bool {
  (played, leaving) =
    (clips[from.spot.clip][..from.spot.frame], clips[from.spot.clip][from.spot.frame..])
  entering = clips[to.spot.clip][to.spot.frame..].first_items(frames + rate / 10)
  placement = plain_stance(leaving[0]).after(plain_stance(entering[0]).inverse())
  var shown = copy played.last_items(rate / 10)
  start = shown.size
  for i, frame in entering {
    placed = frame.map(point => placement.apply(point))
    weight = F64(i + 1) / F64(frames + 1)
    shown.push(
      in_millimetres(
        if i < frames {
          List.filled_by(placed.size, joint => leaving[i][joint].mix(placed[joint], weight))
        } else {
          placed
        }
      )
    )
  }

  List
    .filled_by(frames, i => plain_feet(shown, start + i, rate, Planted {}))
    .all(it => it == from.feet)
}

// Tries every pair of starts, with the plain distance.
fn plain_find(clips: [Capture], smoothness: Smoothness, rate: FrameRate) -> List<Crossing> {
  blend_frames = smoothness.blend_frames
  starts = plain_starts(clips_of(clips), blend_frames)
  recorded = clips.map(clip => frames_of(clip.frames))
  poses = recorded.map(frames => {
    List.filled_by(frames.size, at => plain_pose(frames, at, rate) else panic("it's of human size"))
  })

  var best = Map<(Int, Int), Crossing>()
  for i, second in starts {
    // In each section, the start that's nearest to this one.
    var nearest = Map<Int, (PlainStart, Int)>()
    for first in starts[..i] {
      (a, b) = (first.spot, second.spot)
      if first.feet != second.feet { continue }
      if a.clip == b.clip and b.frame - a.frame < blend_frames { continue }
      var distance = 0
      for k in 0..blend_frames {
        distance =
          max(distance, pose.distance(poses[a.clip][k + a.frame], poses[b.clip][k + b.frame]))
      }

      if distance > smoothness.max_distance { continue }
      slides = List.filled_by(
        blend_frames,
        k => plain_slide(poses[a.clip][k + a.frame], poses[b.clip][k + b.frame], first.feet),
      )
      if slides.any(slide => slide > F64(smoothness.max_slide)) { continue }
      edit kept = nearest.get_or_insert(first.section, (first, distance))
      if distance < kept.1 { kept = (first, distance) }
    }

    for section, (first, distance) in nearest {
      if best.get((section, second.section)) is some(kept) and kept.distance <= distance {
        continue
      }

      if plain_keeps_feet(recorded, first, second, blend_frames, rate)
          and plain_keeps_feet(recorded, second, first, blend_frames, rate) {
        best[(section, second.section)] = Crossing {
          a: first.spot,
          b: second.spot,
          distance: u32(distance),
        }
      }
    }
  }

  best.values()
}

fn expect_plain_crossings(clips: [Capture], smoothness: Smoothness, rate: FrameRate = 30) {
  expect listed(crossings_of(clips, smoothness, rate)).sorted_by(it => (it.a, it.b))
    == plain_find(clips, smoothness, rate).sorted_by(it => (it.a, it.b))
}

test "finds the crossings that trying every pair does" (seed: u32) {
  var rng = random.new(seed)
  clips = random_clips(edit rng, scenes: 5, length: 25)
  max_distance = [0, 200, 2000, 1 << 40][rng.below(4)]
  expect_plain_crossings(clips, Smoothness {
    blend_frames: 1 + rng.below(6),
    max_distance,
    max_slide: [5, 8, 45][rng.below(3)],
  })
}

test "finds the best of those that keep their feet, when nearer ones don't" (seed: u32) {
  var rng = random.new(seed)
  rate = [10, 30, 70, 120][rng.below(4)]
  expect_plain_crossings(
    shuffling_clips(edit rng, rate, length: 25),
    Smoothness {
      blend_frames: 1 + rng.below(12),
      max_distance: [20_000, 1 << 40][rng.below(2)],
      max_slide: [45, 1 << 20][rng.below(2)],
    },
    rate,
  )
}

test "finds them across several batches, and with long blends" {
  var rng = random.new(1)
  (frames, blend_frames) = each((300, 2), (170, 70))
  clips =
    List.filled_by(2, i => clip_of("clip{i}", List.filled_by(frames, _ => figure(rng.below(50)))))
  expect_plain_crossings(clips, Smoothness {
    blend_frames,
    max_distance: 1 << 40,
    max_slide: 1 << 40,
  })
}

// The matrix keeps a power of two of rows, and these lengths just fill it or just don't. The part
// puts the later sections out of step with the panels and the tiles.
test "finds them when a section's blends take up all of the matrix" {
  var rng = random.new(4)
  (blend_frames, range) = (each(16, 17, 25, 32), each(20, 600))
  clips = [
    clip_of("a", List.filled_by(2 * blend_frames + 70, _ => figure(rng.below(range))), [
      repetition("squat", blend_frames + 2, blend_frames + 3),
    ]),
    clip_of("b", List.filled_by(blend_frames + 3, _ => figure(rng.below(range)))),
  ]
  expect_plain_crossings(clips, Smoothness { blend_frames, max_distance: 1 << 40, max_slide: 45 })
}

// Trying every pair within the long clip would be slow, so this only compares it with the short
// one.
test "finds them across the whole width of a full batch" {
  var rng = random.new(5)
  heights = List.filled_by(1025, _ => rng.below(20))
  clips = [clip_of("a", still(2)), clip_of("b", heights.map(hand => figure(hand)))]
  poses = clips.map(capture => capture.poses(rig(), 0, capture.clip.length()))
  distances = List.filled_by(
    1024,
    at => max(
      pose.distance(poses[0][0], poses[1][at]),
      pose.distance(poses[0][1], poses[1][at + 1]),
    ),
  )
  expected = List.filled_by(32, section => {
    best = distances.chunk(section, 32).find_min_by(it => it) else panic("it isn't empty")
    (32 * section + best, distances[32 * section + best])
  })

  found =
    listed(crossings_of(clips, Smoothness { blend_frames: 2, max_distance: 60_000, max_slide: 45 }))
  expect found.filter(it => it.a.clip == 0).map(it => (Int(it.b.frame), Int(it.distance)))
    == expected
}

test "finds them between two batches of one clip" {
  var rng = random.new(2)
  parts = List.filled_by(40, i => repetition("squat", 5 * i, 5 * i + 1))
  clips = [clip_of("a", List.filled_by(200, _ => figure(rng.below(50))), parts)]
  expect_plain_crossings(clips, Smoothness { blend_frames: 2, max_distance: 2000, max_slide: 45 })
}

test "finds them across several waves" {
  var rng = random.new(3)
  clips = List.filled_by(
    wave_size + 3,
    i => clip_of("clip{i}", List.filled_by(3, _ => figure(rng.below(50)))),
  )
  expect_plain_crossings(clips, Smoothness { blend_frames: 2, max_distance: 2000, max_slide: 45 })
}

// Each clip is still, wanders or is restless, so that poses are kept in both forms, and are near
// enough to each other to be compared as offsets or not.
test "finds them between poses that are close together and poses that are spread" (seed: u32) {
  var rng = random.new(seed)
  clips = List.filled_by(4, i => {
    (height, range) = (rng.below(250), [1, 20, 600][rng.below(3)])
    frames =
      List.filled_by(3 + rng.below(40), _ => figure(height + rng.below(range), step: rng.below(9)))
    clip_of("clip{i}", frames)
  })

  max_distance = [3000, 65_534, 65_535, 400_000][rng.below(4)]
  expect_plain_crossings(clips, Smoothness {
    blend_frames: 1 + rng.below(20),
    max_distance,
    max_slide: 6 + rng.below(3),
  })
}

fn find_in(clips: [Capture], max_distance: Size) -> List<Crossing> {
  listed(crossings_of(clips, Smoothness { blend_frames: 4, max_distance, max_slide: 25 }))
}

test "a crossing may be as far apart as the limit, and no farther" {
  clips = [clip_of("a", still(4)), clip_of("b", still(4, hand: 10))]
  expect find_in(clips, 100)
    == [Crossing { a: Spot { clip: 0, frame: 0 }, b: Spot { clip: 1, frame: 0 }, distance: 100 }]
  expect find_in(clips, 99) == []
}

test "a limit on either side of what 16 bits hold is kept exactly" {
  var far = figure(hand: 255)
  far[0] = far[0] + vec3(22.0, 5.0, 1.0)
  clips = [clip_of("a", still(4)), clip_of("b", List.filled(4, far))]
  expect find_in(clips, 65_534) == []
  expect find_in(clips, each(65_535, 65_536)).map(it => it.distance) == [65_535]
  expect find_in([clips[0], clip_of("b", still(4, hand: 256))], 65_536).map(it => it.distance)
    == [65_536]
}

test "poses that are alike don't cross if one is protected, or has a foot just off the floor" {
  standing = clip_of("a", still(4, left_foot: 50))
  expect find_in([standing, clip_of("b", still(4, left_foot: 51))], 100) == []
  expect find_in([standing, clip_of("b", still(4, left_foot: 50), [repetition("hold", 3, 4)])], 100)
    == []
}

test "a planted foot isn't dragged, however much the poses may differ, but a lifted one may move" {
  standing = clip_of("a", still(4))
  expect find_in([standing, clip_of("b", List.filled(4, figure(step: 25)))], 1 << 40).size == 1
  expect find_in([standing, clip_of("b", List.filled(4, figure(step: 26)))], 1 << 40) == []

  lifted = clip_of("a", still(4, left_foot: 200))
  expect find_in([lifted, clip_of("b", List.filled(4, figure(0, 200, step: 90)))], 1 << 40).size
    == 1
}

expect find_in([], 100) == []
