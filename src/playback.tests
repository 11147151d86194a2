import random
import vectors { vec3 }
import ./body { Feet }
import ./clip { BlendFrames, Capture }
import ./clip_file
import ./figures {
  clip_of, exercise_clip, figure, frames_of, in_millimetres, library_of, moved, placed, ranges_of,
  recordings_of,
}
import ./gyms { Crossing, crossings_of, listed, random_placement, shuffling_clips }
import ./plain_body { plain_feet }
import ./sequence { Wait, Waits }

// The lunge was recorded a quarter turn round, and a metre away.
fn captures() -> List<Capture> {
  lunge = exercise_clip("lunge", 18, 18)
  turned = frames_of(lunge.frames)
    .map(frame => frame.map(point => vec3(point.z + 1000.0, point.y, -point.x)))
  [exercise_clip("squat"), clip_of("lunge", turned, lunge.clip.parts)]
}

fn gym() -> Library { library_of(captures()) }

fn gym_recordings() -> Recordings { recordings_of(captures()) }

fn usual_limits(blend_frames: BlendFrames) -> Smoothness {
  Smoothness { blend_frames, max_distance: 2000, max_slide: 45 }
}

fn steps_of(ranges: [(Int, Int, Int)], exercises: [Text], waits: Waits = Map()) -> List<Step> {
  steps(
    gym(),
    gym_recordings(),
    usual_limits(2),
    Sequence.checked(gym().clips, ranges_of(ranges), 2, exercises, waits)
      else panic("it follows the rules"),
  )
}

test "a clip is placed where the one before left off" {
  expect steps_of([(0, 6, 11), (1, 4, 10)], ["squat", "lunge"]).map(step => step.json(gym())) == [
    `{"type":"play","range":{"clip":"squat","start":6,"end":11,"turn":0,"x":0,"z":0},"repetitions":["squat"]}`,
    `{"type":"blend","from":{"clip":"squat","start":11,"end":13,"turn":0,"x":0,"z":0},"to":{"clip":"lunge","start":2,"end":4,"turn":-90,"x":0,"z":-1000}}`,
    `{"type":"play","range":{"clip":"lunge","start":4,"end":10,"turn":-90,"x":0,"z":-1000},"repetitions":["lunge"]}`,
  ]
}

test "an empty range between two blends isn't a step" {
  found = steps_of([(0, 6, 11), (1, 2, 2), (0, 4, 10)], ["squat", "squat"])
  expect found is [:play(_), :blend(_, _), :blend(_, _), :play(last)]
    and last.placement == Placement {}
}

test "a blend moves evenly from one clip's pose to the other's, on the spot" {
  frames = steps_of([(0, 6, 11), (1, 4, 10)], ["squat", "lunge"])
    .flat_map(step => step.frames(gym_recordings()))
  hands = [900, 900, 900, 900, 0, 6, 12, 18, 18, 900, 900, 900, 900]
  expect frames.map(frame => clip_file.row(frame)) == hands.map(hand => clip_file.row(figure(hand)))
}

test "a wait is placed like the step before it, and a blend may follow it at once" {
  wait = Wait { stretch: Range { clip: 1, start: 10, end: 16 }, frames: 3 }
  ranges = [(0, 6, 11), (1, 4, 11), (1, 11, 11), (0, 4, 10)]
  found = steps_of(ranges, ["squat", "lunge", "squat"], Map.of_pairs([(2, wait)]))
  expect found is [:play(_), :blend(_, _), :play(_), :wait(_), :blend(_, _), :play(_)]
  expect found[3].json(gym())
    == `{"type":"wait","range":{"clip":"lunge","start":10,"end":16,"turn":-90,"x":0,"z":-1000},"after":10,"frames":3}`
  expect found[3].frames(gym_recordings()).map(frame => clip_file.row(frame))
    == List.filled(3, clip_file.row(figure(18)))
}

fn frames_shown(start: Size, end: Size, after: Size, frames: Size) -> List<Int> {
  stretch = placed(0, start, end)
  List.filled_by(frames, i => Int(Waiting { stretch, after, frames }.frame_at(i + 1)))
}

expect frames_shown(10, 16, 10, 13) == [11, 12, 13, 14, 15, 14, 14, 15, 14, 13, 12, 11, 10]
expect frames_shown(10, 16, 15, 4) == [14, 13, 14, 15]
expect frames_shown(10, 12, 11, 1) == [11]

test "a wait follows a walk that turns back at each end" (
  start: u8,
  spare: u8,
  at: u8,
  frames: u8,
) {
  end = Int(start) + 2 + spare % 12
  var walk: List<Int> = [start + at % (end - start)], direction = 1
  for i in 0..frames {
    if not (start <= walk[i] + direction < end) { direction = -direction }
    walk.push(walk[i] + direction)
  }

  expect frames_shown(start, end, walk[0], frames)
    == List.filled_by(frames, i => walk[min(i + 1, frames - i - 1)])
}

// The figure walks in a curve, so that its stance is different in every frame.
fn wandering(edit rng: random.Rng) -> Capture {
  start = random_placement(edit rng)
  clip_of("walk", List.filled_by(12, at => {
    angle = F64(at) / 20.0
    turned = start.after(Placement { cos: angle.cos(), sin: angle.sin() })
    in_millimetres(moved(figure(), Placement { ..turned, x: start.x + F64(40 * at) }))
  }))
}

test "each blend's two sides begin on the same spot, and face the same way" (seed: u32) {
  var rng = random.new(seed)
  clips = List.filled_by(3, _ => wandering(edit rng))
  (loaded, recordings) = (library_of(clips), recordings_of(clips))
  ranges = List.filled_by(6, _ => Range {
    clip: rng.below(3),
    start: 3 + rng.below(3),
    end: 5 + rng.below(4),
  })

  var placement = Placement {}
  for step in steps(
    loaded,
    recordings,
    usual_limits(3),
    Sequence.checked(loaded.clips, ranges, 3, []) else panic("it follows the rules"),
  ) {
    match step {
      :play(played) => expect played.placement == placement
      :wait(_) => panic("the sequence has no waits")
      :blend(from, to) => {
        expect from.placement == placement
        placement = to.placement
        (leaving, entering) = (from.frames(recordings)[0], to.frames(recordings)[0])

        // Rounding moves each joint by under a millimetre, which turns the hips a little.
        for joint, point in leaving { expect (point - entering[joint]).length() < 7.0 }
      }
    }
  }
}

// This looks only at what a viewer sees, and sets no other limit that could hide a fault.
test "every join, once it's played, has the feet planted that its sides have" (seed: u32) {
  var rng = random.new(seed)
  (rate, frames) = ([10, 30, 70, 120][rng.below(4)], 1 + rng.below(12))
  clips = shuffling_clips(edit rng, rate, length: 45)
  (loaded, recordings) = (library_of(clips, rate), recordings_of(clips))
  smoothness = Smoothness { blend_frames: frames, max_distance: 1 << 40, max_slide: 1 << 20 }
  for crossing in listed(crossings_of(clips, smoothness, rate)) {
    for (from, to) in [(crossing.a, crossing.b), (crossing.b, crossing.a)] {
      ranges = [
        Range { clip: from.clip, start: 0, end: from.frame },
        Range { clip: to.clip, start: to.frame + frames, end: loaded.clips[to.clip].length() },
      ]
      sequence = Sequence.checked(loaded.clips, ranges, frames, []) else panic("it's a safe blend")
      shown = steps(loaded, recordings, smoothness, sequence)
        .flat_map(step => step.frames(recordings))
        .map(frame => in_millimetres(frame))
      for at in Int(from.frame)..from.frame + frames {
        expect plain_feet(shown, at, rate, loaded.rig.planted) == loaded.clips[from.clip].feet[at]
      }
    }
  }
}

// This looks only at where the two sides are put. The figure may glide, or stay in place.
test "every join's sides are within the limits, wherever they're placed" (seed: u32) {
  var rng = random.new(seed)
  clips = shuffling_clips(edit rng, 30, length: 45)
  (loaded, recordings) = (library_of(clips), recordings_of(clips))
  smoothness = Smoothness {
    blend_frames: 2 + rng.below(12),
    max_distance: [600, 6000][rng.below(2)],
    max_slide: [15, 60][rng.below(2)],
  }

  frames = smoothness.blend_frames
  for Crossing { a, b, .. } in listed(crossings_of(clips, smoothness)) {
    ranges = [
      Range { clip: b.clip, start: b.frame, end: b.frame },
      Range { clip: a.clip, start: a.frame + frames, end: a.frame + frames },
    ]
    sequence = Sequence.checked(loaded.clips, ranges, frames, []) else panic("it's a safe blend")
    [:blend(from, to)] =
      steps(loaded, recordings, smoothness, sequence) else panic("it's one blend")

    // Sides that are lined up may part after their first frames, as two glides do.
    shown = if to.placement == from.placement and a.clip == b.clip { frames } else { 1 }
    (leaving, entering) = (from.frames(recordings), to.frames(recordings))
    feet = loaded.clips[a.clip].feet[a.frame]
    for k in 0..shown {
      gaps = List.filled_by(6, joint => leaving[k][joint] - entering[k][joint])
      drags = [(3, Feet.left), (4, Feet.right)]
        .filter(it => feet == it.1 or feet == :both)
        .map(it => gaps[it.0].xz())

      // Poses are rounded, by up to half a millimetre along each axis.
      expect gaps.sum(it => it.dot(it)).sqrt() <= F64(smoothness.max_distance).sqrt() + 4.3
      expect drags.sum(it => it.dot(it)).sqrt() <= F64(smoothness.max_slide) + 2.0
    }
  }
}
