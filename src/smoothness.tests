import random
import vectors { vec3 }
import ./clip { Capture }
import ./figures {
  clip_of, figure, in_millimetres, library_of, moved, placed, range_of, recordings_of, shifted,
  still,
}
import ./gyms { crossings_of, listed, random_placement }
import ./recording { Frame }

const limits = Smoothness { blend_frames: 3, max_distance: 1000, max_slide: 20 }

fn accepts(a: [Frame], b: [Frame], steps: [Step], smoothness: Smoothness = limits) -> Bool {
  captures = [clip_of("a", a), clip_of("b", b)]
  smoothness.check(library_of(captures), recordings_of(captures), steps)
}

fn accepts_blend(a: [Frame], b: [Frame], smoothness: Smoothness = limits) -> Bool {
  accepts(a, b, [:blend(placed(0, 0, 3), placed(1, 0, 3))], smoothness)
}

test "blended poses may be as far apart as the limit, and no farther" {
  expect accepts_blend(still(3), still(3, hand: 10), Smoothness { ..limits, max_distance: 100 })
  expect not accepts_blend(still(3), still(3, hand: 10), Smoothness { ..limits, max_distance: 99 })
}

test "every pair of a blend's frames is checked, with its speed" {
  // The hand starts to rise just after the blend, which only shows in its last frame's speed.
  expect accepts_blend(still(3), still(3) + still(1, hand: 20))
  expect not accepts_blend(still(3), still(3) + still(1, hand: 22))
}

test "a planted foot may be dragged as far as the limit, and a lifted one farther" {
  joint = each(3, 4)
  dragged = [(12.0, 16.0), (12.0, 17.0), (13.0, 16.0)].map(((x, z)) => {
    var frame = figure()
    frame[joint].x += x
    frame[joint].z += z
    List.filled(3, frame)
  })

  expect dragged.map(frames => accepts_blend(still(3), frames)) == [true, false, false]
  expect accepts_blend(still(3, left_foot: 200), List.filled(3, figure(0, 200, step: 30)))
}

test "a blend that would move a planted foot too fast is refused" {
  loose = Smoothness { ..limits, max_distance: 10_000 }
  expect accepts_blend(still(3), still(3, left_foot: 40), loose)
  expect not accepts_blend(still(3), still(3, left_foot: 44), loose)
}

test "a rough blend is found wherever it comes, and however often the others do" {
  (a, b) = (still(3), still(5) + still(5, hand: 300))
  smooth = Step.blend(placed(0, 0, 3), placed(1, 0, 3))
  rough = Step.blend(placed(0, 0, 3), placed(1, 7, 10))
  var steps: List<Step> = [:play(placed(1, 0, 10)), smooth, smooth]
  expect accepts(a, b, steps)
  steps.insert(each(0..4), rough)
  expect not accepts(a, b, steps)
}

test "a blend of the wrong length, or of frames that aren't there, is refused" {
  (from, to) = each(
    (placed(0, 0, 2), placed(1, 0, 3)),
    (placed(0, 0, 3), placed(1, 0, 4)),
    (placed(0, 2, 5), placed(1, 0, 3)),
    (placed(0, 0, 3), placed(2, 0, 3)),
  )
  expect not accepts(still(4), still(4), [:blend(from, to)])
}

// A figure that's turned any way, and whose feet are each planted or lifted, and a little out of
// place. Its hand is restless in some clips, so that both kernels are used.
fn random_clip(edit rng: random.Rng, frames: Size) -> Capture {
  placement = random_placement(edit rng)
  var pose = figure()
  for foot in [3, 4] {
    pose[foot] =
      pose[foot] + vec3(F64(rng.below(15)), [0.0, 0.0, 200.0][rng.below(3)], F64(rng.below(15)))
  }

  range = [1, 20, 200][rng.below(3)]
  clip_of("clip", List.filled_by(frames, _ => {
    pose[5].y = F64(800 + rng.below(range))
    in_millimetres(moved(pose, placement))
  }))
}

// Each clip has room for just one blend, so none is left out for having a better neighbor.
test "the vector code finds just the blends that the check accepts" (seed: u32) {
  var rng = random.new(seed)
  frames = 1 + rng.below(4)
  smoothness = Smoothness {
    blend_frames: frames,
    max_distance: [300, 3000, 100_000][rng.below(3)],
    max_slide: 3 + rng.below(12),
  }

  captures = List.filled_by(12, _ => random_clip(edit rng, frames))
  (loaded, recordings) = (library_of(captures), recordings_of(captures))
  found = listed(crossings_of(captures, smoothness))
  for b, second in loaded.clips {
    for a, first in loaded.clips[..b] {
      blend = Step.blend(placed(a, 0, frames), placed(b, 0, frames))
      is_smooth = first.feet[0] == second.feet[0] and smoothness.check(loaded, recordings, [blend])
      expect found.any(it => it.a.clip == a and it.b.clip == b) == is_smooth
    }
  }
}

// The clip has four frames of the usual figure, and then `later`.
fn fits(later: [Frame], smoothness: Smoothness = limits) -> Bool {
  captures = [clip_of("a", still(4) + later)]
  (from, to) = (range_of(0, 0, 3), range_of(0, 5, 8))
  smoothness.fits_in_place(library_of(captures), recordings_of(captures), from, to)
}

test "two sides fit in place if they're as far apart as the limit, and no farther" {
  later = List.filled(5, shifted(figure(), 10))
  expect fits(later, Smoothness { ..limits, max_distance: 600 })
  expect not fits(later, Smoothness { ..limits, max_distance: 599 })

  // The hand starts to rise just after the blend, which only shows in its last frame's speed.
  expect fits(still(4) + still(1, hand: 20)) and not fits(still(4) + still(1, hand: 22))
  expect not fits(List.filled(5, shifted(figure(), 2000)))
}

test "two sides don't fit in place if that would drag or hurry a planted foot" {
  loose = Smoothness { ..limits, max_distance: 1 << 40 }
  expect [14, 15].map(z => fits(List.filled(5, shifted(figure(), z)), loose)) == [true, false]

  // That's 300 mm a second, and just over.
  sliding = Smoothness { ..loose, max_slide: 1000 }
  expect [40, 44].map(z => fits(List.filled(5, shifted(figure(), z)), sliding)) == [true, false]
}
