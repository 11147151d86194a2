import random
import ./figures { clip_of, clips_of, figure, library_of, recordings_of, repetition, rig }
import ./gyms { drifting_takes, random_stills }
import ./plain_ways { plain_direct_hops }
import ./pose

fn repetitions_of(captures: [Capture]) -> List<Range> {
  var found = List<Range>()
  for clip, capture in captures {
    for part in capture.clip.parts {
      if part.exercise is not none { found.push(Range { clip, start: part.start, end: part.end }) }
    }
  }

  found
}

fn expect_cheapest_ways(captures: [Capture], stills: [Range], smoothness: Smoothness) {
  loaded = library_of(captures)
  prices = Costs { frame_rate: 30, max_distance: smoothness.max_distance }
  (all, frames) = (repetitions_of(captures), smoothness.blend_frames)
  poses = captures.map(it => it.poses(rig(), 0, it.clip.length()))
  found = DirectWays.new(loaded, stills, smoothness, prices).find(recordings_of(captures), all, all)
  for goal, to in all {
    for source, from in all {
      expected = plain_direct_hops(captures, stills, smoothness, from, to).map(hop => {
        (leaving, entering) =
          (poses[from.clip][hop.from.frame..], poses[to.clip][hop.landing.frame - frames..])
        distance = List.filled_by(frames, k => pose.distance(leaving[k], entering[k])).max() else 0
        played = hop.from.frame - from.end + to.start - hop.landing.frame
        Way { source, hop, cost: 100 * played + prices.of_join(u32(distance), frames) }
      })

      way = found[goal].first_where(it => it.source == source)
      expect way?.cost == expected.map(it => it.cost).min()
      if way is some(it) { expect expected.has(it) }
    }
  }
}

test "finds the cheapest of the ways that trying every pair does" (seed: u32) {
  var rng = random.new(seed)
  captures = drifting_takes(edit rng)
  expect_cheapest_ways(captures, random_stills(edit rng, clips_of(captures)), Smoothness {
    blend_frames: 1 + rng.below(3),
    max_distance: [300, 3000, 1 << 40][rng.below(3)],
    max_slide: 15,
  })
}

// The left foot is a step ahead near the repetition, so a blend has to go further out.
test "finds them across several sections, and doesn't drag a foot at any tolerance" {
  var rng = random.new(1)
  frames = List.filled_by(80, at => figure(rng.below(30), step: if 30 <= at < 42 { at } else { 0 }))
  still_at = each(0, 34, 42, 75)
  expect_cheapest_ways(
    [clip_of("a", frames, [repetition("squat", 40, 42)])],
    [Range { clip: 0, start: still_at, end: still_at + 2 }],
    Smoothness { blend_frames: 3, max_distance: each(2000, 1 << 40), max_slide: 15 },
  )
}
