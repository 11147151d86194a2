import random
import ./figures { figure, recording_of, rig }

// The left foot jitters about a point, and often by as much as it can.
fn jittering(edit rng: random.Rng, count: Size, jitter: Size) -> Recording {
  center = [rng.below(40), [0, 20, 52, 60][rng.below(4)], rng.below(40)]
  recording_of(List.filled_by(count, _ => {
    moved = center.map(value => F64(value + jitter * (rng.below(3) - 1)))
    var frame = figure()
    frame[3] += vec3(moved[0], moved[1], moved[2])
    frame
  }))
}

test "the shortcut gives the trial's answer" (seed: u32) {
  var rng = random.new(seed)
  for _ in 0..20 {
    (setup, frames) = (rig([10, 30, 70, 120][rng.below(4)]), 1 + rng.below(12))
    (count, jitter) = (frames + 2 * setup.reach() + 2, rng.below(9))
    (a, b) = (jittering(edit rng, count, jitter), jittering(edit rng, count, rng.below(jitter + 1)))
    (a_footwork, b_footwork) = (Footwork.of(a, setup, 0, count), Footwork.of(b, setup, 0, count))
    var trial = Trial.new(setup, frames)
    for a_frame in 0..=count - frames {
      for b_frame in 0..=count - frames {
        feet = setup.feet(a, a_frame)
        if (
          List.filled_by(frames, k => setup.feet(a, a_frame + k))
            + List.filled_by(frames, k => setup.feet(b, b_frame + k))
        ).any(it => it != feet) {
          continue
        }

        from = Side { footwork: a_footwork, frame: a_frame }
        to = Side { footwork: b_footwork, frame: b_frame }
        expect trial.quickly_keeps_feet(feet, from, to) == trial.keeps_feet(feet, from, to)
      }
    }
  }
}
