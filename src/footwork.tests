import random
import ./figures { figure, moved, recording_of, rig, shifted, still }

// The left foot jitters about a point, and often by as much as it can.
fn jittering(edit rng: random.Rng, count: Size) -> Recording {
  jitter = max(rng.below(12) - 3, 0)
  placement = Placement { x: F64(rng.below(41) - 20), z: F64(rng.below(41) - 20) }
  center = [rng.below(40), [0, 20, 52, 60][rng.below(4)], rng.below(40)]
  recording_of(List.filled_by(count, _ => {
    foot = center.map(value => F64(value + jitter * (rng.below(3) - 1)))
    var frame = figure()
    frame[3] += vec3(foot[0], foot[1], foot[2])
    moved(frame, placement)
  }))
}

test "the shortcut gives the trial's answer" (seed: u32) {
  var rng = random.new(seed)
  for _ in 0..20 {
    planted = Planted { max_speed: u32([100, 300][rng.below(2)]) }
    (setup, frames) = (Rig { ..rig([10, 30, 70, 120][rng.below(4)]), planted }, 1 + rng.below(12))
    count = frames + 2 * setup.reach() + 2
    (a, b) = (jittering(edit rng, count), jittering(edit rng, count))
    (a_footwork, b_footwork) = (Footwork.of(a, setup, 0, count), Footwork.of(b, setup, 0, count))
    var trial = Trial.new(setup, frames)
    for a_frame in 0..=count - frames {
      for b_frame in 0..=count - frames {
        feet = setup.feet(a, a_frame)
        if (
          List.filled_by(frames, k => setup.feet(a, a_frame + k))
            + List.filled_by(frames, k => setup.feet(b, b_frame + k))
        ).any(it => it != feet) {
          continue
        }

        from = Side { footwork: a_footwork, frame: a_frame }
        to = Side { footwork: b_footwork, frame: b_frame }
        expect trial.quickly_keeps_feet(feet, from, to) == trial.keeps_feet(feet, from, to)
      }
    }
  }
}

test "the shortcut looks at both sides, and at where they're placed" {
  gliding = List.filled_by(11, i => shifted(figure(), 8 * (i - 1)))

  // The feet are where the still figure's were recorded, but the hips are 60 mm behind them.
  var leaning = shifted(figure(), -60)
  (leaning[3], leaning[4]) = (figure()[3], figure()[4])
  (other, frames) = each((gliding, 8), (List.filled(11, leaning), 2))
  still_feet = Footwork.of(recording_of(still(11)), rig(), 0, 11)
  other_feet = Footwork.of(recording_of(other), rig(), 0, 11)
  (a, b) = (Side { footwork: still_feet, frame: 1 }, Side { footwork: other_feet, frame: 1 })
  var trial = Trial.new(rig(), frames)
  expect not trial.quickly_keeps_feet(:both, a, b) and not trial.quickly_keeps_feet(:both, b, a)
}
