import random
import ./bounds { Bounds }
import ./pose { Pose, pose_of }

// Poses whose values go up to `reach` either side of `center`, and often all the way.
fn poses_around(edit rng: random.Rng, center: [Int], reach: Size, count: Size) -> List<Pose> {
  List.filled_by(count, _ => {
    values =
      center.map(value => value + [-reach, reach, rng.below(2 * reach + 1) - reach][rng.below(3)])
    pose_of(values)
  })
}

// Rows and columns of `size` values each, whose centers are up to `shift` apart in each.
data Sides { rows: List<Pose>, columns: List<Pose> }

fn random_sides(edit rng: random.Rng, size: Size, counts: (Few, Few), shift: Size) -> Sides {
  center = List.filled_by(size, _ => rng.below(8000) - 4000)
  shifted = center.map(value => value + rng.below(2 * shift + 1) - shift)
  reach = [1, 10, 63][rng.below(3)]
  Sides {
    rows: poses_around(edit rng, center, reach, counts.0),
    columns: poses_around(edit rng, shifted, reach, counts.1),
  }
}

fn offsets_of(poses: [Pose]) -> Offsets { Offsets.of(poses, Bounds.of(poses)) }

// Calls `use` unless the centers are too far apart.
fn Sides.compare(self, use: fn(Comparison)) {
  (row_offsets, columns) = (offsets_of(@rows), offsets_of(@columns))
  rows = Rows.of(row_offsets)
  shifts = List.filled_by(columns.center.size, i => row_offsets.center[i] - columns.center[i])
  comparison = Comparison.of(rows, columns)
  expect (comparison is not none) == shifts.all(shift => -128 <= shift <= 127)
  if comparison is some(started) { use(started) }
}

// A distance that's too large for a cell has to be `too_far`.
fn expect_plain_distances<T: Cell>(poses: Sides, footprints: Sides, slide_limit: u32) {
  var matrix = Matrix<T>.new()
  var filled = 0
  matrix.reset(band_rows, poses.columns.size)
  too_far = Int(T.too_far.distance())
  poses.compare(
    distances => footprints.compare(
      slides => for r, row in poses.rows {
        if r == filled {
          filled = distances.fill_band(slides, slide_limit, r, poses.rows.size, 0, edit matrix)
        }

        for c, column in poses.columns {
          is_dragged = pose.distance(footprints.rows[r], footprints.columns[c]) > slide_limit
          expected = if is_dragged { too_far } else { min(pose.distance(row, column), too_far) }
          expect Int(matrix.at(r, c).distance()) == expected
        }
      }
    )
  )
}

type Few = Int where 1 <= it <= 100
type Short = Int where 1 <= it <= 40

test "offsets give the plain distances" (seed: u32, size: Short, rows: Few, columns: Few) {
  var rng = random.new(seed)
  poses = random_sides(edit rng, size, (rows, columns), [0, 10, 120][rng.below(3)])
  footprints = random_sides(edit rng, 4, (rows, columns), 20)
  first_slide = u32(pose.distance(footprints.rows[0], footprints.columns[0]))
  slide_limit = [first_slide, max(first_slide, 1) - 1, u32.max_value()][rng.below(3)]
  expect_plain_distances<u16>(poses, footprints, slide_limit)
  expect_plain_distances<u32>(poses, footprints, slide_limit)
}

test "no blend is nearer than the least distance" (seed: u32, rows: Short, columns: Short) {
  var rng = random.new(seed)
  poses = random_sides(edit rng, 1 + rng.below(6), (rows, columns), 100)
  frames = 1 + rng.below(min(min(rows, columns), 5))
  poses.compare(comparison => {
    least = comparison.least_distance(frames)
    for r in 0..=rows - frames {
      for c in 0..=columns - frames {
        blend = List.filled_by(frames, k => pose.distance(poses.rows[r + k], poses.columns[c + k]))
        expect blend.any(distance => distance >= least)
      }
    }
  })
}

test "the least distance between still poses is their distance" {
  var rng = random.new(1)
  still = Sides {
    rows: poses_around(edit rng, [0, 0], 0, 5),
    columns: poses_around(edit rng, [30, -40], 0, 5),
  }

  still.compare(comparison => { expect comparison.least_distance(3) == 2500 })
}
