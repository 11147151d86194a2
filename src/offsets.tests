import random
import ./pose

// Poses whose values go up to 63 either side of `center`, and often all the way.
fn poses_around(edit rng: random.Rng, center: [Int], count: Size) -> List<Pose> {
  List.filled_by(count, _ => {
    values = center.map(value => value + [-63, 63, rng.below(127) - 63][rng.below(3)])
    Pose.of(values) else panic("the values are small enough")
  })
}

fn offsets_of(poses: [Pose]) -> Offsets { Offsets.of(poses, Bounds.of(poses)) }

// A distance that's too large for a cell has to be `too_far`.
fn expect_plain_distances<T: Cell>(comparison: Comparison, rows: [Pose], columns: [Pose]) {
  var matrix = Matrix<T>.new()
  matrix.reset(band_rows, columns.size)
  for r, row in rows {
    if r % band_rows == 0 { comparison.fill_band(r, offsets_of(columns), edit matrix) }

    for c, column in columns {
      expect Int(matrix.at(r, c).distance())
        == min(pose.distance(row, column), T.too_far.distance())
    }
  }
}

type Few = Int where 1 <= it <= 40

test "offsets give the plain distances" (seed: u32, size: Few, shapes: [(Few, Few); 2]) {
  var rng = random.new(seed)
  for (row_count, column_count) in shapes {
    center = List.filled_by(size, _ => rng.below(8000) - 4000)
    reach = [1, 10, 120][rng.below(3)]
    rows = poses_around(edit rng, center, row_count)
    columns = poses_around(
      edit rng,
      center.map(value => value + rng.below(2 * reach) - reach),
      column_count,
    )
    expect offsets_of(rows).poses(rows.size) == rows

    (from, to) = (Bounds.of(rows).center(), Bounds.of(columns).center())
    is_near = List.filled_by(size, i => from[i] - to[i]).all(shift => -128 <= shift <= 127)
    row_offsets = offsets_of(rows)
    var comparison = Comparison.new(row_offsets)
    expect comparison.start(offsets_of(columns)) == is_near
    if is_near {
      expect_plain_distances<u16>(comparison, rows, columns)
      expect_plain_distances<u32>(comparison, rows, columns)
    }
  }
}

test "a value may range over 126 mm" {
  for (high, fits) in [(26, true), (27, false)] {
    poses = [[-100, 5], [high, 5]].map(values => Pose.of(values) else panic("it's small enough"))
    expect can_hold(Bounds.of(poses)) == fits
  }
}
