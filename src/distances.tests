import random
import ./pose { pose_of }

fn expect_plain_distances(edit matrix: Matrix<u32>, rows: [Pose], columns: [Pose]) {
  matrix.reset(lanes, columns.size)
  for r, row in rows {
    if r % lanes == 0 {
      fill_panel(Packed.of(rows), r / lanes, Packed.of(columns), edit matrix)
    }

    for c, column in columns { expect Int(matrix.at(r, c)) == pose.distance(row, column) }
  }
}

// The values go as high as a pose of this size allows.
fn random_poses(edit rng: random.Rng, count: Size, size: Size) -> List<Pose> {
  most = ((pose.energy_limit - 1) / size).isqrt()
  List.filled_by(count, _ => {
    values = List.filled_by(size, _ => match rng.below(4) {
      0 => most
      1 => -most
      else => rng.below(2 * most + 1) - most
    })

    pose_of(values)
  })
}

type Few = Int where 1 <= it <= 40

test "the vector code gives the plain distances" (seed: u32, size: Few, shapes: [(Few, Few); 2]) {
  var rng = random.new(seed), matrix = Matrix<u32>.new()
  for (row_count, column_count) in shapes {
    rows = random_poses(edit rng, row_count, size)
    columns = random_poses(edit rng, column_count, size)
    expect_plain_distances(edit matrix, rows, columns)
  }
}

test "the farthest poses are compared exactly" {
  extremes = [[32_767, 255], [-32_767, -255], [255, -32_767], [23_170, 23_170], [-1, -1], [0, 0]]
  poses = extremes.map(values => pose_of(values))
  var matrix = Matrix<u32>.new()
  expect_plain_distances(edit matrix, poses, poses)
}
