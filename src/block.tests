import random

test "a block gives back its crossings, by row and by column" (seed: u32, shape: [u8; 3]) {
  var rng = random.new(seed)
  var present = List.filled(1 + shape[0] % 32, u32(0)), expected = List<(Int, Int, Best)>()
  for row in 0..present.size {
    for column in 0..32 {
      if rng.below(256) > shape[1] { continue }
      present[row] |= u32(1) << column
      distance = u32(rng.below(1 << (shape[2] % 33)))
      expected.push((row, column, Best { row: rng.below(32), column: rng.below(32), distance }))
    }
  }

  block = Block.of(0, 1, present, expected.map(it => it.2)) else {
    expect expected.is_empty()
    return
  }

  var by_row = List<(Int, Int, Best)>(), by_column = List<(Int, Int, Best)>()
  for row in 0..present.size {
    block.each_in_row(row, (column, crossing) => by_row.push((row, column, crossing)))
  }

  for column in 0..32 {
    block.each_in_column(column, (row, crossing) => by_column.push((row, column, crossing)))
  }

  expect by_row == expected
  expect by_column == expected.sorted_by(it => it.1)
  expect block.least_distance == expected.map(it => it.2.distance).min()
}
