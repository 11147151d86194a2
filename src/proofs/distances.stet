// Why the sums over two lanes give the distance between their poses.
part of distances

// The product of two panels' lanes, over their first `size` pairs.
spec fn lane_product(rows: [Pairs], row: Int, columns: [Pairs], column: Int, size: Int) -> Int {
  if not (0 < size <= min(rows.size, columns.size) and 0 <= row < lanes and 0 <= column < lanes) {
    return 0
  }

  lane_product(rows, row, columns, column, size - 1)
    + exact_dot(columns[size - 1][column], rows[size - 1][row])
}

proof fn lanes_give_distance(
  rows: Packed,
  panel: Size,
  row: Int,
  columns: Packed,
  column_panel: Size,
  column: Int,
) {
  require rows.pairs_per_pose == columns.pairs_per_pose, 0 <= row < lanes, 0 <= column < lanes
  require panel < rows.energies.size, column_panel < columns.energies.size

  spec size = rows.pairs_per_pose
  claim if distance_at(
    rows.poses,
    panel * lanes + row,
    columns.poses,
    column_panel * lanes + column,
  ) is some(distance) {
    distance
      == Int(rows.energies[panel][row])
        + columns.energies[column_panel][column]
        - 2 * lane_product(rows.panel(panel), row, columns.panel(column_panel), column, size)
  }

  if rows.poses.get(panel * lanes + row) is some(a)
      and columns.poses.get(column_panel * lanes + column) is some(b) {
    distance_from_energies(a, b, 2 * size)
    lanes_give_product(rows.panel(panel), row, a, columns.panel(column_panel), column, b, size)
  }
}

proof fn lanes_give_product(
  rows: [Pairs],
  row: Int,
  a: Pose,
  columns: [Pairs],
  column: Int,
  b: Pose,
  size: Int,
) {
  require 0 <= size <= min(rows.size, columns.size), 0 <= row < lanes, 0 <= column < lanes
  require every at in 0..size {
    is_pair(rows[at][row], a, at) and is_pair(columns[at][column], b, at)
  }

  claim lane_product(rows, row, columns, column, size) == product(a.values, b.values, 2 * size)

  if size > 0 {
    lanes_give_product(rows, row, a, columns, column, b, size - 1)
  }
}
