// Why writing to one row of a matrix leaves the others alone.
part of matrix

// No two of the rows that begin at `starts` share a cell, if each has `size` of them.
pub spec fn are_apart(starts: [u32], size: Int) -> Bool {
  every i, start in starts {
    every j, other in starts { i == j or start + size <= other or other + size <= start }
  }
}

// Only the first `size` cells of the rows that begin at `starts` differ.
pub spec fn changes_only<T: Cell>(before: [T], after: [T], starts: [u32], size: Int) -> Bool {
  after.size == before.size and every at in 0..after.size {
    after[at] == before[at] or any start in starts { start <= at < start + size }
  }
}

pub proof fn rows_are_apart<T>(matrix: Matrix<T>, first: Int, starts: [u32], columns: Size) {
  require 0 <= first, starts.size <= 1 << 32, matrix.has_room(starts.size, columns)
  require every i, start in starts { start == matrix.row_start(first + i) }
  claim are_apart(starts, columns.ceil_div(run_size) * run_size)
}

// Writing `size` cells from `column` on, in the rows from `first` on, leaves the earlier rows
// alone.
pub proof fn writes_keep_earlier_rows<T: Cell>(
  original: Matrix<T>,
  before: Matrix<T>,
  after: Matrix<T>,
  first: Int,
  starts: [u32],
  column: Int,
  size: Int,
) {
  require before.keeps_earlier_rows(original, first, first + starts.size)
  require after.stride == before.stride,
    after.row_mask == before.row_mask,
    after.cells.size == before.cells.size
  require every i, start in starts { start == before.row_start(first + i) }
  require 0 <= column <= before.cells.size, column + size <= before.stride
  require after.cells[..column] == before.cells[..column],
    changes_only(before.cells[column..], after.cells[column..], starts, size)
  claim after.keeps_earlier_rows(original, first, first + starts.size)

  prove every row in max(first + starts.size - before.kept_rows(), 0)..first {
    every i in 0..starts.size {
      before.row_start(row) + before.stride <= starts[i]
        or starts[i] + before.stride <= before.row_start(row)
    }
  }
}
