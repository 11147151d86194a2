// The distances from some poses, the rows, to others, the columns. Only the latest rows are kept,
// so that they stay in a core's cache.

// Vector code works on this many neighboring cells at once.
pub const run_size = 32

// Vector code may read this far outside a row. What it finds there means nothing.
pub const margin = 3 * run_size

// This is above any real distance.
pub const too_far = u32.max_value()

pub type Matrix { stride: Size = 0, row_mask: Size = 0, cells: List<u32> = [] }

pub fn Matrix.new() -> Matrix { Matrix {} }

// Makes room for `rows` consecutive rows at a time, and reuses the memory.
pub fn Matrix.reset(edit self, rows: Size, columns: Size) {
  require rows > 0

  kept = 1 << u64(rows - 1).bit_width()
  @stride = columns.round_up(run_size)
  @row_mask = kept - 1
  @cells.grow_to(kept * @stride + 2 * margin, 0)
}

inline fn Matrix.index(self, row: Size, column: Int) -> Int {
  margin + (row & @row_mask) * @stride + column
}

pub fn Matrix.at(self, row: Size, column: Size) -> u32 { @cells[@index(row, column)] }

// The cells of a row from `column` on, which may be in the margin.
pub inline fn Matrix.run(self, row: Size, column: Int, size: Size) -> edit [u32] {
  @cells[@index(row, column)..][..size]
}
