// The distances from some poses, the rows, to others, the columns. Only the latest rows are kept,
// so that they stay in a core's cache.
part proofs/matrix

// Vector code works on this many neighboring cells at once.
pub const run_size = 32

// Vector code may read this far outside a row. What it finds there means nothing.
pub const margin = 2 * run_size

// A distance as the matrix keeps it. Any that's too large to keep is `too_far`, so 16 bits do when
// only small ones matter, and vector code then handles twice as many at once.
pub trait Cell: Ordered + Plain {
  const zero: Self
  const too_far: Self
  const signed_too_far: i32  // What `of_signed` turns into `too_far`.
  of_distance(distance: u32) -> Self
  of_signed(distance: i32) -> Self
  distance(self) -> u32
}

pub u16 is Cell {
  zero = 0
  too_far = u16.max_value()
  signed_too_far = u16.max_value()
  fn of_distance(distance: u32) -> u16 { u16(min(distance, u16.max_value())) }
  fn of_signed(distance: i32) -> u16 { u16(distance.clamp(0, u16.max_value())) }
  fn distance(self) -> u32 { self }
}

// No real distance is too large for this.
pub u32 is Cell {
  zero = 0
  too_far = u32.max_value()
  signed_too_far = -1
  fn of_distance(distance: u32) -> u32 { distance }
  fn of_signed(distance: i32) -> u32 { u32.wrap(distance) }
  fn distance(self) -> u32 { self }
}

// The kernels' claims are in terms of `of_distance`, so this says what it keeps.
pub proof fn cells_keep_distances(distance: u32) {
  claim u16.of_distance(distance).distance() == min(distance, 65_535)
  claim u32.of_distance(distance).distance() == distance
}

// Each row starts one cell further back within its runs than the row before. So a diagonal keeps
// its place in a run, and a run of diagonals can be loaded without straddling two cache lines.
pub type Matrix<T> { stride: u32 = 0, row_mask: u32 = 0, pub cells: List<T> = [] }
  claim (Int(@row_mask) + 1).is_power_of_two()

pub fn Matrix.new<T>() -> Matrix<T> { Matrix {} }

// Makes room for `rows` consecutive rows at a time, and reuses the memory.
pub fn Matrix.reset<T: Cell>(edit self, rows: Size, columns: Size) {
  require rows > 0

  kept = 1 << u64(rows - 1).bit_width()
  @stride = u32(columns.round_up(run_size) + run_size - 1)
  @row_mask = u32(kept - 1)
  @cells.grow_to(kept * @stride + 2 * margin, T.zero)
}

// Whether it can keep this many consecutive rows at a time, with whole runs of these columns.
pub fn Matrix.has_room(self, rows: Size, columns: Size) -> Bool {
  rows - 1 <= @row_mask and columns.ceil_div(run_size) <= @stride / run_size
}

// How many consecutive rows it keeps at a time.
pub spec fn Matrix.kept_rows(self) -> Int { Int(@row_mask) + 1 }

// Since `before`, only the rows in `first..end` were written. Those take the place of the oldest.
pub spec fn Matrix.keeps_earlier_rows<T: Cell>(
  self,
  before: Matrix<T>,
  first: Int,
  end: Int,
) -> Bool {
  @stride == before.stride
    and @row_mask == before.row_mask
    and @cells.size == before.cells.size
    and every row in max(end - @kept_rows(), 0)..first {
      every column in 0..Int(@stride) { @cell(row, column) == before.cell(row, column) }
    }
}

pub spec fn Matrix.row_start(self, row: Int) -> Int {
  margin + row.floor_mod(Int(@row_mask) + 1) * @stride
}

pub spec fn Matrix.cell(self, row: Int, column: Int) -> T? { @cells.get(@row_start(row) + column) }

// Where a cell is in `cells`. The column may be in the margin.
pub inline fn Matrix.index(self, row: Size, column: Int) -> Int {
  claim result == @row_start(row) + column

  margin + Int(u32.wrap(row) & @row_mask) * @stride + column
}

pub fn Matrix.at<T: Cell>(self, row: Size, column: Size) -> T {
  claim result == @cell(row, column)

  @cells[@index(row, column)]
}

// The cells of a row from `column` on.
pub inline fn Matrix.run(self, row: Size, column: Size, size: Size) -> edit [T] {
  @cells[@index(row, column)..][..size]
}
