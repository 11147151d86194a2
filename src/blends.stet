// Finds the best blend that starts in each column of a matrix, among a section's rows.
//
// A blend is a diagonal run of cells, and its distance is the greatest of them. Blends that start
// in neighboring rows of one diagonal all reach the last of those rows. So each is the greater of
// two running maxima, one backward from that row and one forward, however long the blends are.
import masks
import ./clip { BlendFrames }
import ./matrix { Cell, Matrix, run_size }
import ./sections { max_starts }

// How many runs are worked on at once, as far as they go.
const group_runs = 4

pub type Blends<T> {
  // For each column, the least distance of a blend that starts there, and that blend's row within
  // the section. The earliest row wins a tie.
  best: List<T> = [],
  best_rows: List<T> = [],
  // The distances of the blends from each of some rows, by diagonal.
  distances: List<T> = [],
  // For each row that those blends cover, where their diagonals begin in the matrix's cells.
  starts: List<u32> = [],
}

pub data Best { row: Size, column: Size, distance: u32 }

pub fn Blends.new<T>() -> Blends<T> { Blends {} }

// Looks at the blends that start in the `count` rows from `first` on, and the first `columns`
// columns.
pub simd fn Blends.find<T: Cell>(
  edit self,
  matrix: Matrix<T>,
  first: Size,
  count: Size,
  columns: Size,
  frames: BlendFrames,
) {
  require count <= max_starts

  runs = columns.ceil_div(run_size)
  stride = u16((runs + 2) * run_size)
  at_once = min(frames + 1, max_starts)
  @distances.grow_to(at_once * stride, T.zero)
  @best.grow_to(stride, T.zero)
  @best_rows.grow_to(stride, T.zero)
  @best[..stride].fill(T.too_far)
  for done in 0..count by at_once {
    rows = min(at_once, count - done)

    // The diagonals begin this far before the first column. That's enough to take in the last row's
    // first blend, and makes their runs line up with the matrix's.
    top = first + done
    lead = (top + rows - 1).round_up(run_size) - top
    @starts.clear()
    for step in 0..rows + frames - 1 { @starts.push(u32(matrix.index(top + step, step - lead))) }

    diagonal_runs = (lead + columns).ceil_div(run_size)
    grouped = diagonal_runs / group_runs * group_runs
    for run in 0..grouped by group_runs {
      follow<T, group_runs>(
        matrix.cells[run * run_size..],
        @starts,
        rows,
        edit @distances[run * run_size..],
        stride,
      )
    }

    for run in grouped..diagonal_runs {
      follow<T, 1>(
        matrix.cells[run * run_size..],
        @starts,
        rows,
        edit @distances[run * run_size..],
        stride,
      )
    }

    for run in 0..runs / group_runs * group_runs by group_runs {
      @keep_least<group_runs>(run * run_size, lead, done, rows, stride)
    }

    for run in runs / group_runs * group_runs..runs {
      @keep_least<1>(run * run_size, lead, done, rows, stride)
    }
  }
}

// Follows some runs of diagonals, which are at `starts` in the cells. For each of the first `rows`
// rows, it writes the distances of the blends that start there to a row of `out`.
inline fn follow<T: Cell, runs>(cells: [T], starts: [u32], rows: Size, edit out: [T], stride: u16) {
  require 1 <= rows <= max_starts, rows <= starts.size

  size = runs * run_size
  frames = starts.size + 1 - rows
  var forward = [[T.zero; run_size]; runs], backward = [[T.zero; run_size]; runs]
  for start in starts[rows - 1..frames] { raise(edit forward, cells[start..Int(start) + size]) }
  store(edit out[..size], forward)
  var at = 0
  for start in starts[frames..] {
    at += stride
    raise(edit forward, cells[start..Int(start) + size])
    store(edit out[at..at + size], forward)
  }

  for start in reverse starts[..rows - 1] {
    at -= stride
    raise(edit backward, cells[start..Int(start) + size])
    edit row = out[at..at + size]
    var both = copy backward
    raise(edit both, row)
    store(edit row, both)
  }
}

inline fn raise<T: Cell, runs>(edit highest: [[T; run_size]; runs], cells: [T]) {
  require cells.size == runs * run_size

  for run in 0..runs {
    for k in 0..run_size {
      highest[run][k] = max(highest[run][k], cells[run * run_size + k])
    }
  }
}

inline fn store<T: Cell, runs>(edit cells: [T], values: [[T; run_size]; runs]) {
  require cells.size == runs * run_size

  for run in 0..runs {
    for k in 0..run_size { cells[run * run_size + k] = values[run][k] }
  }
}

// Updates some runs of `best` with the blends in `distances`, whose rows are from `done` on.
inline fn Blends.keep_least<T: Cell, runs>(
  edit self,
  column: Size,
  lead: Size,
  done: Size,
  rows: Size,
  stride: u16,
) {
  require done + rows <= max_starts

  size = runs * run_size
  var best = [[T.zero; run_size]; runs], best_rows = [[T.zero; run_size]; runs]
  raise(edit best, @best[column..column + size])
  raise(edit best_rows, @best_rows[column..column + size])
  distances = @distances[column + lead..]
  for row in 0..rows {
    at = row * (Int(stride) - 1)
    cells = distances[at..at + size]
    this_row = T.of_distance(u32(done + row))
    for run in 0..runs {
      for k in 0..run_size {
        distance = cells[run * run_size + k]
        best_rows[run][k] = if distance < best[run][k] { this_row } else { best_rows[run][k] }
        best[run][k] = min(best[run][k], distance)
      }
    }
  }

  store(edit @best[column..column + size], best)
  store(edit @best_rows[column..column + size], best_rows)
}

// The best of the blends that start in the `count` columns from `first` on. The earliest column
// wins a tie.
pub inline fn Blends.best_among<T: Cell>(self, first: Size, count: Size) -> Best {
  require 1 <= count <= run_size

  run = @best[first..][..run_size]
  size = u16(count)
  var distance = T.too_far
  for k in 0..run_size {
    distance = min(distance, if u16(k) < size { run[k] } else { T.too_far })
  }

  column = masks.first_set_bit(masks.bitmask_x32(k => run[k] == distance))
  @best_in_column(first, column)
}

// The best of the blends that start `column` columns after `first`.
pub inline fn Blends.best_in_column<T: Cell>(self, first: Size, column: Size) -> Best {
  at = first + column
  Best { row: @best_rows[at].distance(), column, distance: @best[at].distance() }
}
