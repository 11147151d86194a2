// Finds the best blend that starts in each column of a matrix, among a section's rows.
//
// A blend is a diagonal run of cells, and its distance is the greatest of them. Blends that start
// in neighboring rows of one diagonal all reach the last of those rows. So each is the greater of
// two running maxima, one backward from that row and one forward, however long the blends are.
import masks
import ./clip { BlendFrames }
import ./matrix { Cell, Matrix, run_size }
import ./sections { max_starts }

// How many diagonals are followed at once.
const width = 2 * run_size

pub type Blends<T> {
  // For each column, the least distance of a blend that starts there, and that blend's row within
  // the section. The earliest row wins a tie.
  best: List<T> = [],
  best_rows: List<T> = [],
  // The distances of the blends from each of some rows, by diagonal.
  distances: List<T> = [],
}

pub data Best { row: Size, column: Size, distance: u32 }

pub fn Blends.new<T>() -> Blends<T> { Blends {} }

// Looks at the blends that start in the `count` rows from `first` on, and the first `columns`
// columns.
pub simd fn Blends.find<T: Cell>(
  edit self,
  matrix: Matrix<T>,
  first: Size,
  count: Size,
  columns: Size,
  frames: BlendFrames,
) {
  require count <= max_starts

  used = columns.round_up(run_size)
  stride = (max_starts + columns).round_up(width)
  at_once = min(frames + 1, max_starts)
  @distances.grow_to(at_once * stride + run_size, T.zero)
  @best.grow_to(used + run_size, T.zero)
  @best_rows.grow_to(used + run_size, T.zero)
  @best[..used].fill(T.too_far)
  for done in 0..count by at_once {
    rows = min(at_once, count - done)
    for at in 0..stride by width {
      follow(matrix, first + done, rows, at - max_starts, frames, edit @distances[at..], stride)
    }

    for column in 0..used by run_size {
      var best = [T.zero; run_size], best_rows = [T.zero; run_size]
      best.copy_from(@best[column..][..run_size])
      best_rows.copy_from(@best_rows[column..][..run_size])
      for row in 0..rows {
        run = @distances[row * stride + max_starts + column - row..][..run_size]
        this_row = T.of_distance(u32(done + row))
        for k in 0..run_size {
          best_rows[k] = if run[k] < best[k] { this_row } else { best_rows[k] }
          best[k] = min(best[k], run[k])
        }
      }

      @best[column..][..run_size].copy_from(best)
      @best_rows[column..][..run_size].copy_from(best_rows)
    }
  }
}

// Follows the diagonals that cross row `first` from `column` on. For each of `rows` rows, it writes
// the distances of the blends that start there to a row of `out`.
inline fn follow<T: Cell>(
  matrix: Matrix<T>,
  first: Size,
  rows: Size,
  column: Int,
  frames: BlendFrames,
  edit out: [T],
  stride: Size,
) {
  require 1 <= rows <= frames + 1

  last = rows - 1
  var forward = [T.zero; width], backward = [T.zero; width]
  for step in last..frames {
    raise(edit forward, matrix.run(first + step, column + step, width))
  }

  out[..width].copy_from(forward)
  for row in 1..rows {
    step = row + frames - 1
    raise(edit forward, matrix.run(first + step, column + step, width))
    out[row * stride..][..width].copy_from(forward)
  }

  for row in reverse 0..last {
    raise(edit backward, matrix.run(first + row, column + row, width))
    raise(edit out[row * stride..][..width], backward)
  }
}

inline fn raise<T: Cell>(edit highest: [T], cells: [T]) {
  require highest.size == width, cells.size == width

  for k in 0..width { highest[k] = max(highest[k], cells[k]) }
}

// The best of the blends that start in the `count` columns from `first` on. The earliest column
// wins a tie.
pub inline fn Blends.best_among<T: Cell>(self, first: Size, count: Size) -> Best {
  require 1 <= count <= run_size

  run = @best[first..][..run_size]
  size = u16(count)
  var distance = T.too_far
  for k in 0..run_size {
    distance = min(distance, if u16(k) < size { run[k] } else { T.too_far })
  }

  column = masks.first_set_bit(masks.bitmask_x32(k => run[k] == distance))
  Best { row: @best_rows[first + column].distance(), column, distance: distance.distance() }
}
