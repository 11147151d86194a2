// Where the planted feet are in some frames, for finding the pairs of frames between which a blend
// would drag them. A slide is the square of how far, worked out as a distance is.
import ./body { Footprint }
import ./distances
import ./matrix { Cell, run_size }

// Each foot's x and z are the halves of one number. The lists are filled up to whole runs.
pub type Footprints { lefts: List<i32>, rights: List<i32>, energies: List<u32> }
  where lefts.size == energies.size and rights.size == energies.size

pub fn Footprints.of(prints: [Footprint]) -> Footprints {
  size = prints.size.round_up(run_size)
  var lefts = List.filled(size, i32(0)), rights = List.filled(size, i32(0))
  var energies = List.filled(size, u32(0))
  for i, print in prints {
    lefts[i] = pair_of(print.left)
    rights[i] = pair_of(print.right)
    energies[i] = u32(distances.dot(lefts[i], lefts[i]) + distances.dot(rights[i], rights[i]))
  }

  Footprints { lefts, rights, energies }
}

// Makes a cell too far wherever its slide is above `limit`. The cells are from frame `row` of these
// footprints to each of `columns`.
pub simd fn Footprints.rule_out<T: Cell>(
  self,
  row: Size,
  columns: Footprints,
  limit: u32,
  edit cells: [T],
) {
  require cells.size == columns.energies.size

  (left, right, energy) = (@lefts[row], @rights[row], @energies[row])
  for at in 0..cells.size by run_size {
    lefts = columns.lefts[at..][..run_size]
    rights = columns.rights[at..][..run_size]
    energies = columns.energies[at..][..run_size]
    edit run = cells[at..][..run_size]
    for k in 0..run_size {
      product = distances.dot(lefts[k], left) +% distances.dot(rights[k], right)
      slide = energy +% energies[k] -% 2 *% u32.wrap(product)
      run[k] = if slide > limit { T.too_far } else { run[k] }
    }
  }
}

fn pair_of(position: (i16, i16)) -> i32 { (i32(position.1) << 16) | u16.wrap(position.0) }
