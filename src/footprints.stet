// Where the planted feet are in some frames, for finding the pairs of frames between which a blend
// would drag them. A slide is the square of how far, worked out as a distance is.
import masks
import ./body { Footprint }
import ./clip { BlendFrames }
import ./distances { lanes }
import ./matrix { Cell, run_size }

// Each foot's x and z are the halves of one number. The lists have room for vector code to read on.
pub type Footprints { lefts: List<i32>, rights: List<i32>, energies: List<u32> }
  where lefts.size == energies.size and rights.size == energies.size

pub fn Footprints.of(prints: [Footprint]) -> Footprints {
  size = prints.size.round_up(run_size) + lanes
  var lefts = List.filled(size, i32(0)), rights = List.filled(size, i32(0))
  var energies = List.filled(size, u32(0))
  for i, print in prints {
    lefts[i] = pair_of(print.left)
    rights[i] = pair_of(print.right)
    energies[i] = u32(distances.dot(lefts[i], lefts[i]) + distances.dot(rights[i], rights[i]))
  }

  Footprints { lefts, rights, energies }
}

// Makes a cell too far wherever its slide is above `limit`. The cells are from frame `row` of these
// footprints to each of `columns`.
pub simd fn Footprints.rule_out<T: Cell>(
  self,
  row: Size,
  columns: Footprints,
  limit: u32,
  edit cells: [T],
) {
  require cells.size % run_size == 0

  (left, right, energy) = (@lefts[row], @rights[row], @energies[row])
  for at in 0..cells.size by run_size {
    lefts = columns.lefts[at..][..run_size]
    rights = columns.rights[at..][..run_size]
    energies = columns.energies[at..][..run_size]
    edit run = cells[at..][..run_size]
    for k in 0..run_size {
      slide = slide_between(lefts[k], rights[k], energies[k], left, right, energy)
      run[k] = if slide > limit { T.too_far } else { run[k] }
    }
  }
}

// Whether a blend of `frames` frames, from `row` of these footprints and `column` of the others,
// has a slide above `limit`.
pub inline fn Footprints.drags(
  self,
  row: Size,
  columns: Footprints,
  column: Size,
  frames: BlendFrames,
  limit: u32,
) -> Bool {
  for at in 0..frames by lanes {
    (a, b) = (@lanes_from(row + at), columns.lanes_from(column + at))
    var slides = [u32(0); lanes]
    for k in 0..lanes {
      slides[k] = slide_between(a.0[k], a.1[k], a.2[k], b.0[k], b.1[k], b.2[k])
    }

    first = masks.first_set_bit(masks.bitmask_x16(k => slides[k] > limit))
    if first < min(frames - at, lanes) { return true }
  }

  false
}

inline fn Footprints.lanes_from(self, at: Size) -> ([i32], [i32], [u32]) {
  (@lefts[at..][..lanes], @rights[at..][..lanes], @energies[at..][..lanes])
}

inline fn slide_between(
  left: i32,
  right: i32,
  energy: u32,
  other_left: i32,
  other_right: i32,
  other_energy: u32,
) -> u32 {
  product = distances.dot(left, other_left) +% distances.dot(right, other_right)
  energy +% other_energy -% 2 *% u32.wrap(product)
}

fn pair_of(position: (i16, i16)) -> i32 { (i32(position.1) << 16) | u16.wrap(position.0) }
