// The crossings between two batches. There may be one for each pair of their sections, so a library
// has millions, and each is packed into as few bytes as the tolerance allows.
import masks
import ./blends { Best }

// A crossing's row and column within their sections take this many bits each.
const position_bits = 5
const position_mask = (1 << position_bits) - 1

type EntrySize = u8 where 2 <= it <= 6

// Its rows are the sections of the batch `rows`, and its columns those of the batch `columns`.
pub type Block {
  pub readonly rows: u32,
  pub readonly columns: u32,
  pub readonly least_distance: u32,
  // For each row, a bit for each column that it has a crossing with.
  present: List<u32>,
  entry_size: EntrySize,
  // The crossings, row by row, and then enough padding to read the last as eight bytes.
  entries: List<u8>,
}

// `present` says which sections the crossings are between. Returns none if there aren't any.
pub fn Block.of(rows: Size, columns: Size, present: [u32], crossings: [Best]) -> Block? {
  require present.sum(row => Int(row.count_ones())) == crossings.size

  if crossings.is_empty() { return none }
  var least_distance = u32.max_value(), greatest_distance: u32 = 0
  for crossing in crossings {
    least_distance = min(least_distance, crossing.distance)
    greatest_distance = max(greatest_distance, crossing.distance)
  }

  entry_size = EntrySize((2 * position_bits + greatest_distance.bit_width()).ceil_div(8))
  var entries = List.filled((crossings.size - 1) * entry_size + 8, u8(0))
  for i, Best { row, column, distance } in crossings {
    entry = (Int(distance) << (2 * position_bits)) | (row << position_bits) | column
    entries.store_le64(i * entry_size, u64(entry))
  }

  Block { rows: u32(rows), columns: u32(columns), least_distance, present, entry_size, entries }
}

inline fn Block.crossing(self, index: Size) -> Best {
  entry = Int(@entries.load_le64(index * @entry_size) & ((1 << (8 * @entry_size)) - 1))
  Best {
    row: (entry >> position_bits) & position_mask,
    column: entry & position_mask,
    distance: u32(entry >> (2 * position_bits)),
  }
}

// Calls `visit` with each column that the row has a crossing with, and that crossing.
pub inline fn Block.each_in_row(self, row: Size, visit: fn(Size, Best)) {
  var index = @present[..row].sum(earlier => Int(earlier.count_ones()))
  var columns = u64(@present[row])
  while columns != 0 {
    visit(masks.first_set_bit(columns), @crossing(index))
    columns = masks.clear_first_set_bit(columns)
    index += 1
  }
}

// Calls `visit` with each row that the column has a crossing with, and that crossing.
pub inline fn Block.each_in_column(self, column: Size, visit: fn(Size, Best)) {
  bit = u32(1) << column
  var index = 0
  for row, columns in @present {
    if (columns & bit) != 0 {
      visit(row, @crossing(index + (columns & (bit - 1)).count_ones()))
    }

    index += columns.count_ones()
  }
}
