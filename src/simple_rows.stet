// Reads the rows of a clip's file in vector code, if they're as simple as nearly all are. Anything
// else is left to the CSV reader, including every mistake.
//
// A simple row has no quotes, no spaces and only ASCII. Each cell that's wanted is a whole number
// of up to seven characters.
import masks

const block_size = 64
const word_size = 8
const lanes = 8

// What a cell reads as if it isn't such a number.
const not_simple = i32.min_value()

type Reader {
  cell_count: Size,
  wanted: [u32],
  // For each cell of a row, the eight bytes that it ends with, and then its number.
  words: List<u64>,
  numbers: List<i32>,
  values: List<i32> = [],
}

// Returns the `wanted` cells of each row from `start` on, which has to follow a line break.
pub fn read(text: [u8], start: Size, cell_count: Size, wanted: [u32]) -> List<i32>? {
  require word_size <= start <= text.size

  var reader = Reader {
    cell_count,
    wanted,
    words: List.filled(cell_count + block_size, 0),
    numbers: List.filled(cell_count + lanes, 0),
  }

  // Whole blocks are read, so the last rows come from a copy that has room after them.
  safe = text[..max(text.size - block_size, start)]
  end = (try safe.find_last('\n')) + 1
  last_rows = concat([text[end - word_size..], "\n", [u8(0); block_size]])
  if text.last() == '\r' { return none }
  if reader.read_rows(text, start, end)
      and reader.read_rows(last_rows, word_size, last_rows.size - block_size) {
    return take reader.values
  }

  none
}

// Returns false if a row isn't simple.
simd fn Reader.read_rows(edit self, text: [u8], start: Size, end: Size) -> Bool {
  var at = start
  while at < end {
    stop = split_row(text, at, @cell_count, edit @words) else return false
    is_blank = stop == at
    at = stop + if text[stop] == '\r' { 2 } else { 1 }
    if text[at - 1] != '\n' { return false }
    if is_blank { continue }

    for cell in 0..@cell_count by lanes {
      words = @words[cell..][..lanes]
      edit numbers = @numbers[cell..][..lanes]
      for k in 0..lanes { numbers[k] = number_in(words[k]) }
    }

    size = @values.size
    @values.grow_by(@wanted.size, 0)
    if not pick(@numbers, @wanted, edit @values[size..]) { return false }
  }

  true
}

// Finds the word that each cell ends with, and returns where the row stops, which is at its first
// byte that isn't simple. Returns none unless the row is blank or has `cell_count` cells.
inline fn split_row(text: [u8], start: Size, cell_count: Size, edit words: [u64]) -> Size? {
  var at = start, count = 0
  while count < cell_count {
    window = text[at - word_size..][..word_size + block_size]
    block = window[word_size..]
    stops = masks.bitmask_x64(k => i8.wrap(block[k]) <= '"')
    up_to_stop = stops ^ (stops -% 1)
    var ends = (masks.bitmask_x64(k => block[k] == ',') | stops) & up_to_stop
    edit out = words[count..][..block_size]
    found = ends.count_ones()

    // A fixed number of cells needs no branches. Any words past the last cell are ignored.
    for i in 0..16 {
      out[i] = window.load_le64(masks.first_set_bit(ends))
      ends = masks.clear_first_set_bit(ends)
    }

    for i in 16..found {
      out[i] = window.load_le64(masks.first_set_bit(ends))
      ends = masks.clear_first_set_bit(ends)
    }

    count += found
    if stops != 0 {
      stop = at + masks.first_set_bit(stops)
      return if count == cell_count or stop == start { stop } else { none }
    }

    at += block_size
  }

  none
}

const each_byte: u64 = 0x0101_0101_0101_0101

// The number that a word of ASCII ends with, if that's the whole of a cell.
inline fn number_in(word: u64) -> i32 {
  values = word ^ (each_byte * '0')
  var others = (((values +% each_byte * 0x76) | values) >> 7) & each_byte
  others = (others <<% 8) -% others
  others |= others >> 8
  others |= others >> 16
  others |= others >> 32

  // `others` now covers every byte before the digits. These each cover one.
  sign = others ^ (others >> 8)
  is_negative = ((word ^ (each_byte * '-')) & sign) == 0
  separator = if is_negative { sign >> 8 } else { sign }
  is_separated = (((word ^ (each_byte * ',')) & separator) == 0)
    | (((word ^ (each_byte * '\n')) & separator) == 0)
  is_number = is_separated & (separator != 0) & (others != u64.max_value())

  // Neighboring digits are combined into twos, then fours and then all eight.
  digits = values & ~others
  twos = (digits *% 10 +% (digits >> 8)) & 0x00ff_00ff_00ff_00ff
  fours = (twos *% 100 +% (twos >> 16)) & 0x0000_ffff_0000_ffff
  size = (fours & 0xffff) *% 10_000 +% (fours >> 32)
  i32.wrap(
    if not is_number { u64.wrap(not_simple) } else if is_negative { 0 -% size } else { size }
  )
}

// Returns false if a wanted cell isn't a simple number.
inline fn pick(numbers: [i32], wanted: [u32], edit out: [i32]) -> Bool {
  require out.size == wanted.size

  for i, cell in wanted { out[i] = numbers[cell] }
  var least: i32 = 0
  for value in out { least = min(least, value) }
  least != not_simple
}
