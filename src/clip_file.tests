import random
import vectors { vec3 }
import ./figures { frames_of }

test "columns are found by name" {
  text = "time,\"a.z\",a.y,a.x\r\n0.00,3,2,1\r\n0.03, -6,5,4\r\n"
  expect frames_of(parse(text, ["a"])) == [[vec3(1.0, 2.0, 3.0)], [vec3(4.0, 5.0, -6.0)]]
  expect parse(text, ["a", "b"]) fails FileError.no_column("b.x")
}

test "a position is a whole number" {
  cell = each("1.7", "", "NaN", "2147483648")
  expect parse("a.x,a.y,a.z\n1,2,3\n1,{cell},3\n", ["a"]) fails FileError.bad_number(
    line: 3,
    column: "a.y",
  )
}

test "what's written reads back" (points: List<(i32, i32, i32)>) {
  frames: List<Frame> = points.map(((x, y, z)) => [vec3(F64(x), F64(y), F64(z))])
  text = header(["a, b"]) + frames.map(frame => row(frame)).join("")
  expect frames_of(parse(text, ["a, b"])) == frames
}

// Returns whether the vector code read the rows. If it did, the CSV reader has to agree.
fn is_read_as_simple(text: Str) -> Bool {
  var reader = csv.named_reader(text, ',') catch _ { return false }
  columns = column_names(["a"]).map(name => reader.names.find(name) else panic("it has the column"))
  simple = read_simple_rows(text, reader.names.size, columns) else return false
  expect read_any_rows(edit reader, columns) == simple
  true
}

const simple_numbers: List<Text> = ["0", "-0", "7", "-12", "007", "1234", "9999999", "-999999"]

const other_cells: List<Text> = [
  "",
  "-",
  "--1",
  "1-",
  "1-2",
  "+1",
  "1.5",
  "1e3",
  "x1",
  "/",
  ":",
  "é1",
  " 1",
  "1 ",
  "12345678",
  "-1234567",
  "123456789",
  "\"1\"",
  "\"",
  "1\r",
  "\r",
  "\n",
  "1\n",
  "1,2",
  "\u{0}",
]

// The wanted columns come in any order, among up to 40 others.
fn random_table(edit rng: random.Rng) -> List<List<Text>> {
  var names = column_names(["a"]) + List.filled_by(rng.below(41), i => "extra{i}")
  rng.shuffle(edit names)
  longest = 1 + rng.below(simple_numbers.size)
  [names] + List.filled_by(rng.below(6), _ => names.map(name => {
    if rng.below(3) == 0 and longest > 1 { return "{rng.below(200_000) - 100_000}" }
    if rng.below(9) == 0 and name.starts_with("extra") { return other_cells[rng.below(11)] }
    simple_numbers[rng.below(longest)]
  }))
}

fn text_of(edit rng: random.Rng, rows: [List<Text>]) -> Text {
  line_break = ["\n", "\r\n", "\n\n"][rng.below(3)]
  ending = if rows.size == 1 or rng.below(2) == 0 { line_break } else { "" }
  rows.map(cells => cells.join(",")).join(line_break) + ending
}

test "simple rows are read by the vector code" (seed: u32) {
  var rng = random.new(seed)
  rows = random_table(edit rng)
  expect is_read_as_simple(text_of(edit rng, rows))
}

test "the vector code agrees with the CSV reader about any row, or leaves it alone" (seed: u32) {
  var rng = random.new(seed)
  rows = random_table(edit rng)
  if rows.size == 1 { return }
  for cell in other_cells {
    var changed = copy rows
    edit cells = changed[1 + rng.below(rows.size - 1)]
    cells[rng.below(cells.size)] = cell
    _ = is_read_as_simple(text_of(edit rng, changed))
  }
}

test "the last cell of a file may be anything" {
  _ = is_read_as_simple("a.x,a.y,a.z\n1,2,{each(other_cells)}")
}

test "the rows start after the header, wherever that ends" {
  expect is_read_as_simple("\u{feff}\"a.x\",a.y,a.z,é\n1,2,3,4\n")
  expect not is_read_as_simple("\na.x,a.y,a.z\n1,2,3\n")
  expect not is_read_as_simple("a.x,a.y,a.z,\"\n1,2,3,4\n\"\n")
}
