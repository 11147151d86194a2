// A clip's file is CSV with a row for each frame, and columns such as head.x for each joint.
import csv
import ./recording { Frame, Recording }
import ./simple_rows

pub type FileError = no_column(Text) | bad_number(line: Size, column: Text)

FileError is Shown {
  fn text(self) -> Text {
    match self {
      :no_column(name) => "there's no column {name}"
      :bad_number(line, column) =>
        "line {line}: {column} isn't a 32-bit whole number of millimetres"
    }
  }
}

fn column_names(joints: [Text]) -> List<Text> {
  var names = List<Text>()
  for joint in joints {
    for axis in ["x", "y", "z"] { names.push("{joint}.{axis}") }
  }

  names
}

// Columns are found by name, and any others are ignored.
pub fn parse(text: Str, joints: [Text]) -> Recording {
  require joints.size > 0

  var reader = csv.named_reader(text, ',')
  columns =
    column_names(joints).map(name => reader.names.find(name) else fail FileError.no_column(name))

  coordinates =
    read_simple_rows(text, reader.names.size, columns) else read_any_rows(edit reader, columns)
  Recording { joints: joints.size, coordinates }
}

// Where a recording keeps the value of each of `column_names` within a frame.
fn place_in_frame(index: Size, count: Size) -> Size { index % 3 * (count / 3) + index / 3 }

fn read_simple_rows(text: Str, cell_count: Size, columns: [Int]) -> List<i32>? {
  // The first line is the header, unless it's blank or a quoted name goes on to the next.
  (first_line, rest) = text.cut('\n')
  if rest is none or not first_line.has(',') or first_line.count("\"") % 2 == 1 { return none }
  var wanted = List.filled(columns.size, u32(0))
  for i, column in columns { wanted[place_in_frame(i, columns.size)] = try u32.of(column) }
  simple_rows.read(text, first_line.size + 1, cell_count, wanted)
}

fn read_any_rows(edit reader: csv.Reader, columns: [Int]) -> List<i32> {
  var coordinates = List<i32>()
  while reader.next() {
    start = coordinates.size
    coordinates.grow_by(columns.size, 0)
    for i, column in columns {
      coordinates[start + place_in_frame(i, columns.size)] = coordinate(reader, column)
    }
  }

  coordinates
}

// Fractions are refused, since a file in metres would round to poses that all look alike.
fn coordinate(reader: csv.Reader, column: Size) -> i32 {
  if reader.row[column].trim().to_int() is some(number) and i32.of(number) is some(millimetres) {
    return millimetres
  }

  fail FileError.bad_number(line: reader.line, column: reader.names[column])
}

pub fn header(joints: [Text]) -> Text {
  var writer = csv.Writer.for_programs(',', line_ending: :lf)
  writer.write_row(column_names(joints))
  writer.take_text()
}

pub fn rows(frames: [Frame]) -> Text {
  claim result.bytes == frames.flat_map(frame => row(frame).bytes)

  var text = ""
  for frame in frames { text.add(row(frame)) }
  text
}

pub fn row(frame: Frame) -> Text {
  var cells = List<Text>()
  for point in frame {
    for value in [point.x, point.y, point.z] {
      cells.push("{value.round().to_int() else panic("a position is finite")}")
    }
  }

  cells.join(",") + "\n"
}
