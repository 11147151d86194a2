// A clip's file is CSV with a row for each frame, and columns such as head.x for each joint.
import csv
import ./recording { Frame, Recording }

pub type FileError = no_column(Text) | bad_number(line: Size, column: Text)

FileError is Shown {
  fn text(self) -> Text {
    match self {
      :no_column(name) => "there's no column {name}"
      :bad_number(line, column) =>
        "line {line}: {column} isn't a 32-bit whole number of millimetres"
    }
  }
}

fn column_names(joints: [Text]) -> List<Text> {
  var names = List<Text>()
  for joint in joints {
    for axis in ["x", "y", "z"] { names.push("{joint}.{axis}") }
  }

  names
}

// Columns are found by name, and any others are ignored.
pub fn parse(text: Str, joints: [Text]) -> Recording {
  require joints.size > 0

  var reader = csv.named_reader(text, ',')
  columns =
    column_names(joints).map(name => reader.names.find(name) else fail FileError.no_column(name))

  var coordinates = List<i32>()
  while reader.next() {
    start = coordinates.size
    coordinates.grow_by(columns.size, 0)
    for i, column in columns {
      coordinates[start + i % 3 * joints.size + i / 3] = coordinate(reader, column)
    }
  }

  Recording { joints: joints.size, coordinates }
}

// Fractions are refused, since a file in metres would round to poses that all look alike.
fn coordinate(reader: csv.Reader, column: Size) -> i32 {
  if reader.row[column].trim().to_int() is some(number) and i32.of(number) is some(millimetres) {
    return millimetres
  }

  fail FileError.bad_number(line: reader.line, column: reader.names[column])
}

pub fn header(joints: [Text]) -> Text {
  var writer = csv.Writer.for_programs(',', line_ending: :lf)
  writer.write_row(column_names(joints))
  writer.take_text()
}

pub fn row(frame: Frame) -> Text {
  var cells = List<Text>()
  for point in frame {
    for value in [point.x, point.y, point.z] {
      cells.push("{value.round().to_int() else panic("a position is finite")}")
    }
  }

  cells.join(",") + "\n"
}
