import chip
import cli
import io
import system
import ./distances { Matrix, Packed }
import ./library

// Finds where a coach can move smoothly from one exercise animation to another.
data Options { command: Command }

type Command =
  // print the distance between each pair of two clips' frames
  | distances(library: cli.File, row_clip: Text, column_clip: Text)

Options is cli.Cli { command as "COMMAND" }

fn print_distances(folder: cli.File, row_clip: Str, column_clip: Str) {
  loaded = library.load(folder.path())
  rows = loaded.clip_named(row_clip).poses
  column_poses = loaded.clip_named(column_clip).poses
  columns = Packed.of(column_poses.size, i => column_poses[i])
  var matrix = Matrix.new(Chip.vector_width())

  // A few rows at a time, since two long clips have more pairs than memory would hold.
  io.with_stdout(
    add => for band in rows.chunks(distances.lanes) {
      matrix.compare(Packed.of(band.size, i => band[i]), columns)
      for row in 0..band.size {
        add(List.filled_by(columns.count, column => "{matrix.at(row, column)}").join(",") + "\n")
      }
    }
  )
}

fn run(command: Command) {
  match command {
    :distances(folder, row_clip, column_clip) => print_distances(folder, row_clip, column_clip)
  }
}

fn report_error(exit_code: u8, message: Str) -> u8 {
  io.report(exit_code, "smooth-joins: {system.unquoted_line(message)}")
}

fn main() -> u8 {
  options = cli.read<Options>("smooth-joins") catch e { return cli.report(e) }
  run(options.command) catch failure {
    return match failure {
      library.LibraryError(e) => report_error(2, e.message)
      io.Error(e) => report_error(3, "the output is incomplete: {e}")
    }
  }

  0
}
