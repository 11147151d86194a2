import cli
import io
import system
import ./library
import ./pose

// Finds where a coach can move smoothly from one exercise animation to another.
data Options { command: Command }

type Command =
  // print the distance between each pair of two clips' frames
  | distances(library: cli.File, row_clip: Text, column_clip: Text)

Options is cli.Cli { command as "COMMAND" }

fn print_distances(folder: cli.File, row_clip: Str, column_clip: Str) {
  loaded = library.load(folder.path())
  rows = loaded.clip_named(row_clip).poses
  columns = loaded.clip_named(column_clip).poses
  io.with_stdout(
    add => for row in rows {
      add(columns.map(column => "{pose.distance(row, column)}").join(",") + "\n")
    }
  )
}

fn run(command: Command) {
  match command {
    :distances(folder, row_clip, column_clip) => print_distances(folder, row_clip, column_clip)
  }
}

fn report_error(exit_code: u8, message: Str) -> u8 {
  io.report(exit_code, "smooth-joins: {system.unquoted_line(message)}")
}

fn main() -> u8 {
  options = cli.read<Options>("smooth-joins") catch e { return cli.report(e) }
  run(options.command) catch failure {
    return match failure {
      library.LibraryError(e) => report_error(2, e.message)
      io.Error(e) => report_error(3, "the output is incomplete: {e}")
    }
  }

  0
}
