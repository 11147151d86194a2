import cli
import io
import system
import ./gym { Gym }
import ./join_options { JoinOptions }
import ./library
import ./printing { Format, performance_text, write_distances, write_joins, write_performance }
import ./refusal { Refusal }
import ./rehearsal { Request, rehearse }
import ./routine { Tenths }

// Finds where a coach can move smoothly from one exercise animation to another.
data Options { command: Command }

type Command =
  // print the clip ranges and blends that play a routine, such as squat:3x10,rest=30
  | plan(library: cli.File, routine: Routine, PlayOptions, JoinOptions)
  // play a routine, and print the joint positions as one clip
  | render(library: cli.File, routine: Routine, PlayOptions, JoinOptions)
  // print when each of a routine's repetitions is played, as CSV
  | timeline(library: cli.File, routine: Routine, PlayOptions, JoinOptions)
  // list the joins that are kept, as CSV
  | joins(library: cli.File, JoinOptions)
  // print the distance between each pair of two clips' frames
  | distances(library: cli.File, row_clip: Text, column_clip: Text)

type Routine = List<Text> where it.size > 0

data PlayOptions {
  lead_in: Text = "0",  // how long the coach is shown before the first repetition
}

Options is cli.Cli { command as "COMMAND" }
PlayOptions is cli.Cli { lead_in as "--lead-in SECONDS" }

fn PlayOptions.lead_in_time(self) -> Tenths {
  routine.parse_time(@lead_in) else fail Refusal {
    exit_code: 2,
    message: "--lead-in must be from 0 to 600 seconds, with at most one decimal place",
  }
}

fn request_of(folder: cli.File, words: [Text], play: PlayOptions, options: JoinOptions) -> Request {
  Request {
    folder: folder.path(),
    items: routine.parse(words),
    lead_in: play.lead_in_time(),
    options,
  }
}

fn print_routine(request: Request, format: Format) {
  claim before Stdout.write(_) { rehearse returned _ }

  // It prints what was rehearsed for this request, and nothing else.
  claim if succeeds {
    any rehearse(asked) returned done {
      identical(asked, request) and io.printed() == performance_text(done, format)
    }
  }

  write_performance(rehearse(request), format)
}

fn print_joins(folder: cli.File, options: JoinOptions) {
  catalog = library.open(folder.path())
  write_joins(Gym.load(catalog, options.smoothness(catalog.rig), needs_stills: false))
}

fn print_distances(folder: cli.File, row_clip: Str, column_clip: Str) {
  (loaded, poses) = library.open(folder.path()).load_poses([row_clip, column_clip])
  write_distances(poses[loaded.index_of(row_clip)], poses[loaded.index_of(column_clip)])
}

fn run(command: Command) {
  match command {
    :plan(folder, words, play, options) =>
      print_routine(request_of(folder, words, play, options), :steps)
    :render(folder, words, play, options) =>
      print_routine(request_of(folder, words, play, options), :frames)
    :timeline(folder, words, play, options) =>
      print_routine(request_of(folder, words, play, options), :timeline)
    :joins(folder, options) => print_joins(folder, options)
    :distances(folder, row_clip, column_clip) => print_distances(folder, row_clip, column_clip)
  }
}

fn report_error(exit_code: u8, message: Str) -> u8 {
  io.report(exit_code, "smooth-joins: {system.unquoted_line(message)}")
}

fn main() -> u8 {
  options = cli.read<Options>("smooth-joins") catch e { return cli.report(e) }
  run(options.command) catch failure {
    return match failure {
      Refusal(e) => report_error(e.exit_code, e.message)
      routine.RoutineError(e) => report_error(2, "{e.word} in ROUTINE {e.problem.message}")
      library.LibraryError(e) => report_error(2, e.message)
      io.Error(e) => report_error(3, "the output is incomplete: {e}")
    }
  }

  0
}
