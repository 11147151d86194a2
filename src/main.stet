import cli
import csv
import io
import system
import ./clip { BlendFrames }
import ./clip_file
import ./costs { Costs }
import ./crossings { Smoothness }
import ./distances { Packed }
import ./library { Library }
import ./matrix { Matrix }
import ./motion_graph { MotionGraph }
import ./planner { Unplayable }
import ./playback { Step }
import ./routine

// Finds where a coach can move smoothly from one exercise animation to another.
data Options { command: Command }

type Command =
  // print the clip ranges and blends that play a routine, such as squat:3 lunge:2
  | plan(library: cli.File, routine: Routine, JoinOptions)
  // play a routine, and print the joint positions as one clip
  | render(library: cli.File, routine: Routine, JoinOptions)
  // list the joins that are kept, as CSV
  | joins(library: cli.File, JoinOptions)
  // print the distance between each pair of two clips' frames
  | distances(library: cli.File, row_clip: Text, column_clip: Text)

type Routine = List<routine.Item> where it.size > 0

data JoinOptions {
  blend: BlendFrames?,  // how long a blend lasts (default: a quarter of a second)
  tolerance: u16 = 25,  // how far apart two blended poses may be, as a root mean square over joints
}

Options is cli.Cli { command as "COMMAND" }
JoinOptions is cli.Cli { blend as "--blend FRAMES", tolerance as "--tolerance MM" }

data Refusal { exit_code: u8, message: Text }

fn JoinOptions.smoothness(self, loaded: Library) -> Smoothness {
  blend_frames = @blend else loaded.frame_rate.ceil_div(4)
  Smoothness {
    blend_frames,
    max_slide: loaded.planted.max_slide(blend_frames, loaded.frame_rate),
    max_distance: Int(@tolerance).pow(2) * loaded.skeleton.joints.size,
  }
}

fn build_graph(loaded: Library, smoothness: Smoothness) -> MotionGraph {
  found = crossings.find(loaded.clips, smoothness)
  MotionGraph.new(loaded.clips, found, smoothness.blend_frames)
}

fn plan_steps(loaded: Library, items: Routine, options: JoinOptions) -> List<Step> {
  smoothness = options.smoothness(loaded)
  motion = build_graph(loaded, smoothness)
  costs = Costs { frame_rate: loaded.frame_rate, max_distance: smoothness.max_distance }
  sequence = planner.plan(loaded.clips, motion, costs, routine.repetitions(items)) catch reason {
    fail explain(reason, loaded)
  }

  playback.steps(loaded, sequence)
}

fn explain(reason: Unplayable, loaded: Library) -> Refusal {
  message = match reason {
    :unknown_exercise(name) => "the library has no exercise named {name}"
    :dead_end(name) => "missing transition out of {name}: it's a dead end, since no smooth join "
      + "leads from it to an exercise that can be repeated"
    :missing_transition(gap) =>
      "missing transition from {gap.from} to {gap.to}, after repetition {gap.done}: "
        + "nothing leads smoothly from frame {gap.leaving.end} of {loaded.clips[gap.leaving.clip].name} "
        + "to frame {gap.entering.start} of {loaded.clips[gap.entering.clip].name}"
  }

  Refusal { exit_code: if reason is :unknown_exercise(_) { 2 } else { 1 }, message }
}

fn print_plan(folder: cli.File, items: Routine, options: JoinOptions) {
  loaded = library.load(folder.path())
  steps = plan_steps(loaded, items, options)
  io.with_stdout(add => for step in steps { add(step.json(loaded) + "\n") })
}

fn print_frames(folder: cli.File, items: Routine, options: JoinOptions) {
  loaded = library.load(folder.path())
  steps = plan_steps(loaded, items, options)
  io.with_stdout(add => {
    add(clip_file.header(loaded.skeleton.joints))
    for step in steps {
      for frame in step.frames(loaded) { add(clip_file.row(frame)) }
    }
  })
}

fn print_joins(folder: cli.File, options: JoinOptions) {
  loaded = library.load(folder.path())
  motion = build_graph(loaded, options.smoothness(loaded))
  var writer = csv.Writer.for_programs(',', line_ending: :lf)
  io.with_stdout(add => {
    add("from_clip,from_frame,to_clip,to_frame,frames,distance\n")
    for junction in motion.junctions {
      for join in motion.joins_from(junction) {
        for spot in [join.from, join.to] {
          writer.write_cell(loaded.clips[spot.clip].name)
          writer.write_cell("{spot.frame}")
        }

        writer.write_cell("{motion.blend_frames}")
        writer.write_cell("{join.distance}")
        add(writer.take_text())
      }
    }
  })
}

fn print_distances(folder: cli.File, row_clip: Str, column_clip: Str) {
  loaded = library.load(folder.path())
  rows = loaded.clip_named(row_clip).poses
  columns = Packed.of(loaded.clip_named(column_clip).poses)
  var matrix = Matrix.new()
  matrix.reset(distances.lanes, columns.count)

  // A few rows at a time, since two long clips have more pairs than memory would hold.
  io.with_stdout(
    add => for band in rows.chunks(distances.lanes) {
      distances.fill_panel(Packed.of(band), 0, columns, edit matrix)
      for row in 0..band.size {
        add(List.filled_by(columns.count, column => "{matrix.at(row, column)}").join(",") + "\n")
      }
    }
  )
}

fn run(command: Command) {
  match command {
    :plan(folder, items, options) => print_plan(folder, items, options)
    :render(folder, items, options) => print_frames(folder, items, options)
    :joins(folder, options) => print_joins(folder, options)
    :distances(folder, row_clip, column_clip) => print_distances(folder, row_clip, column_clip)
  }
}

fn report_error(exit_code: u8, message: Str) -> u8 {
  io.report(exit_code, "smooth-joins: {system.unquoted_line(message)}")
}

fn main() -> u8 {
  options = cli.read<Options>("smooth-joins") catch e { return cli.report(e) }
  run(options.command) catch failure {
    return match failure {
      Refusal(e) => report_error(e.exit_code, e.message)
      library.LibraryError(e) => report_error(2, e.message)
      io.Error(e) => report_error(3, "the output is incomplete: {e}")
    }
  }

  0
}
