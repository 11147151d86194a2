import cli
import csv
import io
import system
import ./body { Rig }
import ./clip { BlendFrames }
import ./clip_file
import ./direct_ways { DirectWays }
import ./distances { Packed }
import ./gym { Gym }
import ./join_options { JoinOptions }
import ./library { Catalog, Library, Recordings }
import ./matrix { Matrix }
import ./motion_graph { Join, MotionGraph }
import ./planner { Unplayable }
import ./playback { Step, is_well_placed }
import ./pose { Pose }
import ./routine { Item, Session, Tenths, written_out }
import ./rules { follows_rules, repetitions_played, waits_stay_put }
import ./sequence { Range, Sequence, is_playable, repetitions_done }
import ./smoothness { Smoothness }
import ./timeline { Row, Timeline }

// Finds where a coach can move smoothly from one exercise animation to another.
data Options { command: Command }

type Command =
  // print the clip ranges and blends that play a routine, such as squat:3x10,rest=30
  | plan(library: cli.File, routine: Routine, PlayOptions, JoinOptions)
  // play a routine, and print the joint positions as one clip
  | render(library: cli.File, routine: Routine, PlayOptions, JoinOptions)
  // print when each of a routine's repetitions is played, as CSV
  | timeline(library: cli.File, routine: Routine, PlayOptions, JoinOptions)
  // list the joins that are kept, as CSV
  | joins(library: cli.File, JoinOptions)
  // print the distance between each pair of two clips' frames
  | distances(library: cli.File, row_clip: Text, column_clip: Text)

type Routine = List<Text> where it.size > 0

data PlayOptions {
  lead_in: Text = "0",  // how long the coach is shown before the first repetition
}

Options is cli.Cli { command as "COMMAND" }
PlayOptions is cli.Cli { lead_in as "--lead-in SECONDS" }

data Refusal { exit_code: u8, message: Text }

fn PlayOptions.lead_in_time(self) -> Tenths {
  routine.parse_time(@lead_in) else fail Refusal {
    exit_code: 2,
    message: "--lead-in must be from 0 to 600 seconds, with at most one decimal place",
  }
}

// The graph is dropped once this returns.
fn plan_routine(
  catalog: Catalog,
  items: [Item],
  lead_in: Tenths,
  smoothness: Smoothness,
) -> (Library, Sequence) {
  claim if succeeds { catalog.lists(result.0.clips) }
  claim if succeeds {
    is_playable(result.0.clips, result.1.ranges, result.1.waits, result.1.blend_frames)
      and repetitions_done(result.0.clips, result.1.ranges) == written_out(items)
  }

  session = Session.of(items, lead_in)
  gym = Gym.load(catalog, smoothness, needs_stills: session.asks_for_time())
  var direct = DirectWays.new(gym.loaded, gym.stills, smoothness, gym.costs)
  sequence = planner.plan(gym, session, (sources, goals) => {
    direct.advance(catalog, sources, goals)
  }) catch Unplayable(reason) {
    fail explain(reason, gym.loaded)
  }

  (take gym.loaded, sequence)
}

// A routine's steps and their timing, with the joint positions of the clips that they use.
data Performance { loaded: Library, recordings: Recordings, steps: List<Step>, timing: Timeline }

fn rehearse(folder: cli.File, items: [Item], lead_in: Tenths, options: JoinOptions) -> Performance {
  claim if succeeds {
    any library.open(_) returned opened { opened.lists(result.loaded.clips) }
  }

  // The steps play just the routine's repetitions, in order, and keep to the rules for joins.
  claim if succeeds {
    repetitions_played(result.loaded.clips, result.steps) == written_out(items)
  }

  claim if succeeds { follows_rules(result.loaded.clips, result.steps) }
  claim if succeeds { waits_stay_put(result.steps) }

  // The steps leave the time that was asked for between each two repetitions, and no more than the
  // lead-in before the first.
  claim if succeeds {
    result.timing.describes(result.loaded.clips, result.steps)
      and result.timing.keeps_time(Session.of(items, lead_in), result.loaded.rig.frame_rate)
  }

  // Each blend keeps to the tolerance, and to the limit on dragging a planted foot, and has passed
  // the trial of its feet.
  claim if succeeds {
    every step in result.steps {
      options.smoothness(result.loaded.rig).allows(result.loaded, result.recordings, step)
    }
  }

  // A blend within one clip doesn't move it, if its two sides fit as they were recorded.
  claim if succeeds {
    every step in result.steps {
      is_well_placed(result.loaded, result.recordings, options.smoothness(result.loaded.rig), step)
    }
  }

  catalog = library.open(folder.path())
  (loaded, sequence) = plan_routine(catalog, items, lead_in, options.smoothness(catalog.rig))
  recordings = catalog.recordings(loaded, Set.of(sequence.ranges.map(it => it.clip)).keys())
  steps = playback.steps(loaded, recordings, options.smoothness(loaded.rig), sequence)
  if not options.smoothness(loaded.rig).check(loaded, recordings, steps) {
    panic("the planned blends are smooth")
  }

  timing = Timeline.of(loaded.clips, steps)
  if not timing.check(Session.of(items, lead_in), loaded.rig.frame_rate) {
    panic("the planned lead-in, rests and pauses are as long as was asked for")
  }

  Performance { loaded, recordings, steps, timing }
}

fn explain(reason: Unplayable, loaded: Library) -> Refusal {
  message = match reason {
    :unknown_exercise(name) => "the library has no exercise named {name}"
    :dead_end(name) => "missing transition out of {name}: it's a dead end, since no smooth join "
      + "leads from it to an exercise that can be repeated"
    :missing_transition(gap) =>
      "missing transition from {gap.from} to {gap.to}, after repetition {gap.done}: "
        + "nothing leads smoothly from frame {gap.leaving.end} of {loaded.clips[gap.leaving.clip].name} "
        + "to frame {gap.entering.start} of {loaded.clips[gap.entering.clip].name}"
    :no_place_to_wait(gap) =>
      "no place to wait between {gap.from} and {gap.to}, after repetition {gap.done}"
  }

  Refusal { exit_code: if reason is :unknown_exercise(_) { 2 } else { 1 }, message }
}

fn print_plan(folder: cli.File, items: [Item], lead_in: Tenths, options: JoinOptions) {
  claim before Stdout.write(_) { rehearse returned _ }

  // It prints a line for each step that was rehearsed, and nothing else.
  claim if succeeds {
    any rehearse(_, asked, lead, chosen) returned done {
      asked == items
        and lead == lead_in
        and chosen == options
        and io.printed() == plan_text(done.loaded, done.steps)
    }
  }

  Performance { loaded, steps, .. } = rehearse(folder, items, lead_in, options)
  write_plan(loaded, steps)
}

spec fn plan_text(loaded: Library, steps: [Step]) -> [u8] {
  steps.flat_map(step => step.json(loaded).bytes + "\n")
}

fn write_plan(loaded: Library, steps: [Step]) {
  claim if succeeds { io.printed() == plan_text(loaded, steps) }

  io.with_stdout(add => for step in steps { add(step.json(loaded) + "\n") })
}

fn print_frames(folder: cli.File, items: [Item], lead_in: Tenths, options: JoinOptions) {
  claim before Stdout.write(_) { rehearse returned _ }

  // It prints a header, and then a row for each frame of each step that was rehearsed.
  claim if succeeds {
    any rehearse(_, asked, lead, chosen) returned done {
      asked == items
        and lead == lead_in
        and chosen == options
        and io.printed() == clip_text(done.loaded, done.recordings, done.steps)
    }
  }

  Performance { loaded, recordings, steps, .. } = rehearse(folder, items, lead_in, options)
  write_frames(loaded, recordings, steps)
}

spec fn clip_text(loaded: Library, recordings: Recordings, steps: [Step]) -> [u8] {
  clip_file.header(loaded.rig.skeleton.joints).bytes
    + steps.flat_map(step => clip_file.rows(step.frames(recordings)).bytes)
}

fn write_frames(loaded: Library, recordings: Recordings, steps: [Step]) {
  claim if succeeds { io.printed() == clip_text(loaded, recordings, steps) }

  io.with_stdout(add => {
    add(clip_file.header(loaded.rig.skeleton.joints))
    for step in steps { add(clip_file.rows(step.frames(recordings))) }
  })
}

fn print_timeline(folder: cli.File, items: [Item], lead_in: Tenths, options: JoinOptions) {
  claim before Stdout.write(_) { rehearse returned _ }

  // It prints a header, and then the rows for the steps that were rehearsed.
  claim if succeeds {
    any rehearse(_, asked, lead, chosen) returned done {
      asked == items
        and lead == lead_in
        and chosen == options
        and io.printed() == timeline_text(done.timing.rows(Session.of(items, lead_in).repetitions))
    }
  }

  Performance { timing, .. } = rehearse(folder, items, lead_in, options)
  write_rows(timing.rows(Session.of(items, lead_in).repetitions))
}

spec fn timeline_text(rows: [Row]) -> [u8] {
  timeline.header.bytes + rows.flat_map(row => row.line().bytes)
}

fn write_rows(rows: [Row]) {
  claim if succeeds { io.printed() == timeline_text(rows) }

  io.with_stdout(add => {
    add(timeline.header)
    for row in rows { add(row.line()) }
  })
}

fn print_joins(folder: cli.File, options: JoinOptions) {
  catalog = library.open(folder.path())
  Gym { loaded, motion, .. } =
    Gym.load(catalog, options.smoothness(catalog.rig), needs_stills: false)
  var writer = csv.Writer.for_programs(',', line_ending: :lf)
  io.with_stdout(add => {
    add("from_clip,from_frame,to_clip,to_frame,frames,distance\n")
    for junction in motion.junctions {
      for join in motion.joins_from(junction) {
        if not is_safe(loaded, motion, join) { panic("a kept join follows the rules") }
        for spot in [join.from, join.to] {
          writer.write_cell(loaded.clips[spot.clip].name)
          writer.write_cell("{spot.frame}")
        }

        writer.write_cell("{motion.blend_frames}")
        writer.write_cell("{join.distance}")
        add(writer.take_text())
      }
    }
  })
}

// The check that a sequence's blends get, for protected parts and planted feet.
fn is_safe(loaded: Library, motion: MotionGraph, join: Join) -> Bool {
  before = Range { clip: join.from.clip, start: join.from.frame, end: join.from.frame }
  after = Range { clip: join.to.clip, start: motion.landing(join), end: motion.landing(join) }
  sequence.check_blend(loaded.clips, before, after, motion.blend_frames)
}

fn print_distances(folder: cli.File, row_clip: Str, column_clip: Str) {
  catalog = library.open(folder.path())
  (loaded, poses) = catalog.load((capture, _) => {
    is_wanted = capture.clip.name == row_clip or capture.clip.name == column_clip
    if is_wanted { capture.poses(catalog.rig, 0, capture.clip.length()) } else { List<Pose>() }
  })

  rows = poses[loaded.index_of(row_clip)]
  columns = Packed.of(poses[loaded.index_of(column_clip)])
  var matrix = Matrix<u32>.new()
  matrix.reset(distances.lanes, columns.count)

  // A few rows at a time, since two long clips have more pairs than memory would hold.
  io.with_stdout(
    add => for band in rows.chunks(distances.lanes) {
      distances.fill_panel(Packed.of(band), 0, columns, edit matrix)
      for row in 0..band.size {
        add(List.filled_by(columns.count, column => "{matrix.at(row, column)}").join(",") + "\n")
      }
    }
  )
}

fn run(command: Command) {
  match command {
    :plan(folder, words, play, options) =>
      print_plan(folder, routine.parse(words), play.lead_in_time(), options)
    :render(folder, words, play, options) =>
      print_frames(folder, routine.parse(words), play.lead_in_time(), options)
    :timeline(folder, words, play, options) =>
      print_timeline(folder, routine.parse(words), play.lead_in_time(), options)
    :joins(folder, options) => print_joins(folder, options)
    :distances(folder, row_clip, column_clip) => print_distances(folder, row_clip, column_clip)
  }
}

fn report_error(exit_code: u8, message: Str) -> u8 {
  io.report(exit_code, "smooth-joins: {system.unquoted_line(message)}")
}

fn main() -> u8 {
  options = cli.read<Options>("smooth-joins") catch e { return cli.report(e) }
  run(options.command) catch failure {
    return match failure {
      Refusal(e) => report_error(e.exit_code, e.message)
      routine.RoutineError(e) => report_error(2, "{e.word} in ROUTINE {e.problem.message}")
      library.LibraryError(e) => report_error(2, e.message)
      io.Error(e) => report_error(3, "the output is incomplete: {e}")
    }
  }

  0
}
