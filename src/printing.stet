// What each command writes to standard output.
import csv
import io
import ./clip_file
import ./distances { Packed }
import ./gym { Gym }
import ./library { Library, Recordings }
import ./matrix { Matrix }
import ./playback { Step }
import ./pose { Pose }
import ./rehearsal { Performance }
import ./timeline { Row }

// The output of plan, render and timeline.
pub type Format = steps | frames | timeline

pub spec fn performance_text(done: Performance, format: Format) -> [u8] {
  match format {
    :steps => plan_text(done.loaded, done.steps)
    :frames => clip_text(done.loaded, done.recordings, done.steps)
    :timeline => timeline_text(done.timing.rows(done.session.repetitions))
  }
}

pub fn write_performance(done: Performance, format: Format) {
  claim if succeeds { io.printed() == performance_text(done, format) }

  match format {
    :steps => write_plan(done.loaded, done.steps)
    :frames => write_frames(done.loaded, done.recordings, done.steps)
    :timeline => write_rows(done.timing.rows(done.session.repetitions))
  }
}

// A line for each step.
spec fn plan_text(loaded: Library, steps: [Step]) -> [u8] {
  steps.flat_map(step => step.json(loaded).bytes + "\n")
}

fn write_plan(loaded: Library, steps: [Step]) {
  claim if succeeds { io.printed() == plan_text(loaded, steps) }

  io.with_stdout(add => for step in steps { add(step.json(loaded) + "\n") })
}

// A header, and then a row for each frame of each step.
spec fn clip_text(loaded: Library, recordings: Recordings, steps: [Step]) -> [u8] {
  clip_file.header(loaded.rig.skeleton.joints).bytes
    + steps.flat_map(step => clip_file.rows(step.frames(recordings)).bytes)
}

fn write_frames(loaded: Library, recordings: Recordings, steps: [Step]) {
  claim if succeeds { io.printed() == clip_text(loaded, recordings, steps) }

  io.with_stdout(add => {
    add(clip_file.header(loaded.rig.skeleton.joints))
    for step in steps { add(clip_file.rows(step.frames(recordings))) }
  })
}

// A header, and then a line for each row.
spec fn timeline_text(rows: [Row]) -> [u8] {
  timeline.header.bytes + rows.flat_map(row => row.line().bytes)
}

fn write_rows(rows: [Row]) {
  claim if succeeds { io.printed() == timeline_text(rows) }

  io.with_stdout(add => {
    add(timeline.header)
    for row in rows { add(row.line()) }
  })
}

pub fn write_joins(gym: Gym) {
  Gym { loaded, motion, .. } = gym
  var writer = csv.Writer.for_programs(',', line_ending: :lf)
  io.with_stdout(add => {
    add("from_clip,from_frame,to_clip,to_frame,frames,distance\n")
    for junction in motion.junctions {
      for join in motion.joins_from(junction) {
        if not gym.is_safe(join) { panic("a kept join follows the rules") }
        for spot in [join.from, join.to] {
          writer.write_cell(loaded.clips[spot.clip].name)
          writer.write_cell("{spot.frame}")
        }

        writer.write_cell("{motion.blend_frames}")
        writer.write_cell("{join.distance}")
        add(writer.take_text())
      }
    }
  })
}

pub fn write_distances(rows: [Pose], column_poses: [Pose]) {
  columns = Packed.of(column_poses)
  var matrix = Matrix<u32>.new()
  matrix.reset(distances.lanes, columns.count)

  // A few rows at a time, since two long clips have more pairs than memory would hold.
  io.with_stdout(
    add => for band in rows.chunks(distances.lanes) {
      distances.fill_panel(Packed.of(band), 0, columns, edit matrix)
      for row in 0..band.size {
        add(List.filled_by(columns.count, column => "{matrix.at(row, column)}").join(",") + "\n")
      }
    }
  )
}
