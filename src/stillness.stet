// Finds where the coach can wait.
import ./body { FrameRate, Rig }
import ./clip { Capture, Clip }
import ./sequence { Range }

// A clip's still stretches, in order. `index` is the clip's, and `max_distance` is the limit on the
// distance between two blended poses.
pub fn still_stretches(capture: Capture, index: Size, rig: Rig, max_distance: Size) -> List<Range> {
  still = List.filled_by(capture.clip.length(), at => is_still(capture, rig, at, max_distance))
  runs_of(capture.clip, index, still).filter(run => is_long_enough(run, rig.frame_rate))
}

// A foot that skims the floor isn't still, since it would be planted where a wait turns back.
fn is_still(capture: Capture, rig: Rig, at: Size, max_distance: Size) -> Bool {
  if capture.clip.touches_part(at, at + 1) { return false }
  if capture.clip.feet[at] != rig.low_feet(capture.frames, at) { return false }
  pose = rig.pose(capture.frames, at) else panic("Clip.new checked its size")
  4 * rig.skeleton.squared_movement(pose) <= max_distance
}

// Each whole run of still frames that have the same feet planted.
fn runs_of(clip: Clip, index: Size, still: [Bool]) -> List<Range> {
  require still.size == clip.feet.size
  claim every run in result { run.clip == index and is_whole_run(clip, still, run) }
  claim every at in 0..still.size {
    if still[at] {
      any run in result { run.start <= at < run.end }
    }
  }

  var runs = List<Range>(), start = 0
  for at in 0..still.size {
    invariant start <= at and not goes_on(clip, still, start)
    invariant if start < at { goes_on(clip, still, at) }
    invariant every frame in start..at { still[frame] and clip.feet[frame] == clip.feet[at] }
    invariant every frame in 0..start {
      if still[frame] {
        any run in runs { run.start <= frame < run.end }
      }
    }

    if not still[at] {
      start = at + 1
    } else if not goes_on(clip, still, at + 1) {
      runs.push(Range { clip: index, start, end: at + 1 })
      start = at + 1
    }
  }

  runs
}

// Whether this frame is in the same run as the one before it.
fn goes_on(clip: Clip, still: [Bool], at: Int) -> Bool {
  0 < at < still.size and still[at - 1] and still[at] and clip.feet[at - 1] == clip.feet[at]
}

spec fn is_whole_run(clip: Clip, still: [Bool], run: Range) -> Bool {
  run.start < run.end <= still.size
    and still.size == clip.feet.size
    and (every at in run.start..run.end { still[at] and clip.feet[at] == clip.feet[run.start] })
    and (run.start == 0
      or not still[run.start - 1]
      or clip.feet[run.start - 1] != clip.feet[run.start])
    and (run.end == still.size or not still[run.end] or clip.feet[run.end] != clip.feet[run.start])
}

// Half a second, and two frames.
fn is_long_enough(run: Range, rate: FrameRate) -> Bool {
  run.end - run.start >= max(rate.ceil_div(2), 2)
}

// The range's first frame that's in a still stretch, and that stretch. `stills` are in order.
pub fn first_still(stills: [Range], range: Range) -> (Range, Size)? {
  next = stills.partition_point(it => (it.clip, it.end) <= (range.clip, range.start))
  stretch = try stills.get(next)
  frame = max(stretch.start, range.start)
  if stretch.clip != range.clip or frame >= range.end { return none }
  (stretch, frame)
}
