// What makes a blend smooth, and a plain check of that. The check works from the clips' joint
// positions, so a slip in the vector code or in the packed crossings can't get past it.
import ./body { Feet }
import ./clip { BlendFrames }
import ./footwork { Footwork, Side, Trial }
import ./library { Library, Recordings }
import ./playback { Step }
import ./pose { Pose, squared_distance }
import ./sequence { Range }

// `max_distance` limits the distance between two blended poses. That's spread over every joint, so
// `max_slide` limits how far apart their planted feet are, in mm.
pub data Smoothness { blend_frames: BlendFrames, max_distance: Size, max_slide: Size }

// A limit that doesn't fit is above any real slide, so it rules nothing out.
pub fn Smoothness.slide_limit(self) -> u32 {
  claim every slide: u32 { (slide > result) == (slide > @max_slide * @max_slide) }

  u32.of(i128(@max_slide) * @max_slide) else u32.max_value()
}

pub spec fn Smoothness.allows(self, loaded: Library, recordings: Recordings, step: Step) -> Bool {
  :blend(from, to) = step else return true
  @allows_blend(loaded, recordings, from.range, to.range)
}

// Both sides last as long as a blend should, each pair of their frames is close, and mixing them
// doesn't change which feet are planted.
spec fn Smoothness.allows_blend(
  self,
  loaded: Library,
  recordings: Recordings,
  from: Range,
  to: Range,
) -> Bool {
  from.end - from.start == @blend_frames
    and to.end - to.start == @blend_frames
    and every k in 0..@blend_frames { @allows_pair(loaded, recordings, from, to, k) }
    and @keeps_feet(loaded, recordings, from, to)
}

// The poses that are `k` frames into each side are within the tolerance, and so are their planted
// feet.
spec fn Smoothness.allows_pair(
  self,
  loaded: Library,
  recordings: Recordings,
  from: Range,
  to: Range,
  k: Int,
) -> Bool {
  require 0 <= k < @blend_frames

  a = posed_frame(loaded, recordings, from, k) else return false
  b = posed_frame(loaded, recordings, to, k) else return false
  squared_distance(a.pose, b.pose) <= @max_distance
    and loaded.rig.skeleton.squared_drag(a.pose, b.pose, a.feet) <= @max_slide * @max_slide
}

data PosedFrame { pose: Pose, feet: Feet }

// The frame that's `k` frames into a range. Returns none if there's no such frame.
fn posed_frame(loaded: Library, recordings: Recordings, range: Range, k: Size) -> PosedFrame? {
  frame = range.start + k
  feet = try (try loaded.clips.get(range.clip)).feet.get(frame)
  PosedFrame { pose: try loaded.rig.pose(try recordings.get(range.clip), frame), feet }
}

// The search uses the same trial, but has a shortcut and its own copy of the feet.
fn Smoothness.keeps_feet(
  self,
  loaded: Library,
  recordings: Recordings,
  from: Range,
  to: Range,
) -> Bool {
  leaving = Footwork.of(recordings[from.clip], loaded.rig, from.start, from.end)
  entering = Footwork.of(recordings[to.clip], loaded.rig, to.start, to.end)
  var trial = Trial.new(loaded.rig, @blend_frames)
  trial.keeps_feet(
    loaded.clips[from.clip].feet[from.start],
    Side { footwork: leaving, frame: from.start },
    Side { footwork: entering, frame: to.start },
  )
}

// Whether a blend is between two parts of one clip that meet all of those limits just as they were
// recorded, without being lined up.
pub fn Smoothness.fits_in_place(
  self,
  loaded: Library,
  recordings: Recordings,
  from: Range,
  to: Range,
) -> Bool {
  claim if result { from.clip == to.clip }

  if from.clip != to.clip { return false }
  (rig, frames, feet) =
    (loaded.rig, recordings[from.clip], loaded.clips[from.clip].feet[from.start])
  for k in 0..@blend_frames {
    (a, b) = (from.start + k, to.start + k)
    if rig.recorded_distance(frames, a, b) > F64(@max_distance)
        or rig.skeleton.recorded_drag(frames, a, b, feet) > F64(@max_slide).powi(2) {
      return false
    }
  }

  leaving = Footwork.of(frames, rig, from.start, from.end)
  entering = Footwork.of(frames, rig, to.start, to.end)
  var trial = Trial.new(rig, @blend_frames)
  trial.keeps_feet_in_place(
    feet,
    Side { footwork: leaving, frame: from.start },
    Side { footwork: entering, frame: to.start },
  )
}

pub fn Smoothness.check(self, loaded: Library, recordings: Recordings, steps: [Step]) -> Bool {
  claim result == every step in steps { @allows(loaded, recordings, step) }

  // A long routine uses the same few blends again and again.
  var passed = Set<(Range, Range)>()
  for step in steps {
    invariant every blend in passed { @allows_blend(loaded, recordings, blend.0, blend.1) }

    :blend(from, to) = step else continue
    if passed.has((from.range, to.range)) { continue }
    if not @check_blend(loaded, recordings, from.range, to.range) { return false }
    passed.add((from.range, to.range))
  }

  true
}

fn Smoothness.check_blend(
  self,
  loaded: Library,
  recordings: Recordings,
  from: Range,
  to: Range,
) -> Bool {
  claim result == @allows_blend(loaded, recordings, from, to)

  if from.end - from.start != @blend_frames or to.end - to.start != @blend_frames { return false }
  for k in 0..@blend_frames {
    if not @check_pair(loaded, recordings, from, to, k) { return false }
  }

  @keeps_feet(loaded, recordings, from, to)
}

fn Smoothness.check_pair(
  self,
  loaded: Library,
  recordings: Recordings,
  from: Range,
  to: Range,
  k: Size,
) -> Bool {
  require k < @blend_frames
  claim result == @allows_pair(loaded, recordings, from, to, k)

  a = posed_frame(loaded, recordings, from, k) else return false
  b = posed_frame(loaded, recordings, to, k) else return false
  pose.distance(a.pose, b.pose) <= @max_distance
    and loaded.rig.skeleton.drag(a.pose, b.pose, a.feet) <= i128(@max_slide) * @max_slide
}
