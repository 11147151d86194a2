// A clip, and the rule for where it may be joined to another.
import ./body { Feet, Rig }
import ./placement { Placement }
import ./pose { Pose }
import ./recording { Recording }
import ./stances { Stances }

// The frames from `start` up to `end`, which is left out. They're only ever played whole. If the
// part names an exercise, it counts as one repetition of that exercise.
pub data Part { start: Size, end: Size, exercise: Text? = none }

pub type BlendFrames = Int where 1 <= it <= 1000

// What planning needs to know about a clip. That leaves out its joint positions, which are large.
pub type Clip {
  pub readonly name: Text,
  pub readonly feet: List<Feet>,
  stances: Stances,  // Only those of the frames that aren't protected.
  pub readonly parts: List<Part>,
}
  claim are_in_order(@parts, @feet.size)

// A clip with its joint positions.
pub data Capture { clip: Clip, frames: Recording }

// Each part has a frame, lies in the clip, and ends before any later one starts.
pub spec fn are_in_order(parts: [Part], frame_count: Int) -> Bool {
  (every part in parts { part.start < part.end <= frame_count }) and every i in 0..parts.size {
    every j in i + 1..parts.size { parts[i].end <= parts[j].start }
  }
}

pub type ClipError = no_frames | too_large(Int) | outside(Part) | overlap(Part, Part)

ClipError is Shown {
  fn text(self) -> Text {
    match self {
      :no_frames => "there are no frames"
      :too_large(frame) => "the joints at frame {frame} are too far apart or too fast to compare"
      :outside(part) => "the part {part.start}..{part.end} is empty, or goes past the last frame"
      :overlap(a, b) => "the parts {a.start}..{a.end} and {b.start}..{b.end} overlap"
    }
  }
}

pub fn Clip.new(take name: Text, frames: Recording, marked: [Part], rig: Rig) -> Clip {
  // No mark is lost, changed or made up.
  claim if succeeds { result.name == old name and result.has_just(marked) }

  length = frames.length()
  if length == 0 { fail ClipError.no_frames }
  parts = marked.sorted_by(part => part.start)
  check_parts(parts, length)
  if rig.first_too_large(frames) is some(at) { fail ClipError.too_large(at) }

  feet = List.filled_by(length, at => rig.feet(frames, at))
  Clip { name, feet, stances: stances_between(parts, frames, rig), parts }
}

pub spec fn Clip.has_just(self, marked: [Part]) -> Bool {
  (every part in marked { @parts.has(part) }) and every part in @parts { marked.has(part) }
}

fn stances_between(parts: [Part], frames: Recording, rig: Rig) -> Stances {
  var stances = Stances.new(), start = 0
  for i in 0..=parts.size {
    end = parts.get(i)?.start else frames.length()
    for at in start..end { stances.add(at, rig.skeleton.stance(frames, at)) }
    start = parts.get(i)?.end else break
  }

  stances
}

// Where the coach stands and faces, unless the frame is protected.
pub fn Clip.stance(self, frame: Size) -> Placement? { @stances.at(frame).map(it => it.placement()) }

// The poses of the frames from `start` up to `end`.
pub fn Capture.poses(self, rig: Rig, start: Size, end: Size) -> List<Pose> {
  List.filled_by(
    end - start,
    i => rig.pose(@frames, start + i) else panic("Clip.new checked its size"),
  )
}

fn check_parts(parts: [Part], frame_count: Size) {
  claim if succeeds { are_in_order(parts, frame_count) }

  for i, part in parts {
    if not (part.start < part.end <= frame_count) { fail ClipError.outside(part) }
    if i > 0 and parts[i - 1].end > part.start { fail ClipError.overlap(parts[i - 1], part) }
  }
}

// The number of frames.
pub fn Clip.length(self) -> Size { @feet.size }

pub spec fn Clip.is_protected(self, frame: Int) -> Bool {
  any part in @parts { part.start <= frame < part.end }
}

// Returns the feet that stay planted through a blend of the frames from `start` on, or none if
// those frames can't be blended.
pub fn Clip.blend_feet(self, start: Size, frames: BlendFrames) -> Feet? {
  claim if result is some(feet) {
    start + frames <= @feet.size
      and every frame in start..start + frames { not @is_protected(frame) and @feet[frame] == feet }
  }

  // Nothing else is refused.
  claim if result is none {
    start + frames > @feet.size
      or any frame in start..start + frames { @is_protected(frame) or @feet[frame] != @feet[start] }
  }

  end = start + frames
  if end > @feet.size or @touches_part(start, end) { return none }
  for frame in start..end {
    if @feet[frame] != @feet[start] { return none }
  }

  @feet[start]
}

pub fn Clip.touches_part(self, start: Size, end: Int) -> Bool {
  require start < end
  claim result == any frame in start..end { @is_protected(frame) }

  next = @parts.partition_point(part => part.end <= start)
  if next == @parts.size { return false }
  prove if @parts[next].start < end { @is_protected(max(start, @parts[next].start)) }
  @parts[next].start < end
}
