// A batch is some of a clip's sections, which have the same feet planted, with the poses that their
// blends cover. Crossings are found between two batches at a time.
import ./body { Feet, Rig }
import ./bounds { Bounds }
import ./clip { BlendFrames, Capture }
import ./distances { Packed }
import ./footwork { Footwork, Side }
import ./offsets { Offsets }
import ./pose { Pose }
import ./sections { Section, max_starts, sections_of }

pub const max_members = 32

pub type Batch {
  pub readonly clip: Size,
  pub readonly feet: Feet,
  pub readonly members: List<Member>,
  pub readonly size: Size,  // The number of poses.
  pub readonly poses: Poses,
  pub readonly bounds: Bounds,
  footwork: List<Footwork>,  // One for each strip.
}
  claim every pose in @poses.listed() { @bounds.contains(pose) }

pub type Poses =
  | close(poses: Offsets, footprints: Offsets)
  | spread(poses: Packed, footprints: Packed)

pub spec fn Poses.listed(self) -> [Pose] {
  match self {
    :close(poses, _) => poses.poses
    :spread(poses, _) => poses.poses
  }
}

// A section in a batch. `offset` is where its first frame is among the batch's poses, and
// `strip` numbers the strip that it's in.
pub data Member { first: Size, count: Size, offset: Size, strip: Size = 0 }

// Batches with the same feet are in the order of their frames. `index` is the clip's.
pub fn batches_of(
  capture: Capture,
  index: Size,
  rig: Rig,
  blend_frames: BlendFrames,
) -> List<Batch> {
  sections = sections_of(capture.clip, blend_frames)
  var batches = List<Batch>()
  for feet in Feet.all {
    var open: Draft? = none
    for strip in strips(sections.filter(section => section.feet == feet)) {
      draft = Draft.of(capture, rig, strip, blend_frames)
      if edit open is some(earlier) and earlier.can_take(draft, blend_frames) {
        earlier.append(draft)
      } else if replace(edit open, draft) is some(full) {
        batches.push(full.pack(index, feet, rig))
      }
    }

    if open is some(last) { batches.push(last.pack(index, feet, rig)) }
  }

  batches
}

// A strip is some sections that follow on from each other, up to a batch's worth. A section's
// last blends run into the next one, so those share their poses.
fn strips(sections: [Section]) -> List<[Section]> {
  var found = List<[Section]>(), start = 0
  for i, section in sections {
    is_last = sections.get(i + 1)?.first != section.first + section.count
    if is_last or i + 1 - start == max_members {
      found.push(sections[start..i + 1])
      start = i + 1
    }
  }

  found
}

// A batch that may still grow.
type Draft { members: List<Member>, poses: List<Pose>, bounds: Bounds, footwork: List<Footwork> }
  claim every pose in @poses { @bounds.contains(pose) }

fn Draft.of(capture: Capture, rig: Rig, strip: [Section], blend_frames: BlendFrames) -> Draft {
  start = strip[0].first
  end = start + strip.sum(section => section.count) + blend_frames - 1
  poses = capture.poses(rig, start, end)
  Draft {
    members: strip.map(it => Member { first: it.first, count: it.count, offset: it.first - start }),
    bounds: Bounds.of(poses),
    poses,
    footwork: [Footwork.of(capture.frames, rig, start, end)],
  }
}

// No batch is larger than the longest strip, and poses that could be offsets stay that way.
fn Draft.can_take(self, next: Draft, blend_frames: BlendFrames) -> Bool {
  @members.size + next.members.size <= max_members
    and @poses.size + next.poses.size < max_members * max_starts + blend_frames
    and (offsets.can_hold(@bounds.including(next.bounds))
      or not (offsets.can_hold(@bounds) or offsets.can_hold(next.bounds)))
}

fn Draft.append(edit self, take next: Draft) {
  for member in next.members {
    @members.push(Member {
      ..member,
      offset: @poses.size + member.offset,
      strip: @footwork.size + member.strip,
    })
  }

  @bounds = @bounds.including(next.bounds)
  @poses.append(take next.poses)
  @footwork.append(take next.footwork)
}

fn Draft.pack(self, clip: Size, feet: Feet, rig: Rig) -> Batch {
  claim result.poses.listed() == @poses

  footprints = @poses.map(pose => rig.skeleton.footprint(pose, feet))
  poses: Poses = if offsets.can_hold(@bounds) {
    :close(Offsets.of(@poses, @bounds), Offsets.of(footprints, Bounds.of(footprints)))
  } else {
    :spread(Packed.of(@poses), Packed.of(footprints))
  }

  Batch {
    clip,
    feet,
    members: @members,
    size: @poses.size,
    poses,
    bounds: @bounds,
    footwork: @footwork,
  }
}

// The side of a blend that starts `at` frames into a section.
pub inline fn Batch.side(self, section: Member, at: Size) -> Side {
  Side { footwork: @footwork[section.strip], frame: section.first + at }
}

// Calls `use` with the poses and the footprints, in the form that holds any pose.
pub fn Batch.with_packed(self, use: fn(Packed, Packed)) {
  match @poses {
    :close(poses, footprints) => use(poses.packed(), footprints.packed())
    :spread(poses, footprints) => use(poses, footprints)
  }
}

// How many of the batch's poses are of frames before `frame`.
pub fn Batch.poses_before(self, frame: Size, blend_frames: BlendFrames) -> Size {
  member = @members.last_where(member => member.first <= frame) else return 0
  member.offset + min(frame - member.first, member.count + blend_frames - 1)
}
