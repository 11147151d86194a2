// Finds where in a clip a blend may start, and divides those frames into short sections. Only the
// best crossing between two sections is kept, since its neighbors would look nearly the same.
import ./body { Feet }
import ./clip { BlendFrames, Clip }

pub const max_starts = 32

// A blend may start at each of `count` frames from `first` on, and has `feet` planted throughout.
pub data Section { first: Size, count: Size, feet: Feet }

pub fn sections_of(clip: Clip, blend_frames: BlendFrames) -> List<Section> {
  // A blend from any frame of a section touches nothing protected, and keeps the section's feet.
  claim every section in result { section.is_safe(clip, blend_frames) }

  // Every frame where a blend may start is in a section.
  claim every start in 0..clip.feet.size {
    if clip.blend_feet(start, blend_frames) is not none {
      any section in result { section.has(start) }
    }
  }

  var sections = List<Section>()
  for start in 0..clip.length() {
    feet = clip.blend_feet(start, blend_frames) else continue
    if edit sections.last() is some(open) and open.continues_at(start, feet) {
      open.count += 1
    } else {
      sections.push(Section { first: start, count: 1, feet })
    }
  }

  sections
}

spec fn Section.has(self, start: Int) -> Bool { @first <= start < @first + @count }

spec fn Section.is_safe(self, clip: Clip, blend_frames: Int) -> Bool {
  end = @first + @count - 1 + blend_frames
  1 <= @count <= max_starts
    and end <= clip.feet.size
    and every frame in @first..end { not clip.is_protected(frame) and clip.feet[frame] == @feet }
}

fn Section.continues_at(self, start: Size, feet: Feet) -> Bool {
  @first + @count == start and @feet == feet and @count < max_starts
}
