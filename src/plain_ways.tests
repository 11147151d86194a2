// Ways from one repetition to another, found by giving every pair of frames to the checks that a
// planned blend has to pass.
import ./arrivals { Hop }
import ./clip { Capture }
import ./figures { library_of, placed, recordings_of }
import ./motion_graph { Spot }
import ./sequence { Range, Sequence }
import ./smoothness { Smoothness }

// Each blend that leads from `from` to `to`, with a still frame played before or after it.
pub fn plain_direct_hops(
  captures: [Capture],
  stills: [Range],
  smoothness: Smoothness,
  from: Range,
  to: Range,
) -> List<Hop> {
  (loaded, recordings) = (library_of(captures), recordings_of(captures))
  frames = smoothness.blend_frames
  var hops = List<Hop>()
  for end in from.end..loaded.clips[from.clip].length() {
    for start in frames..=to.start {
      way = [Range { ..from, start: from.end, end }, Range { ..to, start, end: to.start }]
      if Sequence.checked(loaded.clips, way, frames, []) is none { continue }
      if not way.any(leg => plays_any(stills, leg)) { continue }
      leaving = placed(from.clip, end, end + frames)
      entering = placed(to.clip, start - frames, start)
      if smoothness.check(loaded, recordings, [:blend(leaving, entering)]) {
        hops.push(Hop {
          from: Spot { clip: u32(from.clip), frame: u32(end) },
          landing: Spot { clip: u32(to.clip), frame: u32(start) },
        })
      }
    }
  }

  hops
}

fn plays_any(stills: [Range], leg: Range) -> Bool {
  stills.any(it => it.clip == leg.clip and max(it.start, leg.start) < min(it.end, leg.end))
}
