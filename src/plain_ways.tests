// Ways from one repetition to another, found by giving every pair of frames to the checks that a
// planned blend has to pass.
import ./arrivals { Hop }
import ./clip { Capture }
import ./figures { clips_of, rig }
import ./library { Library }
import ./motion_graph { Spot }
import ./placement { Placement }
import ./playback { Placed }
import ./sequence { Range, Sequence }
import ./smoothness { Smoothness }

// Each blend that leads from `from` to `to`, with a still frame played before or after it.
pub fn plain_direct_hops(
  captures: [Capture],
  stills: [Range],
  smoothness: Smoothness,
  from: Range,
  to: Range,
) -> List<Hop> {
  loaded = Library { rig: rig(), clips: clips_of(captures) }
  recordings = Map.of([from.clip, to.clip], clip => (clip, captures[clip].frames))
  frames = smoothness.blend_frames
  var hops = List<Hop>()
  for end in from.end..loaded.clips[from.clip].length() {
    for start in frames..=to.start {
      way = [Range { ..from, start: from.end, end }, Range { ..to, start, end: to.start }]
      if Sequence.checked(loaded.clips, way, frames, []) is none { continue }
      if not way.any(leg => plays_any(stills, leg)) { continue }
      leaving = Placed {
        range: Range { ..from, start: end, end: end + frames },
        placement: Placement {},
      }

      entering = Placed { ..leaving, range: Range { ..to, start: start - frames, end: start } }
      if smoothness.check(loaded, recordings, [:blend(leaving, entering)]) {
        hops.push(Hop {
          from: Spot { clip: u32(from.clip), frame: u32(end) },
          landing: Spot { clip: u32(to.clip), frame: u32(start) },
        })
      }
    }
  }

  hops
}

fn plays_any(stills: [Range], leg: Range) -> Bool {
  stills.any(it => it.clip == leg.clip and max(it.start, leg.start) < min(it.end, leg.end))
}
