// A library, with all that a routine is planned from.
import ./batches { Batch, batches_of }
import ./costs { Costs }
import ./crossings
import ./library { Catalog, Library }
import ./motion_graph { Join, MotionGraph }
import ./sequence { Range }
import ./smoothness { Smoothness }
import ./stillness { still_stretches }

pub data Gym {
  loaded: Library,
  motion: MotionGraph,
  costs: Costs,
  stills: List<Range>,  // The still stretches, in order.
}

// Finding the still stretches takes time, so they're left out unless they're needed.
pub fn Gym.load(catalog: Catalog, smoothness: Smoothness, needs_stills: Bool) -> Gym {
  // Every rule about a clip's parts is about the ones that library.json marks.
  claim if succeeds {
    catalog.lists(result.loaded.clips) and result.loaded.rig == catalog.rig
  }

  (loaded, kept) = catalog.load((capture, index) => {
    stills = if needs_stills {
      still_stretches(capture, index, catalog.rig, smoothness.max_distance)
    } else {
      List<Range>()
    }

    (batches_of(capture, index, catalog.rig, smoothness.blend_frames), stills)
  })

  var batches = List<Batch>(), stills = List<Range>()
  for (clip_batches, clip_stills) in take kept {
    batches.append(clip_batches)
    stills.append(clip_stills)
  }

  found = crossings.find(batches, catalog.rig, smoothness)
  motion = MotionGraph.new(loaded.clips, found, smoothness.blend_frames)
  costs = Costs { frame_rate: catalog.rig.frame_rate, max_distance: smoothness.max_distance }
  Gym { loaded, motion, costs, stills }
}

// The check that a sequence's blends get, for protected parts and planted feet.
pub fn Gym.is_safe(self, join: Join) -> Bool {
  before = Range { clip: join.from.clip, start: join.from.frame, end: join.from.frame }
  after = Range { clip: join.to.clip, start: @motion.landing(join), end: @motion.landing(join) }
  sequence.check_blend(@loaded.clips, before, after, @motion.blend_frames)
}
