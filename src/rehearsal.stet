// Loads a library, plans a routine and checks the result, all before anything is printed.
import ./direct_ways { DirectWays }
import ./gym { Gym }
import ./join_options { JoinOptions }
import ./library { Catalog, Library, Recordings }
import ./planner { Unplayable }
import ./playback { Step, is_well_placed }
import ./refusal { explain }
import ./routine { Item, Session, Tenths, written_out }
import ./rules { follows_rules, repetitions_played, waits_stay_put }
import ./sequence { Sequence, is_playable, repetitions_done }
import ./smoothness { Smoothness }
import ./timeline { Timeline }

// What plan, render and timeline are asked to play. `folder` is the library's.
pub data Request { folder: Path, items: List<Item>, lead_in: Tenths, options: JoinOptions }

// A session's steps and their timing, with the joint positions of the clips that they use.
pub data Performance {
  session: Session,
  loaded: Library,
  recordings: Recordings,
  steps: List<Step>,
  timing: Timeline,
}

pub fn rehearse(request: Request) -> Performance {
  claim if succeeds {
    any library.open(_) returned opened { opened.lists(result.loaded.clips) }
  }

  claim if succeeds { result.session == Session.of(request.items, request.lead_in) }

  // The steps play just the routine's repetitions, in order, and keep to the rules for joins.
  claim if succeeds {
    repetitions_played(result.loaded.clips, result.steps) == written_out(request.items)
  }

  claim if succeeds { follows_rules(result.loaded.clips, result.steps) }
  claim if succeeds { waits_stay_put(result.steps) }

  // The steps leave the time that was asked for between each two repetitions, and no more than the
  // lead-in before the first.
  claim if succeeds {
    result.timing.describes(result.loaded.clips, result.steps)
      and result.timing.keeps_time(result.session, result.loaded.rig.frame_rate)
  }

  claim if succeeds {
    result.blends_well(request.options.smoothness(result.loaded.rig))
  }

  catalog = library.open(request.folder)
  session = Session.of(request.items, request.lead_in)
  smoothness = request.options.smoothness(catalog.rig)
  (loaded, sequence) = plan_session(catalog, session, smoothness)
  recordings = catalog.recordings(loaded, Set.of(sequence.ranges.map(it => it.clip)).keys())
  steps = playback.steps(loaded, recordings, smoothness, sequence)
  if not smoothness.check(loaded, recordings, steps) { panic("the planned blends are smooth") }

  timing = Timeline.of(loaded.clips, steps)
  if not timing.check(session, loaded.rig.frame_rate) {
    panic("the planned lead-in, rests and pauses are as long as was asked for")
  }

  Performance { session, loaded, recordings, steps, timing }
}

// Each blend keeps to the tolerance, and to the limit on dragging a planted foot, and has passed
// the trial of its feet. One within a clip doesn't move it, if its sides fit as they were recorded.
spec fn Performance.blends_well(self, smoothness: Smoothness) -> Bool {
  (every step in @steps { smoothness.allows(@loaded, @recordings, step) })
    and every step in @steps { is_well_placed(@loaded, @recordings, smoothness, step) }
}

// The graph is dropped once this returns.
fn plan_session(catalog: Catalog, session: Session, smoothness: Smoothness) -> (Library, Sequence) {
  claim if succeeds {
    catalog.lists(result.0.clips) and result.0.rig == catalog.rig
  }

  claim if succeeds {
    is_playable(result.0.clips, result.1.ranges, result.1.waits, result.1.blend_frames)
      and repetitions_done(result.0.clips, result.1.ranges) == session.exercises()
  }

  gym = Gym.load(catalog, smoothness, needs_stills: session.asks_for_time())
  var direct = DirectWays.new(gym.loaded, gym.stills, smoothness, gym.costs)
  sequence = planner.plan(gym, session, (sources, goals) => {
    direct.advance(catalog, sources, goals)
  }) catch Unplayable(reason) {
    fail explain(reason, gym.loaded)
  }

  (take gym.loaded, sequence)
}
