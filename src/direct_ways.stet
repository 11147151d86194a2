// A direct way leads from one repetition to the next by a single blend, with a still frame played
// before or after it. The graph may lack one, since it only keeps the nearest crossing between two
// sections, and that may blend every still frame away. So this tries every pair of frames.
import parallel
import ./arrivals { Arrival, Hop }
import ./body { Feet }
import ./bounds { Bounds }
import ./clip { Capture }
import ./costs { Costs, frame_cost, unreached }
import ./distances { Packed, lanes }
import ./footwork { Footwork, Side, Trial }
import ./library { Catalog, Library, Recordings }
import ./matrix { Matrix }
import ./motion_graph { Spot }
import ./sections { Section, sections_of }
import ./sequence { Range }
import ./smoothness { Smoothness }
import ./stillness { first_still }

pub type DirectWays {
  loaded: read Library,
  stills: [Range],
  smoothness: Smoothness,
  costs: Costs,
  // By the recordings to leave and to enter, the ways to each of the second.
  known: Map<(List<Range>, List<Range>), List<List<Way>>> = Map(),
}

// `source` is the index of the recording that it leaves.
data Way { source: Size, hop: Hop, cost: Int }

// `stills` are the library's still stretches, in order.
pub fn DirectWays.new(
  loaded: Library,
  stills: [Range],
  smoothness: Smoothness,
  costs: Costs,
) -> DirectWays {
  DirectWays { loaded, stills, smoothness, costs }
}

// Returns an arrival for each of the goals that a direct way leads to from one of `sources`. Their
// clips are read again, unless it has been asked about the same recordings before.
pub fn DirectWays.advance(
  edit self,
  catalog: Catalog,
  sources: [Arrival],
  goals: [Range],
) -> List<Arrival> {
  question = (sources.map(it => it.recording), copy goals)
  if not @known.has(question) {
    clips = Set.of((question.0 + goals).map(it => it.clip)).keys()
    @known[question] = @find(catalog.recordings(@loaded, clips), question.0, goals)
  }

  var arrivals = List<Arrival>()
  for i, ways in @known[question] {
    Way { source, hop, cost } = ways.min_by(it => sources[it.source].cost + it.cost) else continue
    arrivals.push(Arrival {
      recording: goals[i],
      cost: sources[source].cost + cost,
      previous: source,
      hops: [hop],
    })
  }

  arrivals
}

// For each goal, the cheapest direct way from each source that has one.
fn DirectWays.find(
  self,
  take recordings: Recordings,
  sources: [Range],
  goals: [Range],
) -> List<List<Way>> {
  var clips = Map<Size, Sectioned>()
  for index, frames in take recordings {
    clip = @loaded.clips[index]
    sections = sections_of(clip, @smoothness.blend_frames)
    clips[index] = Sectioned { capture: Capture { clip, frames }, sections }
  }

  exits = parallel.filled_by(sources.size, i => @exits_from(clips[sources[i].clip], sources[i]))
  parallel.filled_by(goals.size, i => {
    entrances = @entrances_to(clips[goals[i].clip], goals[i])
    var ways = List<Way>()
    for source, leaving in exits {
      ways.push(@cheapest(source, leaving, entrances) else continue)
    }

    ways
  })
}

data Sectioned { capture: Capture, sections: List<Section> }

// A section where a way's blend may leave one clip or enter the other, with a leg for each start.
data Gate {
  first: Spot,
  feet: Feet,
  legs: List<Leg>,
  poses: Packed,
  footprints: Packed,
  bounds: Bounds,
  footwork: Footwork,
}

// What's played between a blend and a repetition.
data Leg { frames: Size, has_still: Bool }

// The sections from a repetition up to the next one, or to the clip's end.
fn DirectWays.exits_from(self, clip: Sectioned, source: Range) -> List<Gate> {
  next =
    clip.capture.clip.parts.first_where(it => it.exercise is not none and it.start >= source.end)
  end = next?.start else clip.capture.clip.length()
  clip.sections.filter(it => source.end <= it.first < end).map(section => {
    @gate(clip.capture, source.clip, section, start => Range {
      ..source,
      start: source.end,
      end: start,
    })
  })
}

// The sections from a repetition back to the one before, or to the clip's start.
fn DirectWays.entrances_to(self, clip: Sectioned, goal: Range) -> List<Gate> {
  last = clip.capture.clip.parts.last_where(it => it.exercise is not none and it.end <= goal.start)
  frames = @smoothness.blend_frames
  clip.sections
    .filter(it => (last?.end else 0) <= it.first < goal.start)
    .reversed()
    .map(section => {
      @gate(clip.capture, goal.clip, section, start => Range {
        ..goal,
        start: start + frames,
        end: goal.start,
      })
    })
}

// `played` gives the frames of the leg for a blend that starts at a frame.
fn DirectWays.gate(
  self,
  capture: Capture,
  index: Size,
  section: Section,
  played: fn(Size) -> Range,
) -> Gate {
  Section { first, count, feet } = section
  (rig, end) = (@loaded.rig, first + count + @smoothness.blend_frames - 1)
  poses = capture.poses(rig, first, end)
  Gate {
    first: Spot { clip: u32(index), frame: u32(first) },
    feet,
    legs: List.filled_by(count, i => {
      leg = played(first + i)
      Leg { frames: leg.end - leg.start, has_still: first_still(@stills, leg) is not none }
    }),
    poses: Packed.of(poses),
    footprints: Packed.of(poses.map(pose => rig.skeleton.footprint(pose, feet))),
    bounds: Bounds.of(poses),
    footwork: Footwork.of(capture.frames, rig, first, end),
  }
}

// The gates are in order of how far they are from their repetitions.
fn DirectWays.cheapest(self, source: Size, exits: [Gate], entrances: [Gate]) -> Way? {
  frames = @smoothness.blend_frames
  limit = min(@smoothness.max_distance, u32.max_value() - 1)
  var best: Way? = none, trial = Trial.new(@loaded.rig, frames), matrix = Matrix<u32>.new()
  for exit in exits {
    for entrance in entrances {
      shortest = exit.legs[0].frames + entrance.legs[entrance.legs.size - 1].frames
      if frame_cost * shortest + @costs.of_perfect_join(frames) >= (best?.cost else unreached) {
        break
      }

      if not may_have_way(exit, entrance, limit) { continue }
      compare(exit, entrance, @smoothness.slide_limit(), edit matrix)
      for row, before in exit.legs {
        for column, after in entrance.legs {
          if not (before.has_still or after.has_still) { continue }
          distance = farthest_pair(matrix, row, column, frames, limit) else continue
          cost = frame_cost * (before.frames + after.frames) + @costs.of_join(distance, frames)
          if cost < (best?.cost else unreached)
              and trial.quickly_keeps_feet(exit.feet, exit.side(row), entrance.side(column)) {
            hop = Hop { from: exit.spot(row), landing: entrance.spot(column + frames) }
            best = Way { source, hop, cost }
          }
        }
      }
    }
  }

  best
}

fn may_have_way(exit: Gate, entrance: Gate, limit: Int) -> Bool {
  exit.feet == entrance.feet
    and (exit.legs[exit.legs.size - 1].has_still or entrance.legs[0].has_still)
    and exit.bounds.least_distance(entrance.bounds) <= limit
}

// A pair of poses that would drag the planted feet too far gets the largest u32, which no real
// distance is.
fn compare(rows: Gate, columns: Gate, slide_limit: u32, edit matrix: Matrix<u32>) {
  panels = rows.poses.count.ceil_div(lanes)
  matrix.reset(panels * lanes, columns.poses.count)
  for panel in 0..panels {
    distances.fill_panel(rows.poses, panel, columns.poses, edit matrix)
    distances.rule_out(rows.footprints, panel, columns.footprints, slide_limit, edit matrix)
  }
}

// The distance of a blend's farthest pair of frames. Returns none if it's over the limit.
fn farthest_pair(matrix: Matrix<u32>, row: Size, column: Size, frames: Size, limit: Int) -> u32? {
  var distance: u32 = 0
  for k in 0..frames {
    distance = max(distance, matrix.at(row + k, column + k))
    if distance > limit { return none }
  }

  distance
}

fn Gate.spot(self, at: Size) -> Spot { Spot { ..@first, frame: u32(@first.frame + at) } }

fn Gate.side(self, at: Size) -> Side { Side { footwork: @footwork, frame: @first.frame + at } }
