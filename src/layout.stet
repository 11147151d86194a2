// Turns a route into the ranges that play it, with its lead-in and its waits.
import ./arrivals { Arrival }
import ./clip { Clip }
import ./gym { Gym }
import ./routine { Session, frames_for }
import ./sequence { Range, Wait, Waits }
import ./stillness { first_still }

// `route` has an arrival for each of the session's repetitions.
pub fn lay_out(gym: Gym, session: Session, route: [Arrival]) -> (List<Range>, Waits) {
  (first, rate) = (route[0].recording, gym.loaded.rig.frame_rate)
  most = frames_for(session.lead_in, rate)
  start = lead_in_start(gym.loaded.clips[first.clip], first.start, most)
  lead_in = Range { clip: first.clip, start, end: first.start }

  var layout = Layout { open: lead_in }
  layout.add(gym, [lead_in], most, first)
  for i in 1..route.size {
    least = frames_for(session.repetitions[i].delay, rate)
    layout.add(gym, way_between(route[i - 1].recording, route[i]), least, route[i].recording)
  }

  layout.ranges.push(layout.open)
  (take layout.ranges, take layout.waits)
}

// `open` is the range that's being played, which comes after the others.
type Layout { ranges: List<Range> = [], waits: Waits = Map(), open: Range }

// Plays a way, and then the repetition that it leads to. If the way has fewer frames than `frames`,
// the coach waits for the difference just after its first still frame, if it has one.
fn Layout.add(edit self, gym: Gym, way: [Range], frames: Size, repetition: Range) {
  blended = gym.motion.blend_frames * (way.size - 1)
  var shortfall = frames - way.sum(leg => leg.end - leg.start) - blended
  for i, leg in way {
    if i > 0 { @ranges.push(replace(edit @open, leg)) }
    @open.end = leg.end
    if shortfall > 0 and first_still(gym.stills, leg) is some((stretch, frame)) {
      @ranges.push(Range { ..@open, end: frame + 1 })
      @waits[@ranges.size] = Wait { stretch, frames: shortfall }
      (@open.start, shortfall) = (frame + 1, 0)
    }
  }

  @open.end = repetition.end
}

// The first frame of the longest lead-in of at most `frames` that the clip has before the frame
// `end`. It can't show another repetition, or begin inside a protected part.
fn lead_in_start(clip: Clip, end: Size, frames: Size) -> Size {
  require clip.parts.any(part => part.start == end)
  claim end - frames <= result <= end and can_lead_in(clip, result, end)
  claim every earlier in max(end - frames, 0)..result { not can_lead_in(clip, earlier, end) }

  var start = max(end - frames, 0)
  for part in clip.parts {
    if part.end > end { break }
    if start < part.end and (part.exercise is not none or part.start < start) { start = part.end }
  }

  start
}

// Any part that has one of these frames is a protected part, and lies wholly among them.
spec fn can_lead_in(clip: Clip, start: Int, end: Int) -> Bool {
  every part in clip.parts {
    part.end <= start
      or end <= part.start
      or (part.exercise is none and start <= part.start and part.end <= end)
  }
}

// What's played between two repetitions, with a blend between each two ranges.
fn way_between(from: Range, to: Arrival) -> List<Range> {
  var way = List<Range>(), start = from.end
  for hop in to.hops {
    way.push(Range { clip: hop.from.clip, start, end: hop.from.frame })
    start = hop.landing.frame
  }

  way.push(Range { clip: to.recording.clip, start, end: to.recording.start })
  way
}
