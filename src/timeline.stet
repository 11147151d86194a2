// When each repetition is played, in `render`'s frames, so that a game can count along.
import csv
import ./body { FrameRate }
import ./clip { Clip, Part }
import ./playback { Step }
import ./routine { Repetition, Session, Tenths, frames_for }
import ./sequence { Range }

// The frames from `start` up to `end`, which is left out.
pub data Period { start: Int, end: Int }

pub data Timeline {
  periods: List<Period>,  // One for each repetition that's played.
  waits: List<Size>,      // For each wait, how many repetitions come before it.
  length: Int,            // The number of frames.
}

pub fn Timeline.of(clips: [Clip], steps: [Step]) -> Timeline {
  claim result.describes(clips, steps)

  var periods = List<Period>(), waits = List<Size>(), length = 0
  for step in steps {
    if step is :play(placed) {
      periods.append(periods_in(clips[placed.range.clip], placed.range, length))
    }

    if step is :wait(_) { waits.push(periods.size) }
    length += step.length()
  }

  Timeline { periods, waits, length }
}

// When a range plays its repetitions, if it begins at the time `from`.
fn periods_in(clip: Clip, range: Range, from: Int) -> List<Period> {
  claim result.map(it => it.times()) == times_in(clip.parts, range, from)

  var periods = List<Period>()
  for part in clip.parts {
    if part.exercise is none or not range.plays(part) { continue }
    periods.push(Period {
      start: from + part.start - range.start,
      end: from + part.end - range.start,
    })
  }

  periods
}

pub spec fn Timeline.describes(self, clips: [Clip], steps: [Step]) -> Bool {
  @length == frames_in(steps)
    and @periods.map(it => it.times()) == times_of(clips, steps)
    and @waits == waits_of(clips, steps)
}

spec data Times { start: Int, end: Int }

spec fn Period.times(self) -> Times { Times { start: @start, end: @end } }

spec fn frames_in(steps: [Step]) -> Int { steps.sum(step => step.length()) }

// When each repetition that the steps play any of starts and ends.
spec fn times_of(clips: [Clip], steps: [Step]) -> [Times] {
  last = steps.last() else return []
  before = steps[..steps.size - 1]
  earlier = times_of(clips, before)
  :play(placed) = last else return earlier
  clip = clips.get(placed.range.clip) else return earlier
  earlier + times_in(clip.parts, placed.range, frames_in(before))
}

spec fn waits_of(clips: [Clip], steps: [Step]) -> [Int] {
  last = steps.last() else return []
  before = steps[..steps.size - 1]
  earlier = waits_of(clips, before)
  if last is :wait(_) { earlier + [times_of(clips, before).size] } else { earlier }
}

spec fn times_in(parts: [Part], range: Range, from: Int) -> [Times] {
  last = parts.last() else return []
  earlier = times_in(parts[..parts.size - 1], range, from)
  if last.exercise is none or max(last.start, range.start) >= min(last.end, range.end) {
    return earlier
  }

  earlier + [Times { start: from + last.start - range.start, end: from + last.end - range.start }]
}

// It runs from the lead-in to the last repetition, and all of its waits come before that.
pub spec fn Timeline.keeps_time(self, session: Session, rate: FrameRate) -> Bool {
  @periods.size == session.repetitions.size
    and @periods.last()?.end == @length
    and (every i in @waits { i < @periods.size })
    and @keeps_lead_in(session.lead_in, rate)
    and every i in 1..@periods.size { @keeps_delay(i, session.repetitions[i].delay, rate) }
}

// The lead-in is never longer than was asked for, apart from rounding up to a frame. If the coach
// waits in it, it's no shorter either.
spec fn Timeline.keeps_lead_in(self, asked: Tenths, rate: FrameRate) -> Bool {
  first = @periods.first() else return false
  first.start >= 0
    and 10 * (first.start - 1) < asked * rate
    and (not @waits.has(0) or asked * rate <= 10 * first.start)
}

// The time between two repetitions is never less than was asked for. If the coach waits there, it's
// no more either, apart from rounding up to a frame.
spec fn Timeline.keeps_delay(self, i: Int, asked: Tenths, rate: FrameRate) -> Bool {
  require 1 <= i < @periods.size

  asked * rate <= 10 * @frames_before(i)
    and (not @waits.has(i) or 10 * (@frames_before(i) - 1) < asked * rate)
}

spec fn Timeline.frames_before(self, i: Int) -> Int {
  require 1 <= i < @periods.size

  @periods[i].start - @periods[i - 1].end
}

pub fn Timeline.check(self, session: Session, rate: FrameRate) -> Bool {
  claim result == @keeps_time(session, rate)

  @periods.size == session.repetitions.size
    and @periods.last()?.end == @length
    and @waits.all(i => i < @periods.size)
    and @check_lead_in(session.lead_in, rate)
    and @check_delays(session.repetitions, rate)
}

fn Timeline.check_lead_in(self, asked: Tenths, rate: FrameRate) -> Bool {
  claim result == @keeps_lead_in(asked, rate)

  first = @periods.first() else return false
  most = frames_for(asked, rate)
  if @waits.has(0) { first.start == most } else { 0 <= first.start <= most }
}

fn Timeline.check_delays(self, repetitions: [Repetition], rate: FrameRate) -> Bool {
  require repetitions.size == @periods.size
  claim result == every i in 1..@periods.size { @keeps_delay(i, repetitions[i].delay, rate) }

  for i in 1..@periods.size {
    if @time_to_spare(i, repetitions[i], rate) < 0 { return false }
  }

  @waits.all(i => not (1 <= i < @periods.size) or @time_to_spare(i, repetitions[i], rate) == 0)
}

fn Timeline.time_to_spare(self, i: Size, repetition: Repetition, rate: FrameRate) -> Int {
  way = @way_to(i)
  way.end - way.start - frames_for(repetition.delay, rate)
}

// The frames that lead up to a repetition from the one before it.
fn Timeline.way_to(self, i: Size) -> Period {
  Period { start: @periods[i - 1].end, end: @periods[i].start }
}

pub type Kind = repetition | lead_in | rest | gap

// A row that isn't a repetition names the one that follows it.
pub data Row { period: Period, kind: Kind, repetition: Repetition }

// `repetitions` are the ones that the timeline has periods for.
pub fn Timeline.rows(self, repetitions: [Repetition]) -> List<Row> {
  require repetitions.size == @periods.size

  // Each repetition has a row, in order, with the frames that it's played in.
  claim result.filter(row => row.kind == :repetition) == List.filled_by(repetitions.size, i => Row {
    period: @periods[i],
    kind: :repetition,
    repetition: repetitions[i],
  })

  // Any other row has a frame, and names the repetition in the next.
  claim every i, row in result {
    row.kind == :repetition or (i + 1 < result.size and row.leads_to(result[i + 1], i == 0))
  }

  // No frame is left out or counted twice.
  claim if @periods.first() is some(first) and first.start >= 0 {
    result.first()?.period.start == 0
  }

  claim result.last()?.period == @periods.last()
  claim if (every i in 1..@periods.size { @frames_before(i) >= 0 }) {
    every i in 1..result.size { result[i].period.start == result[i - 1].period.end }
  }

  var rows = List<Row>()
  first = @periods.first() else return rows
  if first.start > 0 {
    lead_in = Period { start: 0, end: first.start }
    rows.push(Row { period: lead_in, kind: :lead_in, repetition: repetitions[0] })
  }

  rows.push(Row { period: first, kind: :repetition, repetition: repetitions[0] })
  for i in 1..repetitions.size {
    (way, repetition) = (@way_to(i), repetitions[i])
    if way.start < way.end {
      rows.push(Row {
        period: way,
        kind: if repetition.follows_rest() { :rest } else { :gap },
        repetition,
      })
    }

    rows.push(Row { period: @periods[i], kind: :repetition, repetition })
  }

  rows
}

spec fn Row.leads_to(self, next: Row, is_first: Bool) -> Bool {
  @period.start < @period.end
    and next.kind == :repetition
    and next.repetition == @repetition
    and (@kind == :lead_in) == is_first
    and (@kind == :rest) == (not is_first and @repetition.number == 1 and @repetition.delay > 0)
}

pub const header = "start,end,kind,exercise,set,repetition\n"

// One line of CSV, with its line break.
pub fn Row.line(self) -> Text {
  Repetition { exercise, set, number, .. } = @repetition
  var writer = csv.Writer.for_programs(',', line_ending: :lf)
  writer.write_row(["{@period.start}", "{@period.end}", @kind.name, exercise, "{set}", "{number}"])
  writer.take_text()
}
