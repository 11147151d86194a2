// When each repetition is played, in `render`'s frames, so that a game can count along.
import csv
import ./body { FrameRate }
import ./clip { Clip, Part }
import ./playback { Step }
import ./routine { Repetition }
import ./sequence { Range }

// The frames from `start` up to `end`, which is left out.
pub data Period { start: Int, end: Int }

pub data Timeline {
  periods: List<Period>,  // One for each repetition that's played.
  waits: List<Size>,      // For each wait, how many repetitions come before it.
  length: Int,            // The number of frames.
}

pub fn Timeline.of(clips: [Clip], steps: [Step]) -> Timeline {
  claim result.describes(clips, steps)

  var periods = List<Period>(), waits = List<Size>(), length = 0
  for step in steps {
    if step is :play(placed) {
      periods.append(periods_in(clips[placed.range.clip], placed.range, length))
    }

    if step is :wait(_) { waits.push(periods.size) }
    length += step.length()
  }

  Timeline { periods, waits, length }
}

// When a range plays its repetitions, if it begins at the time `from`.
fn periods_in(clip: Clip, range: Range, from: Int) -> List<Period> {
  claim result.map(it => it.times()) == times_in(clip.parts, range, from)

  var periods = List<Period>()
  for part in clip.parts {
    if part.exercise is none or not range.plays(part) { continue }
    periods.push(Period {
      start: from + part.start - range.start,
      end: from + part.end - range.start,
    })
  }

  periods
}

pub spec fn Timeline.describes(self, clips: [Clip], steps: [Step]) -> Bool {
  @length == frames_in(steps)
    and @periods.map(it => it.times()) == times_of(clips, steps)
    and @waits == waits_of(clips, steps)
}

spec data Times { start: Int, end: Int }

spec fn Period.times(self) -> Times { Times { start: @start, end: @end } }

spec fn frames_in(steps: [Step]) -> Int { steps.sum(step => step.length()) }

// When each repetition that the steps play any of starts and ends.
spec fn times_of(clips: [Clip], steps: [Step]) -> [Times] {
  last = steps.last() else return []
  before = steps[..steps.size - 1]
  earlier = times_of(clips, before)
  :play(placed) = last else return earlier
  clip = clips.get(placed.range.clip) else return earlier
  earlier + times_in(clip.parts, placed.range, frames_in(before))
}

spec fn waits_of(clips: [Clip], steps: [Step]) -> [Int] {
  last = steps.last() else return []
  before = steps[..steps.size - 1]
  earlier = waits_of(clips, before)
  if last is :wait(_) { earlier + [times_of(clips, before).size] } else { earlier }
}

spec fn times_in(parts: [Part], range: Range, from: Int) -> [Times] {
  last = parts.last() else return []
  earlier = times_in(parts[..parts.size - 1], range, from)
  if last.exercise is none or max(last.start, range.start) >= min(last.end, range.end) {
    return earlier
  }

  earlier + [Times { start: from + last.start - range.start, end: from + last.end - range.start }]
}

// It runs from the lead-in to the last repetition. The time between two repetitions is never less
// than was asked for, and the lead-in is never more, apart from rounding up to a frame. Wherever
// the coach waits, the time is just what was asked for.
pub spec fn Timeline.keeps_time(self, repetitions: [Repetition], rate: FrameRate) -> Bool {
  @periods.size == repetitions.size
    and @periods.last()?.end == @length
    and @frames_before(0) >= 0
    and 10 * (@frames_before(0) - 1) < repetitions[0].delay * rate
    and (every i in 1..@periods.size { 10 * @frames_before(i) >= repetitions[i].delay * rate })
    and every i in @waits {
      i < @periods.size
        and 10 * (@frames_before(i) - 1) < repetitions[i].delay * rate <= 10 * @frames_before(i)
    }
}

spec fn Timeline.frames_before(self, i: Int) -> Int {
  require 0 <= i < @periods.size

  if i == 0 { @periods[0].start } else { @periods[i].start - @periods[i - 1].end }
}

pub fn Timeline.check(self, repetitions: [Repetition], rate: FrameRate) -> Bool {
  claim result == @keeps_time(repetitions, rate)

  if @periods.size != repetitions.size { return false }
  if @periods.last()?.end != @length { return false }
  if not (0 <= @periods[0].start <= repetitions[0].delay_frames(rate)) { return false }
  for i in 1..@periods.size {
    if @time_to_spare(i, repetitions[i], rate) < 0 { return false }
  }

  @waits.all(i => i < @periods.size and @time_to_spare(i, repetitions[i], rate) == 0)
}

fn Timeline.time_to_spare(self, i: Size, repetition: Repetition, rate: FrameRate) -> Int {
  way = @way_to(i)
  way.end - way.start - repetition.delay_frames(rate)
}

// The frames that lead up to a repetition, from the one before it or from the start.
fn Timeline.way_to(self, i: Size) -> Period {
  Period { start: if i == 0 { 0 } else { @periods[i - 1].end }, end: @periods[i].start }
}

pub type Kind = repetition | lead_in | rest | gap

// A row that isn't a repetition names the one that follows it.
pub data Row { period: Period, kind: Kind, repetition: Repetition }

// `repetitions` are the ones that the timeline has periods for.
pub fn Timeline.rows(self, repetitions: [Repetition]) -> List<Row> {
  require repetitions.size == @periods.size

  // Each repetition has a row, in order, with the frames that it's played in.
  claim result.filter(row => row.kind == :repetition) == List.filled_by(repetitions.size, i => Row {
    period: @periods[i],
    kind: :repetition,
    repetition: repetitions[i],
  })

  // Any other row has a frame, and names the repetition in the next.
  claim every i, row in result {
    row.kind == :repetition or (i + 1 < result.size and row.leads_to(result[i + 1], i == 0))
  }

  // No frame is left out or counted twice.
  claim if @periods.first() is some(first) and first.start >= 0 {
    result.first()?.period.start == 0
  }

  claim result.last()?.period == @periods.last()
  claim if (every i in 1..@periods.size { @frames_before(i) >= 0 }) {
    every i in 1..result.size { result[i].period.start == result[i - 1].period.end }
  }

  var rows = List<Row>()
  for i, repetition in repetitions {
    way = @way_to(i)
    if way.start < way.end {
      kind: Kind = if i == 0 { :lead_in } else if repetition.follows_rest() { :rest } else { :gap }
      rows.push(Row { period: way, kind, repetition })
    }

    rows.push(Row { period: @periods[i], kind: :repetition, repetition })
  }

  rows
}

spec fn Row.leads_to(self, next: Row, is_first: Bool) -> Bool {
  @period.start < @period.end
    and next.kind == :repetition
    and next.repetition == @repetition
    and (@kind == :lead_in) == is_first
    and (@kind == :rest) == (not is_first and @repetition.number == 1 and @repetition.delay > 0)
}

pub const header = "start,end,kind,exercise,set,repetition\n"

// One line of CSV, with its line break.
pub fn Row.line(self) -> Text {
  Repetition { exercise, set, number, .. } = @repetition
  var writer = csv.Writer.for_programs(',', line_ending: :lf)
  writer.write_row(["{@period.start}", "{@period.end}", @kind.name, exercise, "{set}", "{number}"])
  writer.take_text()
}
