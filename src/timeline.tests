import ./figures { clip_of, clips_of, placed, repetition, still }
import ./playback { Waiting }

// Two repetitions that touch, a protected part, and then a third.
fn timeline_of(steps: [Step]) -> Timeline {
  parts = [
    repetition("a", 4, 6),
    repetition("a", 6, 9),
    Part { start: 10, end: 12 },
    repetition("b", 13, 15),
  ]
  Timeline.of(clips_of([clip_of("clip", still(20), parts)]), steps)
}

fn lines_of(timeline: Timeline, words: [Text], lead_in: Tenths = 0) -> List<Text> {
  rows = timeline.rows(Session.of(routine.parse(words), lead_in).repetitions)
  rows.map(row => "{row.line().trim_end()}")
}

test "there's a row between two repetitions only if there are frames between them" {
  steps: List<Step> = [
    :play(placed(0, 4, 16)),
    :blend(placed(0, 16, 19), placed(0, 0, 3)),
    :play(placed(0, 3, 6)),
  ]
  expect lines_of(timeline_of(steps), ["a:2x1", "b:1", "a:1"]) == [
    "0,2,repetition,a,1,1",
    "2,5,repetition,a,2,1",
    "5,9,gap,b,1,1",
    "9,11,repetition,b,1,1",
    "11,16,gap,a,1,1",
    "16,18,repetition,a,1,1",
  ]
}

test "a row is only a rest if one above 0 was asked for" {
  timeline = timeline_of([:play(placed(0, 6, 15))])
  expect lines_of(timeline, ["a:1,rest=0.1", "b:1"])[1] == "3,7,rest,b,1,1"
  expect lines_of(timeline, ["a:1,rest=5", "rest=0", "b:1"])[1] == "3,7,gap,b,1,1"
  expect lines_of(timeline, ["a:2,rest=5,pause=0.1"])[1] == "3,7,gap,a,1,2"
}

test "a lead-in has a row only if it has frames" {
  expect lines_of(timeline_of([:play(placed(0, 1, 6))]), ["a:1"], lead_in: 5)
    == ["0,3,lead_in,a,1,1", "3,5,repetition,a,1,1"]
  expect lines_of(timeline_of([:play(placed(0, 4, 6))]), ["a:1"], lead_in: 5)
    == ["0,2,repetition,a,1,1"]
}

test "an exercise's name is quoted where CSV needs that" {
  expect lines_of(timeline_of([:play(placed(0, 4, 6))]), [`step, "high":1`])
    == [`0,2,repetition,"step, ""high""",1,1`]
}

fn is_on_time(steps: [Step], words: [Text], lead_in: Tenths = 0) -> Bool {
  timeline_of(steps).check(Session.of(routine.parse(words), lead_in), 10)
}

test "a way may be longer than was asked for, but not shorter" {
  steps: List<Step> = [:play(placed(0, 6, 15))]
  expect is_on_time(steps, [each("a:2", "a:2,pause=0.3", "a:2,pause=0.4")])
  expect not is_on_time(steps, [each("a:2,pause=0.5", "a:2x1,rest=0.5")])
}

test "a way with a wait has to be just as long as was asked for" {
  wait = Step.wait(Waiting { stretch: placed(0, 9, 10), after: 9, frames: 3 })
  steps: List<Step> = [:play(placed(0, 4, 10)), wait, :play(placed(0, 10, 15))]
  expect is_on_time(steps, ["a:2,rest=0.7", "b:1"])
  expect not is_on_time(steps, [each("a:2", "a:2,rest=0.6", "a:2,rest=0.8"), "b:1"])
}

test "the timeline runs from the routine's first repetition to its last" {
  expect is_on_time([:play(placed(0, 4, 6))], ["a:1"])
  expect not is_on_time([:play(each(placed(0, 3, 6), placed(0, 13, 16), placed(0, 4, 9)))], ["a:1"])
}

test "a lead-in may be shorter than was asked for, but not longer" {
  steps: List<Step> = [:play(placed(0, 1, 6))]
  expect is_on_time(steps, ["a:1"], lead_in: each(3, 4, 6000))
  expect not is_on_time(steps, ["a:1"], lead_in: each(0, 2))
}

test "a lead-in with a wait has to be just as long as was asked for" {
  wait = Step.wait(Waiting { stretch: placed(0, 0, 4), after: 0, frames: 3 })
  steps: List<Step> = [:play(placed(0, 0, 1)), wait, :play(placed(0, 1, 6))]
  expect is_on_time(steps, ["a:1"], lead_in: 7)
  expect not is_on_time(steps, ["a:1"], lead_in: each(0, 6, 8))
}
