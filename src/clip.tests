import ./figures { clip_of, recording_of, repetition, rig, still }
import ./recording { Frame }

fn blend_starts(clip: Clip, frames: BlendFrames) -> List<Int> {
  List.filled_by(clip.length() + 2, at => at).filter(at => clip.blend_feet(at, frames) is not none)
}

test "a blend may come right up to a protected part or a repetition, but not into it" {
  clip = clip_of("a", still(14), [repetition("squat", 9, 11), Part { start: 3, end: 5 }]).clip
  expect blend_starts(clip, 3) == [0, 5, 6, 11]
  expect blend_starts(clip, 5) == []
}

test "a blend doesn't span a foot's leaving the floor" {
  clip = clip_of("a", still(5) + still(5, left_foot: 200)).clip
  expect blend_starts(clip, 3) == [0, 1, 4, 5, 6, 7]
  expect clip.blend_feet(1, 3) == :both
  expect clip.blend_feet(4, 3) == :right
}

test "a stance is kept for just the frames that may be blended" {
  clip = clip_of("a", still(9), [repetition("squat", 0, 2), Part { start: 4, end: 6 }]).clip
  expect List.filled_by(10, at => at).filter(at => clip.stance(at) is not none) == [2, 3, 6, 7, 8]
}

fn try_clip(frames: [Frame], parts: [Part]) -> Clip {
  Clip.new("a", recording_of(frames), parts, rig())
}

test "parts have to lie in the clip, and may meet but not overlap" {
  expect try_clip(still(9), [repetition("a", 4, 9), repetition("a", 0, 4)]) succeeds
  expect try_clip(still(9), [repetition("a", 3, 9), repetition("a", 0, 4)]) fails :overlap(_, _)
  expect try_clip(still(9), [repetition("a", 4, 10)]) fails :outside(_)
  expect try_clip(still(9), [repetition("a", 4, 4)]) fails :outside(_)
}

expect try_clip([], []) fails :no_frames
expect try_clip(still(2, hand: 40_000), []) fails :too_large(0)
