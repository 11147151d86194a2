// What makes one way through the graph better than another. Costs are in hundredths of a frame.
import ./body { FrameRate }

pub data Costs { frame_rate: FrameRate, max_distance: Size }

pub const frame_cost = 100

// The cost of somewhere that there's no way to.
pub const unreached = Int.max_value()

// Recorded motion looks better than a blend, so a blend has to save a second to be worth taking.
pub fn Costs.of_perfect_join(self, blend_frames: Int) -> Int {
  frame_cost * (blend_frames + @frame_rate)
}

// The roughest blend that's allowed has to save two seconds more.
pub fn Costs.of_join(self, distance: u32, blend_frames: Int) -> Int {
  spec length = frame_cost * blend_frames
  spec second = frame_cost * @frame_rate
  claim if distance <= @max_distance { second <= result - length <= 3 * second }
  claim if distance == 0 { result == length + second }
  claim if distance > 0 and distance == @max_distance { result == length + 3 * second }

  @of_perfect_join(blend_frames) + 2 * frame_cost * @frame_rate * distance / max(@max_distance, 1)
}
