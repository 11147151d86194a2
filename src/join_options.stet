// The options that say what a smooth blend is.
import cli
import ./body { Rig }
import ./clip { BlendFrames }
import ./smoothness { Smoothness }

pub data JoinOptions {
  blend: BlendFrames?,  // how long a blend lasts (default: a quarter of a second)
  tolerance: u16 = 25,  // how far apart two blended poses may be, as a root mean square over joints
}

JoinOptions is cli.Cli { blend as "--blend FRAMES", tolerance as "--tolerance MM" }

pub fn JoinOptions.smoothness(self, rig: Rig) -> Smoothness {
  // The search and the check both use these limits, so they have claims of their own.
  claim result.max_distance == @tolerance * @tolerance * rig.skeleton.joints.size
  claim result.max_slide == rig.planted.max_slide(result.blend_frames, rig.frame_rate)
  claim if @blend is some(frames) {
    result.blend_frames == frames
  } else {
    4 * (result.blend_frames - 1) < rig.frame_rate <= 4 * result.blend_frames
  }

  blend_frames = @blend else rig.frame_rate.ceil_div(4)
  Smoothness {
    blend_frames,
    max_slide: rig.planted.max_slide(blend_frames, rig.frame_rate),
    max_distance: Int(@tolerance).pow(2) * rig.skeleton.joints.size,
  }
}
