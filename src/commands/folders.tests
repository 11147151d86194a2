// The one way that the tests of whole commands describe a library.
import json { Json }
import server/scenarios { CommandResult }
import /src/body { FrameRate }
import /src/clip { Capture, Part }
import /src/clip_file
import /src/figures { frames_of, joint_names, repetition }
import /src/main { run_with_files }
import /src/recording { Frame }

// A clip, and its entry in library.json. With no frames, it has no file.
pub data Take { name: Text, frames: List<Frame>, parts: List<Part> = [] }

// A setting that's none is left out of library.json.
pub data Folder {
  takes: List<Take>,
  frame_rate: FrameRate = 30,
  max_height: Int? = none,
  max_speed: Int? = none,
  joints: List<Text>? = none,        // By default, those that the first take has.
  damaged: List<(Text, Text)> = [],  // Files that are written as given, in place of the usual ones.
}

// A take with one repetition, of the exercise that it's named after.
pub fn Take.of_exercise(name: Str, frames: [Frame], start: Size = 6, end: Size = 10) -> Take {
  Take { name, frames, parts: [repetition(name, start, end)] }
}

pub fn takes_of(captures: [Capture]) -> List<Take> {
  captures.map(it => Take {
    name: it.clip.name,
    frames: frames_of(it.frames),
    parts: it.clip.parts,
  })
}

// What `render` prints for these frames.
pub fn rendered(frames: [Frame]) -> CommandResult { CommandResult { stdout: csv_of(frames) } }

fn csv_of(frames: [Frame]) -> Text {
  clip_file.header(joint_names[..frames[0].size]) + clip_file.rows(frames)
}

// Runs a command line, in which the library is called gym.
pub fn Folder.run(self, line: Str) -> CommandResult { run_with_files(@files(), line) }

fn Folder.files(self) -> Map<Text, Text> {
  var files = Map.of(@takes.filter(it => not it.frames.is_empty()), it => {
    ("{it.name}.csv", csv_of(it.frames))
  })

  has_planted = @max_height is not none or @max_speed is not none
  files["library.json"] = json.encode(Manifest {
    frame_rate: @frame_rate,
    joints: @joints else copy joint_names[..@takes[0].frames[0].size],
    planted: if has_planted {
      Limits { max_height: @max_height, max_speed: @max_speed }
    } else {
      none
    },
    clips: @takes.map(it => it.entry()),
  })

  for (name, text) in @damaged { files[name] = text }
  files
}

// These follow README.md, and not the program's own types.
data Manifest is Json { frame_rate: Int, joints: List<Text>, planted: Limits?, clips: List<Entry> }
data Limits { max_height: Int?, max_speed: Int? }
data Entry { name: Text, repetitions: List<Part>?, protected: List<Part>? }

// The parts are listed from last to first, since they may come in any order.
fn Take.entry(self) -> Entry {
  Entry {
    name: @name,
    repetitions: unless_empty(@parts.reversed().filter(part => part.exercise is not none)),
    protected: unless_empty(@parts.reversed().filter(part => part.exercise is none)),
  }
}

fn unless_empty(take parts: List<Part>) -> List<Part>? {
  if parts.is_empty() { none } else { parts }
}
