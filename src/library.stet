// A library is a folder that holds library.json, and NAME.csv for each clip that it lists.
import cores
import io
import json { Json }
import ./body { FrameRate, Planted, Skeleton }
import ./clip { Clip, Part }
import ./clip_file

pub data Library { skeleton: Skeleton, frame_rate: FrameRate, planted: Planted, clips: List<Clip> }

pub data LibraryError { message: Text }

type Name = Text where not it.is_empty(), "can't be empty"

data Manifest is Json {
  frame_rate: FrameRate,
  joints: List<Name>,
  planted: Planted = Planted {},
  clips: List<ClipEntry>,
}

data ClipEntry { name: Name, repetitions: List<RepetitionEntry> = [], protected: List<Span> = [] }
data RepetitionEntry { exercise: Name, start: Size, end: Size }
data Span { start: Size, end: Size }

pub fn load(folder: Path) -> Library {
  contents = io.read("{folder}/library.json") catch e { fail LibraryError { message: "{e}" } }

  // This is strict because a misspelled "protected" would otherwise leave frames unprotected.
  manifest = json.decode_strict<Manifest>(contents) catch e { fail manifest_error("{e}") }
  check_distinct("joint", manifest.joints.map(name => name[..]))
  check_distinct("clip", manifest.clips.map(entry => entry.name[..]))
  skeleton = Skeleton.new(manifest.joints.map(name => "{name}")) catch missing {
    fail manifest_error("the joints have to include {missing.name}")
  }

  clips = cores.map(manifest.clips, entry => load_clip(folder, entry, manifest, skeleton))
  Library { skeleton, frame_rate: manifest.frame_rate, planted: manifest.planted, clips }
}

fn manifest_error(problem: Str) -> LibraryError {
  LibraryError { message: "library.json: {problem}" }
}

fn check_distinct(kind: Str, names: [Str]) {
  var seen = Set<Text>()
  for name in names {
    if seen.has(name) { fail manifest_error("the {kind} {name} is listed twice") }
    seen.add(name)
  }
}

fn load_clip(folder: Path, entry: ClipEntry, manifest: Manifest, skeleton: Skeleton) -> Clip {
  file = "{entry.name}.csv"
  path = folder.inside(file) else fail manifest_error("{file} isn't inside the library's folder")
  text = io.read_text(path) catch e { fail LibraryError { message: "{e}" } }
  frames = clip_file.parse(text, skeleton.joints) catch e {
    fail LibraryError { message: "{file}: {e}" }
  }

  parts = entry.repetitions.map(it => Part { start: it.start, end: it.end, exercise: it.exercise })
    + entry.protected.map(span => Part { start: span.start, end: span.end })
  Clip.new(entry.name, frames, parts, skeleton, manifest.frame_rate, manifest.planted) catch e {
    fail LibraryError { message: "{file}: {e}" }
  }
}

pub fn Library.clip_named(self, name: Str) -> read Clip {
  @clips.first_where(clip => clip.name == name)
    else fail LibraryError { message: "the library has no clip named {name}" }
}
