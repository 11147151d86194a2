// A library is a folder that holds library.json, and NAME.csv for each clip that it lists.
import cores
import io
import json { Json }
import xxh
import ./body { FrameRate, Planted, Rig, Skeleton }
import ./clip { Capture, Clip, Part }
import ./clip_file
import ./pose { Pose }
import ./recording { Recording }

// `checksums` are those of the clips' files, as they were first read.
pub data Library { rig: Rig, clips: List<Clip>, checksums: List<u64> = [] }

// The joint positions of some of a library's clips, by their indexes.
pub type Recordings = Map<Size, Recording>

// A library whose clips haven't been read yet.
pub type Catalog { folder: Path, pub readonly rig: Rig, entries: List<ClipEntry> }

pub data LibraryError { message: Text }

type Name = Text where not it.is_empty(), "can't be empty"

data Manifest is Json {
  frame_rate: FrameRate,
  joints: List<Name>,
  planted: Planted = Planted {},
  clips: List<ClipEntry>,
}

data ClipEntry { name: Name, repetitions: List<RepetitionEntry> = [], protected: List<Span> = [] }
data RepetitionEntry { exercise: Name, start: Size, end: Size }
data Span { start: Size, end: Size }

pub fn open(folder: Path) -> Catalog {
  contents = io.read("{folder}/library.json") catch e { fail LibraryError { message: "{e}" } }

  // This is strict because a misspelled "protected" would otherwise leave frames unprotected.
  manifest = json.decode_strict<Manifest>(contents) catch e { fail manifest_error("{e}") }
  check_distinct("joint", manifest.joints.map(name => name[..]))
  check_distinct("clip", manifest.clips.map(entry => entry.name[..]))
  skeleton = Skeleton.new(manifest.joints.map(name => "{name}")) catch missing {
    fail manifest_error("the joints have to include {missing.name}")
  }

  rig = Rig { skeleton, frame_rate: manifest.frame_rate, planted: manifest.planted }
  Catalog { folder, rig, entries: manifest.clips }
}

// Reads and checks every clip. Joint positions are only in memory for a few clips at a time, so
// `keep` is given each clip and its index, and returns what else is wanted of it.
pub fn Catalog.load<T: Copy + Owned>(
  self,
  keep: concurrent fn(Capture, Size) -> T,
) -> (Library, List<T>) {
  claim if succeeds { @lists(result.0.clips) and result.0.rig == @rig }

  loaded = cores.map(List.filled_by(@entries.size, index => index), index => {
    (capture, checksum) = @read_clip(@entries[index])
    kept = keep(capture, index)
    (take capture.clip, checksum, kept)
  })

  prove loaded.size == @entries.size and every i, it in loaded { @entries[i].describes(it.0) }

  var clips = List<Clip>(), checksums = List<u64>(), all_kept = List<T>()
  for index, (clip, checksum, kept) in take loaded {
    invariant clips.size == index and every i, it in clips { @entries[i].describes(it) }

    clips.push(clip)
    checksums.push(checksum)
    all_kept.push(kept)
  }

  (Library { rig: @rig, clips, checksums }, all_kept)
}

// Also gives each clip's poses, which are left empty unless it has one of these names.
pub fn Catalog.load_poses(self, names: [Str]) -> (Library, List<List<Pose>>) {
  @load((capture, _) => {
    is_wanted = names.has(capture.clip.name)
    if is_wanted { capture.poses(@rig, 0, capture.clip.length()) } else { List<Pose>() }
  })
}

// The clips are those that library.json lists, with the parts that it marks.
pub spec fn Catalog.lists(self, clips: [Clip]) -> Bool {
  clips.size == @entries.size and every i, clip in clips { @entries[i].describes(clip) }
}

spec fn ClipEntry.describes(self, clip: Clip) -> Bool {
  clip.name == @name
    and (every it in @repetitions {
      clip.parts.has(Part { start: it.start, end: it.end, exercise: it.exercise })
    })
    and (every it in @protected { clip.parts.has(Part { start: it.start, end: it.end }) })
    and every part in clip.parts {
      if part.exercise is some(exercise) {
        any it in @repetitions {
          it.exercise == exercise and it.start == part.start and it.end == part.end
        }
      } else {
        @protected.has(Span { start: part.start, end: part.end })
      }
    }
}

// Reads some of a loaded library's clips again. It fails if one has changed, since its planted feet
// and its joins would no longer be right.
pub fn Catalog.recordings(self, loaded: Library, indexes: [Size]) -> Recordings {
  Map.of_pairs(cores.map(indexes, index => {
    entry = @entries[index]
    (frames, checksum) = @read_frames(entry)
    if checksum != loaded.checksums[index] {
      fail LibraryError { message: "{entry.file()} changed while the library was being read" }
    }

    (index, frames)
  }))
}

fn manifest_error(problem: Str) -> LibraryError {
  LibraryError { message: "library.json: {problem}" }
}

fn check_distinct(kind: Str, names: [Str]) {
  var seen = Set<Text>()
  for name in names {
    if seen.has(name) { fail manifest_error("the {kind} {name} is listed twice") }
    seen.add(name)
  }
}

fn ClipEntry.file(self) -> Text { "{@name}.csv" }

// Also returns the file's checksum.
fn Catalog.read_frames(self, entry: ClipEntry) -> (Recording, u64) {
  file = entry.file()
  path = @folder.inside(file) else fail manifest_error("{file} isn't inside the library's folder")
  text = io.read_text(path) catch e { fail LibraryError { message: "{e}" } }
  frames = clip_file.parse(text, @rig.skeleton.joints) catch e {
    fail LibraryError { message: "{file}: {e}" }
  }

  (frames, xxh.xxh64(text))
}

fn Catalog.read_clip(self, entry: ClipEntry) -> (Capture, u64) {
  claim if succeeds { entry.describes(result.0.clip) }

  (frames, checksum) = @read_frames(entry)
  parts = entry.repetitions.map(it => Part { start: it.start, end: it.end, exercise: it.exercise })
    + entry.protected.map(span => Part { start: span.start, end: span.end })
  clip = Clip.new(entry.name, frames, parts, @rig) catch e {
    fail LibraryError { message: "{entry.file()}: {e}" }
  }

  (Capture { clip, frames }, checksum)
}

pub fn Library.index_of(self, name: Str) -> Size {
  @clips.find_where(clip => clip.name == name)
    else fail LibraryError { message: "the library has no clip named {name}" }
}
