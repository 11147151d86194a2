import system { FakeDisk }
import ./figures { figure, frames_of, joint_names, still }

fn clip_text(hand: Int) -> List<u8> {
  concat([clip_file.header(joint_names), clip_file.row(figure(hand))])
}

fn disk_with_gym() -> FakeDisk {
  var disk = FakeDisk.new()
  joints = json.encode(joint_names)
  disk.files["gym/library.json"] =
    concat([`{"frame_rate":30,"clips":[{"name":"low"},{"name":"high"}],"joints":`, joints, "}"])
  disk.files["gym/low.csv"] = clip_text(0)
  disk.files["gym/high.csv"] = clip_text(10)
  disk
}

with Fs, Disk, FileInfo, FileControl = disk_with_gym()

test "a clip is read again, unless it has changed since it was loaded" {
  catalog = open("gym")
  (loaded, _) = catalog.load((_, index) => index)
  Fs.files["gym/low.csv"] = clip_text(1)

  found = catalog.recordings(loaded, [1])
  expect found.size == 1 and frames_of(found[1]) == still(1, hand: 10)
  expect catalog.recordings(loaded, [1, 0]) fails LibraryError {
    message: "low.csv changed while the library was being read",
  }
}
