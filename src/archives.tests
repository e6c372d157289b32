import system { FakeDisk }
import ./samples { checksum, hour }

with Fs, Disk, FileInfo, FileControl = FakeDisk.new()

fn version_of(contents: Str) -> Version {
  Version { hour: hour("2027-03-01T09"), sha256: checksum(contents) }
}

fn list(versions: [Version]) {
  var archive = open("store", :a)
  archive.note_listed(versions)
}

fn fetch(contents: Str) {
  io.save(open("store", :a).path_of(version_of(contents)), contents)
}

fn read_log() -> Text {
  open("store", :a).open_log(hour("2027-03-01T09")).read_all().utf8_lossy()
}

test "a log can be read once it's listed and fetched, and outlasts its listing" {
  expect read_log() fails Absence.not_listed
  list([version_of("first")])
  expect read_log() fails Absence.not_fetched
  fetch("first")
  list([])
  expect read_log() == "first"
}

test "a replaced log is retired at once, and kept when its replacement arrives" {
  list([version_of("first")])
  fetch("first")
  list([version_of("second")])
  expect read_log() fails Absence.not_fetched

  fetch("second")
  expect read_log() == "second"
  expect open("store", :a).is_intact(version_of("first"))
}

test "a log that's changed on the disk isn't read" {
  list([version_of("first")])
  io.save(open("store", :a).path_of(version_of("first")), "firs")
  expect read_log() fails Absence.damaged
}

test "a damaged index isn't taken for an empty one" {
  list([])
  io.save("store/a/index.json", "")
  expect read_log() fails BadIndex { .. }
}
