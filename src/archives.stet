// The local copy of one host's logs, in a folder of the store. Its index says which version of each
// hour's log is current, and each version's file is named by its checksum. So saving the index
// retires a replaced log at once, whether or not its replacement can be fetched. Its file stays,
// since the replacement may be a mistake.
import codec
import file_changes
import io
import json { Json }
import sha256
import ./hours { Hour }

pub type HostName = a | b

pub fn HostName.other(self) -> HostName {
  claim result != self

  if self is :a { :b } else { :a }
}

const hex_digits = ascii_set("0123456789abcdef")

pub type Checksum = Text
  where it.size == 64 and it.bytes.all(byte => hex_digits.has(byte)),
    "must be 64 hex digits in lower case"

// One version of one hour's log.
pub data Version is Json { hour: Hour, sha256: Checksum }

data Index { current: Map<Hour, Checksum> }
Index is Json { is_saved = true }

pub type Archive { pub readonly host: HostName, folder: Path, index: Index }

// Why there's no log to read for an hour.
pub table Absence | message: Str {
  not_listed      | "no log was listed"
  not_fetched     | "the latest version hasn't been fetched"
  damaged         | "the local copy is damaged, so run sync --recheck"
}

pub data BadIndex { host: HostName, cause: json.Error }

pub BadIndex is Shown {
  fn text(self) -> LogLine { "the store's {@host}/index.json can't be read: {@cause}" }
}

pub fn open(store: Path, host: HostName) -> Archive {
  folder: Path = "{store}/{host.name}"
  saved = io.read("{folder}/index.json") catch io.Error { reason: :missing, .. } {
    return Archive { host, folder, index: Index { current: Map() } }
  }

  index = json.decode_saved<Index>(saved) catch cause { fail BadIndex { host, cause } }
  Archive { host, folder, index }
}

pub data BadUrlChecksum { host: HostName }

pub BadUrlChecksum is Shown {
  fn text(self) -> LogLine { "the store's {@host}/address.txt is damaged" }
}

// The checksum of the URL that the host's logs come from, if a sync has listed it. It's kept apart
// from the index, so that it still protects the logs if that's damaged or removed. Existing stores
// have it in address.txt, so that file keeps its name.
pub fn remembered_url_checksum(store: Path, host: HostName) -> Checksum? {
  saved = io.read("{store}/{host.name}/address.txt") catch io.Error { reason: :missing, .. } {
    return none
  }

  checksum = Checksum.of(saved.utf8_lossy()) else fail BadUrlChecksum { host }
  checksum
}

pub fn Archive.remember_url_checksum(self, checksum: Checksum) {
  io.make_folders(@folder)
  io.save("{@folder}/address.txt", checksum)
}

// Makes these versions the current ones. Other hours keep theirs, since hosts expire old logs.
pub fn Archive.note_listed(edit self, listed: [Version]) {
  // An hour that's listed keeps no earlier version, and any other is left alone.
  claim every hour: Hour {
    if listed.any(version => version.hour == hour) {
      @current(hour) is some(version) and listed.has(version)
    } else {
      @current(hour) == (old self).current(hour)
    }
  }

  claim @host == old @host and @folder == old @folder
  claim if succeeds {
    any io.save(_, saved, _) returned _ { json.spells(saved, @index) }
  }

  for version in listed { @index.current[version.hour] = version.sha256 }
  io.make_folders(@folder)
  io.save("{@folder}/index.json", json.encode(@index))
}

pub fn Archive.current(self, hour: Hour) -> Version? {
  Version { hour, sha256: try @index.current.get(hour) }
}

// Returns each hour's current version, oldest first, whether or not its host still lists it.
pub fn Archive.versions(self) -> List<Version> {
  claim every version: Version { result.has(version) == (@current(version.hour) == version) }

  @index.current
    .map((hour, checksum) => Version { hour, sha256: checksum })
    .sorted_by(version => version.hour)
}

// Whether a log is on record for this hour, fetched or not.
pub spec fn Archive.lists(self, hour: Hour) -> Bool { @current(hour) is not none }

// Whether a log is on record for the hour with this number, or a later one.
pub spec fn Archive.reaches(self, number: Int) -> Bool {
  any hour, _ in @index.current { hour.number() >= number }
}

// The latest hour that has a log on record, fetched or not.
pub fn Archive.newest_hour(self) -> Hour? {
  claim every number: Int {
    @reaches(number) == (result is some(newest) and number <= newest.number())
  }

  @index.current.keys().max_by(hour => hour.number())
}

pub fn Archive.path_of(self, version: Version) -> Path {
  "{@folder}/{version.hour}.{version.sha256}.jsonl"
}

pub fn Archive.has_copy(self, version: Version) -> Bool { io.exists(@path_of(version)) }

pub fn Archive.is_intact(self, version: Version) -> Bool {
  var hash = sha256.Sha256.new()
  io.open(@path_of(version)).read_with(chunk => hash.add(chunk))
  codec.hex(hash.digest()) == version.sha256
}

// Opens the current version of the hour's log, or fails with an Absence.
pub fn Archive.open_log(self, hour: Hour) -> io.File {
  // The file that it opens is the current version's, and has just passed its checksum.
  claim if succeeds {
    @current(hour) is some(version)
      and last Archive.is_intact(self, version) returned true
      and result.name == @path_of(version).display()
  }

  // A log is said to be absent only for a true reason.
  claim fails Absence.not_listed == (@current(hour) is none)
  claim if fails Absence.not_fetched {
    @current(hour) is some(version) and last Archive.has_copy(self, version) returned false
  }

  claim if fails Absence.damaged {
    @current(hour) is some(version) and last Archive.is_intact(self, version) returned false
  }

  version = @current(hour) else fail Absence.not_listed
  if not @has_copy(version) { fail Absence.not_fetched }
  if not @is_intact(version) { fail Absence.damaged }
  io.open(@path_of(version))
}

// The first log that was left out when a sync last gave up on the host. It only sets the order of
// downloads, so a file that doesn't hold an hour is as good as none.
pub fn Archive.resume_point(self) -> Hour? {
  saved = io.read("{@folder}/resume.txt") catch io.Error { reason: :missing, .. } { return none }
  Hour.read(try saved.utf8())
}

pub fn Archive.save_resume_point(self, hour: Hour) { io.save("{@folder}/resume.txt", "{hour}") }

// Removes what's left of any download that was killed.
pub fn Archive.remove_unfinished(self) {
  if file_changes.remove_temps(@folder) > 0 { io.sync(@folder) }
}
