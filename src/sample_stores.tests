// Stored logs for the tests that count them. They're written without the program's help, so that
// they pin the store's layout.
import io
import json
import time
import ./archives { Archive, HostName }
import ./hours { Hour }
import ./samples { checksum, hour, line }

// One host's logs, for each hour from `first` to `last` apart from `missing`.
pub data SampleLogs {
  host: HostName,
  first: Text,
  last: Text,
  lines: List<(Text, Text)>,  // each with the hour of its log
  missing: List<Text>,
}

// Replaces the host's index. The files of any logs that it had before stay where they are.
pub fn SampleLogs.save(self) {
  folder: Path = "store/{@host.name}"
  io.make_folders(folder)
  var current = json.object()
  for number in hour(@first).number()..=hour(@last).number() {
    at = "{Hour.from_number(number)}"
    if @missing.has(at) { continue }
    contents = @lines.filter(entry => entry.0 == at).map(entry => entry.1).join("")
    sha256 = checksum(contents)
    io.save("{folder}/{at}.{sha256}.jsonl", contents, durable: false)
    current = current.put(at, sha256)
  }

  io.save("{folder}/index.json", json.object().raw("current", current.finish()).finish())
}

// February 2027 begins on a Monday.
pub fn february(day: time.Day) -> time.Date { time.Date { year: 2027, month: 2, day } }

// Saves and opens a host's logs for February 1 to 3.
pub fn archive(host: HostName, lines: [(Text, Text)], missing: [Text] = []) -> Archive {
  SampleLogs { host, first: "2027-02-01T00", last: "2027-02-03T23", lines, missing }.save()
  archives.open("store", host)
}

pub fn bees(at: Str, start: Int, end: Int) -> (Text, Text) {
  (at, line(at, "ann", "/bees.mp3", start, end))
}
