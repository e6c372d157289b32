// Stored logs for the tests that count them, on a fake disk.
import io
import time
import ./archives { Archive, HostName, Version }
import ./hours { Hour }
import ./samples { checksum, line }

// February 2027 begins on a Monday.
pub fn february(day: time.Day) -> time.Date { time.Date { year: 2027, month: 2, day } }

// Stores a log for each hour of February 1 to 3, apart from `missing`. Each line has its hour.
pub fn archive(host: HostName, lines: [(Text, Text)], missing: [Text] = []) -> Archive {
  var stored = archives.open("store", host), versions = List<Version>()
  stored.note_listed([])
  for number in 0..72 {
    at = Hour { date: february(1 + number / 24), of_day: number % 24 }
    if missing.has("{at}") { continue }
    contents = lines.filter(entry => entry.0 == "{at}").map(entry => entry.1).join("")
    version = Version { hour: at, sha256: checksum(contents) }
    io.save(stored.path_of(version), contents, durable: false)
    versions.push(version)
  }

  stored.note_listed(versions)
  stored
}

pub fn bees(at: Str, start: Int, end: Int) -> (Text, Text) {
  (at, line(at, "ann", "/bees.mp3", start, end))
}
