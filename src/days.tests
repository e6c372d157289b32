import system { FakeDisk }
import ./archives { Version }
import ./samples { checksum, hour, line, rules_json }

with Fs, Disk, FileInfo, FileControl = FakeDisk.new()

// February 2027 begins on a Monday.
fn february(day: time.Day) -> time.Date { time.Date { year: 2027, month: 2, day } }

// Stores a log for each hour of February 1 to 3, apart from `missing`. Each line has its hour.
fn archive(host: HostName, lines: [(Text, Text)], missing: [Text] = []) -> Archive {
  var stored = archives.open("store", host), versions = List<Version>()
  stored.note_listed([])
  for number in 0..72 {
    at = Hour { date: february(1 + number / 24), of_day: number % 24 }
    if missing.has("{at}") { continue }
    contents = lines.filter(entry => entry.0 == "{at}").map(entry => entry.1).join("")
    version = Version { hour: at, sha256: checksum(contents) }
    io.save(stored.path_of(version), contents, durable: false)
    versions.push(version)
  }

  stored.note_listed(versions)
  stored
}

fn bees(at: Str, start: Int, end: Int) -> (Text, Text) {
  (at, line(at, "ann", "/bees.mp3", start, end))
}

fn counted(sources: [Archive], window_hours: Int, first: time.Day = 1) -> List<Day> {
  network = rules.parse(rules_json.replace(": 24", ": {window_hours}"))
  count(sources, network, february(first), february(3))
}

fn totals(days: [Day]) -> List<Int> { days.map(day => day.downloads.values().sum()) }

test "scraps are pieced together across hosts and hours, and their overlap counts once" {
  a = archive(:a, [bees("2027-02-01T00", 0, 40), bees("2027-02-02T00", 0, 40)])
  b = archive(:b, [bees("2027-02-01T23", 20, 60), bees("2027-02-02T23", 19, 59)])
  expect totals(counted([a, b], 24)) == [1, 0, 0]
}

test "a listener counts once in each window, wherever the report begins" {
  times: [Str] = ["2027-02-01T01", "2027-02-01T13", "2027-02-02T01", "2027-02-03T01"]
  a = archive(:a, times.map(at => bees(at, 0, 100)))
  expect totals(counted([a], 12)) == [2, 1, 1]
  expect totals(counted([a], 24)) == [1, 1, 1]
  expect totals(counted([a], 168)) == [1, 0, 0]
  expect totals(counted([a], 168, first: 2)) == [0, 0]
}

test "scraps don't outlast their window, and a download falls on the day that it's earned" {
  a = archive(:a, [bees("2027-02-01T23", 0, 50), bees("2027-02-02T00", 50, 100)])
  expect totals(counted([a], 24)) == [0, 0, 0]
  expect totals(counted([a], 168)) == [0, 1, 0]
}

test "a missing log marks its day, and the rest of its window" {
  sources = [archive(:a, []), archive(:b, [], missing: ["2027-02-02T23"])]
  expect counted(sources, 24).map(day => day.is_complete()) == [true, false, true]
  expect counted(sources, 168).map(day => day.is_complete()) == [true, false, false]
  expect counted(sources, 168, first: 3)[0].gaps
    == [Gap { host: :b, hour: hour("2027-02-02T23"), flaw: :absent(:not_listed) }]
}

test "unreadable lines mark their day, and the log's other lines still count" {
  a = archive(:a, [("2027-02-01T05", "\nnonsense\n[]\n"), bees("2027-02-01T05", 0, 100)])
  days = counted([a], 24)
  expect totals(days) == [1, 0, 0]
  expect days[0].gaps is [Gap { flaw: :unreadable(BadLines { count: 2, first_number: 2, .. }), .. }]
}
