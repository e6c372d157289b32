import io
import system { FakeDisk }
import ./archives { HostName }
import ./logs { BadLines }
import ./report
import ./sample_rules { SampleOutage, SampleRules, outage }
import ./sample_stores { archive, bees, february }
import ./samples { hour, line }

with Fs, Disk, FileInfo, FileControl = FakeDisk.new()

fn counted(
  sources: [Archive],
  window_hours: Int,
  first: time.Day = 1,
  outages: [SampleOutage] = [],
) -> List<Day> {
  network = SampleRules { window_hours, outages }.parsed()
  count(sources, network, february(first), february(3))
}

fn totals(days: [Day]) -> List<Int> { days.map(day => day.downloads.values().sum()) }

test "scraps are pieced together across hosts and hours, and their overlap counts once" {
  a = archive(:a, [bees("2027-02-01T00", 0, 40), bees("2027-02-02T00", 0, 40)])
  b = archive(:b, [bees("2027-02-01T23", 20, 60), bees("2027-02-02T23", 19, 59)])
  expect totals(counted([a, b], 24)) == [1, 0, 0]
}

test "scraps are pieced together when a player escapes part of the path" {
  a = archive(:a, [("2027-02-01T00", line("2027-02-01T00", "ann", "/tides-2.mp3", 0, 30))])
  b = archive(:b, [("2027-02-01T01", line("2027-02-01T01", "ann", "/tides%2D2.mp3", 30, 60))])
  expect totals(counted([a, b], 24)) == [1, 0, 0]
}

test "a listener counts once in each window, wherever the report begins" {
  times: [Str] = ["2027-02-01T01", "2027-02-01T13", "2027-02-02T01", "2027-02-03T01"]
  a = archive(:a, times.map(at => bees(at, 0, 100)))
  expect totals(counted([a], 12)) == [2, 1, 1]
  expect totals(counted([a], 24)) == [1, 1, 1]
  expect totals(counted([a], 168)) == [1, 0, 0]
  expect totals(counted([a], 168, first: 2)) == [0, 0]
}

test "scraps don't outlast their window, and a download falls on the day that it's earned" {
  a = archive(:a, [bees("2027-02-01T23", 0, 50), bees("2027-02-02T00", 50, 100)])
  expect totals(counted([a], 24)) == [0, 0, 0]
  expect totals(counted([a], 168)) == [0, 1, 0]
}

test "a missing log marks its day, and the rest of its window" {
  sources = [archive(:a, []), archive(:b, [], missing: ["2027-02-02T23"])]
  expect counted(sources, 24).map(day => day.is_complete()) == [true, false, true]
  expect counted(sources, 168).map(day => day.is_complete()) == [true, false, false]
  late = hour("2027-02-02T23")
  expect counted(sources, 168, first: 3)[0].gaps
    == [Gap { host: :b, first: late, last: late, flaw: :absent(:not_listed) }]
}

// Windows of 42 hours begin at 02-01T00 and 02-02T18.
test "a report looks back to a window that began partway through an earlier day" {
  lines = [
    bees("2027-02-02T17", 0, 100),
    bees("2027-02-02T18", 0, 30),
    bees("2027-02-03T05", 30, 60),
  ]
  expect totals(counted([archive(:a, lines)], 42, first: 3)) == [1]

  again = [bees("2027-02-02T18", 0, 100), bees("2027-02-03T05", 0, 100)]
  expect totals(counted([archive(:a, again)], 42, first: 3)) == [0]
}

test "a report is marked for a log that's missing from such a window, and not from the one before" {
  inside = archive(:a, [], missing: ["2027-02-02T18"])
  expect not counted([inside], 42, first: 3)[0].is_complete()
  outside = archive(:b, [], missing: ["2027-02-02T17"])
  expect counted([outside], 42, first: 3)[0].is_complete()
}

test "a window can reach back past the first date that there is" {
  network = SampleRules { window_hours: each(168, Int.max_value()) }.parsed()
  date = time.Date { year: 0, month: 1, day: 2 }
  [day] =
    count([archives.open("store", :a)], network, date, date) else panic("one day is asked for")
  expect day.gaps.map(gap => "{gap.first} {gap.last}") == ["0000-01-01T00 0000-01-02T23"]
}

test "a run of missing hours is one gap, even across windows" {
  a = archive(:a, [], missing: ["2027-02-01T11", "2027-02-01T12", "2027-02-01T14"])
  gaps = counted([a], each(1, 12, 24))[0].gaps
  expect gaps.map(gap => (gap.first.of_day, gap.last.of_day)) == [(11, 12), (14, 14)]
}

test "unreadable lines mark their day, and the log's other lines still count" {
  a = archive(:a, [("2027-02-01T05", "\nnonsense\n[]\n"), bees("2027-02-01T05", 0, 100)])
  days = counted([a], 24)
  expect totals(days) == [1, 0, 0]
  expect days[0].gaps is [Gap { flaw: :unreadable(BadLines { count: 2, first_number: 2, .. }), .. }]
}

test "a 304 whose bytes are null doesn't mark its day" {
  (at, text) = bees("2027-02-01T05", 0, 100)
  unchanged = text.replace("206", "304").replace(`"bytes":400`, `"bytes":null`)
  expect counted([archive(:a, [(at, unchanged)])], 24)[0].is_complete()
}

test "a robot's unreadable line marks its day once the rules no longer name that robot" {
  text = line("2026-11-20T00", "ann", "/bees.mp3", 0, 100, agent: "ExampleBot/2")
  sources = [archive(:a, [("2027-02-01T05", text)])]
  expect counted(sources, 24)[0].is_complete()
  network = SampleRules { robots: ["curl"] }.parsed()
  expect not count(sources, network, february(1), february(1))[0].is_complete()
}

test "an outage excuses only its own host, and only its own hours" {
  missing: [Text] = ["2027-02-01T22", "2027-02-01T23", "2027-02-02T00", "2027-02-02T01"]
  sources = HostName.all.map(host => archive(host, [], missing))
  days = counted(sources, 168, first: 3, outages: [outage("b", "2027-02-01T23", "2027-02-02T00")])
  expect report.day_remarks(days[0]) == [
    "! host a, 2027-02-01T22 to 2027-02-02T01: no log was listed",
    "! host b, 2027-02-01T22: no log was listed",
    "! host b, 2027-02-02T01: no log was listed",
  ]
}

test "a log from an outage still counts, and marks its day if it's unfetched, damaged or unreadable" {
  a = archive(:a, [bees("2027-02-01T00", 0, 100), ("2027-02-01T03", "junk\n")], ["2027-02-01T04"])
  io.remove(a.path_of(a.versions()[1]))
  io.save(a.path_of(a.versions()[2]), "damage")
  days = counted([a], 24, outages: [outage("a", "2027-02-01T00", "2027-02-01T04")])
  expect totals(days) == [1, 0, 0]
  expect days[0].gaps.map(gap => (gap.first.of_day, gap.last.of_day)) == [(1, 1), (2, 2), (3, 3)]
  expect days[0].gaps.map(gap => gap.flaw)
    is [:absent(:not_fetched), :absent(:damaged), :unreadable(_)]
}

test "a day that's all outage is complete, even past the store's newest hour" {
  outages = HostName.all.map(host => outage(host.name, "2027-01-01T00", "2027-02-03T22"))
  days = counted(HostName.all.map(host => archives.open("store", host)), 24, outages: outages)
  expect days.map(day => day.is_complete()) == [true, true, false]
}

// ## A slow model

// There are few choices of each thing, so that requests often meet.
table Slot        | hour: Int {
  first_hour      | 0
  midday          | 12
  before_midnight | 23
  after_midnight  | 24
  second_evening  | 44
  third_day       | 50
}

table File | path: Str      | episode: Str {
  tides    | "/tides.mp3"   | "tides"
  tides_2  | "/tides-2.mp3" | "tides"
  bees     | "/bees.mp3"    | "bees"
}

table WindowSize | hours: Int {
  half_day       | 12
  day            | 24
  quarter_week   | 42
  week           | 168
}

type Who = ann | bo | robot
type Tens = Int where 0 <= it <= 12

// How far a request's time is from the start of its log's hour. The model takes no notice of it.
table Filing | offset: Duration {
  on_time    | 30m
  just_late  | -2s
  latest     | -6h
  earliest   | 65m - 1s
}

data Sent {
  host: HostName,
  slot: Slot,
  filing: Filing,
  who: Who,
  file: File,
  start: Tens,
  size: Tens,
}

data Down { host: HostName, one_end: Slot, other_end: Slot }

fn Down.written(self) -> SampleOutage {
  ends = [@one_end.written(), @other_end.written()].sorted()
  outage(@host.name, ends[0], ends[1])
}

fn Down.has(self, slot: Slot) -> Bool {
  min(@one_end.hour, @other_end.hour) <= slot.hour <= max(@one_end.hour, @other_end.hour)
}

fn Slot.written(self) -> Text { "2027-02-0{1 + @hour / 24}T{(@hour % 24).zero_pad(2)}" }

fn logged(sent: [Sent], host: HostName) -> List<(Text, Text)> {
  sent.filter(one => one.host == host).map(one => {
    // The robot has Ann's token, and mustn't help her to the threshold.
    listener = if one.who is :robot { "ann" } else { one.who.name }
    agent = if one.who is :robot { "ExampleBot" } else { "Player" }
    at = one.slot.written()
    text = line(at, listener, one.file.path, one.start * 10, (one.start + one.size) * 10, agent)
    (at, text.replace("{at}:30:00Z", time.format(hour(at).start() + one.filing.offset)))
  })
}

// Plays the requests in order, a byte at a time, and counts downloads by day and episode.
fn model_downloads(sent: [Sent], window_hours: Int) -> List<Map<Text, Int>> {
  var by_day = List.filled(3, Map<Text, Int>())
  var received = Map<(Int, Who, File), Set<Int>>(), done = Set<(Int, Who, Text)>()
  for one in sent.sorted_by(one => one.slot.hour) {
    if one.who is :robot { continue }
    window = one.slot.hour / window_hours
    edit audio = received.get_or_insert((window, one.who, one.file), Set())
    for byte in one.start * 10..(one.start + one.size) * 10 {
      is_audio = if one.file is :tides { 10 <= byte < 50 or 100 <= byte < 160 } else { byte < 100 }
      if is_audio { audio.add(byte) }
    }

    if audio.size >= 60 and done.add((window, one.who, one.file.episode)) {
      by_day[one.slot.hour / 24].increment(one.file.episode)
    }
  }

  by_day
}

test "counts and marks match the model, whatever the logs held before" (
  replaced: List<Sent>,
  sent: List<Sent>,
  size: WindowSize,
  missing_from_b: Slot?,
  downs: List<Down>,
) {
  sources = HostName.all.map(host => {
    lost = Slot.all.filter(slot => host is :b and missing_from_b == slot)
    missing = lost.map(slot => slot.written())
    var stored = archive(host, logged(replaced, host), missing)
    stored.note_listed(archive(host, logged(sent, host), missing).versions())
    stored
  })

  outages = downs.map(down => down.written())
  days = counted(sources, size.hours, outages: outages)

  known = sent.filter(one => one.host is :a or missing_from_b != one.slot)
  expect days.map(day => day.downloads) == model_downloads(known, size.hours)
  is_excused =
    missing_from_b is some(lost) and downs.any(down => down.host is :b and down.has(lost))
  for at, day in days {
    is_in_doubt = missing_from_b is some(slot) and any later in at * 24..at * 24 + 24 {
      later >= slot.hour and later / size.hours == slot.hour / size.hours
    }

    expect day.is_complete() == (is_excused or not is_in_doubt)
  }

  expect counted(sources, size.hours, first: 2, outages: outages) == days[1..]
  expect counted(sources, size.hours, first: 3, outages: outages) == days[2..]
}
