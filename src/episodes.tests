import io
import system { FakeDisk }
import ./archives { HostName, Version }
import ./days as daily
import ./report
import ./sample_rules { SampleOutage, SampleRules, outage, release }
import ./sample_stores { archive, bees, february }
import ./samples { checksum, hour, line }

with Fs, Disk, FileInfo, FileControl = FakeDisk.new()

// Counts "bees" as if it had been released in this hour.
fn counted(sources: [Archive], at: Str, days: Days = 1, outages: [SampleOutage] = []) -> Episode {
  releases = [release("bees", "Field", "{at}:59:59Z")]
  network = SampleRules { releases, outages }.parsed()
  count(sources, network, hour(at).date, hour(at).date, days)[0]
}

test "an episode is running until its last hour is on record" {
  sources = [archive(:a, []), archive(:b, [])]
  expect counted(sources, "2027-02-03T00").status is :complete
  expect counted(sources, each("2027-02-03T01", "2027-02-04T00", "9999-12-31T23")).status
    is :running
}

test "every episode is running if the store has no log" {
  empty = archives.open("store", :a)
  expect counted([empty], each("0000-01-01T00", "2027-02-01T00"), 3650).status is :running
}

test "a log that's on record at one host is the newest, even if it hasn't been fetched" {
  var b = archive(:b, [])
  late = hour("2027-02-04T00")
  b.note_listed([Version { hour: late, sha256: checksum("") }])
  episode = counted([archive(:a, []), b], "2027-02-03T05")
  expect episode.status is :incomplete
  expect episode.gaps == [
    Gap { host: :a, first: late, last: late, flaw: :absent(:not_listed) },
    Gap { host: :b, first: late, last: late, flaw: :absent(:not_fetched) },
  ]
}

test "a damaged log counts for nothing, and marks the episode" {
  a = archive(:a, [bees("2027-02-01T00", 0, 60)])
  io.save(a.path_of(a.versions()[0]), bees("2027-02-01T00", 0, 70).1)
  episode = counted([a], "2027-02-01T00")
  expect episode.status is :incomplete and episode.figures.downloads == 0
  expect episode.gaps is [Gap { flaw: :absent(:damaged), .. }]
}

test "blank lines, missing tokens and unknown paths don't mark an episode" {
  at = "2027-02-01T00"
  text = "\n" + line(at, "-", "/bees.mp3", 0, 60) + line(at, "ann", "/ants.mp3", 0, 60)
  episode = counted([archive(:a, [(at, text)])], at)
  expect episode.status is :complete and episode.figures.downloads == 0
}

test "an episode's window can reach back past the first date that there is" {
  releases = [release("bees", "Field", "0000-01-01T05:00:00Z")]
  network = SampleRules { window_hours: each(168, Int.max_value()), releases }.parsed()
  episode = count([archive(:a, [])], network, hours.earliest.date, february(1), 1)[0]
  expect episode.gaps.map(gap => "{gap.first} {gap.last}") == ["0000-01-01T00 0000-01-02T04"]
}

test "a log from an outage still counts, and marks the episode if it's unfetched, damaged or unreadable" {
  a = archive(:a, [bees("2027-02-01T00", 0, 100), ("2027-02-01T03", "junk\n")], ["2027-02-01T04"])
  io.remove(a.path_of(a.versions()[1]))
  io.save(a.path_of(a.versions()[2]), "damage")
  episode = counted([a], "2027-02-01T00", outages: [outage("a", "2027-02-01T00", "2027-02-01T04")])
  expect episode.status is :incomplete and episode.figures.downloads == 1
  expect episode.gaps.map(gap => gap.flaw)
    is [:absent(:not_fetched), :absent(:damaged), :unreadable(_)]
}

// ## A slow model

// Hours since February began. They're at the edges of days and of each other's periods.
const slots = [0, 1, 11, 12, 23, 24, 35, 36, 47, 48, 59, 60, 71]
const window_sizes = [1, 7, 12, 24, 42, 168]  // Each has a window that begins with February.

type Slot = Int where 0 <= it < slots.size
type WindowSize = Int where 0 <= it < window_sizes.size
type FewDays = Int where 1 <= it <= 3
type Who = ann | bo

table File | path: Str      | episode: Str {
  tides    | "/tides-2.mp3" | "tides"
  bees     | "/bees.mp3"    | "bees"
}

table Scrap | start: Int | end: Int {
  front     | 0          | 30
  back      | 30         | 60
  whole     | 0          | 100
}

data Sent { host: HostName, slot: Slot, who: Who, file: File, scrap: Scrap }

fn written(number: Int) -> Text { "2027-02-0{1 + number / 24}T{(number % 24).zero_pad(2)}" }

data Down { host: HostName, one_end: Slot, other_end: Slot }

fn Down.first(self) -> Int { slots[min(@one_end, @other_end)] }
fn Down.last(self) -> Int { slots[max(@one_end, @other_end)] }

data Scene {
  sent: List<Sent>,
  tides_released: Slot,
  bees_released: Slot,
  days: FewDays,
  size: WindowSize,
  missing_from_b: Slot?,  // along with the hour after it
  junk_in_a: Slot?,
  newest: Slot?,  // if it's before the last
  downs: List<Down> = [],
}

fn Scene.released(self, file: File) -> Int {
  slots[if file is :tides { @tides_released } else { @bees_released }]
}

fn Scene.has_log(self, host: HostName, number: Int) -> Bool {
  is_missing = host is :b and @missing_from_b is some(slot) and 0 <= number - slots[slot] <= 1
  number <= slots[@newest else (slots.size - 1)] and not is_missing
}

fn Scene.stored(self, host: HostName) -> Archive {
  var lines = @sent.filter(one => one.host == host).map(one => {
    at = written(slots[one.slot])
    (at, line(at, one.who.name, one.file.path, one.scrap.start, one.scrap.end))
  })

  if host is :a and @junk_in_a is some(slot) { lines.push((written(slots[slot]), "junk\n")) }
  archive(host, lines, List.filled_by(72, n => n).filter(n => not @has_log(host, n)).map(written))
}

// Plays the requests an hour and a byte at a time, and lists who earned each download.
fn Scene.earners(self, file: File) -> List<Text> {
  var received = Map<Who, Set<Int>>(), done = Set<Who>(), earners = List<Text>()
  for number in 0..@released(file) + 24 * @days {
    if number % window_sizes[@size] == 0 {
      received.clear()
      done.clear()
    }

    for one in @sent {
      if one.file != file or slots[one.slot] != number or not @has_log(one.host, number) {
        continue
      }

      edit audio = received.get_or_insert(one.who, Set())
      for byte in one.scrap.start..one.scrap.end { audio.add(byte) }
      if audio.size >= 60 and done.add(one.who) and number >= @released(file) {
        earners.push(one.who.name)
      }
    }
  }

  earners
}

// The logs that make the episode incomplete. Host a has every hour that's on record.
fn Scene.lacking(self, file: File) -> List<Text> {
  released = @released(file)
  var lacking = List<Text>()
  for number in released - released % window_sizes[@size]..released + 24 * @days {
    if not @has_log(:a, number) { break }
    if @junk_in_a is some(slot) and slots[slot] == number { lacking.push("a {written(number)}") }
    is_down = @downs.any(down => down.host is :b and down.first() <= number <= down.last())
    if not @has_log(:b, number) and not is_down { lacking.push("b {written(number)}") }
  }

  lacking.sorted()
}

fn fields(episode: Episode) -> (Release, Figures, List<Text>, Status) {
  (episode.release, episode.figures, report.describe_gaps(episode.gaps), episode.status)
}

fn logs_in(gap: Gap) -> List<Text> {
  List.filled_by(144, written)
    .filter(at => gap.first <= hour(at) <= gap.last)
    .map(at => "{gap.host} {at}")
}

fn check_against_model(scene: Scene) {
  releases =
    File.all.map(file => release(file.episode, "Coast", "{written(scene.released(file))}:00:00Z"))
  outages =
    scene.downs.map(down => outage(down.host.name, written(down.first()), written(down.last())))
  network = SampleRules { window_hours: window_sizes[scene.size], releases, outages }.parsed()
  sources = HostName.all.map(host => scene.stored(host))
  episodes = count(sources, network, february(1), february(3), scene.days)

  in_order = File.all.sorted_by(file => (scene.released(file), file.episode))
  expect episodes.map(episode => episode.release.episode) == in_order.map(file => "{file.episode}")
  for at, file in in_order {
    episode = episodes[at]
    earners = scene.earners(file)
    expect episode.figures.downloads == earners.size
    expect episode.figures.listeners == Set.of(earners)

    lacking = scene.lacking(file)
    is_over = scene.has_log(:a, scene.released(file) + 24 * scene.days - 1)
    expect episode.gaps.flat_map(logs_in).sorted() == lacking
    expect (episode.status is :incomplete) == not lacking.is_empty()
    expect (episode.status is :complete) == (lacking.is_empty() and is_over)

    // It makes no difference which other episodes are covered.
    date = episode.release.hour.date
    expect count(sources, network, date, date, scene.days).map(fields)
      == episodes.filter(other => other.release.hour.date == date).map(fields)

    if episode.release.hour.of_day == 0 {
      days = daily.count(sources, network, date, february(date.day + scene.days - 1))
      expect episode.figures.downloads == days.sum(day => day.downloads.get(file.episode) else 0)
    }
  }
}

test "figures, gaps and statuses match the model, and the daily figures from midnight" (
  scene: Scene,
) {
  check_against_model(scene)
}

// Generated requests seldom meet at the very edge of a period or a window.
test "listeners who are there in every slot match the model, for each release and window" {
  var sent = List<Sent>()
  for slot in 0..slots.size {
    sent.push(Sent { host: :a, slot, who: :ann, file: :tides, scrap: :front })
    sent.push(Sent { host: :b, slot, who: :ann, file: :tides, scrap: :back })
    sent.push(Sent { host: :a, slot, who: :bo, file: :bees, scrap: Scrap.all[slot % 2] })
  }

  released = each(0..slots.size)
  size = each(0..window_sizes.size)
  check_against_model(Scene {
    sent,
    tides_released: released,
    bees_released: released,
    days: 1,
    size,
    missing_from_b: none,
    junk_in_a: none,
    newest: none,
  })
}

test "a gap that began in an earlier episode's hours doesn't reorder the remarks" {
  check_against_model(Scene {
    sent: [],
    tides_released: 5,
    bees_released: 0,
    days: 1,
    size: 0,
    missing_from_b: 4,
    junk_in_a: 5,
    newest: none,
  })
}

// ## Unreadable lines

// The number of bad lines in each log, from 21:00 on February 1.
type JunkLines = Int where 0 <= it <= 2
type Junk = [JunkLines; 8]

// Checks that each remark has the bad lines of its own hours, and that they cover `from..until`.
fn check_totals(gaps: [Gap], lines: [(Text, Text)], from: Int, until: Int) {
  var total = 0
  for gap in gaps {
    named = lines.count(((at, _)) => gap.first <= hour(at) <= gap.last)
    expect report.describe_gaps([gap])[0].contains(": {named.with_noun("line")} can't be read")
    total += named
  }

  expect total == lines.count(((at, _)) => written(from) <= at < written(until))
}

test "in both commands, a remark has every unreadable line of the hours that it names" (
  junk: Junk,
  size: WindowSize,
  released: Slot,
) {
  var lines = List<(Text, Text)>()
  for at, amount in junk { lines.grow_by(amount, (written(21 + at), "junk\n")) }

  (start, window) = (slots[released], window_sizes[size])
  releases = [release("bees", "Field", "{written(start)}:00:00Z")]
  network = SampleRules { window_hours: window, releases }.parsed()
  sources = [archive(:a, lines)]
  episode = count(sources, network, february(1), february(3), 1)[0]
  check_totals(episode.gaps, lines, start - start % window, start + 24)
  for at, day in daily.count(sources, network, february(1), february(3)) {
    check_totals(day.gaps, lines, 24 * at - 24 * at % window, 24 * at + 24)
  }
}
