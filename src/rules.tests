import ./sample_rules { SampleRules, network, outage, release }
import ./samples { hour }

// Makes a mistake in the file, by writing `bad` in place of `good`, and returns why it's refused.
fn refusal(good: Str, bad: Str, sample: SampleRules = SampleRules {}) -> Text {
  _ = parse(sample.written().replace(good, bad)) catch e { return "{e}" }
  "accepted"
}

test "a threshold is a share of the audio alone, rounded up" {
  expect network().editions[0].bytes_needed == 60
  expect SampleRules { threshold: :percent(25) }.parsed().editions[0].bytes_needed == 25
  expect Threshold.seconds(60).bytes_needed(1000, 1800) == 34
  expect Threshold.percent(1).bytes_needed(1, 1800) == 1
}

test "each edition needs a share of its own audio, by its own length" {
  source = `{"threshold": {"seconds": 10}, "robots": [], "editions": [`
    + `{"episode": "x", "path": "/x", "seconds": 100, "audio": [{"start": 500, "end": 1500}]},`
    + `{"episode": "y", "path": "/y", "seconds": 20,`
    + ` "audio": [{"start": 20, "end": 60}, {"start": 0, "end": 40}]}]}`
  parsed = parse(source)
  expect parsed.editions.map(edition => "{edition.episode} {edition.bytes_needed}")
    == ["x 100", "y 30"]
  expect parsed.find_edition("/y") == 1 and parsed.find_edition("/Y") is none
  expect parsed.window_hours == 24
}

test "an episode that's shorter than the threshold is needed whole" {
  expect Threshold.seconds(60).bytes_needed(1000, 30) == 1000
}

test "robots and other files are known in either case" {
  expect network().is_robot("Mozilla/5.0 (compatible; EXAMPLEBOT/2.1)")
  expect not network().is_robot("Player/1.0") and not network().is_robot("")
  expect network().is_other_file("/art/Cover.JPG") and not network().is_other_file("/a.jpg.mp3")
  expect SampleRules { other_files: [".JPG"] }.parsed().is_other_file("/art/cover.jpg")
}

test "any of many robots is found, even if their names overlap, and there may be none" {
  robots = List.filled_by(1000, number => "Crawler{number}/")
    + ["FeedSpiderX", "edsp", "spider", "SPIDER", "cafébot"]
  many = SampleRules { robots }.parsed()
  for agent in [
    "Crawler0/", "x cRAWLER999/1", "CrawlCrawler57/", "a FeedSpi", "my SPIDER", "CAFéBOT",
  ] {
    expect many.is_robot(agent)
  }

  for agent in ["Crawler1000/", "Crawler12", "Crawler 5/", "CAFÉBOT", ""] {
    expect not many.is_robot(agent)
  }

  expect not SampleRules { robots: [] }.parsed().is_robot("ExampleBot")
}

test "a mistake in the rules is refused, with its place" {
  expect refusal("/bees.mp3", "/tides.mp3").contains("two editions have the path")
  expect refusal("/bees.mp3", "/bees.mp3?v=2").contains("editions[2].path")
  expect refusal("ExampleBot", " ").contains("robots[0]")
  expect refusal("window_hours", "window_huors").contains("window_huors")
  expect refusal(`"window_hours":24`, `"window_hours":0`).contains("window_hours")
  expect refusal(`"seconds":60`, `"seconds":0`).contains("threshold")
  expect refusal(`"seconds":60`, `"percent":101`).contains("threshold")
  expect refusal(`"end":50`, `"end":10`).contains("must end after it starts")
  expect refusal(`[{"start":0,"end":100}]`, "[]").contains("must have some audio")
}

fn two_releases() -> SampleRules {
  releases = [
    release("tides", "Coast", "2026-12-01T05:30:00-05:00"),
    release("bees", "Field", "2026-12-02T00:00:00Z"),
  ]
  SampleRules { releases }
}

test "releases are optional, and each has its UTC hour" {
  expect network().releases.is_empty()
  expect two_releases().parsed().releases == [
    Release { episode: "tides", show: "Coast", hour: hour("2026-12-01T10") },
    Release { episode: "bees", show: "Field", hour: hour("2026-12-02T00") },
  ]
}

test "a release needs a show, and a time as in RFC 3339" {
  expect refusal("Field", each("", " "), two_releases()).contains("releases[1].show")
  bad = each("", "T00:00:00", "T00:00Z", "T24:00:00Z", "T00:00:00-05", "T00:00:00-0500")
  expect refusal("T00:00:00Z", bad, two_releases()).contains("releases[1].published")
}

test "an episode that's released twice, or has no edition, is refused by name" {
  released = `"bees","show"`
  expect refusal(released, `"tides","show"`, two_releases())
    == "the episode tides is released twice"
  expect refusal(released, `"reefs","show"`, two_releases())
    == "the episode reefs is released, but has no edition"
}

test "outages are optional, include both ends, and may overlap, be long and come in any order" {
  expect not network().is_down(each(HostName.all), hour("2026-10-01T03"))
  outages = [
    outage("b", "2026-10-01T05", "2026-10-01T07"),
    outage("a", "2026-10-01T09", "2026-10-01T09"),
    outage("b", "2026-10-01T03", "2026-10-01T06"),
    outage("a", "0000-01-01T00", "2026-10-01T01"),
    outage("b", "2026-10-01T04", "2026-10-01T04"),
    outage("b", "2026-10-01T22", "9999-12-31T23"),
  ]
  parsed = SampleRules { outages }.parsed()

  day = List.filled_by(24, of_day => hour("2026-10-01T{of_day.zero_pad(2)}"))
  expect day.filter(at => parsed.is_down(:a, at)).map(at => at.of_day) == [0, 1, 9]
  expect day.filter(at => parsed.is_down(:b, at)).map(at => at.of_day) == [3, 4, 5, 6, 7, 22, 23]
}

fn one_outage() -> SampleRules {
  SampleRules { outages: [outage("b", "2026-10-01T03", "2026-10-02T07")] }
}

test "an outage needs each of its fields, and host a or b" {
  field: Text = each(`"host":"b",`, `"from":"2026-10-01T03",`, `,"to":"2026-10-02T07"`)
  expect refusal(field, "", one_outage()).contains("outages[0]")
  host: Text = each(`"c"`, `"B"`, `""`, "1", "null", `["b"]`, `{"b":null}`, `{"b":{}}`)
  expect refusal(`"b"`, host, one_outage()).contains("outages[0].host")
}

test "an outage's hours have just one form" {
  (field, good) = each(("from", `"2026-10-01T03"`), ("to", `"2026-10-02T07"`))
  bad: Text = each(
    `"2026-10-02"`,
    `"2026-10-02T3"`,
    `"2026-10-01T24"`,
    `"2026-09-31T03"`,
    `"2026-10-02t03"`,
    `"2026-10-02 03"`,
    `"2026-10-02T03Z"`,
    `"2026-10-02T03:00:00Z"`,
    `{"date":"2026-10-02","of_day":3}`,
    "null",
  )

  expect refusal(good, bad, one_outage()).contains("outages[0].{field}")
}

test "an outage can't end before it begins" {
  ends = each("2026-10-01T02", "2026-09-30T23", "2025-11-02T07")
  expect refusal("2026-10-02T07", ends, one_outage()).contains("can't end before it begins")
}

type Escape = plain | upper | lower

// Writes each character as its entry in `escapes` says, and plainly if it has none.
fn spelled(name: Str, escapes: [Escape]) -> Text {
  var path = "/"
  for at, char in name.char_list() {
    plain = "{char}"
    escaped = plain.bytes.map(byte => "%{byte.hex(2)}").join("")
    path.add(match escapes.get(at) {
      some(:upper) => escaped.upper_ascii()
      some(:lower) => escaped.lower_ascii()
      some(:plain) | none => plain
    })
  }

  path
}

test "a path names one file, however the rules and the log escape it" (
  in_rules: List<Escape>,
  in_log: List<Escape>,
) {
  name = "é (1+2).mp3"
  var sample = SampleRules { other_files: [spelled("é.jpg", in_rules)] }
  sample.editions[2].path = spelled(name, in_rules)
  parsed = sample.parsed()
  expect parsed.find_edition(spelled(name, in_log)) == 2
  expect parsed.find_edition(spelled("é (1 2).mp3", in_log)) is none
  expect parsed.is_other_file(spelled("é.jpg", in_log))

  sample.editions[0].path = spelled(name, in_log)
  expect sample.parsed() fails RepeatedPath { .. }
}

test "a path is unescaped once, and needn't be UTF-8 or have valid escapes" {
  var sample = SampleRules {}
  sample.editions[1].path = "/caf%E9.mp3"
  sample.editions[2].path = "/100%25.mp3"
  parsed = sample.parsed()
  expect parsed.find_edition(each("/100%25.mp3", "/100%.mp3")) == 2
  expect parsed.find_edition("/caf%e9.mp3") == 1
  expect parsed.find_edition(each("/100%2525.mp3", "/caf%e8.mp3")) is none
}
