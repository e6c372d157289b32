import time
import ./samples

type Title = tides | bees | ants
type Figure = Int where 0 <= it <= 999

data Sample { figures: Map<Title, Figure>, is_complete: Bool }
type Samples = List<Sample> where it.size <= 9

const titles: List<Text> = ["ants", "bees", "tides"]

fn Sample.as_day(self, of_month: time.Day) -> Day {
  var day = Day { date: time.Date { year: 2027, month: 2, day: of_month } }
  for episode, figure in @figures {
    if figure > 0 { day.downloads[episode.name] = figure }
  }

  if not @is_complete {
    hour = samples.hour("{day.date}T07")
    day.gaps.push(Gap { host: :b, first: hour, last: hour, flaw: :absent(:not_listed) })
  }

  day
}

test "each day prints its own figures and its own status" (week: Samples) {
  var counted = List<Day>(), text = "", sheet = "date,episode,downloads,status\n"
  for at, sample in week {
    counted.push(sample.as_day(at + 1))
    date = "2027-02-0{at + 1}"
    status = if sample.is_complete { "complete" } else { "incomplete" }
    var total = 0, lines = ""
    for episode in [Title.ants, :bees, :tides] {
      figure = sample.figures.get(episode) else 0
      total += figure
      sheet.add("{date},{episode.name},{figure},{status}\n")
      if figure > 0 { lines.add("  {episode.name}: {figure}\n") }
    }

    heading = "{date}  {total.with_commas()} download{if total == 1 { "" } else { "s" }}"
    text.add(
      if sample.is_complete {
        "{heading}\n{lines}"
      } else {
        "{heading}  INCOMPLETE\n{lines}  ! host b, {date}T07: no log was listed\n"
      }
    )
  }

  expect days_as_text(counted) == text
  expect days_as_csv(counted, titles) == sheet
}

test "a large figure has commas only in the text, and a name with a comma stays in its column" {
  day = Day {
    date: time.Date { year: 2027, month: 2, day: 1 },
    downloads: Map.of_pairs([("tides, again", 1_234_567), ("bees", 2)]),
  }

  expect days_as_text([day])
    == "2027-02-01  1,234,569 downloads\n  bees: 2\n  tides, again: 1,234,567\n"
  expect days_as_csv([day], ["tides, again"]).lines()[1]
    == `2027-02-01,"tides, again",1234567,complete`
}

test "a show's large figures have commas only in the text" {
  crowd = List.filled_by(1200, number => "{number}")
  show = Show {
    name: "Coast",
    episodes: [samples.episode("Coast", "tides", 1_234_567, crowd)]
      + List.filled(1000, samples.episode("Coast", "reefs", 5000)),
  }

  expect shows_as_text([show]).lines()[..2] == [
    "Coast  median 5,000, 1,200 listeners, from 1,001 of 1,001 episodes",
    "  tides  2027-02-01T10  1,234,567 downloads, 1,200 listeners",
  ]
  expect shows_as_csv([show]).lines()[1] == "Coast,tides,2027-02-01T10,1234567,1200,complete"
}

test "the names of a show and an episode stay in their lines and columns" {
  covered = shows.group([samples.episode("Sea,\u{1b}", "a\nb", 1, ["ann"], :running)])
  expect shows_as_text(covered).lines() == [
    "Sea,\u{fffd}  no complete episode",
    "  a\u{fffd}b  2027-02-01T10  1 download, 1 listener  RUNNING",
  ]
  expect shows_as_csv(covered).ends_with("\n\"Sea,\u{1b}\",\"a\nb\",2027-02-01T10,1,1,running\n")
}
