// Lays out what was counted, as text or as CSV.
import csv
import printf
import ./days { Day }
import ./episodes { Episode }
import ./logs { Gap }
import ./rules { Rules }
import ./shows { Show }

// What a counting command has to say.
pub data Report {
  body: Text,
  // A CSV has no place for these, so each begins with its row's name.
  csv_remarks: List<Text> = [],
  is_complete: Bool,
}

fn labeled(name: Str, remarks: [Text]) -> List<Text> { remarks.map(remark => "{name} {remark}") }

// ## Days

pub fn of_days(counted: [Day], network: Rules, is_csv: Bool) -> Report {
  is_complete = counted.all(day => day.is_complete())
  if not is_csv { return Report { body: days_as_text(counted), is_complete } }

  csv_remarks = counted.flat_map(day => labeled("{day.date}", day_remarks(day)))
  Report { body: days_as_csv(counted, network.episodes()), csv_remarks, is_complete }
}

// Each day has its total and its episodes that were downloaded, and then its remarks.
fn days_as_text(counted: [Day]) -> Text {
  var text = ""
  for day in counted {
    total = day.downloads.values().sum().with_noun("download", "downloads")
    text.add("{day.date}  {total}{if day.is_complete() { "" } else { "  INCOMPLETE" }}\n")
    episodes = day.downloads.keys()
      .sorted()
      .map(episode => "{episode}: {day.downloads[episode].with_commas()}")

    // A remark may quote a path, which anyone who calls the hosts can choose.
    for line in episodes + day_remarks(day) { text.add("  {printf.replace_control_chars(line)}\n") }
  }

  text
}

// Every episode has a row for every day, so that a day with no downloads still shows its status.
fn days_as_csv(counted: [Day], episodes: [Text]) -> Text {
  var sheet = csv.Writer.for_programs(',', line_ending: :lf)
  sheet.write_row(["date", "episode", "downloads", "status"])
  for day in counted {
    status = if day.is_complete() { "complete" } else { "incomplete" }
    for episode in episodes {
      sheet.write_row(["{day.date}", episode, "{day.downloads.get(episode) else 0}", status])
    }
  }

  sheet.take_text()
}

// Says which logs the day lacks, and which of its requests couldn't be attributed.
pub fn day_remarks(day: Day) -> List<Text> {
  var lines = describe_gaps(day.gaps)
  left_out = day.unattributed
  if left_out.with_no_token > 0 {
    lines.push("? {in_requests(left_out.with_no_token)} with no listener token")
  }

  if left_out.unknown_paths.entry_list().max_by(entry => entry.value) is some(commonest) {
    total = in_requests(left_out.unknown_paths.values().sum())
    lines.push("? {total} for paths that aren't in the rules, most often {commonest.key}")
  }

  lines
}

fn in_requests(count: Int) -> Text { count.with_noun("request", "requests") }

// ## Episodes and shows

pub fn of_episodes(take counted: List<Episode>, is_csv: Bool) -> Report {
  is_complete = counted.all(episode => episode.status is :complete)
  covered = shows.group(counted)
  if not is_csv { return Report { body: shows_as_text(covered), is_complete } }

  csv_remarks = covered.flat_map(show => {
    show.episodes.flat_map(episode => labeled(episode.release.episode, describe_gaps(episode.gaps)))
  })

  Report { body: shows_as_csv(covered), csv_remarks, is_complete }
}

fn shows_as_text(covered: [Show]) -> Text {
  var text = ""
  for show in covered {
    text.add("{printf.replace_control_chars(show.name)}  {describe_audience(show)}\n")
    for episode in show.episodes {
      text.add("  {printf.replace_control_chars(describe_episode(episode))}\n")
      for remark in describe_gaps(episode.gaps) {
        text.add("    {printf.replace_control_chars(remark)}\n")
      }
    }
  }

  text
}

fn shows_as_csv(covered: [Show]) -> Text {
  var sheet = csv.Writer.for_programs(',', line_ending: :lf)
  sheet.write_row(["show", "episode", "released", "downloads", "listeners", "status"])
  for show in covered {
    for episode in show.episodes {
      sheet.write_row([
        show.name,
        episode.release.episode,
        "{episode.release.hour}",
        "{episode.figures.downloads}",
        "{episode.figures.listeners.size}",
        episode.status.name,
      ])
    }
  }

  sheet.take_text()
}

fn describe_audience(show: Show) -> Text {
  audience = show.audience() else return "no complete episode"
  listeners = audience.listeners.size.with_noun("listener")
  used = "{audience.episode_count.with_commas()} of {show.episodes.size.with_noun("episode")}"
  "median {audience.median_downloads.with_commas()}, {listeners}, from {used}"
}

fn describe_episode(episode: Episode) -> Text {
  downloads = episode.figures.downloads.with_noun("download")
  listeners = episode.figures.listeners.size.with_noun("listener")
  mark = if episode.status is :complete { "" } else { "  {episode.status.name.upper_ascii()}" }
  "{episode.release.episode}  {episode.release.hour}  {downloads}, {listeners}{mark}"
}

// ## Gaps

pub fn describe_gaps(gaps: [Gap]) -> List<Text> {
  gaps.sorted_by(gap => Int(gap.host)).map(describe_gap)
}

fn describe_gap(gap: Gap) -> Text {
  hours = if gap.first == gap.last { "{gap.first}" } else { "{gap.first} to {gap.last}" }
  "! host {gap.host}, {hours}: {describe_flaw(gap)}"
}

fn describe_flaw(gap: Gap) -> Text {
  match gap.flaw {
    :absent(absence) => absence.message
    :unreadable(bad) => {
      count = (bad.count * gap.hour_count()).with_noun("line", "lines")
      "{count} can't be read, first line {bad.first_number}: {bad.first_reason}"
    }
  }
}
