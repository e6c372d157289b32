// Writes out the counted days.
import csv
import printf
import ./days { Day }
import ./logs { Flaw, Gap }

// Each day has its total and its episodes that were downloaded, and then its remarks.
pub fn as_text(counted: [Day]) -> Text {
  var text = ""
  for day in counted {
    total = day.downloads.values().sum().with_noun("download", "downloads")
    text.add("{day.date}  {total}{if day.is_complete() { "" } else { "  INCOMPLETE" }}\n")
    episodes = day.downloads.keys()
      .sorted()
      .map(episode => "{episode}: {day.downloads[episode].with_commas()}")

    // A remark may quote a path, which anyone who calls the hosts can choose.
    for line in episodes + remarks(day) { text.add("  {printf.replace_control_chars(line)}\n") }
  }

  text
}

// Every episode has a row for every day, so that a day with no downloads still shows its status.
pub fn as_csv(counted: [Day], episodes: [Text]) -> Text {
  var sheet = csv.Writer.for_programs(',', line_ending: :lf)
  sheet.write_row(["date", "episode", "downloads", "status"])
  for day in counted {
    status = if day.is_complete() { "complete" } else { "incomplete" }
    for episode in episodes {
      sheet.write_row(["{day.date}", episode, "{day.downloads.get(episode) else 0}", status])
    }
  }

  sheet.take_text()
}

// Says which logs the day lacks, and which of its requests couldn't be attributed.
pub fn remarks(day: Day) -> List<Text> {
  var lines = day.gaps.sorted_by(gap => Int(gap.host)).map(describe_gap)
  if day.requests_with_no_token > 0 {
    lines.push("? {in_requests(day.requests_with_no_token)} with no listener token")
  }

  if day.unknown_paths.entry_list().max_by(entry => entry.value) is some(commonest) {
    total = in_requests(day.unknown_paths.values().sum())
    lines.push("? {total} for paths that aren't in the rules, most often {commonest.key}")
  }

  lines
}

fn in_requests(count: Int) -> Text { count.with_noun("request", "requests") }

fn describe_gap(gap: Gap) -> Text {
  hours = if gap.first == gap.last { "{gap.first}" } else { "{gap.first} to {gap.last}" }
  "! host {gap.host}, {hours}: {describe_flaw(gap.flaw)}"
}

fn describe_flaw(flaw: Flaw) -> Text {
  match flaw {
    :absent(absence) => absence.message
    :unreadable(bad) => {
      count = bad.count.with_noun("line", "lines")
      "{count} can't be read, first line {bad.first_number}: {bad.first_reason}"
    }
  }
}
