// Counts each day's downloads from the logs in the store. No count is ever saved, so nothing is
// left of a log once it's replaced.
import io
import time
import ./archives { Absence, Archive, HostName }
import ./hours { Hour, midnight, window_start }
import ./requests
import ./rules { Rules }
import ./windows { Window }

pub data BadLines { count: Int, first_number: Int, first_reason: Text }
pub type Flaw = absent(Absence) | unreadable(BadLines)

// A run of hours whose logs are missing from one host, in whole or in part.
pub data Gap { host: HostName, first: Hour, last: Hour, flaw: Flaw }

pub data Day {
  date: time.Date,
  downloads: Map<Text, Int> = Map(),  // by episode
  gaps: List<Gap> = [],  // in the day itself, or earlier in the window that it begins in
  requests_with_no_token: Int = 0,
  unknown_paths: Map<Text, Int> = Map(),  // with the number of requests for each
}

pub fn Day.is_complete(self) -> Bool { @gaps.is_empty() }

// A download belongs to the day on which it reached the threshold.
pub fn count(sources: [Archive], network: Rules, first: time.Date, last: time.Date) -> List<Day> {
  var days = List<Day>(), window = Window(network.editions), window_gaps = List<Gap>()
  for date in start_of_window(first, network).through(last) {
    var day = Day { date }
    for of_day in 0..24 {
      hour = Hour { date, of_day }
      for archive in sources {
        flaw = read_log(archive, hour, network, edit window, edit day) else continue
        add_gap(edit window_gaps, Gap { host: archive.host, first: hour, last: hour, flaw })
      }

      ends_window = hour.place_in_window(network.window_hours) == network.window_hours - 1
      if ends_window or of_day == 23 {
        for download in window.count_new() { day.downloads.increment(download.episode) }
        for gap in window_gaps { add_gap(edit day.gaps, gap) }
      }

      if ends_window {
        window = Window(network.editions)
        window_gaps.clear()
      }
    }

    if date >= first { days.push(day) }
  }

  days
}

// Joins the gap to its host's latest one, if it follows on from that.
fn add_gap(edit gaps: List<Gap>, gap: Gap) {
  if edit gaps.last_where(earlier => earlier.host == gap.host) is some(latest) {
    if latest.flaw == gap.flaw and latest.last.end() == gap.first.start() {
      latest.last = gap.last
      return
    }
  }

  gaps.push(gap)
}

// Returns the first day whose logs can affect this one's count.
fn start_of_window(date: time.Date, network: Rules) -> time.Date {
  // No hour of the window is skipped, and no day is read that has none of it.
  spec start = window_start(midnight(date), network.window_hours)
  claim every hour: Hour {
    if hour.number() >= start { hour.number() >= midnight(result) }
  }

  claim start < midnight(result) + 24 and midnight(result) <= midnight(date)

  hours_before = Hour { date, of_day: 0 }.place_in_window(network.window_hours)
  earliest_date = time.Date { year: 0, month: 1, day: 1 }  // No log can be older.
  date.plus_days(-hours_before.ceil_div(24)) else earliest_date
}

// Records the log's deliveries in `window`, and what couldn't be attributed in `day`.
fn read_log(
  archive: Archive,
  hour: Hour,
  network: Rules,
  edit window: Window,
  edit day: Day,
) -> Flaw? {
  log = archive.open_log(hour) catch Absence(absence) { return :absent(absence) }
  var line_number = 0, bad_lines: BadLines? = none
  log.each_line(line => {
    line_number += 1
    if line.trim().is_empty() { return }
    match requests.read_line(line, hour, network) {
      :delivery(delivery) => window.record(delivery)
      :excluded => {}
      :no_token => day.requests_with_no_token += 1
      :unknown_path(path) => day.unknown_paths.increment(path)
      :unreadable(reason) => if edit bad_lines is some(bad) {
        bad.count += 1
      } else {
        bad_lines = BadLines { count: 1, first_number: line_number, first_reason: reason }
      }
    }
  })

  :unreadable(try bad_lines)
}
