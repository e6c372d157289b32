// Counts each day's downloads from the logs in the store. No count is ever saved, so nothing is
// left of a log once it's replaced.
part proofs/days

import io
import time
import ./archives { Absence, Archive, HostName }
import ./hours { Hour, midnight, window_start }
import ./ledger { Credit, Entry, Ledger, Stretch }
import ./requests
import ./rules { Rules }
import ./windows { Window }

pub data BadLines { count: Int, first_number: Int, first_reason: Text }
pub type Flaw = absent(Absence) | unreadable(BadLines)

// A run of hours whose logs are missing from one host, in whole or in part.
pub data Gap { host: HostName, first: Hour, last: Hour, flaw: Flaw }

pub data Day {
  date: time.Date,
  downloads: Map<Text, Int> = Map(),  // by episode
  gaps: List<Gap> = [],  // in the day itself, or earlier in the window that it begins in
  requests_with_no_token: Int = 0,
  unknown_paths: Map<Text, Int> = Map(),  // with the number of requests for each
}

pub fn Day.is_complete(self) -> Bool { @gaps.is_empty() }

// Whether a log of an hour in `from..until` couldn't be opened, or had a line that couldn't be
// read.
spec fn met_flaw(from: Int, until: Int) -> Bool {
  (any Archive.open_log(_, hour) failed _ { from <= hour.number() < until })
    or (any requests.read_line(_, hour, _) returned :unreadable(_) {
      from <= hour.number() < until
    })
}

spec fn was_opened(archive: Archive, number: Int) -> Bool {
  any Archive.open_log(asked, hour) returned _ {
    identical(asked, archive) and hour.number() == number
  }
}

// A download belongs to the day on which it reached the threshold.
pub fn count(sources: [Archive], network: Rules, first: time.Date, last: time.Date) -> List<Day> {
  spec length = network.window_hours

  // Each day that's asked for is there, in order.
  claim if succeeds { result.map(day => day.date) == first.through(last) }

  // A day is marked exactly when a log was lacking, from the start of its first window to its end.
  claim if succeeds {
    every day in result {
      day.is_complete()
        == not met_flaw(window_start(midnight(day.date), length), midnight(day.date) + 24)
    }
  }

  // So a complete day has had every host's log for every one of those hours.
  claim if succeeds {
    every day in result, archive in sources, hour: Hour {
      if day.is_complete()
          and window_start(midnight(day.date), length) <= hour.number() < midnight(day.date) + 24 {
        was_opened(archive, hour.number())
      }
    }
  }

  // It reads nothing but the logs that `sources` has as current, and judges them by these rules.
  claim never uses files except [Archive.open_log, io.File.each_line]
  claim before Archive.open_log(asked, _) {
    any archive in sources { identical(asked, archive) }
  }

  claim before io.File.each_line(log, _, _) {
    any Archive.open_log(_, _) returned opened { opened.name == log.name }
  }

  claim before requests.read_line(_, hour, used) {
    last Archive.open_log(_, hour) returned _ and identical(used, network)
  }

  var days = List<Day>(), window = Window(network.editions), window_gaps = List<Gap>()
  start = start_of_window(first, network)
  for at, date in start.through(last) {
    spec now = midnight(start) + 24 * at

    invariant has_only_read(midnight(start), now)
    invariant is_accounted_for(sources, midnight(start), now)
    invariant window_gaps.is_empty() == not met_flaw(window_start(now, length), now)
    invariant days.size == max(0, now - midnight(first)) / 24
    invariant every i, day in days { midnight(day.date) == midnight(first) + 24 * i }
    invariant every day in days { midnight(first) <= midnight(day.date) <= now - 24 }
    invariant every day in days {
      day.is_complete()
        == not met_flaw(window_start(midnight(day.date), length), midnight(day.date) + 24)
    }

    day = count_day(sources, date, network, edit window, edit window_gaps)
    if date >= first { days.push(day) }
  }

  prove every day in days {
    window_start(midnight(day.date), length) >= window_start(midnight(first), length)
  }

  days
}

// `window` and `window_gaps` are those of the window that's under way at each midnight.
fn count_day(
  sources: [Archive],
  date: time.Date,
  network: Rules,
  edit window: Window,
  edit window_gaps: List<Gap>,
) -> Day {
  from network
  spec length = network.window_hours
  spec begin = midnight(date)
  spec end = begin + 24
  claim has_only_read(begin, end)
  claim if succeeds {
    result.date == date and is_accounted_for(sources, begin, end)
  }

  claim if succeeds {
    result.is_complete() == ((old window_gaps).is_empty() and not met_flaw(begin, end))
  }

  claim if succeeds {
    window_gaps.is_empty()
      == (not met_flaw(window_start(end, length), end)
        and (window_start(end, length) > begin or (old window_gaps).is_empty()))
  }

  var day = Day { date }
  for of_day in 0..24 {
    spec now = begin + of_day
    spec began = window_start(now, length)
    spec settled = if of_day == 24 { end } else { began }

    invariant day.date == date
      and has_only_read(begin, now)
      and is_accounted_for(sources, begin, now)
    invariant window_gaps.is_empty()
      == (not met_flaw(began, now) and (began > begin or (old window_gaps).is_empty()))
    invariant day.gaps.is_empty()
      == (settled <= begin or ((old window_gaps).is_empty() and not met_flaw(begin, settled)))

    hour = Hour { date, of_day }
    read_hour(sources, hour, network, edit window, edit window_gaps, edit day)

    ends_window = hour.place_in_window(network.window_hours) == network.window_hours - 1
    if ends_window or of_day == 23 {
      for download in window.count_new() { day.downloads.increment(download.episode) }
      for gap in window_gaps { add_gap(edit day.gaps, gap) }
    }

    if ends_window {
      window = Window(network.editions)
      window_gaps.clear()
    }
  }

  day
}

fn read_hour(
  sources: [Archive],
  hour: Hour,
  network: Rules,
  edit window: Window,
  edit gaps: List<Gap>,
  edit day: Day,
) {
  spec now = hour.number()
  claim has_only_read(now, now + 1)
  claim if succeeds { is_accounted_for(sources, now, now + 1) }
  claim if succeeds {
    gaps.is_empty() == ((old gaps).is_empty() and not met_flaw(now, now + 1))
  }

  claim day.has_same_figures(old day)

  for at, archive in sources {
    invariant has_only_read(now, now + 1) and is_accounted_for(sources[..at], now, now + 1)
    invariant gaps.is_empty() == ((old gaps).is_empty() and not met_flaw(now, now + 1))
    invariant day.has_same_figures(old day)

    flaw = read_log(archive, hour, network, edit window, edit day) else continue
    add_gap(edit gaps, Gap { host: archive.host, first: hour, last: hour, flaw })
  }
}

// Joins the gap to its host's latest one, if it follows on from that.
fn add_gap(edit gaps: List<Gap>, gap: Gap) {
  claim not gaps.is_empty()

  if edit gaps.last_where(earlier => earlier.host == gap.host) is some(latest) {
    if latest.flaw == gap.flaw and latest.last.end() == gap.first.start() {
      latest.last = gap.last
      return
    }
  }

  gaps.push(gap)
}

// Returns the first day whose logs can affect this one's count.
fn start_of_window(date: time.Date, network: Rules) -> time.Date {
  // No hour of the window is skipped, and no day is read that has none of it.
  spec start = window_start(midnight(date), network.window_hours)
  claim every hour: Hour {
    if hour.number() >= start { hour.number() >= midnight(result) }
  }

  claim start < midnight(result) + 24 and midnight(result) <= midnight(date)

  hours_before = Hour { date, of_day: 0 }.place_in_window(network.window_hours)
  earliest_date = time.Date { year: 0, month: 1, day: 1 }  // No log can be older.
  date.plus_days(-hours_before.ceil_div(24)) else earliest_date
}

// Records the log's deliveries in `window`, and what couldn't be attributed in `day`.
fn read_log(
  archive: Archive,
  hour: Hour,
  network: Rules,
  edit window: Window,
  edit day: Day,
) -> Flaw? {
  spec now = hour.number()
  claim has_only_read(now, now + 1)
  claim if succeeds { (result is not none) == met_flaw(now, now + 1) }
  claim if succeeds and result is none { was_opened(archive, now) }
  claim day.has_same_figures(old day)

  // A log that opens is read to its end.
  claim if succeeds {
    after Archive.open_log(_, _) returned opened {
      any io.File.each_line(file, _, _) returned _ { file.name == opened.name }
    }
  }

  log = archive.open_log(hour) catch Absence(absence) { return :absent(absence) }
  var line_number = 0, bad_lines: BadLines? = none
  log.each_line(line => {
    claim before requests.read_line(text, _, _) { text == line }
    claim line.trim().is_empty() == requests.read_line never called

    line_number += 1
    if line.trim().is_empty() { return }
    match requests.read_line(line, hour, network) {
      :delivery(delivery) => window.record(delivery)
      :excluded => {}
      :no_token => day.requests_with_no_token += 1
      :unknown_path(path) => day.unknown_paths.increment(path)
      :unreadable(reason) => if edit bad_lines is some(bad) {
        bad.count += 1
      } else {
        bad_lines = BadLines { count: 1, first_number: line_number, first_reason: reason }
      }
    }
  })

  :unreadable(try bad_lines)
}
