// Counts each day's downloads from the logs in the store. No count is ever saved, so nothing is
// left of a log once it's replaced.
part proofs/days

import io
import time
import ./archives { Archive }
import ./hours { Hour, midnight, window_start }
import ./ledger as ledgers { Credit, Entry, Ledger, Stretch }
import ./logs {
  Gap, Recorder, add_gap, has_only_read, is_accounted_for, is_excused, met_flaw, was_absent,
  was_opened, was_read,
}
import ./requests { Request }
import ./rules { Rules }
import ./windows { Download, Window }

pub data Day {
  date: time.Date,
  downloads: Map<Text, Int> = Map(),  // by episode
  gaps: List<Gap> = [],  // in the day itself, or earlier in the window that it begins in
  unattributed: Unattributed = Unattributed {},
}

// The requests that were left out for want of a listener or an edition.
pub data Unattributed {
  with_no_token: Int = 0,
  unknown_paths: Map<Text, Int> = Map(),  // with the number of requests for each
}

pub fn Day.is_complete(self) -> Bool { @gaps.is_empty() }

// What's carried from one hour to the next.
data Tally {
  window: Window,                                // the one that's under way
  unattributed: Unattributed = Unattributed {},  // since midnight
  ledger: ProofOnly<Ledger> = proof_only(Ledger {}),
}

Tally is Recorder {
  fn record(edit self, hour: Hour, request: Request, _network: Rules) {
    match request {
      :delivery(delivery) => {
        @window.record(delivery)
        ledgers.enter(edit @ledger, hour, delivery)
      }
      :no_token => @unattributed.with_no_token += 1
      :unknown_path(path) => @unattributed.unknown_paths.increment(path)
      :excluded | :unreadable(_) => {}
    }
  }

  spec fn has_taken_in(self, had: Tally, entry: Entry, is_read: Bool, _network: Rules) -> Bool {
    @ledger.entries.has(entry) == (had.ledger.entries.has(entry) or is_read)
  }

  // The window keeps up with the ledger, no other hour's entries change, and nobody is counted.
  spec fn follows_on(self, had: Tally, hour: Hour, network: Rules) -> Bool {
    now = hour.number()
    (not had.has_audio_through(now, network) or @has_audio_through(now, network))
      and (every entry: Entry {
        entry.hour.number() == now or @ledger.entries.has(entry) == had.ledger.entries.has(entry)
      })
      and @ledger.credits == had.ledger.credits
      and identical(@window.counted, had.window.counted)
  }
}

// Whether the ledger has just the deliveries that were read, and the days' figures follow from
// them.
spec fn explains(ledger: Ledger, days: [Day], network: Rules) -> Bool {
  (every entry: Entry { ledger.entries.has(entry) == was_read(entry) })
    and ledger.has_no_repeats()
    and every day in days {
      (every credit: Credit {
        if credit.date == day.date { ledger.credits.has(credit) == ledger.is_due(credit, network) }
      }) and day.has_figures_of(ledger)
    }
}

spec fn Day.has_figures_of(self, ledger: Ledger) -> Bool {
  every episode: Text {
    (@downloads.get(episode) else 0) == ledger.figure(@date, episode)
  }
}

// A download belongs to the day on which it reached the threshold.
pub fn count(sources: [Archive], network: Rules, first: time.Date, last: time.Date) -> List<Day> {
  spec length = network.window_hours

  // Each day that's asked for is there, in order.
  claim if succeeds { result.map(day => day.date) == first.through(last) }

  // A day is marked exactly when a log was lacking, from the start of its first window to its end.
  claim if succeeds {
    every day in result {
      day.is_complete()
        == not met_flaw(window_start(midnight(day.date), length), midnight(day.date) + 24, network)
    }
  }

  // Every host's log is read for every one of those hours, unless it's absent and the day is
  // marked, or the host was down and listed none.
  claim if succeeds {
    every day in result, archive in sources, hour: Hour {
      if window_start(midnight(day.date), length) <= hour.number() < midnight(day.date) + 24 {
        was_opened(archive, hour.number())
          or (was_absent(archive, hour.number())
            and (not day.is_complete() or is_excused(archive, hour, network)))
      }
    }
  }

  // A day's figure for an episode is the number of downloads that the logs' lines earned on that
  // day, and no listener has two of one episode in a window of the clock.
  claim if succeeds {
    any ledger: Ledger { explains(ledger, result, network) }
  }

  // It reads nothing but the logs that `sources` has as current, and judges them by these rules.
  claim never uses files except [Archive.open_log, io.File.each_line]
  claim before Archive.open_log(asked, _) {
    any archive in sources { identical(asked, archive) }
  }

  claim before io.File.each_line(log, _, _) {
    any Archive.open_log(_, _) returned opened { opened.name == log.name }
  }

  claim before requests.read_line(_, hour, used) {
    last Archive.open_log(_, hour) returned _ and identical(used, network)
  }

  var days = List<Day>(), tally = Tally { window: Window(network.editions) }, gaps = List<Gap>()
  start = start_of_window(first, network)
  proof ledgers.begins_in_step(tally.window, midnight(start), network)
  for at, date in start.through(last) {
    spec now = midnight(start) + 24 * at

    invariant has_only_read(midnight(start), now)
    invariant is_accounted_for(sources, midnight(start), now)
    invariant gaps.is_empty() == not met_flaw(window_start(now, length), now, network)
    invariant tally.is_at_midnight(now, network)
    invariant grew_by_reads(Ledger {}, tally.ledger)
    invariant days.size == max(0, now - midnight(first)) / 24
    invariant every i, day in days { midnight(day.date) == midnight(first) + 24 * i }
    invariant every day in days { day.has_figures_of(tally.ledger) }

    // Each day so far is marked as the claim above says.
    invariant every day in days {
      day.is_complete()
        == not met_flaw(window_start(midnight(day.date), length), midnight(day.date) + 24, network)
    }

    day = count_day(sources, date, network, edit tally, edit gaps)
    if date >= first { days.push(day) }
  }

  prove every day in days {
    window_start(midnight(day.date), length) >= window_start(midnight(first), length)
  }

  spec end = midnight(start) + 24 * start.through(last).size
  proof ledgers.settles_each_day(tally.ledger, end, network)
  days
}

// `gaps` are those of the window that's under way.
fn count_day(
  sources: [Archive],
  date: time.Date,
  network: Rules,
  edit tally: Tally,
  edit gaps: List<Gap>,
) -> Day {
  from network
  spec begin = midnight(date)
  spec end = begin + 24
  spec began_whole = (old gaps).is_empty()
  proved require tally.is_at_midnight(begin, network)
  claim has_only_read(begin, end)
  claim if succeeds {
    result.date == date
      and is_accounted_for(sources, begin, end)
      and result.is_complete() == (began_whole and not met_flaw(begin, end, network))
      and are_gaps_of_window(gaps, begin, end, began_whole, network)
      and grew_by_reads((old tally).ledger, tally.ledger)
  }

  claim if succeeds {
    tally.is_at_midnight(end, network)
      and tally.ledger.only_adds_to(date, (old tally).ledger)
      and result.has_figures_of(tally.ledger)
  }

  var day = Day { date }
  for of_day in 0..24 {
    spec now = begin + of_day

    // The day has taken over the downloads and the gaps of the hours before this one.
    spec settled = if of_day == 24 {
      end
    } else {
      max(begin, window_start(now, network.window_hours))
    }

    invariant day.date == date
      and has_only_read(begin, now)
      and is_accounted_for(sources, begin, now)
    invariant are_gaps_of_window(gaps, begin, now, began_whole, network)
    invariant day.gaps.is_empty()
      == (settled == begin or (began_whole and not met_flaw(begin, settled, network)))
    invariant tally.ledger.is_in_step(tally.window, now, settled, network)

    // The ledger has gained what was read, and the day's figures are its only new credits.
    invariant grew_by_reads((old tally).ledger, tally.ledger)
    invariant day.has_figures_of(tally.ledger)
      and tally.ledger.only_adds_to(date, (old tally).ledger)

    hour = Hour { date, of_day }
    spec had = tally.ledger
    logs.read_hour(sources, hour, network, edit tally, edit gaps)
    proof ledgers.past_stands(had, tally.ledger, settled, network)

    ends_window = hour.place_in_window(network.window_hours) == network.window_hours - 1
    if ends_window or of_day == 23 {
      spec began = window_start(now, network.window_hours)
      spec so_far = Stretch { window: began, until: now + 1 }
      proof ledgers.window_earns(tally.window, tally.ledger.entries, so_far, network)
      proof ledgers.time_only_adds(tally.ledger.entries, began, settled, now + 1, network)
      new = tally.window.count_new()
      proof ledgers.settles(tally.ledger, new, date, settled, now + 1, network)
      tally.ledger = proof_only(tally.ledger.with_credits(date, began, new))
      add_downloads(edit day.downloads, new)
      for gap in gaps { add_gap(edit day.gaps, gap) }
    }

    if ends_window {
      tally.window = Window(network.editions)
      gaps.clear()
      spec next = Stretch { window: now + 1, until: now + 1 }
      proof ledgers.starts_empty(tally.ledger.entries, next, network)
    }
  }

  day.unattributed = replace(edit tally.unattributed, Unattributed {})
  day
}

fn add_downloads(edit by_episode: Map<Text, Int>, new: Set<Download>) {
  claim every episode: Text {
    (by_episode.get(episode) else 0)
      == ((old by_episode).get(episode) else 0)
        + new.items().count(item => item.key.episode == episode)
  }

  for download in new { by_episode.get_or_insert(download.episode, 0) += 1 }
}

// Returns the first day whose logs can affect this one's count.
fn start_of_window(date: time.Date, network: Rules) -> time.Date {
  // No hour of the window is skipped, and no day is read that has none of it.
  spec start = window_start(midnight(date), network.window_hours)
  claim every hour: Hour {
    if hour.number() >= start { hour.number() >= midnight(result) }
  }

  claim start < midnight(result) + 24 and midnight(result) <= midnight(date)

  hours_before = Hour { date, of_day: 0 }.place_in_window(network.window_hours)
  date.plus_days(-hours_before.ceil_div(24)) else hours.earliest.date  // No log can be older.
}
