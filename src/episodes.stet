// Counts each episode's first days from the logs in the store. A log is read once, however many
// episodes need it.
import time
import ./archives { Archive }
import ./hours { Hour }
import ./logs { Gap, add_gap }
import ./periods { Counter, Days, Figures, Period }
import ./requests
import ./rules { Release, Rules }

pub type Status = incomplete | running | complete

pub data Episode { release: Release, figures: Figures, gaps: List<Gap>, status: Status }

// Returns the episodes that were released on these dates, by their hours and then their names.
pub fn count(
  sources: [Archive],
  network: Rules,
  first: time.Date,
  last: time.Date,
  days: Days,
) -> List<Episode> {
  releases = network.releases
    .filter(release => first <= release.hour.date <= last)
    .sorted_by(release => (release.hour.number(), release.episode[..]))

  var counters = Map<Text, Counter>()
  for release in releases {
    counters[release.episode] = Counter(Period(release.hour, days, network.window_hours), network)
  }

  // Periods have one length, so they end in the order in which they begin.
  on_record = end_of_record(sources)
  var episodes = List<Episode>(), all_gaps = List<Gap>(), next = hours.earliest.number()
  for release in releases {
    period = Period(release.hour, days, network.window_hours)
    until = min(period.end, on_record)
    for number in max(next, period.lead_in)..until {
      read_hour(sources, Hour.from_number(number), network, edit counters, edit all_gaps)
    }

    next = until
    counter = counters.swap_remove(release.episode) else panic("no episode is released twice")
    gaps = all_gaps.filter_map(gap => gap.within(period.lead_in, period.end))
    status: Status = if not gaps.is_empty() {
      :incomplete
    } else if until < period.end {
      :running
    } else {
      :complete
    }

    episodes.push(Episode { release, figures: counter.finish(), gaps, status })
  }

  episodes
}

// Returns the number of the hour after the store's newest, or of the earliest if it has none.
fn end_of_record(sources: [Archive]) -> Int {
  var end = hours.earliest.number()
  for archive in sources {
    if archive.newest_hour() is some(newest) { end = max(end, newest.number() + 1) }
  }

  end
}

fn read_hour(
  sources: [Archive],
  hour: Hour,
  network: Rules,
  edit counters: Map<Text, Counter>,
  edit gaps: List<Gap>,
) {
  for archive in sources {
    flaw = logs.read(archive, hour, line => record_line(line, hour, network, edit counters))
      else continue
    add_gap(edit gaps, Gap { host: archive.host, first: hour, last: hour, flaw })
  }
}

// Returns why the line can't be read, if it can't.
fn record_line(line: [u8], hour: Hour, network: Rules, edit counters: Map<Text, Counter>) -> Text? {
  if line.trim().is_empty() { return none }
  match requests.read_line(line, hour, network) {
    :delivery(delivery) => {
      episode = network.editions[delivery.edition].episode
      if edit counters.get(episode) is some(counter) { counter.record(hour, delivery) }
    }
    :excluded | :no_token | :unknown_path(_) => {}
    :unreadable(reason) => return reason
  }

  none
}
