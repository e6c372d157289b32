// Counts each episode's first days from the logs in the store. A log is read once, however many
// episodes need it.
part proofs/episodes

import io
import time
import ./archives { Archive }
import ./hours { Hour, window_start }
import ./ledger { Entry, Ledger }
import ./logs {
  Gap, Recorder, grew_by_flaws, has_only_read, is_accounted_for, is_excused, is_in_gap, met_flaw,
  was_absent, was_opened, was_read,
}
import ./periods { Counter, Days, Figures, Period }
import ./requests { Request }
import ./rules { Release, Rules }

pub type Status = incomplete | running | complete

pub data Episode {
  release: Release,
  figures: Figures,
  gaps: List<Gap>,
  status: Status,
  ledger: ProofOnly<Ledger> = proof_only(Ledger {}),
}

// A counter for each episode that isn't finished yet, by its name.
data Tally { counters: Map<Text, Counter> = Map() }

Tally is Recorder {
  fn record(edit self, hour: Hour, request: Request, network: Rules) {
    :delivery(delivery) = request else return
    episode = network.editions[delivery.edition].episode
    if edit @counters.get(episode) is some(counter) { counter.record(hour, delivery) }
  }

  spec fn has_taken_in(self, had: Tally, entry: Entry, is_read: Bool, network: Rules) -> Bool {
    every episode: Text {
      if @counters.get(episode) is some(counter) and had.counters.get(episode) is some(earlier) {
        counter.ledger.entries.has(entry)
          == (earlier.ledger.entries.has(entry)
            or (is_read and is_for(entry, episode, counter.period, network)))
      }
    }
  }

  // No counter is new, and each keeps its period and its rules.
  spec fn follows_on(self, had: Tally, _hour: Hour, _network: Rules) -> Bool {
    every episode: Text {
      if @counters.get(episode) is some(counter) {
        had.counters.get(episode) is some(earlier)
          and counter.period == earlier.period
          and identical(counter.network, earlier.network)
      }
    }
  }
}

// Whether the hour is no later than the store's newest.
spec fn is_reached(sources: [Archive], hour: Int) -> Bool {
  any archive in sources { archive.reaches(hour) }
}

spec fn is_for(entry: Entry, episode: Text, period: Period, network: Rules) -> Bool {
  period.lead_in <= entry.hour.number() < period.end
    and network.editions.get(entry.delivery.edition) is some(edition)
    and edition.episode == episode
}

// Whether the figures follow from just the deliveries that were read for the episode's hours.
spec fn Episode.has_true_figures(self, period: Period, network: Rules) -> Bool {
  @figures.follow_from(@ledger.entries, period, network) and every entry: Entry {
    @ledger.entries.has(entry)
      == (was_read(entry) and is_for(entry, @release.episode, period, network))
  }
}

spec fn Episode.has_true_status(self, period: Period, sources: [Archive], network: Rules) -> Bool {
  if met_flaw(period.lead_in, period.end, network) {
    @status is :incomplete
  } else if is_reached(sources, period.end - 1) {
    @status is :complete
  } else {
    @status is :running
  }
}

// Returns the episodes that were released on these dates, by their hours and then their names.
pub fn count(
  sources: [Archive],
  network: Rules,
  first: time.Date,
  last: time.Date,
  days: Days,
) -> List<Episode> {
  spec length = network.window_hours

  claim if succeeds {
    every release: Release {
      (any episode in result { episode.release == release })
        == (network.releases.has(release) and first <= release.hour.date <= last)
    }
  }

  claim if succeeds {
    every episode in result {
      period = Period(episode.release.hour, days, length)
      episode.has_true_figures(period, network)
        and episode.has_true_status(period, sources, network)
    }
  }

  // Every host's log is asked for, for each of an episode's hours up to the newest. None is lacking
  // if the episode is complete, unless the host was down and listed none.
  claim if succeeds {
    every episode in result, archive in sources, hour: Hour {
      start = episode.release.hour.number()
      now = hour.number()
      if window_start(start, length) <= now < start + 24 * days {
        was_opened(archive, now)
          or (episode.status is not :complete
            and (was_absent(archive, now) or not is_reached(sources, now)))
          or (was_absent(archive, now) and is_excused(archive, hour, network))
      }
    }
  }

  // It reads nothing but the logs that `sources` has as current, and judges them by these rules.
  claim never uses files except [Archive.open_log, io.File.each_line]
  claim before Archive.open_log(asked, hour) {
    is_reached(sources, hour.number()) and any archive in sources { identical(asked, archive) }
  }

  claim before io.File.each_line(log, _, _) {
    any Archive.open_log(_, _) returned opened { opened.name == log.name }
  }

  claim before requests.read_line(_, hour, used) {
    last Archive.open_log(_, hour) returned _ and identical(used, network)
  }

  releases = network.releases
    .filter(release => first <= release.hour.date <= last)
    .sorted_by(release => (release.hour.number(), release.episode[..]))

  var tally = Tally {}
  for release in releases {
    tally.counters[release.episode] =
      Counter(Period(release.hour, days, network.window_hours), network)
  }

  // Periods have one length, so they end in the order in which they begin.
  on_record = end_of_record(sources)
  var episodes = List<Episode>(), all_gaps = List<Gap>(), next = hours.earliest.number()
  for at, release in releases {
    invariant has_only_read(hours.earliest.number(), next)
      and hours.earliest.number() <= next <= on_record
    invariant grew_by_flaws([], all_gaps, network)
    invariant are_up_to_date(tally.counters, network)
    invariant every later in releases {
      if tally.counters.get(later.episode) is some(counter) {
        counter.period == Period(later.hour, days, length)
      }
    }

    invariant every later in releases[at..] {
      ahead = Period(later.hour, days, length)
      next <= ahead.end and is_accounted_for(sources, ahead.lead_in, next)
    }

    invariant episodes.map(episode => episode.release) == releases[..at]
    invariant every episode in episodes {
      past = Period(episode.release.hour, days, length)
      min(past.end, on_record) <= next
        and is_accounted_for(sources, past.lead_in, min(past.end, on_record))
        and episode.has_true_figures(past, network)
        and episode.has_true_status(past, sources, network)
    }

    period = Period(release.hour, days, network.window_hours)
    until = min(period.end, on_record)
    read_hours(sources, max(next, period.lead_in), until, network, edit tally, edit all_gaps)
    prove every later in releases[at..] {
      period.lead_in <= window_start(later.hour.number(), length)
    } by {
      hours.windows_are_apart(period.start, later.hour.number(), length)
    }

    next = until
    counter = tally.counters.swap_remove(release.episode) else panic("no episode is released twice")
    gaps = logs.gaps_within(all_gaps, period.lead_in, period.end)
    prove gaps.is_empty() or is_in_gap(gaps, gaps[0].first.number())
    prove every hour: Hour {
      now = hour.number()
      is_in_gap(gaps, now)
        == (period.lead_in <= now < period.end and met_flaw(now, now + 1, network))
    }

    prove gaps.is_empty() == not met_flaw(period.lead_in, period.end, network)
    status: Status = if not gaps.is_empty() {
      :incomplete
    } else if until < period.end {
      :running
    } else {
      :complete
    }

    episodes.push(Episode {
      release,
      ledger: counter.ledger,
      figures: counter.finish(),
      gaps,
      status,
    })
  }

  episodes
}

// Returns the number of the hour after the store's newest, or of the earliest if it has none.
fn end_of_record(sources: [Archive]) -> Int {
  claim result >= hours.earliest.number()
  claim every hour: Int {
    if hour >= hours.earliest.number() { is_reached(sources, hour) == (hour < result) }
  }

  var end = hours.earliest.number()
  for archive in sources {
    if archive.newest_hour() is some(newest) { end = max(end, newest.number() + 1) }
  }

  end
}

fn read_hours(
  sources: [Archive],
  from: Int,
  until: Int,
  network: Rules,
  edit tally: Tally,
  edit gaps: List<Gap>,
) {
  claim has_only_read(from, until)
  claim if succeeds {
    is_accounted_for(sources, from, until)
      and grew_by_flaws(old gaps, gaps, network)
      and grew_by_reads((old tally).counters, tally.counters, network)
  }

  for now in from..until {
    invariant is_accounted_for(sources, from, now)
    invariant grew_by_flaws(old gaps, gaps, network)
    invariant grew_by_reads((old tally).counters, tally.counters, network)

    logs.read_hour(sources, Hour.from_number(now), network, edit tally, edit gaps)
  }
}
