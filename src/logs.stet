// Reads the logs in the store, and says which of them are lacking.
import io
import ./archives { Absence, Archive, HostName }
import ./hours { Hour }
import ./ledger { Entry }
import ./requests { Request }
import ./rules { Rules }

pub data BadLines { count: Int, first_number: Int, first_reason: Text }
pub type Flaw = absent(Absence) | unreadable(BadLines)

// A run of hours whose logs are missing from one host, in whole or in part. `flaw` is that of each
// log, and not their total, so it stays true when a run is joined or cut.
pub data Gap { host: HostName, first: Hour, last: Hour, flaw: Flaw }
  where first.number() <= last.number()

pub fn Gap.hour_count(self) -> Int { @last.number() - @first.number() + 1 }

pub spec fn is_in_gap(gaps: [Gap], hour: Int) -> Bool {
  any gap in gaps { gap.first.number() <= hour <= gap.last.number() }
}

// Joins the gap to its host's latest one, if it follows on from that.
pub fn add_gap(edit gaps: List<Gap>, gap: Gap) {
  claim not gaps.is_empty()
  claim every hour: Int {
    is_in_gap(gaps, hour)
      == (is_in_gap(old gaps, hour) or gap.first.number() <= hour <= gap.last.number())
  }

  if edit gaps.last_where(earlier => earlier.host == gap.host) is some(latest) {
    if latest.flaw == gap.flaw and latest.last.end() == gap.first.start() {
      latest.last = gap.last
      return
    }
  }

  gaps.push(gap)
}

// Returns the parts of the gaps that are in the hours numbered `from..until`.
pub fn gaps_within(gaps: [Gap], from: Int, until: Int) -> List<Gap> {
  claim every hour: Int {
    is_in_gap(result, hour) == (from <= hour < until and is_in_gap(gaps, hour))
  }

  var parts = List<Gap>()
  for gap in gaps {
    first = max(gap.first.number(), from)
    end = min(gap.last.number() + 1, until)
    if first < end {
      parts.push(Gap { ..gap, first: Hour.from_number(first), last: Hour.from_number(end - 1) })
    }
  }

  parts
}

// Where a command puts the requests that it reads.
pub trait Recorder {
  record(edit self, hour: Hour, request: Request, network: Rules)

  // Whether it has dealt rightly with this entry since it was `had`.
  spec has_taken_in(self, had: Self, entry: Entry, is_read: Bool, network: Rules) -> Bool

  // Whatever else stays true while it records this hour's requests.
  spec follows_on(self, had: Self, hour: Hour, network: Rules) -> Bool
}

// Reads each host's log of the hour. Its requests go to `recorder`, and what it lacks to `gaps`.
pub fn read_hour<R: Recorder>(
  sources: [Archive],
  hour: Hour,
  network: Rules,
  edit recorder: R,
  edit gaps: List<Gap>,
) {
  spec now = hour.number()
  spec began_whole = (old gaps).is_empty()
  claim has_only_read(now, now + 1)
  claim if succeeds {
    is_accounted_for(sources, now, now + 1)
      and has_recorded(old recorder, recorder, network)
      and grew_by_flaws(old gaps, gaps, network)
      and gaps.is_empty() == (began_whole and not met_flaw(now, now + 1, network))
  }

  // This is apart from the claims about calls, or the callers' proofs would need a long search.
  claim if succeeds { recorder.follows_on(old recorder, hour, network) }

  for at, archive in sources {
    invariant has_only_read(now, now + 1)
    invariant is_accounted_for(sources[..at], now, now + 1)
    invariant has_recorded(old recorder, recorder, network)
    invariant recorder.follows_on(old recorder, hour, network)
    invariant grew_by_flaws(old gaps, gaps, network)
    invariant gaps.is_empty() == (began_whole and not met_flaw(now, now + 1, network))

    flaw = read_log(archive, hour, network, edit recorder) else continue
    add_gap(edit gaps, Gap { host: archive.host, first: hour, last: hour, flaw })
  }
}

// Returns what the log lacks, if anything.
fn read_log<R: Recorder>(archive: Archive, hour: Hour, network: Rules, edit recorder: R) -> Flaw? {
  spec now = hour.number()
  claim has_only_read(now, now + 1)
  claim if succeeds { was_opened(archive, now) or was_absent(archive, now) }
  claim if succeeds { (result is not none) == met_flaw(now, now + 1, network) }
  claim if succeeds { has_recorded(old recorder, recorder, network) }
  claim if succeeds { recorder.follows_on(old recorder, hour, network) }

  // Whatever the rules say, a log that's on record is never passed over in silence.
  claim if succeeds and result is none and archive.lists(hour) { was_opened(archive, now) }

  // A log that opens is read to its end.
  claim if succeeds {
    after Archive.open_log(_, _) returned opened {
      any io.File.each_line(file, _, _) returned _ { file.name == opened.name }
    }
  }

  log = archive.open_log(hour) catch Absence(absence) {
    // A host that's down writes no log. One that it did list may hold downloads, outage or not.
    if absence is :not_listed and network.is_down(archive.host, hour) { return none }
    return :absent(absence)
  }

  var line_number = 0, bad_lines: BadLines? = none
  log.each_line(line => {
    // Every line is passed on, just as it's written.
    claim record_line called
    claim before record_line(text, _, _, _) { text == line }

    line_number += 1
    reason = record_line(line, hour, network, edit recorder) else return
    if edit bad_lines is some(bad) {
      bad.count += 1
    } else {
      bad_lines = BadLines { count: 1, first_number: line_number, first_reason: reason }
    }
  })

  prove (bad_lines is not none) == requests.read_line returned :unreadable(_)
  :unreadable(try bad_lines)
}

// Returns why the line can't be read, if it can't.
fn record_line<R: Recorder>(line: [u8], hour: Hour, network: Rules, edit recorder: R) -> Text? {
  claim before requests.read_line(text, _, _) { text == line }
  claim line.trim().is_empty() == requests.read_line never called
  claim every requests.read_line(_, asked, _) returned _ { asked == hour }
  claim (result is not none) == requests.read_line returned :unreadable(_)
  claim has_recorded(old recorder, recorder, network)
  claim recorder.follows_on(old recorder, hour, network)

  if line.trim().is_empty() { return none }
  request = requests.read_line(line, hour, network)
  if request is :unreadable(reason) { return reason }
  recorder.record(hour, request, network)
  none
}

// ## What claims can say of the logs that a function has read

// Whether the host was down in this hour, and has no log on record for it.
pub spec fn is_excused(archive: Archive, hour: Hour, network: Rules) -> Bool {
  network.is_down(archive.host, hour) and not archive.lists(hour)
}

// Whether a log of an hour in `from..until` couldn't be opened and isn't excused, or had a line
// that couldn't be read.
pub spec fn met_flaw(from: Int, until: Int, network: Rules) -> Bool {
  (any Archive.open_log(archive, hour) failed _ {
    from <= hour.number() < until and not is_excused(archive, hour, network)
  })
    or (any requests.read_line(_, hour, _) returned :unreadable(_) {
      from <= hour.number() < until
    })
}

// Whether the gaps have gained just the hours in which a flaw was met.
pub spec fn grew_by_flaws(had: [Gap], has: [Gap], network: Rules) -> Bool {
  every hour: Int {
    is_in_gap(has, hour) == (is_in_gap(had, hour) or met_flaw(hour, hour + 1, network))
  }
}

pub spec fn was_opened(archive: Archive, number: Int) -> Bool {
  any Archive.open_log(asked, hour) returned _ {
    identical(asked, archive) and hour.number() == number
  }
}

pub spec fn was_absent(archive: Archive, number: Int) -> Bool {
  any Archive.open_log(asked, hour) failed _ {
    identical(asked, archive) and hour.number() == number
  }
}

pub spec fn was_read(entry: Entry) -> Bool {
  any requests.read_line(_, hour, _) returned :delivery(delivery) {
    hour == entry.hour and delivery == entry.delivery
  }
}

// Whether the recorder has taken in what was read, and nothing else.
pub spec fn has_recorded<R: Recorder>(had: R, has: R, network: Rules) -> Bool {
  every entry: Entry { has.has_taken_in(had, entry, was_read(entry), network) }
}

pub spec fn has_only_read(from: Int, until: Int) -> Bool {
  (every Archive.open_log(_, hour) failed _ { from <= hour.number() < until })
    and (every requests.read_line(_, hour, _) returned _ { from <= hour.number() < until })
}

// Whether every host's log of each of these hours was asked for.
pub spec fn is_accounted_for(sources: [Archive], from: Int, until: Int) -> Bool {
  every archive in sources, hour: Hour {
    if from <= hour.number() < until {
      was_opened(archive, hour.number()) or was_absent(archive, hour.number())
    }
  }
}
