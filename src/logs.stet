// Reads the logs in the store, and says which of them are lacking.
import io
import ./archives { Absence, Archive, HostName }
import ./hours { Hour }
import ./ledger { Entry }
import ./requests
import ./rules { Rules }

pub data BadLines { count: Int, first_number: Int, first_reason: Text }
pub type Flaw = absent(Absence) | unreadable(BadLines)

// A run of hours whose logs are missing from one host, in whole or in part. `flaw` is that of each
// log, and not their total, so it stays true when a run is joined or cut.
pub data Gap { host: HostName, first: Hour, last: Hour, flaw: Flaw }
  where first.number() <= last.number()

pub fn Gap.hour_count(self) -> Int { @last.number() - @first.number() + 1 }

pub spec fn is_in_gap(gaps: [Gap], hour: Int) -> Bool {
  any gap in gaps { gap.first.number() <= hour <= gap.last.number() }
}

// Joins the gap to its host's latest one, if it follows on from that.
pub fn add_gap(edit gaps: List<Gap>, gap: Gap) {
  claim not gaps.is_empty()
  claim every hour: Int {
    is_in_gap(gaps, hour)
      == (is_in_gap(old gaps, hour) or gap.first.number() <= hour <= gap.last.number())
  }

  if edit gaps.last_where(earlier => earlier.host == gap.host) is some(latest) {
    if latest.flaw == gap.flaw and latest.last.end() == gap.first.start() {
      latest.last = gap.last
      return
    }
  }

  gaps.push(gap)
}

// Returns the parts of the gaps that are in the hours numbered `from..until`.
pub fn gaps_within(gaps: [Gap], from: Int, until: Int) -> List<Gap> {
  claim every hour: Int {
    is_in_gap(result, hour) == (from <= hour < until and is_in_gap(gaps, hour))
  }

  var parts = List<Gap>()
  for gap in gaps {
    first = max(gap.first.number(), from)
    end = min(gap.last.number() + 1, until)
    if first < end {
      parts.push(Gap { ..gap, first: Hour.from_number(first), last: Hour.from_number(end - 1) })
    }
  }

  parts
}

// Returns what the log lacks, if anything. Each line goes to `record`, which returns why it can't
// be read, if it can't.
pub fn read(archive: Archive, hour: Hour, network: Rules, record: fn([u8]) -> Text?) -> Flaw? {
  // Whatever the rules say, a log that's on record is never passed over in silence.
  claim if succeeds and result is none and archive.lists(hour) {
    was_opened(archive, hour.number())
  }

  // A log that opens is read to its end.
  claim if succeeds {
    after Archive.open_log(_, _) returned opened {
      any io.File.each_line(file, _, _) returned _ { file.name == opened.name }
    }
  }

  log = archive.open_log(hour) catch Absence(absence) {
    // A host that's down writes no log. One that it did list may hold downloads, outage or not.
    if absence is :not_listed and network.is_down(archive.host, hour) { return none }
    return :absent(absence)
  }

  var line_number = 0, bad_lines: BadLines? = none
  log.each_line(line => {
    // Every line is passed on, just as it's written.
    claim pass_on called
    claim before pass_on(text, _) { text == line }

    line_number += 1
    reason = pass_on(line, record) else return
    if edit bad_lines is some(bad) {
      bad.count += 1
    } else {
      bad_lines = BadLines { count: 1, first_number: line_number, first_reason: reason }
    }
  })

  :unreadable(try bad_lines)
}

// A claim can name this function's calls, but not a closure's.
fn pass_on(line: [u8], record: fn([u8]) -> Text?) -> Text? { record(line) }

// ## What claims can say of the logs that a function has read

// Whether the host was down in this hour, and has no log on record for it.
pub spec fn is_excused(archive: Archive, hour: Hour, network: Rules) -> Bool {
  network.is_down(archive.host, hour) and not archive.lists(hour)
}

// Whether a log of an hour in `from..until` couldn't be opened and isn't excused, or had a line
// that couldn't be read.
pub spec fn met_flaw(from: Int, until: Int, network: Rules) -> Bool {
  (any Archive.open_log(archive, hour) failed _ {
    from <= hour.number() < until and not is_excused(archive, hour, network)
  })
    or (any requests.read_line(_, hour, _) returned :unreadable(_) {
      from <= hour.number() < until
    })
}

pub spec fn was_opened(archive: Archive, number: Int) -> Bool {
  any Archive.open_log(asked, hour) returned _ {
    identical(asked, archive) and hour.number() == number
  }
}

pub spec fn was_absent(archive: Archive, number: Int) -> Bool {
  any Archive.open_log(asked, hour) failed _ {
    identical(asked, archive) and hour.number() == number
  }
}

pub spec fn was_read(entry: Entry) -> Bool {
  any requests.read_line(_, hour, _) returned :delivery(delivery) {
    hour == entry.hour and delivery == entry.delivery
  }
}

pub spec fn has_only_read(from: Int, until: Int) -> Bool {
  (every Archive.open_log(_, hour) failed _ { from <= hour.number() < until })
    and (every requests.read_line(_, hour, _) returned _ { from <= hour.number() < until })
}

// Whether every host's log of each of these hours was asked for.
pub spec fn is_accounted_for(sources: [Archive], from: Int, until: Int) -> Bool {
  every archive in sources, hour: Hour {
    if from <= hour.number() < until {
      was_opened(archive, hour.number()) or was_absent(archive, hour.number())
    }
  }
}
