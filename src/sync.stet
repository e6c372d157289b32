// Brings the store up to date with one host.
import system
import ./archives { Archive, Version }
import ./hosts { LogHost }
import ./hours { Hour }

// Each download that times out takes minutes, and there may be thousands to go.
const max_timeouts_in_a_row = 3

pub data Outcome {
  fetched: Int = 0,
  unchanged: Int = 0,
  host_problems: List<LogLine> = [],
  store_problems: List<LogLine> = [],
}

// Fetches the logs that are new, late or replaced. With `recheck`, it also reads each local copy,
// and fetches the damaged ones again.
pub fn from_host(host: LogHost, store: Path, recheck: Bool) -> Outcome {
  var outcome = Outcome {}

  // A failure that got out would cancel the other host's sync.
  update(host, store, recheck, edit outcome) catch e { outcome.store_problems.push("{e}") }
  outcome
}

fn update(host: LogHost, store: Path, recheck: Bool, edit outcome: Outcome) {
  // A replacement is on record before it's fetched, so a failure can't leave the old log counting.
  claim before LogHost.download(_, _, _) { Archive.note_listed returned _ }

  // What goes on record is each listed log whose hour the clock says is over, and no other.
  claim before Archive.note_listed(_, noted) {
    last LogHost.list returned offered
      and any Clock.now returned now {
        every version: Version {
          noted.has(version) == (offered.has(version) and version.hour.start() + 1h <= now)
        }
      }
  }

  claim if succeeds { LogHost.list failed _ or Archive.note_listed returned _ }

  var archive = archives.open(store, host.name)
  asked_at = Clock.now()
  listed = host.list() catch e {
    outcome.host_problems.push("can't list its logs: {e}")
    return
  }

  // A log of an hour that isn't over is only a part, and would make its day look complete.
  finished = listed.filter(version => version.hour.end() <= asked_at)
  archive.note_listed(finished)
  wanted = if recheck { archive.versions() } else { finished }
  fetch_missing(host, archive, wanted, recheck, edit outcome)
  archive.remove_replaced()
  archive.remove_unfinished()
}

fn fetch_missing(
  host: LogHost,
  archive: Archive,
  versions: [Version],
  recheck: Bool,
  edit outcome: Outcome,
) {
  // What was left out goes first, or logs that always stall would hold up the later ones for good.
  resume_point = archive.resume_point()
  in_turn = versions.sorted_by(version => resume_point is some(hour) and version.hour < hour)

  var timeouts = 0, first_left_out: Hour? = none
  for version in in_turn {
    is_in_place = (archive.has_copy(version)
        and (not recheck or archive.is_intact(version))) catch e {
      outcome.store_problems.push("{e}")
      continue
    }

    if is_in_place {
      outcome.unchanged += 1
      continue
    }

    if timeouts == max_timeouts_in_a_row {
      if first_left_out is none { first_left_out = version.hour }
      continue
    }

    host.download(version, archive.path_of(version)) catch e {
      problem: LogLine = "can't fetch {version.hour}: {e}"
      if system.fs_error_of(e) is none {
        outcome.host_problems.push(problem)
      } else {
        outcome.store_problems.push(problem)
      }

      timeouts = if e.cause is :timed_out { timeouts + 1 } else { 0 }
      continue
    }

    timeouts = 0
    outcome.fetched += 1
  }

  if first_left_out is some(hour) {
    outcome.host_problems.push("it has stopped answering, so the rest is left for the next sync")
    archive.save_resume_point(hour)
  }
}
