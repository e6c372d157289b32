// Brings the store up to date with one host.
import cli
import system
import ./archives { Archive, HostName, Version }
import ./hosts { LogHost }
import ./hours { Hour }

// Each download that times out takes minutes, and there may be thousands to go.
const max_timeouts_in_a_row = 3

pub type Seconds = Int where it >= 1

pub data Options {
  recheck: Bool,               // read every local copy, and fetch the damaged ones again
  moved: List<HostName> = [],  // accept a new URL for this host
  log_timeout: Seconds = 600,  // the time that each log's download may take, retries included
}

pub Options is cli.Cli {
  moved as "--moved HOST", log_timeout as "--log-timeout SECONDS"
}

// Why a host's URL isn't to be used. Its logs would be taken for replacements of the real ones.
pub type WrongUrl = changed(HostName) | belongs_to_other(HostName)

pub WrongUrl is Shown {
  fn text(self) -> LogLine {
    match self {
      :changed(host) => {
        "{hosts.url_variable(host)} has changed, so if that host has moved, run sync --moved {host}"
      }
      :belongs_to_other(host) => {
        "{hosts.url_variable(host)} is host {host.other()}'s URL, which --moved can't accept"
      }
    }
  }
}

// Whether the store was found to have no URL for the host, or this one, or the host has moved.
spec fn may_have_url(host: LogHost, store: Path, options: Options) -> Bool {
  any archives.remembered_url_checksum(asked, name) returned known {
    asked == store
      and name == host.name
      and (known is none or known == host.url_checksum or options.moved.has(name))
  }
}

pub fn wrong_url(host: LogHost, store: Path, options: Options) -> WrongUrl? {
  claim if succeeds and result is none { may_have_url(host, store, options) }

  // A URL that's found to be the other host's is refused, even for a move.
  claim if succeeds and result is none {
    every archives.remembered_url_checksum(_, name) returned known {
      name == host.name or known != host.url_checksum
    }
  }

  own = archives.remembered_url_checksum(store, host.name)
  if own == host.url_checksum { return none }

  is_move = own is not none and options.moved.has(host.name)
  others = archives.remembered_url_checksum(store, host.name.other()) catch e {
    // Trouble with the other host's folder holds up a move, but not a first sync.
    if is_move { fail e }
    none
  }

  if others == host.url_checksum { return :belongs_to_other(host.name) }
  if own is none or is_move { none } else { :changed(host.name) }
}

pub data Outcome {
  fetched: Int = 0,
  unchanged: Int = 0,
  host_problems: List<LogLine> = [],
  store_problems: List<LogLine> = [],
}

spec fn Outcome.has_problems(self) -> Bool {
  not @host_problems.is_empty() or not @store_problems.is_empty()
}

spec fn was_found_or_fetched(version: Version) -> Bool {
  is_in_place(_, version, _) returned true or LogHost.download(_, version, _, _) returned _
}

// Fetches the logs that are new, late or replaced. With `recheck`, it also reads each local copy,
// and fetches the damaged ones again.
pub fn from_host(host: LogHost, store: Path, options: Options) -> Outcome {
  claim never uses files except [update]

  var outcome = Outcome {}

  // A failure that got out would cancel the other host's sync.
  update(host, store, options, edit outcome) catch e { outcome.store_problems.push("{e}") }
  outcome
}

fn update(host: LogHost, store: Path, options: Options, edit outcome: Outcome) {
  // It has no other way to write or remove a file.
  claim never uses files except [
    files.read,
    Archive.remember_url_checksum,
    Archive.note_listed,
    LogHost.download,
    Archive.save_resume_point,
    Archive.remove_unfinished,
  ]

  // A URL is remembered only if the host may have it, and once its listing has arrived.
  claim before Archive.remember_url_checksum(archive, checksum) {
    archive.host == host.name
      and checksum == host.url_checksum
      and may_have_url(host, store, options)
      and LogHost.list returned _
  }

  // No log is recorded until then, and no other URL is asked for any.
  claim before Archive.note_listed(archive, _) {
    archive.host == host.name and Archive.remember_url_checksum returned _
  }

  claim before LogHost.list(asked) { asked.url_checksum == host.url_checksum }
  claim before LogHost.download(asked, _, _, _) { asked.url_checksum == host.url_checksum }

  // A log is named before it's replaced, so a sync that fails or is killed can't do that unnoticed.
  claim before Archive.note_listed(archive, noted) {
    every version in noted {
      if archive.current(version.hour) is some(earlier) and earlier != version {
        warn_of_replacing(host.name, earlier) called
      }
    }
  }

  // A replacement is on record before it's fetched, so a failure can't leave the old log counting.
  claim before LogHost.download(_, _, _, _) { Archive.note_listed returned _ }

  // What goes on record is each listed log whose hour the clock says is over, and no other.
  claim before Archive.note_listed(_, noted) {
    last LogHost.list returned offered
      and any Clock.now returned now {
        every version: Version {
          noted.has(version) == (offered.has(version) and version.hour.start() + 1h <= now)
        }
      }
  }

  claim if succeeds { LogHost.list failed _ or Archive.note_listed returned _ }

  // Unless it tells of a problem, it has the listed log of every hour that it put on record.
  claim if succeeds and not outcome.has_problems() {
    any Archive.note_listed(_, noted) returned _ {
      every version in noted {
        any kept in noted { kept.hour == version.hour and was_found_or_fetched(kept) }
      }
    }
  }

  if wrong_url(host, store, options) is some(wrong) { fail wrong }

  var archive = archives.open(store, host.name)
  asked_at = Clock.now()
  listed = host.list() catch e {
    outcome.host_problems.push("can't list its logs: {e}")
    return
  }

  archive.remember_url_checksum(host.url_checksum)

  // A log of an hour that isn't over is only a part, and would make its day look complete.
  finished = listed.filter(version => version.hour.end() <= asked_at)
  for version in finished {
    earlier = archive.current(version.hour) else continue
    if earlier != version { warn_of_replacing(host.name, earlier) }
  }

  archive.note_listed(finished)
  wanted = if options.recheck { archive.versions() } else { finished }
  fetch_missing(host, archive, wanted, options, edit outcome)
  archive.remove_unfinished()
}

fn warn_of_replacing(host: HostName, earlier: Version) {
  checksum = system.unquoted_line(earlier.sha256)
  Log.line("podcount: host {host}: replacing {earlier.hour}, whose checksum was {checksum}")
}

fn fetch_missing(
  host: LogHost,
  archive: Archive,
  versions: [Version],
  options: Options,
  edit outcome: Outcome,
) {
  // No log is passed over in silence.
  claim if succeeds and not outcome.has_problems() {
    every version in versions { was_found_or_fetched(version) }
  }

  // What was left out goes first, or logs that always stall would hold up the later ones for good.
  resume_point = archive.resume_point()
  in_turn = versions.sorted_by(version => resume_point is some(hour) and version.hour < hour)

  time_limit = Duration.from_seconds(options.log_timeout)
  var timeouts = 0, first_left_out: Hour? = none
  for version in in_turn {
    is_unchanged = is_in_place(archive, version, options.recheck) catch e {
      outcome.store_problems.push("{e}")
      continue
    }

    if is_unchanged {
      outcome.unchanged += 1
      continue
    }

    if timeouts == max_timeouts_in_a_row {
      if first_left_out is none { first_left_out = version.hour }
      continue
    }

    host.download(version, archive.path_of(version), time_limit) catch e {
      problem: LogLine = "can't fetch {version.hour}: {e}"
      if system.fs_error_of(e) is none {
        outcome.host_problems.push(problem)
      } else {
        outcome.store_problems.push(problem)
      }

      timeouts = if e.cause is :timed_out { timeouts + 1 } else { 0 }
      continue
    }

    timeouts = 0
    outcome.fetched += 1
  }

  if first_left_out is some(hour) {
    outcome.host_problems.push("it has stopped answering, so the rest is left for the next sync")
    archive.save_resume_point(hour)
  }
}

fn is_in_place(archive: Archive, version: Version, recheck: Bool) -> Bool {
  archive.has_copy(version) and (not recheck or archive.is_intact(version))
}
