// podcount sync --store DIR [--recheck] [--moved HOST]... [--log-timeout SECONDS]
// podcount report --store DIR --rules FILE --from DATE [--to DATE] [--csv]
// podcount episodes --store DIR --rules FILE --from DATE [--to DATE] [--days N] [--csv]
//
// HOST_A_URL and HOST_B_URL say where the two download hosts keep their logs, and HOST_A_TOKEN and
// HOST_B_TOKEN are their tokens, if they need any.
import cli
import client
import file_changes
import io
import system
import tasks
import time
import web
import ./archives { Archive, HostName }
import ./days
import ./episodes
import ./hosts
import ./periods
import ./report { Report }
import ./rules { Rules }
import ./shows
import ./sync

// Counts podcast downloads from the logs of two hosts.
data Options {
  store: cli.File,  // the folder that keeps the logs
  command: Command,
}

type Command =
  | sync(sync.Options)         // fetch new, late and replaced logs from both hosts
  | report(ReportOptions)      // print each day's downloads, from the logs that have been fetched
  | episodes(EpisodesOptions)  // print each episode's first days, and each show's typical audience

data ReportOptions {
  rules: cli.File,  // the network's threshold, robots and editions, in JSON
  from: time.Date,  // the first day, in UTC
  to: time.Date?,   // the last day, if there's more than one
  csv: Bool,        // print CSV, and put the remarks on standard error
} where from <= (to else from), "--to is before --from"

data EpisodesOptions {
  rules: cli.File,          // the network's threshold, robots, editions and releases, in JSON
  from: time.Date,          // the first day of release, in UTC
  to: time.Date?,           // the last day of release, if there's more than one
  days: periods.Days = 30,  // how many days to count from each episode's release
  csv: Bool,                // print CSV, and put the remarks on standard error
} where from <= (to else from), "--to is before --from"

Options is cli.Cli { store as "--store DIR", command as "COMMAND" }
ReportOptions is cli.Cli { from as "--from DATE", to as "--to DATE" }
EpisodesOptions is cli.Cli { from as "--from DATE", to as "--to DATE", days as "--days N" }

const exit_incomplete: u8 = 1
const exit_bad_setup: u8 = 2
const exit_io_failed: u8 = 3

fn run_sync(store: Path, options: sync.Options) -> u8 {
  // It can save a whole file, but can't remove, rename or cut one, unless it was never finished.
  claim never uses files except [
    files.read,
    io.lock,
    io.make_folders,
    io.save,
    io.sync,
    web.Client.download_with_progress,
    file_changes.remove_temps,
  ]

  log_hosts = hosts.configured() catch e { return io.report(exit_bad_setup, "podcount: {e}") }
  io.make_folders(store)
  _lock = io.lock("{store}/")

  // One wrong URL stops both hosts. Trouble with the store is left to the host's own sync, which
  // checks again.
  wrong_urls = log_hosts.filter_map(host => sync.wrong_url(host, store, options) catch _ { none })
  for wrong in wrong_urls { Log.line("podcount: {wrong}") }
  if not wrong_urls.is_empty() { return exit_bad_setup }

  var exit_code: u8 = 0, summary = ""
  with Http = client.new_pool(quiet: true) {
    outcomes = tasks.map(log_hosts, host => sync.from_host(host, store, options))
    for at, outcome in outcomes {
      name = log_hosts[at].name
      summary.add("host {name}: {outcome.fetched} fetched, {outcome.unchanged} unchanged\n")
      for problem in outcome.host_problems + outcome.store_problems {
        Log.line("podcount: host {name}: {problem}")
      }

      if not outcome.host_problems.is_empty() { exit_code = max(exit_code, exit_incomplete) }
      if not outcome.store_problems.is_empty() { exit_code = exit_io_failed }
    }
  }

  io.write_stdout(summary)
  exit_code
}

fn run_count<E>(
  store: Path,
  rules_file: Path,
  count: fn([Archive], Rules) -> Report fails E,
) -> u8 {
  network = rules.parse(io.read(rules_file)) catch e {
    return io.report(exit_bad_setup, "podcount: can't use the rules: {e}")
  }

  counted = with_archives(store, sources => count(sources, network))
  io.write_stdout(counted.body)
  for remark in counted.csv_remarks { Log.line(system.unquoted_line(remark)) }
  if counted.is_complete { 0 } else { exit_incomplete }
}

// The lock ends before anything is printed, so that a slow reader can't hold up a sync.
fn with_archives<E>(store: Path, count: fn([Archive]) -> Report fails E) -> Report {
  _lock = io.lock("{store}/", shared: true)
  count(HostName.all.map(host => archives.open(store, host)))
}

fn run_report(store: Path, options: ReportOptions) -> u8 {
  // It counts the days that were asked for, from both hosts' logs and by the rules that it read.
  claim before days.count(sources, used, first, last) {
    sources.map(archive => archive.host) == [HostName.a, :b]
      and first == options.from
      and last == (options.to else options.from)
      and any rules.parse(_) returned parsed { identical(parsed, used) }
  }

  // It exits with 0 only if every one of them is complete.
  claim if succeeds and result == 0 {
    any days.count returned found {
      every day in found { day.is_complete() }
    }
  }

  claim days.count.calls.size <= 1

  // It calls nobody, and saves nothing that a later report could count.
  claim never uses network
  claim never uses files except [files.read, io.lock]

  run_count(store, options.rules.path(), (sources, network) => {
    counted = days.count(sources, network, options.from, options.to else options.from)
    report.of_days(counted, network, options.csv)
  })
}

fn run_episodes(store: Path, options: EpisodesOptions) -> u8 {
  // It counts what was asked for, from both hosts' logs and by the rules that it read.
  claim before episodes.count(sources, used, first, last, length) {
    sources.map(archive => archive.host) == [HostName.a, :b]
      and first == options.from
      and last == (options.to else options.from)
      and length == options.days
      and any rules.parse(_) returned parsed { identical(parsed, used) }
  }

  // It exits with 0 only if every episode is complete.
  claim if succeeds and result == 0 {
    any episodes.count returned found {
      every episode in found { episode.status is :complete }
    }
  }

  claim episodes.count.calls.size <= 1

  // It calls nobody, and saves nothing.
  claim never uses network
  claim never uses files except [files.read, io.lock]

  run_count(store, options.rules.path(), (sources, network) => {
    last = options.to else options.from
    counted = episodes.count(sources, network, options.from, last, options.days)
    report.of_episodes(counted, options.csv)
  })
}

fn run(store: Path, command: Command) -> u8 {
  match command {
    :sync(options) => run_sync(store, options)
    :report(options) => run_report(store, options)
    :episodes(options) => run_episodes(store, options)
  }
}

fn main() -> u8 {
  options = cli.read<Options>("podcount") catch e { return cli.report(e) }
  run(options.store.path(), options.command) catch e { io.report(exit_io_failed, "podcount: {e}") }
}
