// podcount sync --store DIR [--recheck]
//
// HOST_A_URL and HOST_B_URL say where the two download hosts keep their logs, and HOST_A_TOKEN and
// HOST_B_TOKEN are their tokens, if they need any.
import cli
import client
import io
import tasks
import ./hosts
import ./sync

// Counts podcast downloads from the logs of two hosts.
type Command =
  | sync(SyncOptions)  // fetch new, late and replaced logs from both hosts

data SyncOptions {
  store: cli.File,  // the folder that keeps the logs
  recheck: Bool,    // read every local copy, and fetch the damaged ones again
}

Command is cli.Cli
SyncOptions is cli.Cli { store as "--store DIR" }

const exit_incomplete: u8 = 1
const exit_bad_setup: u8 = 2
const exit_io_failed: u8 = 3

fn run_sync(options: SyncOptions) -> u8 {
  log_hosts = hosts.configured() catch e { return io.report(exit_bad_setup, "podcount: {e}") }
  store = options.store.path()
  io.make_folders(store)
  _lock = io.lock("{store}/")

  var exit_code: u8 = 0
  with Http = client.new_pool(quiet: true) {
    outcomes = tasks.map(log_hosts, host => sync.from_host(host, store, options.recheck))
    for at, outcome in outcomes {
      name = log_hosts[at].name
      Console.print("host {name}: {outcome.fetched} fetched, {outcome.unchanged} unchanged")
      for problem in outcome.problems {
        exit_code = io.report(exit_incomplete, "podcount: host {name}: {problem}")
      }
    }
  }

  exit_code
}

fn main() -> u8 {
  command = cli.read<Command>("podcount") catch e { return cli.report(e) }
  match command {
    :sync(options) => run_sync(options)
  } catch e {
    io.report(exit_io_failed, "podcount: {e}")
  }
}
