// What more than one file of end-to-end tests needs. A helper that only one needs is in that file.
import server/scenarios { CommandResult, Peers, main_host, run_command, write_file }
import /src/archives { HostName }
import /src/fake_hosts { FakeHosts }
import /src/sample_rules { SampleRules }
import /src/sample_stores { SampleLogs }
import /src/samples { checksum, line }

with Peers = FakeHosts.new()

pub const sync_command = "sync --store store"
pub const report_command = "report --store store --rules rules.json --from 2027-02-01"
pub const episodes_command = "episodes --store store --rules rules.json --from 2027-02-01"

// The options for counting from December 1, 2026.
pub const december = "--store store --rules rules.json --from 2026-12-01"

pub fn sync_and_report() -> CommandResult {
  expect run_command(sync_command).exit_code == 0
  run_command(report_command)
}

// ## The fake hosts' logs

// Publishes an empty log on both hosts for each hour of February 1.
pub fn publish_quiet_day() {
  for host in HostName.all {
    for hour in 0..24 {
      Peers.publish(host.name, "2027-02-01T{hour.zero_pad(2)}", "")
    }
  }
}

// Publishes a log in which some of one episode reached one listener.
pub fn publish_bees(host: Str, hour: Str, listener: Str, start: Int, end: Int) {
  Peers.publish(host, hour, line(hour, listener, "/bees.mp3", start, end))
}

// Publishes two logs on each host, and returns the files that they belong in.
pub fn publish_a_few() -> List<Text> {
  var files = List<Text>()
  for host in ["a", "b"] {
    for hour in ["2027-02-01T10", "2027-02-01T11"] {
      Peers.publish(host, hour, "log")
      files.push(stored_path(host, hour, "log"))
    }
  }

  files
}

// Syncs a day with three downloads in host a's log for 05:00 and one in b's, and returns a's log.
pub fn sync_four_downloads() -> Text {
  hour = "2027-02-01T05"
  listeners: [Str] = ["ann", "bo", "cy"]
  log = listeners.map(who => line(hour, who, "/bees.mp3", 0, 100)).join("")
  publish_quiet_day()
  Peers.publish("a", hour, log)
  publish_bees("b", hour, "di", 0, 100)
  expect run_command(sync_command).exit_code == 0
  log
}

// ## The machine's files

pub fn write_rules(sample: SampleRules) { write_file("rules.json", sample.written()) }

// Puts logs in the store, without a sync.
pub fn store_hours(
  host: HostName,
  first: Str,
  last: Str,
  lines: [(Text, Text)],
  missing: [Text] = [],
) {
  main_host().run_function(() => SampleLogs { host, first, last, lines, missing }.save())
}

pub fn stored_path(host: Str, hour: Str, contents: Str) -> Text {
  "store/{host}/{hour}.{checksum(contents)}.jsonl"
}

pub fn stored_files() -> Map<Text, List<u8>> { main_host().edit_disk(disk => copy disk.files) }

// ## A log's lines

pub fn bees_at(time: Str, listener: Str, start: Int = 0, end: Int = 60) -> Text {
  line("TIME", listener, "/bees.mp3", start, end).replace("TIME:30:00", time)
}

// An hour, and a line for each of these one-letter listeners. By default, each gets just enough of
// one of the `ten_minute_editions`.
pub fn sent(
  at: Str,
  listeners: Str,
  file: Str = "tides",
  start: Int = 1000,
  end: Int = 7000,
) -> (Text, Text) {
  lines = listeners.char_list().map(who => line(at, "{who}", "/{file}.mp3", start, end))
  (at, lines.join(""))
}

pub fn with_no_offset(at: Str, listeners: Str) -> (Text, Text) {
  (at, sent(at, listeners).1.replace(`"offset":1000,`, ""))
}
