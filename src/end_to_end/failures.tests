// A store that's damaged or can't be written, commands that are cut short, and two at once.
import server/scenarios {
  CommandResult, Peers, check_concurrent, main_host, read_file, run_command, set_peer, write_file,
}
import /src/fake_hosts { FakeHosts }
import /src/main { with_hosts }
import /src/sample_rules { SampleRules, release }
import /src/samples { line }
import ./helpers {
  episodes_command, publish_a_few, publish_bees, publish_quiet_day, report_command, stored_files,
  stored_path, sync_and_report, sync_command, write_rules,
}

with scenarios
with Peers = FakeHosts.new()

// Ann's download has been synced, and host a then replaces its log with one that has Bo's.
fn replace_a_synced_log() {
  publish_bees("a", "2027-02-01T01", "ann", 0, 100)
  expect sync_and_report().stdout.contains("bees: 1")
  Peers.publish("a", "2027-02-01T01", line("2027-02-01T01", "bo", "/tides.mp3", 0, 160))
}

// ## A damaged store

test "a damaged copy counts for nothing, and marks its day" {
  with_hosts(() => {
    hour = "2027-02-01T01"
    publish_quiet_day()
    publish_bees("b", hour, "ann", 0, 100)
    expect sync_and_report().stdout.starts_with("2027-02-01  1 download\n")

    whole = line(hour, "ann", "/bees.mp3", 0, 100)
    write_file(stored_path("b", hour, whole), each("", whole.replace("ann", "bob")))
    stdout = """
      2027-02-01  0 downloads  INCOMPLETE
        ! host b, 2027-02-01T01: the local copy is damaged, so run sync --recheck

      """
    expect run_command(report_command) == CommandResult { exit_code: 1, stdout }
  })
}

test "a damaged index stops a report and its host's sync, and isn't overwritten" {
  with_hosts(() => {
    expect run_command(sync_command).exit_code == 0
    write_file("store/b/index.json", "[")
    (command, stdout) = each(
      (report_command, ""),
      (sync_command, "host a: 0 fetched, 0 unchanged\nhost b: 0 fetched, 0 unchanged\n"),
    )
    ran = run_command(command)
    expect ran.exit_code == 3 and ran.stderr.contains("b/index.json can't be read")
    expect ran.stdout == stdout and read_file("store/b/index.json") == "["
  })
}

test "one host's damaged index doesn't stop the other's logs" {
  with_hosts(() => {
    Peers.publish("b", "2027-02-01T10", "log")
    write_file("store/a/index.json", "[")
    expect run_command(sync_command).exit_code == 3
    expect read_file(stored_path("b", "2027-02-01T10", "log")) == "log"
  })
}

// ## A failing disk

test "whichever part of the store can't be used, sync fetches each log that doesn't need it" {
  with_hosts(() => {
    files = publish_a_few()
    host = each("a", "b")
    folder = "store/{host}"
    denied: Text = each(folder, "{folder}/index.json", stored_path(host, "2027-02-01T10", "log"))
    main_host().edit_disk(disk => { disk.denied = [denied] })
    ran = run_command("{sync_command} {each("", "--recheck")}")
    main_host().edit_disk(disk => { disk.denied = [] })

    expect ran.exit_code == 3 and ran.stderr.contains(denied)
    for file in files {
      expect (read_file(file) is none) == file.starts_with(denied.trim_suffix("index.json"))
    }
  })
}

test "a log that doesn't fit on the disk is the store's failure, and the next is still fetched" {
  with_hosts(() => {
    Peers.publish("a", "2027-02-01T10", "log".repeat(10_000))
    Peers.publish("a", "2027-02-01T11", "log")
    set_peer("b", each(:ok, :down))
    main_host().edit_disk(disk => { disk.free_bytes = 20_000 })
    ran = run_command(sync_command)
    expect ran.stdout.starts_with("host a: 1 fetched") and ran.exit_code == 3
  })
}

test "whichever write fails, sync exits with 3 unless it has every log" {
  with_hosts(() => {
    files = publish_a_few()
    most_changes = 50
    failing = each(0..most_changes)
    main_host().edit_disk(disk => { disk.failing_changes = [failing] })
    ran = run_command(sync_command)
    expect main_host().edit_disk(disk => disk.changes_tried) < most_changes
    expect ran.exit_code == if ran.stderr.is_empty() { 0 } else { 3 }
    if ran.exit_code == 0 { expect files.all(file => read_file(file) == "log") }
  })
}

// ## Crashes and network faults

test "whatever fails, a report has the old log, the new one or a mark, and the next sync mends it" {
  with_hosts(() => {
    replace_a_synced_log()
    synced = simulate(() => run_command(sync_command))
    after = run_command(report_command).stdout
    signs: [Str] = ["bees: 1", "tides: 1", "T01: the latest version hasn't been fetched"]
    expect signs.count(sign => after.contains(sign)) == 1
    if synced.exit_code == 0 { expect after.contains("tides: 1") }

    expect sync_and_report().stdout.starts_with("2027-02-01  1 download  INCOMPLETE\n  tides: 1\n")
  })
}

test "whatever cuts a download off, none of it stays behind once its log is replaced" {
  with_hosts(() => {
    Peers.publish("a", "2027-02-01T10", "first")
    _ = simulate(() => run_command(sync_command))
    var kept: List<Text> = [
      stored_path("a", "2027-02-01T10", "second"),
      "store/a/address.txt",
      "store/a/index.json",
    ]
    first = stored_path("a", "2027-02-01T10", "first")
    if read_file(first) == "first" { kept.push(first) }

    Peers.publish("a", "2027-02-01T10", "second")
    expect run_command(sync_command).exit_code == 0
    expect stored_files().keys().filter(file => file.starts_with("store/a/")).sorted()
      == kept.sorted()
  })
}

// ## Two commands at once

test "two commands at once act as if one ran after the other" {
  with_hosts(() => {
    replace_a_synced_log()
    check_concurrent(each(sync_command, report_command), each(sync_command, report_command))
  })
}

test "episodes sees all of a sync that runs at the same time, or none of it" {
  with_hosts(() => {
    write_rules(SampleRules { releases: [release("bees", "Field", "2027-02-01T00:00:00Z")] })
    replace_a_synced_log()
    check_concurrent(sync_command, episodes_command)
  })
}
