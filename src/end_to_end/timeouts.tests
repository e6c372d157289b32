// How sync deals with a host that's slow or silent.
import server/scenarios {
  Behavior, Peers, read_file, run_command, set_peer, set_peer_behavior, start_command, wait,
}
import /src/fake_hosts { FakeHosts }
import /src/main { with_hosts, with_trickling_host }
import ./helpers { report_command, stored_files, stored_path, sync_command }

with scenarios
with Peers = FakeHosts.new()

// ## Giving up on a host

test "a host that stops answering is left for the next sync" {
  with_hosts(() => {
    for hour in 10..20 { Peers.publish("a", "2027-02-01T{hour}", "log") }
    set_peer_behavior("a", Behavior { path: "/logs/", response: :stall })
    ran = run_command(sync_command)
    expect ran.exit_code == 1 and ran.stderr.contains("stopped answering")
    expect ran.stderr.count("can't fetch") == 3

    set_peer("a", :ok)
    expect run_command(sync_command).stdout.starts_with("host a: 10 fetched")
  })
}

test "a host that falls silent partway through each log is left for the next sync" {
  with_hosts(() => {
    for hour in 10..15 { Peers.publish("a", "2027-02-01T{hour}", "log".repeat(10)) }
    set_peer_behavior("a", Behavior { path: "/logs/", send_duration: 1h })
    ran = run_command(sync_command)
    expect ran.exit_code == 1 and ran.stderr.count("can't fetch") == 3
    expect ran.stderr.contains("left for the next sync")
  })
}

test "a connection that's dropped isn't a timeout" {
  with_hosts(() => {
    for hour in 10..15 { Peers.publish("a", "2027-02-01T{hour}", "log") }
    set_peer_behavior("a", Behavior { path: "/logs/", response: :drop })
    expect run_command(sync_command).stderr.count("can't fetch") == 5
  })
}

test "three logs that always stall don't keep a later one from the next sync" {
  with_hosts(() => {
    for hour in 10..14 { Peers.publish("a", "2027-02-01T{hour}", "log") }
    for hour in 10..13 { Peers.set_trouble("2027-02-01T{hour}", :stalls) }
    expect run_command(sync_command).stderr.contains("the rest is left for the next sync")
    expect run_command(sync_command).stdout.starts_with("host a: 1 fetched")
  })
}

// How many logs stall before each one that doesn't.
type StallRun = Int where 0 <= it <= 4
type StallRuns = List<StallRun> where it.size <= 3

test "whichever logs stall, a sync for every three of them and one more get all the others" (
  runs: StallRuns,
) {
  with_hosts(() => {
    var good_hours = List<Text>()
    for at, stalling in runs {
      for of_day in 0..=stalling {
        hour = "2027-02-0{at + 1}T0{of_day}"
        Peers.publish("a", hour, "log")
        if of_day < stalling { Peers.set_trouble(hour, :stalls) } else { good_hours.push(hour) }
      }
    }

    for _ in 0..=runs.sum() / 3 { _ = run_command(sync_command) }
    for hour in good_hours { expect read_file(stored_path("a", hour, "log")) == "log" }
    expect run_command(sync_command).stdout
      .starts_with("host a: 0 fetched, {good_hours.size} unchanged")
  })
}

test "only timeouts in a row make sync give up on a host" {
  with_hosts(() => {
    for hour in 10..19 { Peers.publish("a", "2027-02-01T{hour}", "log") }
    for hour in [10, 11, 13, 14, 16, 17] { Peers.set_trouble("2027-02-01T{hour}", :stalls) }
    Peers.set_trouble("2027-02-01T15", :is_refused)
    ran = run_command(sync_command)
    expect ran.exit_code == 1 and ran.stderr.count("can't fetch") == 7
    expect ran.stdout.starts_with("host a: 2 fetched") and not ran.stderr.contains("stopped")
  })
}

// ## The time limit for each log

test "a host that trickles a log holds up sync, and so a report, for just ten minutes" {
  with_trickling_host(() => {
    began = Clock.now()
    syncing = start_command(sync_command)
    wait(90s)
    reporting = start_command(report_command)
    expect syncing.wait_for_exit(2h) == 1 and reporting.wait_for_exit(1s) == 1
    expect 10m <= Clock.now() - began < 10m + 5s
    expect syncing.stderr().contains("host a: can't fetch 2027-02-01T10")
    expect reporting.stdout().contains("2027-02-01T10: the latest version hasn't been fetched")
  })
}

// Each of these makes a download take at least 25 s.
type Slowness = trickles | starts_late | stalls | fails_slowly | asks_for_a_wait
type LogTimeout = Int where 1 <= it <= 24

fn Slowness.behavior(self) -> Behavior {
  path = "/logs/"
  match self {
    :trickles => Behavior { path, send_duration: 25s }
    :starts_late => Behavior { path, delay: 25s }
    :stalls => Behavior { path, response: :stall }
    :fails_slowly => Behavior { path, response: :status(503), delay: 7s }
    :asks_for_a_wait => Behavior { path, response: :status(429), headers: [("retry-after", "9")] }
  }
}

test "however a host is slow, it gets --log-timeout for each of three logs, and no more" (
  seconds: LogTimeout,
) {
  with_hosts(() => {
    for hour in 10..15 { Peers.publish("a", "2027-02-01T{hour}", "log".repeat(10)) }
    Peers.publish("b", "2027-02-01T10", "log")
    set_peer_behavior("a", each(Slowness.all).behavior())
    began = Clock.now()
    ran = run_command("{sync_command} --log-timeout {seconds}")
    expect ran.exit_code == 1 and ran.stdout.contains("host b: 1 fetched")
    expect 3s * seconds <= Clock.now() - began < 3s * seconds + 1s
    expect ran.stderr.count("can't fetch") == 3 and ran.stderr.contains("left for the next sync")
    expect stored_files().keys().filter(file => file.starts_with("store/a/")).sorted()
      == ["store/a/address.txt", "store/a/index.json", "store/a/resume.txt"]

    set_peer_behavior("a", Behavior { path: "/logs/" })
    expect run_command(sync_command).stdout.starts_with("host a: 5 fetched")
  })
}

type Minutes = Int where 1 <= it <= 20

test "at whatever pace a host sends, its logs all arrive or just three are tried" (pace: Minutes) {
  with_hosts(() => {
    for hour in 10..14 { Peers.publish("a", "2027-02-01T{hour}", "log".repeat(10)) }
    set_peer_behavior("a", Behavior { path: "/logs/", send_duration: 1m * pace })
    ran = run_command("{sync_command} --log-timeout 200")
    expect ran.stdout.starts_with("host a: 4 fetched") == (pace <= 3)
    expect ran.stderr.count("can't fetch") == if pace <= 3 { 0 } else { 3 }
  })
}

test "each log has the whole of --log-timeout, which is a whole number of at least 1" {
  with_hosts(() => {
    for hour in 10..13 { Peers.publish("a", "2027-02-01T{hour}", "log".repeat(10)) }
    set_peer_behavior("a", Behavior { path: "/logs/", send_duration: 9s })
    for refused in ["0", "-1", "1.5", "10s"] {
      expect run_command("{sync_command} --log-timeout {refused}").exit_code == 2
    }

    ran = run_command("{sync_command} --log-timeout {each(10, Int.max_value())}")
    expect ran.exit_code == 0 and ran.stdout.starts_with("host a: 3 fetched")
  })
}
