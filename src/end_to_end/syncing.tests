// How sync lists, downloads and rechecks logs.
import time
import server/scenarios {
  Behavior, CommandResult, Peers, read_file, run_command, set_peer, set_peer_behavior, wait,
  write_file,
}
import /src/fake_hosts { FakeHosts }
import /src/main { with_hosts }
import /src/samples { checksum }
import ./helpers { stored_path, sync_command }

with scenarios
with Peers = FakeHosts.new()

// ## Listings

test "sync reads every page, and later fetches only late and replaced logs" {
  with_hosts(() => {
    for hour in 10..23 { Peers.publish("a", "2027-02-01T{hour}", "first") }
    expect run_command(sync_command) == CommandResult {
      stdout: "host a: 13 fetched, 0 unchanged\nhost b: 0 fetched, 0 unchanged\n",
    }

    Peers.publish("a", "2027-02-01T10", "second")
    Peers.publish("b", "2026-06-01T00", "late")
    expect run_command(sync_command) == CommandResult {
      stdout: "host a: 1 fetched, 12 unchanged\nhost b: 1 fetched, 0 unchanged\n",
      stderr: "podcount: host a: replacing 2027-02-01T10, whose checksum was {checksum("first")}\n",
    }

    expect read_file(stored_path("a", "2027-02-01T10", "first")) == "first"
    expect read_file(stored_path("a", "2027-02-01T10", "second")) == "second"
  })
}

fn moment(text: Str) -> Moment { time.parse(text) else panic("the test names a time") }

fn wait_until(text: Str) { wait(moment(text) - Clock.now()) }

test "a log isn't fetched until its hour is over" {
  with_hosts(() => {
    Peers.publish("a", "2027-03-01T09", "")
    expect run_command(sync_command).stdout.starts_with("host a: 0 fetched")
    wait_until("2027-03-01T09:59:59Z")
    expect run_command(sync_command).stdout.starts_with("host a: 0 fetched")
    wait_until("2027-03-01T10:00:00Z")
    expect run_command(sync_command).stdout.starts_with("host a: 1 fetched")
  })
}

test "a listing that was asked for before the hour ended doesn't finish its log" {
  with_hosts(() => {
    Peers.publish("a", "2027-03-01T09", "")
    set_peer_behavior("a", Behavior { delay: 10s })
    wait_until("2027-03-01T09:59:55Z")
    ran = run_command(sync_command)
    expect ran.exit_code == 0 and ran.stdout.starts_with("host a: 0 fetched")
    expect Clock.now() > moment("2027-03-01T10:00:00Z")
  })
}

test "a listing that's malformed or never ends is refused" {
  entry = `{"hour":"2027-02-01T10","sha256":"` + checksum("") + `"}`
  with_hosts(() => {
    body: Text = each(
      `{"more":true,"logs":[` + entry + "]\}",
      `{"logs":[` + entry + "," + entry.replace("T10", "T09") + "]\}",
      `{"more":true,"logs":[]}`,
      `{"logs":[{"hour":"2027-02-01T10","sha256":"../../x"}]}`,
      `{}`,
    )
    set_peer_behavior("a", Behavior { path: "/logs.json", body })
    ran = run_command(sync_command)
    expect ran.exit_code == 1 and ran.stderr.contains("host a: can't list its logs")
  })
}

test "a listing isn't used if a later page doesn't arrive" {
  with_hosts(() => {
    for hour in 10..23 { Peers.publish("a", "2027-02-01T{hour}", "log") }
    Peers.set_trouble("2027-02-01T19", :ends_listing)
    ran = run_command(sync_command)
    expect ran.exit_code == 1 and ran.stderr.contains("host a: can't list its logs")
    expect ran.stdout.starts_with("host a: 0 fetched") and read_file("store/a/index.json") is none
  })
}

test "one host's trouble doesn't stop the other's logs" {
  with_hosts(() => {
    Peers.publish("b", "2027-02-01T10", "log")
    set_peer("a", each(:down, :stall, :status(401), :status(404), :status(500)))
    ran = run_command(sync_command)
    expect ran.exit_code == 1 and ran.stderr.contains("host a: can't list its logs")
    expect ran.stdout.contains("host b: 1 fetched")
  })
}

test "one host may need a token when the other doesn't" {
  with_hosts(() => {
    host = each("a", "b")
    Peers.need_no_token(host)
    expect run_command("HOST_{host.upper_ascii()}_TOKEN= {sync_command}").exit_code == 0
  })
}

// ## Downloads

test "a download is tried again after a passing error" {
  with_hosts(() => {
    Peers.publish("a", "2027-02-01T10", "log")
    Peers.set_trouble("2027-02-01T10", :fails_once(each(429, 500, 502, 503, 504)))
    ran = run_command(sync_command)
    expect ran.exit_code == 0 and ran.stdout.starts_with("host a: 1 fetched")
  })
}

test "a download that doesn't match its checksum isn't kept, and the next is still fetched" {
  with_hosts(() => {
    for hour in 10..12 { Peers.publish("a", "2027-02-01T{hour}", "whole") }
    set_peer_behavior("a", Behavior { path: "/logs/2027-02-01T10.jsonl", body: "who" })
    ran = run_command(sync_command)
    expect ran.exit_code == 1 and ran.stderr.contains("host a: can't fetch 2027-02-01T10")
    expect read_file(stored_path("a", "2027-02-01T10", "whole")) is none
    expect read_file(stored_path("a", "2027-02-01T11", "whole")) == "whole"
  })
}

// ## Rechecking

test "--recheck mends a damaged copy, and fetches no other" {
  with_hosts(() => {
    for hour in 10..12 { Peers.publish("a", "2027-02-01T{hour}", "whole") }
    expect run_command(sync_command).exit_code == 0
    write_file(stored_path("a", "2027-02-01T10", "whole"), "who")
    ran = run_command("{sync_command} --recheck")
    expect ran.exit_code == 0 and ran.stdout.starts_with("host a: 1 fetched, 1 unchanged")
    expect read_file(stored_path("a", "2027-02-01T10", "whole")) == "whole"
  })
}

test "--recheck tells of a damaged copy that its host no longer has" {
  with_hosts(() => {
    Peers.publish("a", "2027-02-01T10", "whole")
    expect run_command(sync_command).exit_code == 0
    write_file(stored_path("a", "2027-02-01T10", "whole"), "who")
    Peers.expire_all()
    ran = run_command("{sync_command} --recheck")
    expect ran.exit_code == 1 and ran.stderr.contains("host a: can't fetch 2027-02-01T10")
  })
}

type AtHost = listed | unlisted | gone
data StoredLog { at_host: AtHost, is_damaged: Bool }
type StoredLogs = List<StoredLog> where it.size <= 6

test "--recheck mends each copy that it can, and names each that it can't" (logs: StoredLogs) {
  with_hosts(() => {
    for at in 0..logs.size { Peers.publish("a", "2027-02-01T1{at}", "whole") }
    expect run_command(sync_command).exit_code == 0
    for at, log in logs {
      hour = "2027-02-01T1{at}"
      if log.is_damaged { write_file(stored_path("a", hour, "whole"), "who") }
      if log.at_host is :unlisted { Peers.set_trouble(hour, :is_unlisted) }
      if log.at_host is :gone { Peers.set_trouble(hour, :is_gone) }
    }

    ran = run_command("{sync_command} --recheck")
    lost = StoredLog { at_host: :gone, is_damaged: true }
    expect ran.exit_code == if logs.has(lost) { 1 } else { 0 }
    for at, log in logs {
      hour = "2027-02-01T1{at}"
      expect ran.stderr.contains(hour) == (log == lost)
      expect read_file(stored_path("a", hour, "whole")) == if log == lost { "who" } else { "whole" }
    }
  })
}
