// These tests run the real main against two fake hosts, on a simulated disk, network and clock.
// Each begins on 2027-03-01 at 09:00 UTC.
import server/scenarios {
  Behavior, CommandResult, Peers, peer_address, read_file, run_command, set_peer, set_peer_behavior,
  wait, write_file,
}
import ./fake_hosts { FakeHosts }
import ./samples { checksum }

with scenarios
with Peers = FakeHosts.new()

const sync_command = "sync --store store"

fn with_hosts(scene: fn()) {
  variables: [Str] = [
    "HOST_A_URL={peer_address("a")}",
    "HOST_B_URL={peer_address("b")}",
    "HOST_A_TOKEN=token-a",
    "HOST_B_TOKEN=token-b",
  ]
  scenarios.run(main, autostart: false, settings: variables, scene)
}

fn stored_path(host: Str, hour: Str, contents: Str) -> Text {
  "store/{host}/{hour}.{checksum(contents)}.jsonl"
}

// ## Syncing

test "sync reads every page, and later fetches only late and replaced logs" {
  with_hosts(() => {
    for hour in 10..23 { Peers.publish("a", "2027-02-01T{hour}", "first") }
    expect run_command(sync_command) == CommandResult {
      stdout: "host a: 13 fetched, 0 unchanged\nhost b: 0 fetched, 0 unchanged\n",
    }

    Peers.publish("a", "2027-02-01T10", "second")
    Peers.publish("b", "2026-06-01T00", "late")
    expect run_command(sync_command) == CommandResult {
      stdout: "host a: 1 fetched, 12 unchanged\nhost b: 1 fetched, 0 unchanged\n",
    }

    expect read_file(stored_path("a", "2027-02-01T10", "first")) is none
    expect read_file(stored_path("a", "2027-02-01T10", "second")) == "second"
  })
}

test "a log isn't fetched until its hour is over" {
  with_hosts(() => {
    Peers.publish("a", "2027-03-01T09", "")
    expect run_command(sync_command).stdout.starts_with("host a: 0 fetched")
    wait(1h)
    expect run_command(sync_command).stdout.starts_with("host a: 1 fetched")
  })
}

test "one host's trouble doesn't stop the other's logs" {
  with_hosts(() => {
    Peers.publish("b", "2027-02-01T10", "log")
    set_peer("a", each(:down, :stall, :status(401), :status(404), :status(500)))
    run = run_command(sync_command)
    expect run.exit_code == 1 and run.stderr.contains("host a: can't list its logs")
    expect run.stdout.contains("host b: 1 fetched")
  })
}

test "a listing that's malformed or never ends is refused" {
  entry = `{"hour":"2027-02-01T10","sha256":"` + checksum("") + `"}`
  with_hosts(() => {
    body: Text = each(
      `{"more":true,"logs":[` + entry + "]\}",
      `{"more":true,"logs":[]}`,
      `{"logs":[{"hour":"2027-02-01T10","sha256":"../../x"}]}`,
      `{}`,
    )
    set_peer_behavior("a", Behavior { path: "/logs.json", body })
    run = run_command(sync_command)
    expect run.exit_code == 1 and run.stderr.contains("host a: can't list its logs")
  })
}

test "a download that doesn't match its checksum isn't kept, and the next is still fetched" {
  with_hosts(() => {
    for hour in 10..12 { Peers.publish("a", "2027-02-01T{hour}", "whole") }
    set_peer_behavior("a", Behavior { path: "/logs/2027-02-01T10.jsonl", body: "who" })
    run = run_command(sync_command)
    expect run.exit_code == 1 and run.stderr.contains("host a: can't fetch 2027-02-01T10")
    expect read_file(stored_path("a", "2027-02-01T10", "whole")) is none
    expect read_file(stored_path("a", "2027-02-01T11", "whole")) == "whole"
  })
}

test "a host that stops answering is left for the next sync" {
  with_hosts(() => {
    for hour in 10..20 { Peers.publish("a", "2027-02-01T{hour}", "log") }
    set_peer_behavior("a", Behavior { path: "/logs/", response: :stall })
    run = run_command(sync_command)
    expect run.exit_code == 1 and run.stderr.contains("stopped answering")
    expect run.stderr.count("can't fetch") == 3

    set_peer("a", :ok)
    expect run_command(sync_command).stdout.starts_with("host a: 10 fetched")
  })
}

test "--recheck mends a damaged copy" {
  with_hosts(() => {
    Peers.publish("a", "2027-02-01T10", "whole")
    expect run_command(sync_command).exit_code == 0
    write_file(stored_path("a", "2027-02-01T10", "whole"), "who")
    expect run_command("{sync_command} --recheck").exit_code == 0
    expect read_file(stored_path("a", "2027-02-01T10", "whole")) == "whole"
  })
}

test "sync needs two different hosts" {
  with_hosts(() => {
    unset = run_command("HOST_B_URL= {sync_command}")
    expect unset.exit_code == 2 and unset.stderr.contains("HOST_B_URL isn't set")
    same = run_command("HOST_B_URL={peer_address("a")} {sync_command}")
    expect same.exit_code == 2 and same.stderr.contains("are the same")
  })
}
