// Runs the real main against two fake hosts, on a simulated disk, network and clock. Each test
// begins on 2027-03-01 at 09:00 UTC. Those here are of mistakes in a command and of lost output,
// and end_to_end/ has a file for each other subject.
import server/scenarios { Peers, peer_address, run_command, set_peer, start_command, write_file }
import ./end_to_end/helpers {
  december, episodes_command, report_command, store_hours, sync_command, write_rules,
}
import ./fake_hosts { FakeHosts }
import ./sample_rules { SampleRules, release, ten_minute_editions }

with scenarios
with Peers = FakeHosts.new()

pub fn with_hosts(scene: fn()) {
  variables: [Str] = [
    "HOST_A_URL={peer_address("a")}",
    "HOST_B_URL={peer_address("b")}",
    "HOST_A_TOKEN=token-a",
    "HOST_B_TOKEN=token-b",
  ]
  scenarios.run(
    main,
    autostart: false,
    settings: variables,
    files: [("rules.json", SampleRules {}.written())],
    scene,
  )
}

// As `with_hosts`, but host a takes an hour to send its one log.
pub fn with_trickling_host(scene: fn()) {
  variables: [Str] = [
    "HOST_A_URL={fake_hosts.trickling_url}",
    "HOST_B_URL={peer_address("b")}",
    "HOST_B_TOKEN=token-b",
  ]
  scenarios.run(
    main,
    autostart: false,
    settings: variables,
    files: [("rules.json", SampleRules {}.written())],
    beside: fake_hosts.serve_trickle,
    scene,
  )
}

test "a report needs a store, rules and days in order" {
  with_hosts(() => {
    expect run_command(report_command).exit_code == 3
    expect run_command("{report_command} --to 2027-01-31").exit_code == 2
    write_file("rules.json", `{}`)
    expect run_command(report_command).exit_code == 2
  })
}

test "episodes needs a store, dates in order and from 1 to 3650 days" {
  with_hosts(() => {
    expect run_command("{episodes_command} --days 3650").exit_code == 3
    mistake = each("--to 2027-01-31", "--days 0", "--days 3651", "--days 1.5")
    expect run_command("{episodes_command} {mistake}").exit_code == 2
  })
}

test "both commands refuse a release that has no edition" {
  with_hosts(() => {
    editions = ten_minute_editions(["tides"])
    releases = [
      release("tides", "Coast", "2026-12-01T01:00:00Z"),
      release("reefs", "Coast", "2026-12-02T01:00:00Z"),
    ]
    write_rules(SampleRules { editions, releases })
    for host in HostName.all { store_hours(host, "2026-12-01T00", "2026-12-01T00", []) }
    ran = run_command("{each("episodes --days 7", "report")} {december}")
    expect ran.exit_code == 2 and ran.stdout == "" and ran.stderr.contains("reefs")
  })
}

test "both commands refuse two editions whose paths differ only in an escape" {
  with_hosts(() => {
    write_rules(SampleRules { editions: ten_minute_editions(["tides", "%74ides"]) })
    ran = run_command("{each("episodes", "report")} {december}")
    expect ran.exit_code == 2 and ran.stdout == "" and ran.stderr.contains("two editions")
  })
}

test "a command whose output is lost exits with 3, and sync still tells of its problems" {
  with_hosts(() => {
    set_peer("b", :down)
    expect run_command(sync_command).exit_code == 1
    command: Text = each(sync_command, report_command, "{episodes_command} --csv")
    running = start_command(command)
    running.close_output()
    expect running.wait_for_exit(1m) == 3
    expect running.stderr().contains("host b: can't list its logs") == (command == sync_command)
  })
}
