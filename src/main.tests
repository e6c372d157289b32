// These tests run the real main against two fake hosts, on a simulated disk, network and clock.
// Each begins on 2027-03-01 at 09:00 UTC.
import server/scenarios {
  CommandResult, Peers, peer_address, run_command, set_peer, start_command, write_file,
}
import ./end_to_end/helpers {
  bees_at, december, episodes_command, publish_bees, publish_quiet_day, report_command, sent,
  store_hours, stored_files, sync_and_report, sync_command, with_no_offset, write_rules,
}
import ./fake_hosts { FakeHosts }
import ./sample_rules { SampleOutage, SampleRules, outage, release, ten_minute_editions }
import ./samples { line }

with scenarios
with Peers = FakeHosts.new()

pub fn with_hosts(scene: fn()) {
  variables: [Str] = [
    "HOST_A_URL={peer_address("a")}",
    "HOST_B_URL={peer_address("b")}",
    "HOST_A_TOKEN=token-a",
    "HOST_B_TOKEN=token-b",
  ]
  scenarios.run(
    main,
    autostart: false,
    settings: variables,
    files: [("rules.json", SampleRules {}.written())],
    scene,
  )
}

// As `with_hosts`, but host a takes an hour to send its one log.
pub fn with_trickling_host(scene: fn()) {
  variables: [Str] = [
    "HOST_A_URL={fake_hosts.trickling_url}",
    "HOST_B_URL={peer_address("b")}",
    "HOST_B_TOKEN=token-b",
  ]
  scenarios.run(
    main,
    autostart: false,
    settings: variables,
    files: [("rules.json", SampleRules {}.written())],
    beside: fake_hosts.serve_trickle,
    scene,
  )
}

// ## Reporting

test "a day is incomplete until its late logs arrive, and stays complete when they expire" {
  with_hosts(() => {
    publish_bees("a", "2027-02-01T01", "ann", 0, 40)
    early = """
      2027-02-01  0 downloads  INCOMPLETE
        ! host a, 2027-02-01T00: no log was listed
        ! host a, 2027-02-01T02 to 2027-02-01T23: no log was listed
        ! host b, 2027-02-01T00 to 2027-02-01T23: no log was listed

      """
    expect sync_and_report() == CommandResult { exit_code: 1, stdout: early }

    publish_quiet_day()
    publish_bees("a", "2027-02-01T01", "ann", 0, 40)
    publish_bees("b", "2027-02-01T07", "ann", 30, 60)
    complete = CommandResult { stdout: "2027-02-01  1 download\n  bees: 1\n" }
    expect sync_and_report() == complete

    Peers.expire_all()
    expect sync_and_report() == complete
  })
}

test "a transfer that's filed after midnight counts on its log's day, which is complete" {
  with_hosts(() => {
    publish_quiet_day()
    late = line("2027-01-31T23", "ann", "/bees.mp3", 0, 100).replace(":30:00Z", ":59:58Z")
    Peers.publish("a", "2027-02-01T00", late)
    expect sync_and_report() == CommandResult { stdout: "2027-02-01  1 download\n  bees: 1\n" }
  })
}

test "a request that's filed before its own midnight counts, and is remarked on, on its log's day" {
  with_hosts(() => {
    lines = [bees_at("2027-02-02T00:00:01", "ann"), bees_at("2027-02-02T00:00:02", "-")]
    hour = "2027-02-01T23"
    store_hours(:b, hour, hour, [(hour, lines.join(""))])
    stdout = """
      2027-02-01  1 download  INCOMPLETE
        bees: 1
        ! host a, 2027-02-01T00 to 2027-02-01T23: no log was listed
        ! host b, 2027-02-01T00 to 2027-02-01T22: no log was listed
        ? 1 request with no listener token
      2027-02-02  0 downloads  INCOMPLETE
        ! host a, 2027-02-02T00 to 2027-02-02T23: no log was listed
        ! host b, 2027-02-02T00 to 2027-02-02T23: no log was listed

      """
    expect run_command("{report_command} --to 2027-02-02") == CommandResult { exit_code: 1, stdout }
  })
}

test "a request is in the window of its log's hour" {
  with_hosts(() => {
    write_rules(SampleRules { window_hours: 1 })
    hour = "2027-02-01T06"
    from_a = [bees_at("2027-02-01T05:59:50", "ann", 0, 30), bees_at("2027-02-01T05:30:00", "bo")]
    store_hours(:a, hour, hour, [(hour, from_a.join(""))])
    from_b = [
      bees_at("2027-02-01T06:10:00", "ann", 30, 60),
      bees_at("2027-02-01T06:30:00", "bo"),
      bees_at("2027-02-01T07:00:00", "cy"),
    ]
    store_hours(:b, hour, hour, [(hour, from_b.join(""))])
    stdout = run_command(report_command).stdout
    expect stdout.starts_with("2027-02-01  3 downloads") and not stdout.contains("can't be read")
  })
}

test "the CSV has every episode on every day, with the day's status" {
  with_hosts(() => {
    publish_quiet_day()
    publish_bees("a", "2027-02-01T01", "ann", 0, 100)
    expect run_command(sync_command).exit_code == 0
    stdout = """
      date,episode,downloads,status
      2027-02-01,bees,1,complete
      2027-02-01,tides,0,complete
      2027-02-02,bees,0,incomplete
      2027-02-02,tides,0,incomplete

      """
    stderr = """
      2027-02-02 ! host a, 2027-02-02T00 to 2027-02-02T23: no log was listed
      2027-02-02 ! host b, 2027-02-02T00 to 2027-02-02T23: no log was listed

      """
    expect run_command("{report_command} --to 2027-02-02 --csv")
      == CommandResult { exit_code: 1, stdout, stderr }
  })
}

test "a report needs a store, rules and days in order" {
  with_hosts(() => {
    expect run_command(report_command).exit_code == 3
    expect run_command("{report_command} --to 2027-01-31").exit_code == 2
    write_file("rules.json", `{}`)
    expect run_command(report_command).exit_code == 2
  })
}

// ## Episodes

test "episodes counts what a sync fetched, and calls nobody and saves nothing" {
  with_hosts(() => {
    write_rules(SampleRules { releases: [release("bees", "Field", "2027-02-01T00:00:00Z")] })
    publish_quiet_day()
    publish_bees("a", "2027-02-01T01", "ann", 0, 100)
    expect run_command(sync_command).exit_code == 0
    had = (Peers.requests_so_far(), stored_files())
    stdout = """
      Field  median 1, 1 listener, from 1 of 1 episode
        bees  2027-02-01T00  1 download, 1 listener

      """
    expect run_command("{episodes_command} --days 1") == CommandResult { stdout }
    expect (Peers.requests_so_far(), stored_files()) == had
  })
}

test "episodes needs a store, dates in order and from 1 to 3650 days" {
  with_hosts(() => {
    expect run_command("{episodes_command} --days 3650").exit_code == 3
    mistake = each("--to 2027-01-31", "--days 0", "--days 3651", "--days 1.5")
    expect run_command("{episodes_command} {mistake}").exit_code == 2
  })
}

test "covering no episode is a success" {
  with_hosts(() => {
    hour = "2027-02-01T05"
    store_hours(:a, hour, hour, [(hour, bees_at("2027-02-01T05:00:00", "ann"))])
    expect run_command(episodes_command) == CommandResult {}
    expect run_command("{episodes_command} --csv")
      == CommandResult { stdout: "show,episode,released,downloads,listeners,status\n" }
  })
}

test "a period begins in the hour of release, has 30 days by default, and changes no report" {
  with_hosts(() => {
    editions = ten_minute_editions(["tides", "tides-low"])
    releases = [release("tides", "Coast", "2026-12-01T05:30:00-05:00")]
    write_rules(SampleRules { robots: ["bot"], editions, releases })
    store_hours(:a, "2026-12-01T00", "2026-12-02T23", [
      sent("2026-12-01T09", "p"),
      sent("2026-12-01T09", "q", end: 4000),
      sent("2026-12-01T11", "p", "tides-low"),
      sent("2026-12-01T12", "r"),
      ("2026-12-01T12", line("2026-12-01T12", "t", "/tides.mp3", 1000, 7000, agent: "Robot")),
      sent("2026-12-02T09", "s", end: 6999),
      sent("2026-12-02T10", "s", start: 6999),
    ])
    store_hours(:b, "2026-12-01T00", "2026-12-02T23", [
      sent("2026-12-01T10", "q", start: 4000),
      sent("2026-12-01T13", "r"),
      sent("2026-12-02T09", "r", "tides-low"),
    ])

    one_day = """
      Coast  median 3, 2 listeners, from 1 of 1 episode
        tides  2026-12-01T10  3 downloads, 2 listeners

      """
    expect run_command("episodes {december} --days 1") == CommandResult { stdout: one_day }

    so_far = """
      Coast  no complete episode
        tides  2026-12-01T10  4 downloads, 3 listeners  RUNNING

      """
    expect run_command("episodes {december}") == CommandResult { exit_code: 1, stdout: so_far }

    daily = "2026-12-01  3 downloads\n  tides: 3\n2026-12-02  2 downloads\n  tides: 2\n"
    expect run_command("report {december} --to 2026-12-02") == CommandResult { stdout: daily }

    store_hours(:b, "2026-12-31T23", "2026-12-31T23", [])
    expect run_command("episodes {december}").stdout
      .ends_with("! host b, 2026-12-01T00 to 2026-12-31T09: no log was listed\n")
  })
}

test "each show lists its covered episodes, and its line uses the complete ones" {
  with_hosts(() => {
    editions = ten_minute_editions([
      "tides", "reefs", "gulls", "crabs", "kelp", "dunes", "maps", "old", "trailer",
    ])
    releases = [
      release("dunes", "Coast", "2026-12-04T02:00:00Z"),
      release("tides", "Coast", "2026-12-01T00:00:00Z"),
      release("reefs", "Coast", "2026-12-01T12:00:00Z"),
      release("gulls", "Coast", "2026-12-01T12:59:59Z"),
      release("crabs", "Coast", "2026-12-01T23:00:00Z"),
      release("kelp", "Coast", "2026-12-02T12:00:00Z"),
      release("maps", "Attic", "2026-12-03T06:00:00Z"),
      release("old", "Barn", "2026-12-01T00:30:00+01:00"),
    ]
    write_rules(SampleRules { editions, releases })
    store_hours(:a, "2026-12-01T00", "2026-12-04T05", [
      sent("2026-12-01T03", "pr"),
      sent("2026-12-01T03", "m", "old"),
      sent("2026-12-01T03", "n", "trailer"),
      sent("2026-12-01T03", "n", "unknown"),
      sent("2026-12-02T11", "pt", "reefs"),
      sent("2026-12-02T13", "uwy", "kelp"),
      sent("2026-12-02T22", "p", "crabs"),
      sent("2026-12-04T05", "y", "dunes"),
      sent("2026-12-04T05", "p", "maps"),
    ])
    from_b = [
      sent("2026-12-01T03", "qs"),
      sent("2026-12-02T11", "q", "reefs"),
      sent("2026-12-02T13", "vx", "kelp"),
      sent("2026-12-04T05", "z", "dunes"),
    ]
    missing: [Text] = ["2026-12-02T23", "2026-12-03T00"]
    store_hours(:b, "2026-12-01T00", "2026-12-04T05", from_b, missing)

    command = "episodes {december} --to 2026-12-04 --days 1"
    text = """
      Attic  no complete episode
        maps  2026-12-03T06  1 download, 1 listener  INCOMPLETE
          ! host b, 2026-12-03T00: no log was listed
      Coast  median 1, 5 listeners, from 4 of 6 episodes
        tides  2026-12-01T00  4 downloads, 4 listeners
        gulls  2026-12-01T12  0 downloads, 0 listeners
        reefs  2026-12-01T12  3 downloads, 3 listeners
        crabs  2026-12-01T23  1 download, 1 listener
        kelp  2026-12-02T12  5 downloads, 5 listeners  INCOMPLETE
          ! host b, 2026-12-02T23 to 2026-12-03T00: no log was listed
        dunes  2026-12-04T02  2 downloads, 2 listeners  RUNNING

      """
    expect run_command(command) == CommandResult { exit_code: 1, stdout: text }

    stdout = """
      show,episode,released,downloads,listeners,status
      Attic,maps,2026-12-03T06,1,1,incomplete
      Coast,tides,2026-12-01T00,4,4,complete
      Coast,gulls,2026-12-01T12,0,0,complete
      Coast,reefs,2026-12-01T12,3,3,complete
      Coast,crabs,2026-12-01T23,1,1,complete
      Coast,kelp,2026-12-02T12,5,5,incomplete
      Coast,dunes,2026-12-04T02,2,2,running

      """
    stderr = """
      maps ! host b, 2026-12-03T00: no log was listed
      kelp ! host b, 2026-12-02T23 to 2026-12-03T00: no log was listed

      """
    expect run_command("{command} --csv") == CommandResult { exit_code: 1, stdout, stderr }
  })
}

test "an episode's hours run from the start of its week's window to the end of its period" {
  with_hosts(() => {
    editions = ten_minute_editions(["tides"])
    releases = [release("tides", "Coast", "2026-12-01T00:00:00Z")]
    write_rules(SampleRules { window_hours: 168, editions, releases })
    from_a = [
      sent("2026-11-30T20", "p", end: 4000),
      sent("2026-11-30T20", "r"),
      sent("2026-12-01T01", "q"),
      sent("2026-12-02T01", "qr"),
    ]
    store_hours(:a, "2026-11-30T00", "2026-12-03T00", from_a, missing: ["2026-11-30T02"])
    from_b = [
      sent("2026-12-02T23", "p", start: 4000),
      with_no_offset("2026-12-02T23", "s"),
      with_no_offset("2026-12-03T00", "s"),
    ]
    store_hours(:b, "2026-11-30T00", "2026-12-03T00", from_b)

    stdout = """
      Coast  no complete episode
        tides  2026-12-01T00  2 downloads, 2 listeners  INCOMPLETE
          ! host a, 2026-11-30T02: no log was listed
          ! host b, 2026-12-02T23: 1 line can't be read, first line 2: a 206 response has no offset

      """
    expect run_command("episodes {december} --days 2") == CommandResult { exit_code: 1, stdout }
  })
}

test "an episode is incomplete, and not just running, if one host is behind the other" {
  with_hosts(() => {
    editions = ten_minute_editions(["tides"])
    releases = [release("tides", "Coast", "2026-12-01T01:00:00Z")]
    write_rules(SampleRules { editions, releases })
    store_hours(:a, "2026-12-01T00", "2026-12-01T03", [sent("2026-12-01T03", "p")])
    store_hours(:b, "2026-12-01T00", "2026-12-01T01", [])
    stdout = """
      Coast  no complete episode
        tides  2026-12-01T01  1 download, 1 listener  INCOMPLETE
          ! host b, 2026-12-01T02 to 2026-12-01T03: no log was listed

      """
    expect run_command("episodes {december} --days 7") == CommandResult { exit_code: 1, stdout }
  })
}

test "both commands refuse a release that has no edition" {
  with_hosts(() => {
    editions = ten_minute_editions(["tides"])
    releases = [
      release("tides", "Coast", "2026-12-01T01:00:00Z"),
      release("reefs", "Coast", "2026-12-02T01:00:00Z"),
    ]
    write_rules(SampleRules { editions, releases })
    for host in HostName.all { store_hours(host, "2026-12-01T00", "2026-12-01T00", []) }
    ran = run_command("{each("episodes --days 7", "report")} {december}")
    expect ran.exit_code == 2 and ran.stdout == "" and ran.stderr.contains("reefs")
  })
}

// ## Outages

// Host b has no logs from 03 to 07.
fn store_day_with_outage(declared: SampleOutage) {
  write_rules(SampleRules { editions: ten_minute_editions(["tides"]), outages: [declared] })
  store_hours(:a, "2026-12-01T00", "2026-12-01T23", [sent("2026-12-01T05", "p", start: 4000)])
  lines = [sent("2026-12-01T02", "p", end: 4000), sent("2026-12-01T08", "q")]
  missing = [3, 4, 5, 6, 7].map(of_day => "2026-12-01T0{of_day}")
  store_hours(:b, "2026-12-01T00", "2026-12-01T23", lines, missing)
}

test "a day that lacks only the hours of an outage is complete" {
  with_hosts(() => {
    store_day_with_outage(outage("b", "2026-12-01T03", "2026-12-01T07"))
    expect run_command("report {december}")
      == CommandResult { stdout: "2026-12-01  2 downloads\n  tides: 2\n" }
  })
}

test "the missing hours on each side of an outage are still remarked on" {
  with_hosts(() => {
    store_day_with_outage(outage("b", "2026-12-01T04", "2026-12-01T05"))
    stdout = """
      2026-12-01  2 downloads  INCOMPLETE
        tides: 2
        ! host b, 2026-12-01T03: no log was listed
        ! host b, 2026-12-01T06 to 2026-12-01T07: no log was listed

      """
    expect run_command("report {december}") == CommandResult { exit_code: 1, stdout }
  })
}

test "one host's outage doesn't excuse the other" {
  with_hosts(() => {
    editions = ten_minute_editions(["tides"])
    outages = [outage("b", "2026-12-01T23", "2026-12-01T23")]
    write_rules(SampleRules { editions, outages })
    store_hours(:a, "2026-12-01T00", "2026-12-01T22", [sent("2026-12-01T09", "p")])
    store_hours(:b, "2026-12-01T00", "2026-12-01T22", [])
    stdout = """
      2026-12-01  1 download  INCOMPLETE
        tides: 1
        ! host a, 2026-12-01T23: no log was listed

      """
    expect run_command("report {december}") == CommandResult { exit_code: 1, stdout }
  })
}

test "an outage of years excuses hours from earlier in the window" {
  with_hosts(() => {
    editions = ten_minute_editions(["tides"])
    outages = [outage("b", "2015-01-01T00", "2026-11-30T23")]
    write_rules(SampleRules { window_hours: 168, editions, outages })
    store_hours(:a, "2026-11-30T00", "2026-12-01T23", [sent("2026-11-30T12", "p")])
    store_hours(:b, "2026-12-01T00", "2026-12-01T23", [sent("2026-12-01T01", "pq")])
    expect run_command("report {december} --csv")
      == CommandResult { stdout: "date,episode,downloads,status\n2026-12-01,tides,1,complete\n" }
  })
}

// Host b has no logs from 22 on December 1 to 02 the next day, and two outages that overlap say so.
fn store_episodes_with_outage(other_outages: [SampleOutage] = []) {
  editions = ten_minute_editions(["tides", "reefs", "dunes"])
  releases = [
    release("tides", "Coast", "2026-12-01T10:00:00Z"),
    release("reefs", "Coast", "2026-12-02T00:00:00Z"),
    release("dunes", "Coast", "2026-12-02T12:00:00Z"),
  ]
  outages: List<SampleOutage> = [
    outage("b", "2026-12-02T00", "2026-12-02T02"),
    outage("b", "2026-12-01T22", "2026-12-02T00"),
  ]
  write_rules(SampleRules { editions, releases, outages: outages + other_outages })

  from_a = [
    sent("2026-12-01T10", "p"),
    sent("2026-12-01T23", "q"),
    sent("2026-12-02T01", "r", "reefs"),
  ]
  from_b = [sent("2026-12-02T03", "p"), sent("2026-12-02T13", "s", "dunes")]
  missing: [Text] = [
    "2026-12-01T22", "2026-12-01T23", "2026-12-02T00", "2026-12-02T01", "2026-12-02T02",
  ]
  store_hours(:a, "2026-12-01T00", "2026-12-02T23", from_a)
  store_hours(:b, "2026-12-01T00", "2026-12-02T23", from_b, missing)
}

test "an episode that lacks only the hours of outages is complete, and in its show's line" {
  with_hosts(() => {
    store_episodes_with_outage()
    stdout = """
      Coast  median 3, 2 listeners, from 1 of 1 episode
        tides  2026-12-01T10  3 downloads, 2 listeners

      """
    expect run_command("episodes {december} --days 1") == CommandResult { stdout }
  })
}

test "an outage doesn't move the store's newest hour, so an episode past that is still running" {
  with_hosts(() => {
    store_episodes_with_outage(
      HostName.all.map(host => outage(host.name, "2026-12-03T00", "2026-12-03T23"))
    )
    stdout = """
      Coast  median 1, 3 listeners, from 2 of 3 episodes
        tides  2026-12-01T10  3 downloads, 2 listeners
        reefs  2026-12-02T00  1 download, 1 listener
        dunes  2026-12-02T12  1 download, 1 listener  RUNNING

      """
    expect run_command("episodes {december} --to 2026-12-02 --days 1")
      == CommandResult { exit_code: 1, stdout }
  })
}

test "both commands refuse an outage that ends before it begins, or has dates for hours" {
  with_hosts(() => {
    bad = each(
      outage("b", "2026-12-02T02", "2026-12-01T22"),
      outage("b", "2026-12-01", "2026-12-02"),
    )
    store_episodes_with_outage([bad])
    ran = run_command("{each("episodes --days 1", "report")} {december}")
    expect ran.exit_code == 2 and ran.stdout == ""
    expect ran.stderr.contains("can't use the rules") and ran.stderr.contains("outages[2]")
  })
}

// ## Failures and races

test "a command whose output is lost exits with 3, and sync still tells of its problems" {
  with_hosts(() => {
    set_peer("b", :down)
    expect run_command(sync_command).exit_code == 1
    command: Text = each(sync_command, report_command, "{episodes_command} --csv")
    running = start_command(command)
    running.close_output()
    expect running.wait_for_exit(1m) == 3
    expect running.stderr().contains("host b: can't list its logs") == (command == sync_command)
  })
}
