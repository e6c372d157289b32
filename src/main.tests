// These tests run the real main against two fake hosts, on a simulated disk, network and clock.
// Each begins on 2027-03-01 at 09:00 UTC.
import server/scenarios {
  CommandResult, Peers, check_concurrent, main_host, peer_address, read_file, run_command, set_peer,
  start_command, write_file,
}
import ./end_to_end/helpers {
  bees_at, december, episodes_command, publish_a_few, publish_bees, publish_quiet_day,
  report_command, sent, store_hours, stored_files, stored_path, sync_and_report, sync_command,
  with_no_offset, write_rules,
}
import ./fake_hosts { FakeHosts }
import ./sample_rules { SampleOutage, SampleRules, outage, release, ten_minute_editions }
import ./samples { line }

with scenarios
with Peers = FakeHosts.new()

pub fn with_hosts(scene: fn()) {
  variables: [Str] = [
    "HOST_A_URL={peer_address("a")}",
    "HOST_B_URL={peer_address("b")}",
    "HOST_A_TOKEN=token-a",
    "HOST_B_TOKEN=token-b",
  ]
  scenarios.run(
    main,
    autostart: false,
    settings: variables,
    files: [("rules.json", SampleRules {}.written())],
    scene,
  )
}

// As `with_hosts`, but host a takes an hour to send its one log.
pub fn with_trickling_host(scene: fn()) {
  variables: [Str] = [
    "HOST_A_URL={fake_hosts.trickling_url}",
    "HOST_B_URL={peer_address("b")}",
    "HOST_B_TOKEN=token-b",
  ]
  scenarios.run(
    main,
    autostart: false,
    settings: variables,
    files: [("rules.json", SampleRules {}.written())],
    beside: fake_hosts.serve_trickle,
    scene,
  )
}

// ## Syncing

test "one host's damaged index doesn't stop the other's logs" {
  with_hosts(() => {
    Peers.publish("b", "2027-02-01T10", "log")
    write_file("store/a/index.json", "[")
    expect run_command(sync_command).exit_code == 3
    expect read_file(stored_path("b", "2027-02-01T10", "log")) == "log"
  })
}

// ## Reporting

test "a day is incomplete until its late logs arrive, and stays complete when they expire" {
  with_hosts(() => {
    publish_bees("a", "2027-02-01T01", "ann", 0, 40)
    early = """
      2027-02-01  0 downloads  INCOMPLETE
        ! host a, 2027-02-01T00: no log was listed
        ! host a, 2027-02-01T02 to 2027-02-01T23: no log was listed
        ! host b, 2027-02-01T00 to 2027-02-01T23: no log was listed

      """
    expect sync_and_report() == CommandResult { exit_code: 1, stdout: early }

    publish_quiet_day()
    publish_bees("a", "2027-02-01T01", "ann", 0, 40)
    publish_bees("b", "2027-02-01T07", "ann", 30, 60)
    complete = CommandResult { stdout: "2027-02-01  1 download\n  bees: 1\n" }
    expect sync_and_report() == complete

    Peers.expire_all()
    expect sync_and_report() == complete
  })
}

test "a damaged copy counts for nothing, and marks its day" {
  with_hosts(() => {
    hour = "2027-02-01T01"
    publish_quiet_day()
    publish_bees("b", hour, "ann", 0, 100)
    expect sync_and_report().stdout.starts_with("2027-02-01  1 download\n")

    whole = line(hour, "ann", "/bees.mp3", 0, 100)
    write_file(stored_path("b", hour, whole), each("", whole.replace("ann", "bob")))
    stdout = """
      2027-02-01  0 downloads  INCOMPLETE
        ! host b, 2027-02-01T01: the local copy is damaged, so run sync --recheck

      """
    expect run_command(report_command) == CommandResult { exit_code: 1, stdout }
  })
}

test "a damaged index stops a report and its host's sync, and isn't overwritten" {
  with_hosts(() => {
    expect run_command(sync_command).exit_code == 0
    write_file("store/b/index.json", "[")
    (command, stdout) = each(
      (report_command, ""),
      (sync_command, "host a: 0 fetched, 0 unchanged\nhost b: 0 fetched, 0 unchanged\n"),
    )
    ran = run_command(command)
    expect ran.exit_code == 3 and ran.stderr.contains("b/index.json can't be read")
    expect ran.stdout == stdout and read_file("store/b/index.json") == "["
  })
}

test "requests that can't be attributed or read are remarked on" {
  with_hosts(() => {
    hour = "2027-02-01T01"
    log = line(hour, "-", "/bees.mp3", 0, 100)
      + line(hour, "ann", "/odd", 0, 100)
      + line(hour, "ann", "/new\u{1b}.mp3", 0, 100).repeat(2)
      + line("2027-02-01T02", "ann", "/bees.mp3", 0, 100)
    publish_quiet_day()
    Peers.publish("b", hour, log)
    stdout = """
      2027-02-01  0 downloads  INCOMPLETE
        ! host b, 2027-02-01T01: 1 line can't be read, first line 5: its time is too far from the log's hour
        ? 1 request with no listener token
        ? 3 requests for paths that aren't in the rules, most often /new\u{fffd}.mp3

      """
    expect sync_and_report() == CommandResult { exit_code: 1, stdout }
  })
}

test "a transfer that's filed after midnight counts on its log's day, which is complete" {
  with_hosts(() => {
    publish_quiet_day()
    late = line("2027-01-31T23", "ann", "/bees.mp3", 0, 100).replace(":30:00Z", ":59:58Z")
    Peers.publish("a", "2027-02-01T00", late)
    expect sync_and_report() == CommandResult { stdout: "2027-02-01  1 download\n  bees: 1\n" }
  })
}

test "a request that's filed before its own midnight counts, and is remarked on, on its log's day" {
  with_hosts(() => {
    lines = [bees_at("2027-02-02T00:00:01", "ann"), bees_at("2027-02-02T00:00:02", "-")]
    hour = "2027-02-01T23"
    store_hours(:b, hour, hour, [(hour, lines.join(""))])
    stdout = """
      2027-02-01  1 download  INCOMPLETE
        bees: 1
        ! host a, 2027-02-01T00 to 2027-02-01T23: no log was listed
        ! host b, 2027-02-01T00 to 2027-02-01T22: no log was listed
        ? 1 request with no listener token
      2027-02-02  0 downloads  INCOMPLETE
        ! host a, 2027-02-02T00 to 2027-02-02T23: no log was listed
        ! host b, 2027-02-02T00 to 2027-02-02T23: no log was listed

      """
    expect run_command("{report_command} --to 2027-02-02") == CommandResult { exit_code: 1, stdout }
  })
}

test "a request is in the window of its log's hour" {
  with_hosts(() => {
    write_rules(SampleRules { window_hours: 1 })
    hour = "2027-02-01T06"
    from_a = [bees_at("2027-02-01T05:59:50", "ann", 0, 30), bees_at("2027-02-01T05:30:00", "bo")]
    store_hours(:a, hour, hour, [(hour, from_a.join(""))])
    from_b = [
      bees_at("2027-02-01T06:10:00", "ann", 30, 60),
      bees_at("2027-02-01T06:30:00", "bo"),
      bees_at("2027-02-01T07:00:00", "cy"),
    ]
    store_hours(:b, hour, hour, [(hour, from_b.join(""))])
    stdout = run_command(report_command).stdout
    expect stdout.starts_with("2027-02-01  3 downloads") and not stdout.contains("can't be read")
  })
}

test "a report counts the requests just inside a log's limits, and names the first just outside" {
  with_hosts(() => {
    times: [Str] = ["06:00:00", "05:59:59", "13:04:59", "13:05:00"]
    lines = times.map(time => bees_at("2027-02-01T{time}", time))
    hour = "2027-02-01T12"
    store_hours(:a, hour, hour, [(hour, lines.join(""))])
    stdout = run_command(report_command).stdout
    expect stdout.starts_with("2027-02-01  2 downloads")
    expect stdout.contains(
      "2 lines can't be read, first line 2: its time is too far from the log's hour"
    )
  })
}

test "a day whose only junk couldn't have counted is complete, with no remark" {
  with_hosts(() => {
    good = bees_at("2027-02-01T05:10:00", "ann")
    lines: List<Text> = [
      good.replace(`"header_bytes":300`, `"header_bytes":null`),
      good.replace("206", "304").replace("360", "null"),
      `{"listener":null,"method":null,"path":null,"status":400}`,
      good.replace("206", "404").replace(`"offset":0`, `"offset":-1`),
      `{"method":"HEAD"}`,
      line("2026-11-20T00", "bo", "/bees.mp3", 0, 100, agent: "ExampleBot/2"),
    ]
    publish_quiet_day()
    Peers.publish("a", "2027-02-01T05", lines.join("\n"))
    expect sync_and_report() == CommandResult { stdout: "2027-02-01  1 download\n  bees: 1\n" }
  })
}

test "junk that might have counted marks its day, and each such line is counted" {
  with_hosts(() => {
    good = bees_at("2027-02-01T00:10:00", "ann")
    hour = "2027-02-01T00"
    lines: List<Text> = [
      good,
      good.replace(`"offset":0,`, ""),
      good.replace("206", "null"),
      good.replace("206", `"404"`),
      good.replace(`"GET"`, "null"),
      good.replace("360", "null"),
      "\{\"status\": 404\n",
      "[404]\n",
    ]
    store_hours(:a, hour, hour, [(hour, lines.join(""))])
    stdout = run_command(report_command).stdout
    expect stdout.starts_with("2027-02-01  1 download  INCOMPLETE")
    expect stdout.contains("T00: 7 lines can't be read, first line 2: a 206 response has no offset")
  })
}

test "the CSV has every episode on every day, with the day's status" {
  with_hosts(() => {
    publish_quiet_day()
    publish_bees("a", "2027-02-01T01", "ann", 0, 100)
    expect run_command(sync_command).exit_code == 0
    stdout = """
      date,episode,downloads,status
      2027-02-01,bees,1,complete
      2027-02-01,tides,0,complete
      2027-02-02,bees,0,incomplete
      2027-02-02,tides,0,incomplete

      """
    stderr = """
      2027-02-02 ! host a, 2027-02-02T00 to 2027-02-02T23: no log was listed
      2027-02-02 ! host b, 2027-02-02T00 to 2027-02-02T23: no log was listed

      """
    expect run_command("{report_command} --to 2027-02-02 --csv")
      == CommandResult { exit_code: 1, stdout, stderr }
  })
}

test "a report needs a store, rules and days in order" {
  with_hosts(() => {
    expect run_command(report_command).exit_code == 3
    expect run_command("{report_command} --to 2027-01-31").exit_code == 2
    write_file("rules.json", `{}`)
    expect run_command(report_command).exit_code == 2
  })
}

// ## Episodes

fn release_bees() {
  write_rules(SampleRules { releases: [release("bees", "Field", "2027-02-01T00:00:00Z")] })
}

test "episodes counts what a sync fetched, and calls nobody and saves nothing" {
  with_hosts(() => {
    release_bees()
    publish_quiet_day()
    publish_bees("a", "2027-02-01T01", "ann", 0, 100)
    expect run_command(sync_command).exit_code == 0
    had = (Peers.requests_so_far(), stored_files())
    stdout = """
      Field  median 1, 1 listener, from 1 of 1 episode
        bees  2027-02-01T00  1 download, 1 listener

      """
    expect run_command("{episodes_command} --days 1") == CommandResult { stdout }
    expect (Peers.requests_so_far(), stored_files()) == had
  })
}

test "episodes needs a store, dates in order and from 1 to 3650 days" {
  with_hosts(() => {
    expect run_command("{episodes_command} --days 3650").exit_code == 3
    mistake = each("--to 2027-01-31", "--days 0", "--days 3651", "--days 1.5")
    expect run_command("{episodes_command} {mistake}").exit_code == 2
  })
}

test "covering no episode is a success" {
  with_hosts(() => {
    hour = "2027-02-01T05"
    store_hours(:a, hour, hour, [(hour, bees_at("2027-02-01T05:00:00", "ann"))])
    expect run_command(episodes_command) == CommandResult {}
    expect run_command("{episodes_command} --csv")
      == CommandResult { stdout: "show,episode,released,downloads,listeners,status\n" }
  })
}

test "a period begins in the hour of release, has 30 days by default, and changes no report" {
  with_hosts(() => {
    editions = ten_minute_editions(["tides", "tides-low"])
    releases = [release("tides", "Coast", "2026-12-01T05:30:00-05:00")]
    write_rules(SampleRules { robots: ["bot"], editions, releases })
    store_hours(:a, "2026-12-01T00", "2026-12-02T23", [
      sent("2026-12-01T09", "p"),
      sent("2026-12-01T09", "q", end: 4000),
      sent("2026-12-01T11", "p", "tides-low"),
      sent("2026-12-01T12", "r"),
      ("2026-12-01T12", line("2026-12-01T12", "t", "/tides.mp3", 1000, 7000, agent: "Robot")),
      sent("2026-12-02T09", "s", end: 6999),
      sent("2026-12-02T10", "s", start: 6999),
    ])
    store_hours(:b, "2026-12-01T00", "2026-12-02T23", [
      sent("2026-12-01T10", "q", start: 4000),
      sent("2026-12-01T13", "r"),
      sent("2026-12-02T09", "r", "tides-low"),
    ])

    one_day = """
      Coast  median 3, 2 listeners, from 1 of 1 episode
        tides  2026-12-01T10  3 downloads, 2 listeners

      """
    expect run_command("episodes {december} --days 1") == CommandResult { stdout: one_day }

    so_far = """
      Coast  no complete episode
        tides  2026-12-01T10  4 downloads, 3 listeners  RUNNING

      """
    expect run_command("episodes {december}") == CommandResult { exit_code: 1, stdout: so_far }

    daily = "2026-12-01  3 downloads\n  tides: 3\n2026-12-02  2 downloads\n  tides: 2\n"
    expect run_command("report {december} --to 2026-12-02") == CommandResult { stdout: daily }

    store_hours(:b, "2026-12-31T23", "2026-12-31T23", [])
    expect run_command("episodes {december}").stdout
      .ends_with("! host b, 2026-12-01T00 to 2026-12-31T09: no log was listed\n")
  })
}

test "each show lists its covered episodes, and its line uses the complete ones" {
  with_hosts(() => {
    editions = ten_minute_editions([
      "tides", "reefs", "gulls", "crabs", "kelp", "dunes", "maps", "old", "trailer",
    ])
    releases = [
      release("dunes", "Coast", "2026-12-04T02:00:00Z"),
      release("tides", "Coast", "2026-12-01T00:00:00Z"),
      release("reefs", "Coast", "2026-12-01T12:00:00Z"),
      release("gulls", "Coast", "2026-12-01T12:59:59Z"),
      release("crabs", "Coast", "2026-12-01T23:00:00Z"),
      release("kelp", "Coast", "2026-12-02T12:00:00Z"),
      release("maps", "Attic", "2026-12-03T06:00:00Z"),
      release("old", "Barn", "2026-12-01T00:30:00+01:00"),
    ]
    write_rules(SampleRules { editions, releases })
    store_hours(:a, "2026-12-01T00", "2026-12-04T05", [
      sent("2026-12-01T03", "pr"),
      sent("2026-12-01T03", "m", "old"),
      sent("2026-12-01T03", "n", "trailer"),
      sent("2026-12-01T03", "n", "unknown"),
      sent("2026-12-02T11", "pt", "reefs"),
      sent("2026-12-02T13", "uwy", "kelp"),
      sent("2026-12-02T22", "p", "crabs"),
      sent("2026-12-04T05", "y", "dunes"),
      sent("2026-12-04T05", "p", "maps"),
    ])
    from_b = [
      sent("2026-12-01T03", "qs"),
      sent("2026-12-02T11", "q", "reefs"),
      sent("2026-12-02T13", "vx", "kelp"),
      sent("2026-12-04T05", "z", "dunes"),
    ]
    missing: [Text] = ["2026-12-02T23", "2026-12-03T00"]
    store_hours(:b, "2026-12-01T00", "2026-12-04T05", from_b, missing)

    command = "episodes {december} --to 2026-12-04 --days 1"
    text = """
      Attic  no complete episode
        maps  2026-12-03T06  1 download, 1 listener  INCOMPLETE
          ! host b, 2026-12-03T00: no log was listed
      Coast  median 1, 5 listeners, from 4 of 6 episodes
        tides  2026-12-01T00  4 downloads, 4 listeners
        gulls  2026-12-01T12  0 downloads, 0 listeners
        reefs  2026-12-01T12  3 downloads, 3 listeners
        crabs  2026-12-01T23  1 download, 1 listener
        kelp  2026-12-02T12  5 downloads, 5 listeners  INCOMPLETE
          ! host b, 2026-12-02T23 to 2026-12-03T00: no log was listed
        dunes  2026-12-04T02  2 downloads, 2 listeners  RUNNING

      """
    expect run_command(command) == CommandResult { exit_code: 1, stdout: text }

    stdout = """
      show,episode,released,downloads,listeners,status
      Attic,maps,2026-12-03T06,1,1,incomplete
      Coast,tides,2026-12-01T00,4,4,complete
      Coast,gulls,2026-12-01T12,0,0,complete
      Coast,reefs,2026-12-01T12,3,3,complete
      Coast,crabs,2026-12-01T23,1,1,complete
      Coast,kelp,2026-12-02T12,5,5,incomplete
      Coast,dunes,2026-12-04T02,2,2,running

      """
    stderr = """
      maps ! host b, 2026-12-03T00: no log was listed
      kelp ! host b, 2026-12-02T23 to 2026-12-03T00: no log was listed

      """
    expect run_command("{command} --csv") == CommandResult { exit_code: 1, stdout, stderr }
  })
}

test "an episode's hours run from the start of its week's window to the end of its period" {
  with_hosts(() => {
    editions = ten_minute_editions(["tides"])
    releases = [release("tides", "Coast", "2026-12-01T00:00:00Z")]
    write_rules(SampleRules { window_hours: 168, editions, releases })
    from_a = [
      sent("2026-11-30T20", "p", end: 4000),
      sent("2026-11-30T20", "r"),
      sent("2026-12-01T01", "q"),
      sent("2026-12-02T01", "qr"),
    ]
    store_hours(:a, "2026-11-30T00", "2026-12-03T00", from_a, missing: ["2026-11-30T02"])
    from_b = [
      sent("2026-12-02T23", "p", start: 4000),
      with_no_offset("2026-12-02T23", "s"),
      with_no_offset("2026-12-03T00", "s"),
    ]
    store_hours(:b, "2026-11-30T00", "2026-12-03T00", from_b)

    stdout = """
      Coast  no complete episode
        tides  2026-12-01T00  2 downloads, 2 listeners  INCOMPLETE
          ! host a, 2026-11-30T02: no log was listed
          ! host b, 2026-12-02T23: 1 line can't be read, first line 2: a 206 response has no offset

      """
    expect run_command("episodes {december} --days 2") == CommandResult { exit_code: 1, stdout }
  })
}

test "an episode is incomplete, and not just running, if one host is behind the other" {
  with_hosts(() => {
    editions = ten_minute_editions(["tides"])
    releases = [release("tides", "Coast", "2026-12-01T01:00:00Z")]
    write_rules(SampleRules { editions, releases })
    store_hours(:a, "2026-12-01T00", "2026-12-01T03", [sent("2026-12-01T03", "p")])
    store_hours(:b, "2026-12-01T00", "2026-12-01T01", [])
    stdout = """
      Coast  no complete episode
        tides  2026-12-01T01  1 download, 1 listener  INCOMPLETE
          ! host b, 2026-12-01T02 to 2026-12-01T03: no log was listed

      """
    expect run_command("episodes {december} --days 7") == CommandResult { exit_code: 1, stdout }
  })
}

test "both commands refuse a release that has no edition" {
  with_hosts(() => {
    editions = ten_minute_editions(["tides"])
    releases = [
      release("tides", "Coast", "2026-12-01T01:00:00Z"),
      release("reefs", "Coast", "2026-12-02T01:00:00Z"),
    ]
    write_rules(SampleRules { editions, releases })
    for host in HostName.all { store_hours(host, "2026-12-01T00", "2026-12-01T00", []) }
    ran = run_command("{each("episodes --days 7", "report")} {december}")
    expect ran.exit_code == 2 and ran.stdout == "" and ran.stderr.contains("reefs")
  })
}

// ## Odd lines, in both commands

// As `sent` for 05:00, with a token that's written just like this in the JSON.
fn sent_to(token: Str, start: Int = 1000, end: Int = 7000) -> Text {
  sent("2026-12-01T05", "@", "tides", start, end).1.replace("@", token)
}

// Stores all of December 1, with these lines in host a's log for 05:00.
fn store_release_day(lines: [Text]) {
  editions = ten_minute_editions(["tides"])
  releases = [release("tides", "Coast", "2026-12-01T00:00:00Z")]
  write_rules(SampleRules { editions, releases })
  store_hours(:a, "2026-12-01T00", "2026-12-01T23", [("2026-12-01T05", lines.join(""))])
  store_hours(:b, "2026-12-01T00", "2026-12-01T23", [])
}

test "tokens that differ in half of a surrogate pair don't pool their scraps" {
  with_hosts(() => {
    store_release_day([sent_to(`u\udce8`, end: 4000), sent_to(`u\udce9`, start: 4000)])
    stdout = """
      2026-12-01  0 downloads  INCOMPLETE
        ! host a, 2026-12-01T05: 2 lines can't be read, first line 1: its listener has half of a surrogate pair

      """
    expect run_command("report {december}") == CommandResult { exit_code: 1, stdout }
  })
}

test "a token with half of a surrogate pair is nobody's, and marks its episode" {
  with_hosts(() => {
    tokens: [Str] = ["p", `u\udce8`, `\ud83dx`, `\ude00\ud83d`]
    store_release_day(tokens.map(token => sent_to(token)))
    ran = run_command("episodes {december} --days 1 --csv")
    expect ran.stdout.ends_with("\nCoast,tides,2026-12-01T00,1,1,incomplete\n")
    expect ran.exit_code == 1 and ran.stderr.contains("3 lines")
  })
}

test "a whole pair or U+FFFD is good in a token, and a half is harmless elsewhere or if skipped" {
  with_hosts(() => {
    store_release_day([
      sent_to(`u\ud83d\ude00`, end: 4000),
      sent_to("u\u{1f600}", start: 4000),
      sent_to(`v\ufffd`).replace("Player", `Caf\udce9`),
      sent_to(`w\\udce8`),
      sent_to(`x\udce8`).replace("206", "404"),
      sent_to(`y\udce8`).replace("Player", "ExampleBot"),
      sent_to(`z\udce8`).replace("GET", "HEAD"),
    ])
    expect run_command("report {december}")
      == CommandResult { stdout: "2026-12-01  3 downloads\n  tides: 3\n" }
  })
}

test "a remark that three hours share gives all of their unreadable lines" {
  with_hosts(() => {
    store_release_day([])
    lines = List.filled_by(3, of_day => with_no_offset("2026-12-01T0{of_day}", "u"))
    store_hours(:a, "2026-12-01T00", "2026-12-01T23", lines)
    expect run_command("{each("report", "episodes --days 1")} {december}").stdout.ends_with(
      "! host a, 2026-12-01T00 to 2026-12-01T02: 3 lines can't be read, first line 1: a 206 response has no offset\n"
    )
  })
}

test "a run of unreadable logs that's cut by a day's or a period's end has each part's total" {
  with_hosts(() => {
    editions = ten_minute_editions(["tides", "dunes"])
    releases = [
      release("tides", "Coast", "2026-12-01T00:00:00Z"),
      release("dunes", "Coast", "2026-12-01T02:00:00Z"),
    ]
    write_rules(SampleRules { editions, releases })
    one_line: [Str] = ["2026-12-01T20", "2026-12-01T21"]
    two_lines: [Str] = [
      "2026-12-01T22", "2026-12-01T23", "2026-12-02T00", "2026-12-02T01", "2026-12-02T02",
    ]
    from_a =
      one_line.map(at => with_no_offset(at, "u")) + two_lines.map(at => with_no_offset(at, "uu"))
    store_hours(:a, "2026-12-01T00", "2026-12-02T23", from_a)
    store_hours(:b, "2026-12-01T00", "2026-12-02T23", [])

    lines = "lines can't be read, first line 1: a 206 response has no offset"
    daily = """
      2026-12-01  0 downloads  INCOMPLETE
        ! host a, 2026-12-01T20 to 2026-12-01T21: 2 {lines}
        ! host a, 2026-12-01T22 to 2026-12-01T23: 4 {lines}
      2026-12-02  0 downloads  INCOMPLETE
        ! host a, 2026-12-02T00 to 2026-12-02T02: 6 {lines}

      """
    expect run_command("report {december} --to 2026-12-02")
      == CommandResult { exit_code: 1, stdout: daily }

    stdout = """
      Coast  no complete episode
        tides  2026-12-01T00  0 downloads, 0 listeners  INCOMPLETE
          ! host a, 2026-12-01T20 to 2026-12-01T21: 2 {lines}
          ! host a, 2026-12-01T22 to 2026-12-01T23: 4 {lines}
        dunes  2026-12-01T02  0 downloads, 0 listeners  INCOMPLETE
          ! host a, 2026-12-01T20 to 2026-12-01T21: 2 {lines}
          ! host a, 2026-12-01T22 to 2026-12-02T01: 8 {lines}

      """
    expect run_command("episodes {december} --days 1") == CommandResult { exit_code: 1, stdout }
  })
}

// ## Outages

// Host b has no logs from 03 to 07.
fn store_day_with_outage(declared: SampleOutage) {
  write_rules(SampleRules { editions: ten_minute_editions(["tides"]), outages: [declared] })
  store_hours(:a, "2026-12-01T00", "2026-12-01T23", [sent("2026-12-01T05", "p", start: 4000)])
  lines = [sent("2026-12-01T02", "p", end: 4000), sent("2026-12-01T08", "q")]
  missing = [3, 4, 5, 6, 7].map(of_day => "2026-12-01T0{of_day}")
  store_hours(:b, "2026-12-01T00", "2026-12-01T23", lines, missing)
}

test "a day that lacks only the hours of an outage is complete" {
  with_hosts(() => {
    store_day_with_outage(outage("b", "2026-12-01T03", "2026-12-01T07"))
    expect run_command("report {december}")
      == CommandResult { stdout: "2026-12-01  2 downloads\n  tides: 2\n" }
  })
}

test "the missing hours on each side of an outage are still remarked on" {
  with_hosts(() => {
    store_day_with_outage(outage("b", "2026-12-01T04", "2026-12-01T05"))
    stdout = """
      2026-12-01  2 downloads  INCOMPLETE
        tides: 2
        ! host b, 2026-12-01T03: no log was listed
        ! host b, 2026-12-01T06 to 2026-12-01T07: no log was listed

      """
    expect run_command("report {december}") == CommandResult { exit_code: 1, stdout }
  })
}

test "one host's outage doesn't excuse the other" {
  with_hosts(() => {
    editions = ten_minute_editions(["tides"])
    outages = [outage("b", "2026-12-01T23", "2026-12-01T23")]
    write_rules(SampleRules { editions, outages })
    store_hours(:a, "2026-12-01T00", "2026-12-01T22", [sent("2026-12-01T09", "p")])
    store_hours(:b, "2026-12-01T00", "2026-12-01T22", [])
    stdout = """
      2026-12-01  1 download  INCOMPLETE
        tides: 1
        ! host a, 2026-12-01T23: no log was listed

      """
    expect run_command("report {december}") == CommandResult { exit_code: 1, stdout }
  })
}

test "an outage of years excuses hours from earlier in the window" {
  with_hosts(() => {
    editions = ten_minute_editions(["tides"])
    outages = [outage("b", "2015-01-01T00", "2026-11-30T23")]
    write_rules(SampleRules { window_hours: 168, editions, outages })
    store_hours(:a, "2026-11-30T00", "2026-12-01T23", [sent("2026-11-30T12", "p")])
    store_hours(:b, "2026-12-01T00", "2026-12-01T23", [sent("2026-12-01T01", "pq")])
    expect run_command("report {december} --csv")
      == CommandResult { stdout: "date,episode,downloads,status\n2026-12-01,tides,1,complete\n" }
  })
}

// Host b has no logs from 22 on December 1 to 02 the next day, and two outages that overlap say so.
fn store_episodes_with_outage(other_outages: [SampleOutage] = []) {
  editions = ten_minute_editions(["tides", "reefs", "dunes"])
  releases = [
    release("tides", "Coast", "2026-12-01T10:00:00Z"),
    release("reefs", "Coast", "2026-12-02T00:00:00Z"),
    release("dunes", "Coast", "2026-12-02T12:00:00Z"),
  ]
  outages: List<SampleOutage> = [
    outage("b", "2026-12-02T00", "2026-12-02T02"),
    outage("b", "2026-12-01T22", "2026-12-02T00"),
  ]
  write_rules(SampleRules { editions, releases, outages: outages + other_outages })

  from_a = [
    sent("2026-12-01T10", "p"),
    sent("2026-12-01T23", "q"),
    sent("2026-12-02T01", "r", "reefs"),
  ]
  from_b = [sent("2026-12-02T03", "p"), sent("2026-12-02T13", "s", "dunes")]
  missing: [Text] = [
    "2026-12-01T22", "2026-12-01T23", "2026-12-02T00", "2026-12-02T01", "2026-12-02T02",
  ]
  store_hours(:a, "2026-12-01T00", "2026-12-02T23", from_a)
  store_hours(:b, "2026-12-01T00", "2026-12-02T23", from_b, missing)
}

test "an episode that lacks only the hours of outages is complete, and in its show's line" {
  with_hosts(() => {
    store_episodes_with_outage()
    stdout = """
      Coast  median 3, 2 listeners, from 1 of 1 episode
        tides  2026-12-01T10  3 downloads, 2 listeners

      """
    expect run_command("episodes {december} --days 1") == CommandResult { stdout }
  })
}

test "an outage doesn't move the store's newest hour, so an episode past that is still running" {
  with_hosts(() => {
    store_episodes_with_outage(
      HostName.all.map(host => outage(host.name, "2026-12-03T00", "2026-12-03T23"))
    )
    stdout = """
      Coast  median 1, 3 listeners, from 2 of 3 episodes
        tides  2026-12-01T10  3 downloads, 2 listeners
        reefs  2026-12-02T00  1 download, 1 listener
        dunes  2026-12-02T12  1 download, 1 listener  RUNNING

      """
    expect run_command("episodes {december} --to 2026-12-02 --days 1")
      == CommandResult { exit_code: 1, stdout }
  })
}

test "both commands refuse an outage that ends before it begins, or has dates for hours" {
  with_hosts(() => {
    bad = each(
      outage("b", "2026-12-02T02", "2026-12-01T22"),
      outage("b", "2026-12-01", "2026-12-02"),
    )
    store_episodes_with_outage([bad])
    ran = run_command("{each("episodes --days 1", "report")} {december}")
    expect ran.exit_code == 2 and ran.stdout == ""
    expect ran.stderr.contains("can't use the rules") and ran.stderr.contains("outages[2]")
  })
}

// ## Failures and races

// Ann's download has been synced, and host a then replaces its log with one that has Bo's.
fn replace_a_synced_log() {
  publish_bees("a", "2027-02-01T01", "ann", 0, 100)
  expect sync_and_report().stdout.contains("bees: 1")
  Peers.publish("a", "2027-02-01T01", line("2027-02-01T01", "bo", "/tides.mp3", 0, 160))
}

test "whatever fails, a report has the old log, the new one or a mark, and the next sync mends it" {
  with_hosts(() => {
    replace_a_synced_log()
    synced = simulate(() => run_command(sync_command))
    after = run_command(report_command).stdout
    signs: [Str] = ["bees: 1", "tides: 1", "T01: the latest version hasn't been fetched"]
    expect signs.count(sign => after.contains(sign)) == 1
    if synced.exit_code == 0 { expect after.contains("tides: 1") }

    expect sync_and_report().stdout.starts_with("2027-02-01  1 download  INCOMPLETE\n  tides: 1\n")
  })
}

test "whichever part of the store can't be used, sync fetches each log that doesn't need it" {
  with_hosts(() => {
    files = publish_a_few()
    host = each("a", "b")
    folder = "store/{host}"
    denied: Text = each(folder, "{folder}/index.json", stored_path(host, "2027-02-01T10", "log"))
    main_host().edit_disk(disk => { disk.denied = [denied] })
    ran = run_command("{sync_command} {each("", "--recheck")}")
    main_host().edit_disk(disk => { disk.denied = [] })

    expect ran.exit_code == 3 and ran.stderr.contains(denied)
    for file in files {
      expect (read_file(file) is none) == file.starts_with(denied.trim_suffix("index.json"))
    }
  })
}

test "a log that doesn't fit on the disk is the store's failure, and the next is still fetched" {
  with_hosts(() => {
    Peers.publish("a", "2027-02-01T10", "log".repeat(10_000))
    Peers.publish("a", "2027-02-01T11", "log")
    set_peer("b", each(:ok, :down))
    main_host().edit_disk(disk => { disk.free_bytes = 20_000 })
    ran = run_command(sync_command)
    expect ran.stdout.starts_with("host a: 1 fetched") and ran.exit_code == 3
  })
}

test "whichever write fails, sync exits with 3 unless it has every log" {
  with_hosts(() => {
    files = publish_a_few()
    most_changes = 50
    failing = each(0..most_changes)
    main_host().edit_disk(disk => { disk.failing_changes = [failing] })
    ran = run_command(sync_command)
    expect main_host().edit_disk(disk => disk.changes_tried) < most_changes
    expect ran.exit_code == if ran.stderr.is_empty() { 0 } else { 3 }
    if ran.exit_code == 0 { expect files.all(file => read_file(file) == "log") }
  })
}

test "a command whose output is lost exits with 3, and sync still tells of its problems" {
  with_hosts(() => {
    set_peer("b", :down)
    expect run_command(sync_command).exit_code == 1
    command: Text = each(sync_command, report_command, "{episodes_command} --csv")
    running = start_command(command)
    running.close_output()
    expect running.wait_for_exit(1m) == 3
    expect running.stderr().contains("host b: can't list its logs") == (command == sync_command)
  })
}

test "whatever cuts a download off, none of it stays behind once its log is replaced" {
  with_hosts(() => {
    Peers.publish("a", "2027-02-01T10", "first")
    _ = simulate(() => run_command(sync_command))
    var kept: List<Text> = [
      stored_path("a", "2027-02-01T10", "second"),
      "store/a/address.txt",
      "store/a/index.json",
    ]
    first = stored_path("a", "2027-02-01T10", "first")
    if read_file(first) == "first" { kept.push(first) }

    Peers.publish("a", "2027-02-01T10", "second")
    expect run_command(sync_command).exit_code == 0
    files = main_host().edit_disk(disk => disk.files.keys())
    expect files.filter(file => file.starts_with("store/a/")).sorted() == kept.sorted()
  })
}

test "two commands at once act as if one ran after the other" {
  with_hosts(() => {
    replace_a_synced_log()
    check_concurrent(each(sync_command, report_command), each(sync_command, report_command))
  })
}

test "episodes sees all of a sync that runs at the same time, or none of it" {
  with_hosts(() => {
    release_bees()
    replace_a_synced_log()
    check_concurrent(sync_command, episodes_command)
  })
}
