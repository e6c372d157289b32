// What the report command prints.
import server/scenarios { CommandResult, Peers, run_command }
import /src/fake_hosts { FakeHosts }
import /src/main { with_hosts }
import /src/sample_rules { SampleRules, edition, ten_minute_editions }
import /src/samples { line }
import ./helpers {
  bees_at, december, publish_bees, publish_quiet_day, report_command, sent, store_hours,
  sync_and_report, sync_command, write_rules,
}

with scenarios
with Peers = FakeHosts.new()

test "a day is incomplete until its late logs arrive, and stays complete when they expire" {
  with_hosts(() => {
    publish_bees("a", "2027-02-01T01", "ann", 0, 40)
    early = """
      2027-02-01  0 downloads  INCOMPLETE
        ! host a, 2027-02-01T00: no log was listed
        ! host a, 2027-02-01T02 to 2027-02-01T23: no log was listed
        ! host b, 2027-02-01T00 to 2027-02-01T23: no log was listed

      """
    expect sync_and_report() == CommandResult { exit_code: 1, stdout: early }

    publish_quiet_day()
    publish_bees("a", "2027-02-01T01", "ann", 0, 40)
    publish_bees("b", "2027-02-01T07", "ann", 30, 60)
    complete = CommandResult { stdout: "2027-02-01  1 download\n  bees: 1\n" }
    expect sync_and_report() == complete

    Peers.expire_all()
    expect sync_and_report() == complete
  })
}

test "the CSV has every episode on every day, with the day's status" {
  with_hosts(() => {
    publish_quiet_day()
    publish_bees("a", "2027-02-01T01", "ann", 0, 100)
    expect run_command(sync_command).exit_code == 0
    stdout = """
      date,episode,downloads,status
      2027-02-01,bees,1,complete
      2027-02-01,tides,0,complete
      2027-02-02,bees,0,incomplete
      2027-02-02,tides,0,incomplete

      """
    stderr = """
      2027-02-02 ! host a, 2027-02-02T00 to 2027-02-02T23: no log was listed
      2027-02-02 ! host b, 2027-02-02T00 to 2027-02-02T23: no log was listed

      """
    expect run_command("{report_command} --to 2027-02-02 --csv")
      == CommandResult { exit_code: 1, stdout, stderr }
  })
}

test "remarks on tokens and paths leave a day complete, and stay out of the CSV" {
  with_hosts(() => {
    var editions = ten_minute_editions(["tides", "reefs"])
    editions[0].episode = `tides, "live"`
    write_rules(SampleRules { editions })
    store_hours(:a, "2026-12-01T00", "2026-12-01T23", [
      sent("2026-12-01T05", "p-"),
      sent("2026-12-01T05", "q", "Reefs"),
      ("2026-12-01T05", line("2026-12-01T05", "r", "/Reefs.mp3?x=1", 1000, 7000)),
      ("2026-12-01T05", line("2026-12-01T05", "p", "/cover.JPG", 0, 500)),
    ])
    store_hours(:b, "2026-12-01T00", "2026-12-01T23", [
      ("2026-12-01T09", line("2026-12-01T09", "s", "/", 0, 10)),
      sent("2026-12-01T09", " "),
    ])

    no_token = "? 2 requests with no listener token"
    unknown = "? 3 requests for paths that aren't in the rules, most often /Reefs.mp3"
    text = "2026-12-01  1 download\n  tides, \"live\": 1\n  {no_token}\n  {unknown}\n"
    expect run_command("report {december}") == CommandResult { stdout: text }

    stdout = """
      date,episode,downloads,status
      2026-12-01,reefs,0,complete
      2026-12-01,"tides, ""live""\",1,complete

      """
    stderr = "2026-12-01 {no_token}\n2026-12-01 {unknown}\n"
    expect run_command("report {december} --csv") == CommandResult { stdout, stderr }
  })
}

// ## Piecing scraps together

test "a percentage is of the audio alone, and is rounded up" {
  with_hosts(() => {
    // Half of the audio has arrived once the first 1,001 bytes have.
    editions = [edition("tides", "/tides.mp3", 600, [(100, 500), (900, 1501)])]
    write_rules(SampleRules { threshold: :percent(50), editions })
    store_hours(:a, "2026-12-01T00", "2026-12-01T23", [
      sent("2026-12-01T05", "pq", start: 0, end: 950),
      sent("2026-12-01T05", "r", start: 0, end: 1000),
      sent("2026-12-01T05", "s", start: 0, end: 1001),
    ])
    store_hours(:b, "2026-12-01T00", "2026-12-01T23", [
      sent("2026-12-01T09", "p", start: 300, end: 1001),
      sent("2026-12-01T09", "q", start: 300, end: 1000),
    ])
    expect run_command("report {december}")
      == CommandResult { stdout: "2026-12-01  2 downloads\n  tides: 2\n" }
  })
}

test "a short episode is needed whole, and scraps join within one edition, however it's escaped" {
  with_hosts(() => {
    var editions = ten_minute_editions(["tides", "tides-low"])
    editions.push(edition("trailer", "/trailer.mp3", 30, [(0, 3000)]))
    editions.push(edition("cafe", "/café.mp3", 600, [(1000, 61_000)]))
    write_rules(SampleRules { editions })
    store_hours(:a, "2026-12-01T00", "2026-12-01T23", [
      sent("2026-12-01T05", "p", "trailer", 0, 3000),
      sent("2026-12-01T05", "q", "trailer", 0, 2999),
      sent("2026-12-01T05", "p", end: 4000),
      ("2026-12-01T05", line("2026-12-01T05", "r", "/caf%C3%A9.mp3?from=feed", 1000, 4000)),
    ])
    store_hours(:b, "2026-12-01T00", "2026-12-01T23", [
      sent("2026-12-01T09", "p", "tides-low", start: 4000),
      sent("2026-12-01T09", "r", "caf%c3%a9", start: 4000),
    ])
    expect run_command("report {december}")
      == CommandResult { stdout: "2026-12-01  2 downloads\n  cafe: 1\n  trailer: 1\n" }
  })
}

test "a report looks back to the start of its window for scraps, but not for remarks" {
  with_hosts(() => {
    // One of these windows begins at 18:00 on December 1.
    write_rules(SampleRules { window_hours: 42, editions: ten_minute_editions(["tides"]) })
    store_hours(:a, "2026-12-01T00", "2026-12-02T23", [
      sent("2026-12-01T17", "p", end: 4000),
      sent("2026-12-01T17", "s"),
      sent("2026-12-01T18", "q", end: 4000),
      sent("2026-12-01T18", "r-"),
    ])
    from_b = [sent("2026-12-02T01", "pq", start: 4000), sent("2026-12-02T01", "rs")]
    store_hours(:b, "2026-12-01T00", "2026-12-02T23", from_b, missing: ["2026-12-01T17"])
    expect run_command("report --store store --rules rules.json --from 2026-12-02")
      == CommandResult { stdout: "2026-12-02  2 downloads\n  tides: 2\n" }
  })
}

// ## A request belongs to its log's hour

test "a transfer that's filed after midnight counts on its log's day, which is complete" {
  with_hosts(() => {
    publish_quiet_day()
    late = line("2027-01-31T23", "ann", "/bees.mp3", 0, 100).replace(":30:00Z", ":59:58Z")
    Peers.publish("a", "2027-02-01T00", late)
    expect sync_and_report() == CommandResult { stdout: "2027-02-01  1 download\n  bees: 1\n" }
  })
}

test "a request that's filed before its own midnight counts, and is remarked on, on its log's day" {
  with_hosts(() => {
    lines = [bees_at("2027-02-02T00:00:01", "ann"), bees_at("2027-02-02T00:00:02", "-")]
    hour = "2027-02-01T23"
    store_hours(:b, hour, hour, [(hour, lines.join(""))])
    stdout = """
      2027-02-01  1 download  INCOMPLETE
        bees: 1
        ! host a, 2027-02-01T00 to 2027-02-01T23: no log was listed
        ! host b, 2027-02-01T00 to 2027-02-01T22: no log was listed
        ? 1 request with no listener token
      2027-02-02  0 downloads  INCOMPLETE
        ! host a, 2027-02-02T00 to 2027-02-02T23: no log was listed
        ! host b, 2027-02-02T00 to 2027-02-02T23: no log was listed

      """
    expect run_command("{report_command} --to 2027-02-02") == CommandResult { exit_code: 1, stdout }
  })
}

test "a request is in the window of its log's hour" {
  with_hosts(() => {
    write_rules(SampleRules { window_hours: 1 })
    hour = "2027-02-01T06"
    from_a = [bees_at("2027-02-01T05:59:50", "ann", 0, 30), bees_at("2027-02-01T05:30:00", "bo")]
    store_hours(:a, hour, hour, [(hour, from_a.join(""))])
    from_b = [
      bees_at("2027-02-01T06:10:00", "ann", 30, 60),
      bees_at("2027-02-01T06:30:00", "bo"),
      bees_at("2027-02-01T07:00:00", "cy"),
    ]
    store_hours(:b, hour, hour, [(hour, from_b.join(""))])
    stdout = run_command(report_command).stdout
    expect stdout.starts_with("2027-02-01  3 downloads") and not stdout.contains("can't be read")
  })
}
