// Which missing logs an outage excuses.
import server/scenarios { CommandResult, Peers, remove_file, run_command, write_file }
import /src/archives { HostName }
import /src/fake_hosts { FakeHosts }
import /src/main { with_hosts }
import /src/sample_rules { SampleOutage, SampleRules, outage, release, ten_minute_editions }
import ./helpers { december, sent, store_hours, stored_path, write_rules }

with scenarios
with Peers = FakeHosts.new()

// ## Days

// Host b has no logs from 03 to 07.
fn store_day_with_outage(declared: SampleOutage) {
  write_rules(SampleRules { editions: ten_minute_editions(["tides"]), outages: [declared] })
  store_hours(:a, "2026-12-01T00", "2026-12-01T23", [sent("2026-12-01T05", "p", start: 4000)])
  lines = [sent("2026-12-01T02", "p", end: 4000), sent("2026-12-01T08", "q")]
  missing = [3, 4, 5, 6, 7].map(of_day => "2026-12-01T0{of_day}")
  store_hours(:b, "2026-12-01T00", "2026-12-01T23", lines, missing)
}

test "a day that lacks only the hours of an outage is complete" {
  with_hosts(() => {
    store_day_with_outage(outage("b", "2026-12-01T03", "2026-12-01T07"))
    expect run_command("report {december}")
      == CommandResult { stdout: "2026-12-01  2 downloads\n  tides: 2\n" }
  })
}

test "the missing hours on each side of an outage are still remarked on" {
  with_hosts(() => {
    store_day_with_outage(outage("b", "2026-12-01T04", "2026-12-01T05"))
    stdout = """
      2026-12-01  2 downloads  INCOMPLETE
        tides: 2
        ! host b, 2026-12-01T03: no log was listed
        ! host b, 2026-12-01T06 to 2026-12-01T07: no log was listed

      """
    expect run_command("report {december}") == CommandResult { exit_code: 1, stdout }
  })
}

test "one host's outage doesn't excuse the other" {
  with_hosts(() => {
    editions = ten_minute_editions(["tides"])
    outages = [outage("b", "2026-12-01T23", "2026-12-01T23")]
    write_rules(SampleRules { editions, outages })
    store_hours(:a, "2026-12-01T00", "2026-12-01T22", [sent("2026-12-01T09", "p")])
    store_hours(:b, "2026-12-01T00", "2026-12-01T22", [])
    stdout = """
      2026-12-01  1 download  INCOMPLETE
        tides: 1
        ! host a, 2026-12-01T23: no log was listed

      """
    expect run_command("report {december}") == CommandResult { exit_code: 1, stdout }
  })
}

test "an outage of years excuses hours from earlier in the window" {
  with_hosts(() => {
    editions = ten_minute_editions(["tides"])
    outages = [outage("b", "2015-01-01T00", "2026-11-30T23")]
    write_rules(SampleRules { window_hours: 168, editions, outages })
    store_hours(:a, "2026-11-30T00", "2026-12-01T23", [sent("2026-11-30T12", "p")])
    store_hours(:b, "2026-12-01T00", "2026-12-01T23", [sent("2026-12-01T01", "pq")])
    expect run_command("report {december} --csv")
      == CommandResult { stdout: "date,episode,downloads,status\n2026-12-01,tides,1,complete\n" }
  })
}

// ## Episodes

// Host b has no logs from 22 on December 1 to 02 the next day, and two outages that overlap say so.
fn store_episodes_with_outage(other_outages: [SampleOutage] = []) {
  editions = ten_minute_editions(["tides", "reefs", "dunes"])
  releases = [
    release("tides", "Coast", "2026-12-01T10:00:00Z"),
    release("reefs", "Coast", "2026-12-02T00:00:00Z"),
    release("dunes", "Coast", "2026-12-02T12:00:00Z"),
  ]
  outages: List<SampleOutage> = [
    outage("b", "2026-12-02T00", "2026-12-02T02"),
    outage("b", "2026-12-01T22", "2026-12-02T00"),
  ]
  write_rules(SampleRules { editions, releases, outages: outages + other_outages })

  from_a = [
    sent("2026-12-01T10", "p"),
    sent("2026-12-01T23", "q"),
    sent("2026-12-02T01", "r", "reefs"),
  ]
  from_b = [sent("2026-12-02T03", "p"), sent("2026-12-02T13", "s", "dunes")]
  missing: [Text] = [
    "2026-12-01T22", "2026-12-01T23", "2026-12-02T00", "2026-12-02T01", "2026-12-02T02",
  ]
  store_hours(:a, "2026-12-01T00", "2026-12-02T23", from_a)
  store_hours(:b, "2026-12-01T00", "2026-12-02T23", from_b, missing)
}

test "an episode that lacks only the hours of outages is complete, and in its show's line" {
  with_hosts(() => {
    store_episodes_with_outage()
    stdout = """
      Coast  median 3, 2 listeners, from 1 of 1 episode
        tides  2026-12-01T10  3 downloads, 2 listeners

      """
    expect run_command("episodes {december} --days 1") == CommandResult { stdout }
  })
}

test "an outage doesn't move the store's newest hour, so an episode past that is still running" {
  with_hosts(() => {
    store_episodes_with_outage(
      HostName.all.map(host => outage(host.name, "2026-12-03T00", "2026-12-03T23"))
    )
    stdout = """
      Coast  median 1, 3 listeners, from 2 of 3 episodes
        tides  2026-12-01T10  3 downloads, 2 listeners
        reefs  2026-12-02T00  1 download, 1 listener
        dunes  2026-12-02T12  1 download, 1 listener  RUNNING

      """
    expect run_command("episodes {december} --to 2026-12-02 --days 1")
      == CommandResult { exit_code: 1, stdout }
  })
}

// ## Both commands

test "neither command excuses a log that was listed, but is unfetched or damaged" {
  with_hosts(() => {
    editions = ten_minute_editions(["tides"])
    releases = [release("tides", "Coast", "2026-12-01T00:00:00Z")]
    outages = [outage("b", "2026-12-01T03", "2026-12-01T03")]
    write_rules(SampleRules { editions, releases, outages })
    (hour, log) = sent("2026-12-01T05", "p")
    store_hours(:a, "2026-12-01T00", "2026-12-01T23", [(hour, log), sent("2026-12-01T09", "q")])
    write_file(stored_path("a", hour, log), sent(hour, "x").1)
    store_hours(:b, "2026-12-01T00", "2026-12-01T23", [])
    for of_day in [3, 4] { remove_file(stored_path("b", "2026-12-01T0{of_day}", "")) }

    damaged = "! host a, 2026-12-01T05: the local copy is damaged, so run sync --recheck"
    unfetched = "! host b, 2026-12-01T03 to 2026-12-01T04: the latest version hasn't been fetched"
    daily = "2026-12-01  1 download  INCOMPLETE\n  tides: 1\n  {damaged}\n  {unfetched}\n"
    expect run_command("report {december}") == CommandResult { exit_code: 1, stdout: daily }

    stdout = """
      Coast  no complete episode
        tides  2026-12-01T00  1 download, 1 listener  INCOMPLETE
          {damaged}
          {unfetched}

      """
    expect run_command("episodes {december} --days 1") == CommandResult { exit_code: 1, stdout }
  })
}

test "both commands refuse an outage that ends before it begins, or has dates for hours" {
  with_hosts(() => {
    bad = each(
      outage("b", "2026-12-02T02", "2026-12-01T22"),
      outage("b", "2026-12-01", "2026-12-02"),
    )
    store_episodes_with_outage([bad])
    ran = run_command("{each("episodes --days 1", "report")} {december}")
    expect ran.exit_code == 2 and ran.stdout == ""
    expect ran.stderr.contains("can't use the rules") and ran.stderr.contains("outages[2]")
  })
}
