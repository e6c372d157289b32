// What the episodes command prints.
import server/scenarios { CommandResult, Peers, run_command }
import /src/fake_hosts { FakeHosts }
import /src/main { with_hosts }
import /src/sample_rules { SampleRules, release, ten_minute_editions }
import /src/samples { line }
import ./helpers {
  bees_at, december, episodes_command, publish_bees, publish_quiet_day, sent, store_hours,
  stored_files, sync_command, with_no_offset, write_rules,
}

with scenarios
with Peers = FakeHosts.new()

test "episodes counts what a sync fetched, and calls nobody and saves nothing" {
  with_hosts(() => {
    write_rules(SampleRules { releases: [release("bees", "Field", "2027-02-01T00:00:00Z")] })
    publish_quiet_day()
    publish_bees("a", "2027-02-01T01", "ann", 0, 100)
    expect run_command(sync_command).exit_code == 0
    had = (Peers.requests_so_far(), stored_files())
    stdout = """
      Field  median 1, 1 listener, from 1 of 1 episode
        bees  2027-02-01T00  1 download, 1 listener

      """
    expect run_command("{episodes_command} --days 1") == CommandResult { stdout }
    expect (Peers.requests_so_far(), stored_files()) == had
  })
}

test "covering no episode is a success" {
  with_hosts(() => {
    hour = "2027-02-01T05"
    store_hours(:a, hour, hour, [(hour, bees_at("2027-02-01T05:00:00", "ann"))])
    expect run_command(episodes_command) == CommandResult {}
    expect run_command("{episodes_command} --csv")
      == CommandResult { stdout: "show,episode,released,downloads,listeners,status\n" }
  })
}

test "a period begins in the hour of release, has 30 days by default, and changes no report" {
  with_hosts(() => {
    editions = ten_minute_editions(["tides", "tides-low"])
    releases = [release("tides", "Coast", "2026-12-01T05:30:00-05:00")]
    write_rules(SampleRules { robots: ["bot"], editions, releases })
    store_hours(:a, "2026-12-01T00", "2026-12-02T23", [
      sent("2026-12-01T09", "p"),
      sent("2026-12-01T09", "q", end: 4000),
      sent("2026-12-01T11", "p", "tides-low"),
      sent("2026-12-01T12", "r"),
      ("2026-12-01T12", line("2026-12-01T12", "t", "/tides.mp3", 1000, 7000, agent: "Robot")),
      sent("2026-12-02T09", "s", end: 6999),
      sent("2026-12-02T10", "s", start: 6999),
    ])
    store_hours(:b, "2026-12-01T00", "2026-12-02T23", [
      sent("2026-12-01T10", "q", start: 4000),
      sent("2026-12-01T13", "r"),
      sent("2026-12-02T09", "r", "tides-low"),
    ])

    one_day = """
      Coast  median 3, 2 listeners, from 1 of 1 episode
        tides  2026-12-01T10  3 downloads, 2 listeners

      """
    expect run_command("episodes {december} --days 1") == CommandResult { stdout: one_day }

    so_far = """
      Coast  no complete episode
        tides  2026-12-01T10  4 downloads, 3 listeners  RUNNING

      """
    expect run_command("episodes {december}") == CommandResult { exit_code: 1, stdout: so_far }

    daily = "2026-12-01  3 downloads\n  tides: 3\n2026-12-02  2 downloads\n  tides: 2\n"
    expect run_command("report {december} --to 2026-12-02") == CommandResult { stdout: daily }

    store_hours(:b, "2026-12-31T23", "2026-12-31T23", [])
    expect run_command("episodes {december}").stdout
      .ends_with("! host b, 2026-12-01T00 to 2026-12-31T09: no log was listed\n")
  })
}

test "each show lists its covered episodes, and its line uses the complete ones" {
  with_hosts(() => {
    editions = ten_minute_editions([
      "tides", "reefs", "gulls", "crabs", "kelp", "dunes", "maps", "old", "trailer",
    ])
    releases = [
      release("dunes", "Coast", "2026-12-04T02:00:00Z"),
      release("tides", "Coast", "2026-12-01T00:00:00Z"),
      release("reefs", "Coast", "2026-12-01T12:00:00Z"),
      release("gulls", "Coast", "2026-12-01T12:59:59Z"),
      release("crabs", "Coast", "2026-12-01T23:00:00Z"),
      release("kelp", "Coast", "2026-12-02T12:00:00Z"),
      release("maps", "Attic", "2026-12-03T06:00:00Z"),
      release("old", "Barn", "2026-12-01T00:30:00+01:00"),
    ]
    write_rules(SampleRules { editions, releases })
    store_hours(:a, "2026-12-01T00", "2026-12-04T05", [
      sent("2026-12-01T03", "pr"),
      sent("2026-12-01T03", "m", "old"),
      sent("2026-12-01T03", "n", "trailer"),
      sent("2026-12-01T03", "n", "unknown"),
      sent("2026-12-02T11", "pt", "reefs"),
      sent("2026-12-02T13", "uwy", "kelp"),
      sent("2026-12-02T22", "p", "crabs"),
      sent("2026-12-04T05", "y", "dunes"),
      sent("2026-12-04T05", "p", "maps"),
    ])
    from_b = [
      sent("2026-12-01T03", "qs"),
      sent("2026-12-02T11", "q", "reefs"),
      sent("2026-12-02T13", "vx", "kelp"),
      sent("2026-12-04T05", "z", "dunes"),
    ]
    missing: [Text] = ["2026-12-02T23", "2026-12-03T00"]
    store_hours(:b, "2026-12-01T00", "2026-12-04T05", from_b, missing)

    command = "episodes {december} --to 2026-12-04 --days 1"
    text = """
      Attic  no complete episode
        maps  2026-12-03T06  1 download, 1 listener  INCOMPLETE
          ! host b, 2026-12-03T00: no log was listed
      Coast  median 1, 5 listeners, from 4 of 6 episodes
        tides  2026-12-01T00  4 downloads, 4 listeners
        gulls  2026-12-01T12  0 downloads, 0 listeners
        reefs  2026-12-01T12  3 downloads, 3 listeners
        crabs  2026-12-01T23  1 download, 1 listener
        kelp  2026-12-02T12  5 downloads, 5 listeners  INCOMPLETE
          ! host b, 2026-12-02T23 to 2026-12-03T00: no log was listed
        dunes  2026-12-04T02  2 downloads, 2 listeners  RUNNING

      """
    expect run_command(command) == CommandResult { exit_code: 1, stdout: text }

    stdout = """
      show,episode,released,downloads,listeners,status
      Attic,maps,2026-12-03T06,1,1,incomplete
      Coast,tides,2026-12-01T00,4,4,complete
      Coast,gulls,2026-12-01T12,0,0,complete
      Coast,reefs,2026-12-01T12,3,3,complete
      Coast,crabs,2026-12-01T23,1,1,complete
      Coast,kelp,2026-12-02T12,5,5,incomplete
      Coast,dunes,2026-12-04T02,2,2,running

      """
    stderr = """
      maps ! host b, 2026-12-03T00: no log was listed
      kelp ! host b, 2026-12-02T23 to 2026-12-03T00: no log was listed

      """
    expect run_command("{command} --csv") == CommandResult { exit_code: 1, stdout, stderr }
  })
}

test "an episode's hours run from the start of its week's window to the end of its period" {
  with_hosts(() => {
    editions = ten_minute_editions(["tides"])
    releases = [release("tides", "Coast", "2026-12-01T00:00:00Z")]
    write_rules(SampleRules { window_hours: 168, editions, releases })
    from_a = [
      sent("2026-11-30T20", "p", end: 4000),
      sent("2026-11-30T20", "r"),
      sent("2026-12-01T01", "q"),
      sent("2026-12-02T01", "qr"),
    ]
    store_hours(:a, "2026-11-30T00", "2026-12-03T00", from_a, missing: ["2026-11-30T02"])
    from_b = [
      sent("2026-12-02T23", "p", start: 4000),
      with_no_offset("2026-12-02T23", "s"),
      with_no_offset("2026-12-03T00", "s"),
    ]
    store_hours(:b, "2026-11-30T00", "2026-12-03T00", from_b)

    stdout = """
      Coast  no complete episode
        tides  2026-12-01T00  2 downloads, 2 listeners  INCOMPLETE
          ! host a, 2026-11-30T02: no log was listed
          ! host b, 2026-12-02T23: 1 line can't be read, first line 2: a 206 response has no offset

      """
    expect run_command("episodes {december} --days 2") == CommandResult { exit_code: 1, stdout }
  })
}

test "an episode is incomplete, and not just running, if one host is behind the other" {
  with_hosts(() => {
    editions = ten_minute_editions(["tides"])
    releases = [release("tides", "Coast", "2026-12-01T01:00:00Z")]
    write_rules(SampleRules { editions, releases })
    store_hours(:a, "2026-12-01T00", "2026-12-01T03", [sent("2026-12-01T03", "p")])
    store_hours(:b, "2026-12-01T00", "2026-12-01T01", [])
    stdout = """
      Coast  no complete episode
        tides  2026-12-01T01  1 download, 1 listener  INCOMPLETE
          ! host b, 2026-12-01T02 to 2026-12-01T03: no log was listed

      """
    expect run_command("episodes {december} --days 7") == CommandResult { exit_code: 1, stdout }
  })
}
