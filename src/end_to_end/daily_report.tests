// What the report command prints.
import server/scenarios { CommandResult, Peers, run_command }
import /src/fake_hosts { FakeHosts }
import /src/main { with_hosts }
import /src/sample_rules { SampleRules }
import /src/samples { line }
import ./helpers {
  bees_at, publish_bees, publish_quiet_day, report_command, store_hours, sync_and_report,
  sync_command, write_rules,
}

with scenarios
with Peers = FakeHosts.new()

test "a day is incomplete until its late logs arrive, and stays complete when they expire" {
  with_hosts(() => {
    publish_bees("a", "2027-02-01T01", "ann", 0, 40)
    early = """
      2027-02-01  0 downloads  INCOMPLETE
        ! host a, 2027-02-01T00: no log was listed
        ! host a, 2027-02-01T02 to 2027-02-01T23: no log was listed
        ! host b, 2027-02-01T00 to 2027-02-01T23: no log was listed

      """
    expect sync_and_report() == CommandResult { exit_code: 1, stdout: early }

    publish_quiet_day()
    publish_bees("a", "2027-02-01T01", "ann", 0, 40)
    publish_bees("b", "2027-02-01T07", "ann", 30, 60)
    complete = CommandResult { stdout: "2027-02-01  1 download\n  bees: 1\n" }
    expect sync_and_report() == complete

    Peers.expire_all()
    expect sync_and_report() == complete
  })
}

test "the CSV has every episode on every day, with the day's status" {
  with_hosts(() => {
    publish_quiet_day()
    publish_bees("a", "2027-02-01T01", "ann", 0, 100)
    expect run_command(sync_command).exit_code == 0
    stdout = """
      date,episode,downloads,status
      2027-02-01,bees,1,complete
      2027-02-01,tides,0,complete
      2027-02-02,bees,0,incomplete
      2027-02-02,tides,0,incomplete

      """
    stderr = """
      2027-02-02 ! host a, 2027-02-02T00 to 2027-02-02T23: no log was listed
      2027-02-02 ! host b, 2027-02-02T00 to 2027-02-02T23: no log was listed

      """
    expect run_command("{report_command} --to 2027-02-02 --csv")
      == CommandResult { exit_code: 1, stdout, stderr }
  })
}

// ## A request belongs to its log's hour

test "a transfer that's filed after midnight counts on its log's day, which is complete" {
  with_hosts(() => {
    publish_quiet_day()
    late = line("2027-01-31T23", "ann", "/bees.mp3", 0, 100).replace(":30:00Z", ":59:58Z")
    Peers.publish("a", "2027-02-01T00", late)
    expect sync_and_report() == CommandResult { stdout: "2027-02-01  1 download\n  bees: 1\n" }
  })
}

test "a request that's filed before its own midnight counts, and is remarked on, on its log's day" {
  with_hosts(() => {
    lines = [bees_at("2027-02-02T00:00:01", "ann"), bees_at("2027-02-02T00:00:02", "-")]
    hour = "2027-02-01T23"
    store_hours(:b, hour, hour, [(hour, lines.join(""))])
    stdout = """
      2027-02-01  1 download  INCOMPLETE
        bees: 1
        ! host a, 2027-02-01T00 to 2027-02-01T23: no log was listed
        ! host b, 2027-02-01T00 to 2027-02-01T22: no log was listed
        ? 1 request with no listener token
      2027-02-02  0 downloads  INCOMPLETE
        ! host a, 2027-02-02T00 to 2027-02-02T23: no log was listed
        ! host b, 2027-02-02T00 to 2027-02-02T23: no log was listed

      """
    expect run_command("{report_command} --to 2027-02-02") == CommandResult { exit_code: 1, stdout }
  })
}

test "a request is in the window of its log's hour" {
  with_hosts(() => {
    write_rules(SampleRules { window_hours: 1 })
    hour = "2027-02-01T06"
    from_a = [bees_at("2027-02-01T05:59:50", "ann", 0, 30), bees_at("2027-02-01T05:30:00", "bo")]
    store_hours(:a, hour, hour, [(hour, from_a.join(""))])
    from_b = [
      bees_at("2027-02-01T06:10:00", "ann", 30, 60),
      bees_at("2027-02-01T06:30:00", "bo"),
      bees_at("2027-02-01T07:00:00", "cy"),
    ]
    store_hours(:b, hour, hour, [(hour, from_b.join(""))])
    stdout = run_command(report_command).stdout
    expect stdout.starts_with("2027-02-01  3 downloads") and not stdout.contains("can't be read")
  })
}
