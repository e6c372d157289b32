// What both counting commands make of lines that are junk, or that can't be read.
import server/scenarios { CommandResult, Peers, run_command }
import /src/fake_hosts { FakeHosts }
import /src/main { with_hosts }
import /src/sample_rules { SampleRules, release, ten_minute_editions }
import /src/samples { line }
import ./helpers {
  bees_at, december, publish_quiet_day, report_command, sent, store_hours, sync_and_report,
  with_no_offset, write_rules,
}

with scenarios
with Peers = FakeHosts.new()

// Stores all of December 1, with these lines in host a's log for 05:00.
fn store_release_day(lines: [Text]) {
  editions = ten_minute_editions(["tides"])
  releases = [release("tides", "Coast", "2026-12-01T00:00:00Z")]
  write_rules(SampleRules { editions, releases })
  store_hours(:a, "2026-12-01T00", "2026-12-01T23", [("2026-12-01T05", lines.join(""))])
  store_hours(:b, "2026-12-01T00", "2026-12-01T23", [])
}

// ## Junk

test "a day whose only junk couldn't have counted is complete, with no remark" {
  with_hosts(() => {
    good = bees_at("2027-02-01T05:10:00", "ann")
    lines: List<Text> = [
      good.replace(`"header_bytes":300`, `"header_bytes":null`),
      good.replace("206", "304").replace("360", "null"),
      `{"listener":null,"method":null,"path":null,"status":400}`,
      good.replace("206", "404").replace(`"offset":0`, `"offset":-1`),
      `{"method":"HEAD"}`,
      line("2026-11-20T00", "bo", "/bees.mp3", 0, 100, agent: "ExampleBot/2"),
    ]
    publish_quiet_day()
    Peers.publish("a", "2027-02-01T05", lines.join("\n"))
    expect sync_and_report() == CommandResult { stdout: "2027-02-01  1 download\n  bees: 1\n" }
  })
}

test "junk that might have counted marks its day, and each such line is counted" {
  with_hosts(() => {
    good = bees_at("2027-02-01T00:10:00", "ann")
    hour = "2027-02-01T00"
    lines: List<Text> = [
      good,
      good.replace(`"offset":0,`, ""),
      good.replace("206", "null"),
      good.replace("206", `"404"`),
      good.replace(`"GET"`, "null"),
      good.replace("360", "null"),
      "\{\"status\": 404\n",
      "[404]\n",
    ]
    store_hours(:a, hour, hour, [(hour, lines.join(""))])
    stdout = run_command(report_command).stdout
    expect stdout.starts_with("2027-02-01  1 download  INCOMPLETE")
    expect stdout.contains("T00: 7 lines can't be read, first line 2: a 206 response has no offset")
  })
}

test "a report counts the requests just inside a log's limits, and names the first just outside" {
  with_hosts(() => {
    times: [Str] = ["06:00:00", "05:59:59", "13:04:59", "13:05:00"]
    lines = times.map(time => bees_at("2027-02-01T{time}", time))
    hour = "2027-02-01T12"
    store_hours(:a, hour, hour, [(hour, lines.join(""))])
    stdout = run_command(report_command).stdout
    expect stdout.starts_with("2027-02-01  2 downloads")
    expect stdout.contains(
      "2 lines can't be read, first line 2: its time is too far from the log's hour"
    )
  })
}

// ## Tokens that aren't true text

// As `sent` for 05:00, with a token that's written just like this in the JSON.
fn sent_to(token: Str, start: Int = 1000, end: Int = 7000) -> Text {
  sent("2026-12-01T05", "@", "tides", start, end).1.replace("@", token)
}

test "tokens that differ in half of a surrogate pair don't pool their scraps" {
  with_hosts(() => {
    store_release_day([sent_to(`u\udce8`, end: 4000), sent_to(`u\udce9`, start: 4000)])
    stdout = """
      2026-12-01  0 downloads  INCOMPLETE
        ! host a, 2026-12-01T05: 2 lines can't be read, first line 1: its listener has half of a surrogate pair

      """
    expect run_command("report {december}") == CommandResult { exit_code: 1, stdout }
  })
}

test "a token with half of a surrogate pair is nobody's, and marks its episode" {
  with_hosts(() => {
    tokens: [Str] = ["p", `u\udce8`, `\ud83dx`, `\ude00\ud83d`]
    store_release_day(tokens.map(token => sent_to(token)))
    ran = run_command("episodes {december} --days 1 --csv")
    expect ran.stdout.ends_with("\nCoast,tides,2026-12-01T00,1,1,incomplete\n")
    expect ran.exit_code == 1 and ran.stderr.contains("3 lines")
  })
}

test "a whole pair or U+FFFD is good in a token, and a half is harmless elsewhere or if skipped" {
  with_hosts(() => {
    store_release_day([
      sent_to(`u\ud83d\ude00`, end: 4000),
      sent_to("u\u{1f600}", start: 4000),
      sent_to(`v\ufffd`).replace("Player", `Caf\udce9`),
      sent_to(`w\\udce8`),
      sent_to(`x\udce8`).replace("206", "404"),
      sent_to(`y\udce8`).replace("Player", "ExampleBot"),
      sent_to(`z\udce8`).replace("GET", "HEAD"),
    ])
    expect run_command("report {december}")
      == CommandResult { stdout: "2026-12-01  3 downloads\n  tides: 3\n" }
  })
}

// ## Remarks

test "requests that can't be attributed or read are remarked on" {
  with_hosts(() => {
    hour = "2027-02-01T01"
    log = line(hour, "-", "/bees.mp3", 0, 100)
      + line(hour, "ann", "/odd", 0, 100)
      + line(hour, "ann", "/new\u{1b}.mp3", 0, 100).repeat(2)
      + line("2027-02-01T02", "ann", "/bees.mp3", 0, 100)
    publish_quiet_day()
    Peers.publish("b", hour, log)
    stdout = """
      2027-02-01  0 downloads  INCOMPLETE
        ! host b, 2027-02-01T01: 1 line can't be read, first line 5: its time is too far from the log's hour
        ? 1 request with no listener token
        ? 3 requests for paths that aren't in the rules, most often /new\u{fffd}.mp3

      """
    expect sync_and_report() == CommandResult { exit_code: 1, stdout }
  })
}

test "a remark that three hours share gives all of their unreadable lines" {
  with_hosts(() => {
    store_release_day([])
    lines = List.filled_by(3, of_day => with_no_offset("2026-12-01T0{of_day}", "u"))
    store_hours(:a, "2026-12-01T00", "2026-12-01T23", lines)
    expect run_command("{each("report", "episodes --days 1")} {december}").stdout.ends_with(
      "! host a, 2026-12-01T00 to 2026-12-01T02: 3 lines can't be read, first line 1: a 206 response has no offset\n"
    )
  })
}

test "a run of unreadable logs that's cut by a day's or a period's end has each part's total" {
  with_hosts(() => {
    editions = ten_minute_editions(["tides", "dunes"])
    releases = [
      release("tides", "Coast", "2026-12-01T00:00:00Z"),
      release("dunes", "Coast", "2026-12-01T02:00:00Z"),
    ]
    write_rules(SampleRules { editions, releases })
    one_line: [Str] = ["2026-12-01T20", "2026-12-01T21"]
    two_lines: [Str] = [
      "2026-12-01T22", "2026-12-01T23", "2026-12-02T00", "2026-12-02T01", "2026-12-02T02",
    ]
    from_a =
      one_line.map(at => with_no_offset(at, "u")) + two_lines.map(at => with_no_offset(at, "uu"))
    store_hours(:a, "2026-12-01T00", "2026-12-02T23", from_a)
    store_hours(:b, "2026-12-01T00", "2026-12-02T23", [])

    lines = "lines can't be read, first line 1: a 206 response has no offset"
    daily = """
      2026-12-01  0 downloads  INCOMPLETE
        ! host a, 2026-12-01T20 to 2026-12-01T21: 2 {lines}
        ! host a, 2026-12-01T22 to 2026-12-01T23: 4 {lines}
      2026-12-02  0 downloads  INCOMPLETE
        ! host a, 2026-12-02T00 to 2026-12-02T02: 6 {lines}

      """
    expect run_command("report {december} --to 2026-12-02")
      == CommandResult { exit_code: 1, stdout: daily }

    stdout = """
      Coast  no complete episode
        tides  2026-12-01T00  0 downloads, 0 listeners  INCOMPLETE
          ! host a, 2026-12-01T20 to 2026-12-01T21: 2 {lines}
          ! host a, 2026-12-01T22 to 2026-12-01T23: 4 {lines}
        dunes  2026-12-01T02  0 downloads, 0 listeners  INCOMPLETE
          ! host a, 2026-12-01T20 to 2026-12-01T21: 2 {lines}
          ! host a, 2026-12-01T22 to 2026-12-02T01: 8 {lines}

      """
    expect run_command("episodes {december} --days 1") == CommandResult { exit_code: 1, stdout }
  })
}
