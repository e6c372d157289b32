// What becomes of a log when its host lists another version.
import server/scenarios {
  Behavior, CommandResult, Peers, read_file, run_command, set_peer_behavior, write_file,
}
import /src/archives { HostName }
import /src/fake_hosts { FakeHosts }
import /src/main { with_hosts }
import /src/samples { checksum, line }
import ./helpers {
  bees_at, publish_bees, publish_quiet_day, report_command, stored_path, sync_and_report,
  sync_command, sync_four_downloads,
}

with scenarios
with Peers = FakeHosts.new()

test "a replaced log takes back its scraps, and an empty one takes back everything" {
  with_hosts(() => {
    publish_quiet_day()
    publish_bees("a", "2027-02-01T01", "ann", 0, 40)
    publish_bees("b", "2027-02-01T07", "ann", 40, 80)
    expect sync_and_report().stdout.starts_with("2027-02-01  1 download\n")

    Peers.publish("b", "2027-02-01T07", each("", line("2027-02-01T07", "ann", "/bees.mp3", 90, 99)))
    expect sync_and_report() == CommandResult { stdout: "2027-02-01  0 downloads\n" }
  })
}

test "a replaced log stops counting even if its replacement can't be fetched" {
  with_hosts(() => {
    publish_quiet_day()
    publish_bees("a", "2027-02-01T01", "ann", 0, 100)
    expect sync_and_report().stdout.starts_with("2027-02-01  1 download\n")

    publish_bees("a", "2027-02-01T01", "bo", 0, 100)
    set_peer_behavior("a", Behavior { path: "/logs/", response: :status(503) })
    expect run_command(sync_command).exit_code == 1
    stdout = """
      2027-02-01  0 downloads  INCOMPLETE
        ! host a, 2027-02-01T01: the latest version hasn't been fetched

      """
    expect run_command(report_command) == CommandResult { exit_code: 1, stdout }
  })
}

test "a log that's replaced and then put back counts again" {
  with_hosts(() => {
    publish_quiet_day()
    for end in [100, 59, 100] {
      publish_bees("a", "2027-02-01T01", "ann", 0, end)
      expect sync_and_report().stdout.contains("bees: 1") == (end == 100)
    }
  })
}

test "a log that another account's empty one replaces is named and kept, and can be put back" {
  with_hosts(() => {
    hour = "2027-02-01T05"
    good = sync_four_downloads()
    Peers.publish("a", hour, "")
    mistaken = run_command(sync_command)
    expect read_file(stored_path("a", hour, good)) == good
    expect mistaken == CommandResult {
      stdout: "host a: 1 fetched, 23 unchanged\nhost b: 0 fetched, 24 unchanged\n",
      stderr: "podcount: host a: replacing {hour}, whose checksum was {checksum(good)}\n",
    }

    Peers.expire_all()
    expect sync_and_report() == CommandResult { stdout: "2027-02-01  1 download\n  bees: 1\n" }

    // These are the steps that README.md gives.
    index = read_file("store/a/index.json") else panic("a sync saves the index")
    entry = "\"{hour}\":\""
    write_file("store/a/index.json", index.replace(entry + checksum(""), entry + checksum(good)))
    restored = CommandResult { stdout: "2027-02-01  4 downloads\n  bees: 4\n" }
    expect run_command(report_command) == restored
    expect sync_and_report() == restored
  })
}

type Downloads = Int where 0 <= it <= 2

// A sync in which a host lists just one log, and has expired any other.
data Listing { host: HostName, is_later: Bool, downloads: Downloads, is_served: Bool }
type Listings = List<Listing> where it.size <= 8

test "whatever is listed, each replacement is named, no log is lost and no replaced one counts" (
  listings: Listings,
) {
  with_hosts(() => {
    var current = Map<(HostName, Text), Text>(), fetched = Map<Text, Text>()
    for listing in listings {
      host = listing.host
      hour = if listing.is_later { "2027-02-01T06" } else { "2027-02-01T05" }
      log = List
        .filled_by(listing.downloads, n => bees_at("{hour}:00:00", "{host} {hour} {n}"))
        .join("")
      Peers.expire_all()
      Peers.publish(host.name, hour, log)
      downloads = Behavior {
        path: "/logs/",
        response: if listing.is_served { :ok } else { :status(403) },
      }

      set_peer_behavior(host.name, downloads)

      told =
        run_command(sync_command).stderr.lines().filter(text => text.contains("replacing")).join("")
      if current.get((host, hour)) is some(earlier) and earlier != log {
        expect told
          == "podcount: host {host}: replacing {hour}, whose checksum was {checksum(earlier)}"
      } else {
        expect told == ""
      }

      current[(host, hour)] = log
      if listing.is_served { fetched[stored_path(host.name, hour, log)] = log }
      for file, contents in fetched { expect read_file(file) == contents }

      counting = current.filter_map(
        (key, text) => fetched.get(stored_path(key.0.name, key.1, text))?.count("\n")
      )
      expect run_command(report_command).stdout.starts_with("2027-02-01  {counting.sum()} download")
    }
  })
}

test "whatever cuts a sync short, it has named any log that it replaced, and kept it" {
  with_hosts(() => {
    Peers.publish("a", "2027-02-01T10", "old")
    expect run_command(sync_command).exit_code == 0
    index = read_file("store/a/index.json")
    Peers.publish("a", "2027-02-01T10", "new")
    ran = simulate(() => run_command(sync_command))
    if read_file("store/a/index.json") != index { expect ran.stderr.contains(checksum("old")) }
    expect read_file(stored_path("a", "2027-02-01T10", "old")) == "old"
  })
}
