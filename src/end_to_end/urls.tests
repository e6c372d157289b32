// Which URLs sync accepts for the two hosts.
import tasks
import server/scenarios {
  CommandResult, Peers, peer_address, read_file, run_command, set_peer, write_file,
}
import /src/archives { HostName }
import /src/fake_hosts { FakeHosts }
import /src/main { with_hosts }
import /src/samples { checksum }
import ./helpers {
  publish_a_few, publish_bees, store_hours, stored_files, stored_path, sync_and_report,
  sync_command, sync_four_downloads,
}

with scenarios
with Peers = FakeHosts.new()

// Syncs with these fakes as hosts a and b.
fn sync_from(a: Str, b: Str, options: Str = "") -> CommandResult {
  urls = "HOST_A_URL={peer_address(a)} HOST_B_URL={peer_address(b)}"
  run_command("{urls} HOST_A_TOKEN=token-{a} HOST_B_TOKEN=token-{b} {sync_command} {options}")
}

// ## Telling the two hosts apart

test "sync needs two different hosts" {
  with_hosts(() => {
    name = each("HOST_A_URL", "HOST_B_URL")
    unset = run_command("{name}= {sync_command}")
    expect unset.exit_code == 2 and unset.stderr.contains("{name} isn't set")
    same = run_command("HOST_B_URL={peer_address("a")}{each("", "/")} {sync_command}")
    expect same.exit_code == 2 and same.stderr.contains("are the same")
  })
}

test "one host isn't taken for two when its name is in capitals" {
  with_hosts(() => {
    ran = run_command("HOST_A_URL=https://a.example HOST_B_URL=https://A.example {sync_command}")
    expect ran.exit_code == 2 and ran.stderr.contains("are the same")
  })
}

test "two URLs are refused exactly when they differ only in spelling" {
  // Each row spells one URL.
  spellings: List<List<Text>> = [
    ["https://a.example", "https://a.example:443/", "http://a.example", "http://a.example:80?"],
    ["https://a.example/x", "https://A.Example./x/", "https://a.example//%78//"],
    ["https://a.example/x?k=1", "https://a.example/x/?k=%31"],
    ["https://a.example/x?k=2"],
    ["https://a.example/x?k=caf%E8", "https://a.example/x?k=caf%e8"],
    ["https://a.example/x?k=caf%E9"],
    ["https://a.example/X"],
    ["https://a.example:8443/x"],
    ["https://b.example/x"],
  ]
  with_hosts(() => {
    a = each(0..spellings.size)
    for b in 0..spellings.size {
      for a_url in spellings[a] {
        for b_url in spellings[b] {
          ran = run_command("HOST_A_URL='{a_url}' HOST_B_URL='{b_url}' {sync_command}")
          expect ran.stderr.contains("are the same") == (a == b)
        }
      }
    }
  })
}

// ## Remembering a URL

test "a sync with the URLs swapped doesn't destroy a log that has expired" {
  with_hosts(() => {
    _ = sync_four_downloads()
    Peers.expire_all()
    publish_bees("b", "2027-02-01T05", "di", 0, 100)
    swapped = sync_from("b", "a")
    expect sync_and_report() == CommandResult { stdout: "2027-02-01  4 downloads\n  bees: 4\n" }
    expect swapped.exit_code == 2
  })
}

test "a refusal names each variable that's wrong, and --moved" {
  with_hosts(() => {
    expect run_command(sync_command).exit_code == 0
    changed = "podcount: HOST_B_URL has changed, so if that host has moved, run sync --moved b\n"
    expect sync_from("a", "c", each("", "--moved a"))
      == CommandResult { exit_code: 2, stderr: changed }

    swapped = """
      podcount: HOST_A_URL is host b's URL, which --moved can't accept
      podcount: HOST_B_URL is host a's URL, which --moved can't accept

      """
    expect sync_from("b", "a", each("", "--moved a --moved b"))
      == CommandResult { exit_code: 2, stderr: swapped }
    expect run_command("{sync_command} --moved c").exit_code == 2
  })
}

test "a URL may be spelled another way, and its key is never printed or stored" {
  with_hosts(() => {
    Peers.publish("a", "2027-02-01T10", "log")
    Peers.publish("a", "2027-02-01T11", "log")
    Peers.set_trouble("2027-02-01T11", :is_refused)
    for (ending, exit_code) in [("?key=sesame", 1), ("//?key=%73esame", 1), ("?key=sesame2", 2)] {
      ran = run_command("HOST_A_URL='{peer_address("a")}{ending}' {sync_command}")
      expect ran.exit_code == exit_code and not (ran.stdout + ran.stderr).contains("esame")
    }

    expect stored_files().all((name, contents) => not concat([name, contents]).contains("esame"))
  })
}

test "a URL has changed if its query differs only in a byte that isn't UTF-8" {
  with_hosts(() => {
    account = "HOST_A_URL={peer_address("a")}/?account="
    Peers.publish("a", "2027-02-01T05", "log")
    expect run_command("{account}caf%E8 {sync_command}").exit_code == 0

    Peers.publish("a", "2027-02-01T05", "")
    had = (Peers.requests_so_far(), stored_files())
    expect run_command("{account}{each("caf%E9", "caf%EF%BF%BD")} {sync_command}").exit_code == 2
    expect (Peers.requests_so_far(), stored_files()) == had
    expect run_command("{account}caf%e8 {sync_command}").exit_code == 0
  })
}

test "a store from before URLs were remembered takes them from its next sync" {
  with_hosts(() => {
    hour = "2027-02-01T10"
    store_hours(:a, hour, hour, [(hour, "log")])
    expect sync_from("c", "b", "--recheck").stdout.starts_with("host a: 0 fetched, 1 unchanged")
    expect run_command(sync_command).exit_code == 2
  })
}

test "a URL is still remembered when its host's index is damaged" {
  with_hosts(() => {
    expect run_command(sync_command).exit_code == 0
    write_file("store/a/index.json", "[")
    expect sync_from("c", "b").exit_code == 2
  })
}

test "a remembered URL that's damaged stops its host's sync, and the other's only if it moves" {
  with_hosts(() => {
    expect run_command(sync_command).exit_code == 0
    [a_log, _, b_log, _] = publish_a_few() else panic("there are four logs")
    write_file("store/a/address.txt", "")
    ran = run_command(sync_command)
    expect ran.exit_code == 3 and ran.stderr.contains("a/address.txt is damaged")
    expect read_file(a_log) is none and read_file(b_log) == "log"

    files = stored_files()
    expect sync_from("c", "a", "--moved a --moved b").exit_code == 3
    expect stored_files() == files
  })
}

test "of two first syncs at once with the URLs either way round, just one is accepted" {
  with_hosts(() => {
    pairs = [("a", "b"), ("b", "a")]
    runs = simulate(only: [], () => tasks.map(pairs, ((a, b)) => sync_from(a, b)))
    expect runs.map(ran => ran.exit_code).sorted() == [0, 2]
  })
}

// ## Moving a host

test "a host that has moved keeps its stored logs" {
  with_hosts(() => {
    for hour in 10..12 { Peers.publish("a", "2027-02-01T{hour}", "log") }
    expect run_command(sync_command).exit_code == 0
    for hour in 11..13 { Peers.publish("c", "2027-02-01T{hour}", "log") }
    expect sync_from("c", "b", "--moved a").stdout.starts_with("host a: 1 fetched, 1 unchanged")
    expect sync_from("c", "b", "--recheck").stdout.starts_with("host a: 0 fetched, 3 unchanged")
    expect run_command(sync_command).exit_code == 2
  })
}

test "whatever fails in a move, the old URL isn't accepted once the new one has changed the logs" {
  with_hosts(() => {
    Peers.publish("a", "2027-02-01T10", "old")
    Peers.publish("c", "2027-02-01T10", "new")
    _ = peer_address("c")
    expect run_command(sync_command).exit_code == 0
    index = read_file("store/a/index.json")
    _ = simulate(() => sync_from("c", "b", "--moved a"))
    if read_file("store/a/index.json") != index { expect run_command(sync_command).exit_code == 2 }

    expect sync_from("c", "b", "--moved a").exit_code == 0
    expect read_file(stored_path("a", "2027-02-01T10", "new")) == "new"
  })
}

type Site = north | south | east
data Attempt { a: Site, b: Site, moved_a: Bool, moved_b: Bool, down: Site? }
type Attempts = List<Attempt> where it.size <= 6

fn Attempt.site_of(self, host: HostName) -> Site {
  if host is :a { @a } else { @b }
}

fn Attempt.moves(self, host: HostName) -> Bool {
  if host is :a { @moved_a } else { @moved_b }
}

fn Attempt.run(self) -> CommandResult {
  for site in Site.all {
    set_peer(site.name, if @down == site { :down } else { :ok }, optional: true)
  }

  moved = HostName.all.filter(host => @moves(host)).map(host => "--moved {host}")
  sync_from(@a.name, @b.name, moved.join(" "))
}

test "whatever URLs are given, a host's logs come only from its first, or from where it moved" (
  attempts: Attempts,
) {
  with_hosts(() => {
    hour = "2027-02-01T05"
    for site in Site.all {
      _ = peer_address(site.name)
      Peers.publish(site.name, hour, site.name)
    }

    var homes = Map<HostName, Site>(), fetched = Set<Text>()
    for attempt in attempts {
      is_refused = attempt.a == attempt.b or any host in HostName.all, owner, home in homes {
        if owner == host {
          attempt.site_of(host) != home and not attempt.moves(host)
        } else {
          attempt.site_of(host) == home
        }
      }

      (files, requests) = (stored_files(), Peers.requests_so_far())
      ran = attempt.run()
      if is_refused {
        expect ran.exit_code == 2 and stored_files() == files
        expect Peers.requests_so_far() == requests
        continue
      }

      listed = HostName.all.filter(host => attempt.down != attempt.site_of(host))
      expect ran.exit_code == if listed.size == 2 { 0 } else { 1 }
      for host in listed { homes[host] = attempt.site_of(host) }
      for host, home in homes {
        fetched.add(stored_path(host.name, hour, home.name))
        expect read_file("store/{host}/index.json")?.contains(checksum(home.name)) == true
      }

      expect Set.of(stored_files().keys().filter(file => file.ends_with(".jsonl"))) == fetched
    }
  })
}
