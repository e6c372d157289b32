// Both download hosts, for the tests that run the whole command.
import json
import net
import streams
import tasks
import server/scenarios { FakeResponse, PeerRequest, Peers }
import ./samples { checksum }

const page_size = 10

// The logs are keyed by host and hour.
pub shared type FakeHosts {
  logs: Map<(Text, Text), Text> = Map(),
  troubles: Map<Text, Trouble> = Map(),  // by hour
  tokenless: Set<Text> = Set(),
  request_count: Int = 0,
}

// What goes wrong with an hour's log, or with the page that follows that hour.
pub type Trouble =
  | stalls
  | is_refused
  | fails_once(status: Int)
  | is_unlisted
  | is_gone
  | ends_listing

pub fn FakeHosts.new() -> FakeHosts { FakeHosts {} }

pub fn FakeHosts.publish(edit self, host: Str, hour: Str, contents: Str) {
  @logs[(host, hour)] = contents
}

pub fn FakeHosts.expire_all(edit self) { @logs.clear() }

pub fn FakeHosts.set_trouble(edit self, hour: Str, trouble: Trouble) { @troubles[hour] = trouble }

pub fn FakeHosts.need_no_token(edit self, host: Str) { @tokenless.add(host) }

pub fn FakeHosts.requests_so_far(self) -> Int { @request_count }

fn FakeHosts.download(edit self, host: Str, hour: Str) -> FakeResponse {
  body = @logs.get((host, hour)) else return FakeResponse { status: 404 }
  match @troubles.get(hour) {
    some(:stalls) => FakeResponse { body, delay_ms: 3_600_000 }
    some(:is_refused) => FakeResponse { status: 403 }
    some(:fails_once(status)) => {
      _ = @troubles.swap_remove(hour)
      FakeResponse { status }
    }
    some(:is_gone) => FakeResponse { status: 404 }
    some(:is_unlisted | :ends_listing) | none => FakeResponse { body }
  }
}

fn FakeHosts.page(self, host: Str, after: Str) -> Text {
  var entries = List<Text>()
  for (owner, hour), contents in @logs {
    if owner == host and hour > after and @troubles.get(hour) is not some(:is_unlisted | :is_gone) {
      entries.push(json.object().put("hour", hour).put("sha256", checksum(contents)).finish())
    }
  }

  entries.sort()
  json.object()
    .raw_list("logs", entries.first_items(page_size))
    .put("more", entries.size > page_size)
    .finish()
}

pub FakeHosts is Peers {
  fn respond(edit self, request: PeerRequest) -> FakeResponse {
    // Each host is sent its own token, and never the other's.
    token: Text? = if @tokenless.has(request.peer) { none } else { "Bearer token-{request.peer}" }
    expect request.header("authorization") == token

    @request_count += 1
    after = request.query.get("after") else ""
    match request.route {
      ["GET", "logs.json"] if @troubles.get(after) == :ends_listing => FakeResponse { status: 500 }
      ["GET", "logs.json"] => FakeResponse { body: @page(request.peer, after) }
      ["GET", "logs", name] => @download(request.peer, name.trim_suffix(".jsonl"))
      else => FakeResponse { status: 404 }
    }
  }
}

pub const trickling_url = "http://127.0.0.1:9000"

// A host that lists one log, and sends a byte of it every two seconds for an hour. A peer can't,
// since it sends a body in just a few pieces.
pub fn serve_trickle() {
  listener = net.listen("127.0.0.1", 9000) catch _ { panic("the port is free") }
  tasks.workers(() => listener.next_client(), client => trickle(client) catch _ {})
}

fn trickle(client: net.Conn) {
  log = "x".repeat(1800)
  var request = streams.LineReader.new(1000)
  while client.next_line(edit request) {
    if request.line().starts_with("GET /logs.json") {
      page = `{"logs":[{"hour":"2027-02-01T10","sha256":"` + checksum(log) + `"}]}`
      client.add("HTTP/1.1 200 OK\r\ncontent-length: {page.size}\r\n\r\n{page}")
    } else if request.line().starts_with("GET ") {
      client.add("HTTP/1.1 200 OK\r\ncontent-length: {log.size}\r\n\r\n")
      for byte in log.bytes {
        if tasks.sleep(2s) is not :woke { return }
        client.add([byte])
      }
    }
  }
}
