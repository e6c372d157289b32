// Both download hosts, for the tests that run the whole command.
import json
import server/scenarios { FakeResponse, PeerRequest, Peers }
import ./samples { checksum }

const page_size = 10

// The logs are keyed by host and hour.
pub shared type FakeHosts { logs: Map<(Text, Text), Text> = Map() }

pub fn FakeHosts.new() -> FakeHosts { FakeHosts {} }

pub fn FakeHosts.publish(edit self, host: Str, hour: Str, contents: Str) {
  @logs[(host, hour)] = contents
}

pub fn FakeHosts.expire_all(edit self) { @logs.clear() }

fn FakeHosts.page(self, host: Str, after: Str) -> Text {
  var entries = List<Text>()
  for (owner, hour), contents in @logs {
    if owner == host and hour > after {
      entries.push(json.object().put("hour", hour).put("sha256", checksum(contents)).finish())
    }
  }

  entries.sort()
  json.object()
    .raw_list("logs", entries.first_items(page_size))
    .put("more", entries.size > page_size)
    .finish()
}

pub FakeHosts is Peers {
  fn respond(edit self, request: PeerRequest) -> FakeResponse {
    // Each host is sent its own token, and never the other's.
    expect request.header("authorization") == "Bearer token-{request.peer}"

    match request.route {
      ["GET", "logs.json"] => {
        FakeResponse { body: @page(request.peer, request.query.get("after") else "") }
      }
      ["GET", "logs", name]
          if @logs.get((request.peer, name.trim_suffix(".jsonl"))) is some(body) => {
        FakeResponse { body }
      }
      else => FakeResponse { status: 404 }
    }
  }
}
