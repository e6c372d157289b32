// Inputs that the tests of several modules share.
import codec
import json
import sha256
import ./episodes { Episode, Status }
import ./hours { Hour }
import ./periods { Figures }
import ./rules { Release }

pub fn hour(text: Str) -> Hour { Hour.read(text) else panic("the test names an hour") }

pub fn checksum(text: Str) -> Text { codec.hex(sha256.sha256(text)) }

// A log's line for a response that delivered the bytes from `start` up to `end`.
pub fn line(
  at: Str,
  listener: Str,
  path: Str,
  start: Int,
  end: Int,
  agent: Str = "Player",
) -> Text {
  request = json.object()
    .put("time", "{at}:30:00Z")
    .put("listener", listener)
    .put("agent", agent)
    .put("method", "GET")
    .put("path", path)
    .put("status", 206)
    .put("offset", start)
    .put("bytes", end - start + 300)
    .put("header_bytes", 300)
    .finish()
  "{request}\n"
}

pub fn episode(
  show: Str,
  name: Str,
  downloads: Int = 0,
  listeners: [Text] = [],
  status: Status = :complete,
) -> Episode {
  Episode {
    release: Release { episode: name, show, hour: hour("2027-02-01T10") },
    figures: Figures { downloads, listeners: Set.of(listeners) },
    gaps: [],
    status,
  }
}
