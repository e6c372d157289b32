// Inputs that the tests of several modules share.
import codec
import json
import sha256
import ./episodes { Episode, Status }
import ./hours { Hour }
import ./periods { Figures }
import ./rules { Release, Rules }

// Each edition has 100 bytes of audio, of which 60 are needed. The first has 10 bytes of headers,
// and 50 of artwork in its middle.
pub const rules_json = `{"threshold": {"seconds": 60}, "window_hours": 24,`
  + `"robots": ["ExampleBot"], "other_files": [".jpg"], "editions": [`
  + `{"episode": "tides", "path": "/tides.mp3", "seconds": 100,`
  + ` "audio": [{"start": 10, "end": 50}, {"start": 100, "end": 160}]},`
  + `{"episode": "tides", "path": "/tides-2.mp3", "seconds": 100,`
  + ` "audio": [{"start": 0, "end": 100}]},`
  + `{"episode": "bees", "path": "/bees.mp3", "seconds": 100,`
  + ` "audio": [{"start": 0, "end": 100}]}]}`

pub fn network() -> Rules { rules.parse(rules_json) }

pub fn release(episode: Str, show: Str, published: Str) -> Text {
  json.object().put("episode", episode).put("show", show).put("published", published).finish()
}

pub fn with_releases(releases: [Text], source: Str = rules_json) -> Text {
  source.replace(`"editions"`, `"releases": [` + releases.join(",") + `], "editions"`)
}

pub fn outage(host: Str, from: Str, to: Str) -> Text {
  json.object().put("host", host).put("from", from).put("to", to).finish()
}

pub fn with_outages(outages: [Text], source: Str = rules_json) -> Text {
  source.replace(`"editions"`, `"outages": [` + outages.join(",") + `], "editions"`)
}

pub fn hour(text: Str) -> Hour { Hour.read(text) else panic("the test names an hour") }

pub fn checksum(text: Str) -> Text { codec.hex(sha256.sha256(text)) }

// A log's line for a response that delivered the bytes from `start` up to `end`.
pub fn line(
  at: Str,
  listener: Str,
  path: Str,
  start: Int,
  end: Int,
  agent: Str = "Player",
) -> Text {
  request = json.object()
    .put("time", "{at}:30:00Z")
    .put("listener", listener)
    .put("agent", agent)
    .put("method", "GET")
    .put("path", path)
    .put("status", 206)
    .put("offset", start)
    .put("bytes", end - start + 300)
    .put("header_bytes", 300)
    .finish()
  "{request}\n"
}

pub fn episode(
  show: Str,
  name: Str,
  downloads: Int = 0,
  listeners: [Text] = [],
  status: Status = :complete,
) -> Episode {
  Episode {
    release: Release { episode: name, show, hour: hour("2027-02-01T10") },
    figures: Figures { downloads, listeners: Set.of(listeners) },
    gaps: [],
    status,
  }
}
