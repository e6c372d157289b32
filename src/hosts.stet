// The two download hosts, which list and serve their hourly logs over HTTP.
import codec
import error
import json { Json }
import settings
import sha256
import tasks
import url as urls
import web
import ./archives { Checksum, HostName, Version }
import ./hours { Hour }

const max_silence = 30s

pub type LogHost {
  pub readonly name: HostName,
  pub readonly url_checksum: Checksum,  // stands for the URL, whose query may hold a key
  api: web.Client,
}

pub table url_variable(host: HostName) -> LogLine {
  :a => "HOST_A_URL"
  :b => "HOST_B_URL"
}

pub fn configured() -> List<LogHost> {
  a = settings.url("HOST_A_URL") else fail error.other("HOST_A_URL isn't set")
  b = settings.url("HOST_B_URL") else fail error.other("HOST_B_URL isn't set")

  // With one host named twice, days would look complete with half of their logs.
  if normalize(a) == normalize(b) { fail error.other("HOST_A_URL and HOST_B_URL are the same") }

  a_auth = if settings.has("HOST_A_TOKEN") { web.bearer_from_env("HOST_A_TOKEN", a) } else { none }
  b_auth = if settings.has("HOST_B_TOKEN") { web.bearer_from_env("HOST_B_TOKEN", b) } else { none }
  [host_at(:a, a, a_auth), host_at(:b, b, b_auth)]
}

// Where a URL leads, however it's spelled. A host is taken to serve the same logs by http and
// https. Stores keep a checksum of its JSON, so any change to that would look like a move.
data NormalUrl is Json {
  host: Text,
  unusual_port: u16?,
  folders: List<List<u8>>,
  query: List<urls.Param>,
  query_bytes: List<urls.ByteParam>?,  // only if they aren't UTF-8, so that `query` can't hold them
}

fn normalize(url: Url) -> NormalUrl {
  parts = urls.parse(url) else fail error.other("a host's URL isn't valid")
  path = parts.path.bytes.percent_decode() else panic("a parsed path has valid escapes")
  query = parts.query else ""
  params = urls.parse_query_bytes(query, :ampersand)
  is_text = params.all(param => param.name.utf8() is not none and param.value.utf8() is not none)
  NormalUrl {
    host: parts.normalized_host() else fail error.other("a host's name isn't valid"),
    unusual_port: if parts.port is some(80 | 443) { none } else { parts.port },
    folders: path.split('/').filter(name => not name.is_empty()).map(name => copy name),
    query: urls.parse_query(query),
    query_bytes: if is_text { none } else { params },
  }
}

fn NormalUrl.checksum(self) -> Checksum {
  Checksum.of(codec.hex(sha256.sha256(json.encode(self)))) else panic("a SHA-256 has 32 bytes")
}

fn host_at(name: HostName, url: Url, take auth: web.Auth?) -> LogHost {
  // Every call only reads, so even a 500 is safe to try again.
  retry = web.Retry { statuses: [429, 500, 502, 503, 504] }
  api = web.Client { site: web.site(url), auth, timeout: max_silence, retry }
  LogHost { name, url_checksum: normalize(url).checksum(), api }
}

data Page is Json { logs: List<Version>, more: Bool = false }

// Lists every log that the host has, oldest first.
pub fn LogHost.list(self) -> List<Version> {
  var listed = List<Version>(), latest: Hour? = none
  loop {
    path: Url = if latest is some(hour) { "/logs.json?after={hour}" } else { "/logs.json" }
    page = @api.get_json<Page>(path)
    for version in page.logs {
      // This also stops a host that sends the same page forever.
      if latest is some(hour) and version.hour <= hour {
        fail error.other("the listing repeats an hour, or is out of order")
      }

      latest = version.hour
      listed.push(version)
    }

    if not page.more { return listed }
    if page.logs.is_empty() {
      fail error.other("the listing has an empty page before its end")
    }
  }
}

// Saves the log as `file`, but only if all of it arrives in time, retries included, and it's the
// version that was listed.
pub fn LogHost.download(self, version: Version, file: Path, time_limit: Duration) {
  // Under a deadline, the client would give up early on a retry that couldn't fit, and that
  // wouldn't count as a timeout. So it's canceled instead.
  tasks.cancel_when(() => @save_log(version, file), () => { _ = tasks.sleep(time_limit) })
}

fn LogHost.save_log(self, version: Version, file: Path) {
  var heard_at = Clock.monotonic()
  @api.download_with_progress(
    "/logs/{version.hour}.jsonl",
    file,
    sha256: version.sha256,
    on_progress: (_, _) => heard_at = Clock.monotonic(),
  ) catch e {
    if tasks.is_canceled() {
      fail timed_out("it timed out, after all that --log-timeout allows")
    }

    // The client has one cause for a body that stalls and one that breaks off.
    if e.cause is :gone and Clock.monotonic() - heard_at >= max_silence {
      fail timed_out("it timed out partway through")
    }

    fail e
  }
}

fn timed_out(take reason: error.Sentence) -> error.Error { error.failed(reason, :timed_out, :peer) }
