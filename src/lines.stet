// Decodes one line of a host's log, and says whether it can be trusted.
import json { Json }
import ./hours { Hour }
import ./rules { Rules }

// A host may log a long transfer when it ends, under the time at which it began.
const max_before_hour = 6h
const max_after_hour = 5m

pub data Line is Json {
  time: Moment,
  listener: Text?,
  agent: Text?,
  method: Text,
  path: Text,
  status: Int,
  offset: Size?,        // where in the file a 206 response began
  bytes: Size,          // what was really sent, which may be less than was asked for
  header_bytes: Size?,  // how many of those were HTTP headers
} where (header_bytes else 0) <= bytes, "header_bytes is more than bytes"

// Bytes that aren't UTF-8 are read as U+FFFD, as is an escaped half of a surrogate pair.
pub fn decode(text: [u8]) -> Line {
  claim if json.decode<Line>(text) returns line { succeeds and result == line }

  json.decode<Line>(text) catch e {
    if text.utf8() is not none { fail e }
    json.decode<Line>(text.utf8_lossy()) catch json.Error { cause: :not_json, .. } { fail e }
  }
}

// Why a line that was decoded can't be trusted. Where several apply, the first is given.
pub table Fault   | message: Str {
  token_not_utf8  | "must be JSON in UTF-8"
  time_too_far    | "its time is too far from the log's hour"
  token_half_pair | "its listener has half of a surrogate pair"
}

// The line was decoded from `text`, in the log for `hour`.
pub fn Line.fault(self, text: [u8], hour: Hour) -> Fault? {
  in_token = @token_fault(text)
  is_timely = hour.start() - max_before_hour <= @time < hour.end() + max_after_hour
  if is_timely or in_token == :token_not_utf8 { in_token } else { :time_too_far }
}

data WrittenToken is Json { listener: json.RawJson }

// A token has to be true text. If part of it was only read as U+FFFD, listeners could be merged.
pub fn Line.token_fault(self, text: [u8]) -> Fault? {
  if not (@listener else "").contains("\u{fffd}") { return none }

  // If there are bad bytes, the true U+FFFDs are escaped, so that any that's left stands for those.
  as_utf8 = text.utf8()
  source = as_utf8 else text.replace("\u{fffd}", `\ufffd`).utf8_lossy()
  written = json.decode<WrittenToken>(source) catch _ { panic("the line was decoded") }
  token = written.listener.text()
  if as_utf8 is none and token.contains("\u{fffd}") { return :token_not_utf8 }
  if json.has_lone_surrogate(token) { :token_half_pair } else { none }
}

// Whether the line is a JSON object whose status, method or agent shows that it couldn't have
// counted, whatever else it holds.
pub fn is_ruled_out(text: [u8], network: Rules) -> Bool {
  lenient = json.Options { allow_duplicates: true, keep_deeper_raw: true }
  line = json.parse_with(text.utf8_lossy(), lenient) catch _ { return false }
  fields = (line.root().as_object() else return false).list()
  says(fields, "status", value => value is :number(status) and is_other_status(status))
    or says(fields, "method", value => value is :text(method) and method != "GET")
    or says(fields, "agent", value => value is :text(agent) and network.is_robot(agent))
}

// A field that's repeated says something only if all of its values do.
fn says(fields: [json.Member], name: Str, test: fn(json.Value) -> Bool) -> Bool {
  named = fields.filter(field => field.name == name)
  not named.is_empty() and named.all(field => test(field.value.value()))
}

// A whole number may be written as 404.0, or be too large for an Int.
fn is_other_status(number: Str) -> Bool {
  number.to_float() is some(status)
    and status == status.floor()
    and status != 200.0
    and status != 206.0
}
