// Reads one line of a host's log, and says what it delivered to whom.
import json { Json }
import ./hours { Hour }
import ./rules { Rules }
import ./spans { Span }

// A host may log a long transfer when it ends, under the time at which it began.
const max_before_hour = 6h
const max_after_hour = 5m

data Line is Json {
  time: Moment,
  listener: Text?,
  agent: Text?,
  method: Text,
  path: Text,
  status: Int,
  offset: Size?,        // where in the file a 206 response began
  bytes: Size,          // what was really sent, which may be less than was asked for
  header_bytes: Size?,  // how many of those were HTTP headers
} where (header_bytes else 0) <= bytes, "header_bytes is more than bytes"

// `edition` is a position in the rules' list.
pub data Delivery { listener: Text, edition: Size, span: Span }

pub type Request =
  | delivery(Delivery)
  | excluded            // a robot, a file that's no episode, or a response with none of the file
  | no_token            // an edition went to someone who can't be told from other listeners
  | unknown_path(Text)  // perhaps an edition that the rules lack
  | unreadable(Text)

// Reads a line from the log for `hour`. The request belongs to that hour, whatever its own time.
pub fn read_line(text: [u8], hour: Hour, network: Rules) -> Request {
  // A line is judged only if it's a request's JSON, from 6 hours before the hour until 5 minutes
  // after it, and its token has no half of a surrogate pair. Any other is unreadable, unless it
  // shows that it couldn't have counted.
  spec is_set_aside = if is_ruled_out(text, network) {
    result is :excluded
  } else {
    result is :unreadable(_)
  }

  claim if decode(text) fails _ { is_set_aside }
  claim if decode(text) returns line {
    minute = line.time.micros().floor_div(60_000_000) - hour.number() * 60
    is_judged = -360 <= minute < 65 and not token_has_half_pair(line, text)
    if is_judged { result == classify(line, network) } else { is_set_aside }
  }

  line = decode(text) catch e { return set_aside(text, "{e}", network) }
  if not hour.start() - max_before_hour <= line.time < hour.end() + max_after_hour {
    return set_aside(text, "its time is too far from the log's hour", network)
  }

  if token_has_half_pair(line, text) {
    return set_aside(text, "its listener has half of a surrogate pair", network)
  }

  classify(line, network)
}

// Bytes that aren't UTF-8 are read as U+FFFD, but not in a token, where that could merge listeners.
fn decode(text: [u8]) -> Line {
  claim if json.decode<Line>(text) returns line { succeeds and result == line }

  json.decode<Line>(text) catch e {
    if text.utf8() is not none { fail e }
    line = json.decode<Line>(text.utf8_lossy()) catch json.Error { cause: :not_json, .. } { fail e }

    // The token has such bytes if it changes when they're read as ? instead.
    marked = text.replace("\u{fffd}", `\ufffd`).utf8_lossy().replace("\u{fffd}", "?")
    if line.listener != json.decode<Line>(marked).listener { fail e }
    line
  }
}

data WrittenToken is Json { listener: json.RawJson }

// An escaped half of a surrogate pair is read as U+FFFD too, so only `text` can tell them apart.
fn token_has_half_pair(line: Line, text: [u8]) -> Bool {
  if not (line.listener else "").contains("\u{fffd}") { return false }
  written = json.decode<WrittenToken>(text.utf8_lossy()) catch _ { panic("the line was decoded") }
  json.has_lone_surrogate(written.listener.text())
}

fn set_aside(text: [u8], reason: Str, network: Rules) -> Request {
  if is_ruled_out(text, network) { :excluded } else { :unreadable(reason) }
}

// Whether the line is a JSON object whose status, method or agent shows that it couldn't have
// counted, whatever else it holds.
fn is_ruled_out(text: [u8], network: Rules) -> Bool {
  lenient = json.Options { allow_duplicates: true, keep_deeper_raw: true }
  line = json.parse_with(text.utf8_lossy(), lenient) catch _ { return false }
  fields = (line.root().as_object() else return false).list()
  says(fields, "status", value => value is :number(status) and is_other_status(status))
    or says(fields, "method", value => value is :text(method) and method != "GET")
    or says(fields, "agent", value => value is :text(agent) and network.is_robot(agent))
}

// A field that's repeated says something only if all of its values do.
fn says(fields: [json.Member], name: Str, test: fn(json.Value) -> Bool) -> Bool {
  named = fields.filter(field => field.name == name)
  not named.is_empty() and named.all(field => test(field.value.value()))
}

// A whole number may be written as 404.0, or be too large for an Int.
fn is_other_status(number: Str) -> Bool {
  number.to_float() is some(status)
    and status == status.floor()
    and status != 200.0
    and status != 206.0
}

// Whether the line's body is part of a file, and went to someone who isn't known as a robot.
spec fn Line.sent_file_to_person(self, network: Rules) -> Bool {
  @method == "GET"
    and (@status == 200 or @status == 206)
    and @bytes > (@header_bytes else 0)
    and not network.is_robot(@agent else "")
}

spec fn Line.edition(self, network: Rules) -> Size? { network.find_edition(@path.cut('?').0) }

spec fn Line.has_token(self) -> Bool {
  @listener is some(token) and not token.is_blank() and token != "-"
}

// Whether the line says that these bytes of this edition reached this listener.
spec fn Line.delivers(self, delivery: Delivery, network: Rules) -> Bool {
  @sent_file_to_person(network)
    and @edition(network) == delivery.edition
    and @has_token()
    and @listener == delivery.listener
    and (if @status == 200 { delivery.span.start == 0 } else { @offset == delivery.span.start })
    and delivery.span.end - delivery.span.start == @bytes - (@header_bytes else 0)
}

fn classify(line: Line, network: Rules) -> Request {
  // A robot is never credited, and nobody is credited with more than the body that was sent.
  claim if result is :delivery(delivery) {
    not network.is_robot(line.agent else "")
      and line.listener == delivery.listener
      and delivery.span.end - delivery.span.start == line.bytes - (line.header_bytes else 0)
  }

  // A line is credited with what it delivered, and with nothing else.
  claim every delivery: Delivery {
    (result == :delivery(delivery)) == line.delivers(delivery, network)
  }

  // If an edition went to a person and can't be credited, that's never passed over in silence.
  claim if line.sent_file_to_person(network) and line.edition(network) is not none {
    if line.has_token() { result is :delivery(_) | :unreadable(_) } else { result is :no_token }
  }

  // A request that sent no file to a person never marks its day, and gets no remark.
  claim if not line.sent_file_to_person(network) { result is :excluded }

  body_bytes = line.bytes - (line.header_bytes else 0)
  if line.method != "GET" or line.status is not 200 | 206 or body_bytes == 0 { return :excluded }
  if network.is_robot(line.agent else "") { return :excluded }

  (path, _) = line.path.cut('?')
  edition = network.find_edition(path) else {
    return if network.is_other_file(path) { :excluded } else { :unknown_path(path) }
  }

  listener = line.listener else return :no_token
  if listener.is_blank() or listener == "-" { return :no_token }

  offset: Size? = if line.status == 200 { 0 } else { line.offset }
  start = offset else return :unreadable("a 206 response has no offset")
  end = Size.of(start + body_bytes) else return :unreadable("its bytes end beyond any file")
  :delivery(Delivery { listener, edition, span: Span { start, end } })
}
