// Says what one line of a host's log delivered, and to whom.
import ./hours { Hour }
import ./lines { Line }
import ./rules { Rules }
import ./spans { Span }

// `edition` is a position in the rules' list.
pub data Delivery { listener: Text, edition: Size, span: Span }

pub type Request =
  | delivery(Delivery)
  | excluded            // a robot, a file that's no episode, or a response with none of the file
  | no_token            // an edition went to someone who can't be told from other listeners
  | unknown_path(Text)  // perhaps an edition that the rules lack
  | unreadable(Text)

// Reads a line from the log for `hour`. The request belongs to that hour, whatever its own time.
pub fn read_line(text: [u8], hour: Hour, network: Rules) -> Request {
  // A line is judged only if it's a request's JSON, from 6 hours before the hour until 5 minutes
  // after it, and its token is true text. Any other is unreadable, unless it shows that it
  // couldn't have counted.
  spec is_set_aside = if lines.is_ruled_out(text, network) {
    result is :excluded
  } else {
    result is :unreadable(_)
  }

  claim if lines.decode(text) fails _ { is_set_aside }
  claim if lines.decode(text) returns line {
    minute = line.time.micros().floor_div(60_000_000) - hour.number() * 60
    is_judged = -360 <= minute < 65 and line.token_fault(text) is none
    if is_judged { result == classify(line, network) } else { is_set_aside }
  }

  line = lines.decode(text) catch e { return set_aside(text, "{e}", network) }
  if line.fault(text, hour) is some(fault) { return set_aside(text, fault.message, network) }
  classify(line, network)
}

fn set_aside(text: [u8], reason: Str, network: Rules) -> Request {
  if lines.is_ruled_out(text, network) { :excluded } else { :unreadable(reason) }
}

// Whether the line's body is part of a file, and went to someone who isn't known as a robot.
spec fn sent_file_to_person(line: Line, network: Rules) -> Bool {
  line.method == "GET"
    and (line.status == 200 or line.status == 206)
    and line.bytes > (line.header_bytes else 0)
    and not network.is_robot(line.agent else "")
}

spec fn edition_of(line: Line, network: Rules) -> Size? {
  network.find_edition(line.path.cut('?').0)
}

spec fn has_token(line: Line) -> Bool {
  line.listener is some(token) and not token.is_blank() and token != "-"
}

// Whether the line says that these bytes of this edition reached this listener.
spec fn delivers(line: Line, delivery: Delivery, network: Rules) -> Bool {
  sent_file_to_person(line, network)
    and edition_of(line, network) == delivery.edition
    and has_token(line)
    and line.listener == delivery.listener
    and (if line.status == 200 {
      delivery.span.start == 0
    } else {
      line.offset == delivery.span.start
    })
    and delivery.span.end - delivery.span.start == line.bytes - (line.header_bytes else 0)
}

fn classify(line: Line, network: Rules) -> Request {
  // A line is credited with what it delivered, and with nothing else.
  claim every delivery: Delivery {
    (result == :delivery(delivery)) == delivers(line, delivery, network)
  }

  // If an edition went to a person and can't be credited, that's never passed over in silence.
  claim if sent_file_to_person(line, network) and edition_of(line, network) is not none {
    if has_token(line) { result is :delivery(_) | :unreadable(_) } else { result is :no_token }
  }

  // A request that sent no file to a person never marks its day, and gets no remark.
  claim if not sent_file_to_person(line, network) { result is :excluded }

  body_bytes = line.bytes - (line.header_bytes else 0)
  if line.method != "GET" or line.status is not 200 | 206 or body_bytes == 0 { return :excluded }
  if network.is_robot(line.agent else "") { return :excluded }

  (path, _) = line.path.cut('?')
  edition = network.find_edition(path) else {
    return if network.is_other_file(path) { :excluded } else { :unknown_path(path) }
  }

  listener = line.listener else return :no_token
  if listener.is_blank() or listener == "-" { return :no_token }

  offset: Size? = if line.status == 200 { 0 } else { line.offset }
  start = offset else return :unreadable("a 206 response has no offset")
  end = Size.of(start + body_bytes) else return :unreadable("its bytes end beyond any file")
  :delivery(Delivery { listener, edition, span: Span { start, end } })
}
