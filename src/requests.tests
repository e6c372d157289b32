import json
import ./sample_rules { network }
import ./samples { hour }

const good_line = `{"time":"2027-03-01T09:30:00Z","listener":"ann","agent":"Player/1",`
  + `"method":"GET","path":"/bees.mp3","status":206,"offset":20,"bytes":30}`

fn read_changed(before: Str, after: Str) -> Request {
  expect good_line.contains(before)
  read_line(good_line.replace(before, after), hour("2027-03-01T09"), network())
}

fn delivery(start: Size, end: Size) -> Request {
  :delivery(Delivery { listener: "ann", edition: 2, span: Span { start, end } })
}

test "a response delivers its body, from its offset or from the start of the file" {
  expect read_changed(".mp3", ".mp3?from=feed") == delivery(20, 50)
  expect read_changed("206", "200") == delivery(0, 30)
  expect read_changed(`"bytes":30`, `"bytes":30,"header_bytes":25,"pop":"x"`) == delivery(20, 25)
  expect read_changed("09:30:00Z", "10:00:00+01:00") == delivery(20, 50)
  expect read_changed("09:30:00", "09:59:59.999999") == delivery(20, 50)
  expect read_changed(`"agent":"Player/1",`, "") == delivery(20, 50)
}

test "robots, covers, errors and responses with no body are excluded" {
  expect read_changed("Player", "ExampleBot") == :excluded
  expect read_changed("/bees.mp3", "/bees.jpg?w=600") == :excluded
  expect read_changed("GET", each("HEAD", "POST", "OPTIONS", "get")) == :excluded
  expect read_changed(`"bytes":30`, `"bytes":30,"header_bytes":30`) == :excluded
}

test "no status but 200 and 206 delivers anything" {
  for status in 0..1000 {
    expect (read_changed("206", "{status}") == :excluded) == (status != 200 and status != 206)
  }
}

test "requests with no token aren't taken for one listener's" {
  expect read_changed(`"ann"`, each(`""`, `"  "`, `"\t"`, `"\u00a0"`, `"-"`, "null")) == :no_token
}

test "a path that the rules don't know is named" {
  expect read_changed("/bees.mp3", "/new.mp3?id=7") == :unknown_path("/new.mp3")
}

test "a line's time may be from 6 hours before its log's hour until 5 minutes after it" {
  expect read_changed("09:30:00", each("03:00:00", "08:59:59", "10:00:00", "10:04:59.999999"))
    == delivery(20, 50)
  expect read_changed("09:30:00", each("02:59:59.999999", "10:05:00"))
    == :unreadable("its time is too far from the log's hour")
}

test "a line that can't be trusted is unreadable" {
  expect read_changed(`"offset":20,`, "") is :unreadable(_)
  expect read_changed(`"bytes":30`, `"bytes":30,"header_bytes":31`) is :unreadable(_)
  expect read_changed(`"bytes":30`, "\"bytes\":{each(-1, 1 << 56, 1 << 62)}") is :unreadable(_)
}

test "a line that's cut short is unreadable" {
  cut = good_line[..each(0..good_line.size)]
  expect read_line(cut, hour("2027-03-01T09"), network()) is :unreadable(_)
}

test "no damage to a line causes a panic" (position: u8, byte: u8) {
  var line = copy good_line.bytes
  line[Int(position) % good_line.size] = byte
  _ = read_line(line, hour("2027-03-01T09"), network())
}

test "a caller whose agent has a Latin-1 byte counts" {
  line = good_line.bytes.replace("Player", concat(["Caf", [0xE9]]))
  expect read_line(line, hour("2027-03-01T09"), network()) == delivery(20, 50)
}

// ## Lines with junk in them

type Effect = harmless | spoils | rules_out

// What a field may hold in place of its good value. A ~ stands for the Latin-1 byte E9.
table Oddity      | field: Str     | value: Str                    | effect: Effect {
  not_modified    | "status"       | "304"                         | :rules_out
  float_error     | "status"       | "404.0"                       | :rules_out
  huge_status     | "status"       | "99999999999999999999"        | :rules_out
  float_success   | "status"       | "206.0"                       | :harmless
  fraction        | "status"       | "404.5"                       | :spoils
  quoted_status   | "status"       | `"404"`                       | :spoils
  null_status     | "status"       | "null"                        | :spoils
  head            | "method"       | `"HEAD"`                      | :rules_out
  latin_method    | "method"       | `"GET~"`                      | :rules_out
  escaped_get     | "method"       | `"G\u0045T"`                  | :harmless
  null_method     | "method"       | "null"                        | :spoils
  number_method   | "method"       | "1"                           | :spoils
  robot           | "agent"        | `"~ examplebot/2"`            | :rules_out
  latin_agent     | "agent"        | `"Caf~"`                      | :harmless
  half_in_agent   | "agent"        | `"Caf\udce9"`                 | :harmless
  null_agent      | "agent"        | "null"                        | :harmless
  listed_robot    | "agent"        | `["ExampleBot"]`              | :spoils
  latin_listener  | "listener"     | `"ann~"`                      | :spoils
  half_in_token   | "listener"     | `"ann\udce9"`                 | :spoils
  number_listener | "listener"     | "7"                           | :spoils
  latin_query     | "path"         | `"/bees.mp3?~"`               | :harmless
  half_in_query   | "path"         | `"/bees.mp3?\ud83d"`          | :harmless
  null_path       | "path"         | "null"                        | :spoils
  far_time        | "time"         | `"2026-11-20T00:00:00Z"`      | :spoils
  latin_time      | "time"         | `"~"`                         | :spoils
  null_bytes      | "bytes"        | "null"                        | :spoils
  null_offset     | "offset"       | "null"                        | :spoils
  negative_offset | "offset"       | "-1"                          | :spoils
  null_headers    | "header_bytes" | "null"                        | :harmless
  long_headers    | "header_bytes" | "31"                          | :spoils
  inner_status    | "~"            | `{"status":404,"status":"~"}` | :harmless
}

fn read_latin(text: Str) -> Request {
  read_line(text.bytes.replace("~", [0xE9]), hour("2027-03-01T09"), network())
}

type Oddities = List<Oddity> where it.size <= 4

test "junk marks a day unless the line's status, method or agent rules it out" (more: Oddities) {
  var values = Map<Text, Text>(), effects = Map<Text, Effect>()
  for member in json.parse(good_line).root().entries() { values[member.name] = member.value.json() }
  for oddity in more + [each(Oddity.all)] {
    values[oddity.field] = oddity.value
    effects[oddity.field] = oddity.effect
  }

  text = "\{" + values.map((field, value) => "\"{field}\":{value}").join(",") + "\}"
  if effects.values().has(:rules_out) {
    expect read_latin(text) == :excluded
  } else if effects.values().has(:spoils) {
    expect read_latin(text) is :unreadable(_)
  } else {
    expect read_latin(text) == delivery(20, 50)
  }

  // What isn't a JSON object shows nothing.
  for broken in [text.trim_suffix("\}"), "[{text}]", "{text}~"] {
    expect read_latin(broken) is :unreadable(_)
  }
}

test "a token may have a real U+FFFD, but no byte that would only be read as one" {
  written = each("\u{fffd}", `\ufffd`)
  line = good_line.replace("Player", "Caf~")
  expect read_latin(line.replace("ann", written))
    is :delivery(Delivery { listener: "\u{fffd}", .. })
  expect read_latin(line.replace("ann", "{written}~")) == :unreadable("must be JSON in UTF-8")
}

test "a bad byte in a token is named before a far time, and that before half of a pair" {
  far = good_line.replace("09:30:00", "11:00:00")
  expect read_latin(far.replace("ann", `~\udce9`)) == :unreadable("must be JSON in UTF-8")
  expect read_latin(far.replace("ann", `\udce9`))
    == :unreadable("its time is too far from the log's hour")
}

test "any bytes beyond ASCII may be in an agent, and any that are UTF-8 in a token" (
  drawn: List<u8>,
) {
  bytes = drawn.map(byte => byte | 0x80)
  (at, rules) = (hour("2027-03-01T09"), network())
  expect read_line(good_line.bytes.replace("/1", bytes), at, rules) == delivery(20, 50)
  in_token = read_line(good_line.bytes.replace("nn", bytes), at, rules)
  expect (in_token is :delivery(_)) == (bytes.utf8() is not none)
  expect in_token is :delivery(_) | :unreadable(_)
}

// A piece of a JSON string. In what it means, < and > are the two halves of a surrogate pair.
table Piece           | written: Str | means: Str {
  letters             | "ude00"      | "ude00"
  backslash           | `\\`         | `\`
  first_half          | `\ud83d`     | "<"
  second_half         | `\uDE00`     | ">"
  emoji               | "\u{1f600}"  | "<>"
  latin_byte          | "~"          | "~"
  replacement         | "\u{fffd}"   | "\u{fffd}"
  escaped_replacement | `\ufffd`     | "\u{fffd}"
}

type Pieces = List<Piece> where it.size <= 3

test "a line is credited to just the token that it spells, or is unreadable if that's no text" (
  start: Pieces,
  agent: Pieces,
  is_name_escaped: Bool,
) {
  token = start + [each(Piece.all), each(Piece.all)]
  line = good_line
    .replace("listener", if is_name_escaped { `l\u0069stener` } else { "listener" })
    .replace("ann", token.map(piece => piece.written).join(""))
    .replace("Player", agent.map(piece => piece.written).join(""))

  listener = token.map(piece => piece.means).join("").replace("<>", "\u{1f600}")
  if listener.has('<') or listener.has('>') or listener.has('~') {
    expect read_latin(line) is :unreadable(_)
  } else {
    expect read_latin(line) is :delivery(credited) and credited.listener == listener
  }
}

test "a path that isn't UTF-8 is named with U+FFFD" {
  expect read_latin(good_line.replace("bees", "caf~")) == :unknown_path("/caf\u{fffd}.mp3")
}

test "one field is enough to rule a line out, unless it's repeated with a value that doesn't" {
  deep = `{"status":404,"x":` + "[".repeat(500) + "]".repeat(500) + "\}"
  for text in [
    `{"method":"HEAD"}`,
    `{"status":404,"status":304}`,
    `{"status":404,"x":1,"x":2}`,
    deep,
  ] {
    expect read_latin(text) == :excluded
  }

  expect read_changed("206", each(`206,"status":404`, `404,"status":206`)) is :unreadable(_)
}
