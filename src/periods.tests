import ./sample_rules { SampleRules }
import ./samples { hour }
import ./spans { Span }

// Bytes of "bees", which needs 60. `at` is a day of February 2027 and an hour.
fn sent(at: Str, listener: Str, start: Size = 0, end: Size = 60) -> (Hour, Delivery) {
  (hour("2027-02-{at}"), Delivery { listener, edition: 2, span: Span { start, end } })
}

// The period is 02T10 to 03T09.
fn counted(deliveries: [(Hour, Delivery)], window_hours: Positive = 24) -> Text {
  network = SampleRules { window_hours }.parsed()
  var counter = Counter(Period(hour("2027-02-02T10"), 1, window_hours), network)
  for (at, delivery) in deliveries { counter.record(at, delivery) }
  figures = counter.finish()
  "{figures.downloads}: {figures.listeners.keys().sorted().join(" ")}"
}

test "a period has its first and last hours, and no other" {
  edges = [sent("02T09", "ann"), sent("02T10", "bo"), sent("03T09", "cy"), sent("03T10", "di")]
  expect counted(edges, each(1, 24, 168, Int.max_value())) == "2: bo cy"
}

test "bytes from before the period help, but only from the same window" {
  expect counted([sent("02T00", "ann", 0, 30), sent("02T10", "ann", 30, 60)]) == "1: ann"
  expect counted([sent("01T23", "ann", 0, 30), sent("02T10", "ann", 30, 60)]) == "0: "
}

test "a download from before the period isn't earned again until the next window" {
  expect counted([sent("02T09", "ann")]) == "0: "
  expect counted([sent("02T09", "ann"), sent("02T23", "ann")]) == "0: "
  expect counted([sent("02T09", "ann"), sent("02T09", "bo"), sent("03T00", "ann")]) == "1: ann"
}

test "a listener who downloads in two windows is one listener" {
  expect counted([sent("02T10", "ann"), sent("02T11", "ann"), sent("03T00", "ann")]) == "2: ann"
}
