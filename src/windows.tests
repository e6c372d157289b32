import ./sample_rules { network }

const tides = 0
const tides_2 = 1
const bees = 2

fn sent(listener: Str, edition: Size, start: Size, end: Size) -> Delivery {
  Delivery { listener, edition, span: Span { start, end } }
}

fn downloads(deliveries: [Delivery]) -> List<Text> {
  sample = network()
  var window = Window(sample.editions)
  for delivery in deliveries { window.record(delivery) }
  window.count_new().map(download => "{download.listener} {download.episode}")
}

test "scraps count once they reach the threshold, and not a byte sooner" {
  expect downloads([sent("ann", bees, 70, 100), sent("ann", bees, 0, 30)]) == ["ann bees"]
  expect downloads([sent("ann", bees, 70, 100), sent("ann", bees, 0, 29)]).is_empty()
}

test "bytes that are delivered twice count once" {
  expect downloads([sent("ann", bees, 0, 40), sent("ann", bees, 10, 59)]).is_empty()
}

test "headers and artwork don't count" {
  expect downloads([sent("ann", tides, 0, 119)]).is_empty()
  expect downloads([sent("ann", tides, 0, 120)]) == ["ann tides"]
}

test "scraps aren't pooled between listeners or editions" {
  expect downloads([sent("ann", bees, 0, 50), sent("bo", bees, 50, 100)]).is_empty()
  expect downloads([sent("ann", tides, 10, 50), sent("ann", tides_2, 50, 100)]).is_empty()
}

test "two editions of an episode are one download, and two episodes are two" {
  whole = [tides, tides_2, bees].map(edition => sent("ann", edition, 0, 160))
  expect downloads(whole) == ["ann tides", "ann bees"]
}

test "a listener who has been counted isn't counted later in the window" {
  sample = network()
  var window = Window(sample.editions)
  window.record(sent("ann", tides, 0, 160))
  expect window.count_new().size == 1
  window.record(sent("ann", each(tides, tides_2), 0, 160))
  expect window.count_new().is_empty()
}
