// Ranges of bytes in a file, and how many different bytes some of them hold.

// The bytes from `start` up to, but not including, `end`.
pub data Span { start: Size, end: Size } where start < end, "must end after it starts"

pub const largest_file = 1 << 56  // No Size is larger.

pub spec fn covers(spans: [Span], byte: Int) -> Bool {
  any span in spans { span.start <= byte < span.end }
}

// How many of a file's first `limit` bytes are in at least one span, counted one by one.
spec fn covered_below(spans: [Span], limit: Int) -> Int {
  if limit <= 0 {
    0
  } else {
    covered_below(spans, limit - 1) + Int(covers(spans, limit - 1))
  }
}

spec fn furthest_end(spans: [Span]) -> Int {
  claim result >= 0 and every span in spans { span.end <= result }

  last = spans.last() else return 0
  max(furthest_end(spans[..spans.size - 1]), last.end)
}

// How many bytes are in at least one span.
pub spec fn covered(spans: [Span]) -> Int { covered_below(spans, furthest_end(spans)) }

pub fn distinct_bytes(spans: [Span]) -> Size {
  // A byte counts once, however many spans have it.
  claim result == covered(spans)

  ordered = spans.sorted_by(span => span.start)
  var total = 0, reached = 0
  for at, span in ordered {
    invariant 0 <= total <= reached <= furthest_end(spans)
    invariant total == covered_below(spans, reached)
    invariant every earlier in ordered[..at] { earlier.end <= reached }

    if span.end <= reached { continue }
    first_new = max(span.start, reached)
    proof skips_gap(spans, reached, first_new)
    proof counts_run(spans, first_new, span.end)
    total += span.end - first_new
    reached = span.end
  }

  proof skips_gap(spans, reached, furthest_end(spans))
  total
}

proof fn skips_gap(spans: [Span], from: Int, to: Int) {
  require 0 <= from <= to, every byte in from..to { not covers(spans, byte) }
  claim covered_below(spans, to) == covered_below(spans, from)

  if from < to { skips_gap(spans, from, to - 1) }
}

proof fn counts_run(spans: [Span], from: Int, to: Int) {
  require 0 <= from <= to, every byte in from..to { covers(spans, byte) }
  claim covered_below(spans, to) == covered_below(spans, from) + to - from

  if from < to { counts_run(spans, from, to - 1) }
}

pub proof fn counts_each_byte(spans: [Span], limit: Int) {
  require limit >= largest_file
  claim covered(spans) == range_list(0, limit).count(byte => covers(spans, byte))

  prove every below in 0..=limit {
    covered_below(spans, below) == range_list(0, below).count(byte => covers(spans, byte))
  }

  prove furthest_end(spans) <= largest_file
}

// Returns the parts of this span that are inside one of `areas`.
pub fn Span.within(self, areas: [Span]) -> List<Span> {
  claim every byte: Int {
    covers(result, byte) == (@start <= byte < @end and covers(areas, byte))
  }

  var parts = List<Span>()
  for area in areas {
    start = max(@start, area.start)
    end = min(@end, area.end)
    if start < end { parts.push(Span { start, end }) }
  }

  parts
}
