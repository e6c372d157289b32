fn spans(bounds: [(Int, Int)]) -> List<Span> { bounds.map(((start, end)) => Span { start, end }) }

test "repeated, nested, touching and unsorted spans count each byte once" {
  expect distinct_bytes([]) == 0
  expect distinct_bytes(spans([(0, 10), (0, 10)])) == 10
  expect distinct_bytes(spans([(0, 100), (10, 20), (30, 40)])) == 100
  expect distinct_bytes(spans([(10, 20), (0, 10)])) == 20
  expect distinct_bytes(spans([(50, 60), (5, 15), (0, 10)])) == 25
  expect distinct_bytes(spans([(0, 1 << 56), (1, 1 << 56)])) == 1 << 56
}

test "a span is cut down to the areas that it overlaps" {
  areas = spans([(10, 20), (30, 40)])
  expect Span { start: 0, end: 35 }.within(areas) == spans([(10, 20), (30, 35)])
  expect Span { start: 20, end: 30 }.within(areas).is_empty()
}
