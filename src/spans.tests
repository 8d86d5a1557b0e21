type Small = Int where 0 <= it <= 20

fn set_of(pairs: [(Small, Small)]) -> SpanSet {
  SpanSet.of(pairs.map(((start, end)) => Span { start, end }))
}

fn members(set: SpanSet) -> List<Int> {
  set.spans.flat_map(span => List.filled_by(span.size(), i => span.start + i))
}

fn is_in(pairs: [(Small, Small)], n: Int) -> Bool { pairs.any(((start, end)) => start <= n < end) }

test "spans that touch or overlap are merged, and empty ones are dropped" {
  expect set_of([(7, 9), (0, 2), (5, 5), (2, 4), (8, 9), (15, 12)]).spans
    == [Span { start: 0, end: 4 }, Span { start: 7, end: 9 }]
}

test "sets act like lists of their members" (a: List<(Small, Small)>, b: List<(Small, Small)>) {
  all = List.filled_by(20, n => Int(n))
  expect set_of(a).count() == all.count(n => is_in(a, n))
  expect members(set_of(a).union(set_of(b))) == all.filter(n => is_in(a, n) or is_in(b, n))
  expect members(set_of(a).intersection(set_of(b))) == all.filter(n => is_in(a, n) and is_in(b, n))
  expect members(set_of(a).without(set_of(b))) == all.filter(n => is_in(a, n) and not is_in(b, n))
}

test "a set that's out of order can't be read" {
  expect json.try_decode<SpanSet>(`{"spans":[{"start":5,"end":6},{"start":1,"end":2}]}`) is none
  expect json.try_decode<SpanSet>(`{"spans":[{"start":5,"end":6}]}`) == set_of([(5, 6)])
}

test "lowest takes the first members" (pairs: List<(Small, Small)>, limit: Small) {
  expect members(set_of(pairs).lowest(limit)) == members(set_of(pairs)).first_items(limit)
}

test "a set includes a span just if it has all of its members" (pairs: List<(Small, Small)>) {
  set = set_of(pairs)
  for start in 0..=20 {
    for end in 0..=20 {
      expect set.includes(Span { start, end }) == set_of([(start, end)]).without(set).is_empty()
    }
  }
}
