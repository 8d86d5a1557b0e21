// Sets of whole numbers, kept as spans. They hold the numbers of records, or the offsets of bytes.
import json { Json }

// The numbers from `start` up to `end`, which isn't included.
pub data Span { start: Size, end: Size }

pub spec fn Span.has(self, n: Int) -> Bool { @start <= n < @end }

pub fn Span.size(self) -> Int { @end - @start }

pub fn Span.overlap(self, other: Span) -> Span {
  Span { start: max(@start, other.start), end: min(@end, other.end) }
}

pub spec fn covers(spans: [Span], n: Int) -> Bool {
  any span in spans { span.has(n) }
}

pub type SpanSet { pub readonly spans: List<Span> }
  // The spans rise and don't touch, so each set has only one form.
  claim every span in @spans { span.start < span.end }
  claim every i in 1..@spans.size { @spans[i - 1].end < @spans[i].start }

pub SpanSet is Json

pub spec fn SpanSet.has(self, n: Int) -> Bool { covers(@spans, n) }

pub fn SpanSet.empty() -> SpanSet { SpanSet { spans: [] } }

// The spans may be in any order, overlap or be empty.
pub fn SpanSet.of(spans: [Span]) -> SpanSet {
  claim every n: Int { result.has(n) == covers(spans, n) }

  rising = spans.sorted_by(span => span.start)
  var set = SpanSet.empty()
  for at, span in rising {
    invariant every n: Int { set.has(n) == covers(rising[..at], n) }

    set.add_last(span)
  }

  set
}

fn SpanSet.add_last(edit self, span: Span) {
  proved require every earlier in @spans { earlier.start <= span.start }
  claim every n: Int { @has(n) == ((old self).has(n) or span.has(n)) }
  claim every kept in @spans { kept.start <= span.start }

  if span.start >= span.end { return }
  if @spans.last() is some(last) and span.start <= last.end {
    @spans[@spans.size - 1].end = max(last.end, span.end)
  } else {
    @spans.push(span)
  }
}

pub fn SpanSet.is_empty(self) -> Bool { @spans.is_empty() }

// Whether the set has all of the span's numbers.
pub fn SpanSet.includes(self, span: Span) -> Bool {
  claim every n in span.start..span.end {
    if result { @has(n) }
  }

  if span.start >= span.end { return true }
  at = @spans.partition_point(held => held.end <= span.start)
  @spans.get(at) is some(held) and held.start <= span.start and span.end <= held.end
}

// How many numbers the set has.
pub fn SpanSet.count(self) -> Int { @spans.sum(span => span.size()) }

// Returns the set's lowest numbers, at most `limit` of them.
pub fn SpanSet.lowest(self, limit: Size) -> SpanSet {
  claim every n: Int {
    if result.has(n) { @has(n) }
  }

  var left = limit
  for span in @spans {
    if span.size() > left {
      return @intersection(SpanSet.of([Span { start: 0, end: span.start + left }]))
    }

    left -= span.size()
  }

  self
}

pub fn SpanSet.union(take self, other: SpanSet) -> SpanSet {
  claim every n: Int { result.has(n) == ((old self).has(n) or other.has(n)) }

  SpanSet.of(@spans + other.spans)
}

pub fn SpanSet.without(self, other: SpanSet) -> SpanSet {
  claim every n: Int { result.has(n) == (@has(n) and not other.has(n)) }

  @complement().union(other).complement()
}

pub fn SpanSet.intersection(self, other: SpanSet) -> SpanSet {
  claim every n: Int { result.has(n) == (@has(n) and other.has(n)) }

  @without(other.complement())
}

const max_size = 1 << 56

fn SpanSet.complement(self) -> SpanSet {
  claim every n: Int { result.has(n) == (0 <= n < max_size and not @has(n)) }

  var gaps = SpanSet.empty(), start: Size = 0
  for at, span in @spans {
    invariant start == if at == 0 { 0 } else { @spans[at - 1].end }
    invariant every n: Int {
      gaps.has(n) == (0 <= n < start and not covers(@spans[..at], n))
    }

    gaps.add_last(Span { start, end: span.start })
    start = span.end
  }

  gaps.add_last(Span { start, end: max_size })
  gaps
}
