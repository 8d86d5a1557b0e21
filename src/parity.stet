// Turns the places where a polygon's edges cross rows into the stretches that are inside it.
import ./spans { Span }

pub spec fn count_up_to(crossings: [Size], record: Int) -> Int {
  crossings.count(crossing => crossing <= record)
}

// Each row is crossed an even number of times, so the crossings enter and leave by turns.
pub fn between_pairs(crossings: [Size]) -> List<Span> {
  require crossings.size % 2 == 0
  claim every n: Size {
    spans.covers(result, n) == (count_up_to(crossings, n) % 2 == 1)
  }

  rising = crossings.sorted()
  inside = rising.chunks(2).map(pair => Span { start: pair[0], end: pair[1] })

  prove every n: Size {
    spans.covers(inside, n) == (count_up_to(crossings, n) % 2 == 1)
  } by {
    odd_counts_are_inside(rising, inside, n)
  }

  inside
}

pub spec fn depth(layers: [Span], n: Int) -> Int { layers.count(span => span.has(n)) }

// The numbers that are in an odd number of these spans.
pub fn oddly_covered(layers: [Span]) -> List<Span> {
  proved require every span in layers { span.start < span.end }
  claim every n: Size { spans.covers(result, n) == (depth(layers, n) % 2 == 1) } by {
    ends_cancel_starts(layers, n)
  }

  between_pairs(layers.map(span => span.start) + layers.map(span => span.end))
}

// The crossings up to n are the first ones in the list.
proof fn count_splits(rising: [Size], n: Int) {
  require every j in 0..rising.size {
    every i in 0..j { rising[i] <= rising[j] }
  }

  claim 0 <= count_up_to(rising, n) <= rising.size
  claim every i, crossing in rising { (crossing <= n) == (i < count_up_to(rising, n)) }

  if rising.size > 0 { count_splits(rising[..rising.size - 1], n) }
}

proof fn odd_counts_are_inside(rising: [Size], inside: [Span], n: Int) {
  require every j in 0..rising.size {
    every i in 0..j { rising[i] <= rising[j] }
  }

  require inside.size * 2 == rising.size
  require every i, span in inside {
    span.start == rising[2 * i] and span.end == rising[2 * i + 1]
  }

  claim spans.covers(inside, n) == (count_up_to(rising, n) % 2 == 1)

  count_splits(rising, n)
  if count_up_to(rising, n) % 2 == 1 { prove inside[count_up_to(rising, n) / 2].has(n) }
}

proof fn ends_cancel_starts(layers: [Span], n: Int) {
  require every span in layers { span.start < span.end }
  claim depth(layers, n)
    == count_up_to(layers.map(span => span.start), n) - count_up_to(layers.map(span => span.end), n)

  if layers.size > 0 { ends_cancel_starts(layers[..layers.size - 1], n) }
}
