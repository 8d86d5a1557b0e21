// Small grids, for the tests of which records are selected.
import ./layout { Axis, Direction, Layout }
import ./length { Length }
import ./spans { Span, SpanSet }
import ./ties { Tie }

pub fn file_of(inlines: Axis, crosslines: Axis, sorted_by: Direction = :inline) -> Layout {
  Layout { name: "a", header_bytes: 0, record_bytes: 1, inlines, crosslines, sorted_by }
}

// The coordinates are in hundredths.
pub fn tie(inline: Int, crossline: Int, east: Int, north: Int) -> Tie {
  Tie { inline, crossline, east: Length { hundredths: east }, north: Length { hundredths: north } }
}

// Draws the records of a grid of five by five, with a word for each row.
pub fn drawn(selected: [Span]) -> Text {
  var picture = ""
  for record in 0..25 {
    if record > 0 and record % 5 == 0 { picture.push(' ') }
    picture.push(if selected.any(span => span.start <= record < span.end) { '#' } else { '.' })
  }

  picture
}

// A line number or a coordinate that's on a small grid, or not far from it.
pub type Near = Int where -9 <= it <= 9

pub type Step = Int where 1 <= it <= 3
pub type Middle = Int where -3 <= it <= 3
pub type Steps = Int where 0 <= it <= 5

pub data SmallAxis { middle: Middle, step: Step, steps_each_way: Steps, falls: Bool }

pub fn SmallAxis.axis(self) -> Axis {
  reach = @step * @steps_each_way * if @falls { -1 } else { 1 }
  Axis { first: i32(@middle - reach), last: i32(@middle + reach), step: @step }
}

// Asks a model about each node, by its inline and crossline, and returns the records that it picks.
pub fn records_where(file: Layout, is_selected: fn(Int, Int) -> Bool) -> SpanSet {
  (inlines, crosslines) = (file.inlines.count(), file.crosslines.count())
  var selected = List<Span>()
  for i in 0..inlines {
    for x in 0..crosslines {
      record = if file.sorted_by is :inline { i * crosslines + x } else { x * inlines + i }
      if is_selected(file.inlines.number_at(i), file.crosslines.number_at(x)) {
        selected.push(Span { start: record, end: record + 1 })
      }
    }
  }

  SpanSet.of(selected)
}
