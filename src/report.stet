// The text that the commands print.
import printf
import ./commands { Change }
import ./coverage { Coverage }
import ./layout { Layout }
import ./spans { SpanSet }

fn amount(records: SpanSet, file: Layout) -> Text {
  size = printf.format_size(records.count() * file.record_bytes, :decimal)
  "{records.count().with_commas()} ({size})"
}

fn holdings(map: Coverage) -> Text {
  "holds {map.records.count().with_commas()} of {map.layout.record_count().with_commas()} records"
}

pub fn change(done: Change) -> Text {
  fetched = amount(done.map.records.without(done.had), done.map.layout)
  freed = amount(done.had.without(done.map.records), done.map.layout)
  "{holdings(done.map)}; fetched {fetched}, freed {freed}"
}

pub fn status(map: Coverage) -> Text {
  holdings(map) + if map.stamp is :finished(_) { "" } else { "; its last change was interrupted" }
}

// Lists each row's stretches of records by their line numbers, each after a line break.
pub fn stretches(map: Coverage) -> Text {
  (rows, columns) = (map.layout.rows(), map.layout.columns())
  width = columns.count()
  across = if map.layout.sorted_by is :inline { "crossline" } else { "inline" }
  var text = ""
  for span in map.records.spans {
    for row in span.start / width..span.end.ceil_div(width) {
      first = columns.number_at(max(span.start - row * width, 0))
      last = columns.number_at(min(span.end - row * width, width) - 1)
      text.add("\n  {map.layout.sorted_by.name} {rows.number_at(row)}: ")
      text.add(if first == last { "{across} {first}" } else { "{across}s {first} to {last}" })
    }
  }

  text
}
