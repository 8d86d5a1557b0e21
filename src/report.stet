// The text that the commands print.
import printf
import ./commands { Change }
import ./coverage { Coverage }
import ./layout { Layout }
import ./spans { SpanSet }

fn amount(records: SpanSet, file: Layout) -> Text {
  size = printf.format_size(records.count() * file.record_bytes, :decimal)
  "{records.count().with_commas()} ({size})"
}

fn holdings(map: Coverage) -> Text {
  "holds {map.records.count().with_commas()} of {map.layout.record_count().with_commas()} records"
}

pub fn change(done: Change) -> Text {
  fetched = amount(done.map.records.without(done.had), done.map.layout)
  freed = amount(done.had.without(done.map.records), done.map.layout)
  "{holdings(done.map)}; fetched {fetched}, freed {freed}"
}
