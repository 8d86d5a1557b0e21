const entry = `{"name":"a.sgy","header_bytes":10,"record_bytes":4,"trailer_bytes":3,`
  + `"inlines":{"first":100,"last":104,"step":2},"crosslines":{"first":9,"last":5}}`

fn parse_entries(entries: Str) -> List<Layout> { parse("\{\"files\":[{entries}]}") }

fn refusal(entries: Str) -> Text {
  _ = parse_entries(entries) catch e { return "{e}" }
  "accepted"
}

test "a layout places its headers and records" {
  file = parse_entries(entry)[0]
  expect file.record_count() == 15 and file.file_size() == 73
  expect file.headers() == [Span { start: 0, end: 10 }, Span { start: 70, end: 73 }]
  expect file.bytes_of(Span { start: 2, end: 5 }) == Span { start: 18, end: 30 }
  expect file.unused_bytes(SpanSet.of([Span { start: 2, end: 5 }]))
    == [Span { start: 10, end: 18 }, Span { start: 30, end: 70 }]
}

test "line numbers can rise in steps, or fall" {
  file = parse_entries(entry)[0]
  expect file.rows().number_at(2) == 104 and file.rows().distance_to(99) == -1
  expect file.columns().number_at(1) == 8 and file.columns().distance_to(5) == 4
}

test "a layout that makes no sense is refused" {
  expect refusal(entry.replace("104", "105")).contains("whole number of steps")
  expect refusal(entry.replace(`"step":2`, `"step":0`)).contains("step")
  expect refusal(entry.replace(`:4,`, `:0,`)).contains("record_bytes")
  expect refusal(entry.replace(`:10,`, `:-1,`)).contains("header_bytes")
  expect refusal(entry.replace(`:4,`, ":{1 << 56},")).contains("too large")
  expect refusal(entry.replace("trailer_bytes", "trailer")).contains("trailer")
  expect refusal("{entry},{entry}").contains("twice")
}

test "a name can't leave the folder, or clash with the files beside a copy" {
  expect refusal(entry.replace("a.sgy", each("../a", "", "..", `a\u0000`))).contains("no folder")
  expect refusal(entry.replace(".sgy", each(map_suffix, draft_suffix))).contains("reserved")
}
