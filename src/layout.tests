const entry = `{"name":"a.sgy","header_bytes":10,"record_bytes":4,"trailer_bytes":3,`
  + `"inlines":{"first":100,"last":104,"step":2},"crosslines":{"first":9,"last":5}}`

fn parse_entries(entries: Str) -> List<SurveyFile> { parse("\{\"files\":[{entries}]}") }

fn refusal(entries: Str) -> Text {
  _ = parse_entries(entries) catch e { return "{e}" }
  "accepted"
}

test "a layout places its headers and records" {
  file = parse_entries(entry)[0].layout
  expect file.record_count() == 15 and file.file_size() == 73
  expect file.headers() == [Span { start: 0, end: 10 }, Span { start: 70, end: 73 }]
  expect file.bytes_of(Span { start: 2, end: 5 }) == Span { start: 18, end: 30 }
  expect file.unused_bytes(SpanSet.of([Span { start: 2, end: 5 }]))
    == [Span { start: 10, end: 18 }, Span { start: 30, end: 70 }]
}

test "line numbers can rise in steps, or fall" {
  file = parse_entries(entry)[0].layout
  expect file.rows().number_at(2) == 104 and file.rows().distance_to(99) == -1
  expect file.columns().number_at(1) == 8 and file.columns().distance_to(5) == 4
}

test "a layout that makes no sense is refused" {
  expect refusal(entry.replace("104", "105")).contains("whole number of steps")
  expect refusal(entry.replace(`"step":2`, `"step":0`)).contains("step")
  expect refusal(entry.replace(`:4,`, `:0,`)).contains("record_bytes")
  expect refusal(entry.replace(`:10,`, `:-1,`)).contains("header_bytes")
  expect refusal(entry.replace(`:4,`, ":{1 << 56},")).contains("too large")
  expect refusal(entry.replace("trailer_bytes", "trailer")).contains("trailer")
  expect refusal("{entry},{entry}").contains("twice")
}

test "a name can't leave the folder, or clash with the files beside a copy" {
  expect refusal(entry.replace("a.sgy", each("../a", "", "..", `a\u0000`))).contains("no folder")
  expect refusal(entry.replace(".sgy", each(map_suffix, draft_suffix))).contains("reserved")
}

const two_ties = `{"inline":0,"crossline":0,"east":10,"north":20},`
  + `{"inline":2,"crossline":1,"east":11,"north":22}`

fn tied_entry(inline: Str, crossline: Str, east: Str, north: Str) -> Text {
  third = "\{\"inline\":{inline},\"crossline\":{crossline},\"east\":{east},\"north\":{north}}"
  with_ties("[{two_ties},{third}]")
}

fn with_ties(list: Str) -> Text { entry.replace(`"name"`, "\"ties\":{list},\"name\"") }

test "ties aren't part of a file's layout" {
  (plain, tied) = (parse_entries(entry)[0], parse_entries(tied_entry("4", "3", "12.005", "24"))[0])
  expect plain.ties is none and tied.layout == plain.layout
  expect tied.ties is some([_, _, third]) and third.east.hundredths == 1201
}

test "ties in one straight line are refused, by line numbers or on the ground" {
  (inline, crossline, east, north) = each(
    ("4", "2", "0", "1"),
    ("0", "0", "0", "1"),
    ("8000000000000000000", "4000000000000000000", "0", "1"),
    ("4", "3", "10", "20"),
    ("4", "3", "12.004", "24"),
  )

  expect refusal(tied_entry(inline, crossline, east, north)).contains("straight line")
}

test "a file has three whole ties, or none" {
  malformed = each(
    with_ties("null"),
    with_ties("[]"),
    with_ties("[{two_ties}]"),
    with_ties("[{two_ties},{two_ties}]"),
    tied_entry("4.5", "3", "0", "1"),
    tied_entry("4", "3", "100000001", "1"),
    tied_entry("4", "3", "0", `1,"depth":2`),
  )

  expect refusal(malformed).contains("ties")
}
