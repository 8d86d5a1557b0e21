import system { FakeDisk }
import ./layout { Axis, Layout }

with Fs, Disk, FileInfo, FileControl = FakeDisk.new()

// Opens a source of six records, with a header and a trailer of two bytes each.
fn source_of(survey: io.Folder, contents: [u8]) -> Source {
  survey.save("a", contents)
  Source.open(survey, Layout {
    name: "a",
    header_bytes: 2,
    record_bytes: (contents.size - 4) / 6,
    trailer_bytes: 2,
    inlines: Axis { first: 1, last: 2 },
    crosslines: Axis { first: 1, last: 3 },
  })
}

fn records(start: Size, end: Size) -> SpanSet { SpanSet.of([Span { start, end }]) }

fn shown(copies: io.Folder) -> Text { copies.read("a").replace([0], ".").utf8_lossy() }

test "a copy starts with its headers, and grows in batches" {
  (survey, copies) = (io.Folder.open_or_create("survey"), io.Folder.open_or_create("copies"))
  from = source_of(survey, "HHaabbccddeeffTT")
  var update = Update.begin(copies, create(copies, from))
  expect shown(copies) == "HH............TT"

  update.grow(from, records(0, 1).union(records(2, 5)), batch_bytes: each(1, 3, 100))
  update.finish()
  expect shown(copies) == "HHaa..ccddee..TT"
  expect coverage.load(copies, "a")?.records == records(0, 1).union(records(2, 5))
}

test "a stretch that's longer than a piece is copied whole" {
  (survey, copies) = (io.Folder.open_or_create("survey"), io.Folder.open_or_create("copies"))
  contents = List.filled_by(4 + 6 * (piece_bytes / 5), i => u8(i % 251))
  from = source_of(survey, contents)
  var update = Update.begin(copies, create(copies, from))
  update.grow(from, records(0, 6))
  expect copies.read("a") == contents
}
