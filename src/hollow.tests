import file_details
import glue
import system { FakeDisk }
import ./fakes { FakeHoles, FakeSparse, NoHoles }
import ./layout { Axis, Layout }
import ./sparse { Sparse }

with Sparse = FakeSparse {}
with Fs, Disk, FileInfo, FileControl = FakeDisk.new(), Holes = FakeHoles { skips_zeros: true }

// Opens a source of six records, with a header and a trailer of two bytes each.
fn source_of(survey: io.Folder, contents: [u8]) -> Source {
  survey.save("a", contents)
  Source.open(survey, Layout {
    name: "a",
    header_bytes: 2,
    record_bytes: (contents.size - 4) / 6,
    trailer_bytes: 2,
    inlines: Axis { first: 1, last: 2 },
    crosslines: Axis { first: 1, last: 3 },
  })
}

fn records(start: Size, end: Size) -> SpanSet { SpanSet.of([Span { start, end }]) }

fn shown(copies: io.Folder) -> Text { copies.read("a").replace([0], ".").utf8_lossy() }

test "a copy starts with its headers, and grows in batches" {
  (survey, copies) = (io.Folder.open_or_create("survey"), io.Folder.open_or_create("copies"))
  from = source_of(survey, "HHaabbccddeeffTT")
  grant = grants.fake_folder()
  var update = Update.begin(copies, grant, create(copies, grant, from), SpanSet.empty())
  expect shown(copies) == "HH............TT"

  update.grow(grant, from, records(0, 1).union(records(2, 5)), batch_bytes: each(1, 3, 100))
  _ = update.finish()
  expect shown(copies) == "HHaa..ccddee..TT"
  expect coverage.load(copies, "a")?.records == records(0, 1).union(records(2, 5))
}

test "a stretch that's longer than a piece is copied whole" {
  (survey, copies) = (io.Folder.open_or_create("survey"), io.Folder.open_or_create("copies"))
  contents = List.filled_by(4 + 6 * (source.piece_bytes / 5), i => u8(i % 251))
  from = source_of(survey, contents)
  grant = grants.fake_folder()
  var update = Update.begin(copies, grant, create(copies, grant, from), SpanSet.empty())
  update.grow(grant, from, records(0, 6))
  expect copies.read("a") == contents
}

test "an update begins by freeing what isn't wanted, and what no map claims" {
  (survey, copies) = (io.Folder.open_or_create("survey"), io.Folder.open_or_create("copies"))
  from = source_of(survey, "HHaabbccddeeffTT")
  grant = grants.fake_folder()
  var interrupted = Update.begin(copies, grant, create(copies, grant, from), SpanSet.empty())
  interrupted.grow(grant, from, records(0, 4))
  interrupted.file.write_at(12, "ff")

  _ = Update.begin(copies, grant, interrupted.map, records(2, 6)).finish()
  expect shown(copies) == "HH....ccdd....TT"
  expect coverage.load(copies, "a")?.records == records(2, 4)
}

test "a full disk keeps the batches that were done, and gets back the one that wasn't" {
  (survey, copies) = (io.Folder.open_or_create("survey"), io.Folder.open_or_create("copies"))
  from = source_of(survey, List.filled(4 + 6 * 100_000, u8(7)))
  grant = grants.fake_folder()
  var update = Update.begin(copies, grant, create(copies, grant, from), SpanSet.empty())
  Fs.free_bytes = 350_000

  expect update.grow(grant, from, records(0, 6), batch_bytes: 200_000) fails io.Error {
    reason: :full,
    ..,
  }

  expect coverage.load(copies, "a")?.records == records(0, 2)
  expect copies.read("a").count(byte => byte == 7) == 4 + 200_000
}

test "a disk with no holes is refused before the draft is given its size" {
  (survey, copies) = (io.Folder.open_or_create("survey"), io.Folder.open_or_create("copies"))
  from = source_of(survey, "HHaabbccddeeffTT")
  with Holes = NoHoles {} {
    expect create(copies, grants.fake_folder(), from) fails glue.LibraryError { .. }
  }

  expect Disk.resize never called
  expect copies.list_names().is_empty()
}

// The mode that a copy gets, if its source has this mode and belongs to another group.
fn mode_of_copy(source_mode: Int) -> Int {
  (survey, copies) = (io.Folder.open_or_create("survey"), io.Folder.open_or_create("copies"))
  saved = source_of(survey, "HHaabbccddeeffTT")
  file_details.set_metadata(survey, "a", mode: source_mode, group: 1234)
  _ = create(copies, grants.fake_folder(), Source.open(survey, saved.layout))
  file_details.metadata_of(copies.open("a")).mode
}

test "a source that only its own group can read isn't opened to the copy's group" {
  expect mode_of_copy(0o640) == 0o600
}

test "everyone can read the copy of a source that everyone can read" {
  expect mode_of_copy(0o444) == 0o644
}

test "nobody has a right to a copy that they don't have to its source" {
  Fs.default_umask = 0
  (group, others, has_acl) = (each(0..8), each(0..8), each(true, false))
  if has_acl {
    FileInfo.read_attributes.answer_next(:ok([copy "system.posix_acl_access".bytes]))
  }

  mode = mode_of_copy(0o400 | (group << 3) | others)

  // Someone may be in either file's group, in both or in neither. An ACL may shut them out.
  for to_source in if has_acl { [0, 0] } else { [group, others] } {
    for to_copy in [(mode >> 3) & 7, mode & 7] { expect to_copy & ~to_source == 0 }
  }
}
