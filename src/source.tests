import glue
import system { FakeDisk }
import ./fakes { FakeFinder }
import ./folders { two_inlines }
import ./spans { SpanSet }
import ./sparse { HoleFinder }

with HoleFinder = FakeFinder {}
with Fs, Disk, FileInfo, FileControl = FakeDisk.new()

const four_records = two_inlines(crosslines: 2, header_bytes: 2, record_bytes: 1)

fn folder_with(contents: Str) -> io.Folder {
  folder = io.Folder.open_or_create("survey")
  folder.save("a", contents)
  folder
}

test "a source gives the bytes at an offset" {
  folder = folder_with("HHabcd")
  expect Source.open_full(folder, four_records).read(Span { start: 3, end: 5 }) == "bc".bytes
}

test "a source that doesn't fit its layout is refused" {
  folder = folder_with("HHabcde")
  expect Source.open_full(folder, four_records) fails Problem.wrong_size(6, 7)
}

test "a hollow copy doesn't pass for a full file" {
  folder = folder_with("HHabcd")
  folder.save("a.coverage.json", "")
  expect Source.open_full(folder, four_records) fails Problem.source_is_hollow
}

data StaleDisk {}

StaleDisk is HoleFinder {
  fn has_holes(self, _path: [u8], _inode: Int) -> Bool {
    fail glue.LibraryError { message: "Stale file handle" }
  }
}

test "a source whose disk can't be asked about holes is refused, unless they're allowed"
    with HoleFinder = StaleDisk {} {
  folder = folder_with("HHabcd")
  expect Source.open_full(folder, four_records, allow_holes: true) succeeds
  expect Source.open_full(folder, four_records) fails Problem.holes_unknown("Stale file handle")
}

test "a source that's open for writing is refused" {
  folder = folder_with("HHabcd")
  _writer = folder.open_to_write("a")
  expect Source.open_full(folder, four_records) fails Problem.source_is_being_written
}

test "a change is noticed even if the writer puts the time back" {
  folder = folder_with("HHabcd")
  source = Source.open_full(folder, four_records)
  source.wait_for_next_tick()
  folder.open_to_write("a").write_at(5, "X")
  file_details.set_times("survey/a", source.version.modified, source.version.modified)

  expect source.read(Span { start: 2, end: 3 }) fails Problem.source_changed
  expect source.confirm_version() fails Problem.source_changed
}

test "confirming a version looks the name up again" {
  folder = folder_with("HHabcd")
  source = Source.open_full(folder, four_records)
  expect source.confirm_version() succeeds

  // The open file goes on answering, as it would from NFS's cache.
  Fs.denied = ["survey/a"]
  expect source.read(Span { start: 2, end: 3 }) == "a".bytes
  expect source.confirm_version() fails io.Error { reason: :denied, .. }
}

test "a source that's cut short has changed" {
  folder = folder_with("HHabcd")
  source = Source.open_full(folder, four_records)
  folder.open_to_write("a").resize(4)
  expect source.read(Span { start: 3, end: 5 }) fails Problem.source_changed
}

test "the wait outlasts a tick of the source's clock" {
  // Linux's clock for files ticks at least every 10 ms, and FAT keeps only every other second.
  (subsecond_nanos, tick) = each((1, 10ms), (0, 2s))
  folder = folder_with("HHabcd")
  var source = Source.open_full(folder, four_records)
  source.own_version.changed.subsecond_nanos = subsecond_nanos

  start = Clock.monotonic()
  source.wait_for_next_tick()
  expect Clock.monotonic() - start >= tick
}

test "a wait that's cut short fails" {
  folder = folder_with("HHabcd")
  source = Source.open_full(folder, four_records)
  expect tasks.limit_waits(1ms, () => source.wait_for_next_tick()) fails io.Error {
    reason: :canceled,
    ..,
  }
}

test "a symbolic link can't be a source" {
  _ = folder_with("HHabcd")
  links = io.Folder.open_or_create("links")
  file_details.make_symlink("../survey/a", "links/a")
  expect Source.open_full(links, four_records) fails io.Error { reason: :link, .. }
}

// Makes the file a hollow copy that holds the middle two records, and returns its map.
fn make_hollow(folder: io.Folder) -> Coverage {
  folder.save("a", "HH\0bc\0")
  time = FileTime.from_seconds(5)
  map = Coverage {
    layout: four_records,
    source: Version { size: 6, inode: 7, modified: time, changed: time },
    stamp: coverage.finished_stamp(folder.open("a")),
    records: SpanSet.of([Span { start: 1, end: 3 }]),
  }

  coverage.save(folder, map)
  _ = tasks.sleep(1s)
  map
}

test "a hollow source has the version of the survey file that it was made from" {
  folder = io.Folder.open_or_create("desk")
  map = make_hollow(folder)
  source = Source.open_hollow(folder, four_records)
  expect source.version == map.source and source.read(Span { start: 3, end: 5 }) == "bc".bytes
  expect source.confirm_version() succeeds
}

test "a hollow source with another layout is refused as that, even if its size is wrong too" {
  folder = io.Folder.open_or_create("desk")
  _ = make_hollow(folder)
  other = each(
    Layout { ..four_records, sorted_by: :crossline },
    Layout { ..four_records, header_bytes: 3 },
  )

  expect Source.open_hollow(folder, other) fails Problem.source_has_other_layout
}

test "a hollow source is refused if its map doesn't recognize it" {
  folder = io.Folder.open_or_create("desk")
  _ = make_hollow(folder)
  folder.save(each("a", "a.coverage.json"), "HHabcd")
  expect Source.open_hollow(folder, four_records) fails Problem.source_unrecognized
}

test "a hollow source that's open for writing is refused" {
  folder = io.Folder.open_or_create("desk")
  _ = make_hollow(folder)
  _writer = folder.open_to_write("a")
  expect Source.open_hollow(folder, four_records) fails Problem.source_is_being_written
}

test "a trim of an open hollow source shows in its map, and then in its file" {
  folder = io.Folder.open_or_create("desk")
  map = make_hollow(folder)
  source = Source.open_hollow(folder, four_records)
  coverage.save(folder, Coverage { ..map, records: SpanSet.empty() })
  expect source.confirm_version() fails Problem.source_in_use

  folder.open_to_write("a").write_at(3, [0, 0])
  expect source.read(Span { start: 3, end: 5 }) fails Problem.source_in_use
}
