import system { FakeDisk }
import ./layout { Axis }

with Fs, Disk, FileInfo, FileControl = FakeDisk.new()

fn four_records() -> Layout {
  axis = Axis { first: 1, last: 2 }
  Layout { name: "a", header_bytes: 2, record_bytes: 1, inlines: axis, crosslines: axis }
}

fn folder_with(contents: Str) -> io.Folder {
  folder = io.Folder.open_or_create("survey")
  folder.save("a", contents)
  folder
}

test "a source gives the bytes at an offset" {
  folder = folder_with("HHabcd")
  expect Source.open(folder, four_records()).read(Span { start: 3, end: 5 }) == "bc".bytes
}

test "a source that doesn't fit its layout is refused" {
  folder = folder_with("HHabcde")
  expect Source.open(folder, four_records()) fails Problem.wrong_size(6, 7)
}

test "a hollow copy can't be a source" {
  folder = folder_with("HHabcd")
  folder.save("a.coverage.json", "")
  expect Source.open(folder, four_records()) fails Problem.source_is_hollow
}

test "a source that's open for writing is refused" {
  folder = folder_with("HHabcd")
  _writer = folder.open_to_write("a")
  expect Source.open(folder, four_records()) fails Problem.source_is_being_written
}

test "a change is noticed even if the writer puts the time back" {
  folder = folder_with("HHabcd")
  source = Source.open(folder, four_records())
  source.wait_for_next_tick()
  folder.open_to_write("a").write_at(5, "X")
  file_details.set_times("survey/a", source.version.modified, source.version.modified)

  expect source.read(Span { start: 2, end: 3 }) fails Problem.source_changed
  expect source.confirm_version() fails Problem.source_changed
}

test "confirming a version looks the name up again" {
  folder = folder_with("HHabcd")
  source = Source.open(folder, four_records())
  expect source.confirm_version() succeeds

  // The open file goes on answering, as it would from NFS's cache.
  Fs.denied = ["survey/a"]
  expect source.read(Span { start: 2, end: 3 }) == "a".bytes
  expect source.confirm_version() fails io.Error { reason: :denied, .. }
}

test "a source that's cut short has changed" {
  folder = folder_with("HHabcd")
  source = Source.open(folder, four_records())
  folder.open_to_write("a").resize(4)
  expect source.read(Span { start: 3, end: 5 }) fails Problem.source_changed
}

test "the wait outlasts a tick of the source's clock" {
  // Linux's clock for files ticks at least every 10 ms, and FAT keeps only every other second.
  (subsecond_nanos, tick) = each((1, 10ms), (0, 2s))
  folder = folder_with("HHabcd")
  var source = Source.open(folder, four_records())
  source.version.changed.subsecond_nanos = subsecond_nanos

  start = Clock.monotonic()
  source.wait_for_next_tick()
  expect Clock.monotonic() - start >= tick
}

test "a wait that's cut short fails" {
  folder = folder_with("HHabcd")
  source = Source.open(folder, four_records())
  expect tasks.limit_waits(1ms, () => source.wait_for_next_tick()) fails io.Error {
    reason: :canceled,
    ..,
  }
}

test "a symbolic link can't be a source" {
  _ = folder_with("HHabcd")
  links = io.Folder.open_or_create("links")
  file_details.make_symlink("../survey/a", "links/a")
  expect Source.open(links, four_records()) fails io.Error { reason: :link, .. }
}
