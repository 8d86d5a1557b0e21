import system { FakeDisk }
import ./layout { Axis }

with Fs, Disk, FileInfo, FileControl = FakeDisk.new()

fn four_records() -> Layout {
  axis = Axis { first: 1, last: 2 }
  Layout { name: "a", header_bytes: 2, record_bytes: 1, inlines: axis, crosslines: axis }
}

fn folder_with(contents: Str) -> io.Folder {
  folder = io.Folder.open_or_create("survey")
  folder.save("a", contents)
  folder
}

test "a source gives the bytes at an offset" {
  folder = folder_with("HHabcd")
  expect Source.open(folder, four_records()).read(Span { start: 3, end: 5 }) == "bc".bytes
}

test "a source that doesn't fit its layout is refused" {
  folder = folder_with("HHabcde")
  expect Source.open(folder, four_records()) fails Problem.wrong_size(6, 7)
}

test "a hollow copy can't be a source" {
  folder = folder_with("HHabcd")
  folder.save("a.coverage.json", "")
  expect Source.open(folder, four_records()) fails Problem.source_is_hollow
}

test "a source that's open for writing is refused" {
  folder = folder_with("HHabcd")
  _writer = folder.open_to_write("a")
  expect Source.open(folder, four_records()) fails Problem.source_is_being_written
}

test "a change is noticed even if the writer puts the time back" {
  folder = folder_with("HHabcd")
  source = Source.open(folder, four_records())
  source.wait_for_next_tick()
  folder.open_to_write("a").write_at(5, "X")
  file_details.set_times("survey/a", source.version.modified, source.version.modified)

  expect source.read(Span { start: 2, end: 3 }) fails Problem.source_changed
  expect source.confirm_version() fails Problem.source_changed
}
