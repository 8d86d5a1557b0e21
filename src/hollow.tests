import file_details
import glue
import system { FakeDisk }
import ./fakes { FakePuncher, FakeFinder, NoHoles }
import ./folders { Folders, records, two_inlines }
import ./layout { Layout }
import ./sparse { HoleFinder }

with HoleFinder = FakeFinder {}

with Fs, Disk, FileInfo, FileControl = FakeDisk.new(),
  HolePuncher = FakePuncher { skips_zeros: true }

const six_records = two_inlines(crosslines: 3, header_bytes: 2, record_bytes: 2, trailer_bytes: 2)
const lettered = "HHaabbccddeeffTT"

fn Folders.new_copy(self, from: Source) -> Coverage { create(@copies, @grant, from) }

fn shown(copies: io.Folder) -> Text { copies.read("a").replace([0], ".").utf8_lossy() }

test "a copy starts with its headers, and grows in batches" {
  disk = Folders()
  from = disk.source_of(six_records, lettered)
  var update = Update.begin(disk.copies, disk.grant, disk.new_copy(from), SpanSet.empty())
  expect shown(disk.copies) == "HH............TT"

  update.grow(disk.grant, from, records(0, 1).union(records(2, 5)), batch_bytes: each(1, 3, 100))
  _ = update.finish()
  expect shown(disk.copies) == "HHaa..ccddee..TT"
  expect coverage.load(disk.copies, "a")?.records == records(0, 1).union(records(2, 5))
}

test "a stretch that's longer than a piece is copied whole" {
  disk = Folders()
  described = Layout { ..six_records, record_bytes: source.piece_bytes / 5 }
  contents = List.filled_by(described.file_size(), i => u8(i % 251))
  from = disk.source_of(described, contents)
  var update = Update.begin(disk.copies, disk.grant, disk.new_copy(from), SpanSet.empty())
  update.grow(disk.grant, from, records(0, 6))
  expect disk.copies.read("a") == contents
}

test "an update begins by freeing what isn't wanted, and what no map claims" {
  disk = Folders()
  from = disk.source_of(six_records, lettered)
  var interrupted = Update.begin(disk.copies, disk.grant, disk.new_copy(from), SpanSet.empty())
  interrupted.grow(disk.grant, from, records(0, 4))
  interrupted.file.write_at(12, "ff")

  _ = Update.begin(disk.copies, disk.grant, interrupted.map, records(2, 6)).finish()
  expect shown(disk.copies) == "HH....ccdd....TT"
  expect coverage.load(disk.copies, "a")?.records == records(2, 4)
}

test "a full disk keeps the batches that were done, and gets back the one that wasn't" {
  disk = Folders()
  described = Layout { ..six_records, record_bytes: 100_000 }
  from = disk.source_of(described, List.filled(described.file_size(), u8(7)))
  var update = Update.begin(disk.copies, disk.grant, disk.new_copy(from), SpanSet.empty())
  Fs.free_bytes = 350_000

  expect update.grow(disk.grant, from, records(0, 6), batch_bytes: 200_000) fails io.Error {
    reason: :full,
    ..,
  }

  expect coverage.load(disk.copies, "a")?.records == records(0, 2)
  expect disk.copies.read("a").count(byte => byte == 7) == 4 + 200_000
}

test "a disk with no holes is refused before the draft is given its size" {
  disk = Folders()
  from = disk.source_of(six_records, lettered)
  with HolePuncher = NoHoles {} { expect disk.new_copy(from) fails glue.LibraryError { .. } }

  expect Disk.resize never called
  expect disk.copies.list_names().is_empty()
}

// The mode that a copy gets, if its source has this mode and belongs to another group.
fn mode_of_copy(source_mode: Int) -> Int {
  disk = Folders()
  saved = disk.source_of(six_records, lettered)
  file_details.set_metadata(disk.survey, "a", mode: source_mode, group: 1234)
  _ = disk.new_copy(Source.open_full(disk.survey, saved.layout))
  file_details.metadata_of(disk.copies.open("a")).mode
}

test "a source that only its own group can read isn't opened to the copy's group" {
  expect mode_of_copy(0o640) == 0o600
}

test "everyone can read the copy of a source that everyone can read" {
  expect mode_of_copy(0o444) == 0o644
}

test "nobody has a right to a copy that they don't have to its source" {
  Fs.default_umask = 0
  (group, others, has_acl) = (each(0..8), each(0..8), each(true, false))
  if has_acl {
    FileInfo.read_attributes.answer_next(:ok([copy "system.posix_acl_access".bytes]))
  }

  mode = mode_of_copy(0o400 | (group << 3) | others)

  // Someone may be in either file's group, in both or in neither. An ACL may shut them out.
  for to_source in if has_acl { [0, 0] } else { [group, others] } {
    for to_copy in [(mode >> 3) & 7, mode & 7] { expect to_copy & ~to_source == 0 }
  }
}
