import file_details
import system { FakeDisk, FileTime }
import ./fakes { FakePuncher, FakeFinder }
import ./folders { Folders, first, interrupt, records, sync_into, two_inlines }
import ./holes { HolePuncher }
import ./sparse { HoleFinder }

with HoleFinder = FakeFinder {}
with Fs, Disk, FileInfo, FileControl = FakeDisk.new(), HolePuncher = FreeingPuncher {}

// Gives the disk back the space of the bytes that it clears.
data FreeingPuncher {}

FreeingPuncher is HolePuncher {
  fn punch(self, folder: grants.Writable, path: [u8], inode: Int, freed: [Span]) {
    had = fetched_bytes()
    with HolePuncher = FakePuncher { skips_zeros: true } {
      HolePuncher.punch(folder, path, inode, freed)
    }

    Fs.free_bytes += had - fetched_bytes()
  }
}

// Every byte of the source is this one, which no map has.
const sample: u8 = 7

// How many of the source's bytes are in the folder of copies.
fn fetched_bytes() -> Int {
  var total = 0
  for path, contents in Fs.files {
    if path.starts_with("copies/") { total += contents.count(byte => byte == sample) }
  }

  total
}

// A header and six records. Each is larger than a map.
const six_records = two_inlines(crosslines: 3, header_bytes: 1000, record_bytes: 1000)
const samples = List.filled(7 * 1000, sample)

test "a copy can be trimmed after a sync whose records just filled the disk" {
  disk = Folders()
  from = disk.source_of(six_records, samples)
  _ = sync_into(disk.copies, from, first(2))
  Fs.free_bytes = 4100
  expect sync_into(disk.copies, from, first(6)) fails io.Error { reason: :full, .. }

  held = coverage.load_existing(disk.copies, "a")
  expect trim(held, disk.copies, disk.grant, first(1)).map.records == first(1)
}

test "wherever a sync stops, the space that it wasted lets the copy shrink on a full disk" {
  disk = Folders()
  from = disk.source_of(six_records, samples)
  _ = sync_into(disk.copies, from, first(3))

  // Every later change fails too, so that it can't clean up, as if it had been killed.
  passed = each(0..=60)
  Fs.failing_changes = List.filled_by(20, i => if i == 0 { passed } else { 0 })
  _ = sync_into(disk.copies, from, first(each(2, 6))) catch _ { expect passed < 60 }
  Fs.failing_changes = []

  held = coverage.load_existing(disk.copies, "a")
  wasted = fetched_bytes() - 1000 * (1 + held.records.count())
  Fs.free_bytes = max(1000 - wasted, 0)
  shrunk = if each(true, false) {
    trim(held, disk.copies, disk.grant, first(1))
  } else {
    sync_into(disk.copies, from, first(1))
  }

  expect shrunk.map.records == first(1) and fetched_bytes() == 2000
  expect verify(shrunk.map, disk.copies, from) succeeds
}

test "a sync that fails to make a copy keeps no space for it" {
  disk = Folders()
  from = disk.source_of(six_records, samples)
  passed = each(0..=60)
  Fs.failing_changes = [passed]
  _ = sync_into(disk.copies, from, first(0)) catch _ { expect passed < 60 }
  expect fetched_bytes() == if disk.copies.exists("a") { 1000 } else { 0 }
}

type Leftover = nothing | read_only | unreadable | symlink | dangling_symlink | hard_link | pipe

// Leaves this under a name in the folder of copies. A link leads to the file named notes.
fn Leftover.leave_as(self, name: Str) {
  path: Path = "copies/{name}"
  match self {
    :nothing => {}
    :read_only | :unreadable => {
      io.save(path, "left over")
      file_details.chmod(path, if self is :read_only { 0o444 } else { 0 })
    }
    :symlink => file_details.make_symlink("../notes", path)
    :dangling_symlink => file_details.make_symlink("../nowhere", path)
    :hard_link => file_details.make_hard_link("notes", path)
    :pipe => file_details.make_pipe(path, 0o600)
  }
}

test "whatever is left as a missing copy's map or draft, it's made, and no other file changes" {
  disk = Folders()
  io.save("notes", "my notes")
  for name in ["a.coverage.json", "a.hollow-draft"] { each(Leftover.all).leave_as(name) }

  from = disk.source_of(six_records, samples)
  made = sync_into(disk.copies, from, first(2), each(false, true))
  expect made.map.records == first(2) and coverage.load(disk.copies, "a") == made.map
  expect io.read_text("notes") == "my notes" and not io.exists("nowhere")
}

type Length = Int where 0 <= it <= 2

// A header, a record or a trailer. Each Bool says whether one of its bytes is zero.
data Part { in_source: [Bool; 3], in_copy: [Bool; 3]?, is_held: Bool }

fn bytes_for(zeros: [Bool], size: Int) -> List<u8> {
  zeros[..size].map(is_zero => if is_zero { u8(0) } else { sample })
}

test "an interrupted copy is refused just if a part that it claims has become all zeros" (
  lengths: [Length; 3],
  parts: [Part; 8],
  refresh: Bool,
) {
  var original = List<u8>(), changed = List<u8>(), claimed = List<Span>(), has_lost = false
  for at, part in parts {
    size = if at == 0 { lengths[0] } else if at == 7 { lengths[2] } else { lengths[1] + 1 }
    before = bytes_for(part.in_source, size)
    after = bytes_for(part.in_copy else part.in_source, size)
    original.extend(before)
    changed.extend(after)
    if at is 1..=6 {
      if not part.is_held { continue }
      claimed.push(Span { start: at - 1, end: at })
    }

    if before.has(sample) and not after.has(sample) { has_lost = true }
  }

  disk = Folders()
  from = disk.source_of(two_inlines(3, lengths[0], lengths[1] + 1, lengths[2]), original)
  _ = sync_into(disk.copies, from, SpanSet.of(claimed))
  _ = interrupt(disk.copies, SpanSet.of(claimed))
  disk.copies.open_to_write("a").write_at(0, changed)

  if has_lost {
    changes = Fs.changes_tried
    expect sync_into(disk.copies, from, first(3), refresh) fails Problem
    expect Fs.changes_tried == changes
  } else {
    expect sync_into(disk.copies, from, first(3), refresh).had == SpanSet.of(claimed)
  }
}

test "a hollow source has to have just the wanted records that the copy doesn't" {
  disk = Folders()
  full = disk.source_of(six_records, samples)
  _ = sync_into(disk.desk, full, records(2, 4))
  from = Source.open_hollow(disk.desk, full.layout)
  expect sync_into(disk.copies, from, first(4)) fails Problem.source_lacks(2)
  expect disk.copies.list_names().is_empty()

  _ = sync_into(disk.copies, full, first(2))
  (changes, refresh) = (Fs.changes_tried, each(true, false))
  expect sync_into(disk.copies, from, records(1, 5), refresh) fails Problem.source_lacks(1)
  expect Fs.changes_tried == changes

  grown = sync_into(disk.copies, from, first(4), refresh)
  expect grown.had == first(2) and grown.map.records == first(4)
  expect verify(grown.map, disk.copies, full) succeeds
}

test "a refresh keeps the old copy if a hollow source can't fill the new one" {
  disk = Folders()
  _ = sync_into(disk.copies, disk.source_of(six_records, samples), first(3))
  full = disk.source_of(six_records, samples)
  _ = sync_into(disk.desk, full, first(2))

  (from, changes) = (Source.open_hollow(disk.desk, full.layout), Fs.changes_tried)
  expect sync_into(disk.copies, from, first(2)) fails Problem.source_changed
  expect sync_into(disk.copies, from, first(3), refresh: true) fails Problem.source_lacks(1)
  expect Fs.changes_tried == changes
  expect sync_into(disk.copies, from, first(2), refresh: true).map.source == full.version
}

test "a source is refused for its age just if it's hollow, and its survey's ctime is earlier" {
  disk = Folders()
  full = disk.source_of(six_records, samples)
  _ = sync_into(disk.desk, full, first(2))

  // The copy is of another file, whose mtime is on the other side from its ctime.
  var held = sync_into(disk.copies, full, first(2)).map
  nanos = full.version.changed.to_nanos() else panic("the fake disk's time is recent")
  lead = each(-1_000_000_000, -1, 0, 1, 1_000_000_000)
  held.source.inode += 1
  held.source.changed = FileTime.from_nanos(nanos + lead)
  held.source.modified = FileTime.from_nanos(nanos - lead)
  held.layout.sorted_by = each(:inline, :crossline)
  coverage.save(disk.copies, held)

  (is_hollow, changes) = (each(true, false), Fs.changes_tried)
  from = if is_hollow {
    Source.open_hollow(disk.desk, full.layout)
  } else {
    Source.open_full(disk.survey, full.layout)
  }

  if is_hollow and lead > 0 {
    expect sync_into(disk.copies, from, first(2), each(true, false)) fails Problem.source_outdated
    expect Fs.changes_tried == changes
  } else {
    expect sync_into(disk.copies, from, first(2)) fails Problem.source_changed
    expect sync_into(disk.copies, from, first(2), refresh: true).map.source == full.version
  }
}

test "a hollow source isn't changed through a hard link to it" {
  disk = Folders()
  full = disk.source_of(six_records, samples)
  _ = sync_into(disk.desk, full, first(4))
  for name in disk.desk.list_names() { file_details.make_hard_link("desk/{name}", "copies/{name}") }

  (from, changes) = (Source.open_hollow(disk.desk, full.layout), Fs.changes_tried)
  expect sync_into(disk.copies, from, first(1), each(true, false)) fails Problem.copy_is_source
  expect Fs.changes_tried == changes
}

test "a draft that a killed rename left as a hard link doesn't count, and hides no other" {
  disk = Folders()
  from = disk.source_of(six_records, samples)
  _ = hollow.create(disk.copies, disk.grant, from)
  file_details.make_hard_link_in(disk.copies, "a", "a.hollow-draft")
  expect sync_into(disk.copies, from, first(2)) succeeds

  file_details.make_hard_link_in(disk.copies, "a", "backup")
  if each(false, true) { disk.copies.save("a.hollow-draft", "another file") }
  expect sync_into(disk.copies, from, first(1)) fails Problem.copy_linked
}

// Parts are numbered from the header, which is 0.
fn wipe(path: Path, part: Size) {
  io.open_to_write(path).write_at(part * 1000, List.filled(1000, u8(0)))
}

test "an interrupted source serves unless a part that's needed is all zeros" {
  disk = Folders()
  full = disk.source_of(six_records, samples)
  _ = sync_into(disk.desk, full, first(4))
  _ = interrupt(disk.desk, first(4))
  part = each(0..=4)
  wipe("desk/a", part)

  had = each(0, 1)
  if had > 0 { _ = sync_into(disk.copies, full, first(had)) }
  (from, changes) = (Source.open_hollow(disk.desk, full.layout), Fs.changes_tried)
  if part == 0 or had < part <= 3 {
    expect sync_into(disk.copies, from, first(3)) fails Problem.source_in_doubt
    expect Fs.changes_tried == changes
  } else {
    expect verify(sync_into(disk.copies, from, first(3)).map, disk.copies, full) succeeds
  }
}

test "only zeros that a finished source holds clear those of an interrupted copy" {
  disk = Folders()
  _ = disk.source_of(six_records, samples)
  (is_dead, is_held, is_finished) = (each(true, false), each(true, false), each(true, false))
  if is_dead { wipe("survey/a", 3) }
  full = Source.open_full(disk.survey, six_records)

  at_desk = first(if is_held { 3 } else { 2 })
  _ = sync_into(disk.desk, full, at_desk)
  if not is_finished { _ = interrupt(disk.desk, at_desk) }

  _ = sync_into(disk.copies, full, first(4))
  _ = interrupt(disk.copies, first(4))
  wipe("copies/a", 3)
  (from, changes) = (Source.open_hollow(disk.desk, full.layout), Fs.changes_tried)
  if is_held and is_finished and is_dead {
    expect sync_into(disk.copies, from, first(4)).had == first(4)
    return
  }

  refresh = each(true, false)
  if is_held and is_finished {
    expect sync_into(disk.copies, from, first(4), refresh) fails Problem.part_lost
  } else {
    expect sync_into(disk.copies, from, first(4), refresh) fails Problem.part_in_doubt
  }

  expect Fs.changes_tried == changes
}
