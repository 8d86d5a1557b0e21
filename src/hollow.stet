// Changes a hollow copy and its map, in an order that keeps the map true wherever the work stops.
import grants
import io
import ./coverage { Coverage }
import ./holes { HolePuncher }
import ./layout { Positive }
import ./links
import ./problem { Problem }
import ./source { Source }
import ./spans { Span, SpanSet }

// The map is saved after each batch, so an interruption loses no more work than this.
pub const default_batch_bytes = 256 << 20

// Makes a copy that has only the headers, and returns its map. It's a new file, so none of an
// earlier version's bytes can be left in it. `replacing` is the map of the copy that it replaces.
pub fn create(
  folder: io.Folder,
  grant: grants.Writable,
  from: Source,
  replacing: Coverage? = none,
) -> Coverage {
  // No copy is replaced from a hollow copy of an earlier version.
  proved require if from.map is some(offered) and replacing is some(held) {
    held.source.changed <= offered.source.changed
  }

  claim before coverage.save(_, map) { map.records.is_empty() and io.File.sync returned _ }
  claim before io.Folder.rename_new(_, _, _, _, _) {
    last coverage.save(_, saved) returned _ and saved.is_copy_of(from)
  }

  claim if succeeds { result.records.is_empty() and result.is_copy_of(from) }

  // The file that takes the copy's name was given every byte of the headers, and then synced.
  claim before io.File.sync(synced) {
    every offset: Int {
      if from.layout.is_header(offset) { was_written(synced, offset) }
    }
  }

  claim before put_in_place(_, renamed, name) {
    name == from.layout.name and any io.Folder.create_new(_, created) returned draft {
      created == renamed and was_synced(draft)
    }
  }

  claim if succeeds { put_in_place returned _ }

  // Nothing wipes the headers once they're written.
  claim before HolePuncher.punch(_, _, _, _) { not io.File.write_at called }
  claim before io.File.resize(_, size) { size == from.layout.file_size() }

  // On a disk with no holes, such as exFAT, it fails before the resize can fill that with zeros.
  claim before io.File.resize(_, _) {
    any HolePuncher.punch(_, _, _, freed) returned _ { spans.covers(freed, 0) }
  }

  // A write to the source that comes after a read is late enough to show in its times.
  claim before Source.read(_, _) { Source.wait_for_next_tick returned _ }

  // It changes files in no other way, and takes the name only from a copy that it replaces.
  claim before io.Folder.remove(_, removed) {
    if removed == from.layout.name {
      replacing is some(outdated) and outdated.has_recognized_copy(folder)
    }
  }

  claim never uses files except [
    files.read,
    io.Folder.remove,
    io.Folder.create_new,
    io.File.resize,
    io.File.sync,
    io.Folder.rename_new,
    copy_bytes,
    coverage.save,
    holes.punch,
  ]

  draft_name = from.layout.name + layout.draft_suffix
  folder.remove(draft_name)
  draft = folder.create_new(draft_name, replacing: none, mode: from.mode_for_copy())

  {
    holes.punch(grant, draft, [Span { start: 0, end: 1 }])
    draft.resize(from.layout.file_size())
    from.wait_for_next_tick()
    copy_headers(from, draft)
    draft.sync()

    map = Coverage {
      layout: from.layout,
      source: from.version,
      stamp: coverage.updating_stamp(draft),
      records: SpanSet.empty(),
    }

    // The old copy goes first, since a stop could leave it beside a map that doesn't recognize it.
    if replacing is some(outdated) {
      discard(folder, outdated)
    } else {
      // A save can't replace a leftover map that's read-only, or a link.
      coverage.remove(folder, from.layout.name)
    }

    coverage.save(folder, map)
    put_in_place(folder, draft_name, from.layout.name)
    map
  } catch e {
    folder.remove(draft_name) catch _ {}  // The first failure is the one to report.
    fail e
  }
}

// Removes a copy, and leaves it a map with no records.
fn discard(folder: io.Folder, held: Coverage) {
  claim before coverage.save(_, saved) { saved.records.is_empty() }
  claim before io.Folder.remove(_, _) { coverage.save returned _ }

  // The user may have saved work while the headers were fetched, or even while the map was saved.
  claim before coverage.save(_, _) { held.has_recognized_copy(folder) }
  claim before io.Folder.remove(_, removed) {
    removed == held.layout.name
      and after coverage.save returned _ { held.has_recognized_copy(folder) }
  }

  _ = held.open_copy(folder)
  coverage.save(folder, Coverage { ..held, records: SpanSet.empty() })
  _ = held.open_copy(folder)
  folder.remove(held.layout.name)
}

fn put_in_place(folder: io.Folder, draft_name: Str, name: Str) {
  claim if succeeds { io.Folder.rename_new(from: draft_name, to: name) returned _ }

  folder.rename_new(draft_name, name) catch io.Error { reason: :exists, .. } {
    // Someone else's file has arrived. With a map beside it, it would look like a hollow copy.
    coverage.remove(folder, name)
    fail Problem.not_a_copy
  }
}

// A copy that's being changed. Until it's finished, its map has an `updating` stamp.
pub type Update { folder: read io.Folder, file: io.File, pub readonly map: Coverage }

// Begins by freeing the records that aren't wanted, which makes room for the ones that are.
pub fn Update.begin(
  folder: io.Folder,
  grant: grants.Writable,
  held: Coverage,
  wanted: SpanSet,
) -> Update {
  claim if succeeds {
    result.map.layout == held.layout and result.map.source == held.source and every n: Int {
      result.map.records.has(n) == (held.records.has(n) and wanted.has(n))
    }
  }

  // The map gives a record up before its bytes go.
  claim before coverage.save(_, saved) {
    every n: Int {
      saved.records.has(n) == (held.records.has(n) and wanted.has(n))
    }
  }

  claim before HolePuncher.punch(_, _, _, freed) {
    if coverage.save called {
      last coverage.save(_, saved) returned _ and frees_just_unused(saved, freed)
    } else {
      frees_just_unused(held, freed) and any io.Folder.sync(synced, path) returned _ {
        synced.name == folder.name and path == ""
      }
    }
  }

  claim before holes.punch(_, punched, _) {
    any io.Folder.open_to_write(parent, name) returned opened {
      parent.name == folder.name and name == held.layout.name and identical(opened, punched)
    }
  }

  // It always frees what the new map leaves out, and changes the copy in no other way.
  claim if succeeds {
    last coverage.save(_, saved) returned _ and saved == result.map
  }

  claim if succeeds {
    after coverage.save returned _ { HolePuncher.punch returned _ }
  }

  claim never uses files except [
    files.read,
    io.Folder.open_to_write,
    io.Folder.sync,
    coverage.save,
    holes.punch,
  ]

  // Another file may have taken the copy's place since its map was loaded.
  claim before coverage.save(_, _) { Coverage.describes(held) returned true }
  claim before HolePuncher.punch(_, _, _, _) { Coverage.describes(held) returned true }

  file = folder.open_to_write(held.layout.name, create: false)
  if not held.describes(file) { fail Problem.copy_altered }

  // What an interrupted run left unclaimed may have taken the room that a new map needs. That run's
  // last map has to reach the disk first, since the one before it may claim more.
  if held.stamp is not :finished(_) {
    folder.sync()
    free_unused(grant, file, held)
  }

  map = Coverage {
    ..held,
    stamp: coverage.updating_stamp(file),
    records: held.records.intersection(wanted),
  }

  coverage.save(folder, map)

  // A link that was made since the caller looked may have the old map, which claims more.
  links.check(folder, held.layout.name)
  free_unused(grant, file, map)
  Update { folder, file, map }
}

spec fn frees_just_unused(map: Coverage, freed: [Span]) -> Bool {
  every offset: Int {
    spans.covers(freed, offset) == map.layout.is_unused(map.records, offset)
  }
}

// This punches every gap whole, and not just the records that were given up. That frees the blocks
// which they shared with older holes, and whatever an interrupted run wrote but never claimed.
fn free_unused(grant: grants.Writable, file: io.File, map: Coverage) {
  holes.punch(grant, file, map.layout.unused_bytes(map.records))
}

// Copies the wanted records that aren't there yet.
pub fn Update.grow(
  edit self,
  grant: grants.Writable,
  from: Source,
  wanted: SpanSet,
  batch_bytes: Positive = default_batch_bytes,
) {
  proved require @map.is_copy_of(from)
  proved require every n: Int {
    if wanted.has(n) { @map.records.has(n) or from.has(n) }
  }

  claim if succeeds {
    every n: Int {
      @map.records.has(n) == ((old @map).records.has(n) or wanted.has(n))
    }
  }

  // Nothing is fetched that isn't wanted, or that was there already.
  claim before Update.fetch(_, _, _, batch) {
    every n: Int {
      if batch.has(n) { wanted.has(n) and not (old @map).records.has(n) }
    }
  }

  claim never uses files except [Update.fetch]

  loop {
    invariant every n: Int {
      if (old @map).records.has(n) { @map.records.has(n) }
    }

    missing = wanted.without(@map.records)
    if missing.is_empty() { return }
    @fetch(grant, from, missing.lowest(batch_bytes.ceil_div(from.layout.record_bytes)))
  }
}

fn Update.fetch(edit self, grant: grants.Writable, from: Source, batch: SpanSet) {
  proved require @map.is_copy_of(from)
  proved require every n: Int {
    if batch.has(n) { from.has(n) }
  }

  claim @map.is_copy_of(from)
  claim if succeeds {
    every n: Int {
      @map.records.has(n) == ((old @map).records.has(n) or batch.has(n))
    }
  }

  // A map only gains records that have been copied, and then synced.
  claim before coverage.save(_, map) { are_gains_written(old @file, old @map.records, map) }
  claim before coverage.save(_, _) { was_synced(old @file) and Source.confirm_version returned _ }
  claim before io.File.write_at(_, _, _) { not io.File.sync called }
  claim before Source.read(_, _) { not Source.confirm_version called }
  claim never uses files except [files.read, copy_bytes, io.File.sync, coverage.save, holes.punch]
  claim before HolePuncher.punch(_, _, _, freed) {
    frees_just_unused(old @map, freed) and not coverage.save called
  }

  copy_records(from, @file, batch) catch e {
    // The batch may have filled the disk, which the other copies need too.
    free_unused(grant, @file, @map)
    fail e
  }

  @file.sync()
  from.confirm_version()
  @map.records = @map.records.union(batch)
  coverage.save(@folder, @map)
}

pub fn Update.finish(take self) -> Coverage {
  claim before coverage.save(_, saved) { saved == Coverage { ..old @map, stamp: saved.stamp } }
  claim if succeeds { last coverage.save(_, saved) returned _ and saved == result }
  claim never uses files except [files.read, io.File.sync, coverage.save]

  @file.sync()
  map = Coverage { ..@map, stamp: coverage.finished_stamp(@file) }
  coverage.save(@folder, map)
  map
}

// Makes the holes durable, but leaves the copy marked as interrupted.
pub fn Update.leave_unfinished(take self) -> Coverage {
  claim never uses files except [io.File.sync]

  @file.sync()
  @map
}

fn copy_headers(from: Source, to: io.File) {
  claim if succeeds {
    every offset: Int {
      if from.layout.is_header(offset) { was_written(to, offset) }
    }
  }

  headers = from.layout.headers()
  for at, header in headers {
    invariant every offset: Int {
      if spans.covers(headers[..at], offset) { was_written(to, offset) }
    }

    copy_bytes(from, to, header)
  }
}

fn copy_records(from: Source, to: io.File, records: SpanSet) {
  proved require every n: Int {
    if records.has(n) { from.has(n) }
  }

  claim if succeeds {
    every offset: Int {
      if from.layout.is_in(records.spans, offset) { was_written(to, offset) }
    }
  }

  for span in records.spans { copy_bytes(from, to, from.layout.bytes_of(span)) }
}

// Whether the file was given every byte of the records that the map has gained.
spec fn are_gains_written(to: io.File, had: SpanSet, map: Coverage) -> Bool {
  every offset: Int {
    if map.layout.is_in(map.records.spans, offset) {
      map.layout.is_in(had.spans, offset) or was_written(to, offset)
    }
  }
}

spec fn was_synced(file: io.File) -> Bool {
  any io.File.sync(synced) returned _ { synced.name == file.name }
}

spec fn was_written(to: io.File, offset: Int) -> Bool {
  any io.File.write_at(file, at, bytes) returned _ {
    file.name == to.name and at <= offset < at + bytes.size
  }
}

// The bytes pass through memory, and not by copy_file_range, so that those of a changed source are
// stopped before they reach the copy.
fn copy_bytes(from: Source, to: io.File, span: Span) {
  proved require from.has_bytes(span.start, span.end)
  claim never uses files except [files.read, io.File.write_at]
  claim before io.File.write_at(_, at, written) {
    last Source.read(_, piece) returned bytes and piece.start == at and bytes == written
  }

  claim before io.File.write_at(_, at, written) {
    span.start <= at and at + written.size <= span.end
  }

  claim if succeeds {
    every offset in span.start..span.end { was_written(to, offset) }
  }

  var start = span.start
  while start < span.end {
    end = min(start + source.piece_bytes, span.end)
    to.write_at(start, from.read(Span { start, end }))
    start = end
  }
}
