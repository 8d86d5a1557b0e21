// What the commands do to one file. The caller holds the lock on the folder of copies.
import grants
import io
import ./coverage { Coverage }
import ./hollow { Update }
import ./links
import ./losses
import ./problem { Problem }
import ./source { Source }
import ./spans { Span, SpanSet }
import ./ties { Ties }

// A copy's map after a command, and the records that it started from.
pub data Change { had: SpanSet, map: Coverage }

// Makes the copy of `from` hold the wanted records, and leaves the ties with it.
pub fn sync(
  from: Source,
  copies: io.Folder,
  grant: grants.Writable,
  wanted: SpanSet,
  refresh: Bool,
  tied: Ties?,
) -> Change {
  // The result is a finished copy of this source, with the new ties and just the wanted records.
  claim if succeeds {
    result.map.is_copy_of(from)
      and result.map.stamp is :finished(_)
      and result.map.ties == tied
      and every n: Int { result.map.records.has(n) == wanted.has(n) }
  }

  claim if succeeds { is_on_disk(result.map) }

  // The other claims follow the order of the work. First, a copy with a second hard link is neither
  // changed nor reported as synced.
  claim before hollow.create(_, _, _, _) { is_new_or_unlinked(copies, from) }
  claim before Update.begin(_, _, _, _) { is_new_or_unlinked(copies, from) }
  claim if succeeds { is_new_or_unlinked(copies, from) }

  // A file is only replaced on request, only if its map recognizes it, and only if it's out of
  // date.
  claim before hollow.create(folder, _, copied, replacing) {
    coverage.was_loaded(folder, copied.layout.name) and may_replace(replacing, from, refresh)
  }

  claim before io.Folder.remove(_, removed) {
    if removed == from.layout.name { refresh and not coverage.load returned none }
  }

  // Nothing is made, replaced or freed unless the source can give all that the copy then lacks.
  claim before hollow.create(_, _, _, _) { can_supply(from, SpanSet.empty(), wanted) }
  claim before Update.begin(_, _, begun, _) { can_supply(from, begun.records, wanted) }

  // An interrupted copy isn't changed if it has lost anything, and no other is read to find out.
  claim before losses.check(checked, _, _) { checked.stamp is not :finished(_) }
  claim before Update.begin(_, _, resumed, _) {
    resumed.stamp is :finished(_)
      or hollow.create returned _
      or losses.are_ruled_out(resumed, copies, from)
  }

  // Whatever its ties were, it gets the new ones, and no record that's still wanted is given up or
  // fetched again.
  claim before Update.begin(_, _, begun, _) { begun.ties == tied }
  claim before Update.grow(growing, _, _, _, _) { keeps_wanted(growing.map, from, wanted) }

  // Records never join those of another version, or those that another layout placed.
  claim before Update.grow(growing, _, reading, _, _) {
    growing.map.source == reading.version and growing.map.layout == reading.layout
  }

  // The copy is judged first, then the source, and last what an interrupted copy has lost.
  start = choose_start(from, copies, refresh)
  check_source(from, if start is :reuse(found) { found.records } else { SpanSet.empty() }, wanted)
  held = match take start {
    :create(replacing) => hollow.create(copies, grant, from, replacing)
    :reuse(found) => {
      if found.stamp is not :finished(_) {
        losses.check(found, copies, from)
        prove losses.are_ruled_out(found, copies, from)
      }

      found
    }
  }

  if is_up_to_date(held, wanted) and held.ties == tied { return Change { had: wanted, map: held } }

  // The ties go into the first map, or a trim after an interruption would free what they select.
  var update = Update.begin(copies, grant, Coverage { ..held, ties: tied }, wanted)
  update.grow(grant, from, wanted)
  Change { had: held.records, map: update.finish() }
}

// What a sync starts from: the copy that's there, or a new one.
type Start = reuse(Coverage) | create(replacing: Coverage?)

// Fails if the file under the copy's name can be neither reused nor replaced.
fn choose_start(from: Source, copies: io.Folder, refresh: Bool) -> Start {
  claim if succeeds {
    coverage.was_loaded(copies, from.layout.name) and is_new_or_unlinked(copies, from)
  }

  claim if succeeds and result is :create(replacing) { may_replace(replacing, from, refresh) }
  claim if succeeds and result is :reuse(held) {
    held.is_copy_of(from) and last coverage.load returned found and found == held
  }

  name = from.layout.name
  found = coverage.load(copies, name) else return :create(none)
  if from.map is not none and from.is_same_file(copies.open(name)) { fail Problem.copy_is_source }
  links.check(copies, name)

  if found.is_copy_of(from) { return :reuse(found) }
  if found.outdates(from) { fail Problem.source_outdated }
  if refresh { return :create(found) }
  if found.source != from.version { fail Problem.source_changed }
  fail Problem.layout_changed
}

// Fails unless the source has every wanted record that the copy doesn't. It comes before any
// change, so that a sync that can't finish frees nothing.
fn check_source(from: Source, had: SpanSet, wanted: SpanSet) {
  claim if succeeds { can_supply(from, had, wanted) }
  claim never uses files except [files.read]

  map = from.map else return
  needed = wanted.without(had)
  lacking = needed.without(map.records)
  if not lacking.is_empty() { fail Problem.source_lacks(lacking.count()) }
  if map.stamp is :finished(_) { return }

  // An interrupted copy can't vouch for its own zeros, so this refuses any part that's all zeros.
  losses.check(Coverage { ..map, records: needed }, from.folder, from) catch Problem(_) {
    fail Problem.source_in_doubt
  }
}

// Whether this is the last map that was saved, or else the one that was found.
spec fn is_on_disk(map: Coverage) -> Bool {
  if coverage.save called {
    last coverage.save(_, saved) returned _ and saved == map
  } else {
    last coverage.load returned found and found == map
  }
}

spec fn is_new_or_unlinked(copies: io.Folder, from: Source) -> Bool {
  coverage.load returned none or links.are_ruled_out(copies, from.layout.name)
}

// Whether a new copy may take the place of this one, or of none. Even with --refresh, a sound
// copy's records aren't thrown away and fetched again.
spec fn may_replace(replacing: Coverage?, from: Source, refresh: Bool) -> Bool {
  (refresh or coverage.load returned none)
    and not any coverage.load returned some(held) {
      held.source == from.version and held.layout == from.layout
    }
    and last coverage.load returned found
    and found == replacing
}

spec fn can_supply(from: Source, had: SpanSet, wanted: SpanSet) -> Bool {
  is_finished = if from.map is some(map) { map.stamp is :finished(_) } else { true }
  (is_finished or was_checked(from, had, wanted)) and every n: Int {
    if wanted.has(n) { had.has(n) or from.has(n) }
  }
}

// Whether the source itself was checked for losses, in every record that's to be fetched.
spec fn was_checked(from: Source, had: SpanSet, wanted: SpanSet) -> Bool {
  any losses.check(checked, folder, asked) returned _ {
    folder.name == from.folder.name
      and identical(asked, from)
      and checked.layout == from.layout
      and every n: Int {
        if wanted.has(n) { had.has(n) or checked.records.has(n) }
      }
  }
}

// Whether the map has every wanted record that the copy had, if that was a copy of this source.
spec fn keeps_wanted(map: Coverage, from: Source, wanted: SpanSet) -> Bool {
  every coverage.load returned loaded {
    if loaded is some(found) and found.is_copy_of(from) {
      every n: Int {
        if found.records.has(n) and wanted.has(n) { map.records.has(n) }
      }
    }
  }
}

// Frees the records that aren't wanted. It fetches nothing, so it works away from the source.
pub fn trim(held: Coverage, copies: io.Folder, grant: grants.Writable, wanted: SpanSet) -> Change {
  claim if succeeds {
    every n: Int {
      result.map.records.has(n) == (held.records.has(n) and wanted.has(n))
    }
  }

  claim before coverage.save(_, saved) { saved.ties == held.ties }

  // It can't check an interrupted copy, so it never marks one as finished.
  claim before coverage.save(_, saved) {
    if saved.stamp is :finished(_) { held.stamp is :finished(_) }
  }

  // A copy with a second hard link is neither changed nor reported as trimmed.
  claim before Update.begin(_, _, _, _) { links.are_ruled_out(copies, held.layout.name) }
  claim if succeeds { links.are_ruled_out(copies, held.layout.name) }

  links.check(copies, held.layout.name)
  if is_up_to_date(held, held.records.intersection(wanted)) {
    return Change { had: held.records, map: held }
  }

  update = Update.begin(copies, grant, held, wanted)
  map = if held.stamp is :finished(_) { update.finish() } else { update.leave_unfinished() }
  Change { had: held.records, map }
}

// A copy whose last change was interrupted may still have space to give back.
fn is_up_to_date(held: Coverage, wanted: SpanSet) -> Bool {
  held.records == wanted and held.stamp is :finished(_)
}

// Compares the headers, and every record that the map claims, with the source's.
pub fn verify(held: Coverage, copies: io.Folder, from: Source) {
  proved require from.map is none
  claim never uses files except [files.read]

  // If it succeeds, both files have the same byte at each of those offsets.
  claim if succeeds {
    any io.Folder.open(folder, name) returned file {
      folder.name == copies.name and name == held.layout.name and every offset: Int {
        if held.layout.is_header(offset) or held.layout.is_in(held.records.spans, offset) {
          is_same_at(from, file, offset)
        }
      }
    }
  }

  if not held.is_copy_of(from) { fail Problem.source_changed }
  file = copies.open(held.layout.name)
  headers = held.layout.headers()
  for at, header in headers {
    invariant every offset: Int {
      if spans.covers(headers[..at], offset) { is_same_at(from, file, offset) }
    }

    compare_bytes(from, file, header)
  }

  for at, records in held.records.spans {
    invariant every offset: Int {
      if held.layout.is_header(offset) or held.layout.is_in(held.records.spans[..at], offset) {
        is_same_at(from, file, offset)
      }
    }

    compare_bytes(from, file, held.layout.bytes_of(records))
  }
}

// Whether the reads so far show that both files have the same byte at this offset.
spec fn is_same_at(from: Source, file: io.File, offset: Int) -> Bool {
  every original: List<u8> {
    every copied: List<u8> {
      if from.holds(original) and io.holds(file.name, copied) {
        copied.get(offset) is some(byte) and original.get(offset) == byte
      }
    }
  }
}

fn compare_bytes(from: Source, file: io.File, span: Span) {
  proved require from.map is none
  claim if succeeds {
    every offset in span.start..span.end { is_same_at(from, file, offset) }
  }

  for start in span.start..span.end by source.piece_bytes {
    invariant every offset in span.start..min(start, span.end) { is_same_at(from, file, offset) }

    expected = from.read(Span { start, end: min(start + source.piece_bytes, span.end) })
    found = file.read_exact(start, expected.size) else fail Problem.copy_altered
    if found == expected { continue }
    for i, byte in found {
      if byte != expected[i] { fail Problem.differs(start + i) }
    }
  }
}
