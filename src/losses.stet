// Finds what an interrupted copy has lost. Its map knows it only by its inode and size, and those
// stay the same if a backup is copied over it.
//
// A *part* is the header, the trailer or a record that the map claims. It's *lost* if it's all
// zeros in the copy, but not in the survey file.
import io
import ./coverage { Coverage }
import ./layout { Layout, Positive }
import ./problem { Problem }
import ./source { Source }
import ./spans { Span }

// Fails if the copy has lost a part, or if the source can't show that it hasn't.
pub fn check(
  held: Coverage,
  copies: io.Folder,
  from: Source,
  piece_bytes: Positive = source.piece_bytes,
) {
  claim never uses files except [files.read]
  claim if succeeds { are_ruled_out(held, copies, from) }

  // The link may be slow, so the source is only asked for bytes that are zeros in the copy.
  claim before Source.read(_, asked) {
    any io.Folder.open(folder, name) returned file {
      folder.name == copies.name
        and name == held.layout.name
        and is_blank_in(file, asked.start, asked.end)
    }
  }

  file = held.open_copy(copies)
  headers = held.layout.headers()
  for at, header in headers {
    invariant every done in headers[..at] { is_kept(from, file, done.start, done.size()) }

    check_part(from, file, header, piece_bytes)
  }

  prove is_kept(from, file, 0, held.layout.header_bytes)
  prove is_kept(from, file, held.layout.trailer_start(), held.layout.trailer_bytes)
  for at, records in held.records.spans {
    invariant every n: Int {
      if spans.covers(held.records.spans[..at], n) { is_record_kept(from, file, held.layout, n) }
    }

    check_records(from, file, held.layout, records, piece_bytes)
  }
}

fn check_records(
  from: Source,
  file: io.File,
  described: Layout,
  records: Span,
  piece_bytes: Positive,
) {
  claim if succeeds {
    every n in records.start..records.end { is_record_kept(from, file, described, n) }
  }

  claim before Source.read(_, asked) { is_blank_in(file, asked.start, asked.end) }

  per_piece = piece_bytes.ceil_div(described.record_bytes)
  var start = records.start
  while start < records.end {
    invariant every n in records.start..start { is_record_kept(from, file, described, n) }

    piece = Span { start, end: min(start + per_piece, records.end) }
    if piece.size() == 1 {
      check_part(from, file, described.bytes_of(piece), piece_bytes)
    } else {
      check_together(from, file, described, piece, piece_bytes)
    }

    start = piece.end
  }
}

// Checks one part, which may be too large for memory.
fn check_part(from: Source, file: io.File, bytes: Span, piece_bytes: Positive) {
  claim if succeeds { is_kept(from, file, bytes.start, bytes.size()) }
  claim before Source.read(_, asked) { is_blank_in(file, asked.start, asked.end) }

  for start in bytes.start..bytes.end by piece_bytes {
    invariant is_blank_in(file, bytes.start, min(start, bytes.end))

    size = min(piece_bytes, bytes.end - start)
    found = file.read_exact(start, size) else fail Problem.copy_altered
    if not is_blank(found) { return }
  }

  confirm_blank(from, bytes, piece_bytes)
}

// Checks records with one read of the copy. It asks the source about each run of blank ones as a
// whole, since a read may be a round trip.
fn check_together(
  from: Source,
  file: io.File,
  described: Layout,
  records: Span,
  piece_bytes: Positive,
) {
  claim if succeeds {
    every n in records.start..records.end { is_record_kept(from, file, described, n) }
  }

  claim before Source.read(_, asked) { is_blank_in(file, asked.start, asked.end) }

  bytes = described.bytes_of(records)
  found = file.read_exact(bytes.start, bytes.size()) else fail Problem.copy_altered
  var first_blank = records.start
  for record in records.start..records.end {
    invariant records.start <= first_blank
    invariant is_blank_in(file, described.offset_of(first_blank), described.offset_of(record))
    invariant every n in records.start..first_blank { is_record_kept(from, file, described, n) }

    at = described.offset_of(record) - bytes.start
    if is_blank(found[at..at + described.record_bytes]) { continue }
    prove is_record_kept(from, file, described, record)
    confirm_blank(from, described.bytes_of(Span { start: first_blank, end: record }), piece_bytes)
    prove every n in first_blank..record { is_record_kept(from, file, described, n) }
    first_blank = record + 1
  }

  confirm_blank(
    from,
    described.bytes_of(Span { start: first_blank, end: records.end }),
    piece_bytes,
  )
}

fn confirm_blank(from: Source, bytes: Span, piece_bytes: Positive) {
  claim if succeeds { from.is_sure_of(bytes.start, bytes.end) }
  claim every original: List<u8> {
    if succeeds and from.holds(original) { are_zeros(original, bytes.start, bytes.end) }
  }

  if not from.vouches_for(bytes) { fail Problem.part_in_doubt }
  for start in bytes.start..bytes.end by piece_bytes {
    piece = Span { start, end: min(start + piece_bytes, bytes.end) }
    if not is_blank(from.read(piece)) { fail Problem.part_lost }
  }
}

fn is_blank(bytes: [u8]) -> Bool { bytes.all(byte => byte == 0) }

// Whether the reads so far show that the copy has lost no part.
pub spec fn are_ruled_out(held: Coverage, copies: io.Folder, from: Source) -> Bool {
  any io.Folder.open(folder, name) returned file {
    folder.name == copies.name
      and name == held.layout.name
      and is_kept(from, file, 0, held.layout.header_bytes)
      and is_kept(from, file, held.layout.trailer_start(), held.layout.trailer_bytes)
      and every n: Int {
        if held.records.has(n) { is_record_kept(from, file, held.layout, n) }
      }
  }
}

spec fn is_record_kept(from: Source, file: io.File, described: Layout, n: Int) -> Bool {
  is_kept(from, file, described.header_bytes + n * described.record_bytes, described.record_bytes)
}

spec fn is_kept(from: Source, file: io.File, start: Int, size: Int) -> Bool {
  every original: List<u8> {
    every copied: List<u8> {
      if from.holds(original)
          and io.holds(file.name, copied)
          and are_zeros(copied, start, start + size) {
        are_zeros(original, start, start + size) and from.is_sure_of(start, start + size)
      }
    }
  }
}

spec fn is_blank_in(file: io.File, start: Int, end: Int) -> Bool {
  every copied: List<u8> {
    if io.holds(file.name, copied) { are_zeros(copied, start, end) }
  }
}

spec fn are_zeros(contents: [u8], start: Int, end: Int) -> Bool {
  every offset in start..end { contents.get(offset) == 0 }
}
