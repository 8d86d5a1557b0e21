// Finds what an interrupted copy has lost. Its map knows it only by its inode and size, and those
// stay the same if a backup is copied over it.
//
// A *part* is the header, the trailer or a record that the map claims. It's *lost* if it's all
// zeros in the copy, but not in the source.
import io
import ./coverage { Coverage }
import ./layout { Layout }
import ./source { Source }

// Whether the reads so far show that the copy has lost no part.
pub spec fn are_ruled_out(held: Coverage, copies: io.Folder, from: Source) -> Bool {
  any io.Folder.open(folder, name) returned file {
    folder.name == copies.name
      and name == held.layout.name
      and is_kept(from, file, 0, held.layout.header_bytes)
      and is_kept(from, file, held.layout.trailer_start(), held.layout.trailer_bytes)
      and every n: Int {
        if held.records.has(n) { is_record_kept(from, file, held.layout, n) }
      }
  }
}

spec fn is_record_kept(from: Source, file: io.File, described: Layout, n: Int) -> Bool {
  is_kept(from, file, described.header_bytes + n * described.record_bytes, described.record_bytes)
}

spec fn is_kept(from: Source, file: io.File, start: Int, size: Int) -> Bool {
  every original: List<u8> {
    every copied: List<u8> {
      if from.holds(original)
          and io.holds(file.name, copied)
          and are_zeros(copied, start, start + size) {
        are_zeros(original, start, start + size)
      }
    }
  }
}

spec fn are_zeros(contents: [u8], start: Int, end: Int) -> Bool {
  every offset in start..end { contents.get(offset) == 0 }
}
