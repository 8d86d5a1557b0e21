// Asks a file's disk whether it has holes, with lseek(2)'s SEEK_HOLE, which std has no call for.
// sparse.c answers the port. A count of blocks wouldn't do, since a disk may compress a file, or
// reserve space for it.
import glue
import io
import system
import ./problem { Problem }

pub port HoleFinder {
  // This fails unless the path leads to that inode.
  has_holes(path: [u8], inode: Int) readonly -> Bool fails glue.LibraryError
    require not path.has(0)
}

// Fails if the disk reports a hole in this source, or can't be asked.
pub fn check(file: io.File) {
  claim if succeeds { is_ruled_out(file) }

  (path, inode) = (system.raw_name_bytes(file.name), file.stat().inode)
  found = HoleFinder.has_holes(path, inode) catch e { fail Problem.holes_unknown(e.message) }
  if found { fail Problem.source_has_holes }
}

// Whether the disk was asked about this file, and reported no hole.
pub spec fn is_ruled_out(file: io.File) -> Bool {
  any HoleFinder.has_holes(path, _) returned false { path == system.raw_name_bytes(file.name) }
}
