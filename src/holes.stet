// Frees parts of a file with fallocate(2), which std has no call for. holes.c answers the port.
import glue
import grants
import io
import system
import ./spans { Span }

pub port HolePuncher {
  // Makes these bytes read as zeros, and frees the blocks that are wholly inside them. The file
  // keeps its size. This fails, and does nothing, unless the path leads to that inode.
  punch(folder: grants.Writable, path: [u8], inode: Int, holes: [Span]) fails glue.LibraryError
    require not path.has(0)
}

// Punches a file that's in the granted folder. C needs the path's own bytes, since in text, and in
// the grant, those that aren't UTF-8 are escaped.
pub fn punch(folder: grants.Writable, file: io.File, holes: [Span]) {
  claim before HolePuncher.punch(_, path, _, _) { path == system.raw_name_bytes(file.name) }
  claim never uses files except [files.read, HolePuncher]

  HolePuncher.punch(folder, system.raw_name_bytes(file.name), file.stat().inode, holes)
}
