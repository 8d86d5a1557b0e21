// Frees parts of a file with fallocate(2), which std has no call for. holes.c answers the port.
import glue
import grants
import ./spans { Span }

pub port Holes {
  // Makes these bytes read as zeros, and frees the blocks that are wholly inside them. The file
  // keeps its size. This fails, and does nothing, unless the name leads to that inode.
  punch(folder: grants.Writable, name: Str, inode: Int, holes: [Span]) fails glue.LibraryError
    require not name.has(0)
}
