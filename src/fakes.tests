import glue
import grants
import io
import ./holes { Holes }
import ./spans { Span }

// The simulated disk has no holes, so this writes zeros, in the folder named copies.
pub data FakeHoles {}

pub FakeHoles is Holes {
  fn punch(self, _folder: grants.Writable, name: Str, _inode: Int, freed: [Span]) {
    write_zeros(name, freed) catch e { fail glue.LibraryError { message: "{e}" } }
  }
}

fn write_zeros(name: Str, freed: [Span]) {
  file = io.Folder.open_to_edit("copies").open_to_write(name, create: false)

  // Only the bytes that were written are zeroed, so like a real punch this needs no free space.
  contents = file.read_exact(0, file.size()) else panic("the copy shrank")
  for hole in freed {
    var at = hole.start
    for part in contents.first_items(hole.end)[hole.start..].split(0) {
      if not part.is_empty() { file.write_at(at, List.filled(part.size, u8(0))) }
      at += part.size + 1
    }
  }
}
