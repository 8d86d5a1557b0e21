import glue
import grants
import io
import sim
import ./holes { HolePuncher }
import ./spans { Span }
import ./sparse { HoleFinder }

// The simulated disk has no holes, so this writes zeros, in any folder but the survey's. Unlike
// holes, those take up space. So a test of a full disk sets `skips_zeros`, to leave unwritten bytes
// alone.
pub data FakePuncher { skips_zeros: Bool = false }

pub FakePuncher is HolePuncher {
  fn punch(self, _folder: grants.Writable, path: [u8], inode: Int, freed: [Span]) {
    text = path.utf8_lossy()
    (folder, some(name)) = text.cut('/') else panic("not in a folder")
    if folder == "survey" { panic("not in a folder of copies") }
    @write_zeros("./{folder}", name, inode, freed) catch e {
      fail glue.LibraryError { message: "{e}" }
    }
  }
}

fn FakePuncher.write_zeros(self, folder: Path, name: Str, inode: Int, freed: [Span]) {
  file = io.Folder.open_to_edit(folder).open_to_write(name, create: false)
  if file.stat().inode != inode { fail file.error(:changed) }
  contents = file.read_exact(0, file.size()) else panic("the copy shrank")
  for hole in freed {
    bytes = contents.first_items(hole.end)[hole.start..]
    if not @skips_zeros {
      file.write_at(hole.start, List.filled(bytes.size, u8(0)))
      continue
    }

    var at = hole.start
    for part in bytes.split(0) {
      if not part.is_empty() { file.write_at(at, List.filled(part.size, u8(0))) }
      at += part.size + 1
    }
  }
}

// A disk that can't punch holes. As with a real one, that only shows if there's a hole to punch.
pub data NoHoles {}

pub NoHoles is HolePuncher {
  fn punch(self, _folder: grants.Writable, _path: [u8], _inode: Int, freed: [Span]) {
    if not freed.is_empty() {
      fail glue.LibraryError { message: "Operation not supported" }
    }
  }
}

// Reports holes in every file of the folder named sparse, and in no other.
pub data FakeFinder {}

pub FakeFinder is HoleFinder {
  fn has_holes(self, path: [u8], _inode: Int) -> Bool {
    if sim.should_fail("seek") { fail glue.LibraryError { message: "Input/output error" } }
    path.starts_with("sparse/")
  }
}
