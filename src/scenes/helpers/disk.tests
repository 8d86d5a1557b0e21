// Looks at the simulated machine's files, and changes them as other programs might.
import glue
import io
import json
import server/scenarios { main_host, read_file, read_file_bytes, remove_file, write_file }
import /src/fakes { FakePuncher }
import /src/folders { first, interrupt }
import /src/holes { HolePuncher }
import /src/problem { Problem }
import ./scene { revised }

// The copy, with a dot for each zero.
pub fn shown(name: Str = "a") -> Text? { read_file("copies/{name}")?.replace("\0", ".") }

pub fn copy_and_map() -> (Text?, Text?) { (shown(), read_file("copies/a.coverage.json")) }

// Where the ties in the map put inline 1.
pub fn saved_north() -> Int? {
  map = json.parse(try read_file("copies/a.coverage.json"))
  map.at("ties").item(0).at("north").as_float()?.to_int()
}

// The records that the map lists, read as another program would, without this one's checks.
pub fn claimed_records() -> List<Int> {
  map = json.parse(read_file("copies/a.coverage.json") else return [])
  var records = List<Int>()
  for span in map.at("records").at("spans").items() {
    for record in span.at("start").int()..span.at("end").int() { records.push(record) }
  }

  records
}

// Whether the copy has this version's headers and all that its map claims, and no other bytes.
pub fn is_true_to(version: Str) -> Bool {
  held = read_file_bytes("copies/a") else return claimed_records().is_empty()
  if held.size != version.size { return false }

  claimed = claimed_records()
  for at, byte in held {
    is_promised = at < 3 or at == 27 or claimed.has((at - 3) / 2)
    if byte != version[at] and (is_promised or byte != 0) { return false }
  }

  true
}

// Does something to the machine's files, as another program might. It has to succeed.
pub fn on_machine(work: fn() fails io.Error | Problem | glue.LibraryError) {
  main_host().run_function(() => work() catch e { panic("can't change the machine's files: {e}") })
}

// Writes into the file, which keeps its inode, as it does under `cp -a`.
pub fn edit_file(path: Path, offset: Size, bytes: [u8]) {
  on_machine(() => io.open_to_write(path).write_at(offset, bytes))
}

// Begins to trim the copy to its first row, and stops there.
pub fn interrupt_a_trim(folder: Path = "copies") {
  on_machine(() => {
    with HolePuncher = FakePuncher {} { _ = interrupt(io.Folder.open_to_edit(folder), first(4)) }
  })
}

pub type Mishap = edited | own_file | own_file_of_same_size | damaged_map

pub fn Mishap.happen(self) {
  match self {
    :edited => edit_file("copies/a", 1, "!")
    :own_file | :own_file_of_same_size => {
      remove_file("copies/a")
      write_file("copies/a", if self is :own_file { "my notes" } else { revised })
    }
    :damaged_map => write_file("copies/a.coverage.json", "\{")
  }
}
