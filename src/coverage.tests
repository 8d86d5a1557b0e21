import file_details
import system { FakeDisk }
import tasks
import ./folders { two_inlines }
import ./spans { Span }

with Fs, Disk, FileInfo, FileControl = FakeDisk.new()

const saved_map = "a.coverage.json"

// Saves a copy named a, and its map.
fn save_copy(folder: io.Folder, is_finished: Bool) -> Coverage {
  folder.save("a", "HH.bc.")
  file = folder.open("a")
  time = FileTime.from_seconds(5)
  map = Coverage {
    layout: two_inlines(crosslines: 2, header_bytes: 2, record_bytes: 1),
    source: Version { size: 6, inode: 7, modified: time, changed: time },
    stamp: if is_finished { finished_stamp(file) } else { updating_stamp(file) },
    records: SpanSet.of([Span { start: 1, end: 3 }]),
  }

  save(folder, map)
  _ = tasks.sleep(1s)
  map
}

test "a map reads back, and says nothing once its copy is gone" {
  folder = io.Folder.open_or_create("copies")
  map = save_copy(folder, each(true, false))
  expect load(folder, "a") == map
  folder.remove("a")
  expect load(folder, "a") is none
}

test "a map doesn't vouch for a file that replaced its copy" {
  folder = io.Folder.open_or_create("copies")
  _ = save_copy(folder, each(true, false))
  folder.save("a", "HH....")
  expect load(folder, "a") fails Problem.copy_altered
}

test "a map doesn't recognize a link or a folder in its copy's place" {
  folder = io.Folder.open_or_create("copies")
  _ = save_copy(folder, true)
  folder.rename("a", "moved")
  if each(true, false) {
    file_details.make_symlink("moved", "copies/a")
  } else {
    folder.make_folders("a")
  }

  expect load(folder, "a") fails Problem.copy_altered
}

test "a map doesn't vouch for a finished copy that has been edited" {
  folder = io.Folder.open_or_create("copies")
  _ = save_copy(folder, true)
  folder.open_to_write("a").write_at(3, "X")
  expect load(folder, "a") fails Problem.copy_altered
}

test "a file with no map isn't a copy" {
  folder = io.Folder.open_or_create("copies")
  folder.save("a", "HHabcd")
  expect load(folder, "a") fails Problem.not_a_copy
}

test "a damaged map is refused" {
  folder = io.Folder.open_or_create("copies")
  _ = save_copy(folder, true)
  (good, bad) = each((`"end":3`, `"end":5`), (`"end":3`, `"end":0`), (`"a"`, `"b"`), (`]}}`, ""))
  folder.save(saved_map, folder.read_text(saved_map).replace(good, bad))
  expect load(folder, "a") fails Problem.damaged_map
}

test "a map doesn't vouch for a copy of another size, even if its time was put back" {
  folder = io.Folder.open_or_create("copies")
  _ = save_copy(folder, each(true, false))
  time = folder.open("a").stat().modified
  folder.open_to_write("a").resize(each(0, 5, 7))
  file_details.set_times("copies/a", time, time)
  expect load(folder, "a") fails Problem.copy_altered
}

const saved_ties = `,"ties":[{"inline":0,"crossline":0,"east":431250.50,"north":-0.01},`
  + `{"inline":9,"crossline":0,"east":0.00,"north":100000000.00},`
  + `{"inline":0,"crossline":-9,"east":1.00,"north":2.00}]`

test "a map keeps the format that's already on users' disks" {
  stamp = each(`{"finished":"1799357663020808002"}`, `{"updating":[5,17]}`)
  sample = `{"layout":{"name":"a","header_bytes":3600,"record_bytes":124,"trailer_bytes":0,`
    + `"inlines":{"first":0,"last":99,"step":1},"crosslines":{"first":0,"last":199,"step":1},`
    + `"sorted_by":"inline"},"source":{"size":2483600,"inode":9978104,`
    + `"modified":"13569465600000000000","changed":"1799357662985830607"},"stamp":`
    + stamp
    + `,"records":{"spans":[{"start":10000,"end":20000}]}`
    + each("", saved_ties)
    + "}"

  expect json.encode(json.decode_saved<Coverage>(sample)) == sample
}
