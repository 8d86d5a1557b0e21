import system { FakeDisk }
import ./fakes { FakeHoles }
import ./holes { Holes }
import ./layout { Axis, Layout }

with Fs, Disk, FileInfo, FileControl = FakeDisk.new(), Holes = FreeingHoles {}

// Gives the disk back the space of the bytes that it clears.
data FreeingHoles {}

FreeingHoles is Holes {
  fn punch(self, folder: grants.Writable, name: Str, inode: Int, freed: [Span]) {
    had = fetched_bytes()
    with Holes = FakeHoles { skips_zeros: true } { Holes.punch(folder, name, inode, freed) }
    Fs.free_bytes += had - fetched_bytes()
  }
}

// Every byte of the source is this one, which no map has.
const sample: u8 = 7

// How many of the source's bytes are in the folder of copies.
fn fetched_bytes() -> Int {
  var total = 0
  for path, contents in Fs.files {
    if path.starts_with("copies/") { total += contents.count(byte => byte == sample) }
  }

  total
}

// Opens a source of six records. Each is larger than a map.
fn six_records(survey: io.Folder) -> Source {
  survey.save("a", List.filled(6 * 1000, sample))
  Source.open(survey, Layout {
    name: "a",
    header_bytes: 0,
    record_bytes: 1000,
    inlines: Axis { first: 1, last: 2 },
    crosslines: Axis { first: 1, last: 3 },
  })
}

fn first(count: Size) -> SpanSet { SpanSet.of([Span { start: 0, end: count }]) }

test "a copy can be trimmed after a sync whose records just filled the disk" {
  (survey, copies) = (io.Folder.open_or_create("survey"), io.Folder.open_or_create("copies"))
  (from, grant) = (six_records(survey), grants.fake_folder())
  _ = sync(from, copies, grant, first(2), refresh: false)
  Fs.free_bytes = 4100
  expect sync(from, copies, grant, first(6), refresh: false) fails io.Error { reason: :full, .. }

  expect trim(coverage.load_existing(copies, "a"), copies, grant, first(1)).map.records == first(1)
}
