import grants
import system { FakeDisk }
import ./fakes { FakeHoles, FakeSparse }
import ./holes { Holes }
import ./hollow { Update }
import ./layout { Axis }
import ./spans { SpanSet }
import ./sparse { Sparse }

with Sparse = FakeSparse {}
with Fs, Disk, FileInfo, FileControl = FakeDisk.new(), Holes = FakeHoles {}

// Opens a source of a header and four records. Each is all zeros, except for its byte of `ends`.
fn source_of(survey: io.Folder, part_bytes: Size, ends: [u8; 5]) -> Source {
  var contents = List.filled(5 * part_bytes, u8(0))
  for part, end in ends { contents[(part + 1) * part_bytes - 1] = end }
  survey.save("a", contents)

  axis = Axis { first: 1, last: 2 }
  Source.open(survey, Layout {
    name: "a",
    header_bytes: part_bytes,
    record_bytes: part_bytes,
    inlines: axis,
    crosslines: axis,
  })
}

fn interrupted_copy(from: Source, copies: io.Folder) -> Coverage {
  (grant, all) = (grants.fake_folder(), SpanSet.of([Span { start: 0, end: 4 }]))
  var update = Update.begin(copies, grant, hollow.create(copies, grant, from), all)
  update.grow(grant, from, all)
  update.map
}

const small_piece = 16

// Records that share one piece, that spill into a second, and that each take two.
const part_sizes: [Size; 3] = [3, small_piece / 3 + 1, small_piece + 1]

fn bytes_read() -> Int {
  Disk.read_at.calls.sum(call => if call.result is :ok(count) { count } else { 0 })
}

test "a check reads the copy once, and of the source only the parts that are all zeros" {
  (survey, copies) = (io.Folder.open_or_create("survey"), io.Folder.open_or_create("copies"))
  part_bytes = each(part_sizes)
  ends: [u8; 5] = each([1, 1, 1, 1, 1], [0, 0, 0, 1, 0])
  from = source_of(survey, part_bytes, ends)
  held = interrupted_copy(from, copies)

  earlier = bytes_read()
  check(held, copies, from, small_piece)
  expect bytes_read() - earlier == (5 + ends.count(end => end == 0)) * part_bytes
}

test "a part is lost even if only its last byte wasn't zero" {
  (survey, copies) = (io.Folder.open_or_create("survey"), io.Folder.open_or_create("copies"))
  (part_bytes, part) = (each(part_sizes), each(0..5))
  var ends: [u8; 5] = [0; 5]
  ends[part] = 1
  from = source_of(survey, part_bytes, ends)
  held = interrupted_copy(from, copies)

  copies.open_to_write("a").write_at((part + 1) * part_bytes - 1, [0])
  expect check(held, copies, from, small_piece) fails Problem.part_lost
}
