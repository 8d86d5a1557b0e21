import system { FakeDisk }
import ./fakes { FakePuncher, FakeFinder }
import ./folders { Folders, first, interrupt, sync_into, two_inlines }
import ./holes { HolePuncher }
import ./sparse { HoleFinder }

with HoleFinder = FakeFinder {}
with Fs, Disk, FileInfo, FileControl = FakeDisk.new(), HolePuncher = FakePuncher {}

// A header and four records. Each is all zeros, except for its byte of `ends`.
fn parts_ending(ends: [u8; 5], part_bytes: Positive) -> List<u8> {
  var contents = List.filled(5 * part_bytes, u8(0))
  for part, end in ends { contents[(part + 1) * part_bytes - 1] = end }
  contents
}

fn four_records(part_bytes: Positive) -> Layout {
  two_inlines(crosslines: 2, header_bytes: part_bytes, record_bytes: part_bytes)
}

const small_piece = 16

// Records that share one piece, that spill into a second, and that each take two.
const part_sizes: [Size; 3] = [3, small_piece / 3 + 1, small_piece + 1]

fn bytes_read() -> Int {
  Disk.read_at.calls.sum(call => if call.result is :ok(count) { count } else { 0 })
}

test "a check reads the copy once, and of the source only the parts that are all zeros" {
  disk = Folders()
  part_bytes = each(part_sizes)
  ends: [u8; 5] = each([1, 1, 1, 1, 1], [0, 0, 0, 1, 0])
  from = disk.source_of(four_records(part_bytes), parts_ending(ends, part_bytes))
  _ = sync_into(disk.copies, from, first(4))
  held = interrupt(disk.copies, first(4))

  earlier = bytes_read()
  check(held, disk.copies, from, small_piece)
  expect bytes_read() - earlier == (5 + ends.count(end => end == 0)) * part_bytes
}

test "a part is lost even if only its last byte wasn't zero" {
  disk = Folders()
  (part_bytes, part) = (each(part_sizes), each(0..5))
  var ends: [u8; 5] = [0; 5]
  ends[part] = 1
  from = disk.source_of(four_records(part_bytes), parts_ending(ends, part_bytes))
  _ = sync_into(disk.copies, from, first(4))
  held = interrupt(disk.copies, first(4))

  disk.copies.open_to_write("a").write_at((part + 1) * part_bytes - 1, [0])
  expect check(held, disk.copies, from, small_piece) fails Problem.part_lost
}
