// Layout descriptions, which say where each record of a file is, on the grid and in the file.
import format
import json { Json }
import ./spans { Span, SpanSet }
import ./ties { Ties }

// The files that are kept beside a copy have its name and one of these.
pub const map_suffix = ".coverage.json"
pub const draft_suffix = ".hollow-draft"

pub type FileName = Text
  where not (it is "" | "." | ".." or it.has('/') or it.has(0)), "must be a name with no folder",
    not it.ends_with(map_suffix) and not it.ends_with(draft_suffix), "has a reserved ending"

pub type Positive = Size where it > 0

// The numbers of a grid's lines in one direction, in the order that the file has them. They fall if
// `last` is below `first`.
pub data Axis { first: i32, last: i32, step: Positive = 1 }
  where (Int(last) - first) % step == 0, "first and last must be a whole number of steps apart"

pub spec fn Axis.line(self, index: Int) -> Int {
  @first + index * if @last < @first { -@step } else { @step }
}

pub fn Axis.count(self) -> Positive {
  claim @line(result - 1) == @last

  (Int(@last) - @first).abs() / @step + 1
}

// How far a line number is from the first, toward the last. It's negative if it comes before it.
pub fn Axis.distance_to(self, number: i32) -> Int {
  if @first <= @last { Int(number) - @first } else { Int(@first) - number }
}

pub fn Axis.number_at(self, index: Int) -> Int {
  if @first <= @last { @first + index * @step } else { @first - index * @step }
}

pub type Direction = inline | crossline

// A file is a header, a record for each node of the grid, and a trailer. Records are numbered from
// 0 in the file's order. A *row* is a line whose records are stored together.
pub data Layout {
  name: FileName,
  header_bytes: Size,
  record_bytes: Positive,
  trailer_bytes: Size = 0,
  inlines: Axis,
  crosslines: Axis,
  sorted_by: Direction = :inline,
}
  where i128(inlines.count()) * crosslines.count() * record_bytes + header_bytes + trailer_bytes
      <= 1 << 56, "describes a file that's too large to exist"

pub Layout is Json

pub fn Layout.rows(self) -> Axis {
  if @sorted_by is :inline { @inlines } else { @crosslines }
}

pub fn Layout.columns(self) -> Axis {
  if @sorted_by is :inline { @crosslines } else { @inlines }
}

// The line numbers of a record's node.
pub spec fn Layout.inline_of(self, record: Int) -> Int {
  @inlines.line(
    if @sorted_by is :inline { record / @crosslines.count() } else { record % @inlines.count() }
  )
}

pub spec fn Layout.crossline_of(self, record: Int) -> Int {
  @crosslines.line(
    if @sorted_by is :inline { record % @crosslines.count() } else { record / @inlines.count() }
  )
}

pub spec fn Layout.row_of(self, record: Int) -> Int { record / @columns().count() }

pub spec fn Layout.column_of(self, record: Int) -> Int { record % @columns().count() }

pub fn Layout.record_count(self) -> Size { @inlines.count() * @crosslines.count() }

pub fn Layout.offset_of(self, record: Size) -> Size { @header_bytes + record * @record_bytes }

pub fn Layout.file_size(self) -> Size { @offset_of(@record_count()) + @trailer_bytes }

pub spec fn Layout.record_at(self, offset: Int) -> Int { (offset - @header_bytes) / @record_bytes }

// Whether the byte at this offset is part of one of these records.
pub spec fn Layout.is_in(self, records: [Span], offset: Int) -> Bool {
  offset >= @header_bytes and spans.covers(records, @record_at(offset))
}

pub spec fn Layout.is_placed_at(self, records: Span, bytes: Span) -> Bool {
  bytes.start == @header_bytes + records.start * @record_bytes
    and bytes.end == @header_bytes + records.end * @record_bytes
}

pub fn Layout.bytes_of(self, records: Span) -> Span {
  claim @is_placed_at(records, result)
  claim every offset: Int {
    result.has(offset) == (offset >= @header_bytes and records.has(@record_at(offset)))
  }

  Span { start: @offset_of(records.start), end: @offset_of(records.end) }
}

// The records that have any of these bytes.
pub fn Layout.records_at(self, bytes: Span) -> Span {
  claim every offset in bytes.start..bytes.end {
    if @header_bytes <= offset and @record_at(offset) < @inlines.count() * @crosslines.count() {
      result.has(@record_at(offset))
    }
  }

  inside = bytes.overlap(@bytes_of(Span { start: 0, end: @record_count() }))
  if inside.size() <= 0 { return Span { start: 0, end: 0 } }
  Span {
    start: (inside.start - @header_bytes) / @record_bytes,
    end: (inside.end - 1 - @header_bytes) / @record_bytes + 1,
  }
}

pub spec fn Layout.trailer_start(self) -> Int {
  @header_bytes + @inlines.count() * @crosslines.count() * @record_bytes
}

// Whether the byte at this offset comes before the file's first record, or after its last.
pub spec fn Layout.is_header(self, offset: Int) -> Bool {
  0 <= offset < @header_bytes or @trailer_start() <= offset < @trailer_start() + @trailer_bytes
}

// The header and the trailer, which every copy holds.
pub fn Layout.headers(self) -> List<Span> {
  claim every offset: Int { spans.covers(result, offset) == @is_header(offset) }

  [
    Span { start: 0, end: @header_bytes },
    Span { start: @offset_of(@record_count()), end: @file_size() },
  ]
}

// Whether the byte at this offset is part of a record, and that record isn't one of `kept`.
pub spec fn Layout.is_unused(self, kept: SpanSet, offset: Int) -> Bool {
  record = @record_at(offset)
  offset >= @header_bytes
    and record < @inlines.count() * @crosslines.count()
    and not kept.has(record)
}

// The bytes that can be holes in a copy that holds the records `kept`.
pub fn Layout.unused_bytes(self, kept: SpanSet) -> List<Span> {
  // No hole touches the header, the trailer or a record that's kept, and all else is a hole.
  claim every offset: Int { spans.covers(result, offset) == @is_unused(kept, offset) }

  all = SpanSet.of([Span { start: 0, end: @record_count() }])
  unused = all.without(kept)
  var holes = List<Span>()
  for at, records in unused.spans {
    invariant every offset: Int {
      spans.covers(holes, offset)
        == (offset >= @header_bytes and spans.covers(unused.spans[..at], @record_at(offset)))
    }

    holes.push(@bytes_of(records))
  }

  holes
}

// A file's ties are kept out of its Layout, since they can change without moving any record.
pub data SurveyFile { layout: Layout, ties: Ties? }

data Entry { layout: format.Flat<Layout>, ties: Ties? }

Entry is Json { null_is_none = false }

data Survey is Json { files: List<Entry> }
  where Set.of(files.map(file => file.layout.value.name)).size == files.size, "lists a file twice"

// Reads a layout file. A misspelled field is refused, since its default would misplace records.
pub fn parse(text: [u8]) -> List<SurveyFile> {
  entries = json.decode_strict<Survey>(text).files
  entries.map(listed => SurveyFile { layout: listed.layout.value, ties: listed.ties })
}
