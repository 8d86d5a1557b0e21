// Sources and copies on a fake disk, for the tests that call one module's functions.
import grants
import io
import ./commands { Change }
import ./coverage { Coverage }
import ./hollow { Update }
import ./layout { Axis, Layout, Positive }
import ./source { Source }
import ./spans { Span, SpanSet }

pub fn records(start: Size, end: Size) -> SpanSet { SpanSet.of([Span { start, end }]) }

pub fn first(count: Size) -> SpanSet { records(0, count) }

// A file named a, with two inlines.
pub fn two_inlines(
  crosslines: i32,
  header_bytes: Size,
  record_bytes: Positive,
  trailer_bytes: Size = 0,
) -> Layout {
  Layout {
    name: "a",
    header_bytes,
    record_bytes,
    trailer_bytes,
    inlines: Axis { first: 1, last: 2 },
    crosslines: Axis { first: 1, last: crosslines },
  }
}

// The desk is for a hollow source. The fakes of the C code ignore the grant.
pub data Folders { survey: io.Folder, desk: io.Folder, copies: io.Folder, grant: grants.Writable }

pub fn Folders.new() -> Folders {
  Folders {
    survey: io.Folder.open_or_create("survey"),
    desk: io.Folder.open_or_create("desk"),
    copies: io.Folder.open_or_create("copies"),
    grant: grants.fake_folder(),
  }
}

// Saves a new version of the survey file, and opens it.
pub fn Folders.source_of(self, described: Layout, contents: [u8]) -> Source {
  @survey.save(described.name, contents)
  Source.open_full(@survey, described)
}

// Syncs a file that has no ties.
pub fn sync_into(
  copies: io.Folder,
  from: Source,
  wanted: SpanSet,
  refresh: Bool = false,
) -> Change {
  commands.sync(from, copies, grants.fake_folder(), wanted, refresh, tied: none)
}

// Begins to trim the copy named a to these records, and stops there. Returns its map.
pub fn interrupt(copies: io.Folder, kept: SpanSet) -> Coverage {
  Update.begin(copies, grants.fake_folder(), coverage.load_existing(copies, "a"), kept).map
}
