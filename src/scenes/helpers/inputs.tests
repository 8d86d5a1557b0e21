// Writes layouts and outlines as a user would. It uses none of the program's own types, so that a
// change to their JSON shows.
import json { Json }

pub data Lines { first: Int, last: Int, step: Int? = none }

pub data GroundTie { inline: Int, crossline: Int, east: F64, north: F64 }

// One file of a layout. A field that's none is left out.
pub data Entry {
  name: Text = "a",
  header_bytes: Int,
  record_bytes: Int,
  trailer_bytes: Int? = none,
  inlines: Lines,
  crosslines: Lines,
  sorted_by: Text? = none,
  ties: List<GroundTie>? = none,
}

Entry is Json

// A file with a header and records of two bytes each, whose lines are numbered from 1.
pub fn Entry.grid(name: Str, inlines: Int, crosslines: Int) -> Entry {
  Entry {
    name,
    header_bytes: 2,
    record_bytes: 2,
    inlines: Lines { first: 1, last: inlines },
    crosslines: Lines { first: 1, last: crosslines },
  }
}

// Adds ties that put a node as far east as its crossline's number. Inline 1 is at `north`, and each
// of the others is 100 further.
pub fn Entry.tied_at(self, north: Int) -> Entry {
  Entry {
    ..self,
    ties: [
      GroundTie { inline: 1, crossline: 0, east: 0.0, north: F64(north) },
      GroundTie { inline: 2, crossline: 0, east: 0.0, north: F64(north + 100) },
      GroundTie { inline: 1, crossline: 7, east: 7.0, north: F64(north) },
    ],
  }
}

// Adds ties that put the first node here, with inlines 25 apart to the north, and crosslines 25
// apart to the east.
pub fn Entry.starting_at(self, east: F64, north: F64) -> Entry {
  (inline, crossline) = (@inlines.first, @crosslines.first)
  Entry {
    ..self,
    ties: [
      GroundTie { inline, crossline, east, north },
      GroundTie { inline: inline + 1, crossline, east, north: north + 25.0 },
      GroundTie { inline, crossline: crossline + 1, east: east + 25.0, north },
    ],
  }
}

// Numbers the inlines from the other end.
pub fn Entry.reversed(self) -> Entry {
  Entry { ..self, inlines: Lines { ..@inlines, first: @inlines.last, last: @inlines.first } }
}

pub fn layout_of(entries: [Entry]) -> Text {
  "\{\"files\":[{entries.map(file => json.encode(file)).join(",")}]}"
}

pub fn rectangle(top: Int, bottom: Int, left: Int, right: Int) -> Text {
  "\{\"polygons\":[[[{top},{left}],[{top},{right}],[{bottom},{right}],[{bottom},{left}]]]}"
}

pub fn well(east: Int, north: Int, within: Int) -> Text {
  "\{\"places\":[\{\"path\":[[{east},{north}]],\"within\":{within}}]}"
}

test "an entry leaves out what the program has a default for" {
  expect layout_of([Entry.grid("a", 3, 4)])
    == `{"files":[{"name":"a","header_bytes":2,"record_bytes":2,`
      + `"inlines":{"first":1,"last":3},"crosslines":{"first":1,"last":4}}]}`
}
