// Outlines, and the records that they select. A polygon or a place *hits* a file if it selects any
// of that file's nodes.
import json { Json }
import ./layout { Layout, SurveyFile }
import ./place { Place }
import ./polygon { Polygon }
import ./problem { Problem }
import ./spans { Span, SpanSet }

pub data Outline { polygons: List<Polygon>, places: List<Place> = [] }

// One list may be left out, but not both, since that would empty the copies.
data Written { polygons: List<Polygon>?, places: List<Place>? }
  where polygons is not none or places is not none, "needs polygons or places"

Written is Json { null_is_none = false }

pub fn parse(text: [u8]) -> Outline {
  written = json.decode_strict<Written>(text)
  Outline { polygons: written.polygons else [], places: written.places else [] }
}

pub spec fn Outline.selects(self, file: SurveyFile, record: Int) -> Bool {
  @polygons_select(file.layout, record) or @places_select(file, record)
}

spec fn Outline.polygons_select(self, file: Layout, record: Int) -> Bool {
  any corners in @polygons { polygon.selects(corners, file, record) }
}

spec fn Outline.places_select(self, file: SurveyFile, record: Int) -> Bool {
  file.ties is some(tied) and any chosen in @places { chosen.selects(file.layout, tied, record) }
}

pub fn Outline.select(self, file: SurveyFile) -> SpanSet {
  claim fails == (@places.size > 0 and file.ties is none)
  claim if succeeds {
    every n: Int { result.has(n) == @selects(file, n) }
  }

  if @places.is_empty() { return @select_polygons(file.layout) }

  tied = file.ties else fail Problem.no_ties
  var placed = List<Span>()
  for at, chosen in @places {
    invariant every n: Int {
      spans.covers(placed, n)
        == any earlier in @places[..at] { earlier.selects(file.layout, tied, n) }
    }

    placed.append(chosen.select(file.layout, tied))
  }

  @select_polygons(file.layout).union(SpanSet.of(placed))
}

fn Outline.select_polygons(self, file: Layout) -> SpanSet {
  claim every n: Int { result.has(n) == @polygons_select(file, n) }
  claim never panics

  var selected = List<Span>()
  for at, corners in @polygons {
    invariant every n: Size {
      spans.covers(selected, n)
        == any earlier in @polygons[..at] { polygon.selects(earlier, file, n) }
    }

    selected.append(polygon.select(corners, file))
  }

  SpanSet.of(selected)
}

pub spec fn Outline.polygons_hit(self, file: SurveyFile) -> Bool {
  any n: Int { @polygons_select(file.layout, n) }
}

pub spec fn Outline.places_hit(self, file: SurveyFile) -> Bool {
  any n: Int { @places_select(file, n) }
}

// Polygons or places that hit no file probably have their axes swapped, so this fails.
pub fn Outline.check_hits(self, files: [SurveyFile]) {
  if @polygons_miss(files) { fail Problem.polygons_miss }
  if @places_miss(files) { fail Problem.places_miss }
}

fn Outline.polygons_miss(self, files: [SurveyFile]) -> Bool {
  claim result
    == (@polygons.size > 0 and files.size > 0 and not any file in files { @polygons_hit(file) })

  not @polygons.is_empty()
    and not files.is_empty()
    and not files.any(file => @polygons.any(corners => polygon.hits(corners, file.layout)))
}

fn Outline.places_miss(self, files: [SurveyFile]) -> Bool {
  claim result
    == (@places.size > 0
      and any file in files { file.ties is not none }
      and not any file in files { @places_hit(file) })

  not @places.is_empty() and files.any(file => file.ties is not none) and not files.any(file => {
    file.ties is some(tied) and @places.any(chosen => chosen.hits(file.layout, tied))
  })
}
