// Places on the ground, and the records that they select.
import json { Json }
import ./grid { Grid, Shape }
import ./layout { Layout }
import ./length { Length }
import ./spans { Span, SpanSet }
import ./ties { Ties }
import ./vector { Vector }

// Each is an easting and a northing.
pub type Points = List<[Length; 2]> where it.size > 0, "needs a point"

pub data Place { path: Points, within: Length = Length { hundredths: 0 } }
  where within.hundredths >= 0, "within can't be negative"

pub Place is Json

pub fn Place.select(self, file: Layout, tied: Ties) -> List<Span> {
  nodes = Grid.of(file, tied)
  footprint = @footprint(nodes, tied)
  var selected = List<Span>()
  for rows in footprint.rows().spans {
    for row in rows.start..rows.end {
      first = row * nodes.columns
      for columns in footprint.columns_in(nodes, row).spans {
        selected.push(Span { start: first + columns.start, end: first + columns.end })
      }
    }
  }

  selected
}

// A place, as shapes on one grid.
type Footprint { near: List<Shape> = [] }

fn Place.footprint(self, nodes: Grid, tied: Ties) -> Footprint {
  scale = ties.scale(tied)
  reach = scale.mul_int(@within.hundredths)
  corners = @path.map(point => Vector.of(point[0].hundredths, point[1].hundredths).times(scale))
  var footprint = Footprint { near: corners.map(corner => nodes.disc(corner, reach)) }
  for i in 0..corners.size - 1 {
    footprint.near.push(nodes.strip(corners[i], corners[i + 1], reach))
  }

  footprint
}

fn Footprint.rows(self) -> SpanSet { SpanSet.of(@near.map(shape => shape.rows)) }

fn Footprint.columns_in(self, nodes: Grid, row: Size) -> SpanSet {
  SpanSet.of(stretches(@near, nodes, row))
}

fn stretches(shapes: [Shape], nodes: Grid, row: Size) -> List<Span> {
  var found = List<Span>()
  for shape in shapes {
    if not (shape.rows.start <= row < shape.rows.end) { continue }
    columns = nodes.columns_in(shape, row)
    if columns.size() > 0 { found.push(columns) }
  }

  found
}
