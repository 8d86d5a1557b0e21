// The terms and lemmas for proving which records a polygon selects.
part of polygon

// Where a corner is, as seen from a record's node.
spec fn Point.seen_from(self, file: Layout, record: Int) -> Offset {
  Offset {
    x: @x - file.column_of(record) * file.columns().step,
    y: @y - file.row_of(record) * file.rows().step,
  }
}

spec fn corners_seen_from(polygon: [Corner], file: Layout, record: Int) -> [Offset] {
  polygon.map(corner => point_of(corner, file).seen_from(file, record))
}

// How many of the grid's rows come before both this corner and a record's row.
spec fn Point.rows_before(self, file: Layout, record: Int) -> Int {
  max(min(@y.ceil_div(file.rows().step), min(file.row_of(record), file.rows().count())), 0)
}

spec fn is_on_grid(file: Layout, record: Int) -> Bool {
  claim result == (record < file.inlines.count() * file.crosslines.count())

  file.row_of(record) < file.rows().count()
}

// Like `selects`, but in the grid's own rows and columns, as the code works.
spec fn holds_on_grid(polygon: [Corner], file: Layout, record: Int) -> Bool {
  is_on_grid(file, record) and geometry.holds_origin(corners_seen_from(polygon, file, record))
}

proof fn grid_agrees_with_lines(polygon: [Corner], file: Layout, record: Size) {
  claim holds_on_grid(polygon, file, record) == selects(polygon, file, record)

  geometry.turning_changes_nothing(
    offsets_from(polygon, file.inline_of(record), file.crossline_of(record)),
    corners_seen_from(polygon, file, record),
    geometry.Turn {
      flips_x: file.crosslines.last < file.crosslines.first,
      flips_y: file.inlines.last < file.inlines.first,
      swaps_axes: file.sorted_by is :crossline,
    },
  )
}
