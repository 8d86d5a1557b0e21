// The terms for proving which records a place selects.
part of place

spec fn any_covers(shapes: [Shape], nodes: Grid, row: Int, column: Int) -> Bool {
  any shape in shapes { nodes.covers(shape, row, column) }
}

spec fn depth(shapes: [Shape], nodes: Grid, row: Int, column: Int) -> Int {
  shapes.count(shape => nodes.covers(shape, row, column))
}

spec fn Footprint.has(self, nodes: Grid, row: Int, column: Int) -> Bool {
  claim if result { @has_row(row) }

  any_covers(@near, nodes, row, column) or depth(@shadows, nodes, row, column) % 2 == 1
}

spec fn Footprint.has_record(self, nodes: Grid, record: Int) -> Bool {
  @has(nodes, record / nodes.columns, record % nodes.columns)
}

spec fn Footprint.has_row(self, row: Int) -> Bool {
  any shape in @near { shape.rows.has(row) } or any shape in @shadows { shape.rows.has(row) }
}

spec fn Footprint.stays_on(self, nodes: Grid) -> Bool {
  every row: Int {
    if @has_row(row) { row < nodes.rows }
  }
}
