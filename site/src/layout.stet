// Where each loop goes in the picture. x grows to the right from the first column's right edge, and
// y grows downward from the hem, so both are negative all over the fabric.
import ./chart { Chart, Place }
import ./span { Span }
import ./stitch { Kind, Stitch }

pub const column_width = 40.0
pub const row_height = 30.0

pub table Style | label: Str {
  knitted       | "As knitted"
  charted       | "As charted"
}

// `box_x` is where the chart has a loop, and `x` is where it's drawn. `parents` is the loops of the
// row below that this one rises from. `lift` is positive for the strand of a cable that crosses in
// front, and negative for the one behind.
pub data Loop {
  kind: Kind,
  box_x: F64,
  x: F64,
  lift: F64 = 0.0,
  parents: Span,
  children: List<Int> = [],
}

pub data Layout { style: Style, rows: List<List<Loop>> }

pub data Point { x: F64, y: F64 }

pub fn row_y(row: Int) -> F64 { -(F64(row) + 0.5) * row_height }

pub fn column_x(column: Int) -> F64 { -(F64(column) + 0.5) * column_width }

pub fn lay_out(chart: Chart, style: Style) -> Layout {
  var rows = chart.rows.map(row => row.stitches.flat_map(loops_of))
  link_to_children(edit rows)

  // Real yarn doesn't turn corners, so a column bends over several rows to cross or to join
  // another.
  if style == :knitted { rows = relaxed(relaxed(rows)) }
  Layout { style, rows }
}

fn loops_of(stitch: Stitch) -> List<Loop> {
  List.filled_by(stitch.kind.makes, i => {
    x = column_x(stitch.column + i)
    if stitch.kind.family != :cable {
      return Loop { kind: stitch.kind, box_x: x, x, parents: stitch.below }
    }

    parent = stitch.below.from + (i + 2) % 4
    is_in_front = (i < 2) == (stitch.kind == :cross_right)
    Loop {
      kind: stitch.kind,
      box_x: x,
      x,
      lift: if is_in_front { 1.0 } else { -1.0 },
      parents: Span { from: parent, to: parent + 1 },
    }
  })
}

fn link_to_children(edit rows: List<List<Loop>>) {
  for row in 1..rows.size {
    for position in 0..rows[row].size {
      (parents, lift) = (rows[row][position].parents, rows[row][position].lift)
      for parent in parents.from..parents.to {
        rows[row - 1][parent].children.push(position)
        rows[row - 1][parent].lift += lift
      }
    }
  }
}

// Pulls each loop halfway toward the loops that it's linked to.
fn relaxed(rows: [List<Loop>]) -> List<List<Loop>> {
  List.filled_by(rows.size, row => rows[row].map(this => {
    (below, above) = (linked_below(rows, row, this), linked_above(rows, row, this))
    x = (below.x + 2.0 * this.x + above.x) / 4.0
    Loop { ..this, x, lift: (below.lift + 2.0 * this.lift + above.lift) / 4.0 }
  }))
}

fn linked_below(rows: [List<Loop>], row: Int, this: Loop) -> Loop {
  if row == 0 {
    this
  } else {
    average(rows[row - 1][this.parents.from..this.parents.to]) else this
  }
}

fn linked_above(rows: [List<Loop>], row: Int, this: Loop) -> Loop {
  average(this.children.map(child => rows[row + 1][child])) else this
}

fn average(loops: [Loop]) -> Loop? {
  first = try loops.first()
  var x = 0.0
  for each in loops { x += each.x }
  Loop { ..first, x: x / F64(loops.size) }
}

// The x at which a loop meets the row below, and the row above.
pub fn Layout.ends(self, row: Int, this: Loop) -> (F64, F64) {
  (
    (linked_below(@rows, row, this).x + this.x) / 2.0,
    (linked_above(@rows, row, this).x + this.x) / 2.0,
  )
}

// Purls sink back in a column of their own, but one between knits sticks out.
pub fn Layout.is_lone_purl(self, row: Int, this: Loop) -> Bool {
  this.kind == :purl
    and linked_below(@rows, row, this).kind.is_knit()
    and linked_above(@rows, row, this).kind.is_knit()
}

// The left and right edges of some loops in a row. A cable keeps its full width where it crosses.
pub fn Layout.edges(self, row: Int, loops: Span) -> (F64, F64) {
  var left = @rows[row][loops.from].x, right = left
  for each in @rows[row][loops.from..loops.to] {
    x = if each.lift == 0.0 { each.x } else { each.box_x }
    left = min(left, x)
    right = max(right, x)
  }

  (left - column_width / 2.0, right + column_width / 2.0)
}

pub fn Layout.center(self, chart: Chart, place: Place) -> Point {
  (left, right) = @edges(place.row, chart.at(place).above)
  Point { x: (left + right) / 2.0, y: row_y(place.row) }
}
