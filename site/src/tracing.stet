// The geometry of a patch in the picture.
import ./advice { Diagnosis, most_columns_to_drop }
import ./chart { Row }
import ./ink { at }
import ./layout { Layout, Point, column_width, column_x, row_height, row_y }
import ./repair { Freed }
import ./scene { Scene }
import ./stitch { Yarn }

// A loop on a needle.
pub data Wrap { x: F64, yarn: Yarn }

// The corners of the patch, up its right side and down its left.
pub fn outline(diagnosis: Diagnosis, layout: Layout) -> Text {
  rows = diagnosis.patch.rows()

  // A chart has square corners, and knitting has slopes.
  reach = if layout.style == :charted { row_height / 2.0 } else { 4.0 }
  var rights = List<Text>(), lefts = List<Text>()
  for row in rows.from..rows.to {
    (left, right) = layout.edges(row, diagnosis.patch.loops(diagnosis.chart, row))
    bottom = row_y(row) + if row == rows.from { row_height / 2.0 } else { reach }
    top = row_y(row) - if row == rows.to - 1 { row_height / 2.0 } else { reach }
    rights.extend([at(right, bottom), at(right, top)])
    lefts.extend([at(left, bottom), at(left, top)])
  }

  (rights + lefts.reversed()).join(", ")
}

// The strand that sags across a row of the patch once it's let down.
pub fn rung(diagnosis: Diagnosis, layout: Layout, row: Int) -> Text {
  loops = diagnosis.patch.loops(diagnosis.chart, row)
  (left, right) = layout.edges(row, loops)

  // A longer strand sags no further, or it would be hidden behind the rows below it.
  share = min(F64(most_columns_to_drop) / F64(loops.size()), 1.0)
  sag = 8.0 + (right - left) * share / 9.0
  y = row_y(row)
  "M{at(left - 8.0, y)}Q{at((left + right) / 2.0, y + sag)} {at(right + 8.0, y)}"
}

pub fn wraps_of(row: Row) -> List<Wrap> {
  row.stitches.flat_map(stitch => List.filled_by(stitch.kind.makes, i => {
    Wrap { x: column_x(stitch.column + i), yarn: stitch.yarn }
  }))
}

// The loops that are really on the needle, which needn't be as many as the chart has.
pub fn needle_wraps(diagnosis: Diagnosis, scene: Scene) -> List<Wrap> {
  charted = wraps_of(diagnosis.chart.rows[max(scene.rows - 1, 0)])
  if scene.on_needle == charted.size { return charted }
  (right, _, left) = diagnosis.split_needle()
  is_all_in_patch = scene.rows == diagnosis.chart.rows.size and diagnosis.explains_count()
  if not is_all_in_patch { return respaced(charted, scene.on_needle) }
  patch = charted[right..charted.size - left]
  charted[..right]
    + respaced(patch, scene.on_needle - right - left)
    + charted[charted.size - left..]
}

// Spreads another number of loops over the room that these take up.
fn respaced(wraps: [Wrap], count: Int) -> List<Wrap> {
  right = wraps[0].x + column_width / 2.0
  room = F64(wraps.size) * column_width
  List.filled_by(count, i => Wrap {
    x: right - room * (F64(i) + 0.5) / F64(count),
    yarn: wraps[i * wraps.size / count].yarn,
  })
}

// The loops on the spare needle, when it's in this row. Below the patch, that's just the foot.
pub fn spare_wraps(diagnosis: Diagnosis, row: Int) -> List<Wrap> {
  (chart, stitch) = (diagnosis.chart, diagnosis.stitch())
  if row < 0 {
    return List.filled_by(stitch.kind.takes, i => Wrap {
      x: column_x(stitch.column + i),
      yarn: stitch.yarn,
    })
  }

  loops = if row < diagnosis.patch.fault.row {
    stitch.below
  } else {
    diagnosis.patch.loops(chart, row)
  }

  wraps_of(chart.rows[row])[loops.from..loops.to]
}

// Where each freed loop is. It's in the row below the stitch that held it.
pub fn pinned_loops(diagnosis: Diagnosis, layout: Layout, freed: Freed) -> List<Point> {
  row = freed.row - 1
  undone = diagnosis.patch.loops(diagnosis.chart, row)
  loops = layout.rows[row]
  (loops[undone.from - freed.right..undone.from] + loops[undone.to..undone.to + freed.left]).map(
    each => Point { x: each.x, y: row_y(row) - 8.0 }
  )
}
