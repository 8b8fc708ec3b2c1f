// The knitting needle, and the loops on it.
import ./chart { Row }
import ./frame { Bounds }
import ./layout { column_x, row_y }
import ./stitch { Yarn }

pub data Wrap { x: F64, yarn: Yarn }

pub fn wraps_of(row: Row) -> List<Wrap> {
  row.stitches.flat_map(stitch => List.filled_by(stitch.kind.makes, i => {
    Wrap { x: column_x(stitch.column + i), yarn: stitch.yarn }
  }))
}

// `row` is the one whose loops it holds.
pub view Needle(frame: Bounds, row: Int, wraps: [Wrap]) {
  <g class="needle" transform="translate(0 {row_y(row) - 30.0})">
    <path
      class="wood"
      d="M{frame.left + 10.0} 0q30-13 90-13H90v26H{frame.left + 100.0}q-60 0-90-13"
    />
    <path class="gleam" d="M{frame.left + 80.0} -5H80"/>
    <circle class="wood" cx="94" r="24"/>
    for i, wrap in wraps key i {
      <rect class="wrap {wrap.yarn.name}" x={wrap.x - 10.0} y="-21" width="20" height="46" rx="10"/>
    }
  </g>
}
