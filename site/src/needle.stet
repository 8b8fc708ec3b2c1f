// Needles, and the loops on them. `row` is the one whose loops a needle holds.
import ./frame { Bounds }
import ./layout { row_y }
import ./tracing { Wrap }

pub view Needle(frame: Bounds, row: Int, wraps: [Wrap]) {
  tip = frame.left + 10.0

  <g class="needle" transform="translate(0 {row_y(row) - 30.0})">
    <path class="wood" d="M{tip} 0q30-13 90-13H90v26H{tip + 90.0}q-60 0-90-13"/>
    <path class="gleam" d="M{tip + 70.0} -5H80"/>
    <circle class="wood" cx="94" r="24"/>
    <Wraps wraps={wraps}/>
  </g>
}

pub view SpareNeedle(row: Int, wraps: [Wrap]) {
  (right, left) = ((wraps.first() else return).x, wraps[wraps.size - 1].x)

  <g class="spare" transform="translate(0 {row_y(row) - 22.0}) scale(1 0.7)">
    <path class="steel" d="M{left - 110.0} 0l40-11H{right + 70.0}l40 11l-40 11H{left - 70.0}z"/>
    <Wraps wraps={wraps}/>
  </g>
}

view Wraps(wraps: [Wrap]) {
  for i, wrap in wraps key i {
    <rect class="wrap {wrap.yarn.name}" x={wrap.x - 10.0} y="-21" width="20" height="46" rx="10"/>
  }
}
