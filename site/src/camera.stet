// Works out where the camera goes, and how much of a large chart it can show in detail.
import extra/zoomable { Zoom }
import ./chart { Chart }
import ./frame { Bounds }
import ./layout { Point, Style, column_width, row_height }
import ./piece { Area }
import ./span { Span }

pub const glide_ms = 450.0

// How far a sample is zoomed in, by a glide and by her own hand.
const closest = 4.0
const closest_by_hand = 8.0

// How many times as large a frame is as the sweater front's, which those limits were chosen for.
pub fn magnitude_of(frame: Bounds) -> F64 { max(frame.width / 2300.0, frame.height / 1700.0) }

// The stitches of any chart can be made as large as a sample's.
pub fn most_zoom(magnitude: F64) -> F64 { closest_by_hand * max(magnitude, 1.0) }

// `whole` is what's in view when the picture isn't zoomed in. A zoom's x is a fraction of that, but
// its y is a fraction of the frame, since the picture is only as tall as what's drawn.
pub fn zoom_for(subject: Bounds, frame: Bounds, whole: Bounds, magnitude: F64) -> Zoom {
  room = subject.padded(150.0, 130.0)
  fitting = min(whole.width / room.width, whole.height / room.height)
  scale = fitting.clamp(1.0, closest * max(magnitude, 1.0))
  margin = 0.5 / scale
  x = ((room.center().x - whole.left) / whole.width).clamp(margin, 1.0 - margin)
  headroom = min(margin * whole.height / frame.height, 0.5)
  y = ((room.center().y - frame.top) / frame.height).clamp(headroom, 1.0 - headroom)
  Zoom.new(scale: scale, x: x, y: y)
}

// Where a glide has got to after some milliseconds. It slows as it arrives.
pub fn gliding(from: Zoom, to: Zoom, elapsed_ms: F64) -> Zoom {
  left = max(1.0 - elapsed_ms / glide_ms, 0.0)
  part = 1.0 - left * left * left
  Zoom.new(
    scale: mix(from.scale, to.scale, part),
    x: mix(from.x, to.x, part),
    y: mix(from.y, to.y, part),
  )
}

fn mix(from: F64, to: F64, part: F64) -> F64 { from + (to - from) * part }

// Drawing more stitches than this in detail is slow, and they're too small to show it.
const most_in_detail = 8000

// The area in detail moves by so many rows or columns at once, so a small drag redraws nothing.
const stride = 8

const nowhere = Area { rows: Span { from: 0, to: 0 }, columns: Span { from: 0, to: 0 } }

// The part of a large chart to draw in detail, which is what's in view unless that's too much. It's
// none if all of it is drawn in detail.
pub fn area_in_detail(
  chart: Chart,
  style: Style,
  frame: Bounds,
  whole: Bounds,
  zoom: Zoom,
) -> Area? {
  if chart.width() * chart.rows.size <= most_in_detail { return none }
  middle = Point { x: whole.point(zoom.x, 0.0).x, y: frame.point(0.0, zoom.y).y }
  rows =
    boxes_round(-middle.y / row_height, whole.height / zoom.scale / row_height, chart.rows.size)
  columns =
    boxes_round(-middle.x / column_width, whole.width / zoom.scale / column_width, chart.width())
  if rows.size() * columns.size() <= most_in_detail { return Area { rows, columns } }

  // Boxes are much simpler than strands, and are quick enough from far off.
  if style == :charted { none } else { nowhere }
}

// The boxes that cover a length about a middle, out of so many. One more is taken at each end,
// since a stitch reaches past its box.
fn boxes_round(middle: F64, length: F64, count: Int) -> Span {
  from = (middle - length / 2.0 - 1.0).floor().to_int_clamped(0, count)
  to = (middle + length / 2.0 + 1.0).ceil().to_int_clamped(0, count)
  Span { from: from / stride * stride, to: min(to.ceil_div(stride) * stride, count) }
}
