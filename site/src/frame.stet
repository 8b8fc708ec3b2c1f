// Rectangles in the picture: its frame, and what to zoom in on.
import ./chart { Chart, Place }
import ./layout { Layout, Point, column_width, row_height, row_y }

pub data Bounds { left: F64, top: F64, width: F64, height: F64 }

pub fn Bounds.center(self) -> Point { Point { x: @left + @width / 2.0, y: @top + @height / 2.0 } }

pub fn Bounds.view_box(self) -> Text { "{@left} {@top} {@width} {@height}" }

pub fn Bounds.padded(self, across: F64, down: F64) -> Bounds {
  Bounds {
    left: @left - across,
    top: @top - down,
    width: @width + 2.0 * across,
    height: @height + 2.0 * down,
  }
}

// What's in view when these bounds are shown whole, in the middle of a box of this size.
pub fn Bounds.seen_in(self, width: F64, height: F64) -> Bounds {
  if width <= 0.0 or height <= 0.0 { return self }
  scale = max(@width / width, @height / height)
  @padded((width * scale - @width) / 2.0, (height * scale - @height) / 2.0)
}

// The point that's these fractions of the way across and down.
pub fn Bounds.point(self, across: F64, down: F64) -> Point {
  Point { x: @left + across * @width, y: @top + down * @height }
}

// This leaves room for the needle and the row numbers.
pub fn frame_of(chart: Chart) -> Bounds {
  (width, height) = (F64(chart.width()) * column_width, F64(chart.rows.size) * row_height)
  Bounds {
    left: -width - 130.0,
    top: -height - 130.0,
    width: width + 260.0,
    height: height + 200.0,
  }
}

pub fn bounds_of(chart: Chart, layout: Layout, places: [Place]) -> Bounds? {
  first = layout.center(chart, try places.first())
  var left = first.x, right = first.x, top = first.y, bottom = first.y
  for place in places {
    edges = layout.edges(place.row, chart.at(place).above)
    left = min(left, edges.0)
    right = max(right, edges.1)
    top = min(top, row_y(place.row) - row_height / 2.0)
    bottom = max(bottom, row_y(place.row) + row_height / 2.0)
  }

  Bounds { left, top, width: right - left, height: bottom - top }
}

// The stitch under a point. Where a cable's strands overlap, it's the one in front.
pub fn place_at(chart: Chart, layout: Layout, point: Point) -> Place? {
  row = try (-point.y / row_height).floor().to_int()
  loops = try layout.rows.get(row)
  var nearest: Int? = none, least = column_width * 0.8
  for position, each in loops {
    head_start = if layout.style == :knitted { each.lift * column_width / 4.0 } else { 0.0 }
    distance = (each.x - point.x).abs() - head_start
    if distance < least { (nearest, least) = (some(position), distance) }
  }

  position = try nearest
  Place {
    row,
    index: try chart.rows[row].stitches.find_where(stitch => stitch.above.has(position)),
  }
}
