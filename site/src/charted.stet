// Draws stitches as the boxes and symbols of a printed chart.
import ./ink { Ink, at }
import ./layout { column_width, column_x, row_height, row_y }
import ./stitch { Kind, Stitch }

// Each symbol is a path that starts from the middle of its box.
table symbol(kind: Kind) -> Str {
  :knit        => ""
  :purl        => "m-3 0a3 3 0 1 0 6 0a3 3 0 1 0-6 0h6"
  :twisted     => "m-8 9c20-8 15-18 8-18s-12 10 8 18"
  :yarn_over   => "m-8 0a8 8 0 1 0 16 0a8 8 0 1 0-16 0"
  :kfb         => "m-20-8l20 17l20-17"
  :pfb         => "m-20-8l20 17l20-17m-22 3h4"
  :kyok        => "m-36-8l36 17l36-17m-41 4a5 5 0 1 0 10 0a5 5 0 1 0-10 0"
  :k2tog       => "m-11 9l22-18m-11 9l9 9"
  :ssk         => "m11 9l-22-18m11 9l-9 9"
  :p2tog       => "m-11 9l22-18m-5 15h3"
  :cdd         => "m-12 9l12-18l12 18m-12 0v-18"
  :cross_right => "m-74 11l84-22m-20 22l84-22m-148 0l36 9m112 13l-36-9"
  :cross_left  => "m74 11l-84-22m20 22l-84-22m148 0l-36 9m-112 13l36-9"
}

pub fn draw_charted(edit ink: Ink, row: Int, stitch: Stitch) {
  width = column_width * F64(stitch.kind.makes)
  right = column_x(stitch.column) + column_width / 2.0
  corner = at(right, row_y(row) - row_height / 2.0)
  ink.add(:boxes, stitch.yarn, "M{corner}v{row_height}h{-width}v{-row_height}z")
  if stitch.kind != :knit {
    ink.add(:symbols, stitch.yarn, "M{at(right - width / 2.0, row_y(row))}{symbol(stitch.kind)}")
  }
}
