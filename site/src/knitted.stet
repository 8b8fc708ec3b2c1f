// Draws stitches as they look in yarn.
import ./ink { Ink, Layer, at }
import ./layout { Layout, Loop, column_width, row_height, row_y }
import ./stitch { Kind, Stitch, Yarn }

// A cable's strand is drawn in front or behind for as long as it's lifted by this much.
const least_lift = 0.25

// `foot` and `head` are the x at which a loop meets the rows below and above.
data Shape { yarn: Yarn, foot: F64, head: F64, y: F64 }

// A point of a loop, measured from its middle as if it stood upright. A loop that leans is turned
// and not sheared, so that its yarn stays as thick.
fn Shape.at(self, across: F64, down: F64) -> Text {
  slope = (@head - @foot) / row_height
  turned = across / (1.0 + slope * slope).sqrt()
  at((@foot + @head) / 2.0 - down * slope + turned, @y + down + turned * slope)
}

pub fn draw_knitted(edit ink: Ink, layout: Layout, row: Int, stitch: Stitch) {
  for position in stitch.above.from..stitch.above.to {
    this = layout.rows[row][position]
    (foot, head) = layout.ends(row, this)
    y = row_y(row) + unevenness(row, position)
    shape = Shape { yarn: stitch.yarn, foot, head: head + unevenness(position, row), y }
    if stitch.kind != :yarn_over { draw_backing(edit ink, shape) }

    // Purls stretch to fill the room that a cable or a leaf leaves, so no light shows through.
    if this.lift != 0.0 or stitch.kind is :purl | :pfb | :p2tog {
      draw_backing(edit ink, Shape { ..shape, foot: this.box_x, head: this.box_x })
    }

    match stitch.kind {
      :yarn_over => draw_eyelet(edit ink, shape)
      :purl | :pfb | :p2tog => draw_bump(edit ink, shape, layout.is_lone_purl(row, this))
      :twisted => draw_twist(edit ink, shape)
      :k2tog | :ssk | :cdd => draw_decrease(edit ink, shape, feet(layout, row, this), stitch.kind)
      else => draw_v(edit ink, shape, layer_of(this))
    }
  }
}

// From far off, a stitch is just a fleck of its yarn, and a yarn over is a hole.
pub fn draw_fleck(edit ink: Ink, row: Int, stitch: Stitch) {
  layer: Layer = match stitch.kind {
    :yarn_over => return
    :purl | :pfb | :p2tog => :far_purls
    :knit | :twisted | :kfb | :kyok => :far_knits
    :k2tog | :ssk | :cdd | :cross_right | :cross_left => :far_raised
  }

  corner = at(-column_width * F64(stitch.column), -row_height * F64(row + 1))
  width = column_width * F64(stitch.kind.makes)
  ink.add(layer, stitch.yarn, "M{corner}v{row_height}h{-width}v{-row_height}z")
}

// Hand knitting is never quite regular. This is from -1 to 1, and the same on every drawing.
fn unevenness(a: Int, b: Int) -> F64 { F64((a * a * 7 + b * 13 + a * b * 5) % 11) / 5.0 - 1.0 }

fn layer_of(this: Loop) -> Layer {
  if this.lift > least_lift { :front } else if this.lift < -least_lift { :behind } else { :knits }
}

// Where a decrease meets each of the loops that it joins, from right to left.
fn feet(layout: Layout, row: Int, this: Loop) -> List<F64> {
  if row == 0 { return [this.x] }
  layout.rows[row - 1][this.parents.from..this.parents.to].map(parent => (parent.x + this.x) / 2.0)
}

fn draw_backing(edit ink: Ink, shape: Shape) {
  corner = at(shape.foot - 21.0, shape.y + 16.0)
  ink.add(:backing, shape.yarn, "M{corner}h42L{at(shape.head + 21.0, shape.y - 16.0)}h-42z")
}

fn draw_v(edit ink: Ink, shape: Shape, layer: Layer) {
  for side in [-1.0, 1.0] { draw_leg(edit ink, shape, layer, side * 3.0, side * 16.0) }
}

fn draw_twist(edit ink: Ink, shape: Shape) {
  draw_leg(edit ink, shape, :knits, 8.0, -15.0)
  draw_leg(edit ink, shape, :front, -8.0, 15.0)
}

// The loop that ends up on top gives a decrease its slant.
fn draw_decrease(edit ink: Ink, shape: Shape, feet: [F64], kind: Kind) {
  on_top = if kind == :ssk { 0 } else { 1 }
  for i, foot in feet {
    draw_v(edit ink, Shape { ..shape, foot }, if i == on_top { :front } else { :knits })
  }
}

// `bottom` and `top` are how far the leg's ends are from the middle of its column.
fn draw_leg(edit ink: Ink, shape: Shape, layer: Layer, bottom: F64, top: F64) {
  (start, end) = (shape.at(bottom, 22.0), shape.at(top, -20.0))
  leg = "M{start}C{shape.at(bottom - 12.0, 10.0)} {shape.at(top - 12.0, -10.0)} {end}"
    + "C{shape.at(top + 12.0, -10.0)} {shape.at(bottom + 12.0, 10.0)} {start}"
  (low, high) = ((bottom * 3.0 + top) / 4.0, (bottom + top * 3.0) / 4.0)
  shine = "M{shape.at(low, 8.0)}L{shape.at(high, -8.0)}"
  if layer == :front { return draw_in_front(edit ink, shape.yarn, leg, shine) }
  ink.add(layer, shape.yarn, leg)
  if layer == :knits { ink.add(:knits_shine, shape.yarn, shine) }
}

fn draw_bump(edit ink: Ink, shape: Shape, sticks_out: Bool) {
  x = (shape.foot + shape.head) / 2.0
  bump = "M{at(x - 22.0, shape.y + 5.0)}c2-22 42-22 44 0c-6 9-38 9-44 0"
  shine = "M{at(x - 10.0, shape.y - 1.0)}q10-6 20 0"
  if sticks_out {
    draw_in_front(edit ink, shape.yarn, bump, shine)
  } else {
    ink.add(:purls, shape.yarn, bump)
    ink.add(:purls_shine, shape.yarn, shine)
  }
}

fn draw_in_front(edit ink: Ink, yarn: Yarn, outline: Str, shine: Str) {
  ink.add(:front_shadow, yarn, outline)
  ink.add(:front, yarn, outline)
  ink.add(:front_shine, yarn, shine)
}

fn draw_eyelet(edit ink: Ink, shape: Shape) {
  arch = "M{at(shape.head - 24.0, shape.y + 4.0)}c-2-36 50-36 48 0c-8-22-40-22-48 0"
  ink.add(:purls, shape.yarn, arch)
}
