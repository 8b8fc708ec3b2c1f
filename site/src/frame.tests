import ./fabric { strokes_of }
import ./layout { Style, lay_out }
import ./notation { read_chart }
import ./sketch { sketched_chart }

test "a point finds its stitch, and nothing if it's off the fabric" {
  chart = read_chart("RRRR.\n.....")
  layout = lay_out(chart, :charted)
  expect place_at(chart, layout, Point { x: -50.0, y: -2.0 }) == Place { row: 0, index: 1 }
  expect place_at(chart, layout, Point { x: -190.0, y: -58.0 }) == Place { row: 1, index: 1 }
  expect place_at(chart, layout, Point { x: -50.0, y: -62.0 }) is none
  expect place_at(chart, layout, Point { x: -50.0, y: 2.0 }) is none
  expect place_at(chart, layout, Point { x: 30.0, y: -2.0 }) is none
}

test "on a chart, a box beside a cable is its own stitch right up to its edge" {
  chart = read_chart(".RRRR.\n......")
  layout = lay_out(chart, :charted)
  expect place_at(chart, layout, Point { x: -38.0, y: -45.0 }) == Place { row: 1, index: 0 }
  expect place_at(chart, layout, Point { x: -158.0, y: -15.0 }) == Place { row: 0, index: 3 }
}

test "bounds hold every box of the stitches" {
  chart = read_chart("RRRR.\n.....")
  places = [Place { row: 0, index: 2 }, Place { row: 1, index: 1 }]
  expect bounds_of(chart, lay_out(chart, :charted), places)
    == Bounds { left: -200.0, top: -60.0, width: 160.0, height: 60.0 }
}

test "any pattern is drawn in both styles, and a tap on a stitch's box finds it" (seed: u32) {
  chart = sketched_chart(seed)
  for style in Style.all {
    layout = lay_out(chart, style)
    for place in chart.places() {
      expect strokes_of(chart, layout, [place]).all(it => it.yarn == chart.at(place).yarn)
      expect not strokes_of(chart, layout, [place]).is_empty()
      if style == :charted {
        expect place_at(chart, layout, layout.center(chart, place)) == place
      }
    }
  }
}
