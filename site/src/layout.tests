import ./notation { read_chart }

test "on a chart, each stitch is in the middle of its boxes" {
  chart = read_chart("RRRR.\n.....")
  layout = lay_out(chart, :charted)
  expect layout.center(chart, Place { row: 0, index: 0 }) == Point { x: -20.0, y: -15.0 }
  expect layout.center(chart, Place { row: 1, index: 1 }) == Point { x: -120.0, y: -45.0 }
}

test "a right cross brings its left strand over the front, and a left cross its right one" {
  right = lay_out(read_chart("RRRR\n...."), :knitted)
  expect right.rows[0].map(each => each.lift > 0.0) == [false, false, true, true]
  expect right.rows[1].map(each => each.lift > 0.0) == [true, true, false, false]
  left = lay_out(read_chart("LLLL\n...."), :knitted)
  expect left.rows[0].map(each => each.lift > 0.0) == [true, true, false, false]
}
