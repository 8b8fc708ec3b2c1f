import ./chart { Miscounted, Place }
import ./span { Span }

test "a chart is read from the hem up, and from right to left" {
  chart = read_chart("RRRR/o\n#....-")
  expect chart.rows[0].stitches.map(stitch => stitch.kind.name).join(" ")
    == "purl knit knit knit knit knit"
  expect chart.at(Place { row: 0, index: 5 }).yarn == :red
  expect chart.rows[1].stitches.map(stitch => stitch.kind) == [:yarn_over, :k2tog, :cross_right]

  cable = chart.at(Place { row: 1, index: 2 })
  expect cable.below == Span { from: 2, to: 6 } and cable.above == Span { from: 2, to: 6 }
}

test "shaping changes the count, and spaces keep the columns in line" {
  chart = read_chart("  ^\n WWW\n  .")
  expect chart.rows.map(row => row.makes) == [1, 3, 1]
  expect chart.at(Place { row: 2, index: 0 }).column == 1
  expect chart.first_rows(2).needle_count() == 3
}

test "a chart that couldn't be knitted is refused" {
  expect read_chart("./.\n...") fails Miscounted { row: 1 }
  expect read_chart("RRR.") fails UnknownSymbol { row: 0, column: 1 }
  expect read_chart(".?") fails UnknownSymbol { row: 0, column: 0 }
}
