import ./chart { Place }

test "the front grows above its hem, and narrows at the armholes" {
  rows = Sample.front.piece().chart.rows
  expect [1, 5, 42, 43, 47, 50].map(number => rows[number - 1].makes) == [49, 51, 51, 49, 47, 47]
}

test "the sleeve grows by two stitches every sixth row" {
  rows = Sample.sleeve.piece().chart.rows
  expect [12, 13, 18, 19, 37, 40].map(number => rows[number - 1].makes) == [24, 26, 26, 28, 34, 34]
}

test "every stitch is near some motif" (sample: Sample) {
  Piece { chart, motifs } = sample.piece()
  expect chart.places().all(place => motifs.any(motif => motif.is_near(chart, place)))
}

test "the rows that are worked from the wrong side are plain" (sample: Sample) {
  chart = sample.piece().chart
  expect chart.places().all(place => place.row % 2 == 0 or chart.at(place).kind.family == :plain)
}

// The tests of true answers take a sample's word for where its figures and their parts are.
test "figures are where their names say, as she looks at the right side" (sample: Sample) {
  for motif in sample.piece().motifs {
    for one in motif.figures {
      for other in motif.figures {
        if one.name.contains("left") and other.name.contains("right") {
          expect one.area.columns.from >= other.area.columns.to
        }

        if one.name.contains("upper") and other.name.contains("lower") {
          expect one.area.rows.from >= other.area.rows.to
        }

        if one.name.contains("far left") and other.name.contains("middle left")
            or one.name.contains("middle right") and other.name.contains("far right") {
          expect one.area.columns.from >= other.area.columns.to
        }
      }
    }
  }
}

test "a motif that's near a stitch is near its mirror image too" (sample: Sample) {
  Piece { chart, motifs } = sample.piece()
  for motif in motifs {
    for row, knitted in chart.rows {
      near =
        List.filled_by(knitted.stitches.size, index => motif.is_near(chart, Place { row, index }))
      expect (motif.name, row + 1, near) == (motif.name, row + 1, near.reversed())
    }
  }
}

test "each twist of a cable has its own crossing, counted from the bottom" {
  Piece { chart, motifs } = Sample.front.piece()
  cables =
    motifs.first_where(motif => motif.name == "Rope cables") else panic("the front has cables")
  for figure in cables.figures {
    crossings = chart.places()
      .filter(place => figure.area.has(chart, place) and chart.at(place).kind.family == :cable)

    holders = crossings.flat_map(
      place => cables.parts.filter(part => part.rows.has(place.row - figure.area.rows.from))
    )

    expect holders.map(part => part.name)
      == ["first", "second", "third", "fourth"].map(nth => "The {nth} twist")
  }
}
