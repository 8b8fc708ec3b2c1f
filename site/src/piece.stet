// A piece of the sweater: its chart, and the motifs on it that a knitter can find her way by.
import ./chart { Chart, Place }
import ./span { Span }

pub data Area { rows: Span, columns: Span }

// One appearance of a motif, with a margin so that it includes the stitches near it.
pub data Figure { name: Text, area: Area }

// A band across a figure, whose rows are counted from the figure's lowest.
pub data Part { name: Text, rows: Span }

pub data Motif { name: Text, thumbnail: Area, figures: List<Figure>, parts: List<Part> = [] }

pub data Piece { chart: Chart, motifs: List<Motif> }

pub fn Area.has(self, chart: Chart, place: Place) -> Bool {
  // A stitch is in an area if any of its loops is.
  claim result
    == (@rows.has(place.row) and any i in 0..chart.at(place).kind.makes {
      @columns.from <= chart.at(place).column + i < @columns.to
    })

  if not @rows.has(place.row) { return false }
  stitch = chart.at(place)
  @columns.overlaps(Span { from: stitch.column, to: stitch.column + stitch.kind.makes })
}

pub fn Motif.is_near(self, chart: Chart, place: Place) -> Bool {
  @figures.any(figure => figure.area.has(chart, place))
}

// The part of the piece that's there when the needle holds the last of so many rows.
pub fn Piece.first_rows(self, count: Int) -> Piece {
  Piece { chart: @chart.first_rows(count), motifs: @motifs }
}
