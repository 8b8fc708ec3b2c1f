// A chart that can really be knitted: each row uses up exactly the loops that the last one made.
import ./span { Span }
import ./stitch { Stitch, Symbol, makes, takes }

// Rows are counted up from the hem and stitches from the right edge, both from 0.
pub data Place { row: Int, index: Int }

// A way to move from one stitch to the next, as she looks at the right side.
pub type Arrow = left | up | down | right

pub data Miscounted { row: Int }

// The stitches are in the order that they're worked from the right side, which is right to left.
pub type Row {
  pub readonly stitches: List<Stitch> = [],
  pub readonly takes: Int = 0,
  pub readonly makes: Int = 0,
}
  claim @takes == @stitches.sum(takes) and @makes == @stitches.sum(makes)

  // Each stitch starts where the one before it left off, in the row below and in its own.
  claim every i, stitch in @stitches {
    stitch.below.from == @stitches[..i].sum(takes)
      and stitch.above.from == @stitches[..i].sum(makes)
      and stitch.below.to == stitch.below.from + takes(stitch)
      and stitch.above.to == stitch.above.from + makes(stitch)
  }

pub fn Row.new() -> Row { Row {} }

pub fn Row.add(edit self, symbol: Symbol) {
  below = Span { from: @takes, to: @takes + symbol.kind.takes }
  above = Span { from: @makes, to: @makes + symbol.kind.makes }
  @stitches.push(Stitch {
    kind: symbol.kind,
    yarn: symbol.yarn,
    column: symbol.column,
    below,
    above,
  })

  @takes = below.to
  @makes = above.to
}

// Returns the position of the stitch that's worked through a loop of the row below.
pub fn Row.taker_of(self, loop_below: Int) -> Int {
  require 0 <= loop_below < @takes
  claim 0 <= result < @stitches.size and @stitches[result].below.has(loop_below)

  @stitches.find_where(stitch => stitch.below.has(loop_below))
    else panic("a row takes every loop below it")
}

// The loops that a run of stitches makes.
pub fn Row.made_by(self, run: Span) -> Span {
  Span { from: @stitches[run.from].above.from, to: @stitches[run.to - 1].above.to }
}

// The loops of the row below that a run of stitches is worked through.
pub fn Row.taken_by(self, run: Span) -> Span {
  Span { from: @stitches[run.from].below.from, to: @stitches[run.to - 1].below.to }
}

// `is_round` is whether it's knitted in the round. Each round then starts at the chart's right.
pub type Chart { pub readonly rows: List<Row> = [], pub readonly is_round: Bool }
  claim every row in 1..@rows.size { @rows[row].takes == @rows[row - 1].makes }

pub fn Chart.new(is_round: Bool = false) -> Chart { Chart { is_round } }

// Flat knitting is turned after each row, and knitting in the round never is.
pub fn is_wrong_side(row: Int, is_round: Bool) -> Bool { not is_round and row % 2 == 1 }

pub fn Chart.add(edit self, take row: Row) {
  if @rows.last() is some(last) and last.makes != row.takes { fail Miscounted { row: @rows.size } }
  @rows.push(row)
}

// The part that has been knitted, when the needle holds the last of so many rows.
pub fn Chart.first_rows(self, count: Int) -> Chart {
  Chart { rows: @rows[..count], is_round: @is_round }
}

// The chart's number of stitches for the needle, which is what its top row makes.
pub fn Chart.needle_count(self) -> Int { @rows[@rows.size - 1].makes }

// The number of columns that it's drawn across.
pub fn Chart.width(self) -> Int {
  @rows.filter_map(row => row.stitches.last().map(last => last.column + last.kind.makes)).max()
    else 0
}

pub fn Chart.has(self, place: Place) -> Bool {
  0 <= place.row < @rows.size and 0 <= place.index < @rows[place.row].stitches.size
}

pub fn Chart.at(self, place: Place) -> Stitch { @rows[place.row].stitches[place.index] }

// The next stitch to the left or the right, or else the nearest one in the row above or below.
pub fn Chart.beside(self, place: Place, arrow: Arrow) -> Place? {
  next = match arrow {
    :left => Place { ..place, index: place.index + 1 }
    :right => Place { ..place, index: place.index - 1 }
    :up | :down => {
      row = place.row + if arrow == :up { 1 } else { -1 }
      column = @at(place).column
      index = (try @rows.get(row)).stitches.find_last_where(stitch => stitch.column <= column)
      Place { row, index: index else 0 }
    }
  }

  if @has(next) { next } else { none }
}

pub fn Chart.places(self) -> List<Place> {
  claim every place: Place { result.has(place) == @has(place) }

  var places = List<Place>()
  for row in 0..@rows.size {
    for index in 0..@rows[row].stitches.size {
      invariant every place: Place {
        places.has(place) == (@has(place) and (place.row, place.index) < (row, index))
      }

      places.push(Place { row, index })
    }
  }

  places
}

// Stitches stay within their row, and never pass each other.
pub proof fn is_in_order(row: Row) {
  claim every stitch in row.stitches {
    0 <= stitch.above.from < stitch.above.to <= row.makes
      and 0 <= stitch.below.from <= stitch.below.to <= row.takes
  }

  claim every i, first in row.stitches {
    every j, second in row.stitches {
      if i < j {
        first.above.to <= second.above.from and first.below.to <= second.below.from
      }
    }
  }
}

// The claims about the needle all rest on `needle_count`, so this ties it to the stitches.
pub proof fn needle_holds_top_row(chart: Chart) {
  claim if chart.rows.last() is some(top) { chart.needle_count() == top.stitches.sum(makes) }
}
