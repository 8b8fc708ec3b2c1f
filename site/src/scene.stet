// What the knitting looks like partway through a repair.
import ./advice { Diagnosis }
import ./chart { Chart, Place, Row }
import ./mistake { Look, stray_yarn }
import ./repair { Freed, Step, tally_after }
import ./span { Span, only }
import ./stitch { Kind, Symbol }

pub data Scene {
  // The rows that haven't been unraveled, and those of them in which the patch is let down.
  rows: Int,
  ladder: Span,
  on_needle: Int,
  is_mended: Bool = false,
  is_embroidered: Bool = false,
  has_markers: Bool = false,
  has_lifeline: Bool = false,

  // The row whose loops are on the spare needle. The cast-on edge is row -1.
  spare_row: Int? = none,
  pins: List<Freed> = [],
}

const no_rows = Span { from: 0, to: 0 }

pub fn scene_after(diagnosis: Diagnosis, steps: [Step]) -> Scene {
  fault = diagnosis.patch.fault
  var scene = Scene {
    rows: diagnosis.chart.rows.size,
    ladder: if diagnosis.look == :dropped { only(fault.row) } else { no_rows },
    on_needle: tally_after(steps, diagnosis.counted).on_needle,
  }

  for step in steps { scene.follow(step, fault.row) }
  scene
}

fn Scene.follow(edit self, step: Step, fault_row: Int) {
  match step {
    :embroider => (@is_mended, @is_embroidered) = (true, true)
    :mark(_, _, _) => @has_markers = true
    :let_down(_, pins) =>
      (@is_mended, @ladder, @pins) = (true, Span { from: fault_row, to: @rows }, pins)
    :catch_foot(_) => @spare_row = fault_row - 1
    :rework(freed, _) => {
      @ladder.from = freed.row + 1
      @spare_row = freed.row
      @pins.retain(pin => pin.row != freed.row)
    }
    :rejoin(_) => (@has_markers, @spare_row) = (false, none)
    :lifeline(_) => @has_lifeline = true
    :rip_back(_) => (@is_mended, @ladder, @rows) = (true, no_rows, fault_row)
    :knit_row(row, _) => @rows = row + 1
    :count(_, :pull_lifeline) => @has_lifeline = false
    :thread_yarn | :weave_in | :put_back(_) | :count(_, :carry_on | :ease_slack) => {}
  }
}

pub fn Scene.shows(self, diagnosis: Diagnosis, place: Place) -> Bool {
  place.row < @rows and not (@ladder.has(place.row) and diagnosis.patch.has(place))
}

// The stitches that she should be looking at during a step, or before any.
pub fn subject_of(diagnosis: Diagnosis, step: Step?) -> List<Place> {
  patch = diagnosis.patch
  current = step else return patch.places()
  match current {
    :thread_yarn | :embroider | :weave_in | :catch_foot(_) => [patch.fault]
    :mark(_, _, _) | :let_down(_, _) => patch.places()
    :rework(freed, _) => patch.places().filter(place => (place.row - freed.row).abs() <= 4)
    else => diagnosis.chart.places()
  }
}

// The chart with the mistake knitted into it. One that changes the count can't be shown this way,
// since the rows above it would no longer fit.
pub fn as_knitted(diagnosis: Diagnosis) -> Chart {
  var chart = Chart(is_round: diagnosis.chart.is_round)
  for number, charted in diagnosis.chart.rows {
    var row = Row()
    for index, stitch in charted.stitches {
      symbol = Symbol { kind: stitch.kind, yarn: stitch.yarn, column: stitch.column }
      is_fault = Place { row: number, index } == diagnosis.patch.fault
      row.add(if is_fault { spoiled(symbol, diagnosis) } else { symbol })
    }

    chart.add(row) catch _ { panic("a spoiled stitch keeps its count") }
  }

  chart
}

fn spoiled(symbol: Symbol, diagnosis: Diagnosis) -> Symbol {
  if diagnosis.look != :wrong_color {
    return Symbol { ..symbol, kind: misworked(diagnosis.look, symbol.kind) }
  }

  Symbol { ..symbol, yarn: stray_yarn(diagnosis.chart, diagnosis.patch.fault) else symbol.yarn }
}

fn misworked(look: Look, kind: Kind) -> Kind {
  match (look, kind) {
    (:bump, :knit | :twisted) => :purl
    (:bump, :kfb) => :pfb
    (:bump, :k2tog | :ssk) => :p2tog
    (:smooth, :purl) => :knit
    (:smooth, :pfb) => :kfb
    (:smooth, :p2tog) => :k2tog
    (:twisted, :knit) => :twisted
    (:miscrossed, :cross_right) => :cross_left
    (:miscrossed, :cross_left) => :cross_right
    (:wrong_lean, :k2tog) => :ssk
    (:wrong_lean, :ssk) => :k2tog
    else => kind
  }
}
