import ./chart { Chart, Place }
import ./charted { draw_charted }
import ./ink { Ink, Stroke }
import ./knitted { draw_knitted }
import ./layout { Layout }

pub fn strokes_of(chart: Chart, layout: Layout, places: [Place]) -> List<Stroke> {
  var ink = Ink()
  for place in places {
    match layout.style {
      :knitted => draw_knitted(edit ink, layout, place.row, chart.at(place))
      :charted => draw_charted(edit ink, place.row, chart.at(place))
    }
  }

  ink.strokes()
}

// Draws some of a chart's stitches, inside an <svg>.
pub view Fabric(chart: Chart, layout: Layout, places: [Place], ...g) {
  <g ...>
    for stroke in strokes_of(chart, layout, places) key "{stroke.layer.name} {stroke.yarn.name}" {
      <path class="{stroke.layer.name} {stroke.yarn.name}" d={stroke.path}/>
    }
  </g>
}
