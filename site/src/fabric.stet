import ./chart { Chart, Place }
import ./charted { draw_charted }
import ./ink { Ink, Stroke }
import ./knitted { draw_fleck, draw_knitted }
import ./layout { Layout }
import ./piece { Area }

pub fn strokes_of(
  chart: Chart,
  layout: Layout,
  places: [Place],
  in_detail: Area? = none,
) -> List<Stroke> {
  var ink = Ink()
  for place in places {
    match layout.style {
      _ if in_detail is some(area) and not area.has(chart, place) =>
        draw_fleck(edit ink, place.row, chart.at(place))
      :knitted => draw_knitted(edit ink, layout, place.row, chart.at(place))
      :charted => draw_charted(edit ink, place.row, chart.at(place))
    }
  }

  ink.strokes()
}

// Draws some of a chart's stitches, inside an <svg>. With `in_detail`, only those in that area are
// more than flecks of yarn.
pub view Fabric(chart: Chart, layout: Layout, places: [Place], in_detail: Area? = none, ...g) {
  <g ...>
    for stroke in strokes_of(chart, layout, places, in_detail: in_detail)
        key "{stroke.layer.name} {stroke.yarn.name}" {
      <path class="{stroke.layer.name} {stroke.yarn.name}" d={stroke.path}/>
    }
  </g>
}
