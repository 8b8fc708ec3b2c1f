// Draws the knitting once the mistake is found: its patch, and the repair as it goes along.
import ./advice { Diagnosis }
import ./chart { Chart, Place }
import ./fabric { Fabric }
import ./frame { Bounds }
import ./layout { Layout, Point, row_y }
import ./needle { Needle, SpareNeedle }
import ./piece { Area }
import ./scene { Scene }
import ./tracing { needle_wraps, outline, pinned_loops, rung, spare_wraps }

// `chart` has the mistake in it until that's mended. With `lights_patch`, the rest is dimmed.
pub view Mending(
  diagnosis: Diagnosis,
  scene: Scene,
  chart: Chart,
  layout: Layout,
  frame: Bounds,
  in_detail: Area?,
  lights_patch: Bool,
) {
  live around = chart.places().filter(place => not diagnosis.patch.has(place))

  for row in scene.ladder.from..scene.ladder.to {
    yarn = chart.at(Place { row, index: diagnosis.patch.runs[row].from }).yarn
    <path class="rung strand {yarn.name}" d={rung(diagnosis, layout, row)}/>
  }
  if lights_patch {
    <Fabric chart={chart} layout={layout} places={@around} in_detail={in_detail} class="dimmed"/>
    <Fabric
      chart={chart}
      layout={layout}
      places={diagnosis.patch.places().filter(place => scene.shows(diagnosis, place))}
      in_detail={in_detail}
    />
    if not scene.is_mended {
      <polygon class="outline" points={outline(diagnosis, layout)}/>
    }
  } else {
    <Fabric
      chart={chart}
      layout={layout}
      places={chart.places().filter(place => scene.shows(diagnosis, place))}
      in_detail={in_detail}
    />
  }
  <Needle frame={frame} row={scene.rows - 1} wraps={needle_wraps(diagnosis, scene)}/>
  <Notions diagnosis={diagnosis} scene={scene} layout={layout} frame={frame}/>
}

// The small tools of a repair.
view Notions(diagnosis: Diagnosis, scene: Scene, layout: Layout, frame: Bounds) {
  (chart, fault) = (diagnosis.chart, diagnosis.patch.fault)
  spot = layout.center(chart, fault)

  if scene.has_markers {
    (left, right) = layout.edges(scene.rows - 1, diagnosis.patch.loops(chart, scene.rows - 1))
    for i, x in [left, right] key i {
      <ellipse class="marker" cx={x} cy={row_y(scene.rows - 1) - 32.0} rx="6" ry="30"/>
    }
  }
  if scene.has_lifeline {
    <path class="lifeline" d="M{frame.left + 110.0} {row_y(fault.row - 1)}H-20"/>
  }
  for i, point in scene.pins.flat_map(freed => pinned_loops(diagnosis, layout, freed)) key i {
    <circle class="held" cx={point.x} cy={point.y} r="13"/>
  }
  if scene.spare_row is some(row) {
    <SpareNeedle row={row} wraps={spare_wraps(diagnosis, row)}/>
  }
  if scene.is_embroidered { <circle class="sewn" cx={spot.x} cy={spot.y} r="36"/> }
  if not scene.is_mended { <Pin spot={spot}/> }
}

pub view Pin(spot: Point) {
  <g class="pin" transform="translate({spot.x} {spot.y})">
    <circle class="ripple" r="32"/>
    <path d="M22-22l46-46"/>
    <circle class="head" cx="76" cy="-76" r="19"/>
    <circle class="glint" cx="70" cy="-82" r="5"/>
  </g>
}
