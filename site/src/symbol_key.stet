// Explains the symbols that a chart uses.
import ./chart { Chart, Row }
import ./fabric { Fabric }
import ./layout { lay_out }
import ./terms { how_to }
import ./stitch { Kind, Symbol }

pub view SymbolKey(chart: Chart) {
  live kinds =
    Kind.all.filter(kind => chart.rows.any(row => row.stitches.any(it => it.kind == kind)))

  <details>
    <summary>"Key to the chart"</summary>
    <ul class="key">
      for kind in @kinds {
        sample = alone(kind)
        <li>
          <svg viewBox="-162 -32 164 34" aria-hidden="true">
            <Fabric chart={sample} layout={lay_out(sample, :charted)} places={sample.places()}/>
          </svg>
          <span><b>{kind.short}</b> " {how_to(kind)}"</span>
        </li>
      }
    </ul>
  </details>
}

fn alone(kind: Kind) -> Chart {
  var row = Row(), chart = Chart()
  row.add(Symbol { kind, yarn: :cream, column: 0 })
  chart.add(row) catch _ { panic("a first row always fits") }
  chart
}
