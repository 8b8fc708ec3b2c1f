// Draws the picture of the knitting, with its controls.
import ./chart { Chart, Place, is_wrong_side }
import ./fabric { Fabric }
import ./layout { Style, column_width, row_y }
import ./mending { Mending, Pin }
import ./needle { Needle }
import ./shown
import ./state
import ./taps { follow_tap, note_tap }
import ./tracing { wraps_of }
import ./viewport { Viewport }
import ./zones { Zones, is_about_places }

// The rest of the knitting is dimmed for as long as the patch is what matters.
fn lights_patch() -> Bool {
  repair = state.repair else return true
  repair.remedy == :drop and not repair.is_finished()
}

pub view Picture() {
  <section class="picture" aria-label="Your knitting">
    <div class="felt" role="presentation" on.click={note_tap(event)}>
      <Viewport>
        <svg
          id="knitting"
          class.pinnable={state.repair is none}
          style.--enlarged={viewport.enlargement}
          viewBox={shown.frame.view_box()}
          role="presentation"
          on.click={follow_tap(event)}
        >
          <g role="img" aria-label="{state.title}, knitted to row {state.rows}">
            <Knitting/>
          </g>
        </svg>
      </Viewport>
    </div>
    <Controls/>
  </section>
}

view Knitting() {
  <RowNumbers chart={state.whole.chart}/>
  if state.diagnosis is some(diagnosis) and shown.scene is some(scene) {
    <Mending
      diagnosis={diagnosis}
      scene={scene}
      chart={shown.chart}
      layout={shown.layout}
      frame={shown.frame}
      in_detail={viewport.in_detail}
      lights_patch={lights_patch()}
    />
  } else {
    <Searching/>
  }
}

view Searching() {
  live places = shown.chart.places()
  live lit = previewed_suspects() else state.suspects
  live is_narrowed = @lit.size < @places.size

  <Fabric
    chart={shown.chart}
    layout={shown.layout}
    places={@places}
    in_detail={viewport.in_detail}
    class.dimmed={@is_narrowed}
  />
  if @is_narrowed {
    <Fabric
      chart={shown.chart}
      layout={shown.layout}
      places={@lit}
      in_detail={viewport.in_detail}
      class="lit"
    />
  }
  <Needle
    frame={shown.frame}
    row={state.rows - 1}
    wraps={wraps_of(shown.chart.rows[state.rows - 1])}
  />
  if state.suspects is [place] { <Pin spot={shown.layout.center(shown.chart, place)}/> }
  if state.question is some(question) and is_about_places(question) {
    <Zones
      question={question}
      chart={shown.chart}
      layout={shown.layout}
      scale={viewport.stitch_scale}
    />
  }
}

fn previewed_suspects() -> List<Place>? {
  (try (try state.question).choices.get(try state.previewed)).suspects
}

// As on a printed chart, each row's number is on the side that it starts from.
view RowNumbers(chart: Chart) {
  left = -F64(chart.width()) * column_width - 42.0

  <g class="row-numbers">
    for row in 0..chart.rows.size {
      <text x={if is_wrong_side(row, chart.is_round) { left } else { 42.0 }} y={row_y(row)}>
        "{row + 1}"
      </text>
    }
  </g>
}

view Controls() {
  <div class="controls">
    <div class="segmented" role="group" aria-label="Picture">
      for style in Style.all {
        <button aria-pressed={state.style == style} on.click={state.set_style(style)}>
          {style.label}
        </button>
      }
    </div>
    <label class="rows">
      <span>"Rows knitted"</span>
      <input
        type="range"
        aria-label="Rows knitted"
        min="1"
        disabled={state.repair is not none}
        max={state.whole.chart.rows.size}
        value={state.rows}
        on.input={state.set_rows(value)}
      />
      <output>"{state.rows}"</output>
    </label>
  </div>
}
