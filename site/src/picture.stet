// The picture of the knitting, with its controls.
import page
import extra/zoomable { Zoom, Zoomable }
import ./camera { area_in_detail, glide_ms, gliding, magnitude_of, most_zoom, zoom_for }
import ./chart { Chart, Place, is_wrong_side }
import ./editor
import ./fabric { Fabric }
import ./frame { bounds_of, frame_of, place_at }
import ./layout { Style, column_width, lay_out, row_y }
import ./mending { Mending, Pin }
import ./needle { Needle }
import ./repair { Step }
import ./scene { as_knitted, scene_after, subject_of }
import ./state
import ./taps { Tap, tap_of }
import ./tracing { wraps_of }
import ./zones { Zones, choice_under, is_about_places }

var zoom = Zoom.new()

// The width and height of the picture on the screen.
var size = (0.0, 0.0)

var last_tap: Tap? = none

live scene = state.diagnosis.map(diagnosis => scene_after(diagnosis, steps_so_far()))
live shows_mistake = @scene is some(scene) and not scene.is_mended

live chart = if @shows_mistake and state.diagnosis is some(it) {
  as_knitted(it)
} else {
  state.piece.chart
}

live frame = frame_of(state.whole.chart)
live magnitude = if state.is_own { magnitude_of(@frame) } else { 1.0 }
live layout = lay_out(@chart, state.style)

live in_detail =
  area_in_detail(state.piece.chart, state.style, @frame, @frame.seen_in(@size.0, @size.1), @zoom)

live subject = bounds_of(@chart, @layout, in_focus()) else @frame

fn steps_so_far() -> List<Step> { (state.repair else return []).so_far() }

fn in_focus() -> List<Place> {
  diagnosis = state.diagnosis else return state.suspects
  subject_of(diagnosis, steps_so_far().last())
}

// The rest of the knitting is dimmed for as long as the patch is what matters.
fn lights_patch() -> Bool {
  repair = state.repair else return true
  repair.remedy == :drop and not repair.is_finished()
}

task glide {
  run while not editor.is_shown
  restart on @subject

  start = await Window.next_frame()
  felt = page.rect(".felt") else return
  (from, to) =
    (@zoom, zoom_for(@subject, @frame, @frame.seen_in(felt.width, felt.height), @magnitude))
  var elapsed = if Window.matches_media("(prefers-reduced-motion: reduce)") {
    glide_ms
  } else {
    0.0
  }

  while elapsed < glide_ms {
    @zoom = gliding(from, to, elapsed)
    elapsed = await Window.next_frame() - start
  }

  @zoom = to
}

task measure {
  run while state.is_own and not editor.is_shown
  restart on @zoom

  felt = page.rect(".felt") else return
  @size = (felt.width, felt.height)
}

fn follow_tap(event: PointerEvent) {
  tap = tap_of(event)
  if @last_tap is some(last) and tap.repeats(last) { return }
  if state.question is some(question) and choice_under(question, tap) is some(choice) {
    state.answer(choice.answer)
  } else {
    pin_under(event)
  }
}

fn pin_under(event: PointerEvent) {
  point =
    @frame.seen_in(event.width, event.height).point(event.x / event.width, event.y / event.height)
  if place_at(@chart, @layout, point) is some(place) { state.pin(place) }
}

pub view Picture() {
  <section class="picture" aria-label="Your knitting">
    // This hears a tap after the knitting does. One on the bare felt counts too, since a double tap
    // there zooms, which can bring a stitch under its second half.
    <div class="felt" role="presentation" on.click={@last_tap = tap_of(event)}>
      <Zoomable
        label={if state.is_own { "Your pattern" } else { "The sample" }}
        zoom={edit @zoom}
        most={most_zoom(@magnitude)}
        fills={true}
      >
        <svg
          id="knitting"
          class.pinnable={state.repair is none}
          style.--enlarged={max(@magnitude / @zoom.scale, 1.0)}
          viewBox={@frame.view_box()}
          role="presentation"
          on.click={follow_tap(event)}
        >
          <g role="img" aria-label="{state.title}, knitted to row {state.rows}">
            <Knitting/>
          </g>
        </svg>
      </Zoomable>
    </div>
    <Controls/>
  </section>
}

view Knitting() {
  <RowNumbers chart={state.whole.chart}/>
  if state.diagnosis is some(diagnosis) and @scene is some(scene) {
    <Mending
      diagnosis={diagnosis}
      scene={scene}
      chart={@chart}
      layout={@layout}
      frame={@frame}
      in_detail={@in_detail}
      lights_patch={lights_patch()}
    />
  } else {
    <Searching/>
  }
}

view Searching() {
  live places = @chart.places()
  live lit = previewed_suspects() else state.suspects
  live is_narrowed = @lit.size < @places.size

  <Fabric
    chart={@chart}
    layout={@layout}
    places={@places}
    in_detail={@in_detail}
    class.dimmed={@is_narrowed}
  />
  if @is_narrowed {
    <Fabric chart={@chart} layout={@layout} places={@lit} in_detail={@in_detail} class="lit"/>
  }
  <Needle frame={@frame} row={state.rows - 1} wraps={wraps_of(@chart.rows[state.rows - 1])}/>
  if state.suspects is [place] { <Pin spot={@layout.center(@chart, place)}/> }
  if state.question is some(question) and is_about_places(question) {
    <Zones question={question} chart={@chart} layout={@layout} scale={@zoom.scale / @magnitude}/>
  }
}

fn previewed_suspects() -> List<Place>? {
  (try (try state.question).choices.get(try state.previewed)).suspects
}

// As on a printed chart, each row's number is on the side that it starts from.
view RowNumbers(chart: Chart) {
  left = -F64(chart.width()) * column_width - 42.0

  <g class="row-numbers">
    for row in 0..chart.rows.size {
      <text x={if is_wrong_side(row, chart.is_round) { left } else { 42.0 }} y={row_y(row)}>
        "{row + 1}"
      </text>
    }
  </g>
}

view Controls() {
  <div class="controls">
    <div class="segmented" role="group" aria-label="Picture">
      for style in Style.all {
        <button aria-pressed={state.style == style} on.click={state.set_style(style)}>
          {style.label}
        </button>
      }
    </div>
    <label class="rows">
      <span>"Rows knitted"</span>
      <input
        type="range"
        aria-label="Rows knitted"
        min="1"
        disabled={state.repair is not none}
        max={state.whole.chart.rows.size}
        value={state.rows}
        on.input={state.set_rows(value)}
      />
      <output>"{state.rows}"</output>
    </label>
  </div>
}
