import ./fabric { Fabric }
import ./layout { Style, lay_out }
import ./samples { Sample }

var style = Style.knitted

live chart = Sample.front.piece().chart

view Page() {
  <main class="flow">
    <h1>"Stitch Rescue"</h1>
    <div class="segmented" role="group" aria-label="Picture">
      for choice in Style.all {
        <button aria-pressed={@style == choice} on.click={@style = choice}>{choice.label}</button>
      }
    </div>
    <svg class="table" viewBox="-2100 -1560 2160 1620" role="img" aria-label="The sweater front">
      <Fabric chart={@chart} layout={lay_out(@chart, @style)} places={@chart.places()}/>
    </svg>
  </main>
}
