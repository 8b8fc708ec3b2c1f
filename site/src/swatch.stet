// Small pictures for the answers to choose from, drawn with the same yarn as the large one.
import ./chart { Chart }
import ./fabric { Fabric }
import ./frame { Bounds }
import ./layout { Layout, column_width, lay_out, row_height, row_y }
import ./mistake { Look }
import ./notation { read_chart }
import ./piece { Area }
import ./span { Span }

// Each scrap has its mistake in the middle. Its rows go from the top down, with a bar between them.
table scrap(look: Look) -> Str {
  :wrong_color     => "#####|#####|#####|##.##|#####|#####|#####"
  :bump            => ".....|.....|.....|..-..|.....|.....|....."
  :smooth          => "-----|-----|-----|--.--|-----|-----|-----"
  :twisted         => ".....|.....|.....|..t..|.....|.....|....."
  :dropped         => ".....|.....|.....|.....|.....|.....|....."
  :doubled         => "--..--|--..--|--..--|--kk--| --.--| --.--| --.--"
  :miscrossed      => "-....-|-RRRR-|-....-|-....-|-....-|-LLLL-|-....-|-....-|-....-|-RRRR-|-....-"
  :missed_increase => "..........|./o./o./o.|..........|..........|..........|./o..../o.|..........|..........|..........|./o./o./o.|.........."
  :wrong_lean      => "....../o.|.........|...../o..|.........|...o\\....|.........|../o.....|........."
  :missed_decrease => "---...---|---...---|---...---|---...---|-pp/.\\pp-|--.....--|pp/...\\pp|-.......-"
  :other           => ".....|.....|.....|.....|.....|.....|....."
}

pub view LookSwatch(look: Look) {
  chart = read_chart(scrap(look).replace("|", "\n")) catch _ { panic("a scrap can't be knitted") }
  whole = Area {
    rows: Span { from: 0, to: chart.rows.size },
    columns: Span { from: 0, to: chart.width() },
  }

  shown = chart.places().filter(place => look != :dropped or place.index != 2 or place.row < 3)

  <Swatch bounds={bounds_of(whole).padded(-12.0, -14.0)}>
    if look == :dropped {
      for row in 3..7 {
        <path class="strand cream" d="M-135 {row_y(row)}q35 10 70 0"/>
      }
    }
    <Fabric chart={chart} layout={lay_out(chart, :knitted)} places={shown}/>
    if look == :other { <path class="snag" d="M-108-85c-60-70 70-90 16 0"/> }
    if look is :bump | :twisted | :smooth {
      <circle class="ring" cx="-100" cy="-105" r="44"/>
    }
  </Swatch>
}

pub view AreaSwatch(area: Area, chart: Chart, layout: Layout) {
  <Swatch bounds={bounds_of(area)}>
    <Fabric
      chart={chart}
      layout={layout}
      places={chart.places().filter(place => area.has(chart, place))}
    />
  </Swatch>
}

view Swatch(bounds: Bounds, children: view()) {
  <svg
    class="swatch"
    viewBox={bounds.view_box()}
    preserveAspectRatio="xMidYMid slice"
    aria-hidden="true"
  >
    children()
  </svg>
}

fn bounds_of(area: Area) -> Bounds {
  Bounds {
    left: -F64(area.columns.to) * column_width,
    top: -F64(area.rows.to) * row_height,
    width: F64(area.columns.size()) * column_width,
    height: F64(area.rows.size()) * row_height,
  }
}
