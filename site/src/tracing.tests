import ./chart { Chart, Place }
import ./layout { lay_out }
import ./mistake { Look }
import ./notation { read_chart }
import ./repair { repairs_at, steps_for, tally_after }
import ./samples { Sample }
import ./scene { scene_after }
import ./sketch { sketched_chart }

fn cabled(look: Look, counted: Int? = none) -> Diagnosis {
  Diagnosis(read_chart(".RRRR.\n......"), Place { row: 0, index: 2 }, look, counted)
}

fn needle_xs(diagnosis: Diagnosis) -> List<F64> {
  needle_wraps(diagnosis, scene_after(diagnosis, [])).map(wrap => -wrap.x)
}

test "the outline goes round the patch's boxes" {
  diagnosis = cabled(:bump)
  expect outline(diagnosis, lay_out(diagnosis.chart, :charted))
    == "-80 0, -80 -30, -40 -30, -40 -60, -200 -60, -200 -30, -120 -30, -120 0"
}

test "a strand sags with its length, up to six columns" {
  chart = read_chart("RRRRRRRRRRRRRRRR\n..LLLLLLLLLLLL..\n....RRRRRRRR....\n......LLLL......")
  diagnosis = Diagnosis(chart, Place { row: 0, index: 6 }, :miscrossed, none)
  expect [0, 1, 3].map(row => rung(diagnosis, lay_out(chart, :charted), row))
    == ["M-408 -15Q-320 11 -232 -15", "M-488 -45Q-320 -10 -152 -45", "M-648 -105Q-320 -70 8 -105"]
}

test "an extra stitch is squeezed into the patch, and one that isn't explained into the row" {
  expect needle_xs(cabled(:bump)) == [20.0, 60.0, 100.0, 140.0, 180.0, 220.0]
  expect needle_xs(cabled(:doubled)) == [20.0, 56.0, 88.0, 120.0, 152.0, 184.0, 220.0]
  expect needle_xs(cabled(:bump, counted: 3)) == [40.0, 120.0, 200.0]
  expect needle_xs(cabled(:bump, counted: 0)) == []
}

test "a needle that has lost more stitches than the chart has is drawn empty" {
  fan = Diagnosis(read_chart(" ^\nWWW"), Place { row: 0, index: 0 }, :missed_increase, none)
  expect needle_xs(fan) == []
}

test "pins go in the loops beside the patch, in the row below the cable" {
  diagnosis = cabled(:bump)
  pins =
    pinned_loops(diagnosis, lay_out(diagnosis.chart, :charted), Freed { row: 1, right: 1, left: 2 })
  expect pins.map(pin => (pin.x, pin.y)) == [(-60.0, -23.0), (-140.0, -23.0), (-180.0, -23.0)]
}

fn count_loops_drawn(chart: Chart, fault: Place) {
  layout = lay_out(chart, :charted)
  for (diagnosis, remedy) in repairs_at(chart, fault) {
    steps = steps_for(diagnosis, remedy)
    for done in 0..=steps.size {
      scene = scene_after(diagnosis, steps[..done])
      tally = tally_after(steps[..done], diagnosis.counted)
      expect needle_wraps(diagnosis, scene).size == tally.on_needle
      on_pins = scene.pins.sum(freed => pinned_loops(diagnosis, layout, freed).size)
      on_spare = scene.spare_row.map(row => spare_wraps(diagnosis, row).size) else 0
      expect remedy != :drop or on_pins + on_spare == tally.held
    }
  }
}

test "at every step of any repair, the picture has as many loops as the tally" (
  sample: Sample,
  pick: u16,
) {
  chart = sample.piece().chart
  places = chart.places()
  count_loops_drawn(chart, places[Int(pick) % places.size])
}

test "in her own pattern too, the picture has as many loops as the tally" (seed: u32) {
  chart = sketched_chart(seed)
  for fault in chart.places() { count_loops_drawn(chart, fault) }
}
