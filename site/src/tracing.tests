import ./chart { Place }
import ./layout { lay_out }
import ./mistake { Look }
import ./notation { read_chart }
import ./scene { scene_after }

fn cabled(look: Look, counted: Int? = none) -> Diagnosis {
  Diagnosis(read_chart(".RRRR.\n......"), Place { row: 0, index: 2 }, look, counted)
}

fn needle_xs(diagnosis: Diagnosis) -> List<F64> {
  needle_wraps(diagnosis, scene_after(diagnosis, [])).map(wrap => -wrap.x)
}

test "the outline goes round the patch's boxes" {
  diagnosis = cabled(:bump)
  expect outline(diagnosis, lay_out(diagnosis.chart, :charted))
    == "-80 0, -80 -30, -40 -30, -40 -60, -200 -60, -200 -30, -120 -30, -120 0"
}

test "an extra stitch is squeezed into the patch, and one that isn't explained into the row" {
  expect needle_xs(cabled(:bump)) == [20.0, 60.0, 100.0, 140.0, 180.0, 220.0]
  expect needle_xs(cabled(:doubled)) == [20.0, 56.0, 88.0, 120.0, 152.0, 184.0, 220.0]
  expect needle_xs(cabled(:bump, counted: 3)) == [40.0, 120.0, 200.0]
  expect needle_xs(cabled(:bump, counted: 0)) == []
}

test "pins go in the loops beside the patch, in the row below the cable" {
  diagnosis = cabled(:bump)
  pins =
    pinned_loops(diagnosis, lay_out(diagnosis.chart, :charted), Freed { row: 1, right: 1, left: 2 })
  expect pins.map(pin => (pin.x, pin.y)) == [(-60.0, -23.0), (-140.0, -23.0), (-180.0, -23.0)]
}
