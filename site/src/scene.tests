import ./helpers { yarns_to_hand }
import ./layout { lay_out }
import ./notation { read_chart }
import ./repair { steps_for }
import ./samples { Sample }

fn cabled(look: Look) -> Diagnosis {
  Diagnosis(read_chart("......\n.RRRR.\n......\n......"), Place { row: 1, index: 2 }, look, none)
}

test "the ladder opens to the mistake, and closes a row at a time" {
  diagnosis = cabled(:bump)
  steps = steps_for(diagnosis, :drop)
  scenes = List.filled_by(steps.size, done => scene_after(diagnosis, steps[..done + 1]))
  expect scenes.map(scene => scene.ladder.size()) == [0, 3, 3, 2, 1, 0, 0, 0]
  expect scenes.map(scene => scene.pins.size) == [0, 1, 1, 1, 0, 0, 0, 0]
  expect scenes.map(scene => scene.on_needle) == [6, 2, 2, 2, 2, 2, 6, 6]
  expect scenes.map(scene => scene.spare_row else 9) == [9, 9, 0, 1, 2, 3, 9, 9]
}

test "unraveling takes whole rows away, and knitting brings them back" {
  diagnosis = cabled(:dropped)
  steps = steps_for(diagnosis, :unravel)
  scenes = List.filled_by(steps.size, done => scene_after(diagnosis, steps[..done + 1]))
  expect scenes.map(scene => scene.rows) == [4, 1, 1, 2, 3, 4, 4]
  expect scenes.map(scene => scene.on_needle) == [5, 0, 6, 6, 6, 6, 6]
  expect scenes.map(scene => scene.ladder.size()) == [1, 0, 0, 0, 0, 0, 0]
}

test "the mistake is knitted into its own stitch, and no other" {
  expect as_knitted(cabled(:bump)) == read_chart("......\n.RRRR.\n...-..\n......")
  striped = Diagnosis(read_chart("#.#"), Place { row: 0, index: 0 }, :wrong_color, none)
  expect as_knitted(striped) == read_chart("#..")
}

test "a wrong color fits just where another yarn is to hand, and is drawn in such a yarn" {
  set_time_limit(2m)
  chart = each(Sample.front, Sample.sleeve).piece().chart
  for fault in chart.places() {
    yarns = yarns_to_hand(chart, fault)
    expect Look.wrong_color.can_be_at(chart, fault) == (yarns.size > 1)
    if yarns.size == 1 { continue }
    drawn = as_knitted(Diagnosis(chart, fault, :wrong_color, none)).at(fault).yarn
    expect drawn != chart.at(fault).yarn and yarns.has(drawn)
  }
}

test "a stray bump is drawn as a purl that sticks out, in any column that it fits" (kind: Kind) {
  if kind.takes != 1 or kind.makes != 1 { return }
  var row = Row(), chart = Chart()
  row.add(Symbol { kind, yarn: :cream, column: 0 })
  for _ in 0..3 { chart.add(row) }
  fault = Place { row: 1, index: 0 }
  if not Look.bump.can_be_at(chart, fault) { return }
  layout = lay_out(as_knitted(Diagnosis(chart, fault, :bump, none)), :knitted)
  expect layout.is_lone_purl(1, layout.rows[1][0])
}

test "a missing bump is drawn as the knit version of its purl, increase or decrease" {
  chart = read_chart("%pp-")
  drawn = chart.places().map(fault => as_knitted(Diagnosis(chart, fault, :smooth, none)))
  expect drawn == ["%pp.", "%kk-", "/pp-"].map(picture => read_chart(picture))
}

test "a stray bump is drawn as the purl version of its increase or decrease" {
  chart = read_chart("\\/kk")
  drawn = chart.places().map(fault => as_knitted(Diagnosis(chart, fault, :bump, none)))
  expect drawn == ["\\/pp", "\\%kk", "%/kk"].map(picture => read_chart(picture))
}
