import ./chart { Place }
import ./mistake { Look }
import ./notation { read_chart }

// Every repair that she could follow at a stitch, for each way that it can look.
pub fn repairs_at(chart: Chart, fault: Place, counted: Int? = none) -> List<(Diagnosis, Remedy)> {
  Look.all.filter(look => look.can_be_at(chart, fault)).flat_map(look => {
    diagnosis = Diagnosis(chart, fault, look, counted)
    Remedy.all.filter(remedy => diagnosis.allows(remedy)).map(remedy => (copy diagnosis, remedy))
  })
}

// A mistake under the highest needle from which dropping is on offer, and under the highest of all
// if she has to overrule the page there. `charts` has the knitting at each height.
pub fn highest_drops(charts: [Chart], fault: Place, look: Look) -> List<Diagnosis> {
  highest = charts.last_where(it => Diagnosis(it, fault, look, none).offers(:drop))
    else panic("a stitch on the needle can be dropped")
  offered = Diagnosis(highest, fault, look, none)
  top = Diagnosis(charts[charts.size - 1], fault, look, none)
  if top.offers(:drop) { [offered] } else { [offered, top] }
}

fn steps(picture: Str, row: Int, index: Int, look: Look, remedy: Remedy) -> List<Step> {
  steps_for(Diagnosis(read_chart(picture), Place { row, index }, look, none), remedy)
}

test "a dropped stitch is laddered up, and the needle gets back the one that it lost" {
  plan = steps("....\n....\n....", 1, 1, :dropped, :drop)
  expect plan[..3] == [:mark(1, 0, 2), :let_down(0, []), :catch_foot(1)]
  expect plan[5..] == [:rejoin(1), :count(4, :carry_on)]
  expect tally_after(plan, 3) == Tally { on_needle: 4, held: 0 }
}

test "the loops that a cable frees wait on pins until their row is reworked" {
  plan = steps(".RRRR.\n......", 0, 2, :bump, :drop)
  pins = Freed { row: 1, right: 1, left: 2 }
  expect plan[..3] == [:mark(1, 4, 1), :let_down(4, [pins]), :catch_foot(1)]
  :rework(freed, stitches) = plan[4] else panic("the second row is reworked")
  expect freed == pins and stitches.map(stitch => stitch.kind) == [:cross_right]
}

test "unraveling goes back to the count that the row below had" {
  plan = steps(".....\nkk.kk\n ...", 1, 0, :missed_increase, :unravel)
  expect plan[..3] == [:lifeline(3), :rip_back(4), :put_back(3)]
  tallies = List.filled_by(plan.size, done => tally_after(plan[..done + 1], 4))
  expect tallies.map(tally => tally.on_needle) == [4, 0, 3, 5, 5, 5]
  expect tallies.map(tally => tally.held) == [3, 3, 0, 0, 0, 0]
}

test "covering leaves the needle alone" {
  expect steps("#.", 0, 0, :wrong_color, :cover)
    == [:thread_yarn, :embroider, :weave_in, :count(2, :carry_on)]
}
