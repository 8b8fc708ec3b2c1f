// Works out the steps of each remedy, and keeps account of every loop while they're followed.
import ./advice { Diagnosis, Remedy, is_clear_of_missing_hole }
import ./chart { Chart, Row, is_in_order }
import ./patch { Patch, is_traced, run_adds_up }
import ./sequence {
  carries_on, is_in_sequence, is_on_target, joins_up, never_runs_short, pins_asked_for,
  takes_back_its_pins,
}
import ./stitch { Stitch, makes, takes }

// Undoing a decrease or a cable in `row` can free loops beside the patch, which need no repair
// themselves. They wait on pins, so many to each side.
pub data Freed { row: Int, right: Int, left: Int }

spec fn size_of(freed: Freed) -> Int { freed.right + freed.left }

// What's left to do once she has counted, at the end of a repair.
pub type Finish = carry_on | pull_lifeline | ease_slack

// `rejoin` and `put_back` both return the held loops to the needle. `rejoin` also undoes `mark`.
pub type Step =
  | thread_yarn
  | embroider
  | weave_in
  | mark(right: Int, between: Int, left: Int)
  | let_down(count: Int, freed: List<Freed>)
  | catch_foot(count: Int)
  | rework(freed: Freed, stitches: List<Stitch>)
  | rejoin(count: Int)
  | lifeline(count: Int)
  | rip_back(count: Int)
  | put_back(count: Int)
  | knit_row(row: Int, stitches: List<Stitch>)
  | count(expected: Int, finish: Finish)

// How many stitches a step adds to the needle.
pub spec fn needle_gain(step: Step) -> Int {
  match step {
    :let_down(count, _) | :rip_back(count) => -count
    :rejoin(count) | :put_back(count) => count
    :knit_row(_, stitches) => stitches.sum(makes) - stitches.sum(takes)
    else => 0
  }
}

// How many loops a step adds to those that wait on pins, a spare needle or a lifeline.
pub spec fn held_gain(step: Step) -> Int {
  match step {
    :let_down(_, freed) => freed.sum(size_of)
    :catch_foot(count) | :lifeline(count) => count
    :rework(_, stitches) => stitches.sum(makes) - stitches.sum(takes)
    :rejoin(count) | :put_back(count) => -count
    else => 0
  }
}

// Marking puts in markers and parts the stitches between two needles. A later step has to undo
// that.
spec fn parting_gain(step: Step) -> Int {
  match step {
    :mark(_, _, _) => 1
    :rejoin(_) => -1
    else => 0
  }
}

// A lifeline stays in her knitting until a step pulls it out.
spec fn lifeline_gain(step: Step) -> Int {
  match step {
    :lifeline(_) => 1
    :count(_, :pull_lifeline) => -1
    else => 0
  }
}

pub data Tally { on_needle: Int, held: Int }

// Where the loops are once some steps have been followed.
pub fn tally_after(steps: [Step], counted: Int) -> Tally {
  claim result.on_needle == counted + steps.sum(needle_gain) and result.held == steps.sum(held_gain)

  var on_needle = counted, held = 0
  for step in steps {
    match step {
      :let_down(count, pins) => {
        on_needle -= count
        for freed in pins { held += freed.right + freed.left }
      }
      :rejoin(count) | :put_back(count) => {
        on_needle += count
        held -= count
      }
      :rip_back(count) => on_needle -= count
      :catch_foot(count) | :lifeline(count) => held += count
      :rework(_, stitches) => held += stitches.sum(makes) - stitches.sum(takes)
      :knit_row(_, stitches) => on_needle += stitches.sum(makes) - stitches.sum(takes)
      else => {}
    }
  }

  Tally { on_needle, held }
}

pub fn steps_for(diagnosis: Diagnosis, remedy: Remedy) -> List<Step> {
  require diagnosis.allows(remedy)

  // After the repair, the needle holds exactly the chart's number of stitches.
  claim diagnosis.counted + result.sum(needle_gain) == diagnosis.chart.needle_count()

  // The last step has her check that.
  claim result.last() is some(:count(expected, _)) and expected == diagnosis.chart.needle_count()

  // It has her ease the slack after a drop that was ruled out, and after no other repair.
  claim (result.last() is some(:count(_, :ease_slack)))
    == (remedy == :drop and not diagnosis.offers(:drop))

  // No loop is left behind on a pin, where it would run.
  claim result.sum(held_gain) == 0

  // No marker is left in, and no stitch is left on her other needle.
  claim result.sum(parting_gain) == 0

  // No lifeline is left in.
  claim result.sum(lifeline_gain) == 0

  // Nothing but a color mistake in a plain knit is ever embroidered over.
  claim if result.any(step => step is :embroider) {
    diagnosis.look == :wrong_color and diagnosis.stitch().kind == :knit
  }

  // No step takes more loops than are there by then.
  claim never_runs_short(result, diagnosis.counted)

  // The steps come in an order that can be followed.
  claim is_in_sequence(result, diagnosis, remedy)

  // The markers enclose just the top of the patch, and what's worked again is what's charted.
  claim every step in result { is_on_target(step, diagnosis) }

  // She's told to pin just the loops that she'll be told to take back, row by row.
  claim takes_back_its_pins(result)

  // The rows above a missing hole aren't the chart's, so she's never sent to pin a loop of theirs.
  claim if diagnosis.look == :missed_increase {
    every step in result {
      if step is :let_down(_, pins) { pins.is_empty() }
    }
  }

  var steps: List<Step> = match remedy {
    :cover => [:thread_yarn, :embroider, :weave_in]
    :drop => drop_columns(diagnosis)
    :unravel => unravel_rows(diagnosis)
  }

  finish: Finish = match remedy {
    :unravel => :pull_lifeline
    :drop if diagnosis.can_overrule(:drop) => :ease_slack
    :drop | :cover => :carry_on
  }

  steps.push(:count(diagnosis.chart.needle_count(), finish))
  steps
}

fn drop_columns(diagnosis: Diagnosis) -> List<Step> {
  proved require diagnosis.split_needle().1 >= 0
  claim diagnosis.counted + result.sum(needle_gain) == diagnosis.chart.needle_count()
  claim result.sum(held_gain) == 0 and result.sum(parting_gain) == 0
  claim not result.any(step => step is :embroider)
  claim never_runs_short(result, diagnosis.counted)
  claim is_in_sequence(result, diagnosis, :drop) and result.last() is some(:rejoin(_))
  claim every step in result { is_on_target(step, diagnosis) }
  claim takes_back_its_pins(result)
  claim if diagnosis.look == :missed_increase and is_clear_of_missing_hole(diagnosis) {
    every step in result {
      if step is :let_down(_, pins) { pins.is_empty() }
    }
  }

  (chart, patch) = (diagnosis.chart, diagnosis.patch)
  foot = diagnosis.stitch().below.size()
  var on_spare = foot, pins = List<Freed>(), reworks = List<Step>()
  for row in patch.fault.row..chart.rows.size {
    invariant on_spare == waiting_for(chart, patch, row)
    invariant foot + pins.sum(size_of) + reworks.sum(held_gain) == on_spare
    invariant reworks.sum(needle_gain) == 0 and not reworks.any(step => step is :embroider)
    invariant reworks.sum(parting_gain) == 0
    invariant pins == reworks.flat_map(pins_asked_for)
    invariant if diagnosis.look == :missed_increase and is_clear_of_missing_hole(diagnosis) {
      pins.is_empty()
    }

    invariant every step in reworks { is_on_target(step, diagnosis) }
    invariant every freed in pins { freed.right >= 0 and freed.left >= 0 }
    invariant every i, step in reworks {
      step is :rework(_, stitches)
        and stitches.sum(takes) <= foot + pins.sum(size_of) + reworks[..i].sum(held_gain)
    }

    // Each reworked row carries on from the last. The prover is slow to find this for itself.
    invariant reworks.size == row - patch.fault.row
    invariant every i, step in reworks {
      step is :rework(done, _) and done.row == patch.fault.row + i
    }

    invariant reworks.is_empty() or carries_on(:catch_foot(foot), reworks[0], diagnosis)
    invariant every i in 1..reworks.size { carries_on(reworks[i - 1], reworks[i], diagnosis) }

    freed = freed_by(chart, patch, row)
    if freed.right > 0 or freed.left > 0 { pins.push(freed) }
    reworks.push(:rework(freed, stitches_to_rework(chart, patch, row)))
    on_spare = patch.loops(chart, row).size()
  }

  (right, between, left) = diagnosis.split_needle()
  var steps: List<Step> = [:mark(right, between, left), :let_down(between, pins), :catch_foot(foot)]
  proof joins_up(steps, reworks, diagnosis.counted)
  steps.append(reworks)
  steps.push(:rejoin(on_spare))
  steps
}

// The loops that are on the spare needle when it's time to rework a row.
spec fn waiting_for(chart: Chart, patch: Patch, row: Int) -> Int {
  if row == patch.fault.row {
    chart.at(patch.fault).below.size()
  } else {
    patch.loops(chart, row - 1).size()
  }
}

fn freed_by(chart: Chart, patch: Patch, row: Int) -> Freed {
  proved require is_traced(patch, chart) and patch.rows().has(row)
  claim result.right >= 0 and result.left >= 0

  // Only a stitch that takes several loops can free one beside the patch.
  claim if every stitch in chart.rows[row].stitches[patch.runs[row].from..patch.runs[row].to] {
    stitch.kind.takes <= 1
  } {
    result.right == 0 and result.left == 0
  }

  if row == patch.fault.row { return Freed { row, right: 0, left: 0 } }
  taken = chart.rows[row].taken_by(patch.runs[row])
  undone = patch.loops(chart, row - 1)
  Freed { row, right: undone.from - taken.from, left: taken.to - undone.to }
}

fn stitches_to_rework(chart: Chart, patch: Patch, row: Int) -> List<Stitch> {
  proved require is_traced(patch, chart) and patch.rows().has(row)

  // A reworked row uses just the loops that are waiting for it, and gives back those it lost.
  claim result.sum(takes) == waiting_for(chart, patch, row) + size_of(freed_by(chart, patch, row))
  claim result.sum(makes) == patch.loops(chart, row).size()

  run = patch.runs[row]
  proof run_adds_up(chart.rows[row], run)
  chart.rows[row].stitches[run.from..run.to]
}

fn unravel_rows(diagnosis: Diagnosis) -> List<Step> {
  claim diagnosis.counted + result.sum(needle_gain) == diagnosis.chart.needle_count()
  claim result.sum(held_gain) == 0 and result.sum(parting_gain) == 0
  claim not result.any(step => step is :embroider)
  claim never_runs_short(result, diagnosis.counted)
  claim is_in_sequence(result, diagnosis, :unravel)
  claim result.last() is some(:knit_row(row, _)) and row == diagnosis.chart.rows.size - 1
  claim every step in result {
    is_on_target(step, diagnosis) and step is not :let_down(_, _)
  }

  (rows, first) = (diagnosis.chart.rows, diagnosis.patch.fault.row)
  kept = rows[first].takes
  var steps: List<Step> = [:lifeline(kept), :rip_back(diagnosis.counted), :put_back(kept)]
  for row in first..rows.size {
    invariant diagnosis.counted + steps.sum(needle_gain)
      == if row == first { kept } else { rows[row - 1].makes }

    steps.push(:knit_row(row, rows[row].stitches))
  }

  steps
}
