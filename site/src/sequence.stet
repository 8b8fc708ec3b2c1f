// What a list of steps has to be like for a knitter to follow it. Only claims use this, and it's
// kept apart from the code in repair.stet that it judges.
import ./advice { Diagnosis, Remedy }
import ./repair { Freed, Step, held_gain, needle_gain }
import ./stitch { Stitch, makes, takes }

// Whether each step finds the loops that it needs, once the steps before it have been done.
pub spec fn never_runs_short(steps: [Step], counted: Int) -> Bool {
  every i, step in steps {
    finds_its_loops(step, counted + steps[..i].sum(needle_gain), steps[..i].sum(held_gain))
  }
}

pub spec fn finds_its_loops(step: Step, on_needle: Int, held: Int) -> Bool {
  match step {
    :thread_yarn | :embroider | :weave_in => true
    :mark(right, between, left) =>
      right >= 0 and between >= 0 and left >= 0 and right + between + left == on_needle
    :let_down(count, pins) => 0 <= count <= on_needle
      and every freed in pins { freed.right >= 0 and freed.left >= 0 }
    :catch_foot(count) | :lifeline(count) => count >= 0
    :rework(_, stitches) => stitches.sum(takes) <= held
    :rejoin(count) | :put_back(count) => count == held
    :rip_back(count) => count == on_needle
    :knit_row(_, stitches) => stitches.sum(takes) == on_needle
    :count(expected, _) => expected == on_needle and held == 0
  }
}

// Whether the steps open as their remedy does, and each carries on from the one before it.
pub spec fn is_in_sequence(steps: [Step], diagnosis: Diagnosis, remedy: Remedy) -> Bool {
  steps.size > 0
    and opens(steps[0], remedy)
    and every i in 1..steps.size { carries_on(steps[i - 1], steps[i], diagnosis) }
}

pub spec fn opens(step: Step, remedy: Remedy) -> Bool {
  match remedy {
    :cover => step is :thread_yarn
    :drop => step is :mark(_, _, _)
    :unravel => step is :lifeline(_)
  }
}

// Rows are worked again one at a time, from the mistake's up to the needle's, with none left out.
pub spec fn carries_on(before: Step, step: Step, diagnosis: Diagnosis) -> Bool {
  (lowest, top) = (diagnosis.patch.fault.row, diagnosis.chart.rows.size - 1)
  match before {
    :thread_yarn => step is :embroider
    :embroider => step is :weave_in
    :mark(_, between, _) => step is :let_down(count, _) and count == between
    :let_down(_, _) => step is :catch_foot(_)
    :catch_foot(_) =>
      step is :rework(freed, _) and freed.row == lowest and freed.right == 0 and freed.left == 0
    :rework(lower, _) if lower.row == top => step is :rejoin(_)
    :rework(lower, made) => step is :rework(freed, stitches)
      and freed.row == lower.row + 1
      and goes_into(stitches, made, freed)
    :lifeline(_) => step is :rip_back(_)
    :rip_back(_) => step is :put_back(_)
    :put_back(_) => step is :knit_row(row, _) and row == lowest
    :knit_row(lower, _) if lower == top => step is :count(_, _)
    :knit_row(lower, _) => step is :knit_row(row, _) and row == lower + 1
    :weave_in | :rejoin(_) => step is :count(_, _)
    :count(_, _) => false
  }
}

// Whether stitches go into the very loops that the lower ones made, with the pinned loops on the
// sides where they're named.
pub spec fn goes_into(upper: [Stitch], lower: [Stitch], pinned: Freed) -> Bool {
  upper.size > 0
    and lower.size > 0
    and upper[0].below.from == lower[0].above.from - pinned.right
    and upper[upper.size - 1].below.to == lower[lower.size - 1].above.to + pinned.left
}

// Whether a step works on the right part of the knitting.
pub spec fn is_on_target(step: Step, diagnosis: Diagnosis) -> Bool {
  (rows, runs) = (diagnosis.chart.rows, diagnosis.patch.runs)
  fault = diagnosis.patch.fault
  match step {
    // Outside the markers are all the loops of the needle's row that aren't in the patch, and no
    // others.
    :mark(right, _, left) => right
        == rows[rows.size - 1].stitches[..runs[rows.size - 1].from].sum(makes)
      and left == rows[rows.size - 1].stitches[runs[rows.size - 1].to..].sum(makes)
    :catch_foot(count) => count == rows[fault.row].stitches[fault.index].kind.takes
    :rework(freed, stitches) => fault.row <= freed.row < rows.size
      and stitches == rows[freed.row].stitches[runs[freed.row].from..runs[freed.row].to]
    :lifeline(count) => count == rows[fault.row].stitches.sum(takes)
    :knit_row(row, stitches) => fault.row <= row < rows.size and stitches == rows[row].stitches
    else => true
  }
}

// Whether the loops that are pinned on the way down are just those that the reworked rows ask for.
pub spec fn takes_back_its_pins(steps: [Step]) -> Bool {
  every step in steps {
    if step is :let_down(_, pins) { pins == steps.flat_map(pins_asked_for) }
  }
}

pub spec fn pins_asked_for(step: Step) -> [Freed] {
  if step is :rework(freed, _) and (freed.right != 0 or freed.left != 0) { [freed] } else { [] }
}

// Two lists of steps can be joined if the second can start from where the first leaves off.
pub proof fn joins_up(first: [Step], second: [Step], counted: Int) {
  require never_runs_short(first, counted)
  require every i, step in second {
    finds_its_loops(
      step,
      counted + first.sum(needle_gain) + second[..i].sum(needle_gain),
      first.sum(held_gain) + second[..i].sum(held_gain),
    )
  }

  claim never_runs_short(first + second, counted)
}
