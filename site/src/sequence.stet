// What a list of steps has to be like for a knitter to follow it. Only claims use this, and it's
// kept apart from the code in repair.stet that it judges.
import ./advice { Diagnosis, Remedy }
import ./repair { Freed, Step, held_gain, needle_gain }
import ./stitch { Stitch, makes, takes }

// Whether each step finds the loops that it needs, once the steps before it have been done.
pub spec fn never_runs_short(steps: [Step], counted: Int) -> Bool {
  every i, step in steps {
    finds_its_loops(step, counted + steps[..i].sum(needle_gain), steps[..i].sum(held_gain))
  }
}

pub spec fn finds_its_loops(step: Step, on_needle: Int, held: Int) -> Bool {
  match step {
    :thread_yarn | :embroider | :weave_in => true
    :mark(right, between, left) =>
      right >= 0 and between >= 0 and left >= 0 and right + between + left == on_needle
    :let_down(count, pins) => 0 <= count <= on_needle
      and every freed in pins { freed.right >= 0 and freed.left >= 0 }
    :catch_foot(count) | :lifeline(count) => count >= 0
    :rework(_, stitches) => stitches.sum(takes) <= held
    :rejoin(count) | :put_back(count) => count == held
    :rip_back(count) => count == on_needle
    :knit_row(_, stitches) => stitches.sum(takes) == on_needle
    :count(expected) => expected == on_needle and held == 0
  }
}

// Two lists of steps can be joined if the second can start from where the first leaves off.
pub proof fn joins_up(first: [Step], second: [Step], counted: Int) {
  require never_runs_short(first, counted)
  require every i, step in second {
    finds_its_loops(
      step,
      counted + first.sum(needle_gain) + second[..i].sum(needle_gain),
      first.sum(held_gain) + second[..i].sum(held_gain),
    )
  }

  claim never_runs_short(first + second, counted)

  prove every i in 0..second.size { (first + second)[..first.size + i] == first + second[..i] }
}
