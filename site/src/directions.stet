// Puts each step of a repair into words.
import ./advice { Diagnosis }
import ./chart { is_wrong_side }
import ./row_text { written }
import ./terms { Term, terms_in }
import ./repair { Finish, Freed, Step }
import ./stitch { Stitch }
import ./words { listed, stitch_count }

// `pattern` is the stitches to work, and `terms` is those of them that may need explaining.
pub data Direction {
  title: Text,
  text: Text,
  notes: List<Text> = [],
  pattern: Text = "",
  terms: List<Term> = [],
}

pub fn direction_for(step: Step, diagnosis: Diagnosis) -> Direction {
  row = diagnosis.patch.fault.row + 1
  below = if row == 1 { "the cast-on edge" } else { "row {row - 1}" }
  match step {
    :thread_yarn => Direction {
      title: "Thread a needle",
      text: "Cut a forearm's length of the {diagnosis.stitch().yarn.name} yarn, and thread it on a "
        + "blunt needle. Bring it up from behind, at the bottom point of the wrong stitch's V.",
    }
    :embroider => Direction { title: "Trace the stitch", text: embroidery(diagnosis) }
    :weave_in => Direction {
      title: "Weave in the ends",
      text: "Run both ends through the backs of a few stitches on the wrong side, and trim them.",
    }
    :mark(right, between, left) => marking(right, between, left, diagnosis.chart.is_round)
    :let_down(count, pins) => letting_down(count, pins, diagnosis)
    :catch_foot(0) => Direction {
      title: "Take a spare needle",
      text: "A yarn over has no loop under it, so there's nothing to catch yet.",
    }
    :catch_foot(count) => Direction {
      title: "Catch the foot of the ladder",
      text: "Put {the_loops(count)} of {below} at the foot of the ladder on a spare needle.",
    }
    :rework(freed, stitches) => reworking(freed, stitches, diagnosis)
    :rejoin(count) => Direction {
      title: "Back on the needle",
      text: "{putting_back(count)} Then take off both markers, and slip back any stitches that you "
        + "moved, so that they're all on one needle with the working yarn at its tip.",
    }
    // She counts before she threads it, so that going to a lower mistake leaves no lifeline in.
    :lifeline(count) => Direction {
      title: "Put in a lifeline",
      text: "Count {below}. If it doesn't have {stitch_count(count)}, there's a mistake lower down: "
        + "press “Remedies”, and pin that one first. Otherwise, thread smooth scrap yarn through one "
        + "leg of all {stitch_count(count)} of {below}, so that the unraveling stops there.",
    }
    :rip_back(count) => Direction {
      title: "Unravel {diagnosis.patch.rows().numbered("row", "rows")}",
      text: "{sliding_off(count)}Pull the yarn out gently as far as the lifeline, winding it as you "
        + "go. Alpaca clings, so ease it where it catches.",
    }
    :put_back(count) => Direction { title: "Back on the needle", text: putting_back(count) }
    :knit_row(number, stitches) => knitting(number, stitches, diagnosis)
    :count(expected, finish) => Direction {
      title: "Count, and carry on",
      text: "Your needle now holds {stitch_count(expected)}, just as the chart has for row "
        + "{diagnosis.chart.rows.size}.{finishing(finish)}",
    }
  }
}

table finishing(finish: Finish) -> Str {
  :carry_on      => ""
  :pull_lifeline => " Once your count is right, pull the lifeline out."
  :ease_slack    => " Ease any slack across the reworked stitches with a needle tip, a row at a time."
}

fn loop_count(count: Int) -> Text { count.with_noun("loop", "loops") }

fn the_loops(count: Int) -> Text {
  if count == 1 { "the loop" } else { "the {count} loops" }
}

fn sliding_off(count: Int) -> Text {
  if count == 0 { "" } else { "Slide all {stitch_count(count)} off the needle. " }
}

fn putting_back(count: Int) -> Text {
  "Slip {the_loops(count)} that you're holding onto the needle, with the right leg in front."
}

fn embroidery(diagnosis: Diagnosis) -> Text {
  around = if diagnosis.rows_to_redo() == 1 {
    "over the knitting needle, beside the wrong loop"
  } else {
    "from right to left behind both legs of the stitch above"
  }

  "Pass the yarn {around}, and go back down where you came up. Tighten it just enough to hide the old V."
}

fn marking(right: Int, between: Int, left: Int, is_round: Bool) -> Direction {
  (first, second) = if is_round {
    (along(right, "the start of the round"), along(left, "its end"))
  } else {
    (inward(right, "right"), inward(left, "left"))
  }

  middle = if between == 0 {
    "The markers meet, at the gap where the missing stitch belongs."
  } else {
    "That leaves {stitch_count(between)} between the markers."
  }

  Direction {
    title: "Mark the place",
    text: "With the right side facing you, put one marker {first}, and another {second}. "
      + "{middle} Slip stitches to your other needle until you get there.",
  }
}

fn inward(count: Int, edge: Str) -> Text {
  if count == 0 { "at the {edge} edge" } else { "{stitch_count(count)} in from the {edge} edge" }
}

fn along(count: Int, end: Str) -> Text {
  if count == 0 { "at {end}" } else { "{stitch_count(count)} from {end}" }
}

fn letting_down(count: Int, pins: [Freed], diagnosis: Diagnosis) -> Direction {
  row = diagnosis.patch.fault.row + 1
  start = if count == 0 {
    "Spread the gap open"
  } else {
    "Slide {the_loops(count)} between the markers off the needle"
  }

  warning = if pins.is_empty() {
    ""
  } else {
    " Some loops come free beside it, so have pins ready."
  }

  edge = if diagnosis.patch.reaches_edge(diagnosis.chart) {
    " At the edge the yarn turns, so the strands of two rows can come free as one long loop. Use "
      + "each half as its own row's strand, the lower half first."
  } else {
    ""
  }

  Direction {
    title: "Let down to row {row}",
    text: "{start}, and undo the patch a row at a time, down to and including row {row}. Each row "
      + "leaves a loose strand.{warning}{edge}",
    notes: pins.reversed().map(freed => "As you undo row {freed.row + 1}, pin {sides(freed)}."),
  }
}

// Such as "1 loop on the right and 2 loops on the left".
fn sides(freed: Freed) -> Text {
  listed(
    [(freed.right, "right"), (freed.left, "left")]
      .filter(((count, _)) => count > 0)
      .map(((count, side)) => "{loop_count(count)} on the {side}")
  )
}

fn reworking(freed: Freed, stitches: [Stitch], diagnosis: Diagnosis) -> Direction {
  // The mistake's own row never has pins.
  is_miscolored = diagnosis.look == :wrong_color and freed.row == diagnosis.patch.fault.row
  first = if is_miscolored {
    "This row's loose strand is the wrong yarn, so push it to the back and leave it there. "
  } else if freed.right > 0 or freed.left > 0 {
    "From this row's pins, add {sides(freed)} to the spare needle. Take those pins out. "
  } else {
    ""
  }

  is_colored = is_miscolored or is_in_color(diagnosis, freed.row)
  strand = if is_miscolored {
    "the float of the color that's named, which runs behind this row"
  } else if is_colored {
    "the lowest loose strand of the color that's named"
  } else {
    "the lowest loose strand"
  }

  Direction {
    title: "Rework row {freed.row + 1}",
    text: "{first}With the right side facing you, work from right to left with {strand}.",
    pattern: written(stitches, is_colored),
    terms: terms_in(stitches),
  }
}

fn knitting(row: Int, stitches: [Stitch], diagnosis: Diagnosis) -> Direction {
  is_turned = is_wrong_side(row, diagnosis.chart.is_round)

  // The row below may have left her with another yarn in hand.
  names_yarn = is_in_color(diagnosis, row) or (row > 0 and is_in_color(diagnosis, row - 1))
  Direction {
    title: "Knit row {row + 1}",
    text: "Work this row with the {if is_turned { "wrong" } else { "right" }} side facing you.",
    pattern: written(stitches, names_yarn, is_wrong_side: is_turned),
    terms: terms_in(stitches, is_wrong_side: is_turned),
  }
}

// Whether a row has any yarn but cream, which is the main one.
fn is_in_color(diagnosis: Diagnosis, row: Int) -> Bool {
  diagnosis.chart.rows[row].stitches.any(stitch => stitch.yarn != :cream)
}
