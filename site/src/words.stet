// Puts things the way that a knitter would say them.
import ./advice { Diagnosis, Obstacle, Remedy, most_columns_to_drop }
import ./count { most_counted }
import ./stitch { Family }

pub fn stitch_count(count: Int) -> Text { count.with_noun("stitch", "stitches") }

// Such as "a, b and c".
pub fn listed(items: [Text]) -> Text {
  if items.size < 2 { return items.join("") }
  "{items[..items.size - 1].join(", ")} and {items[items.size - 1]}"
}

// These are estimates, so a long one is rounded to five minutes.
pub fn roughly(time: Duration) -> Text {
  exact = time.ms().ceil_div(60_000)
  minutes = if exact <= 15 { exact } else { (exact + 2) / 5 * 5 }
  if minutes < 60 { return "{minutes} min" }
  if minutes % 60 == 0 { "{minutes / 60} h" } else { "{minutes / 60} h {minutes % 60} min" }
}

// What the mistake hangs under, on its way up to the needle.
pub fn path_upward(diagnosis: Diagnosis) -> Text {
  above = diagnosis.patch.places().filter(place => place != diagnosis.patch.fault)
  if above.is_empty() { return "It's still on the needle, so nothing hangs on it." }
  met = [Family.cable, :increase, :decrease, :eyelet].filter_map(family => {
    count = above.count(place => diagnosis.chart.at(place).kind.family == family)
    if count == 0 { none } else { some(count.with_noun(family.name, "{family.name}s")) }
  })

  if met.is_empty() { return "Only plain stitches hang on it." }
  "Its patch runs up through {listed(met)}."
}

pub const unread_count = "Give a whole number, up to {most_counted}, or leave it blank."

pub fn count_verdict(diagnosis: Diagnosis) -> Text {
  (charted, expected) = (diagnosis.chart.needle_count(), diagnosis.expected_count())
  should = if expected == charted {
    "The chart has {charted}."
  } else {
    "The chart has {charted}, and this mistake leaves {expected}."
  }

  if diagnosis.counted == expected { return should }
  "{should} With {diagnosis.counted}, something else has gone wrong too."
}

pub table remedy_name(remedy: Remedy) -> Str {
  :cover   => "Cover it"
  :drop    => "Drop down to it"
  :unravel => "Unravel whole rows"
}

pub fn remedy_summary(diagnosis: Diagnosis, remedy: Remedy) -> Text {
  stitches = stitch_count(diagnosis.loops_to_redo(remedy))
  columns = diagnosis.patch.width(diagnosis.chart).with_noun("column", "columns")
  rows = diagnosis.rows_to_redo().with_noun("row", "rows")
  match remedy {
    :cover => "Embroider one {diagnosis.stitch().yarn.name} stitch over it, and undo nothing."
    :drop => "Let down {columns}, and rework {stitches}."
    :unravel => "Take out {rows}, and reknit {stitches}."
  }
}

pub fn excuse(obstacle: Obstacle) -> Text {
  match obstacle {
    :not_a_color_mistake => "Embroidery only hides a wrong color."
    :not_a_plain_knit => "Embroidery traces a V, so it only covers a plain knit."
    :worked_without_it => "The rows above were worked without that stitch, so there's no telling "
      + "which loops would come free."
    :count_is_off => "That wouldn't put your stitch count right."
    :too_wide => "Past {most_columns_to_drop} columns, the loose strands won't knit up evenly."
  }
}

// How far some rows are below the one on the needle.
pub fn depth(least: Int, most: Int) -> Text {
  if most == 0 { return "on the needle" }
  rows = if least == most { most.with_noun("row", "rows") } else { "{least} to {most} rows" }
  "{rows} below the needle"
}
