// These read the directions for dropping as a knitter would, and compare the markers, the pins and
// the rows with the chart.
import ./advice { Diagnosis }
import ./chart { Chart }
import ./directions { directions_for }
import ./helpers { edge_words, slack_words }
import ./mistake { Look }
import ./reader_model { drawn_rows, knitted_from, letters }
import ./repair { highest_drops }
import ./samples { Sample }
import ./sketch { sketched_chart }

// The number that comes just before a phrase, such as the 2 of "2 loops on the left".
fn number_before(text: Str, phrase: Str) -> Int? {
  (before, some(_)) = text.cut_text(phrase) else return none
  words = before.split(' ').list()
  words[words.size - 2].to_int()
}

fn marker_from(text: Str, edge: Str) -> Int {
  if text.contains(" at the {edge} edge") { return 0 }
  number_before(text, " in from the {edge} edge") else panic("no marker on the {edge}")
}

fn marker_along(text: Str, end: Str) -> Int {
  if text.contains(" at {end}") { return 0 }
  number_before(text, " from {end}") else panic("no marker from {end}")
}

// How many pinned loops some words name, on the right and on the left.
fn pins_in(text: Str) -> (Int, Int) {
  (number_before(text, " on the right") else 0, number_before(text, " on the left") else 0)
}

fn the_loops(count: Int) -> Text {
  if count == 1 { "the loop" } else { "the {count} loops" }
}

// Reads the words for dropping against the drawing. `extra` is the loops that the mistake has
// added.
fn read_dropping(diagnosis: Diagnosis, drawn: [Text], extra: Int) {
  (chart, patch) = (diagnosis.chart, diagnosis.patch)
  (lowest, height) = (patch.fault.row + 1, chart.rows.size)
  all = directions_for(diagnosis, :drop)
  (marking, letting_down, catching) = (all[0], all[1], all[2])
  reworks = all[3..all.size - 2]
  expect reworks.size == height - lowest + 1

  // Each row's words make the loops that the drawing has in the patch.
  var waiting = diagnosis.stitch().below, made = Text(), notes = List<Text>(), is_at_edge = false
  var widest = 0
  for i, direction in reworks {
    (row, line) = (lowest - 1 + i, drawn[lowest - 1 + i])
    loops = patch.loops(chart, row)
    made = knitted_from(direction, :cream)
    expect direction.title == "Rework row {row + 1}"
    expect direction.text.contains("work from right to left")
    expect made == line[line.size - loops.to..line.size - loops.from]
    widest = max(widest, made.size)
    if not chart.is_round and (loops.has(0) or loops.has(line.size - 1)) { is_at_edge = true }

    // A row with two yarns leaves two strands, so she has to be told which to use.
    is_all_cream = not line.bytes.any(letter => letter is '#' | '*' | '+' | '?')
    expect direction.text.contains("of the color that's named") == not is_all_cream

    needed = chart.rows[row].taken_by(patch.runs[row])
    (right, left) = pins_in(direction.text)
    expect (waiting.from - right, waiting.to + left) == (needed.from, needed.to)
    if right + left > 0 { notes.insert(0, "{row + 1}: {right} and {left}") }
    waiting = loops
  }

  // On the way down, she meets those rows from the top.
  expect notes == letting_down.notes.map(note => {
    (right, left) = pins_in(note)
    "{(note.strip_prefix("As you undo row ") else "").cut(',').0}: {right} and {left}"
  })

  // She's warned of the long loops just when she's about to meet them.
  expect all.filter(it => it.text.contains(edge_words)).map(it => it.title)
    == if is_at_edge { [letting_down.title] } else { [] }

  // The very last words are about slack, just when she has gone past six columns.
  expect all.count(it => it.text.contains("slack")) == if widest > 6 { 1 } else { 0 }
  expect all[all.size - 1].text.ends_with(". {slack_words}") == (widest > 6)

  expect letting_down.text.contains("have pins ready") == not notes.is_empty()
  expect letting_down.text.contains("down to and including row {lowest}.")

  (right, left) = if chart.is_round {
    (marker_along(marking.text, "the start of the round"), marker_along(marking.text, "its end"))
  } else {
    (marker_from(marking.text, "right"), marker_from(marking.text, "left"))
  }

  expect right == waiting.from and right + made.size + left == drawn[height - 1].size
  between = made.size + extra
  if between == 0 {
    expect marking.text.contains("The markers meet") and letting_down.text.starts_with("Spread")
  } else {
    expect number_before(marking.text, " between the markers") == between
    expect letting_down.text.starts_with("Slide {the_loops(between)} between the markers off")
  }

  foot = diagnosis.stitch().below.size()
  below = if lowest == 1 { "the cast-on edge" } else { "row {lowest - 1}" }
  expect catching.text.contains(
    if foot == 0 { "nothing to catch" } else { "Put {the_loops(foot)} of {below} at" }
  )
  expect all[all.size - 2].text.starts_with("Slip {the_loops(made.size)} that you're holding")
}

fn read_dropping_everywhere(whole: Chart, drawn: [Text], look: Look, extra: Int) {
  charts = List.filled_by(whole.rows.size, top => whole.first_rows(top + 1))

  // A row is reworked in the same words from any height, so these are the lowest and the highest
  // from which the stitch can be dropped down to.
  for fault in whole.places() {
    read_dropping(Diagnosis(charts[fault.row], fault, look, none), drawn, extra)
    for highest in highest_drops(charts, fault, look) { read_dropping(highest, drawn, extra) }
  }
}

const miscounts = [(Look.other, 0), (Look.dropped, -1), (Look.doubled, 1)]

test "dropping down to any stitch marks, pins and reworks just what's drawn" {
  set_time_limit(2m)
  sample = each(Sample.front, Sample.sleeve)
  (look, extra) = miscounts[each(0..miscounts.size)]
  read_dropping_everywhere(sample.piece().chart, drawn_rows(sample), look, extra)
}

test "in her own pattern too, dropping marks, pins and reworks just what's charted" (seed: u32) {
  chart = sketched_chart(seed)
  drawn =
    chart.rows.map(row => row.stitches.reversed().map(it => letters(it.kind, it.yarn)).join(""))
  for (look, extra) in miscounts { read_dropping_everywhere(chart, drawn, look, extra) }
}
