import ./advice { Remedy }
import ./chart { Chart, Place }
import ./helpers { edge_words }
import ./mistake { Look }
import ./notation { read_chart }
import ./repair { repairs_at, steps_for }
import ./samples { Sample }
import ./sketch { sketched_chart }

pub fn directions_for(diagnosis: Diagnosis, remedy: Remedy) -> List<Direction> {
  steps_for(diagnosis, remedy).map(step => direction_for(step, diagnosis))
}

fn on(picture: Str, row: Int, index: Int, look: Look) -> Diagnosis {
  Diagnosis(read_chart(picture), Place { row, index }, look, none)
}

test "the directions say which loops to pin, and when to take them back" {
  all = directions_for(on("..RRRR.\n.......", 0, 2, :bump), :drop)
  expect all[0].text.contains(
    "1 stitch in from the right edge, and another 2 stitches in from the left"
  )
  expect all[1].notes == ["As you undo row 2, pin 1 loop on the right and 2 loops on the left."]
  expect all[2].text
    == "Put the loop of the cast-on edge at the foot of the ladder on a spare needle."
  expect all[4].text.starts_with(
    "From this row's pins, add 1 loop on the right and 2 loops on the left"
  )
  expect all.map(it => it.pattern) == ["", "", "", "k1", "2/2 RC", "", ""]
}

test "a missing eyelet has nothing to drop and nothing to catch" {
  all = directions_for(on("....\n./o.\n....", 1, 1, :missed_increase), :drop)
  expect all[0].text.contains("The markers meet")
  expect all[1].text.starts_with("Spread the gap open")
  expect all[2].title == "Take a spare needle" and all[3].pattern == "yo"
}

test "a patch is at the edge if any of its rows is" {
  (picture, index, is_at_edge) = each(
    ("......\n..RRRR\n......", 2, true),
    ("......\nRRRR..\n......", 3, true),
    ("......\n.RRRR.\n......", 2, false),
    ("...o\n ...", 0, true),
    ("o...\n ...", 2, true),
  )

  letting_down = directions_for(on(picture, 0, index, :bump), :drop)[1]
  expect letting_down.text.contains(edge_words) == is_at_edge
}

test "even rows are reknitted from the wrong side, but reworked from the right side" {
  diagnosis = on("#..--\n.....", 0, 0, :bump)
  expect directions_for(diagnosis, :unravel)[4].pattern == "p1 red, p2 cream, k2 cream"
  expect directions_for(diagnosis, :drop)[4].pattern == "p1 cream"
}

fn in_the_round(picture: Str, row: Int, index: Int, look: Look) -> Diagnosis {
  var chart = Chart(is_round: true)
  for each in read_chart(picture).rows { chart.add(each) }
  Diagnosis(chart.first_rows(chart.rows.size), Place { row, index }, look, none)
}

test "in the round, every row is reknitted from the right side" {
  rows = directions_for(in_the_round("\\o--\n....", 0, 0, :bump), :unravel)[3..5]
  expect rows.map(it => it.pattern) == ["k4", "p2, yo, ssk"]
  expect rows.all(it => it.text == "Work this row with the right side facing you.")
}

test "in the round, markers are counted from its start and end, and there are no long loops" {
  (index, markers) = each(
    (0, "one marker at the start of the round, and another 3 stitches from its end."),
    (1, "one marker 1 stitch from the start of the round, and another 2 stitches from its end."),
    (3, "one marker 3 stitches from the start of the round, and another at its end."),
  )

  all = directions_for(in_the_round("....\n....\n....", 1, index, :dropped), :drop)
  expect all[0].text.contains(markers)
  expect all.all(it => not it.text.contains("edge"))
}

test "after the sleeve's red row, she's told to go back to cream" {
  sleeve = Diagnosis(Sample.sleeve.piece().chart, Place { row: 10, index: 4 }, :bump, none)
  expect directions_for(sleeve, :unravel)[3..5].map(it => it.pattern) == ["k24 red", "p24 cream"]
}

test "any mistake in a sample has directions that end on the chart's count" (
  sample: Sample,
  rows: u8,
  pick: u16,
  counted: u8?,
) {
  whole = sample.piece().chart
  chart = whole.first_rows(Int(rows) % whole.rows.size + 1)
  places = chart.places()
  fault = places[Int(pick) % places.size]
  for (diagnosis, remedy) in repairs_at(chart, fault, counted: counted.map(count => Int(count))) {
    all = directions_for(diagnosis, remedy)
    expect all[all.size - 1].text.contains(" {chart.needle_count()} stitches")
    expect all.all(it => not it.text.contains(" -"))
  }
}

test "whatever she has counted, no step has her do something with none of a thing" (seed: u32) {
  chart = sketched_chart(seed)
  for fault in chart.places() {
    for counted in [none, some(0), some(1)] {
      for (diagnosis, remedy) in repairs_at(chart, fault, counted: counted) {
        texts = directions_for(diagnosis, remedy).flat_map(it => it.notes + [it.text])
        expect texts.filter(text => text.contains(" 0 ")) == []
      }
    }
  }
}
