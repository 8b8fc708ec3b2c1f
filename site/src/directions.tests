import ./advice { Remedy }
import ./chart { Place }
import ./mistake { Look }
import ./notation { read_chart }
import ./repair { steps_for }
import ./samples { Sample }

fn directions(diagnosis: Diagnosis, remedy: Remedy) -> List<Direction> {
  steps_for(diagnosis, remedy).map(step => direction_for(step, diagnosis))
}

fn on(picture: Str, row: Int, index: Int, look: Look) -> Diagnosis {
  Diagnosis(read_chart(picture), Place { row, index }, look, none)
}

test "the directions say which loops to pin, and when to take them back" {
  all = directions(on("..RRRR.\n.......", 0, 2, :bump), :drop)
  expect all[0].text.contains(
    "1 stitch in from the right edge, and another 2 stitches in from the left"
  )
  expect all[1].notes == ["As you undo row 2, pin 1 loop on the right and 2 loops on the left."]
  expect all[2].text
    == "Put the loop of the cast-on edge at the foot of the ladder on a spare needle."
  expect all[4].text.starts_with(
    "From this row's pins, add 1 loop on the right and 2 loops on the left"
  )
  expect all.map(it => it.pattern) == ["", "", "", "k1", "2/2 RC", "", ""]
}

test "a missing eyelet has nothing to drop and nothing to catch" {
  all = directions(on("....\n./o.\n....", 1, 1, :missed_increase), :drop)
  expect all[0].text.contains("The markers meet")
  expect all[1].text.starts_with("Spread the gap open")
  expect all[2].title == "Take a spare needle" and all[3].pattern == "yo"
}

test "even rows are reknitted from the wrong side, but reworked from the right side" {
  diagnosis = on("#..--\n.....", 0, 0, :bump)
  expect directions(diagnosis, :unravel)[4].pattern == "p1 red, p2 cream, k2 cream"
  expect directions(diagnosis, :drop)[4].pattern == "p1 cream"
}

test "any mistake in a sample has directions that end on the chart's count" (
  sample: Sample,
  rows: u8,
  pick: u16,
  counted: u8?,
) {
  whole = sample.piece().chart
  chart = whole.first_rows(Int(rows) % whole.rows.size + 1)
  places = chart.places()
  fault = places[Int(pick) % places.size]
  for look in Look.all.filter(look => look.can_be_at(chart, fault)) {
    diagnosis = Diagnosis(chart, fault, look, counted.map(count => Int(count)))
    for remedy in Remedy.all.filter(remedy => diagnosis.offers(remedy)) {
      all = directions(diagnosis, remedy)
      expect all[all.size - 1].text.contains(" {chart.needle_count()} stitches")
      expect all.all(it => not it.text.contains(" -"))
    }
  }
}
