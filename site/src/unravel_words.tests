// These read the directions for unraveling as a knitter would, and compare what she'd knit with the
// chart.
import ./advice { Diagnosis }
import ./chart { Chart, Place }
import ./directions { Direction, directions_for }
import ./own_pattern { read_pattern }
import ./reader_model { drawn_rows, knitted_from, letters, read_term, unfolded, without_yarn }
import ./samples { Sample }
import ./sketch { sketch }
import ./stitch { Yarn }

// The yarn that a letter is drawn in.
fn yarn_of(letter: u8) -> Yarn {
  Yarn.all.first_where(yarn => letters(:knit, yarn)[0] == letter) else :cream
}

// The yarn that she has in hand as she starts a row is the one that ended the row below. An odd row
// ends at the left, and the cast-on is cream.
fn yarn_before(drawn: [Text], number: Int) -> Yarn {
  below = drawn.get(number - 2) else return :cream
  yarn_of(if number % 2 == 0 { below[0] } else { below[below.size - 1] })
}

test "unraveling to any row, from any height, reknits each row just as it's drawn" {
  set_time_limit(2m)
  sample = each(Sample.front, Sample.sleeve)
  (whole, drawn) = (sample.piece().chart, drawn_rows(sample))
  for height in 1..=drawn.size {
    chart = whole.first_rows(height)
    for lowest in 1..=height {
      all = directions_for(
        Diagnosis(chart, Place { row: lowest - 1, index: 0 }, :other, 7),
        :unravel,
      )

      // The first row of each sample has as many loops as were cast on.
      kept = drawn[max(lowest - 2, 0)].size
      below = if lowest == 1 { "the cast-on edge" } else { "row {lowest - 1}" }
      expect all[0].text.contains(" all {kept} stitches of {below}, ")
      expect all[1].title
        == if lowest == height { "Unravel row {height}" } else { "Unravel rows {lowest}–{height}" }
      expect all[1].text.starts_with("Slide all 7 stitches off")
      expect all[2].text.starts_with("Slip the {kept} loops ")

      rows = all[3..all.size - 1]
      expect rows.size == height - lowest + 1
      for i, direction in rows {
        number = lowest + i
        expect direction.title == "Knit row {number}"
        expect direction.text.contains("right side") == (number % 2 == 1)
        expect knitted_from(direction, yarn_before(drawn, number)) == drawn[number - 1]
      }

      expect all[all.size - 1].text
        == "Your needle now holds {drawn[height - 1].size} stitches, just as the chart has for row {height}."
          + " Once your count is right, pull the lifeline out."
    }
  }
}

// The rows that she's given for unraveling the whole of a chart.
fn reknitting(chart: Chart) -> List<Direction> {
  directions_for(Diagnosis(chart, Place { row: 0, index: 0 }, :other, none), :unravel)
    .filter(it => not it.pattern.is_empty())
}

test "unraveling her own pattern reknits just what she wrote, from the same sides" (seed: u32) {
  made = sketch(seed)
  rows = reknitting(read_pattern(made.text))
  expect rows.size == made.rows.size
  var in_hand = Yarn.cream
  for number, direction in rows {
    is_wrong_side = not made.is_round and number % 2 == 1
    expect direction.text.contains("wrong side facing you") == is_wrong_side
    _ = knitted_from(direction, in_hand)

    var worked = List<Text>()
    for term in unfolded(direction.pattern) {
      count = read_term(term, is_wrong_side, edit in_hand).size
      worked.grow_by(
        count,
        "{if count > 1 { "{term[..1]}1" } else { without_yarn(term) }} {in_hand.name}",
      )
    }

    expect worked == made.rows[number]
  }
}

// The looks, the patch, the remedies, their times and the directions all come from the chart alone.
test "the rows that the page gives for a sample are a pattern with that very chart" {
  (sample, cast_on) = each((Sample.front, 49), (Sample.sleeve, 24))
  chart = sample.piece().chart
  var text = "Cast on {cast_on}"
  for number, direction in reknitting(chart) { text += "\nRow {number + 1}: {direction.pattern}" }
  if sample == :front { expect text.lines()[1] == "Row 1: (k1 tbl, p1) × 24, k1 tbl" }
  expect read_pattern(text) == chart
}
