import ./helpers { cabled_pattern, largest_pattern, shaped_pattern, typed }
import ./notation { read_chart }
import ./sketch { sketch }

fn chart_of(pattern: Str) -> Chart { read_pattern(typed(pattern)) }

// Why a pattern is refused, which has to be at its last line.
fn refusal_of(pattern: Str) -> Text {
  _ = chart_of(pattern) catch refusal {
    expect refusal.line == typed(pattern).lines().last()
    return refusal.reason.explained()
  }

  "It's accepted."
}

test "repeated rows are taken in turn, and can stop partway" {
  chart = chart_of(cabled_pattern)
  crossings = chart.places().filter(place => chart.at(place).kind == :cross_right)
  expect chart.rows.size == 22 and chart.needle_count() == 36
  expect crossings.map(place => place.row + 1) == [3, 7, 11, 15, 19].flat_map(row => [row; 3])
}

test "repeated words are read afresh for the new row's count, and narrower rows are centered" {
  chart = chart_of(shaped_pattern)
  expect chart.rows.map(row => row.makes) == [11, 11, 12, 12, 13, 13, 14, 14]
  expect chart.rows.map(row => row.stitches[0].column) == [1, 1, 1, 1, 0, 0, 0, 0]
  expect chart.rows[1].stitches.map(stitch => stitch.kind)
    == read_chart("/o......---").rows[0].stitches.map(stitch => stitch.kind)
}

test "repeated words are read afresh for the new row's side" {
  expect chart_of("Cast on 3 / Row 1: k1 red, p2 / Row 2: k to end / Row 3: repeat row 2")
    == read_chart("...\n---\n--#")
  expect chart_of("Cast on 4 / Row 1: k1, p3 / Row 2: repeat row 1") == read_chart("-...\n---.")
}

test "the wrong side is charted reversed, with knits and purls swapped" {
  expect chart_of("Cast on 9 / Row 1: k9 / Row 2: p1 tbl, k2tog, p2tog, kfb, pfb, k1, p1 red")
    == read_chart("t%/ppkk-#\n.........")
}

test "in the round, every row is on the right side" {
  chart = chart_of("Cast on 10 in the round / Row 1: k10 / Row 2: ssk, p8")
  expect chart.is_round and chart.needle_count() == 9
  expect chart.rows == read_chart(" --------\\\n..........").rows
}

test "blank lines don't matter, and nor does how a line ends" {
  pattern = "cast on 24 in the round / rounds 1-2: (K2 red, P2 teal) x 6 / rounds 3-10: (k1 gold, k2) to end"
  spaced = "\n \n{pattern.replace(" / ", each("\n\n\t\n", "\r\n\r\n", " \n\u{a0}\n "))}\n\n"
  expect read_pattern(spaced) == chart_of(pattern) and chart_of(pattern).rows.size == 10
}

test "a row that can't be knitted is quoted, and she's told why" {
  (rows, why) = each(
    ("Row 1: k4, k2tog, k3", "Row 1 uses 9 stitches, and there are 10."),
    ("Row 1: k2tog, k8 / Rows 2–4: repeat row 1", "Row 2 uses 10 stitches, and there are 9."),
    ("Row 1: k to end, k1", "Row 1 uses 11 stitches, and there are 10."),
    ("Row 1: (k9999) × 9999", "Row 1 uses 99,980,001 stitches, and there are 10."),
    ("Row 1: k10, k to end", "Row 1 uses at least 11 stitches, and there are 10."),
    ("Row 1: k to last 12, k12", "Row 1 uses at least 13 stitches, and there are 10."),
    ("Row 1: k to last 3", "Row 1 uses 7 stitches, and there are 10."),
    ("Row 1: (k2, p2) to end", "Row 1 has 10 stitches for a repeat of 4, which doesn't fit"),
    ("Row 1: (yo) to end", "That repeat uses no stitches"),
    ("Row 1: k10, (yo) × 9999", "Row 1 would have 10,009 stitches"),
    ("Row 1: (k1) × 99999999999999999999", "That number is far too large"),
    ("Row 1: k5, bobble, k4", "“bobble” isn't one of the terms"),
    ("Row 1: k0, k10", "Numbers start at 1."),
    ("Row 1: p1 tbl, k9", "Row 1 is worked from the right side, and “p1 tbl” is only for"),
    ("Row 1: k10 / Row 3: k10", "Rows are numbered from 1 without gaps, so row 2 has"),
    ("Row 1: k10 / Row 1: k10", "Rows are numbered from 1 without gaps, so row 2 has"),
    ("Row 1: k10 / Rows 2–4: repeat rows 1–2", "Only rows that come before row 2 can"),
    ("Row 1: k10 / Row 2: ssk, p8", "Row 2 is worked from the wrong side, where “ssk” isn't"),
    (
      "Row 1: k1 tbl, k9 / Row 2: repeat row 1",
      "Row 2 is worked from the wrong side, where “k1 tbl”",
    ),
    ("Row 1: k10 / Cast on 10", "After the cast-on, each line has to begin"),
  )

  expect refusal_of("Cast on 10 / {rows}").first_bytes(why.size) == why
}

test "a round is what's wrong with its line, wherever it is, unless an earlier line is bad" {
  line = each("Round1:k8", "Row 1: k8 round", "Round 2: bobble", "in the round")
  expect refusal_of("Cast on 8 / {line}").starts_with("The cast-on is flat")
  expect chart_of("Cast on 8 / Row 1: k7 / {line}") fails Refusal {
    line: "Row 1: k7",
    reason: :miscounted(0, 7, 8),
  }
}

test "a pattern needs a cast-on and a row" {
  expect read_pattern(each("", " \n\n")) fails Refusal { line: "", reason: :empty }
  expect refusal_of("Cast on 10").starts_with("There are no rows yet.")
  expect refusal_of("Row 1: k10").starts_with("The first line has to be")
}

test "the first bad line is the one that's quoted, whatever is wrong with the later ones" {
  expect chart_of("Cast on 2 / Row 1: k2 /  ROW 2:  k1  / Row 3: bobble") fails Refusal {
    line: "ROW 2:  k1",
    reason: :miscounted(1, 1, 2),
  }
}

test "a pattern has up to 200 rows of up to 250 stitches" {
  expect chart_of(largest_pattern).rows.map(row => row.makes) == List.filled(200, 250)
  expect chart_of("Cast on 249 / Row 1: kfb, k to end").needle_count() == 250
  expect refusal_of(largest_pattern.replace("200", "201")) == "A pattern can have at most 200 rows."
  expect chart_of("Cast on 251 / Row 1: k to end") fails Refusal {
    line: "Cast on 251",
    reason: :cast_on_too_wide,
  }

  expect refusal_of("Cast on 250 / Row 1: kfb, k to end")
    == "Row 1 would have 251 stitches, and a row can have at most 250."
}

test "a pattern is accepted just if a slow knitter can work it" (seed: u32) {
  made = sketch(seed)
  expect read_pattern(made.text).rows.size == made.rows.size
  for text in made.refused { expect refusal_of(text) != "It's accepted." }
}

table Synonym | text: Str {
  row         | "row"
  rows        | "Rows"
  round       | "Round"
  rounds      | "ROUNDS"
}

test "rounds are rows in the round, and under a flat cast-on the first is quoted" (
  seed: u32,
  synonyms: List<Synonym>,
) {
  made = sketch(seed)
  var text = Text()
  for i, part in made.text.replace("Row", "row").split_text("row") {
    text += if i == 0 { part } else { "{(synonyms.get(i - 1) else :row).text}{part}" }
  }

  first = text.lines()[1..].first_where(line => line.lower_ascii().contains("round"))
  if first is some(line) and not made.is_round {
    expect read_pattern(text) fails Refusal { line, reason: :round_when_flat }
  } else {
    expect read_pattern(text) == read_pattern(made.text)
  }
}

test "a row is centered to within half a box" (seed: u32) {
  chart = read_pattern(sketch(seed).text)
  for row in chart.rows {
    right = row.stitches[0].column
    expect row.stitches.all(stitch => stitch.column == right + stitch.above.from)
    expect chart.width() - right - row.makes - right is 0 | 1
  }
}

table Scrap | text: Str {
  row       | "\nRow 2:"
  rows      | "\nRows 2–200:"
  repeat    | "repeat rows 1-"
  open      | "("
  close     | ")"
  comma     | ","
  colon     | ":"
  dash      | "–"
  times     | "×"
  to_end    | " to end"
  to_last   | " to last "
  k         | "k"
  yo        | "yo"
  kyok      | "kyok"
  red       | " red"
  zero      | "0"
  one       | "1"
  nines     | "9999"
  yarn      | "🧶"
}

test "whatever is typed into a pattern, it's accepted or one of its lines is quoted" (
  seed: u32,
  slips: List<(u8, Scrap)>,
  noise: Text,
) {
  var letters = sketch(seed).text.char_list().map(letter => "{letter}")
  for (at, scrap) in slips {
    letters[letters.size - 1 - Int(at) % letters.size] += scrap.text
  }

  for text in [letters.join(""), letters.join("") + noise] {
    _ = read_pattern(text) catch refusal {
      expect text.contains(refusal.line) and not refusal.line.is_empty()
      expect refusal.reason.explained().ends_with(".")
    }
  }
}
