fn groups(body: Str) -> List<Group> {
  :groups(found) = read_line("Row 1: {body}").body else panic("{body} isn't a repeat")
  found
}

fn cream(short: Str, count: Number = 1) -> Entry { Entry { short, count, yarn: :cream } }

test "a cast-on is flat unless it says otherwise" {
  expect read_cast_on("Cast on 36") == CastOn { count: 36, is_round: false }
  expect read_cast_on(" cast  ON 8 In the Round") == CastOn { count: 8, is_round: true }
  expect read_cast_on(
    each("Cast on", "Cast on ten", "Cast on 3 6", "Cast on -3", "Row 1: k1")
  ) fails :not_a_cast_on
}

test "a line is about one row or several, and can repeat others" {
  expect read_line("Row 4: repeat row 2")
    == Line { rows: Span { from: 3, to: 4 }, body: :repeat(Span { from: 1, to: 2 }) }
  expect read_line(each("Rows 5–22: repeat rows 1–4", "ROUNDS 5 - 22 :Repeat rounds 1-4"))
    == Line { rows: Span { from: 4, to: 22 }, body: :repeat(Span { from: 0, to: 4 }) }
}

test "a row holds terms and groups, each with its yarn and its extent" {
  expect groups("p2 teal, (yo, 2/2 LC red) × 3, (k1 tbl, k2tog) to last 2, k to end") == [
    Group { entries: [Entry { short: "p", count: 2, yarn: :teal }] },
    Group { entries: [cream("yo"), Entry { short: "2/2 LC", yarn: :red }], extent: :times(3) },
    Group { entries: [cream("k1 tbl"), cream("k2tog")], extent: :leaving(2) },
    Group { entries: [cream("k")], extent: :leaving(none) },
  ]
}

test "a run to the end can name its yarn before or after that" {
  expect groups(each("p gold to last 3", "p to last 3 gold"))
    == [Group { entries: [Entry { short: "p", yarn: :gold }], extent: :leaving(3) }]
}

test "capitals and spaces don't matter" {
  expect groups(each("(K2,2/2rc)X3", "\t( k 2 ,\u{a0}2 / 2  RC )  ×  3 "))
    == [Group { entries: [cream("k", 2), cream("2/2 RC")], extent: :times(3) }]
}

test "a line that can't be read says why" {
  (line, reason): (Str, Reason) = each(
    ("k10", :not_a_row),
    ("Line 1: k10", :not_a_row),
    ("Row one: k10", :not_a_row),
    ("Rows 6–2: k10", :runs_backward),
    ("Row 0: k10", :zero),
    ("Row 5: repeat rows 4–1", :runs_backward),
    ("Row 2: repeat row 1, k1", :not_a_repeat),
    ("Row 1:", :missing_term),
    ("Row 1: k10,", :missing_term),
    ("Row 1: () × 2", :missing_term),
    ("Row 1: k to last 0", :zero),
    ("Row 1: (k1) × 0", :zero),
    ("Row 1: k10000", :too_large),
    ("Row 1: ((k1) × 2, p1) × 2", :nested_brackets),
    ("Row 1: (k1, p1 × 5", :unclosed_bracket),
    ("Row 1: (k5, p5), k1", :no_times("(k5, p5)")),
    ("Row 1: (k5) × 2 red", :no_times("(k5) × 2 red")),
    ("Row 1: (k to end) × 1", :unknown_term("k to end")),
  )

  expect read_line(line) fails reason
}

test "only the terms of the directions are known" {
  term = each(
    "k",
    "p red",
    "k1 0",
    "k2 tbl",
    "k3tog",
    "yo2",
    "k2 blue",
    "red",
    "k2 red teal",
    "k2 to end",
    "yo to end",
    "k red to end teal",
    "k to",
    "k1)",
    "k1 × 3",
    "k٣",
    "🧶",
  )

  expect read_line("Row 1: {term}") fails :unknown_term(term)
}
