// These are about overruling the page, where it rules out a drop as too wide.
import test_tabs { becomes_true, css, open_tab }
import ./helpers {
  after, braided_pattern, card_titles, cards, count_needle, edge_words, heading, knitting,
  mistake_in, place, read_through, reopen_changed, rows_worked, slack_words,
}

with test_tabs

const plait = "A dropped stitch under a plait"

const too_wide = "Drop down to it Past 6 columns, the loose strands won't knit up evenly."

const braid_cards = [
  "Unravel whole rows Advised Take out 14 rows, and reknit 2,688 stitches. About 3 h 5 min. Show me",
  "Cover it Embroidery only hides a wrong color.",
  "{too_wide} Let down 8 columns, and rework 88 stitches. About 30 min. Drop anyway",
]

test "a braid is dropped anyway, though unraveling is advised and takes far longer" {
  set_time_limit(2m)
  tab = mistake_in(braided_pattern, 19, 15, "A backward cable")
  expect heading(tab) == "Row 19, stitches 15–18" and cards(tab) == braid_cards
  expect card_titles(tab, :ruled_out) == ["Cover it", "Drop down to it"]

  tab.click("Drop anyway")
  expect place(tab) == ["Step 1 of 19"] and tab.is_focused(css("h2"))
  expect tab.has_text(
    css(".step"),
    "one marker 14 stitches from the start of the round, and another 170 stitches from its end. "
      + "That leaves 8 stitches between the markers.",
  )

  tab.click("Next")
  expect tab.texts(css(".notes li")) == [
    "As you undo row 27, pin 2 loops on the left.",
    "As you undo row 23, pin 2 loops on the left.",
  ]
  expect [".marker", ".rung", ".held", ".needle .wrap"].map(it => tab.count(css(it)))
    == [2, 14, 4, 184]

  tab.click("Step 8: Rework row 23")
  expect tab.texts(css(".pattern")) == ["k2, 2/2 LC"]
  tab.type("Step", "19")
  expect tab.texts(css(".step .text"))
    == ["Your needle now holds 192 stitches, just as the chart has for row 32. {slack_words}"]
}

test "it outlasts a reload, asks before it's left, and is then ruled out again" {
  set_time_limit(2m)
  tab = mistake_in(braided_pattern, 19, 15, "A backward cable")
  for label in ["Drop anyway", "Step 8: Rework row 23"] { tab.click(label) }
  tab.reload()
  for button in ["Start over", "Remedies"] {
    tab.click(button)
    expect tab.has_text(css("dialog"), "step 8 of 19")
    tab.click("Stay")
    expect place(tab) == ["Step 8 of 19"] and heading(tab) == "Rework row 23"
  }

  for label in ["Remedies", "Leave"] { tab.click(label) }
  expect cards(tab) == braid_cards
  tab.reload()
  expect cards(tab) == braid_cards
}

test "six columns of the braid are an ordinary drop" {
  set_time_limit(2m)
  tab = mistake_in(braided_pattern, 19, 15, "A backward cable")
  for label in ["Drop anyway", "Remedies"] { tab.click(label) }
  tab.type("Rows knitted", "26")
  expect cards(tab)[0]
    == "Drop down to it Advised Let down 6 columns, and rework 40 stitches. About 15 min. Show me"
  expect not tab.is_visible("Drop anyway")
  tab.click("Show me: Drop down to it")
  expect read_through(tab).map(text => text.contains("slack")) == List.filled(13, false)
}

test "seven columns are dropped anyway" {
  pattern = "Cast on 9 / Row 1: k1, 2/2 RC, k4 / Row 2: p9 / Row 3: k4, 2/2 LC, k1 / Row 4: p9"
  tab = mistake_in(pattern, 1, 2, "A backward cable")
  expect heading(tab) == "Row 1, stitches 2–5"
  expect cards(tab)[2]
    == "{too_wide} Let down 7 columns, and rework 22 stitches. About 10 min. Drop anyway"
  for label in ["Drop anyway", "Next"] { tab.click(label) }
  expect tab.texts(css(".notes li")) == ["As you undo row 3, pin 3 loops on the left."]
  expect rows_worked(tab) == ["2/2 RC", "k4", "k3, 2/2 LC", "k7"]
}

test "a ladder under the plait is dropped anyway, and the needle gets its stitch back" {
  tab = after([plait])
  expect cards(tab)[0].starts_with("Unravel whole rows Advised")
  expect cards(tab)[0].ends_with("About 50 min. Show me")
  expect cards(tab)[2]
    == "{too_wide} Let down 12 columns, and rework 210 stitches. About 1 h 10 min. Drop anyway"

  tab.click("Drop anyway")
  expect place(tab) == ["Step 1 of 29"]
  expect tab.has_text(
    css(".step"),
    "one marker 11 stitches in from the right edge, and another 11 stitches in from the left edge. "
      + "That leaves 11 stitches between the markers.",
  )

  tab.click("Step 18: Rework row 31")
  expect tab.texts(css(".pattern")) == ["(2/2 RC) × 3"]
  tab.type("Step", "29")
  expect tab.texts(css(".step .text"))
    == ["Your needle now holds 34 stitches, just as the chart has for row 40. {slack_words}"]
  expect tab.count(css(".needle .wrap")) == 34
}

test "the card and its button fit a phone" {
  tab = after([plait])
  tab.resize(360, 700)
  (card, button) = (tab.bounding_box(css(".remedy:last-child")), tab.bounding_box("Drop anyway"))
  expect 0.0 < card.x < button.x and button.x + button.width < card.x + card.width < 360.0
  for part in ["html", ".panel", ".remedy:last-child"] {
    expect not tab.overflows_horizontally(css(part))
  }
}

const red_spot = "Cast on 8 / Row 1: k3, k1 red, k4 / Row 2: p8 / Row 3: k2, 2/2 LC, k2 / Row 4: p8 / Row 5: 2/2 RC, 2/2 RC / Row 6: p8"

test "a wrong color is dropped anyway from edge to edge, and covering is still advised" {
  tab = mistake_in(red_spot, 1, 4, "Wrong color")
  expect card_titles(tab, :advised) == ["Cover it Advised"]
  expect cards(tab)[2]
    == "{too_wide} Let down 8 columns, and rework 26 stitches. About 11 min. Drop anyway"
  tab.click("Drop anyway")
  expect rows_worked(tab)[0] == "k1 red"
  texts = read_through(tab)
  expect texts[0].contains("one marker at the right edge, and another at the left edge.")
  expect texts[1].contains(edge_words) and texts[10].ends_with(slack_words)
}

test "the other remedies of a wide patch say nothing of slack" {
  tab = mistake_in(red_spot, 1, 4, "Wrong color")
  for label in ["Drop anyway", "Remedies", "Show me: {each("Cover it", "Unravel whole rows")}"] {
    tab.click(label)
  }

  expect read_through(tab).all(text => not text.contains("slack"))
}

const lattice = "Cast on 248 in the round / Row 1: (2/2 RC) to end / Row 2: k2, (2/2 LC) to last 2, k2 / Rows 3–200: repeat rows 1–2"

test "there's no limit on width" {
  set_time_limit(3m)
  tab = knitting(lattice, [
    "A backward cable", "Rows 1–34", "Rows 1–6", "Row 1", "Stitches 89–132", "Stitches 113–124",
    "Stitches 121–124",
  ])
  expect cards(tab)[2]
    == "{too_wide} Let down 248 columns, and rework 42,034 stitches. About 233 h 35 min. Drop anyway"

  tab.click("Drop anyway")
  expect place(tab) == ["Step 1 of 205"]
  expect tab.has_text(css(".step"), "at the start of the round, and another at its end.")

  tab.type("Step", "100")
  expect heading(tab) == "Rework row 97" and tab.texts(css(".pattern")) == ["(2/2 RC) × 62"]
  expect [".rung", ".spare .wrap", ".needle .wrap"].map(it => tab.count(css(it))) == [103, 248, 0]

  tab.type("Step", "205")
  expect tab.texts(css(".step .text"))
    == ["Your needle now holds 248 stitches, just as the chart has for row 200. {slack_words}"]
}

test "a count that the mistake doesn't explain can't be overruled" {
  tab = after([plait])
  for count in ["32", "34"] {
    count_needle(tab, count)
    expect cards(tab)[2] == "Drop down to it That wouldn't put your stitch count right."
  }

  count_needle(tab, "33")
  expect tab.is_visible("Drop anyway")
}

test "nothing that's saved begins a ruled-out drop, unless she overruled its width" {
  set_time_limit(2m)
  (was, now) = each(
    (`,"is_overruled":true`, ""),
    (`"is_overruled":true`, `"is_overruled":false`),
    (`"counted":33`, `"counted":34`),
    (`"drop"`, `"cover"`),
  )

  tab = after([plait])
  count_needle(tab, "33")
  tab.click("Drop anyway")
  reopen_changed(tab, was, now)
  expect place(tab) == [] and card_titles(tab, :ruled_out) == ["Cover it", "Drop down to it"]
}

test "another tab follows the repair, and leaving it there rules it out in both" {
  tab = after([plait])
  other = open_tab("/")
  tab.click("Drop anyway")
  expect becomes_true(2s, () => place(other) == ["Step 1 of 29"])
  other.click("Next")
  expect becomes_true(2s, () => place(tab) == ["Step 2 of 29"])
  for label in ["Remedies", "Leave"] { other.click(label) }
  expect becomes_true(2s, () => tab.is_visible("Drop anyway"))
}
