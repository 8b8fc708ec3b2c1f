import test_tabs { BrowserTab, css }
import ./helpers {
  after, backward_cable, card_titles, cards, count_field, count_needle, heading, ladder_in_row_35,
  pinned, place, trail,
}

with test_tabs

test "a backward cable is dropped down to, and can't be covered" {
  tab = after(backward_cable)
  expect heading(tab) == "Row 35, stitches 7–10"
  expect tab.texts(css(".story")) == [
    "It's 15 rows below the needle, where the chart has a right cross in cream. "
      + "Its patch runs up through 2 cables.",
  ]
  expect tab.texts(css(".patch-size dd")) == ["16", "4", "64"]

  // Rows 35 to 42 have 51 stitches, rows 43 to 46 have 49, and the last four have 47.
  expect cards(tab) == [
    "Drop down to it Advised Let down 4 columns, and rework 64 stitches. About 25 min. Show me",
    "Unravel whole rows Take out 16 rows, and reknit 792 stitches. About 55 min. Show me",
    "Cover it Embroidery only hides a wrong color.",
  ]
}

test "a wrong color far below is covered" {
  tab = pinned(15, 6, "Wrong color")
  expect cards(tab)[0]
    == "Cover it Advised Embroider one teal stitch over it, and undo nothing. About 5 min. Show me"
}

const tall_ear = [
  "Alpacas", "Wrong color", "The far right alpaca", "Above its ears", "Red", "Row 24",
  "Stitches 10–12", "Stitch 10",
]

test "a cream stitch in an all-red row is found and covered, or dropped if it's on the needle" {
  tab = after(tall_ear)
  expect heading(tab) == "Row 24, stitch 10"
  expect tab.texts(css(".patch-size dd")) == ["27", "4", "93"]
  expect cards(tab)[..2] == [
    "Cover it Advised Embroider one red stitch over it, and undo nothing. About 5 min. Show me",
    "Drop down to it Let down 4 columns, and rework 93 stitches. About 35 min. Show me",
  ]
  for label in ["Show me: Drop down to it", "Step 4: Rework row 24"] { tab.click(label) }
  expect tab.texts(css(".pattern")) == ["k1 red"]

  for label in ["Step 1: Mark the place", "Remedies"] { tab.click(label) }
  tab.type("Rows knitted", "24")
  expect tab.texts(css(".patch-size dd")) == ["1", "1", "1"]
  expect card_titles(tab, :advised) == ["Drop down to it Advised"]
}

test "a tapped stitch in a one-yarn row is covered in that yarn" {
  (row, yarn) = each((11, "red"), (26, "cream"))
  expect cards(pinned(row, 3, "Wrong color"))[0]
    == "Cover it Advised Embroider one {yarn} stitch over it, and undo nothing. About 5 min. Show me"
}

test "a mistake under a leaf spreads too wide to drop" {
  tab = pinned(20, 26, "A stray bump")

  // Each of the two leaves has one increase, five decreases and four eyelets.
  expect tab.has_text(css(".story"), "up through 2 increases, 10 decreases and 8 eyelets.")
  expect cards(tab)[0].starts_with("Unravel whole rows Advised Take out 31 rows")

  // There are 7 stitches below the leaves, and 48 in each.
  expect cards(tab)[2]
    == "Drop down to it Past 6 columns, the loose strands won't knit up evenly. "
      + "Let down 7 columns, and rework 103 stitches. About 35 min. Drop anyway"
}

test "a count that the mistake doesn't explain rules out all but unraveling" {
  tab = pinned(15, 6, "A ladder")
  expect tab.texts(css(".count small")) == ["The chart has 47, and this mistake leaves 46."]
  count_needle(tab, "45")
  expect tab.has_text(css(".count small"), "With 45, something else has gone wrong too.")
  expect card_titles(tab, :ruled_out) == ["Cover it", "Drop down to it"]
  count_needle(tab, "")
  expect card_titles(tab, :ruled_out) == ["Cover it"]
}

// Presses where the button is as the mouse goes down, and lets go there, wherever the button goes.
fn press_once(tab: BrowserTab, button: Str) {
  tab.point_at(button, 10.0, 10.0)
  tab.pointer_down()
  tab.pointer_up()
}

test "one press starts a remedy with the count that's in the field" {
  tab = after(["A cable that twists backward"])
  tab.type(count_field, "45")
  press_once(tab, "Show me: Unravel whole rows")
  expect place(tab) == ["Step 1 of 20"]
  tab.click("Next")
  expect tab.has_text(css(".step"), "Slide all 45 stitches off the needle.")

  for label in ["Back", "Remedies"] { tab.click(label) }
  expect tab.value(count_field) == "45"
  expect card_titles(tab, :with_button) == ["Unravel whole rows Advised"]
  tab.type(count_field, "47")
  press_once(tab, "Show me: Drop down to it")
  expect place(tab) == ["Step 1 of 21"]
}

test "Tab goes from a typed count to the first remedy" {
  tab = after(["A cable that twists backward"])
  tab.type(count_field, "45")
  tab.press("tab")
  expect tab.is_focused("Show me: Unravel whole rows")
}

test "whatever count is typed, the cards go by it at once, and each one's button takes a single press" {
  set_time_limit(2m)
  (before, typed) = (each("", "45"), each("", "4", "47", "48"))
  meant = if typed.is_empty() { "47" } else { typed }
  offered: List<Text> = if meant == "47" {
    ["Cover it", "Drop down to it", "Unravel whole rows"]
  } else {
    ["Unravel whole rows"]
  }

  tab = after(["A red spot on an alpaca"])
  for remedy in offered {
    count_needle(tab, before)
    tab.type(count_field, typed)
    expect tab.value(count_field) == typed and cards(tab, :with_button).size == offered.size
    expect cards(tab, :ruled_out).count(it => it.contains("stitch count right")) == 3 - offered.size
    press_once(tab, "Show me: {remedy}")
    expect tab.has_text(css(".context"), remedy)
    expect tab.texts(css(".tally dd"))[0] == meant
    tab.click("Remedies")
  }

  count_needle(tab, before)
  tab.type(count_field, typed)
  tab.press("tab")
  expect tab.is_focused("Show me: {offered[0]}")
}

test "a count is forgotten when the needle moves to another row" {
  tab = after(backward_cable)
  count_needle(tab, "47")
  tab.type("Rows knitted", "35")
  expect tab.value(count_field) == ""
  expect tab.texts(css(".patch-size dd")) == ["1", "4", "4"]
  expect tab.texts(css(".count small")) == ["The chart has 51."]
}

test "the pin moves a stitch at a time, and asks again if the look no longer fits" {
  tab = pinned(25, 1, "Wrong color")
  expect tab.is_disabled("Move the pin right")
  tab.click("Move the pin left")
  tab.click("Move the pin down")
  expect heading(tab) == "Row 24, stitch 2"
  for _ in 0..3 { tab.click("Move the pin up") }
  expect trail(tab) == ["Row 27, stitch 2"] and tab.is_focused(css("h2"))
  expect heading(tab) == "What does it look like?"
}

test "the picture pins the stitch, outlines its patch and shows the needle as it is" {
  tab = pinned(49, 5, "A ladder")
  tab.click("As charted")
  expect tab.attribute(css(".pin"), "transform") == "translate(-180 -1455)"
  expect tab.attribute(css(".outline"), "points")
    == "-160 -1440, -160 -1470, -160 -1470, -160 -1500, -200 -1500, -200 -1470, -200 -1470, -200 -1440"
  expect tab.count(css(".rung")) == 1 and tab.count(css(".needle .wrap")) == 46
}

test "starting over forgets the count, which a repair may have changed" {
  tab = after(backward_cable)
  count_needle(tab, "45")
  tab.click("Start over")
  for label in backward_cable { tab.click(label) }
  expect tab.value(count_field) == ""
}

test "a ladder from a crossing is dropped down to, unless no stitch is missing" {
  tab = after(ladder_in_row_35)
  expect tab.texts(css(".choice b"))
    == ["Stitch 5", "Stitch 6", "Stitches 7–10", "Stitch 11", "Stitch 12"]
  tab.click("Stitches 7–10")
  expect tab.texts(css(".count small")) == ["The chart has 47, and this mistake leaves 46."]
  expect tab.texts(css(".patch-size dd")) == ["16", "4", "64"]
  dropping =
    "Drop down to it Advised Let down 4 columns, and rework 64 stitches. About 25 min. Show me"
  expect cards(tab)[0] == dropping
  count_needle(tab, "46")
  expect cards(tab)[0] == dropping
  count_needle(tab, "47")
  expect card_titles(tab, :with_button) == ["Unravel whole rows Advised"]
}

test "a ladder from a crossing is pinned and outlined, with the needle one short" {
  tab = after(ladder_in_row_35)
  for label in ["Stitches 7–10", "As charted"] { tab.click(label) }
  expect tab.attribute(css(".pin"), "transform") == "translate(-320 -1035)"
  outline = tab.attribute(css(".outline"), "points") else ""
  expect outline.starts_with("-240 -1020,") and outline.ends_with(", -400 -1020")
  expect outline.contains("-240 -1500, -400 -1500")
  expect tab.count(css(".rung")) == 1 and tab.count(css(".needle .wrap")) == 46
}
