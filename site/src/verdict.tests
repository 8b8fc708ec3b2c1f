import test_tabs { css }
import ./helpers {
  after, backward_cable, card_titles, cards, count_needle, heading, ladder_in_row_35, pinned, trail,
}

with test_tabs

test "a backward cable is dropped down to, and can't be covered" {
  tab = after(backward_cable)
  expect heading(tab) == "Row 35, stitches 7–10"
  expect tab.texts(css(".story")) == [
    "It's 15 rows below the needle, where the chart has a right cross in cream. "
      + "Its patch runs up through 2 cables.",
  ]
  expect tab.texts(css(".patch-size dd")) == ["16", "4", "64"]

  // Rows 35 to 42 have 51 stitches, rows 43 to 46 have 49, and the last four have 47.
  expect cards(tab) == [
    "Drop down to it Advised Let down 4 columns, and rework 64 stitches. About 25 min. Show me",
    "Unravel whole rows Take out 16 rows, and reknit 792 stitches. About 55 min. Show me",
    "Cover it Embroidery only hides a wrong color.",
  ]
}

test "a wrong color far below is covered" {
  tab = pinned(15, 6, "Wrong color")
  expect cards(tab)[0]
    == "Cover it Advised Embroider one teal stitch over it, and undo nothing. About 5 min. Show me"
}

const tall_ear = [
  "Alpacas", "Wrong color", "The far right alpaca", "Above its ears", "Red", "Row 24",
  "Stitches 10–12", "Stitch 10",
]

test "a cream stitch in an all-red row is found and covered, or dropped if it's on the needle" {
  tab = after(tall_ear)
  expect heading(tab) == "Row 24, stitch 10"
  expect tab.texts(css(".patch-size dd")) == ["27", "4", "93"]
  expect cards(tab)[..2] == [
    "Cover it Advised Embroider one red stitch over it, and undo nothing. About 5 min. Show me",
    "Drop down to it Let down 4 columns, and rework 93 stitches. About 35 min. Show me",
  ]
  for label in ["Show me: Drop down to it", "Step 4: Rework row 24"] { tab.click(label) }
  expect tab.texts(css(".pattern")) == ["k1 red"]

  for label in ["Step 1: Mark the place", "Remedies"] { tab.click(label) }
  tab.type("Rows knitted", "24")
  expect tab.texts(css(".patch-size dd")) == ["1", "1", "1"]
  expect card_titles(tab, :advised) == ["Drop down to it Advised"]
}

test "a tapped stitch in a one-yarn row is covered in that yarn" {
  (row, yarn) = each((11, "red"), (26, "cream"))
  expect cards(pinned(row, 3, "Wrong color"))[0]
    == "Cover it Advised Embroider one {yarn} stitch over it, and undo nothing. About 5 min. Show me"
}

test "a mistake under a leaf spreads too wide to drop" {
  tab = pinned(20, 26, "A stray bump")

  // Each of the two leaves has one increase, five decreases and four eyelets.
  expect tab.has_text(css(".story"), "up through 2 increases, 10 decreases and 8 eyelets.")
  expect cards(tab)[0].starts_with("Unravel whole rows Advised Take out 31 rows")

  // There are 7 stitches below the leaves, and 48 in each.
  expect cards(tab)[2]
    == "Drop down to it Past 6 columns, the loose strands won't knit up evenly. "
      + "Let down 7 columns, and rework 103 stitches. About 35 min. Drop anyway"
}

test "the pin moves a stitch at a time, and asks again if the look no longer fits" {
  tab = pinned(25, 1, "Wrong color")
  expect tab.is_disabled("Move the pin right")
  tab.click("Move the pin left")
  tab.click("Move the pin down")
  expect heading(tab) == "Row 24, stitch 2"
  for _ in 0..3 { tab.click("Move the pin up") }
  expect trail(tab) == ["Row 27, stitch 2"] and tab.is_focused(css("h2"))
  expect heading(tab) == "What does it look like?"
}

test "a ladder from a crossing is dropped down to, unless no stitch is missing" {
  tab = after(ladder_in_row_35)
  expect tab.texts(css(".choice b"))
    == ["Stitch 5", "Stitch 6", "Stitches 7–10", "Stitch 11", "Stitch 12"]
  tab.click("Stitches 7–10")
  expect tab.texts(css(".count small")) == ["The chart has 47, and this mistake leaves 46."]
  expect tab.texts(css(".patch-size dd")) == ["16", "4", "64"]
  dropping =
    "Drop down to it Advised Let down 4 columns, and rework 64 stitches. About 25 min. Show me"
  expect cards(tab)[0] == dropping
  count_needle(tab, "46")
  expect cards(tab)[0] == dropping
  count_needle(tab, "47")
  expect card_titles(tab, :with_button) == ["Unravel whole rows Advised"]
}
