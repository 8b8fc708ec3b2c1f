import test_tabs { BrowserTab, css, wait }
import ./helpers {
  after, backward_cable, card_titles, cards, choose, count_needle, edge_words, heading,
  ladder_in_row_35, pinned, place, tap_box, trail,
}

with test_tabs

// The needle's count in the panel and in the picture, and the loops that are held aside.
fn counts(tab: BrowserTab) -> (Text, Int, Text) {
  figures = tab.texts(css(".tally dd"))
  (figures[0], tab.count(css(".needle .wrap")), figures[1])
}

test "a cable is let down and reworked" {
  tab = after(backward_cable)
  tab.click("Show me: Drop down to it")
  expect tab.has_text(css(".step"), "4 stitches in from the right edge, and another 39 stitches in")
  expect counts(tab) == ("47", 47, "0") and tab.count(css(".marker")) == 2

  tab.click("Next")
  expect heading(tab) == "Let down to row 35"
  expect counts(tab) == ("43", 43, "0") and tab.count(css(".rung")) == 16

  tab.click("Next")
  expect counts(tab) == ("43", 43, "4") and tab.count(css(".spare .wrap")) == 4

  tab.click("Next")
  expect heading(tab) == "Rework row 35" and tab.texts(css(".pattern")) == ["2/2 RC"]
  expect tab.texts(css(".term"))
    == ["2/2 RC Hold two behind, knit two, and then knit the two held."]
  expect tab.count(css(".rung")) == 15

  // The middle of row 35 is at -1035, and the spare needle rests just above it.
  expect tab.attribute(css(".spare"), "transform") == "translate(0 -1057) scale(1 0.7)"

  tab.type("Step", "21")
  expect heading(tab) == "Count, and carry on" and tab.is_disabled("Next")
  expect counts(tab) == ("47", 47, "0") and tab.count(css(".rung, .pin, .spare, .dimmed")) == 0
}

test "a ladder under a cable needs pins, and ends with the lost stitch back" {
  tab = pinned(44, 8, "A ladder")
  tab.click("Show me: Drop down to it")
  expect counts(tab) == ("46", 46, "0")
  tab.click("Next")
  expect tab.texts(css(".notes li"))
    == ["As you undo row 47, pin 1 loop on the right and 2 loops on the left."]
  expect counts(tab) == ("43", 43, "3") and tab.count(css(".held")) == 3
  tab.type("Step", "11")
  tab.click("Next")
  expect counts(tab) == ("47", 47, "0") and tab.is_focused(css("h2"))
}

test "unraveling goes back to the count of a lower row, and knits up to the chart's" {
  tab = after(backward_cable)
  count_needle(tab, "50")
  tab.click("Show me: Unravel whole rows")
  expect tab.has_text(css(".step"), "all 51 stitches of row 34")
    and tab.count(css(".lifeline")) == 1
  expect counts(tab) == ("50", 50, "51")
  expect tab.attribute(css(".lifeline"), "d") == "M-2060 -1005H-20"
  tab.click("Next")
  expect heading(tab) == "Unravel rows 35–50" and counts(tab) == ("0", 0, "51")
  tab.click("Step 12: Knit row 43")
  expect tab.texts(css(".pattern"))[0]
    .starts_with("k1, ssk, k1, p2, k4, p2, ssk, yo, k5, yo, k2tog,")
  expect counts(tab) == ("49", 49, "0")
  tab.click("Step 20: Count, and carry on")
  expect counts(tab) == ("47", 47, "0")
}

test "covering changes the stitch's color, and nothing on the needle" {
  tab = pinned(25, 1, "Wrong color")
  tab.click("As charted")
  tab.click("Show me: Cover it")
  expect tab.has_text(css(".step"), "the red yarn")
  box = "M0 -750v"
  expect (tab.attribute(css("#knitting .boxes.cream"), "d") else "").contains(box)
  tab.click("Next")
  expect (tab.attribute(css("#knitting .boxes.red"), "d") else "").contains(box)
  expect counts(tab) == ("47", 47, "0")
  tab.type("Step", "4")
  tab.click("Find another mistake")
  expect heading(tab) == "Which motif is it near?"
}

test "a wrong color is reworked with its row's float, since its loose strand is the wrong yarn" {
  tab = after(["A red spot on an alpaca", "Show me: Drop down to it", "Step 4: Rework row 19"])
  expect tab.texts(css(".pattern")) == ["k1 cream"]
  expect tab.texts(css(".step .text")) == [
    "This row's loose strand is the wrong yarn, so push it to the back and leave it there. With the "
      + "right side facing you, work from right to left with the float of the color that's named, "
      + "which runs behind this row.",
  ]
}

test "there's no way to embroider over anything but a wrong color" {
  tab = pinned(25, 1, "A stray bump")
  expect card_titles(tab, :with_button) == ["Drop down to it Advised", "Unravel whole rows"]
}

test "a mistake in the very first row is mended from the cast-on edge" {
  tab = pinned(1, 2, "A ladder")
  tab.click("Show me: Drop down to it")
  tab.click("Step 3: Catch the foot of the ladder")
  expect tab.has_text(css(".step"), "the cast-on edge") and tab.count(css(".spare .wrap")) == 1
  for label in ["Remedies", "Leave"] { tab.click(label) }
  tab.click("Show me: Unravel whole rows")
  tab.click("Step 3: Back on the needle")
  expect counts(tab) == ("49", 49, "0") and tab.is_focused(css("h2"))
}

test "a twisted stitch is explained as it's worked from each side" {
  tab = pinned(1, 2, "A stray bump")
  for label in ["Show me: Unravel whole rows", "Step 4: Knit row 1"] { tab.click(label) }
  expect tab.texts(css(".term")) == ["k1 tbl Knit through the back loop."]
  tab.click("Next")
  expect tab.texts(css(".pattern")) == ["(p1 tbl, k1) × 24, p1 tbl"]
  expect tab.texts(css(".term")) == ["p1 tbl Purl through the back loop."]
}

test "a purl in the hem is dropped down to, and reworked as a twisted knit" {
  tab = pinned(3, 14, "A stray bump")
  expect heading(tab) == "Row 3, stitch 13"
  expect tab.texts(css(".patch-size dd")) == ["48", "1", "48"]
  expect tab.texts(css(".count small")) == ["The chart has 47."]
  expect cards(tab, :advised)
    == ["Drop down to it Advised Let down 1 column, and rework 48 stitches. About 20 min. Show me"]
  expect card_titles(tab, :ruled_out) == ["Cover it"]
  tab.click("Show me: Drop down to it")
  expect tab.has_text(
    css(".step"),
    "10 stitches in from the right edge, and another 36 stitches in",
  )
  tab.click("Step 4: Rework row 3")
  expect tab.texts(css(".pattern")) == ["k1 tbl"]
}

test "a purl in the cuff is found and dropped down to" {
  tab = after([])
  choose(tab, "Sleeve")
  tab.type("Rows knitted", "10")
  for label in ["Ribbed cuff", "A stray bump", "Cream", "Row 2", "Stitches 1–5", "Stitch 5"] {
    tab.click(label)
  }

  expect heading(tab) == "Row 2, stitch 5" and tab.texts(css(".patch-size dd")) == ["9", "1", "9"]
  expect cards(tab, :advised)
    == ["Drop down to it Advised Let down 1 column, and rework 9 stitches. About 5 min. Show me"]
  tab.click("Show me: Drop down to it")
  tab.click("Step 14: Count, and carry on")
  expect counts(tab) == ("24", 24, "0")
}

test "a ladder from a crossing is caught by all four loops, and crossed again" {
  tab = after(ladder_in_row_35)
  for label in ["Stitches 7–10", "Show me: Drop down to it"] { tab.click(label) }
  expect tab.has_text(css(".step"), "4 stitches in from the right edge, and another 39 stitches in")
  expect tab.has_text(css(".step"), "That leaves 3 stitches between the markers.")
  tab.click("Step 3: Catch the foot of the ladder")
  expect tab.has_text(css(".step"), "the 4 loops of row 34") and counts(tab) == ("43", 43, "4")
  tab.click("Next")
  expect heading(tab) == "Rework row 35" and tab.texts(css(".pattern")) == ["2/2 RC"]
  tab.click("Step 21: Count, and carry on")
  expect counts(tab) == ("47", 47, "0")
}

test "a ladder from a decrease is caught by both its loops" {
  tab = pinned(45, 15, "A ladder")
  expect heading(tab) == "Row 45, stitch 14" and tab.texts(css(".patch-size dd")) == ["6", "1", "6"]
  expect tab.texts(css(".count small")) == ["The chart has 47, and this mistake leaves 46."]
  expect cards(tab, :advised)
    == ["Drop down to it Advised Let down 1 column, and rework 6 stitches. About 4 min. Show me"]
  tab.click("Show me: Drop down to it")
  expect tab.has_text(
    css(".step"),
    "14 stitches in from the right edge, and another 32 stitches in from the left edge. The markers meet",
  )
  tab.click("Step 3: Catch the foot of the ladder")
  expect tab.has_text(css(".step"), "the 2 loops of row 44")
  tab.click("Step 11: Count, and carry on")
  expect counts(tab) == ("47", 47, "0")
}

test "a ladder from a yarn over has nothing to catch" {
  tab = pinned(45, 14, "A ladder")
  expect heading(tab) == "Row 45, stitch 13"
  expect tab.texts(css(".count small")) == ["The chart has 47, and this mistake leaves 46."]
  tab.click("Show me: Drop down to it")
  expect tab.has_text(
    css(".step"),
    "11 stitches in from the right edge, and another 35 stitches in from the left edge. The markers meet",
  )
  tab.click("Step 3: Take a spare needle")
  expect tab.has_text(css(".step"), "nothing to catch") and counts(tab) == ("46", 46, "0")
  tab.click("Step 11: Count, and carry on")
  expect counts(tab) == ("47", 47, "0")
}

test "dropping ends with the markers off and one needle, and unraveling has no markers" {
  tab = after(["A cable that twists backward", "Show me: Drop down to it"])
  expect tab.count(css(".all-steps li")) == 21
  tab.click("Step 20: Back on the needle")
  expect tab.texts(css(".step .text")) == [
    "Slip the 4 loops that you're holding onto the needle, with the right leg in front. Then take "
      + "off both markers, and slip back any stitches that you moved, so that they're all on one "
      + "needle with the working yarn at its tip.",
  ]
  expect counts(tab) == ("47", 47, "0") and tab.count(css(".marker, .spare")) == 0

  for label in ["Remedies", "Leave", "Show me: Unravel whole rows", "Step 3: Back on the needle"] {
    tab.click(label)
  }

  expect tab.texts(css(".step .text"))
    == ["Slip the 51 loops that you're holding onto the needle, with the right leg in front."]
}

test "an extra column from a crossing is dropped down to, and the needle loses its extra stitch" {
  tab = after(["Rope cables", "An extra column", "The right cable", "The second twist", "Row 35"])
  tab.click("Stitches 7–10")
  count_needle(tab, "48")
  expect tab.texts(css(".count small")) == ["The chart has 47, and this mistake leaves 48."]
  tab.click("Show me: Drop down to it")
  expect tab.has_text(css(".step"), "That leaves 5 stitches between the markers.")
  expect counts(tab) == ("48", 48, "0")
  tab.click("Next")
  expect counts(tab) == ("43", 43, "0")
  tab.click("Step 21: Count, and carry on")
  expect counts(tab) == ("47", 47, "0")
}

test "letting down an edge stitch tells her of the long loops, and letting down the next doesn't" {
  (column, look, is_edge) =
    each((1, "A ladder", true), (51, "A twisted stitch", true), (2, "A ladder", false))
  tab = pinned(40, column, look)
  expect heading(tab) == "Row 40, stitch {column}"
  for label in ["Show me: Drop down to it", "Next"] { tab.click(label) }
  expect place(tab) == ["Step 2 of 16"]
  expect tab.has_text(css(".step"), edge_words) == is_edge
}

test "the lifeline stays in until the last step of unraveling, which has her pull it out" {
  tab = after(["A cable that twists backward", "Show me: Unravel whole rows"])
  for _ in 1..20 {
    expect not tab.has_text(css(".step"), "lifeline out") and tab.count(css(".lifeline")) == 1
    tab.click("Next")
  }

  expect place(tab) == ["Step 20 of 20"] and tab.count(css(".lifeline")) == 0
  expect tab.texts(css(".step .text")) == [
    "Your needle now holds 47 stitches, just as the chart has for row 50. Once your count is right, "
      + "pull the lifeline out.",
  ]

  for label in ["Remedies", "Show me: Drop down to it", "Step 21: Count, and carry on"] {
    tab.click(label)
  }

  expect tab.texts(css(".step .text"))
    == ["Your needle now holds 47 stitches, just as the chart has for row 50."]
}

test "a lower mistake can be pinned as the first step of unraveling says" {
  tab = after(["A cable that twists backward", "Show me: Unravel whole rows"])
  expect tab.has_text(css(".step"), "press “Remedies”, and pin that one first")
  tab.click("Remedies")
  wait(1s)
  tap_box(tab, 34, 5)
  expect trail(tab) == ["Row 34, stitch 5"]
}
