import test_tabs { css }
import ./helpers { after, cards, heading, trail }

with test_tabs

test "each answer narrows the suspects, until one is left" {
  tab = after(["Rope cables"])
  expect tab.texts(css(".suspects")) == ["It could be 360 stitches."]
  tab.click("A backward cable")
  expect tab.texts(css(".suspects")) == ["It could be 8 stitches."]
  expect tab.texts(css(".choice b")) == ["The left cable", "The right cable"]
  tab.click("The right cable")
  expect tab.is_focused(css("h2")) and heading(tab) == "How far up?"
  tab.click("The second twist")
  expect tab.count(css(".choice")) == 0
}

test "taking back an answer takes back the later ones too" {
  tab = after(["Alpacas", "Wrong color", "The far left alpaca", "Take back: Wrong color"])
  expect trail(tab) == ["Alpacas"] and heading(tab) == "What does it look like?"
  tab.click("Start over")
  expect trail(tab) == [] and tab.is_disabled("Start over")
}

test "someone who isn't sure is asked for the row instead" {
  tab = after(["I'm not sure", "A backward cable"])
  expect tab.texts(css(".choice b")) == ["Row 47", "Row 41", "Row 35", "Row 29"]
  expect tab.texts(css(".choice small"))
    == [3, 9, 15, 21].map(rows => "{rows} rows below the needle")
}

test "not being sure is an answer, which can be taken back" {
  tab = after(["I'm not sure", "A backward cable"])
  expect trail(tab) == ["Not sure", "A backward cable"]
  tab.click("Take back: Not sure")
  expect trail(tab) == [] and heading(tab) == "Which motif is it near?"
}

test "lowering the needle below the mistake says so, and loses no answers" {
  tab = after(["Coca leaves"])
  tab.type("Rows knitted", "20")
  expect heading(tab) == "That part isn't knitted yet" and tab.count(css(".wrap")) == 51
  tab.type("Rows knitted", "44")
  expect heading(tab) == "What does it look like?" and tab.count(css(".wrap")) == 49
}

test "every motif and every look has a picture" {
  tab = after([])
  expect tab.count(css(".choice .swatch")) == 7
  tab.click("I'm not sure")
  expect tab.count(css(".choice .swatch")) == 11
}

test "a purl in the ribbed hem is pinned on its own row" {
  tab = after(["Ribbed hem", "A stray bump", "Cream"])
  expect heading(tab) == "Which row is it in?"
  for label in ["Row 3", "Stitches 11–19", "Stitch 13"] { tab.click(label) }
  expect heading(tab) == "Row 3, stitch 13"
}

test "a twisted loop in a crossing is pinned on the crossing" {
  tab = after(["Rope cables", "A twisted stitch", "The right cable", "The second twist"])
  for label in ["Row 35", "Stitches 7–10"] { tab.click(label) }
  expect heading(tab) == "Row 35, stitches 7–10"
}

test "a purl decrease that was knitted is pinned on the decrease" {
  tab = after(["Coca leaves", "A missing bump", "The lower leaf", "Its base", "Row 27"])
  tab.click("Stitch 24")
  expect tab.has_text(css(".story"), "where the chart has a purl decrease")
}

test "a decrease that was purled is pinned on the decrease" {
  tab = after(["Armhole edges", "A stray bump", "The right edge", "In the shaping"])
  for label in ["Rows 46–48", "Row 47"] { tab.click(label) }
  expect heading(tab) == "Which stitch is it?"
  tab.click("Stitch 2")
  expect tab.has_text(css(".story"), "where the chart has a left-leaning decrease")
  expect tab.texts(css(".count small")) == ["The chart has 47."]
}

test "a purl inside a crossing is pinned on the crossing" {
  tab = after(["Rope cables", "A stray bump", "The right cable", "The second twist"])
  expect tab.texts(css(".choice b")).has("Row 35")
  tab.click("Row 35")
  expect heading(tab) == "Row 35, stitches 7–10"
}

test "a left diamond offers the increase that's half in its margin, as a right one does" {
  tab = after(["Lace diamonds", "A missing hole", "The lower left diamond", "Where it narrows"])
  tab.click("Row 33")
  expect tab.texts(css(".choice b")) == ["Stitches 29–30", "Stitch 32", "Stitch 38"]
  tab.click("Stitches 29–30")
  expect tab.texts(css(".patch-size dd")) == ["18", "4", "48"]
  expect tab.texts(css(".count small")) == ["The chart has 47, and this mistake leaves 46."]
  expect cards(tab, :advised) == [
    "Unravel whole rows Advised Take out 18 rows, and reknit 894 stitches. About 1 h 5 min. Show me",
  ]
}
