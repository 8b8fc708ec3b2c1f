// These follow a mistake in her own pattern through the page, from the first question to the steps.
import test_tabs { BrowserTab, css }
import ./helpers {
  cabled_pattern, cards, edge_words, heading, knitting, mistake_in, place, read_through,
  rows_worked, shaped_pattern, tap_box,
}

with test_tabs

fn looks(tab: BrowserTab) -> List<Text> { tab.texts(css(".choice b")) }

test "a backward cable is found by true answers, and dropped down to" {
  tab = knitting(cabled_pattern, ["A backward cable"])
  expect tab.texts(css(".choice b")) == ["Row 19", "Row 15", "Row 11", "Row 7", "Row 3"]
  for label in ["Row 7", "Stitches 17–20"] { tab.click(label) }
  expect heading(tab) == "Row 7, stitches 17–20"
  expect tab.texts(css(".patch-size dd")) == ["16", "4", "64"]
  expect tab.texts(css(".count small")) == ["The chart has 36."]
  expect cards(tab)[..2] == [
    "Drop down to it Advised Let down 4 columns, and rework 64 stitches. About 25 min. Show me",
    "Unravel whole rows Take out 16 rows, and reknit 576 stitches. About 40 min. Show me",
  ]
}

test "a hole that's missing from a wrong-side row is reworked from the front, or reknitted from behind" {
  tab = knitting(shaped_pattern, ["A missing hole", "Rows 1–3", "Row 2"])
  expect heading(tab) == "Row 2, stitch 10" and tab.texts(css(".patch-size dd")) == ["7", "1", "7"]
  expect tab.texts(css(".count small")) == ["The chart has 14, and this mistake leaves 13."]
  expect cards(tab)[2].starts_with("Drop down to it The rows above were worked without")

  // Row 4 has a decrease over it.
  tab.type("Rows knitted", "3")
  expect cards(tab)[0]
    == "Drop down to it Advised Let down 1 column, and rework 2 stitches. About 3 min. Show me"
  tab.click("Show me: Drop down to it")
  expect rows_worked(tab) == ["yo", "k1"]

  for label in ["Remedies", "Show me: Unravel whole rows", "Step 4: Knit row 2"] {
    tab.click(label)
  }

  expect tab.texts(css(".step .text")) == ["Work this row with the wrong side facing you."]
  expect tab.texts(css(".pattern")) == ["p2tog, yo, p6, k3"]
  expect tab.texts(css(".term"))
    == ["yo Bring the yarn over the needle.", "p2tog Purl two together."]
}

test "knitting every row flat makes garter stitch, which has an edge" {
  tab = knitting("Cast on 8 / Rows 1–6: k to end")
  tap_box(tab, 2, 1)
  expect looks(tab).has("A missing bump") and not looks(tab).has("A stray bump")
  for label in ["A ladder", "Show me: Drop down to it"] { tab.click(label) }
  expect rows_worked(tab) == ["p1", "k1", "p1", "k1", "p1"]
  expect read_through(tab).count(text => text.contains(edge_words)) == 1
}

const tube = "Cast on 8 in the round / Rows 1–6: k to end"

test "knitting every row in the round makes stockinette, which has no edge" {
  tab = knitting(tube)
  expect tab.count(css(`.row-numbers text[x="42"]`)) == 6
  tap_box(tab, 2, 1)
  expect looks(tab).has("A stray bump") and not looks(tab).has("A missing bump")
  for label in ["A ladder", "Show me: Drop down to it"] { tab.click(label) }
  expect rows_worked(tab) == List.filled(5, Text("k1"))
  expect read_through(tab).all(text => not text.contains("long loop"))

  for label in ["Remedies", "Show me: Unravel whole rows"] { tab.click(label) }
  expect rows_worked(tab) == List.filled(5, Text("k8"))
  expect read_through(tab).count(text => text.contains("right side facing you")) == 5
}

test "in the round, stitches and markers are counted from the start of the round" {
  tab = knitting(tube, ["A ladder", "Row 2"])
  expect tab.is_visible("Count along its row from the start of the round.")
  for label in ["Stitches 1–3", "Stitch 3", "Show me: Drop down to it"] { tab.click(label) }
  expect tab.has_text(
    css(".step"),
    "2 stitches from the start of the round, and another 5 stitches from its end.",
  )
}

const colored_ribbing = "cast on 24 in the round / rounds 1-2: (K2 red, P2 teal) x 6 /  / rounds 3-10: (k1 gold, k2) to end"

test "a wrong color is covered in a knit" {
  tab = knitting(colored_ribbing)
  tap_box(tab, 1, 1)
  tab.click("Wrong color")
  expect cards(tab)[0]
    == "Cover it Advised Embroider one red stitch over it, and undo nothing. About 5 min. Show me"
}

test "a wrong color in a purl is dropped down to, and she's told why it can't be covered" {
  tab = knitting(colored_ribbing)
  tap_box(tab, 1, 3)
  tab.click("Wrong color")
  expect cards(tab)[0]
    == "Drop down to it Advised Let down 1 column, and rework 10 stitches. About 6 min. Show me"
  expect cards(tab)[2] == "Cover it Embroidery traces a V, so it only covers a plain knit."
  expect not tab.is_visible("Show me: Cover it")
  tab.click("Show me: Drop down to it")
  expect rows_worked(tab)[0] == "p1 teal"
}

const red_in_row_3 = "Cast on 5 / Row 1: k5 / Row 2: p5 / Row 3: k2, k1 red, k2"

test "a wrong color on the needle is dropped, or covered over the needle" {
  tab = mistake_in(red_in_row_3, 3, 3, "Wrong color")
  expect heading(tab) == "Row 3, stitch 3"
  expect tab.has_text(css(".story"), "It's still on the needle, so nothing hangs on it.")
  expect cards(tab) == [
    "Drop down to it Advised Let down 1 column, and rework 1 stitch. About 3 min. Show me",
    "Cover it Embroider one red stitch over it, and undo nothing. About 5 min. Show me",
    "Unravel whole rows Take out 1 row, and reknit 5 stitches. About 4 min. Show me",
  ]
  for label in ["Show me: Cover it", "Next"] { tab.click(label) }
  expect tab.texts(css(".step .text"))[0]
    .starts_with("Pass the yarn over the knitting needle, beside the wrong loop")
  tab.click("Next")
  expect place(tab) == ["Step 3 of 4"] and heading(tab) == "Weave in the ends"
}

test "a wrong color just below the needle is covered behind the stitch above" {
  tab = mistake_in(red_in_row_3, 2, 3, "Wrong color")
  expect heading(tab) == "Row 2, stitch 3"
  expect tab.has_text(css(".story"), "Only plain stitches hang on it.")
  tab.click("Show me: Cover it")
  texts = read_through(tab)
  expect texts[0].contains("the cream yarn")
  expect texts[1].starts_with(
    "Pass the yarn from right to left behind both legs of the stitch above"
  )
}

test "a missing decrease is dropped down to, and the needle loses its extra stitch" {
  pattern = "Cast on 7 / Row 1: k2, k2tog, k3 / Row 2: p to end / Row 3: k to end"
  tab = mistake_in(pattern, 1, 3, "A missing decrease")
  expect heading(tab) == "Row 1, stitch 3"
  expect tab.texts(css(".count small")) == ["The chart has 6, and this mistake leaves 7."]
  expect cards(tab, :advised)
    == ["Drop down to it Advised Let down 1 column, and rework 3 stitches. About 3 min. Show me"]
  tab.click("Show me: Drop down to it")
  expect place(tab) == ["Step 1 of 8"] and rows_worked(tab) == ["k2tog", "k1", "k1"]
  texts = read_through(tab)
  expect texts[0].contains(
    "one marker 2 stitches in from the right edge, and another 3 stitches in from the left edge. "
      + "That leaves 2 stitches between the markers."
  )
  expect texts[2].contains("the 2 loops of the cast-on edge")
  expect texts[7].starts_with("Your needle now holds 6 stitches,")
  expect tab.count(css(".needle .wrap")) == 6
}
