// These follow a mistake in her own pattern through the page, from the first question to the steps.
import test_tabs { BrowserTab, css }
import ./helpers {
  cabled_pattern, cards, edge_words, heading, knitting, read_through, rows_worked, shaped_pattern,
  tap_box,
}

with test_tabs

fn looks(tab: BrowserTab) -> List<Text> { tab.texts(css(".choice b")) }

test "a backward cable is found by true answers, and dropped down to" {
  tab = knitting(cabled_pattern, ["A backward cable"])
  expect tab.texts(css(".choice b")) == ["Row 19", "Row 15", "Row 11", "Row 7", "Row 3"]
  for label in ["Row 7", "Stitches 17–20"] { tab.click(label) }
  expect heading(tab) == "Row 7, stitches 17–20"
  expect tab.texts(css(".patch-size dd")) == ["16", "4", "64"]
  expect tab.texts(css(".count small")) == ["The chart has 36."]
  expect cards(tab)[..2] == [
    "Drop down to it Advised Let down 4 columns, and rework 64 stitches. About 25 min. Show me",
    "Unravel whole rows Take out 16 rows, and reknit 576 stitches. About 40 min. Show me",
  ]
}

test "a hole that's missing from a wrong-side row is reworked from the front, or reknitted from behind" {
  tab = knitting(shaped_pattern, ["A missing hole", "Rows 1–3", "Row 2"])
  expect heading(tab) == "Row 2, stitch 10" and tab.texts(css(".patch-size dd")) == ["7", "1", "7"]
  expect tab.texts(css(".count small")) == ["The chart has 14, and this mistake leaves 13."]
  expect cards(tab)[2].starts_with("Drop down to it The rows above were worked without")

  // Row 4 has a decrease over it.
  tab.type("Rows knitted", "3")
  expect cards(tab)[0]
    == "Drop down to it Advised Let down 1 column, and rework 2 stitches. About 3 min. Show me"
  tab.click("Show me: Drop down to it")
  expect rows_worked(tab) == ["yo", "k1"]

  for label in ["Remedies", "Show me: Unravel whole rows", "Step 4: Knit row 2"] {
    tab.click(label)
  }

  expect tab.texts(css(".step .text")) == ["Work this row with the wrong side facing you."]
  expect tab.texts(css(".pattern")) == ["p2tog, yo, p6, k3"]
  expect tab.texts(css(".term"))
    == ["yo Bring the yarn over the needle.", "p2tog Purl two together."]
}

test "knitting every row flat makes garter stitch, which has an edge" {
  tab = knitting("Cast on 8 / Rows 1–6: k to end")
  tap_box(tab, 2, 1)
  expect looks(tab).has("A missing bump") and not looks(tab).has("A stray bump")
  for label in ["A ladder", "Show me: Drop down to it"] { tab.click(label) }
  expect rows_worked(tab) == ["p1", "k1", "p1", "k1", "p1"]
  expect read_through(tab).count(text => text.contains(edge_words)) == 1
}

const tube = "Cast on 8 in the round / Rows 1–6: k to end"

test "knitting every row in the round makes stockinette, which has no edge" {
  tab = knitting(tube)
  expect tab.count(css(`.row-numbers text[x="42"]`)) == 6
  tap_box(tab, 2, 1)
  expect looks(tab).has("A stray bump") and not looks(tab).has("A missing bump")
  for label in ["A ladder", "Show me: Drop down to it"] { tab.click(label) }
  expect rows_worked(tab) == List.filled(5, Text("k1"))
  expect read_through(tab).all(text => not text.contains("long loop"))

  for label in ["Remedies", "Show me: Unravel whole rows"] { tab.click(label) }
  expect rows_worked(tab) == List.filled(5, Text("k8"))
  expect read_through(tab).count(text => text.contains("right side facing you")) == 5
}

test "in the round, stitches and markers are counted from the start of the round" {
  tab = knitting(tube, ["A ladder", "Row 2"])
  expect tab.is_visible("Count along its row from the start of the round.")
  for label in ["Stitches 1–3", "Stitch 3", "Show me: Drop down to it"] { tab.click(label) }
  expect tab.has_text(
    css(".step"),
    "2 stitches from the start of the round, and another 5 stitches from its end.",
  )
}

const colored_ribbing = "cast on 24 in the round / rounds 1-2: (K2 red, P2 teal) x 6 /  / rounds 3-10: (k1 gold, k2) to end"

test "a wrong color is covered in a knit" {
  tab = knitting(colored_ribbing)
  tap_box(tab, 1, 1)
  tab.click("Wrong color")
  expect cards(tab)[0]
    == "Cover it Advised Embroider one red stitch over it, and undo nothing. About 5 min. Show me"
}

test "a wrong color in a purl is dropped down to, and she's told why it can't be covered" {
  tab = knitting(colored_ribbing)
  tap_box(tab, 1, 3)
  tab.click("Wrong color")
  expect cards(tab)[0]
    == "Drop down to it Advised Let down 1 column, and rework 10 stitches. About 6 min. Show me"
  expect cards(tab)[2] == "Cover it Embroidery traces a V, so it only covers a plain knit."
  expect not tab.is_visible("Show me: Cover it")
  tab.click("Show me: Drop down to it")
  expect rows_worked(tab)[0] == "p1 teal"
}
