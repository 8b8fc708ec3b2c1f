// These are about writing a pattern, and keeping it.
import test_tabs { BrowserTab, becomes_true, css, open_tab, role }
import ./helpers {
  after, cabled_pattern, choose, count_needle, heading, knitting, place, reopen_changed,
  rows_worked, shaped_pattern, trail, typed, write_pattern,
}

with test_tabs

const dropping = ["A backward cable", "Row 7", "Stitches 17–20", "Show me: Drop down to it"]

fn refusal(tab: BrowserTab) -> List<Text> { tab.texts(css(".refusal > *")) }

// The rows that are knitted, and the loops on the needle.
fn size(tab: BrowserTab) -> (Text, Int) {
  (tab.value("Rows knitted"), tab.count(css(".needle .wrap")))
}

test "at first there's an empty box, a guide and an example that's accepted" {
  tab = after(["Alpacas"])
  choose(tab, "My own pattern")
  expect tab.value("Your pattern") == "" and tab.count(css("#knitting")) == 0
  expect tab.has_text(css(".guide"), "only p1 tbl, yo, pfb, kfb, p2tog and k2tog.")
  expect tab.texts(css(".guide pre")) == [cabled_pattern.replace(" / ", " ")]
  expect not tab.is_visible("Cancel") and not tab.is_visible("Edit pattern")

  write_pattern(tab, cabled_pattern)
  expect heading(tab) == "What does it look like?" and tab.is_focused(css("h2"))
  expect size(tab) == ("22", 36) and trail(tab) == []
  expect tab.is_visible(role(:img, "My own pattern, knitted to row 22"))
}

test "a refusal quotes the line and says why, and her text stays in the box" {
  tab = knitting("")
  expect refusal(tab) == ["The box is empty. Begin with a line like “Cast on 36”."]
  tab.type("Your pattern", "Cast on 10\nRow 1: k4, k2tog, k3")
  tab.click("Use this pattern")
  expect refusal(tab) == ["Row 1: k4, k2tog, k3", "Row 1 uses 9 stitches, and there are 10."]
  expect tab.value("Your pattern") == "Cast on 10\nRow 1: k4, k2tog, k3"
  expect tab.is_focused(css(".refusal"))
}

test "she's told of a row that's too long for one stitch, an open bracket and a wide cast-on" {
  (pattern, line, why) = each(
    ("Cast on 1 / Row 1: k2", "Row 1: k2", "Row 1 uses 2 stitches, and there is 1."),
    (
      "Cast on 4 / Row 1: (k1, p1 x 2",
      "Row 1: (k1, p1 x 2",
      "A bracket is opened, and never closed.",
    ),
    ("Cast on 251 / Row 1: k to end", "Cast on 251", "A pattern can be at most 250 stitches wide."),
  )

  expect refusal(knitting(pattern)) == [line, why]
}

const flat_rounds = "Cast on 8 / Rounds 1-4: k to end"

const says_round =
  "The cast-on is flat, so it has no rounds. Add “in the round” to the cast-on, or write “Row”."

test "a round under a flat cast-on is refused" {
  pattern = each(flat_rounds, "Cast on 8 / Row 1: k8 / Row 2: repeat round 1")
  tab = knitting(pattern)
  expect refusal(tab) == [typed(pattern).lines().last() else "", says_round]
  expect tab.value("Your pattern") == typed(pattern)
}

test "in the round, rounds and rows are both stockinette" {
  tab = knitting("Cast on 8 in the round / {each("Rounds", "Rows")} 1-4: k to end", [
    "A ladder",
    "Row 2",
    "Stitches 4–6",
    "Stitch 4",
    "Show me: Drop down to it",
  ])

  expect rows_worked(tab) == ["k1", "k1", "k1"]
}

// Loads what an older version saved partway through a drop, when it accepted these rounds.
fn with_flat_rounds_saved() -> BrowserTab {
  tab = knitting(flat_rounds.replace("Rounds", "Rows"), [
    "A ladder",
    "Row 2",
    "Stitches 4–6",
    "Stitch 4",
    "Show me: Unravel whole rows",
    "Next",
  ])

  reopen_changed(tab, "Rows 1-4", "Rounds 1-4")
  tab
}

test "a saved pattern that's now refused opens in the editor, where she can put it right" {
  tab = with_flat_rounds_saved()
  expect heading(tab) == "Write your pattern" and tab.value("Your pattern") == typed(flat_rounds)
  expect refusal(tab) == ["Rounds 1-4: k to end", says_round] and not tab.is_visible("Cancel")
  write_pattern(tab, flat_rounds.replace("on 8", "on 8 in the round"))
  expect size(tab) == ("4", 8) and trail(tab) == []
}

test "she can leave such a pattern for a sample, and come back to her text" {
  tab = with_flat_rounds_saved()
  choose(tab, "Sleeve")
  tab.reload()
  expect size(tab) == ("40", 34)
  choose(tab, "My own pattern")
  expect tab.value("Your pattern") == typed(flat_rounds)
}

test "her pattern outlasts a reload, starting over, an example and a refusal" {
  set_time_limit(2m)
  text = "\n{typed(cabled_pattern).replace("Row 4", "ROW  4")} \n"
  tab = knitting(text, dropping)
  tab.type("Step", "7")
  tab.reload()
  expect place(tab) == ["Step 7 of 21"] and tab.is_disabled("Edit pattern")

  for label in ["Start over", "Leave"] { tab.click(label) }
  expect size(tab) == ("22", 36)
  tab.click("A red spot on an alpaca")
  expect size(tab) == ("50", 47) and tab.value("What you're knitting") == "front"
  choose(tab, "My own pattern")
  expect size(tab) == ("22", 36) and trail(tab) == []

  tab.click("Edit pattern")
  expect tab.value("Your pattern") == text
  write_pattern(tab, text.replace("36", "35"))
  expect refusal(tab)
    == ["Row 1: (k2, p2, k4, p2, k2) × 3", "Row 1 uses 36 stitches, and there are 35."]
  expect tab.value("Your pattern").contains("Cast on 35")
  tab.reload()
  expect size(tab) == ("22", 36)
}

test "her pattern outlasts a sample, even one that she reloads on" {
  tab = knitting(shaped_pattern)
  choose(tab, "Sleeve")
  tab.reload()
  expect size(tab) == ("40", 34) and not tab.is_visible("Edit pattern")
  choose(tab, "My own pattern")
  expect size(tab) == ("8", 14)
}

test "a look at a sample closes an edit, but keeps her text if she has no pattern yet" {
  tab = knitting("Cast on 3")
  for label in ["Sleeve", "My own pattern"] { choose(tab, label) }
  expect tab.value("Your pattern") == "Cast on 3" and refusal(tab).size == 2

  write_pattern(tab, shaped_pattern)
  tab.click("Edit pattern")
  write_pattern(tab, "Cast on 3")
  for label in ["Sleeve", "My own pattern"] { choose(tab, label) }
  expect heading(tab) == "What does it look like?"
  tab.click("Edit pattern")
  expect tab.value("Your pattern") == typed(shaped_pattern) and refusal(tab) == []
}

test "canceling keeps her answers, and an accepted pattern starts afresh" {
  tab = knitting(cabled_pattern, dropping[..3])
  tab.type("Rows knitted", "10")
  count_needle(tab, "35")
  tab.click("Edit pattern")
  write_pattern(tab, "Cast on 3")
  tab.click("Cancel")
  expect heading(tab) == "Row 7, stitches 17–20" and size(tab) == ("10", 35)

  tab.click("Edit pattern")
  expect tab.value("Your pattern") == typed(cabled_pattern) and refusal(tab) == []
  tab.click("Use this pattern")
  expect trail(tab) == [] and size(tab) == ("22", 36)
}

test "a repair that's begun in another tab can't be ended from an open editor" {
  tab = knitting(cabled_pattern, ["Edit pattern"])
  other = open_tab("/")
  for label in dropping { other.click(label) }
  expect becomes_true(2s, () => heading(tab) == "Mark the place")
  expect not tab.is_visible("Use this pattern")
}

test "a pattern can be used even if the browser has no room to save it" {
  tab = after([])
  tab.set_storage_full(true)
  choose(tab, "My own pattern")
  write_pattern(tab, shaped_pattern)
  tab.click("A missing hole")
  expect size(tab) == ("8", 14) and trail(tab) == ["A missing hole"]
}

test "the editor and her pattern fit a phone, however long the bad line is" {
  tab = knitting("Cast on 10 / Row 1: {"k".repeat(300)}")
  tab.resize(360, 700)
  expect refusal(tab).size == 2
  expect not tab.overflows_horizontally(css("html")) and not tab.overflows_horizontally(css("main"))
  write_pattern(tab, shaped_pattern)
  (title, choice) = (tab.bounding_box(css("h1")), tab.bounding_box("What you're knitting"))
  expect title.x + title.width <= choice.x and not tab.overflows_horizontally(css("html"))
}

test "pressing things at random never breaks the page with her own pattern" {
  set_time_limit(3m)
  knitting(shaped_pattern).run_random_steps(60)
}
