// These are about her count: what she can type, what the remedies make of it, and how long it
// lasts.
import test_tabs { BrowserTab, becomes_true, css, open_tab, wait }
import ./helpers {
  after, backward_cable, card_titles, cards, count_field, count_needle, heading, pinned, place,
  reopen_changed,
}

with test_tabs

const spot = "A red spot on an alpaca"
const plait = "A dropped stitch under a plait"
const asks_again = "Give a whole number, up to 999, or leave it blank."

fn line(tab: BrowserTab) -> List<Text> { tab.texts(css(".count small")) }

test "a count that can't be read is asked for again, and nothing is advised or begun" {
  tab = after([spot])
  for typed in ["46 sts", "abc", "-1", "1000", "4.5"] {
    count_needle(tab, "45")
    tab.type(count_field, typed)
    expect line(tab) == [asks_again] and tab.value(count_field) == typed
    expect card_titles(tab, :advised) == [] and card_titles(tab, :ready) == []
  }

  count_needle(tab, "")
  expect line(tab) == ["The chart has 47."] and card_titles(tab, :advised) == ["Cover it Advised"]
  count_needle(tab, "46")
  expect card_titles(tab, :ready) == ["Unravel whole rows Advised"]
  tab.click("Show me: Unravel whole rows")
  expect place(tab) == ["Step 1 of 36"]
}

test "“Drop anyway” waits for a count that can be read" {
  tab = after([plait])
  count_needle(tab, "33 sts")
  expect tab.is_disabled("Drop anyway")
  count_needle(tab, "33")
  tab.click("Drop anyway")
  expect place(tab) == ["Step 1 of 29"]
}

test "a count that can't be read is forgotten like any other" {
  tab = after([spot])
  count_needle(tab, "46 sts")
  if each(true, false) {
    tab.type("Rows knitted", "49")
  } else {
    for label in ["Start over", spot] { tab.click(label) }
  }

  expect tab.value(count_field) == "" and card_titles(tab, :advised) == ["Cover it Advised"]
}

test "a count that was saved as just a number is in the field, and can be emptied" {
  tab = after([spot])
  count_needle(tab, "46")
  reopen_changed(tab, `,"typed_count":"46"`, "")
  expect tab.value(count_field) == "46"
    and card_titles(tab, :ready) == ["Unravel whole rows Advised"]
  count_needle(tab, "")
  expect tab.value(count_field) == "" and card_titles(tab, :advised) == ["Cover it Advised"]
}

test "with a count of 0, unraveling has no stitches to slide off" {
  tab = after([spot])
  count_needle(tab, "0")
  for label in ["Show me: Unravel whole rows", "Next"] { tab.click(label) }
  expect place(tab) == ["Step 2 of 36"]
  expect tab.texts(css(".step .text")) == [
    "Pull the yarn out gently as far as the lifeline, winding it as you go. Alpaca clings, so ease "
      + "it where it catches.",
  ]
}

// The count that some text gives a repair, where a blank gives the chart's.
table count_meant(typed: Str) -> Str? {
  "" or "  "                                 => "47"
  "46" or " 046 " or "+46" or "٤٦" or "４６" => "46"
  "0"                                        => "0"
  "999"                                      => "999"
  else                                       => none
}

const entries = [
  "", "  ", "46", " 046 ", "+46", "٤٦", "４６", "0", "999", "1000", "-1", "46 sts", "4 6", "46.0",
  "47?", "1e1", "🧶", "99999999999999999999",
]

type Meanwhile = nothing | reloading | pinning_again | changing_tabs

test "whatever she types and does next, a repair begins on the count that she gave, or not at all" {
  set_time_limit(3m)
  meanwhile = Meanwhile.all[each(0..Meanwhile.all.size)]
  first = after([spot])
  tab = if meanwhile == :changing_tabs { after([]) } else { first }
  for typed in entries {
    first.type(count_field, typed)
    if meanwhile == :reloading { tab.reload() }
    if meanwhile == :pinning_again {
      for label in ["Take back: Wrong color", "Wrong color"] { tab.click(label) }
    }

    wait(1s)
    can_begin = not card_titles(tab, :ready).is_empty()
    expect (typed, can_begin) == (typed, count_meant(typed) is not none)
    expect (line(tab) == [asks_again]) == not can_begin
      and card_titles(tab, :advised).is_empty() == not can_begin
    expect tab.value(count_field) == typed
    if not can_begin { continue }
    tab.click("Show me: Unravel whole rows")
    expect tab.texts(css(".tally dd"))[0] == count_meant(typed)
    tab.click("Remedies")
    wait(1s)
  }
}

test "a count that the mistake doesn't explain rules out all but unraveling" {
  tab = pinned(15, 6, "A ladder")
  expect tab.texts(css(".count small")) == ["The chart has 47, and this mistake leaves 46."]
  count_needle(tab, "45")
  expect tab.has_text(css(".count small"), "With 45, something else has gone wrong too.")
  expect card_titles(tab, :ruled_out) == ["Cover it", "Drop down to it"]
  count_needle(tab, "")
  expect card_titles(tab, :ruled_out) == ["Cover it"]
}

// Presses where the button is as the mouse goes down, and lets go there, wherever the button goes.
fn press_once(tab: BrowserTab, button: Str) {
  tab.point_at(button, 10.0, 10.0)
  tab.pointer_down()
  tab.pointer_up()
}

test "one press starts a remedy with the count that's in the field" {
  tab = after(["A cable that twists backward"])
  tab.type(count_field, "45")
  press_once(tab, "Show me: Unravel whole rows")
  expect place(tab) == ["Step 1 of 20"]
  tab.click("Next")
  expect tab.has_text(css(".step"), "Slide all 45 stitches off the needle.")

  for label in ["Back", "Remedies"] { tab.click(label) }
  expect tab.value(count_field) == "45"
  expect card_titles(tab, :with_button) == ["Unravel whole rows Advised"]
  tab.type(count_field, "47")
  press_once(tab, "Show me: Drop down to it")
  expect place(tab) == ["Step 1 of 21"]
}

test "Tab goes from a typed count to the first remedy" {
  tab = after(["A cable that twists backward"])
  tab.type(count_field, "45")
  tab.press("tab")
  expect tab.is_focused("Show me: Unravel whole rows")
}

test "whatever count is typed, the cards go by it at once, and each one's button takes a single press" {
  set_time_limit(2m)
  (before, typed) = (each("", "45"), each("", "4", "47", "48"))
  meant = if typed.is_empty() { "47" } else { typed }
  offered: List<Text> = if meant == "47" {
    ["Cover it", "Drop down to it", "Unravel whole rows"]
  } else {
    ["Unravel whole rows"]
  }

  tab = after(["A red spot on an alpaca"])
  for remedy in offered {
    count_needle(tab, before)
    tab.type(count_field, typed)
    expect tab.value(count_field) == typed and cards(tab, :with_button).size == offered.size
    expect cards(tab, :ruled_out).count(it => it.contains("stitch count right")) == 3 - offered.size
    press_once(tab, "Show me: {remedy}")
    expect tab.has_text(css(".context"), remedy)
    expect tab.texts(css(".tally dd"))[0] == meant
    tab.click("Remedies")
  }

  count_needle(tab, before)
  tab.type(count_field, typed)
  tab.press("tab")
  expect tab.is_focused("Show me: {offered[0]}")
}

test "a count is forgotten when the needle moves to another row" {
  tab = after(backward_cable)
  count_needle(tab, "47")
  tab.type("Rows knitted", "35")
  expect tab.value(count_field) == ""
  expect tab.texts(css(".patch-size dd")) == ["1", "4", "4"]
  expect tab.texts(css(".count small")) == ["The chart has 51."]
}

test "starting over forgets the count, which a repair may have changed" {
  tab = after(backward_cable)
  count_needle(tab, "45")
  tab.click("Start over")
  for label in backward_cable { tab.click(label) }
  expect tab.value(count_field) == ""
}

test "a count that's typed in one tab is in the field of another" {
  tab = after(backward_cable)
  other = open_tab("/")
  tab.type(count_field, "45")
  expect becomes_true(2s, () => other.value(count_field) == "45")
  other.type(count_field, "47")
  expect becomes_true(2s, () => tab.value(count_field) == "47")
}

test "a count outlasts moving the pin, and can then be explained by another look" {
  tab = after(["A cable that twists backward"])
  count_needle(tab, "46")
  tab.click("Move the pin up")
  expect heading(tab) == "What does it look like?"
  tab.click("A ladder")
  expect heading(tab) == "Row 36, stitch 7" and tab.value(count_field) == "46"
  expect cards(tab, :advised)
    == ["Drop down to it Advised Let down 4 columns, and rework 45 stitches. About 15 min. Show me"]
}

test "a count that can't be read leaves the cards in order, and outlasts moving the pin too" {
  tab = after(["A cable that twists backward"])
  count_needle(tab, "46 sts")
  expect card_titles(tab) == ["Drop down to it", "Unravel whole rows", "Cover it"]
  for label in ["Move the pin up", "A ladder"] { tab.click(label) }
  expect tab.value(count_field) == "46 sts" and cards(tab, :ready) == []
}
