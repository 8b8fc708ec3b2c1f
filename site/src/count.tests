// These are about what she types as her count.
import test_tabs { BrowserTab, css, wait }
import ./helpers { after, card_titles, count_field, count_needle, place, reopen_changed }

with test_tabs

const spot = "A red spot on an alpaca"
const plait = "A dropped stitch under a plait"
const asks_again = "Give a whole number, up to 999, or leave it blank."

fn line(tab: BrowserTab) -> List<Text> { tab.texts(css(".count small")) }

test "a count that can't be read is asked for again, and nothing is advised or begun" {
  tab = after([spot])
  for typed in ["46 sts", "abc", "-1", "1000", "4.5"] {
    count_needle(tab, "45")
    tab.type(count_field, typed)
    expect line(tab) == [asks_again] and tab.value(count_field) == typed
    expect card_titles(tab, :advised) == [] and card_titles(tab, :ready) == []
  }

  count_needle(tab, "")
  expect line(tab) == ["The chart has 47."] and card_titles(tab, :advised) == ["Cover it Advised"]
  count_needle(tab, "46")
  expect card_titles(tab, :ready) == ["Unravel whole rows Advised"]
  tab.click("Show me: Unravel whole rows")
  expect place(tab) == ["Step 1 of 36"]
}

test "“Drop anyway” waits for a count that can be read" {
  tab = after([plait])
  count_needle(tab, "33 sts")
  expect tab.is_disabled("Drop anyway")
  count_needle(tab, "33")
  tab.click("Drop anyway")
  expect place(tab) == ["Step 1 of 29"]
}

test "a count that can't be read is forgotten like any other" {
  tab = after([spot])
  count_needle(tab, "46 sts")
  if each(true, false) {
    tab.type("Rows knitted", "49")
  } else {
    for label in ["Start over", spot] { tab.click(label) }
  }

  expect tab.value(count_field) == "" and card_titles(tab, :advised) == ["Cover it Advised"]
}

test "a count that was saved as just a number is in the field, and can be emptied" {
  tab = after([spot])
  count_needle(tab, "46")
  reopen_changed(tab, `,"typed_count":"46"`, "")
  expect tab.value(count_field) == "46"
    and card_titles(tab, :ready) == ["Unravel whole rows Advised"]
  count_needle(tab, "")
  expect tab.value(count_field) == "" and card_titles(tab, :advised) == ["Cover it Advised"]
}

test "with a count of 0, unraveling has no stitches to slide off" {
  tab = after([spot])
  count_needle(tab, "0")
  for label in ["Show me: Unravel whole rows", "Next"] { tab.click(label) }
  expect place(tab) == ["Step 2 of 36"]
  expect tab.texts(css(".step .text")) == [
    "Pull the yarn out gently as far as the lifeline, winding it as you go. Alpaca clings, so ease "
      + "it where it catches.",
  ]
}

// The count that some text gives a repair, where a blank gives the chart's.
table count_meant(typed: Str) -> Str? {
  "" or "  "                                 => "47"
  "46" or " 046 " or "+46" or "٤٦" or "４６" => "46"
  "0"                                        => "0"
  "999"                                      => "999"
  else                                       => none
}

const entries = [
  "", "  ", "46", " 046 ", "+46", "٤٦", "４６", "0", "999", "1000", "-1", "46 sts", "4 6", "46.0",
  "47?", "1e1", "🧶", "99999999999999999999",
]

type Meanwhile = nothing | reloading | pinning_again | changing_tabs

test "whatever she types and does next, a repair begins on the count that she gave, or not at all" {
  set_time_limit(3m)
  meanwhile = Meanwhile.all[each(0..Meanwhile.all.size)]
  first = after([spot])
  tab = if meanwhile == :changing_tabs { after([]) } else { first }
  for typed in entries {
    first.type(count_field, typed)
    if meanwhile == :reloading { tab.reload() }
    if meanwhile == :pinning_again {
      for label in ["Take back: Wrong color", "Wrong color"] { tab.click(label) }
    }

    wait(1s)
    can_begin = not card_titles(tab, :ready).is_empty()
    expect (typed, can_begin) == (typed, count_meant(typed) is not none)
    expect (line(tab) == [asks_again]) == not can_begin
      and card_titles(tab, :advised).is_empty() == not can_begin
    expect tab.value(count_field) == typed
    if not can_begin { continue }
    tab.click("Show me: Unravel whole rows")
    expect tab.texts(css(".tally dd"))[0] == count_meant(typed)
    tab.click("Remedies")
    wait(1s)
  }
}
