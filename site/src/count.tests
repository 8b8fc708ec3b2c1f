// These are about what she types as her count.
import test_tabs { BrowserTab, css }
import ./helpers { after, count_field, count_needle }

with test_tabs

const spot = "A red spot on an alpaca"
const plait = "A dropped stitch under a plait"
const asks_again = "Give a whole number, up to 999, or leave it blank."

fn line(tab: BrowserTab) -> List<Text> { tab.texts(css(".count small")) }

fn advised(tab: BrowserTab) -> List<Text> { tab.texts(css(".remedy h3", showing: "Advised")) }

// The remedies whose buttons can be pressed.
fn open(tab: BrowserTab) -> List<Text> { tab.texts(css(".remedy:has(button:enabled) h3")) }

test "a count that can't be read is asked for again, and nothing is advised or begun" {
  tab = after([spot])
  for typed in ["46 sts", "abc", "-1", "1000"] {
    count_needle(tab, typed)
    expect line(tab) == [asks_again] and tab.value(count_field) == typed
    expect advised(tab) == [] and tab.count(css(".advised")) == 0 and open(tab) == []
  }

  count_needle(tab, "")
  expect line(tab) == ["The chart has 47."] and advised(tab) == ["Cover it Advised"]
  count_needle(tab, "46")
  expect open(tab) == ["Unravel whole rows Advised"]
  tab.click("Show me: Unravel whole rows")
  expect tab.texts(css(".step small")) == ["Step 1 of 36"]
}

test "“Drop anyway” waits for a count that can be read" {
  tab = after([plait])
  count_needle(tab, "33 sts")
  expect tab.is_disabled("Drop anyway")
  count_needle(tab, "33")
  tab.click("Drop anyway")
  expect tab.texts(css(".step small")) == ["Step 1 of 29"]
}

test "with a count of 0, unraveling has no stitches to slide off" {
  tab = after([spot])
  count_needle(tab, "0")
  for label in ["Show me: Unravel whole rows", "Next"] { tab.click(label) }
  expect tab.texts(css(".step small")) == ["Step 2 of 36"]
  expect tab.texts(css(".step .text")) == [
    "Pull the yarn out gently as far as the lifeline, winding it as you go. Alpaca clings, so ease "
      + "it where it catches.",
  ]
}
