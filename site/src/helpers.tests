import test_tabs { BrowserTab, css, open_blank_tab, open_tab, wait }
import ./chart { Chart, Place }
import ./stitch { Yarn }

// Opens the page, and presses these buttons in turn.
pub fn after(labels: [Str]) -> BrowserTab {
  tab = open_tab("/")

  // Each frame of a zoom is slow to paint without a graphics card.
  tab.set_frame_rate(5)
  for label in labels { tab.click(label) }
  tab
}

pub type Device = mouse | finger

// A fresh page, on a desktop computer or on a phone.
pub fn opened_for(device: Device, is_still: Bool) -> BrowserTab {
  tab = open_blank_tab()
  if device == :finger { tab.add_touch_screen() }
  (width, height) = if device == :finger { (390, 800) } else { (1300, 850) }
  tab.resize(width, height)
  tab.set_reduced_motion(is_still)
  tab.visit("/")
  tab.set_frame_rate(10)
  tab
}

pub fn choose(tab: BrowserTab, label: Str) { tab.type("What you're knitting", label) }

pub fn saved(tab: BrowserTab) -> Text? { tab.stored(:local, "session") }

// Opens the page again, as if it had saved this.
pub fn reopen_with(tab: BrowserTab, session: Str?) {
  tab.store(:local, "session", session)
  tab.reload()
}

// Opens the page again, with one part of what it saved changed.
pub fn reopen_changed(tab: BrowserTab, was: Str, now: Str) {
  session = saved(tab) else panic("the session is saved")
  expect session.contains(was)
  reopen_with(tab, session.replace(was, now))
}

pub fn heading(tab: BrowserTab) -> Text { tab.texts(css("h2")).join(" and ") }

pub fn trail(tab: BrowserTab) -> List<Text> { tab.texts(css(".trail button")) }

// Which of the remedies' cards to read. A ready one has a button that can be pressed.
pub table Cards | selector: Str {
  every_one     | ".remedy"
  advised       | ".remedy.advised"
  ruled_out     | ".remedy.ruled-out"
  with_button   | ".remedy:has(button)"
  ready         | ".remedy:has(button:enabled)"
}

// All that each card says, with its badge and its button.
pub fn cards(tab: BrowserTab, only: Cards = :every_one) -> List<Text> { read_cards(tab, only, "") }

pub fn card_titles(tab: BrowserTab, only: Cards = :every_one) -> List<Text> {
  read_cards(tab, only, " h3")
}

pub fn card(tab: BrowserTab, title: Str) -> Text {
  cards(tab).filter(text => text.contains(title)).join(" and ")
}

fn read_cards(tab: BrowserTab, only: Cards, part: Str) -> List<Text> {
  // A card stands out as the advice just when it says that it is.
  expect tab.texts(css(".advised")) == tab.texts(css(".remedy", showing: "Advised"))
  tab.texts(css("{only.selector}{part}"))
}

// Her place in a repair, such as "Step 2 of 21", if she's in one.
pub fn place(tab: BrowserTab) -> List<Text> { tab.texts(css(".step small")) }

// The stitches of each row in the list of steps.
pub fn rows_worked(tab: BrowserTab) -> List<Text> { tab.texts(css(".all-steps .muted")) }

// Goes through the repair, and returns the words of each step.
pub fn read_through(tab: BrowserTab) -> List<Text> {
  var texts = tab.texts(css(".step .text"))
  while tab.is_enabled("Next") {
    tab.click("Next")
    texts.append(tab.texts(css(".step .text")))
  }

  texts
}

// Taps the middle of a box of the chart.
pub fn tap_box(tab: BrowserTab, row: Int, column: Int) {
  tab.point_at(css("#knitting"), 20.0 - F64(column) * 40.0, 15.0 - F64(row) * 30.0)
  tab.pointer_down()
  tab.pointer_up()
}

pub fn pinned(row: Int, column: Int, look: Str) -> BrowserTab {
  tab = after([])
  tap_box(tab, row, column)
  tab.click(look)
  tab
}

pub const backward_cable = [
  "Rope cables", "A backward cable", "The right cable", "The second twist",
]

pub const count_field = "Count the stitches on your needle"

pub fn count_needle(tab: BrowserTab, typed: Str) {
  tab.type(count_field, typed)
  tab.press("enter")
}

// These true answers leave a ladder somewhere in row 35 of the right cable.
pub const ladder_in_row_35 = [
  "Rope cables", "A ladder", "The right cable", "The second twist", "Row 35",
]

// The yarns that a stitch could be made in, right or wrong. She can mix up any that she has in hand
// for its row. In a row with just one, a plain knit can also take one from a row next to it.
pub fn yarns_to_hand(chart: Chart, place: Place) -> Set<Yarn> {
  own = Set.of(chart.rows[place.row].stitches.map(stitch => stitch.yarn))
  if own.size > 1 or chart.at(place).kind != :knit { return own }
  rows = chart.rows[max(place.row - 1, 0)..min(place.row + 2, chart.rows.size)]
  Set.of(rows.flat_map(row => row.stitches.map(stitch => stitch.yarn)))
}

pub const edge_words =
  "At the edge the yarn turns, so the strands of two rows can come free as one "
    + "long loop. Use each half as its own row's strand, the lower half first."

pub const slack_words =
  "Ease any slack across the reworked stitches with a needle tip, a row at a time."

// In these, a slash with a space on each side stands for a new line.
pub fn typed(pattern: Str) -> Text { pattern.replace(" / ", "\n") }

pub const cabled_pattern = "Cast on 36 / Row 1: (k2, p2, k4, p2, k2) × 3 / Row 2: (p2, k2, p4, k2, p2) to end / Row 3: (k2, p2, 2/2 RC, p2, k2) to end / Row 4: repeat row 2 / Rows 5–22: repeat rows 1–4"

pub const shaped_pattern = "Cast on 10 / Row 1: k1, kfb, k to end / Row 2: p2tog, yo, p to last 3, k3 / Rows 3–8: repeat rows 1–2"

pub const braided_pattern = "Cast on 192 in the round / Rows 1–2: (p2, k8, p2) to end / Row 3: (p2, 2/2 RC, 2/2 RC, p2) to end / Rows 4–6: repeat row 1 / Row 7: (p2, k2, 2/2 LC, k2, p2) to end / Row 8: repeat row 1 / Rows 9–32: repeat rows 1–8"

pub const largest_pattern = "Cast on 250 in the round / Rows 1–200: (k3, p2) to end"

// It's pasted, since a key at a time is slow.
pub fn write_pattern(tab: BrowserTab, pattern: Str) {
  tab.type("Your pattern", "")
  tab.paste("Your pattern", typed(pattern))
  tab.click("Use this pattern")
}

// Opens the page, uses a pattern, and presses these buttons in turn.
pub fn knitting(pattern: Str, labels: [Str] = []) -> BrowserTab {
  tab = after([])
  choose(tab, "My own pattern")
  write_pattern(tab, pattern)
  for label in labels { tab.click(label) }
  tab
}

// Taps a box of her own pattern's chart, and says how it looks.
pub fn mistake_in(pattern: Str, row: Int, column: Int, look: Str) -> BrowserTab {
  tab = knitting(pattern, ["As charted"])
  wait(1s)
  tap_box(tab, row, column)
  tab.click(look)
  tab
}
