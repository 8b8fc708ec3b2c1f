import test_tabs { BrowserTab, css, open_tab }

// Opens the page, and presses these buttons in turn.
pub fn after(labels: [Str]) -> BrowserTab {
  tab = open_tab("/")

  // Each frame of a zoom is slow to paint without a graphics card.
  tab.set_frame_rate(5)
  for label in labels { tab.click(label) }
  tab
}

pub fn heading(tab: BrowserTab) -> Text { tab.texts(css("h2")).join(" and ") }

pub fn trail(tab: BrowserTab) -> List<Text> { tab.texts(css(".trail button")) }

// Taps the middle of a box of the chart.
pub fn tap_box(tab: BrowserTab, row: Int, column: Int) {
  tab.point_at(css("#knitting"), 20.0 - F64(column) * 40.0, 15.0 - F64(row) * 30.0)
  tab.pointer_down()
  tab.pointer_up()
}

pub fn pinned(row: Int, column: Int, look: Str) -> BrowserTab {
  tab = after([])
  tap_box(tab, row, column)
  tab.click(look)
  tab
}

pub const backward_cable = [
  "Rope cables", "A backward cable", "The right cable", "The second twist",
]

pub fn count_needle(tab: BrowserTab, typed: Str) {
  tab.type("Count the stitches on your needle", typed)
  tab.press("enter")
}

// These true answers leave a ladder somewhere in row 35 of the right cable.
pub const ladder_in_row_35 = [
  "Rope cables", "A ladder", "The right cable", "The second twist", "Row 35",
]
