// These are about patterns that are much larger or smaller than the samples.
import test_tabs { BrowserTab, css, wait }
import ./helpers {
  cards, choose, heading, largest_pattern, opened_for, tap_box, trail, write_pattern,
}

with test_tabs

// Uses a pattern on a small phone.
fn on_a_phone(pattern: Str) -> BrowserTab {
  tab = opened_for(:finger, true)
  tab.resize(360, 700)
  tab.set_frame_rate(5)
  choose(tab, "My own pattern")
  write_pattern(tab, pattern)
  wait(1s)
  tab
}

// How many pixels wide a stitch is on the screen.
fn stitch_width(tab: BrowserTab) -> F64 { tab.bounding_boxes(css(".needle .wrap"))[0].width * 2.0 }

test "the largest pattern can be questioned on a phone" {
  set_time_limit(3m)
  tab = on_a_phone(largest_pattern)
  for label in [
    "A ladder", "Rows 69–102", "Rows 99–102", "Row 101", "Stitches 1–42", "Stitches 1–7",
    "Stitches 4–6",
  ] {
    tab.tap(label)

    // A tap in the same place any sooner would be the second half of a double tap.
    wait(1s)
  }

  expect stitch_width(tab) > 20.0 and not tab.overflows_horizontally(css("html"))
  tab.tap("Stitch 5")
  expect heading(tab) == "Row 101, stitch 5"
  expect tab.texts(css(".patch-size dd")) == ["100", "1", "100"]
  expect tab.texts(css(".count small")) == ["The chart has 250, and this mistake leaves 249."]
  expect cards(tab, :advised)
    == ["Drop down to it Advised Let down 1 column, and rework 100 stitches. About 35 min. Show me"]
}

test "the largest pattern can be zoomed until a finger can tap one stitch" {
  set_time_limit(3m)
  tab = on_a_phone(largest_pattern)
  for _ in 0..5 { tab.tap("Zoom in") }
  wait(1s)
  expect stitch_width(tab) > 40.0

  // This is the middle of the box in row 101 and column 125.
  tab.finger_down(css("#knitting"), -4980.0, -3015.0)
  tab.finger_up()
  wait(1s)
  expect trail(tab) == ["Row 101, stitch 125"]
}

test "the letters in the picture are about the same size on any pattern" {
  set_time_limit(3m)
  tab = on_a_phone(each("Cast on 4 / Rows 1–3: k4", "Cast on 250 / Rows 1–12: k250"))
  tab.tap("A ladder")
  wait(1s)
  expect 15.0 < tab.bounding_boxes(css(".tag circle"))[0].width < 25.0
}

// How many shapes a layer of the picture has.
fn shapes(tab: BrowserTab, layer: Str) -> Int {
  path = css("#knitting path.{layer}")
  if tab.count(path) == 0 { 0 } else { (tab.attribute(path, "d") else "").count("M") }
}

test "a large pattern has every stitch drawn, and in detail once she zooms in on it" {
  set_time_limit(3m)
  tab = on_a_phone("Cast on 150 in the round / Rows 1–60: (k3, p2) to end")
  expect ["far_knits", "far_purls", "backing"].map(it => shapes(tab, it)) == [5400, 3600, 0]
  tab.click("As charted")
  expect shapes(tab, "boxes") == 9000

  for _ in 0..3 { tab.click("Zoom in") }
  wait(1s)
  boxes = shapes(tab, "boxes")
  expect 400 < boxes < 2000 and boxes + shapes(tab, "far_knits") + shapes(tab, "far_purls") == 9000

  // A knit has two legs.
  tab.click("As knitted")
  expect shapes(tab, "knits") / 2 + shapes(tab, "purls") == boxes
}

test "a stitch near the corner of a long or a wide pattern is brought into view" {
  set_time_limit(3m)
  (pattern, row, column) = each(
    ("Cast on 6 / Rows 1–200: k6", 199, 2),
    ("Cast on 6 / Rows 1–200: k6", 3, 5),
    ("Cast on 250 / Rows 1–30: k250", 29, 248),
    ("Cast on 250 / Rows 1–30: k250", 2, 40),
  )

  tab = on_a_phone(pattern)
  tab.resize(800, 900)
  (felt, whole) = (tab.bounding_box(css(".felt")), tab.bounding_box(css("#knitting")))
  expect (whole.x + whole.width / 2.0 - felt.x - felt.width / 2.0).abs() < 1.0

  tap_box(tab, row, column)
  wait(1s)
  pin = tab.bounding_box(css(".pin .ripple"))
  expect felt.x < pin.x and pin.x + pin.width < felt.x + felt.width
  expect felt.y < pin.y and pin.y + pin.height < felt.y + felt.height
}
