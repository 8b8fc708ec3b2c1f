// These are about what a tap in the picture does.
import random
import test_tabs { BoundingBox, BrowserTab, css, wait }
import extra/gestures
import ./frame { Bounds }
import ./helpers {
  Device, after, backward_cable, choose, heading, opened_for, reopen_with, saved, shaped_pattern,
  tap_box, trail, write_pattern,
}

test "whatever the picture zooms on as a double tap is a repeat" {
  (ms, across, down) = (F64(each(0..12) * 50), F64(each(-20..=20) * 2), F64(each(-4..=4) * 8))
  var zooming = gestures.Taps.new()
  _ = zooming.is_double(PointerEvent { time_stamp: 1000.0, x: 50.0, y: 50.0 })
  second = Tap { time: 1000.0 + ms, x: 50.0 + across, y: 50.0 + down }
  if zooming.is_double(PointerEvent { time_stamp: second.time, x: second.x, y: second.y }) {
    expect second.repeats(Tap { time: 1000.0, x: 50.0, y: 50.0 })
  }
}

test "a tap that's later, or somewhere else, isn't a repeat" {
  (time, x, y) = each((600.0, 0.0, 0.0), (100.0, -30.0, 0.0), (100.0, 0.0, 30.0))
  expect not Tap { time, x, y }.repeats(Tap { time: 0.0, x: 0.0, y: 0.0 })
}

test "a slow double click is a repeat, if her mouse says that it's one" {
  slow = tap_of(PointerEvent { time_stamp: 900.0, click_count: 2 })
  expect slow.repeats(tap_of(PointerEvent { click_count: 1 }))
}

const alpaca_row: List<Text> = [
  "Alpacas",
  "Wrong color",
  "The far right alpaca",
  "Level with its neck",
  "Cream",
  "Row 19",
]

const cables: List<Text> = ["Rope cables", "A backward cable"]
const second_twist: List<Text> = ["Rope cables", "A ladder", "The right cable", "The second twist"]

// Gives these answers, and lets the picture come to rest.
fn asked(answers: [Text]) -> BrowserTab {
  tab = after(answers.map(it => it[..]))
  wait(1s)
  tab
}

fn tag(letter: Str) -> Text { css(".tag", text: letter) }

test "tapping a letter gives its answer, and keeps the earlier ones" with test_tabs {
  (answers, letter, answer, next): (List<Text>, Str, Text, Str) = each(
    (alpaca_row, "A", "Stitch 9", "Row 19, stitch 9"),
    (cables, "A", "The left cable", "How far up?"),
    (second_twist, "E", "Row 34", "Which stitch is it?"),
  )

  tab = asked(answers)
  tab.click(tag(letter))
  expect trail(tab) == answers + [answer] and heading(tab) == next
}

test "a tap beside the letters pins the stitch that's there" with test_tabs {
  tab = asked(alpaca_row)
  tap_box(tab, 18, 9)
  expect trail(tab) == ["Row 18, stitch 9", "Wrong color"]
}

// A point in pixels from the corner of the felt, which stays put however the picture moves.
data Spot { x: F64, y: F64 }

// The point that's these fractions of the way across and down a box.
fn spot_in(tab: BrowserTab, box: BoundingBox, across: F64 = 0.5, down: F64 = 0.5) -> Spot {
  felt = tab.bounding_box(css(".felt"))
  Spot { x: box.x + across * box.width - felt.x, y: box.y + down * box.height - felt.y }
}

fn tap_at(tab: BrowserTab, device: Device, spot: Spot) {
  if device == :finger {
    tab.finger_down(css(".felt"), spot.x, spot.y)
    tab.finger_up()
  } else {
    tab.point_at(css(".felt"), spot.x, spot.y)
    tab.pointer_down()
    tab.pointer_up()
  }
}

// All that she has told the page, and what it shows.
fn outcome(tab: BrowserTab) -> (Text?, Text) {
  wait(1s)
  (saved(tab), heading(tab))
}

test "anywhere in any letter's circle, a tap does just what pressing that choice does"
    with test_tabs {
  set_time_limit(3m)
  (device, piece) = (each(Device.mouse, Device.finger), each("Sweater front", "My own pattern"))
  tab = opened_for(device, true)
  choose(tab, piece)
  if piece == "My own pattern" { write_pattern(tab, shaped_pattern) }
  var rng = random.new(u32(Int(device))), tried = 0
  while tab.count(css(".choice")) > 0 {
    labels = tab.texts(css(".choice b"))
    for i in 0..tab.count(css(".tag")) {
      tab.click(labels[i])
      pressed = outcome(tab)
      tab.click("Take back: {labels[i]}")
      wait(1s)

      circle = tab.bounding_boxes(css(".tag circle"))[i]
      (across, down) = (0.2 + 0.6 * rng.float(), 0.2 + 0.6 * rng.float())
      tap_at(tab, device, spot_in(tab, circle, across: across, down: down))
      expect (labels[i], outcome(tab)) == (labels[i], pressed) and tab.is_focused(css("h2"))
      tab.click("Take back: {labels[i]}")
      wait(1s)
      tried += 1
    }

    tab.click(if labels.has("A ladder") { "A ladder" } else { labels[rng.below(labels.size)] })
    wait(1s)
  }

  expect tried >= 6
}

// Where the middle of a box of the chart is drawn just now.
fn spot_of(tab: BrowserTab, row: Int, column: Int) -> Spot {
  view_box = tab.attribute(css("#knitting"), "viewBox") else ""
  [left, top, width, height] =
    view_box.split_text(" ").filter_map(it => it.to_float()) else panic("the picture has a frame")
  (box, frame) = (tab.bounding_box(css("#knitting")), Bounds { left, top, width, height })
  seen = frame.seen_in(box.width, box.height)
  across = (20.0 - F64(column) * 40.0 - seen.left) / seen.width
  spot_in(tab, box, across: across, down: (15.0 - F64(row) * 30.0 - seen.top) / seen.height)
}

fn tap_twice(tab: BrowserTab, device: Device, spot: Spot, gap: Duration) {
  tap_at(tab, device, spot)
  wait(gap)
  tap_at(tab, device, spot)
  wait(1s)
}

test "a double click or a double tap pins the stitch that she first pointed at" with test_tabs {
  set_time_limit(3m)
  (device, is_still) = (each(Device.mouse, Device.finger), each(false, true))
  tab = opened_for(device, is_still)
  tab.resize(1300, 850)
  for (row, column, gap, pin) in [
    (19, 30, 100ms, "Row 19, stitch 30"),
    (19, 30, 200ms, "Row 19, stitch 30"),
    (19, 30, 250ms, "Row 19, stitch 30"),
    (8, 45, 200ms, "Row 8, stitch 45"),
    (35, 8, 100ms, "Row 35, stitches 7–10"),
  ] {
    wait(1s)
    tap_twice(tab, device, spot_of(tab, row, column), gap)
    expect trail(tab) == [pin]
    tab.click("Start over")
  }
}

test "a double click on a letter answers that one question" with test_tabs {
  tab = asked(second_twist)
  tap_twice(tab, :mouse, spot_in(tab, tab.bounding_box(tag("E"))), 200ms)
  expect trail(tab) == second_twist + ["Row 34"] and heading(tab) == "Which stitch is it?"
}

test "two separate taps move the pin" with test_tabs {
  device = each(Device.mouse, Device.finger)
  tab = opened_for(device, false)
  tap_at(tab, device, spot_of(tab, 19, 30))
  wait(1s)
  tap_at(tab, device, spot_of(tab, 20, 30))
  expect trail(tab) == ["Row 20, stitch 30"]
}

test "two taps are separate if they're far apart, in place or in time" with test_tabs {
  device = each(Device.mouse, Device.finger)
  (across, gap) = each((0.0, 700ms), (60.0, 200ms))
  tab = opened_for(device, true)
  spot = spot_of(tab, 8, 45)
  tap_at(tab, device, spot)
  wait(gap)
  tap_at(tab, device, Spot { ..spot, x: spot.x + across })
  expect trail(tab).size == 1 and trail(tab) != ["Row 8, stitch 45"]
}

test "wherever it lands, a quick run of taps does just what its first one does alone"
    with test_tabs {
  set_time_limit(3m)
  (device, is_still) = (each(Device.mouse, Device.finger), each(false, true))
  tab = opened_for(device, is_still)
  var rng = random.new(u32(Int(device) * 2 + if is_still { 1 } else { 0 }))
  for answers in [List<Text>(), cables, ["A red spot on an alpaca"]] {
    for label in answers { tab.click(label) }
    wait(1s)
    before = saved(tab)

    // These are somewhere on the knitting, on the bare felt beside it, and on any letter.
    felt = tab.bounding_box(css(".felt"))
    var spots: List<Spot> = [
      spot_in(tab, felt, across: 0.2 + 0.6 * rng.float(), down: 0.2 + 0.6 * rng.float()),
      spot_in(tab, felt, down: 0.02),
    ]

    if tab.count(tag("B")) > 0 { spots.push(spot_in(tab, tab.bounding_box(tag("B")))) }
    for spot in spots {
      tap_at(tab, device, spot)
      alone = outcome(tab)
      go_back_to(tab, before)

      // A hand isn't quite still, and may tap once too often.
      tap_at(tab, device, spot)
      for _ in 0..1 + rng.below(2) {
        wait(Duration.from_ms(50 + rng.below(400)))
        tap_at(tab, device, Spot { x: spot.x + 8.0 * rng.float(), y: spot.y + 8.0 * rng.float() })
      }

      expect outcome(tab) == alone
      go_back_to(tab, before)
    }

    go_back_to(tab, none)
  }
}

fn go_back_to(tab: BrowserTab, session: Str?) {
  reopen_with(tab, session)
  wait(1s)
}

test "a tap on a letter's rim is its answer, and one just outside pins a stitch" with test_tabs {
  device = each(Device.mouse, Device.finger)
  (across, first) = each((-0.02, "Rope cables"), (1.2, "Row "))
  tab = opened_for(device, true)
  for label in cables { tab.click(label) }
  wait(1s)
  tap_at(tab, device, spot_in(tab, tab.bounding_box(tag("A")), across: across))
  expect trail(tab)[0].starts_with(first)
}

test "a double click still zooms" with test_tabs {
  tab = opened_for(:mouse, true)
  for label in ["A red spot on an alpaca", "Show me: Unravel whole rows"] { tab.click(label) }
  wait(1s)
  before = tab.bounding_box(css("#knitting")).width
  tap_twice(tab, :mouse, spot_of(tab, 19, 30), 200ms)
  expect tab.bounding_box(css("#knitting")).width > 1.5 * before
}

test "a tap pins a stitch, even once the picture has zoomed in" with test_tabs {
  tab = after([])
  tap_box(tab, 8, 4)
  expect trail(tab) == ["Row 8, stitch 4"] and heading(tab) == "What does it look like?"
  wait(1s)
  tap_box(tab, 9, 6)
  expect trail(tab) == ["Row 9, stitch 6"]
}

test "dragging the picture pins nothing" with test_tabs {
  tab = after(["Coca leaves"])
  wait(1s)
  tab.point_at(css(".felt"), 300.0, 300.0)
  tab.pointer_down()
  tab.point_at(css(".felt"), 360.0, 340.0)
  tab.pointer_up()
  expect trail(tab) == ["Coca leaves"]
}

test "a stray tap or slide doesn't lose her place in a repair" with test_tabs {
  tab = after(backward_cable)
  tab.click("Show me: Drop down to it")
  tab.click("Next")
  wait(1s)
  tap_box(tab, 40, 13)
  expect heading(tab) == "Let down to row 35" and tab.is_disabled("Rows knitted")
  for label in ["Remedies", "Leave"] { tab.click(label) }
  expect heading(tab) == "Row 35, stitches 7–10" and trail(tab).size == 4
}

test "pressing a zoom button over the knitting pins nothing" with test_tabs {
  tab = opened_for(:mouse, true)
  for _ in 0..3 {
    tab.click("Zoom in")
    wait(1s)
  }

  expect tab.bounding_box("Zoom in").overlaps(tab.bounding_box(css("#knitting")))
  expect trail(tab) == []
}
