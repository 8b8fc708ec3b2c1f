import extra/gestures

test "whatever the picture zooms on as a double tap is a repeat" {
  (ms, across, down) = (F64(each(0..12) * 50), F64(each(-20..=20) * 2), F64(each(-4..=4) * 8))
  var zooming = gestures.Taps.new()
  _ = zooming.is_double(PointerEvent { time_stamp: 1000.0, x: 50.0, y: 50.0 })
  second = Tap { time: 1000.0 + ms, x: 50.0 + across, y: 50.0 + down }
  if zooming.is_double(PointerEvent { time_stamp: second.time, x: second.x, y: second.y }) {
    expect second.repeats(Tap { time: 1000.0, x: 50.0, y: 50.0 })
  }
}

test "a tap that's later, or somewhere else, isn't a repeat" {
  (time, x, y) = each((600.0, 0.0, 0.0), (100.0, -30.0, 0.0), (100.0, 0.0, 30.0))
  expect not Tap { time, x, y }.repeats(Tap { time: 0.0, x: 0.0, y: 0.0 })
}

test "a slow double click is a repeat, if her mouse says that it's one" {
  slow = tap_of(PointerEvent { time_stamp: 900.0, click_count: 2 })
  expect slow.repeats(tap_of(PointerEvent { click_count: 1 }))
}
