// Tells a tap that she aimed from the rest of a double click or a double tap. The picture moves
// after the first, so the others land on something that she never pointed at.

// These take in all that the picture zooms on. extra/gestures' Taps can't stand in for them, since
// it starts afresh at a third tap.
const most_ms_apart = 500.0
const most_pixels_apart = 26.0

// `time` is in milliseconds, and the rest in pixels from the corner of the window.
data Tap { time: F64, x: F64, y: F64 }

fn Tap.repeats(self, last: Tap) -> Bool {
  @time - last.time <= most_ms_apart
    and max((@x - last.x).abs(), (@y - last.y).abs()) <= most_pixels_apart
}

var last_tap: Tap? = none

// Takes a tap for the caller alone, and returns whether to act on it.
pub fn take_tap(event: PointerEvent) -> ignorable Bool {
  event.stop_propagation()
  tap = Tap { time: event.time_stamp, x: event.client_x, y: event.client_y }
  is_repeat = @last_tap is some(last) and tap.repeats(last)
  @last_tap = tap

  // She may have set her mouse to allow a slower double click.
  not is_repeat and (event.touch or event.click_count <= 1)
}
