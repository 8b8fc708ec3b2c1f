// Tells a tap that she aimed from the rest of a double click or a double tap. The picture moves
// after the first, so the others land on something that she never pointed at.

// These take in all that the picture zooms on. extra/gestures' Taps can't stand in for them, since
// it starts afresh at a third tap.
const most_ms_apart = 500.0
const most_pixels_apart = 26.0

// `time` is in milliseconds, and `x` and `y` in pixels from the corner of the window.
// `is_double_click` goes by her mouse's own setting, which may allow a slower one.
pub data Tap { time: F64, x: F64, y: F64, is_double_click: Bool = false }

pub fn tap_of(event: PointerEvent) -> Tap {
  is_double_click = not event.touch and event.click_count > 1
  Tap { time: event.time_stamp, x: event.client_x, y: event.client_y, is_double_click }
}

pub fn Tap.repeats(self, last: Tap) -> Bool {
  is_near = max((@x - last.x).abs(), (@y - last.y).abs()) <= most_pixels_apart
  is_near and (@is_double_click or @time - last.time <= most_ms_apart)
}
