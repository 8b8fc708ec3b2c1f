// Decides what a tap in the picture means: a choice's answer, a stitch to pin, or nothing.
import page
import ./chart { Place }
import ./frame { place_at }
import ./interview { Choice, Question }
import ./shown
import ./state
import ./zones { is_about_places }

var last_tap: Tap? = none

// All that a tap on the knitting does is decided here.
pub fn follow_tap(event: PointerEvent) {
  tap = tap_of(event)
  if @last_tap is some(last) and tap.repeats(last) { return }
  if state.question is some(question) and choice_under(question, tap) is some(choice) {
    state.answer(choice.answer)
  } else if stitch_under(event) is some(place) {
    state.pin(place)
  }
}

// The felt hears each tap after the knitting does, and only notes it. One on the bare felt counts
// too, since a double tap there zooms, which can bring a stitch under its second half. The felt
// can't do both jobs, since it isn't told whether a click was on the knitting.
pub fn note_tap(event: PointerEvent) { @last_tap = tap_of(event) }

// These take in all that the picture zooms on as a double tap. extra/gestures' Taps can't stand in
// for them, since it starts afresh at a third tap.
const most_ms_apart = 500.0
const most_pixels_apart = 26.0

// `time` is in milliseconds, and `x` and `y` in pixels from the corner of the window.
// `is_double_click` goes by her mouse's own setting, which may allow a slower one.
data Tap { time: F64, x: F64, y: F64, is_double_click: Bool = false }

fn tap_of(event: PointerEvent) -> Tap {
  is_double_click = not event.touch and event.click_count > 1
  Tap { time: event.time_stamp, x: event.client_x, y: event.client_y, is_double_click }
}

// Tells the rest of a double click or a double tap from a tap that she aimed. The picture moves
// after the first, so the others land on something that she never pointed at.
fn Tap.repeats(self, last: Tap) -> Bool {
  is_near = max((@x - last.x).abs(), (@y - last.y).abs()) <= most_pixels_apart
  is_near and (@is_double_click or @time - last.time <= most_ms_apart)
}

// A circle's box leaves out its white rim, and a tap's position is rounded to a whole pixel.
const rim_pixels = 2.0

// The choice whose letter is on top at a tap. A letter has no handler of its own, since a phone
// would then pull a tap on the stitch beside it onto the letter.
fn choice_under(question: Question, tap: Tap) -> Choice? {
  if not is_about_places(question) { return none }
  for i, choice in reverse question.choices {
    circle = try page.rect("#letter-{i}")
    radius = circle.width / 2.0
    distance = (tap.x - circle.x - radius).hypot(tap.y - circle.y - radius)
    if distance <= radius + rim_pixels { return choice }
  }

  none
}

fn stitch_under(event: PointerEvent) -> Place? {
  seen = shown.frame.seen_in(event.width, event.height)
  place_at(shown.chart, shown.layout, seen.point(event.x / event.width, event.y / event.height))
}
