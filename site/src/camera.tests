import ./frame { frame_of }
import ./helpers { largest_pattern, typed }
import ./own_pattern { read_pattern }
import ./samples { Sample }

test "a sample is always drawn in detail, and the front sets the scale" (sample: Sample) {
  chart = sample.piece().chart
  expect area_in_detail(chart, :knitted, frame_of(chart), frame_of(chart), Zoom.new(scale: 8.0))
    is none
  if sample == :front { expect magnitude_of(frame_of(chart)) == 1.0 }
}

test "on a large chart, all that's in view is in detail, unless that's too much" {
  chart = read_pattern(typed(largest_pattern))
  frame = frame_of(chart)
  whole = frame.seen_in(400.0, 400.0)
  expect area_in_detail(chart, :knitted, frame, whole, Zoom.new()) == nowhere
  expect area_in_detail(chart, :charted, frame, whole, Zoom.new()) is none

  // The frame is 10,260 by 6,200, so this shows columns 169 to 195, and rows 126 to 160.
  zoom = Zoom.new(scale: 10.0, x: 0.28, y: 0.3)
  expect area_in_detail(chart, each(Style.knitted, Style.charted), frame, whole, zoom)
    == Area { rows: Span { from: 120, to: 168 }, columns: Span { from: 160, to: 200 } }
}
