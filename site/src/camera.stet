// Glides the picture's zoom to whatever is being talked about.
import extra/zoomable { Zoom }
import ./frame { Bounds }

pub const glide_ms = 450.0

// How far a sample is zoomed in, by a glide and by her own hand.
const closest = 4.0
const closest_by_hand = 8.0

// How many times as large a frame is as the sweater front's, which those limits were chosen for.
pub fn magnitude_of(frame: Bounds) -> F64 { max(frame.width / 2300.0, frame.height / 1700.0) }

// The stitches of any chart can be made as large as a sample's.
pub fn most_zoom(magnitude: F64) -> F64 { closest_by_hand * max(magnitude, 1.0) }

// `whole` is what's in view when the picture isn't zoomed in.
pub fn zoom_for(subject: Bounds, whole: Bounds, magnitude: F64) -> Zoom {
  room = subject.padded(150.0, 130.0)
  fitting = min(whole.width / room.width, whole.height / room.height)
  scale = fitting.clamp(1.0, closest * max(magnitude, 1.0))
  margin = 0.5 / scale
  x = ((room.center().x - whole.left) / whole.width).clamp(margin, 1.0 - margin)
  y = ((room.center().y - whole.top) / whole.height).clamp(margin, 1.0 - margin)
  Zoom.new(scale: scale, x: x, y: y)
}

// Where a glide has got to after some milliseconds. It slows as it arrives.
pub fn gliding(from: Zoom, to: Zoom, elapsed_ms: F64) -> Zoom {
  left = max(1.0 - elapsed_ms / glide_ms, 0.0)
  part = 1.0 - left * left * left
  Zoom.new(
    scale: mix(from.scale, to.scale, part),
    x: mix(from.x, to.x, part),
    y: mix(from.y, to.y, part),
  )
}

fn mix(from: F64, to: F64, part: F64) -> F64 { from + (to - from) * part }
