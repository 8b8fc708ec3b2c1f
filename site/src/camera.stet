// Glides the picture's zoom to whatever is being talked about.
import extra/zoomable { Zoom }
import ./frame { Bounds }

pub const glide_ms = 450.0
const closest = 4.0

// `whole` is what's in view when the picture isn't zoomed in.
pub fn zoom_for(subject: Bounds, whole: Bounds) -> Zoom {
  room = subject.padded(150.0, 130.0)
  scale = min(whole.width / room.width, whole.height / room.height).clamp(1.0, closest)
  margin = 0.5 / scale
  x = ((room.center().x - whole.left) / whole.width).clamp(margin, 1.0 - margin)
  y = ((room.center().y - whole.top) / whole.height).clamp(margin, 1.0 - margin)
  Zoom.new(scale: scale, x: x, y: y)
}

// Where a glide has got to after some milliseconds. It slows as it arrives.
pub fn gliding(from: Zoom, to: Zoom, elapsed_ms: F64) -> Zoom {
  left = max(1.0 - elapsed_ms / glide_ms, 0.0)
  part = 1.0 - left * left * left
  Zoom.new(
    scale: mix(from.scale, to.scale, part),
    x: mix(from.x, to.x, part),
    y: mix(from.y, to.y, part),
  )
}

fn mix(from: F64, to: F64, part: F64) -> F64 { from + (to - from) * part }
