// Moves the camera over the picture. camera.stet has the sums.
import page
import extra/zoomable { Zoom, Zoomable }
import ./camera { area_in_detail, glide_ms, gliding, magnitude_of, most_zoom, zoom_for }
import ./editor
import ./shown
import ./state

var zoom = Zoom.new()

// The width and height of the picture on the screen.
var size = (0.0, 0.0)

// Her own pattern can be any size, so the zoom's limits and the marks are scaled to suit it. Both
// samples have them unscaled. The sleeve is a little smaller, so scaling would shrink its letters.
live magnitude = if state.is_own { magnitude_of(shown.frame) } else { 1.0 }

// How large the stitches are shown, next to those of a sample that isn't zoomed in.
pub live stitch_scale = @zoom.scale / @magnitude

// How much larger the pin and the outlines are drawn, to be seen from far off on a large chart.
pub live enlargement = max(@magnitude / @zoom.scale, 1.0)

pub live in_detail = area_in_detail(
  state.piece.chart,
  state.style,
  shown.frame,
  shown.frame.seen_in(@size.0, @size.1),
  @zoom,
)

task glide {
  run while not editor.is_shown
  restart on shown.subject

  start = await Window.next_frame()
  felt = page.rect(".felt") else return
  whole = shown.frame.seen_in(felt.width, felt.height)
  (from, to) = (@zoom, zoom_for(shown.subject, shown.frame, whole, @magnitude))
  var elapsed = if Window.matches_media("(prefers-reduced-motion: reduce)") {
    glide_ms
  } else {
    0.0
  }

  while elapsed < glide_ms {
    @zoom = gliding(from, to, elapsed)
    elapsed = await Window.next_frame() - start
  }

  @zoom = to
}

// Only `in_detail` needs the size, and a sample is small enough to be all in detail. So a sample is
// spared a measuring at every frame of a zoom.
task measure {
  run while state.is_own and not editor.is_shown
  restart on @zoom

  felt = page.rect(".felt") else return
  @size = (felt.width, felt.height)
}

pub view Viewport(children: view()) {
  <Zoomable
    label={if state.is_own { "Your pattern" } else { "The sample" }}
    zoom={edit @zoom}
    most={most_zoom(@magnitude)}
    fills={true}
  >
    children()
  </Zoomable>
}
