// What the picture has in it just now, for drawing it, for moving its camera and for tapping it.
import ./chart { Place }
import ./frame { bounds_of, frame_of }
import ./layout { lay_out }
import ./repair { Step }
import ./scene { as_knitted, scene_after, subject_of }
import ./state

pub live scene = state.diagnosis.map(diagnosis => scene_after(diagnosis, steps_so_far()))
live shows_mistake = @scene is some(scene) and not scene.is_mended

pub live chart = if @shows_mistake and state.diagnosis is some(it) {
  as_knitted(it)
} else {
  state.piece.chart
}

pub live frame = frame_of(state.whole.chart)
pub live layout = lay_out(@chart, state.style)

// The part that's being talked about.
pub live subject = bounds_of(@chart, @layout, in_focus()) else @frame

fn steps_so_far() -> List<Step> { (state.repair else return []).so_far() }

fn in_focus() -> List<Place> {
  diagnosis = state.diagnosis else return state.suspects
  subject_of(diagnosis, steps_so_far().last())
}
