// The page's state, and what follows from it.
import storage
import widgets/dialog
import ./advice { Remedy }
import ./chart { Arrow, Place }
import ./clue
import ./clue { Answer }
import ./examples { Example }
import ./interview { next_question }
import ./layout { Style }
import ./own_pattern { OwnPattern, read_own }
import ./samples { Sample }
import ./saved_form { SavedSession, saved_form_of }
import ./session { Progress, Session }

pub const own_label = "My own pattern"

pub var style = Style.knitted

// The choice that the pointer or the focus is on, whose stitches the picture lights up.
pub var previewed: Int? = none

// A repair can take an hour, so her place in it outlasts a reload.
live saved = storage.slot("session", SavedSession {})

pub live session = @saved.value.opened()
live sample = @session.sample
pub live is_own = @session.is_own

// With no sample chosen, she's knitting her own pattern.
pub live chosen_sample: Sample? = if @is_own { none } else { @sample }
pub live pattern = @session.pattern
pub live own: OwnPattern? = if @is_own { read_own(@pattern) } else { none }

// Until her own pattern is accepted, the editor is all that's shown, and the sample only stands in
// for it.
live is_standing_in = @own is some(:unwritten | :refused(_))
pub live whole = if @own is some(:accepted(piece)) { piece } else { @sample.piece() }
pub live title = if @is_own { own_label } else { @sample.label }
pub live rows = @session.rows_knitted(@whole)
pub live piece = @whole.first_rows(@rows)
pub live answers = @session.answers
pub live suspects = clue.suspects(@piece, @answers)
pub live question = next_question(@piece, @answers, @suspects)
pub live diagnosis = if @is_standing_in { none } else { @session.diagnosis(@piece, @suspects) }
pub live repair = if @diagnosis is some(diagnosis) { @session.repair(diagnosis) } else { none }

// Changes the newest session that any tab has saved.
fn change<E>(make_change: pure fn(edit Session) fails E) fails E {
  @saved.change(it => {
    var newest = it.opened()
    make_change(edit newest)
    it = saved_form_of(newest)
  })
}

pub fn set_style(style: Style) { @style = style }

pub fn choose(sample: Sample?) {
  change(it => if sample is some(chosen) { it.choose_sample(chosen) } else { it.choose_own() })
}

pub fn use_pattern(text: Str) { change(it => it.use_pattern(text)) }

pub fn set_rows(rows: Int) { change(it => it.set_rows(rows)) }

pub fn set_count(typed: Str) { change(it => it.set_count(typed)) }

pub fn preview(choice: Int?) { @previewed = choice }

pub fn answer(answer: Answer) {
  change(it => it.answer(answer))
  turn_page()
}

pub fn reconsider(position: Int) {
  change(it => it.reconsider(position))
  turn_page()
}

pub fn pin(place: Place) {
  // A stray tap mustn't lose her place in a repair.
  if @repair is not none { return }
  knitted = @piece
  change(it => it.pin(knitted, place))
  @previewed = none
}

pub fn nudge(arrow: Arrow) {
  fault = (@diagnosis else return).patch.fault
  pin(@piece.chart.beside(fault, arrow) else return)
  if @diagnosis is none { turn_page() }
}

pub fn begin(remedy: Remedy, is_overruled: Bool = false) {
  change(it => it.progress = Progress { remedy, is_overruled })
  turn_page()
}

pub fn go_to(step: Int) { change(it => it.go_to(step)) }

pub fn jump_to(step: Int) {
  go_to(step)
  turn_page()
}

pub fn step_by(steps: Int) {
  go_to((@repair else return).current + steps)

  // At either end, the button that was pressed is now disabled.
  if @repair is some(repair) and not repair.is_partway() { turn_page() }
}

// Partway through a repair she may have loops off the needle, so she's asked before her place goes.
fn may_leave() -> Bool {
  under_way = @repair else return true
  if not under_way.is_partway() { return true }
  place = "step {under_way.current + 1} of {under_way.steps.size}"
  await dialog.confirm(
    "Leave this repair?",
    detail: "You're on {place}. If you leave, your place is forgotten.",
    accept: "Leave",
    decline: "Stay",
    is_destructive: true,
  )
}

pub action leave_repair() {
  skip if running

  if not await may_leave() { return }
  change(it => it.progress = none)
  turn_page()
}

pub fn try_example(example: Example) {
  change(it => example.set_up(edit it))
  turn_page()
}

pub action start_over() {
  skip if running

  if not await may_leave() { return }
  change(it => it.start_over())
  turn_page()
}

// The panel shows something new, so the focus moves to its heading, which also scrolls that into
// view.
pub fn turn_page() {
  @previewed = none
  Window.focus("heading")
}
