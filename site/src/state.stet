// The page's state, and what follows from it.
import storage
import widgets/dialog
import ./advice { Remedy }
import ./chart { Direction, Place }
import ./clue
import ./clue { Answer }
import ./examples { Example }
import ./interview { next_question }
import ./layout { Style }
import ./samples { Sample }
import ./session { Count, Progress, Session }

pub var style = Style.knitted

// The choice that the pointer or the focus is on, whose stitches the picture lights up.
pub var previewed: Int? = none

// A repair can take an hour, so her place in it outlasts a reload.
live saved = storage.slot("session", Session {})

pub live session = @saved.value
live sample = @session.sample
pub live whole = @sample.piece()
pub live rows = @session.rows_knitted(@whole)
pub live piece = @whole.first_rows(@rows)
pub live answers = @session.answers
pub live suspects = clue.suspects(@piece, @answers)
pub live question = next_question(@piece, @answers, @suspects)
pub live diagnosis = @session.diagnosis(@piece, @suspects)
pub live repair = if @diagnosis is some(diagnosis) { @session.repair(diagnosis) } else { none }

pub fn set_style(style: Style) { @style = style }

pub fn set_sample(sample: Sample) {
  if sample != @sample { @saved.set(Session { sample }) }
}

pub fn set_rows(rows: Int) { @saved.change(it => it.set_rows(rows)) }

pub fn set_count(counted: Count?) { @saved.change(it => it.set_count(counted)) }

pub fn preview(choice: Int?) { @previewed = choice }

pub fn answer(answer: Answer) {
  @saved.change(it => it.answer(answer))
  turn_page()
}

pub fn reconsider(position: Int) {
  @saved.change(it => it.reconsider(position))
  turn_page()
}

pub fn pin(place: Place) {
  // A stray tap mustn't lose her place in a repair.
  if @repair is not none { return }
  knitted = @piece
  @saved.change(it => it.pin(knitted, place))
  @previewed = none
}

pub fn nudge(direction: Direction) {
  fault = (@diagnosis else return).patch.fault
  pin(@piece.chart.beside(fault, direction) else return)
  if @diagnosis is none { turn_page() }
}

pub fn begin(remedy: Remedy) {
  @saved.change(it => it.progress = Progress { remedy })
  turn_page()
}

pub fn go_to(step: Int) {
  remedy = (@repair else return).remedy
  @saved.change(it => it.progress = Progress { remedy, step })
}

pub fn jump_to(step: Int) {
  go_to(step)
  turn_page()
}

pub fn step_by(steps: Int) {
  go_to((@repair else return).current + steps)

  // At either end, the button that was pressed is now disabled.
  if @repair is some(repair) and not repair.is_partway() { turn_page() }
}

// Partway through a repair she may have loops off the needle, so she's asked before her place goes.
fn may_leave() -> Bool {
  under_way = @repair else return true
  if not under_way.is_partway() { return true }
  place = "step {under_way.current + 1} of {under_way.steps.size}"
  await dialog.confirm(
    "Leave this repair?",
    detail: "You're on {place}. If you leave, your place is forgotten.",
    accept: "Leave",
    decline: "Stay",
    is_destructive: true,
  )
}

pub action leave_repair() {
  skip if running

  if not await may_leave() { return }
  @saved.change(it => it.progress = none)
  turn_page()
}

pub fn try_example(example: Example) {
  @saved.set(example.session())
  turn_page()
}

pub action start_over() {
  skip if running

  if not await may_leave() { return }
  @saved.change(it => it.start_over())
  turn_page()
}

// The panel shows something new, so the focus moves to its heading, which also scrolls that into
// view.
fn turn_page() {
  @previewed = none
  Window.focus("heading")
}
