// All that the knitter has told the page. Everything that it shows is worked out from this.
import ./chart { Place }
import ./clue { Answer, pinned_at }
import ./piece { Piece }
import ./samples { Sample }

// `rows` is how many she has knitted, or none if that's the whole chart.
pub data Session { sample: Sample = :front, rows: Int? = none, answers: List<Answer> = [] }

pub fn Session.rows_knitted(self, whole: Piece) -> Int {
  (@rows else whole.chart.rows.size).clamp(1, whole.chart.rows.size)
}

pub fn Session.set_rows(edit self, rows: Int) { @rows = rows }

pub fn Session.answer(edit self, take answer: Answer) { @answers.push(answer) }

// Takes back an answer, and all those after it.
pub fn Session.reconsider(edit self, position: Int) { @answers.truncate(position) }

pub fn Session.pin(edit self, piece: Piece, place: Place) {
  @answers = pinned_at(piece, @answers, place)
}

pub fn Session.start_over(edit self) { self = Session { sample: @sample, rows: @rows } }
