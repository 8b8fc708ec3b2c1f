// All that the knitter has told the page. Everything that it shows is worked out from this.
import ./advice { Diagnosis }
import ./chart { Place }
import ./clue { Answer, look_in, pinned_at }
import ./piece { Piece }
import ./samples { Sample }

pub type Count = Int where 0 <= it <= 999, "Give a whole number, up to 999."

// `rows` is how many she has knitted, or none if that's the whole chart. `counted` is the stitches
// on her needle, if she has counted them.
pub data Session {
  sample: Sample = :front,
  rows: Int? = none,
  answers: List<Answer> = [],
  counted: Count? = none,
}

pub fn Session.rows_knitted(self, whole: Piece) -> Int {
  (@rows else whole.chart.rows.size).clamp(1, whole.chart.rows.size)
}

// There's a diagnosis once one stitch is left, and it's known how that looks.
pub fn Session.diagnosis(self, piece: Piece, suspects: [Place]) -> Diagnosis? {
  [fault] = suspects else return none
  Diagnosis(piece.chart, fault, try look_in(@answers), @counted.map(count => Int(count)))
}

// A count that was taken on another row means nothing on this one.
pub fn Session.set_rows(edit self, rows: Int) {
  @rows = rows
  @counted = none
}

pub fn Session.answer(edit self, take answer: Answer) { @answers.push(answer) }

// Takes back an answer, and all those after it.
pub fn Session.reconsider(edit self, position: Int) { @answers.truncate(position) }

pub fn Session.pin(edit self, piece: Piece, place: Place) {
  @answers = pinned_at(piece, @answers, place)
}

pub fn Session.start_over(edit self) { self = Session { sample: @sample, rows: @rows } }
