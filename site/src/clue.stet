// What a knitter has said about her mistake, and which stitches it could still be.
import ./chart { Chart, Place }
import ./mistake { Look }
import ./piece { Area, Piece }
import ./stitch { Yarn }

pub type Clue =
  | near(motif: Int)
  | looks(look: Look)
  | inside(area: Area)
  | should_be(yarn: Yarn)
  | at(place: Place)
  | unsure

pub fn Clue.fits(self, piece: Piece, place: Place) -> Bool {
  match self {
    :near(number) => piece.motifs.get(number) is some(motif) and motif.is_near(piece.chart, place)
    :looks(look) => look.can_be_at(piece.chart, place)
    :inside(area) => area.has(piece.chart, place)
    :should_be(yarn) => piece.chart.at(place).yarn == yarn
    :at(pinned) => place == pinned
    :unsure => true
  }
}

pub type Topic = motif | look | figure | part | yarn | row | stitch

pub data Answer { topic: Topic, label: Text, clue: Clue }

pub fn suspects(piece: Piece, answers: [Answer]) -> List<Place> {
  // A stitch is ruled out if, and only if, some answer doesn't fit it.
  claim every place: Place {
    result.has(place)
      == (piece.chart.has(place) and answers.all(answer => answer.clue.fits(piece, place)))
  }

  piece.chart.places().filter(place => answers.all(answer => answer.clue.fits(piece, place)))
}

pub fn look_in(answers: [Answer]) -> Look? {
  answers.filter_map(answer => if answer.clue is :looks(look) { some(look) } else { none }).first()
}

pub fn motif_in(answers: [Answer]) -> Int? {
  answers.filter_map(answer => if answer.clue is :near(motif) { some(motif) } else { none }).first()
}

// Pointing at a stitch overrules all that was said about where the mistake is. How it looks still
// stands, if that could be true of this stitch.
pub fn pinned_at(piece: Piece, answers: [Answer], place: Place) -> List<Answer> {
  // The stitch that she points at is the one that's left.
  claim result.any(answer => answer.clue == :at(place))
  claim every answer in result { answer.clue.fits(piece, place) }

  label = "Row {place.row + 1}, {stitch_numbers(piece.chart, place)}"
  pin: List<Answer> = [Answer { topic: :stitch, label, clue: :at(place) }]
  pin + answers.filter(answer => answer.topic == :look and answer.clue.fits(piece, place))
}

// A knitter counts loops from the right edge, so a cable is "stitches 7–10".
pub fn stitch_numbers(chart: Chart, place: Place) -> Text {
  chart.at(place).above.numbered("stitch", "stitches")
}
