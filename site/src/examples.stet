// Mistakes to try the page on, for someone with no knitting to hand. Each has a different remedy.
import ./chart { Place }
import ./clue { Answer, pinned_at }
import ./mistake { Look }
import ./samples { Sample }
import ./session { Session }

pub table Example | label: Str                       | sample: Sample | look: Look   | row: Int | index: Int {
  spot            | "A red spot on an alpaca"        | :front         | :wrong_color | 18       | 29
  cable           | "A cable that twists backward"   | :front         | :miscrossed  | 34       | 6
  plait           | "A dropped stitch under a plait" | :sleeve        | :dropped     | 16       | 12
}

pub fn Example.set_up(self, edit session: Session) {
  claim session.pattern == old session.pattern

  look = Answer { topic: :look, label: @look.label, clue: :looks(@look) }
  place = Place { row: @row, index: @index }
  session.choose_sample(@sample)
  session.answers = pinned_at(@sample.piece(), [look], place)
}
