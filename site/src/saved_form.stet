// A session as the browser keeps it. Only this file knows how older versions of the page saved one.
import json { Json }
import ./clue { Answer }
import ./count { Count, Counted }
import ./samples { Sample }
import ./session { Progress, Session }

// This is a Session, with her count in two fields. Older versions saved only `counted`.
pub data SavedSession {
  sample: Sample = :front,
  pattern: Text = "",
  is_own: Bool = false,
  rows: Int? = none,
  answers: List<Answer> = [],
  counted: Counted? = none,
  typed_count: Text = "",
  progress: Progress? = none,
}

SavedSession is Json

pub fn saved_form_of(session: Session) -> SavedSession {
  // Nothing that she has told the page is changed by saving it.
  claim result.opened() == session

  Session { sample, pattern, is_own, rows, answers, count, progress } = session
  (counted, typed_count) = (count.number(), count.text)
  SavedSession { sample, pattern, is_own, rows, answers, counted, typed_count, progress }
}

pub fn SavedSession.opened(self) -> Session {
  SavedSession { sample, pattern, is_own, rows, answers, counted, typed_count, progress } = self

  // A number that wasn't saved with its own text is written out.
  var count = Count { text: typed_count }
  if counted is some(number) and count.number() != number { count.text = "{number}" }
  Session { sample, pattern, is_own, rows, answers, count, progress }
}
