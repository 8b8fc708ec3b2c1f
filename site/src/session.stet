// All that the knitter has told the page. Everything that it shows is worked out from this.
import unicode
import ./advice { Diagnosis, Remedy }
import ./chart { Place }
import ./clue { Answer, look_in, pinned_at }
import ./count { Count }
import ./own_pattern { read_pattern }
import ./piece { Piece }
import ./repair { Step, steps_for }
import ./samples { Sample }

// `rows` is how many she has knitted, or none if that's the whole chart. `pattern` is the last of
// her own that she used, as she typed it, and `is_own` is whether she's knitting that in place of
// the sample.
pub data Session {
  sample: Sample = :front,
  pattern: Text = "",
  is_own: Bool = false,
  rows: Int? = none,
  answers: List<Answer> = [],
  count: Count = Count {},
  progress: Progress? = none,
}

// The remedy that she has chosen, and the step of it that she's on. `is_overruled` is whether she
// chose it against the page's word. It's kept here so that it ends with the repair.
pub data Progress { remedy: Remedy, step: Int = 0, is_overruled: Bool = false }

pub data Repair { remedy: Remedy, steps: List<Step>, current: Int } where 0 <= current < steps.size

// The steps up to and including the one that she's on.
pub fn Repair.so_far(self) -> [Step] { @steps[..@current + 1] }

pub fn Repair.is_finished(self) -> Bool { @current == @steps.size - 1 }

// Whether she's past the first step, and not yet on the last.
pub fn Repair.is_partway(self) -> Bool { @current > 0 and not @is_finished() }

pub fn Session.rows_knitted(self, whole: Piece) -> Int {
  (@rows else whole.chart.rows.size).clamp(1, whole.chart.rows.size)
}

// There's a diagnosis once one stitch is left, and it's known how that looks.
pub fn Session.diagnosis(self, piece: Piece, suspects: [Place]) -> Diagnosis? {
  claim (result is not none) == (suspects.size == 1 and look_in(@answers) is not none)

  // It's about her stitch, and goes by what she has said and counted.
  claim if result is some(found) {
    found.chart == piece.chart
      and found.patch.fault == suspects[0]
      and @answers.any(answer => answer.clue == :looks(found.look))
      and if @count.reading() is :number(counted) { found.counted == counted }
  }

  [fault] = suspects else return none
  Diagnosis(piece.chart, fault, try look_in(@answers), @count.number().map(it => Int(it)))
}

// Whatever the session holds, the page can only follow a remedy that's on offer, or a drop that's
// too wide if she has overruled it.
pub fn Session.repair(self, diagnosis: Diagnosis) -> Repair? {
  claim if result is some(repair) {
    diagnosis.allows(repair.remedy) and repair.steps == steps_for(diagnosis, repair.remedy)
  }

  claim if result is some(repair) and not diagnosis.offers(repair.remedy) {
    @progress is some(chosen) and chosen.is_overruled and chosen.remedy == :drop
  }

  // None is followed on a count that she typed and the page couldn't read.
  spec is_count_known = @count.reading() is :number(_) or unicode.trim(@count.text).is_empty()
  claim if not is_count_known { result is none }

  // None is followed unless she has chosen it. On any other count, one that's chosen and on offer
  // always is.
  claim if @progress is none { result is none }
  claim if result is some(repair) { @progress?.remedy == repair.remedy }
  claim if is_count_known and @progress is some(chosen) and diagnosis.offers(chosen.remedy) {
    result is some(repair) and repair.remedy == chosen.remedy
  }

  // So is one that she has overruled, if it can be.
  claim if is_count_known
      and @progress is some(chosen)
      and chosen.is_overruled
      and diagnosis.can_overrule(chosen.remedy) {
    result is some(repair) and repair.remedy == chosen.remedy
  }

  progress = try @progress
  if @count.reading() is :unreadable { return none }
  if not diagnosis.allows(progress.remedy) { return none }
  if not diagnosis.offers(progress.remedy) and not progress.is_overruled { return none }
  steps = steps_for(diagnosis, progress.remedy)
  Repair { remedy: progress.remedy, steps, current: progress.step.clamp(0, steps.size - 1) }
}

pub fn Session.go_to(edit self, step: Int) {
  // Moving between steps never begins a repair, and never changes what she chose.
  claim @progress == (old @progress).map(before => Progress { ..before, step })

  if edit @progress is some(progress) { progress.step = step }
}

// Her place in a repair is only good for the stitch, the look, the rows and the count that it began
// with. So no repair is under way after any of these changes, until she chooses one.

// A count that was taken on another row means nothing on this one.
pub fn Session.set_rows(edit self, rows: Int) {
  claim @progress is none

  @rows = rows
  @count = Count {}
  @progress = none
}

pub fn Session.set_count(edit self, typed: Str) {
  claim @progress is none and @count.text == typed

  @count = Count { text: typed }
  @progress = none
}

pub fn Session.answer(edit self, take answer: Answer) {
  claim @progress is none

  @answers.push(answer)
  @progress = none
}

// Takes back an answer, and all those after it.
pub fn Session.reconsider(edit self, position: Int) {
  claim @progress is none

  @answers.truncate(position)
  @progress = none
}

pub fn Session.pin(edit self, piece: Piece, place: Place) {
  claim @progress is none

  @answers = pinned_at(piece, @answers, place)
  @progress = none
}

// Her own pattern is kept through all of these, until another is accepted.

pub fn Session.start_over(edit self) {
  claim @progress is none
  claim @pattern == old @pattern and @is_own == old @is_own

  self = Session { sample: @sample, pattern: @pattern, is_own: @is_own, rows: @rows }
}

pub fn Session.choose_sample(edit self, sample: Sample) {
  claim @progress is none and @pattern == old @pattern

  self = Session { sample, pattern: @pattern, is_own: false }
}

pub fn Session.choose_own(edit self) {
  claim @progress is none and @pattern == old @pattern

  self = Session { pattern: @pattern, is_own: true }
}

pub fn Session.use_pattern(edit self, text: Str) {
  claim if fails { identical(self, old self) }

  // An accepted pattern starts afresh, with all its rows knitted.
  claim if succeeds {
    @is_own
      and @pattern == text
      and @rows is none
      and @count.reading() is :blank
      and @count.text.is_empty()
      and @answers.is_empty()
      and @progress is none
  }

  _ = read_pattern(text)
  self = Session { pattern: text, is_own: true }
}
