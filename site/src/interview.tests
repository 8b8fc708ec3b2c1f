import ./chart { Chart }
import ./clue { look_in, pinned_at, suspects }
import ./helpers { yarns_to_hand }
import ./terms { how_to }
import ./samples { Sample }
import ./sketch { sketched_chart }

// Gives these answers in turn, and returns them.
fn answering(piece: Piece, labels: [Str]) -> List<Answer> {
  var answers = List<Answer>()
  for label in labels {
    question = next_question(piece, answers, suspects(piece, answers)) else panic("no question")
    choice = question.choices.first_where(it => it.answer.label == label) else panic("no {label}")
    answers.push(choice.answer)
  }

  answers
}

fn offered_after(piece: Piece, labels: [Str]) -> Text {
  answers = answering(piece, labels)
  question = next_question(piece, answers, suspects(piece, answers)) else return "nothing"
  question.choices.map(choice => choice.answer.label).join(", ")
}

test "a backward cable is pinned in four answers" {
  piece = Sample.front.piece()
  labels = ["Rope cables", "A backward cable", "The right cable", "The second twist"]
  expect suspects(piece, answering(piece, labels)) == [Place { row: 34, index: 6 }]
  expect offered_after(piece, labels) == "nothing"
}

test "only what could be true is offered" {
  expect offered_after(Sample.front.piece().first_rows(8), []) == "Mountains, Ribbed hem"
  expect offered_after(Sample.front.piece(), ["Alpacas"])
    == "Wrong color, A stray bump, A twisted stitch, A ladder, An extra column, Something else"
}

test "pointing at a stitch keeps how it looks, unless that can't be so there" {
  piece = Sample.front.piece()
  answers = answering(piece, ["Alpacas", "Wrong color"])
  in_the_mountains = pinned_at(piece, answers, Place { row: 7, index: 3 })
  expect in_the_mountains.map(answer => answer.label) == ["Row 8, stitch 4", "Wrong color"]
  on_a_cable = pinned_at(piece, answers, Place { row: 34, index: 6 })
  expect on_a_cable.map(answer => answer.label) == ["Row 35, stitches 7–10"]
}

// A question's choices, and "I'm not sure" if she may say that.
fn with_passing(question: Question, left: [Place]) -> List<Choice> {
  if not question.is_optional() { return question.choices }
  pass = Answer { topic: question.topic, label: "", clue: :unsure }
  question.choices + [Choice { answer: pass, suspects: left }]
}

// Goes down every path of questions from here, and returns the length of the longest.
fn explore(piece: Piece, answers: [Answer], left: [Place], may_pass: Bool) -> Int {
  question = next_question(piece, answers, left) else {
    expect left.size == 1 and look_in(answers) is not none
    return answers.size
  }

  // Whichever stitch it really is, there's an answer that keeps it.
  kept = Set.of(question.choices.flat_map(choice => choice.suspects))
  expect left.all(place => kept.has(place))

  choices = if may_pass { with_passing(question, left) } else { question.choices }
  choices.map(choice => explore(piece, answers + [choice.answer], choice.suspects, may_pass)).max()
    else 0
}

test "every path of answers ends at one stitch, and loses none on the way" {
  set_time_limit(3m)
  for sample in Sample.all {
    whole = sample.piece()
    expect explore(whole, [], whole.chart.places(), false) <= 9
    for rows in 1..=whole.chart.rows.size {
      piece = whole.first_rows(rows)
      expect explore(piece, [], piece.chart.places(), true) <= 11
    }
  }
}

test "a part of a figure is just its own rows" {
  labels = ["Alpacas", "Wrong color", "The far left alpaca", "Level with its body", "Cream"]
  expect offered_after(Sample.front.piece(), labels) == "Row 17, Row 16, Row 15, Row 14"
}

// The numbers that a label such as "Row 3" or "Stitches 7–10" runs from and to.
fn numbers_in(label: Str) -> (Int, Int) {
  numbers = label.replace("–", " ").split(' ').list().filter_map(word => word.to_int())
  (numbers[0], numbers[numbers.size - 1])
}

// Whether a knitter with this mistake could truthfully give an answer. She goes by its words,
// except that it's for the sample to say how far a motif reaches.
fn is_true(answer: Answer, piece: Piece, look: Look, place: Place) -> Bool {
  stitch = piece.chart.at(place)
  match answer.topic {
    _ if answer.clue is :unsure => true
    :motif | :figure | :part => answer.clue.fits(piece, place)
    :look => answer.label == look.label
    :yarn => answer.label.lower_ascii() == stitch.yarn.name
    :row => {
      (first, last) = numbers_in(answer.label)
      first <= place.row + 1 <= last
    }
    :stitch => {
      (first, last) = numbers_in(answer.label)
      first <= stitch.above.from + 1 and stitch.above.to <= last
    }
  }
}

// Goes down every path of true answers. `culprits` is the stitches that those so far are true of.
fn answer_truthfully(
  piece: Piece,
  look: Look,
  culprits: [Place],
  answers: [Answer],
  left: [Place],
) {
  if culprits.is_empty() { return }
  question = next_question(piece, answers, left) else {
    expect left.size == 1 and left == culprits and look_in(answers) == look
    return
  }

  lost = culprits.first_where(
    place => not question.choices.any(choice => is_true(choice.answer, piece, look, place))
  )

  expect lost == none
  for choice in with_passing(question, left) {
    still = culprits.filter(place => is_true(choice.answer, piece, look, place))
    answer_truthfully(piece, look, still, answers + [choice.answer], choice.suspects)
  }
}

// Where each mistake can happen. This goes by how a stitch is worked, and never asks the program
// where a look fits.
fn can_happen(look: Look, chart: Chart, place: Place) -> Bool {
  kind = chart.at(place).kind
  match look {
    :wrong_color => yarns_to_hand(chart, place).size > 1
    // Whatever she's told to knit she can purl instead, and the other way round.
    :bump => how_to(kind).lower_ascii().contains("knit")
    :smooth => how_to(kind).starts_with("Purl")
    // Any loop can sit backward on a needle, which is a mistake unless the chart asks for a twist.
    :twisted => not kind.short.ends_with("tbl")
    // Any loop can slide off a needle, or be split, or be worked twice.
    :dropped | :doubled => kind.makes > 0
    // Only a stitch that takes several loops and keeps them apart can put them in the wrong order.
    :miscrossed => kind.takes > 1 and kind.makes > 1
    :missed_increase => kind.makes > kind.takes
    // Wherever loops are joined, the wrong one can end up on top, or they can be left apart.
    :wrong_lean | :missed_decrease => kind.makes < kind.takes
    :other => true
  }
}

// Makes the mistake at each stitch where it can happen, and returns how many those are.
fn find_everywhere(piece: Piece, look: Look) -> Int {
  places = piece.chart.places()
  culprits = places.filter(place => can_happen(look, piece.chart, place))
  answer_truthfully(piece, look, culprits, [], places)
  culprits.size
}

test "true answers about any mistake end on the stitch that has it, at every height of the needle" {
  set_time_limit(2m)
  look = Look.all[each(0..Look.all.size)]
  var tried = 0
  for sample in Sample.all {
    whole = sample.piece()
    for rows in 1..=whole.chart.rows.size { tried += find_everywhere(whole.first_rows(rows), look) }
  }

  expect tried > 0
}

test "in her own pattern, the look is asked first, and true answers end on the stitch" (seed: u32) {
  whole = Piece { chart: sketched_chart(seed), motifs: [] }
  for rows in 1..=whole.chart.rows.size {
    piece = whole.first_rows(rows)
    places = piece.chart.places()
    expect next_question(piece, [], places)?.topic == :look
    expect explore(piece, [], places, true) <= 6
    for look in Look.all { _ = find_everywhere(piece, look) }
  }
}
