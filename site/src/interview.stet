// Chooses the next thing to ask, until just one stitch is left and it's known how that looks.
import ./chart { Place }
import ./clue { Answer, Clue, Topic, motif_in }
import ./mistake { Look }
import ./piece { Area, Motif, Piece }
import ./span { Span }
import ./stitch { Yarn }

// More rows or columns than this are offered in bands, and then asked about again.
const most_choices = 6

pub data Choice { answer: Answer, suspects: List<Place> }

pub data Question { topic: Topic, choices: List<Choice> }

// Whether she may pass, by saying that she isn't sure.
pub fn Question.is_optional(self) -> Bool { @topic is :motif | :figure | :part | :yarn }

pub fn next_question(piece: Piece, answers: [Answer], suspects: [Place]) -> Question? {
  // No answer on offer is a dead end.
  claim if result is some(question) {
    every choice in question.choices { not choice.suspects.is_empty() }
  }

  // Each choice keeps just the stitches that its answer fits, which is what giving it will do.
  claim if result is some(question) {
    every choice in question.choices {
      choice.suspects == suspects.filter(place => choice.answer.clue.fits(piece, place))
    }
  }

  if suspects.is_empty() { return none }
  for topic in Topic.all {
    if topic is not :row | :stitch and answers.any(answer => answer.topic == topic) { continue }
    choices = choices_on(topic, piece, answers, suspects)
    narrows = choices.size > 1 and choices.any(choice => choice.suspects.size < suspects.size)
    if narrows or topic == :look { return Question { topic, choices } }
  }

  none
}

fn choices_on(topic: Topic, piece: Piece, answers: [Answer], suspects: [Place]) -> List<Choice> {
  claim every choice in result { not choice.suspects.is_empty() }
  claim every choice in result {
    choice.suspects == suspects.filter(place => choice.answer.clue.fits(piece, place))
  }

  motif = motif_in(answers).map(number => piece.motifs[number])
  offers: List<(Text, Clue)> = match topic {
    :motif => List.filled_by(piece.motifs.size, i => (piece.motifs[i].name, Clue.near(i)))
    :look => Look.all.map(look => (Text(look.label), Clue.looks(look)))
    :figure => motif.map(figures_of) else []
    :part => motif.map(it => parts_of(it, piece, suspects)) else []
    :yarn => Yarn.all.map(yarn => (capitalized(yarn.name), Clue.should_be(yarn)))
    :row => rows_of(piece, suspects)
    :stitch => stitches_of(piece, suspects)
  }

  offers
    .map(((label, clue)) => Choice {
      answer: Answer { topic, label, clue },
      suspects: suspects.filter(place => clue.fits(piece, place)),
    })
    .filter(choice => not choice.suspects.is_empty())
}

fn figures_of(motif: Motif) -> List<(Text, Clue)> {
  motif.figures.map(figure => (figure.name, Clue.inside(figure.area)))
}

// A motif's parts can only be told apart once the mistake is known to be on one figure.
fn parts_of(motif: Motif, piece: Piece, suspects: [Place]) -> List<(Text, Clue)> {
  figure = motif.figures.first_where(it => suspects.all(place => it.area.has(piece.chart, place)))
    else return []
  lowest = figure.area.rows.from
  motif.parts.map(part => {
    rows = Span { from: lowest + part.rows.from, to: lowest + part.rows.to }
    (part.name, Clue.inside(Area { ..figure.area, rows }))
  })
}

// These go from the needle down, as they do in the picture.
fn rows_of(piece: Piece, suspects: [Place]) -> List<(Text, Clue)> {
  columns = Span { from: 0, to: piece.chart.width() }
  bands(suspects.map(place => place.row))
    .reversed()
    .map(rows => (rows.numbered("Row", "Rows"), Clue.inside(Area { rows, columns })))
}

// By now the suspects are all in one row.
fn stitches_of(piece: Piece, suspects: [Place]) -> List<(Text, Clue)> {
  number = suspects[0].row
  row = piece.chart.rows[number]
  bands(suspects.map(place => place.index)).map(run => {
    columns = Span { from: row.stitches[run.from].column, to: row.stitches[run.to - 1].column + 1 }
    area = Area { rows: Span { from: number, to: number + 1 }, columns }
    (row.made_by(run).numbered("Stitch", "Stitches"), Clue.inside(area))
  })
}

// Shares out the different positions among a few spans, in order.
fn bands(positions: [Int]) -> List<Span> {
  var distinct = List<Int>()
  for position in positions.sorted() {
    if distinct.last() != position { distinct.push(position) }
  }

  each = if distinct.size <= most_choices {
    1
  } else {
    max(distinct.size.ceil_div(most_choices), 3)
  }

  var spans = List<Span>()
  for band in distinct.chunks(each) {
    spans.push(Span { from: band[0], to: band[band.size - 1] + 1 })
  }

  spans
}

fn capitalized(words: Str) -> Text { words[..1].upper_ascii() + words[1..] }
