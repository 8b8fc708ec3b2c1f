// These read the directions as a knitter would, and compare what she'd knit with the charts as
// they're drawn in charts/. The abbreviations and the letters are written out again here, so that a
// slip in the program's own tables shows.
import ./advice { Diagnosis }
import ./chart { Chart, Place, Row }
import ./directions { Direction, directions_for }
import ./helpers { edge_words, slack_words, yarns_to_hand }
import ./mistake { Look }
import ./own_pattern
import ./pattern { how_to, written }
import ./samples { Sample }
import ./sketch { sketch, sketched_chart }
import ./stitch { Kind, Symbol, Yarn }

const front_drawing: Str = embed "charts/front.txt"
const sleeve_drawing: Str = embed "charts/sleeve.txt"

// A stitch as it's seen from the right side.
data Worked { kind: Kind, yarn: Yarn }

// What each abbreviation leaves on the right side, when it's worked from the front or from behind.
table glossary(term: Str, is_wrong_side: Bool) -> Kind? {
  "k"      | false => :knit
  "k"      | true  => :purl
  "p"      | false => :purl
  "p"      | true  => :knit
  "k1 tbl" | false => :twisted
  "p1 tbl" | true  => :twisted
  "yo"     | _     => :yarn_over
  "kfb"    | false => :kfb
  "kfb"    | true  => :pfb
  "pfb"    | false => :pfb
  "pfb"    | true  => :kfb
  "kyok"   | false => :kyok
  "k2tog"  | false => :k2tog
  "k2tog"  | true  => :p2tog
  "ssk"    | false => :ssk
  "p2tog"  | false => :p2tog
  "p2tog"  | true  => :k2tog
  "cdd"    | false => :cdd
  "2/2 RC" | false => :cross_right
  "2/2 LC" | false => :cross_left
  _        | _     => none
}

// The drawings have no letters for other stitches in color, so those are question marks.
table letters(kind: Kind, yarn: Yarn) -> Str {
  :knit                       | :cream => "."
  :knit                       | :red   => "#"
  :knit                       | :gold  => "*"
  :knit                       | :teal  => "+"
  :purl                       | :cream => "-"
  :twisted                    | :cream => "t"
  :yarn_over                  | :cream => "o"
  :kfb                        | :cream => "kk"
  :pfb                        | :cream => "pp"
  :kyok                       | :cream => "WWW"
  :k2tog                      | :cream => "/"
  :ssk                        | :cream => "\\"
  :p2tog                      | :cream => "%"
  :cdd                        | :cream => "^"
  :cross_right                | :cream => "RRRR"
  :cross_left                 | :cream => "LLLL"
  :kfb or :pfb                | _      => "??"
  :kyok                       | _      => "???"
  :cross_right or :cross_left | _      => "????"
  _                           | _      => "?"
}

// The terms of a pattern, with each repeat written out.
fn unfolded(pattern: Str) -> List<Text> {
  var terms = List<Text>(), group_from = 0
  for item in pattern.split_text(", ") {
    if item.starts_with("(") { group_from = terms.size }
    (term, times) = (item.strip_prefix("(") else item).cut_text(") × ")
    terms.push(term)
    group = copy terms[group_from..]
    for _ in 1..(times?.to_int() else 1) { terms.extend(group) }
  }

  terms
}

fn without_yarn(term: Text) -> Text {
  Yarn.all.filter_map(yarn => term.strip_suffix(" {yarn.name}")).first() else term
}

// Reads such as "k3 red" or "ssk". With no yarn named, she carries on in the one that's in hand.
fn read_term(term: Str, is_wrong_side: Bool, edit in_hand: Yarn) -> List<Worked> {
  in_hand = Yarn.all.first_where(it => term.ends_with(" {it.name}")) else in_hand
  bare = without_yarn(term)
  count = bare[1..].to_int()
  kind = glossary(if count is none { bare } else { bare[..1] }, is_wrong_side)
    else panic("{term} isn't a stitch")
  List.filled(count else 1, Worked { kind, yarn: in_hand })
}

// The stitches that a pattern makes, from the right edge of the right side.
fn read_pattern(pattern: Str, is_wrong_side: Bool, first_yarn: Yarn = :cream) -> List<Worked> {
  var worked = List<Worked>(), in_hand = first_yarn
  for term in unfolded(pattern) { worked.append(read_term(term, is_wrong_side, edit in_hand)) }
  if is_wrong_side { worked.reversed() } else { worked }
}

fn row_of(stitches: [Worked]) -> Row {
  var row = Row()
  for it in stitches {
    row.add(Symbol { kind: it.kind, yarn: it.yarn, column: row.makes })
  }

  row
}

test "any stitches in any yarns, with any repeat, read back as they were" (
  start: List<Worked>,
  group: List<Worked>,
  times: u8,
) {
  stitches = start + List.filled(Int(times) % 4, group).flat_map(it => it)
  if stitches.is_empty() { return }
  expect read_pattern(written(row_of(stitches).stitches, true), false) == stitches

  back = stitches.filter(it => it.kind is not :kyok | :ssk | :cdd | :cross_right | :cross_left)
  if back.is_empty() { return }
  expect read_pattern(written(row_of(back).stitches, true, is_wrong_side: true), true) == back
}

// A sample's rows from the hem up, with a letter for each loop.
fn drawn_rows(sample: Sample) -> List<Text> {
  drawing = match sample {
    :front => front_drawing
    :sleeve => sleeve_drawing
  }

  drawing.lines().reversed().map(line => line.replace(" ", ""))
}

// Works a direction's pattern from the side that it says, and draws the loops that come of it.
fn knitted_from(direction: Direction, in_hand: Yarn) -> Text {
  is_wrong_side = direction.text.contains("wrong side facing you")
  expect is_wrong_side != direction.text.contains("right side facing you")
  worked = read_pattern(direction.pattern, is_wrong_side, first_yarn: in_hand)

  // If one stitch's yarn is named then all are, or she'd carry on in the last that was.
  terms = unfolded(direction.pattern)
  named = terms.count(term => Yarn.all.any(yarn => term.ends_with(" {yarn.name}")))
  expect named == 0 or named == terms.size

  // Each abbreviation but a plain knit or purl is explained, once, and no other is.
  unusual = Set.of(terms.map(without_yarn).filter(term => term[1..].to_int() is none))
  expect direction.terms.size == unusual.size and direction.terms.all(it => unusual.has(it.short))

  worked.reversed().map(it => letters(it.kind, it.yarn)).join("")
}

// The yarn that a letter is drawn in.
fn yarn_of(letter: u8) -> Yarn {
  Yarn.all.first_where(yarn => letters(:knit, yarn)[0] == letter) else :cream
}

// The yarn that she has in hand as she starts a row is the one that ended the row below. An odd row
// ends at the left, and the cast-on is cream.
fn yarn_before(drawn: [Text], number: Int) -> Yarn {
  below = drawn.get(number - 2) else return :cream
  yarn_of(if number % 2 == 0 { below[0] } else { below[below.size - 1] })
}

test "unraveling to any row, from any height, reknits each row just as it's drawn" {
  set_time_limit(2m)
  sample = each(Sample.front, Sample.sleeve)
  (whole, drawn) = (sample.piece().chart, drawn_rows(sample))
  for height in 1..=drawn.size {
    chart = whole.first_rows(height)
    for lowest in 1..=height {
      all = directions_for(
        Diagnosis(chart, Place { row: lowest - 1, index: 0 }, :other, 7),
        :unravel,
      )

      // The first row of each sample has as many loops as were cast on.
      kept = drawn[max(lowest - 2, 0)].size
      below = if lowest == 1 { "the cast-on edge" } else { "row {lowest - 1}" }
      expect all[0].text.contains(" all {kept} stitches of {below}, ")
      expect all[1].title
        == if lowest == height { "Unravel row {height}" } else { "Unravel rows {lowest}–{height}" }
      expect all[1].text.starts_with("Slide all 7 stitches off")
      expect all[2].text.starts_with("Slip the {kept} loops ")

      rows = all[3..all.size - 1]
      expect rows.size == height - lowest + 1
      for i, direction in rows {
        number = lowest + i
        expect direction.title == "Knit row {number}"
        expect direction.text.contains("right side") == (number % 2 == 1)
        expect knitted_from(direction, yarn_before(drawn, number)) == drawn[number - 1]
      }

      expect all[all.size - 1].text
        == "Your needle now holds {drawn[height - 1].size} stitches, just as the chart has for row {height}."
          + " Once your count is right, pull the lifeline out."
    }
  }
}

// The rows that she's given for unraveling the whole of a chart.
fn reknitting(chart: Chart) -> List<Direction> {
  directions_for(Diagnosis(chart, Place { row: 0, index: 0 }, :other, none), :unravel)
    .filter(it => not it.pattern.is_empty())
}

test "unraveling her own pattern reknits just what she wrote, from the same sides" (seed: u32) {
  made = sketch(seed)
  rows = reknitting(own_pattern.read_pattern(made.text))
  expect rows.size == made.rows.size
  var in_hand = Yarn.cream
  for number, direction in rows {
    is_wrong_side = not made.is_round and number % 2 == 1
    expect direction.text.contains("wrong side facing you") == is_wrong_side
    _ = knitted_from(direction, in_hand)

    var worked = List<Text>()
    for term in unfolded(direction.pattern) {
      count = read_term(term, is_wrong_side, edit in_hand).size
      worked.grow_by(
        count,
        "{if count > 1 { "{term[..1]}1" } else { without_yarn(term) }} {in_hand.name}",
      )
    }

    expect worked == made.rows[number]
  }
}

// The looks, the patch, the remedies, their times and the directions all come from the chart alone.
test "the rows that the page gives for a sample are a pattern with that very chart" {
  (sample, cast_on) = each((Sample.front, 49), (Sample.sleeve, 24))
  chart = sample.piece().chart
  var text = "Cast on {cast_on}"
  for number, direction in reknitting(chart) { text += "\nRow {number + 1}: {direction.pattern}" }
  if sample == :front { expect text.lines()[1] == "Row 1: (k1 tbl, p1) × 24, k1 tbl" }
  expect own_pattern.read_pattern(text) == chart
}

test "a stitch isn't explained as its mirror image, or as its purl" {
  expect how_to(:cross_right).starts_with("Hold two behind")
  expect how_to(:cross_left).starts_with("Hold two in front")
  expect how_to(:k2tog) == "Knit two together." and how_to(:p2tog) == "Purl two together."
  expect how_to(:ssk).starts_with("Slip two knitwise, one at a time")
  expect how_to(:cdd).starts_with("Slip two together")
  expect how_to(:kfb).starts_with("Knit into") and how_to(:pfb).starts_with("Purl into")
}

// The number that comes just before a phrase, such as the 2 of "2 loops on the left".
fn number_before(text: Str, phrase: Str) -> Int? {
  (before, some(_)) = text.cut_text(phrase) else return none
  words = before.split(' ').list()
  words[words.size - 2].to_int()
}

fn marker_from(text: Str, edge: Str) -> Int {
  if text.contains(" at the {edge} edge") { return 0 }
  number_before(text, " in from the {edge} edge") else panic("no marker on the {edge}")
}

fn marker_along(text: Str, end: Str) -> Int {
  if text.contains(" at {end}") { return 0 }
  number_before(text, " from {end}") else panic("no marker from {end}")
}

// How many pinned loops some words name, on the right and on the left.
fn pins_in(text: Str) -> (Int, Int) {
  (number_before(text, " on the right") else 0, number_before(text, " on the left") else 0)
}

fn the_loops(count: Int) -> Text {
  if count == 1 { "the loop" } else { "the {count} loops" }
}

// Reads the words for dropping against the drawing. `extra` is the loops that the mistake has
// added.
fn read_dropping(diagnosis: Diagnosis, drawn: [Text], extra: Int) {
  (chart, patch) = (diagnosis.chart, diagnosis.patch)
  (lowest, height) = (patch.fault.row + 1, chart.rows.size)
  all = directions_for(diagnosis, :drop)
  (marking, letting_down, catching) = (all[0], all[1], all[2])
  reworks = all[3..all.size - 2]
  expect reworks.size == height - lowest + 1

  // Each row's words make the loops that the drawing has in the patch.
  var waiting = diagnosis.stitch().below, made = Text(), notes = List<Text>(), is_at_edge = false
  var widest = 0
  for i, direction in reworks {
    (row, line) = (lowest - 1 + i, drawn[lowest - 1 + i])
    loops = patch.loops(chart, row)
    made = knitted_from(direction, :cream)
    expect direction.title == "Rework row {row + 1}"
    expect direction.text.contains("work from right to left")
    expect made == line[line.size - loops.to..line.size - loops.from]
    widest = max(widest, made.size)
    if not chart.is_round and (loops.has(0) or loops.has(line.size - 1)) { is_at_edge = true }

    // A row with two yarns leaves two strands, so she has to be told which to use.
    is_all_cream = not line.bytes.any(letter => letter is '#' | '*' | '+' | '?')
    expect direction.text.contains("of the color that's named") == not is_all_cream

    needed = chart.rows[row].taken_by(patch.runs[row])
    (right, left) = pins_in(direction.text)
    expect (waiting.from - right, waiting.to + left) == (needed.from, needed.to)
    if right + left > 0 { notes.insert(0, "{row + 1}: {right} and {left}") }
    waiting = loops
  }

  // On the way down, she meets those rows from the top.
  expect notes == letting_down.notes.map(note => {
    (right, left) = pins_in(note)
    "{(note.strip_prefix("As you undo row ") else "").cut(',').0}: {right} and {left}"
  })

  // She's warned of the long loops just when she's about to meet them.
  expect all.filter(it => it.text.contains(edge_words)).map(it => it.title)
    == if is_at_edge { [letting_down.title] } else { [] }

  // The very last words are about slack, just when she has gone past six columns.
  expect all.count(it => it.text.contains("slack")) == if widest > 6 { 1 } else { 0 }
  expect all[all.size - 1].text.ends_with(". {slack_words}") == (widest > 6)

  expect letting_down.text.contains("have pins ready") == not notes.is_empty()
  expect letting_down.text.contains("down to and including row {lowest}.")

  (right, left) = if chart.is_round {
    (marker_along(marking.text, "the start of the round"), marker_along(marking.text, "its end"))
  } else {
    (marker_from(marking.text, "right"), marker_from(marking.text, "left"))
  }

  expect right == waiting.from and right + made.size + left == drawn[height - 1].size
  between = made.size + extra
  if between == 0 {
    expect marking.text.contains("The markers meet") and letting_down.text.starts_with("Spread")
  } else {
    expect number_before(marking.text, " between the markers") == between
    expect letting_down.text.starts_with("Slide {the_loops(between)} between the markers off")
  }

  foot = diagnosis.stitch().below.size()
  below = if lowest == 1 { "the cast-on edge" } else { "row {lowest - 1}" }
  expect catching.text.contains(
    if foot == 0 { "nothing to catch" } else { "Put {the_loops(foot)} of {below} at" }
  )
  expect all[all.size - 2].text.starts_with("Slip {the_loops(made.size)} that you're holding")
}

// A mistake under the highest needle from which dropping is on offer, and under the highest of all
// if she has to overrule the page there. `charts` has the knitting at each height.
fn highest_drops(charts: [Chart], fault: Place, look: Look) -> List<Diagnosis> {
  highest = charts.last_where(it => Diagnosis(it, fault, look, none).offers(:drop))
    else panic("a stitch on the needle can be dropped")
  offered = Diagnosis(highest, fault, look, none)
  top = Diagnosis(charts[charts.size - 1], fault, look, none)
  if top.offers(:drop) { [offered] } else { [offered, top] }
}

fn read_dropping_everywhere(whole: Chart, drawn: [Text], look: Look, extra: Int) {
  charts = List.filled_by(whole.rows.size, top => whole.first_rows(top + 1))

  // A row is reworked in the same words from any height, so these are the lowest and the highest
  // from which the stitch can be dropped down to.
  for fault in whole.places() {
    read_dropping(Diagnosis(charts[fault.row], fault, look, none), drawn, extra)
    for highest in highest_drops(charts, fault, look) { read_dropping(highest, drawn, extra) }
  }
}

const miscounts = [(Look.other, 0), (Look.dropped, -1), (Look.doubled, 1)]

test "dropping down to any stitch marks, pins and reworks just what's drawn" {
  set_time_limit(2m)
  sample = each(Sample.front, Sample.sleeve)
  (look, extra) = miscounts[each(0..miscounts.size)]
  read_dropping_everywhere(sample.piece().chart, drawn_rows(sample), look, extra)
}

test "in her own pattern too, dropping marks, pins and reworks just what's charted" (seed: u32) {
  chart = sketched_chart(seed)
  drawn =
    chart.rows.map(row => row.stitches.reversed().map(it => letters(it.kind, it.yarn)).join(""))
  for (look, extra) in miscounts { read_dropping_everywhere(chart, drawn, look, extra) }
}

// A length of yarn that hangs loose across one row of a patch.
data Strand { row: Int, yarn: Yarn }

// The strands that letting down leaves, from the lowest up. Each row has one for each yarn that was
// really knitted there. `used` is the yarn that the faulty stitch was made in.
fn strands_left(diagnosis: Diagnosis, used: Yarn) -> List<Strand> {
  var strands = List<Strand>()
  for place in diagnosis.patch.places() {
    yarn = if place == diagnosis.patch.fault { used } else { diagnosis.chart.at(place).yarn }
    strand = Strand { row: place.row, yarn }
    if not strands.has(strand) { strands.push(strand) }
  }

  strands
}

// Picks up the strands that the words say, each of which has to belong to the row that's reworked.
fn use_up_strands(diagnosis: Diagnosis, used: Yarn) {
  var loose = strands_left(diagnosis, used)
  for i, direction in directions_for(diagnosis, :drop).filter(it => not it.pattern.is_empty()) {
    (row, text) = (diagnosis.patch.fault.row + i, direction.text)
    if text.contains("push it to the back") { expect loose.remove(0) == Strand { row, yarn: used } }
    for yarn in Set.of(read_pattern(direction.pattern, false).map(it => it.yarn)) {
      if text.contains("color that's named") { expect direction.pattern.contains(yarn.name) }
      if text.contains("with the float") {
        // A yarn floats behind the stitches of its own row that are made in another.
        expect yarn != used and diagnosis.chart.rows[row].stitches.any(it => it.yarn == yarn)
        continue
      }

      expect text.contains("with the lowest loose strand")
      lowest = loose.find_where(it => it.yarn == yarn or not text.contains("color that's named"))
      expect lowest.map(at => loose.remove(at)) == Strand { row, yarn }
    }
  }

  expect loose == []
}

fn use_up_strands_everywhere(whole: Chart) {
  charts = List.filled_by(whole.rows.size, top => whole.first_rows(top + 1))

  // The stitch can have been made in any yarn to hand, and is a wrong color in all but its own.
  for fault in whole.places() {
    for used in yarns_to_hand(whole, fault) {
      look = if used == whole.at(fault).yarn { Look.other } else { Look.wrong_color }
      for highest in highest_drops(charts, fault, look) { use_up_strands(highest, used) }
    }
  }
}

test "dropping reworks each row with its own yarn, and leaves no strand hanging" {
  set_time_limit(2m)
  use_up_strands_everywhere(each(Sample.front, Sample.sleeve).piece().chart)
}

test "in her own pattern too, dropping leaves no strand hanging" (seed: u32) {
  use_up_strands_everywhere(sketched_chart(seed))
}
