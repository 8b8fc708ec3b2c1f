// These read the directions as a knitter would, and compare what she'd knit with the charts as
// they're drawn in charts/. The abbreviations and the letters are written out again here, so that a
// slip in the program's own tables shows.
import ./advice { Diagnosis, Remedy }
import ./chart { Chart, Place, Row }
import ./directions { Direction, direction_for }
import ./mistake { Look }
import ./pattern { how_to, written }
import ./repair { steps_for }
import ./samples { Sample }
import ./stitch { Kind, Symbol, Yarn }

const front_drawing: Str = embed "charts/front.txt"
const sleeve_drawing: Str = embed "charts/sleeve.txt"

// A stitch as it's seen from the right side.
data Worked { kind: Kind, yarn: Yarn }

// What each abbreviation leaves on the right side, when it's worked from the front or from behind.
table glossary(term: Str, is_wrong_side: Bool) -> Kind? {
  "k"      | false => :knit
  "k"      | true  => :purl
  "p"      | false => :purl
  "p"      | true  => :knit
  "k1 tbl" | false => :twisted
  "p1 tbl" | true  => :twisted
  "yo"     | false => :yarn_over
  "kfb"    | false => :kfb
  "pfb"    | false => :pfb
  "kyok"   | false => :kyok
  "k2tog"  | false => :k2tog
  "ssk"    | false => :ssk
  "p2tog"  | false => :p2tog
  "cdd"    | false => :cdd
  "2/2 RC" | false => :cross_right
  "2/2 LC" | false => :cross_left
  _        | _     => none
}

table letters(kind: Kind, yarn: Yarn) -> Str {
  :knit        | :cream => "."
  :knit        | :red   => "#"
  :knit        | :gold  => "*"
  :knit        | :teal  => "+"
  :purl        | :cream => "-"
  :twisted     | :cream => "t"
  :yarn_over   | :cream => "o"
  :kfb         | :cream => "kk"
  :pfb         | :cream => "pp"
  :kyok        | :cream => "WWW"
  :k2tog       | :cream => "/"
  :ssk         | :cream => "\\"
  :p2tog       | :cream => "%"
  :cdd         | :cream => "^"
  :cross_right | :cream => "RRRR"
  :cross_left  | :cream => "LLLL"
  _            | _      => "?"
}

// The terms of a pattern, with each repeat written out.
fn unfolded(pattern: Str) -> List<Text> {
  var terms = List<Text>(), group_from = 0
  for item in pattern.split_text(", ") {
    if item.starts_with("(") { group_from = terms.size }
    (term, times) = (item.strip_prefix("(") else item).cut_text(") × ")
    terms.push(term)
    group = copy terms[group_from..]
    for _ in 1..(times?.to_int() else 1) { terms.extend(group) }
  }

  terms
}

// Reads such as "k3 red" or "ssk". With no yarn named, she works in cream.
fn read_term(term: Str, is_wrong_side: Bool) -> List<Worked> {
  yarn = Yarn.all.first_where(it => term.ends_with(" {it.name}")) else :cream
  bare = term.strip_suffix(" {yarn.name}") else term
  count = bare[1..].to_int()
  kind = glossary(if count is none { bare } else { bare[..1] }, is_wrong_side)
    else panic("{term} isn't a stitch")
  List.filled(count else 1, Worked { kind, yarn })
}

// The stitches that a pattern makes, from the right edge of the right side.
fn read_pattern(pattern: Str, is_wrong_side: Bool) -> List<Worked> {
  worked = unfolded(pattern).flat_map(term => read_term(term, is_wrong_side))
  if is_wrong_side { worked.reversed() } else { worked }
}

fn row_of(stitches: [Worked]) -> Row {
  var row = Row()
  for it in stitches {
    row.add(Symbol { kind: it.kind, yarn: it.yarn, column: row.makes })
  }

  row
}

test "any stitches in any yarns, with any repeat, read back as they were" (
  start: List<Worked>,
  group: List<Worked>,
  times: u8,
) {
  stitches = start + List.filled(Int(times) % 4, group).flat_map(it => it)
  if stitches.is_empty() { return }
  expect read_pattern(written(row_of(stitches).stitches, true), false) == stitches

  plain = stitches.filter(it => it.kind is :knit | :purl | :twisted)
  if plain.is_empty() { return }
  expect read_pattern(written(row_of(plain).stitches, true, is_wrong_side: true), true) == plain
}

// A sample's rows from the hem up, with a letter for each loop.
fn drawn_rows(sample: Sample) -> List<Text> {
  drawing = match sample {
    :front => front_drawing
    :sleeve => sleeve_drawing
  }

  drawing.lines().reversed().map(line => line.replace(" ", ""))
}

// Works a direction's pattern from the side that it says, and draws the loops that come of it.
fn knitted_from(direction: Direction) -> Text {
  is_wrong_side = direction.text.contains("wrong side facing you")
  expect is_wrong_side != direction.text.contains("right side facing you")
  worked = read_pattern(direction.pattern, is_wrong_side)

  // If one stitch's yarn is named then all are, or she'd carry on in the last that was.
  terms = unfolded(direction.pattern)
  named = terms.count(term => Yarn.all.any(yarn => term.ends_with(" {yarn.name}")))
  expect named == 0 or named == terms.size

  if not is_wrong_side {
    unusual =
      Kind.all.filter(kind => kind is not :knit | :purl and worked.any(it => it.kind == kind))
    expect direction.terms == unusual
  }

  worked.reversed().map(it => letters(it.kind, it.yarn)).join("")
}

fn directions(diagnosis: Diagnosis, remedy: Remedy) -> List<Direction> {
  steps_for(diagnosis, remedy).map(step => direction_for(step, diagnosis))
}

test "unraveling to any row, from any height, reknits each row just as it's drawn" {
  set_time_limit(2m)
  sample = each(Sample.front, Sample.sleeve)
  (whole, drawn) = (sample.piece().chart, drawn_rows(sample))
  for height in 1..=drawn.size {
    chart = whole.first_rows(height)
    for lowest in 1..=height {
      all = directions(Diagnosis(chart, Place { row: lowest - 1, index: 0 }, :other, 7), :unravel)

      // The first row of each sample has as many loops as were cast on.
      kept = drawn[max(lowest - 2, 0)].size
      below = if lowest == 1 { "the cast-on edge" } else { "row {lowest - 1}" }
      expect all[0].text.contains(" all {kept} stitches of {below}, ")
      expect all[1].title
        == if lowest == height { "Unravel row {height}" } else { "Unravel rows {lowest}–{height}" }
      expect all[1].text.starts_with("Slide all 7 stitches off")
      expect all[2].text.starts_with("Slip the {kept} loops ")

      rows = all[3..all.size - 1]
      expect rows.size == height - lowest + 1
      for i, direction in rows {
        number = lowest + i
        expect direction.title == "Knit row {number}"
        expect direction.text.contains("right side") == (number % 2 == 1)
        expect knitted_from(direction) == drawn[number - 1]
      }

      expect all[all.size - 1].text
        == "Your needle now holds {drawn[height - 1].size} stitches, just as the chart has for row {height}."
    }
  }
}

test "a stitch isn't explained as its mirror image, or as its purl" {
  expect how_to(:cross_right).starts_with("Hold two behind")
  expect how_to(:cross_left).starts_with("Hold two in front")
  expect how_to(:k2tog) == "Knit two together." and how_to(:p2tog) == "Purl two together."
  expect how_to(:ssk).starts_with("Slip two knitwise, one at a time")
  expect how_to(:cdd).starts_with("Slip two together")
  expect how_to(:kfb).starts_with("Knit into") and how_to(:pfb).starts_with("Purl into")
}
