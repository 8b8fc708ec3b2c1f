// A slow model of a knitter who reads written stitches, and draws what she'd knit in the letters of
// charts/. The abbreviations and the letters are written out again here, so that a slip in the
// program's own tables shows.
import ./chart { Row }
import ./directions { Direction }
import ./row_text { written }
import ./samples { Sample }
import ./stitch { Kind, Symbol, Yarn }

const front_drawing: Str = embed "charts/front.txt"
const sleeve_drawing: Str = embed "charts/sleeve.txt"

// A stitch as it's seen from the right side.
pub data Worked { kind: Kind, yarn: Yarn }

// What each abbreviation leaves on the right side, when it's worked from the front or from behind.
table glossary(term: Str, is_wrong_side: Bool) -> Kind? {
  "k"      | false => :knit
  "k"      | true  => :purl
  "p"      | false => :purl
  "p"      | true  => :knit
  "k1 tbl" | false => :twisted
  "p1 tbl" | true  => :twisted
  "yo"     | _     => :yarn_over
  "kfb"    | false => :kfb
  "kfb"    | true  => :pfb
  "pfb"    | false => :pfb
  "pfb"    | true  => :kfb
  "kyok"   | false => :kyok
  "k2tog"  | false => :k2tog
  "k2tog"  | true  => :p2tog
  "ssk"    | false => :ssk
  "p2tog"  | false => :p2tog
  "p2tog"  | true  => :k2tog
  "cdd"    | false => :cdd
  "2/2 RC" | false => :cross_right
  "2/2 LC" | false => :cross_left
  _        | _     => none
}

// The drawings have no letters for other stitches in color, so those are question marks.
pub table letters(kind: Kind, yarn: Yarn) -> Str {
  :knit                       | :cream => "."
  :knit                       | :red   => "#"
  :knit                       | :gold  => "*"
  :knit                       | :teal  => "+"
  :purl                       | :cream => "-"
  :twisted                    | :cream => "t"
  :yarn_over                  | :cream => "o"
  :kfb                        | :cream => "kk"
  :pfb                        | :cream => "pp"
  :kyok                       | :cream => "WWW"
  :k2tog                      | :cream => "/"
  :ssk                        | :cream => "\\"
  :p2tog                      | :cream => "%"
  :cdd                        | :cream => "^"
  :cross_right                | :cream => "RRRR"
  :cross_left                 | :cream => "LLLL"
  :kfb or :pfb                | _      => "??"
  :kyok                       | _      => "???"
  :cross_right or :cross_left | _      => "????"
  _                           | _      => "?"
}

// The terms of a pattern, with each repeat written out.
pub fn unfolded(pattern: Str) -> List<Text> {
  var terms = List<Text>(), group_from = 0
  for item in pattern.split_text(", ") {
    if item.starts_with("(") { group_from = terms.size }
    (term, times) = (item.strip_prefix("(") else item).cut_text(") × ")
    terms.push(term)
    group = copy terms[group_from..]
    for _ in 1..(times?.to_int() else 1) { terms.extend(group) }
  }

  terms
}

pub fn without_yarn(term: Text) -> Text {
  Yarn.all.filter_map(yarn => term.strip_suffix(" {yarn.name}")).first() else term
}

// Reads such as "k3 red" or "ssk". With no yarn named, she carries on in the one that's in hand.
pub fn read_term(term: Str, is_wrong_side: Bool, edit in_hand: Yarn) -> List<Worked> {
  in_hand = Yarn.all.first_where(it => term.ends_with(" {it.name}")) else in_hand
  bare = without_yarn(term)
  count = bare[1..].to_int()
  kind = glossary(if count is none { bare } else { bare[..1] }, is_wrong_side)
    else panic("{term} isn't a stitch")
  List.filled(count else 1, Worked { kind, yarn: in_hand })
}

// The stitches that a pattern makes, from the right edge of the right side.
pub fn stitches_from(pattern: Str, is_wrong_side: Bool, first_yarn: Yarn = :cream) -> List<Worked> {
  var worked = List<Worked>(), in_hand = first_yarn
  for term in unfolded(pattern) { worked.append(read_term(term, is_wrong_side, edit in_hand)) }
  if is_wrong_side { worked.reversed() } else { worked }
}

fn row_of(stitches: [Worked]) -> Row {
  var row = Row()
  for it in stitches {
    row.add(Symbol { kind: it.kind, yarn: it.yarn, column: row.makes })
  }

  row
}

test "any stitches in any yarns, with any repeat, read back as they were" (
  start: List<Worked>,
  group: List<Worked>,
  times: u8,
) {
  stitches = start + List.filled(Int(times) % 4, group).flat_map(it => it)
  if stitches.is_empty() { return }
  expect stitches_from(written(row_of(stitches).stitches, true), false) == stitches

  back = stitches.filter(it => it.kind is not :kyok | :ssk | :cdd | :cross_right | :cross_left)
  if back.is_empty() { return }
  expect stitches_from(written(row_of(back).stitches, true, is_wrong_side: true), true) == back
}

// A sample's rows from the hem up, with a letter for each loop.
pub fn drawn_rows(sample: Sample) -> List<Text> {
  drawing = match sample {
    :front => front_drawing
    :sleeve => sleeve_drawing
  }

  drawing.lines().reversed().map(line => line.replace(" ", ""))
}

// Works a direction's pattern from the side that it says, and draws the loops that come of it.
pub fn knitted_from(direction: Direction, in_hand: Yarn) -> Text {
  is_wrong_side = direction.text.contains("wrong side facing you")
  expect is_wrong_side != direction.text.contains("right side facing you")
  worked = stitches_from(direction.pattern, is_wrong_side, first_yarn: in_hand)

  // If one stitch's yarn is named then all are, or she'd carry on in the last that was.
  terms = unfolded(direction.pattern)
  named = terms.count(term => Yarn.all.any(yarn => term.ends_with(" {yarn.name}")))
  expect named == 0 or named == terms.size

  // Each abbreviation but a plain knit or purl is explained, once, and no other is.
  unusual = Set.of(terms.map(without_yarn).filter(term => term[1..].to_int() is none))
  expect direction.terms.size == unusual.size and direction.terms.all(it => unusual.has(it.short))

  worked.reversed().map(it => letters(it.kind, it.yarn)).join("")
}
