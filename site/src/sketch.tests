// Makes up patterns for other tests, with a slow model of a knitter who works them a term at a
// time. It goes by README.md's rules for her own pattern, and uses none of the program's tables.
import random
import ./chart { Chart }
import ./own_pattern { read_pattern }
import ./stitch { Yarn }

table Move | short: Str | takes: Int | makes: Int | from_front: Bool | from_behind: Bool {
  k        | "k1"       | 1          | 1          | true             | true
  p        | "p1"       | 1          | 1          | true             | true
  k_tbl    | "k1 tbl"   | 1          | 1          | true             | false
  p_tbl    | "p1 tbl"   | 1          | 1          | false            | true
  yo       | "yo"       | 0          | 1          | true             | true
  kfb      | "kfb"      | 1          | 2          | true             | true
  pfb      | "pfb"      | 1          | 2          | true             | true
  kyok     | "kyok"     | 1          | 3          | true             | false
  k2tog    | "k2tog"    | 2          | 1          | true             | true
  p2tog    | "p2tog"    | 2          | 1          | true             | true
  ssk      | "ssk"      | 2          | 1          | true             | false
  cdd      | "cdd"      | 3          | 1          | true             | false
  right    | "2/2 RC"   | 4          | 4          | true             | false
  left     | "2/2 LC"   | 4          | 4          | true             | false
}

// Wider rows are left out, so that every stitch of a sketch can be tried.
const widest = 16

// Some moves, worked so many times or until so many stitches are left.
data Phrase { text: Text, moves: List<(Move, Yarn)>, times: Int, leaves: Int? = none }

// `rows` has each row a stitch at a time, as in "k1 cream". `refused` has the patterns that were
// tried on the way, and can't be knitted because of their last lines.
pub data Sketch {
  text: Text,
  is_round: Bool,
  rows: List<List<Text>> = [],
  refused: List<Text> = [],
}

pub fn sketched_chart(seed: u32) -> Chart {
  read_pattern(sketch(seed).text) catch refusal { panic("{refusal.line} is refused") }
}

pub fn sketch(seed: u32) -> Sketch {
  var rng = random.new(seed)
  var on_needle = 1 + rng.below(12), words = List<List<Phrase>>()
  (is_round, height, yarns) = (rng.below(2) == 0, 1 + rng.below(8), 1 + rng.below(4))
  var made = Sketch {
    text: "Cast on {on_needle}{if is_round { " in the round" } else { "" }}",
    is_round,
  }

  while words.size < height {
    earlier = rng.below(4 * height)
    phrases = words.get(earlier) else made_up_row(edit rng, yarns)
    body = if earlier < words.size {
      "repeat row {earlier + 1}"
    } else {
      phrases.map(phrase => phrase.text).join(", ")
    }

    text = "{made.text}\nRow {words.size + 1}: {body}"
    moves = work(phrases, on_needle, not is_round and words.size % 2 == 1) else {
      made.refused.push(text)
      continue
    }

    count = moves.sum(((move, _)) => move.makes)
    if count > widest { continue }
    (made.text, on_needle) = (text, count)
    made.rows.push(moves.map(((move, yarn)) => "{move.short} {yarn.name}"))
    words.push(copy phrases)
  }

  made
}

fn made_up_row(edit rng: random.Rng, yarns: Int) -> List<Phrase> {
  var phrases = List<Phrase>()
  for _ in 0..rng.below(3) { phrases.push(made_up_phrase(edit rng, yarns, none)) }
  if rng.below(4) > 0 {
    phrases.push(made_up_phrase(edit rng, yarns, max(rng.below(8) - 3, 0)))
  }

  if phrases.is_empty() or rng.below(2) == 0 { phrases.push(made_up_phrase(edit rng, yarns, none)) }
  phrases
}

fn made_up_phrase(edit rng: random.Rng, yarns: Int, leaves: Int?) -> Phrase {
  var terms = List<Text>(), moves = List<(Move, Yarn)>()
  for _ in 0..1 + rng.below(3) {
    move = Move.all[rng.below(if rng.below(3) == 0 { 2 } else { Move.all.size })]
    (yarn, count) = (Yarn.all[rng.below(yarns)], if move is :k | :p { 1 + rng.below(3) } else { 1 })
    short = if move is :k | :p { "{move.name}{count}" } else { move.short }
    terms.push(if yarn == :cream { short } else { "{short} {yarn.name}" })
    moves.grow_by(count, (move, yarn))
  }

  (group, times) = (terms.join(", "), max(rng.below(4), 1))
  reach = if leaves is some(count) and count > 0 { "to last {count}" } else { "to end" }
  text = match leaves {
    none => if times == 1 { group } else { "({group}) × {times}" }
    _ if moves is [(:k | :p, yarn)] => "{group[..1]} {reach} {yarn.name}"
    else => "({group}) {reach}"
  }

  Phrase { text, moves, times, leaves }
}

// The moves that she makes in a row, or none if it doesn't come out.
fn work(phrases: [Phrase], on_needle: Int, is_wrong_side: Bool) -> List<(Move, Yarn)>? {
  var worked = List<(Move, Yarn)>(), left = on_needle
  for phrase in phrases {
    var done = 0
    while if phrase.leaves is some(last) {
      done == 0 or left != last
    } else {
      done < phrase.times
    } {
      before = left
      for (move, yarn) in phrase.moves {
        if not (if is_wrong_side { move.from_behind } else { move.from_front }) { return none }
        if move.takes > left { return none }
        left -= move.takes
        worked.push((move, yarn))
      }

      if phrase.leaves is not none and left == before { return none }
      done += 1
    }
  }

  if left == 0 { worked } else { none }
}

test "the sketches have every move from each side that allows it, and every kind of phrase" {
  sketches = List.filled_by(300, seed => sketch(u32(seed)))
  var seen = Set<(Text, Bool)>()
  for it in sketches {
    for number, row in it.rows {
      for term in row {
        seen.add((term.cut_last(' ').0, not it.is_round and number % 2 == 1))
      }
    }
  }

  expect seen.size == Move.all.count(it => it.from_front) + Move.all.count(it => it.from_behind)
  for words in [") × ", ") to end", ") to last", "k to end", "p to last", "repeat row"] {
    expect sketches.any(it => it.text.contains(words))
  }
}
