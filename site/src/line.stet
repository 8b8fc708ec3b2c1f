// Reads one line of her own pattern, without yet asking whether it can be knitted.
import unicode
import ./terms { term_for }
import ./refusal { Reason }
import ./span { Span }
import ./stitch { Kind, Yarn }

// No pattern within the limits has a number near the top of this. One that's merely too many is
// still read, so that she can be told how far out her row is.
pub type Number = Int where 1 <= it <= 9999

pub data CastOn { count: Number, is_round: Bool }

// A term, such as "p2 teal". What `short` leaves on the chart depends on the side it's worked from.
pub data Entry { short: Text, count: Number = 1, yarn: Yarn }

// "To end" leaves no stitches, and "to last 3" leaves three.
pub type Extent = times(Number) | leaving(Number?)

// A term by itself is a group of one.
pub data Group { entries: List<Entry>, extent: Extent = :times(1) }

pub type Body = groups(List<Group>) | repeat(rows: Span)

pub data Line { rows: Span, body: Body }

const abbreviations: List<Text> =
  Kind.all.flat_map(kind => [false, true].filter_map(side => term_for(kind, side)?.short))

const spellings: List<Text> = abbreviations.map(short => tokens_of(short).join(""))

pub fn read_cast_on(line: Str) -> CastOn {
  claim never panics

  match tokens_of(line) {
    ["cast", "on", count] => CastOn { count: number(count, :not_a_cast_on), is_round: false }
    ["cast", "on", count, "in", "the", "round"] => CastOn {
      count: number(count, :not_a_cast_on),
      is_round: true,
    }
    else => fail Reason.not_a_cast_on
  }
}

pub fn read_line(line: Str) -> Line {
  claim never panics

  (head, some(body)) = line.cut(':') else fail Reason.not_a_row
  rows = read_rows(tokens_of(head), :not_a_row)
  tokens = tokens_of(body)
  if tokens is ["repeat", ..] {
    return Line { rows, body: :repeat(read_rows(tokens[1..], :not_a_repeat)) }
  }

  Line { rows, body: :groups(between_commas(body).map(read_group)) }
}

pub fn says_round(line: Str) -> Bool {
  claim never panics

  // Splitting a long row into tokens is slow, and few have the word.
  line.lower_ascii().contains("round") and tokens_of(line).any(token => token is "round" | "rounds")
}

// Reads such as "row 4" or "rounds 2-6".
fn read_rows(tokens: [Text], otherwise: Reason) -> Span {
  if tokens is not ["row" | "rows" | "round" | "rounds", ..] { fail otherwise }
  (first, last) = match tokens {
    [_, row] => (number(row, otherwise), number(row, otherwise))
    [_, from, "-", to] => (number(from, otherwise), number(to, otherwise))
    else => fail otherwise
  }

  if last < first { fail Reason.runs_backward }
  Span { from: first - 1, to: last }
}

// Splits a row at the commas that aren't in brackets.
fn between_commas(body: Str) -> List<Text> {
  var parts = List<Text>(), part = Text(), is_in_brackets = false
  for letter in body.chars {
    if letter == '(' and is_in_brackets { fail Reason.nested_brackets }
    if letter is '(' | ')' { is_in_brackets = letter == '(' }
    if letter == ',' and not is_in_brackets {
      parts.push(replace(edit part, Text()))
    } else {
      part.push_char(letter)
    }
  }

  if is_in_brackets { fail Reason.unclosed_bracket }
  parts.push(part)
  parts
}

fn read_group(part: Text) -> Group {
  typed = unicode.trim(part)
  (inside, some(after)) = (typed.strip_prefix("(") else "").cut(')')
    else return read_open_run(typed) else Group { entries: [read_entry(typed)] }

  entries = inside.split_text(",").map(term => read_entry(unicode.trim(term)))
  tokens = tokens_of(after)
  extent: Extent = match tokens {
    ["x", times] => :times(number(times, :no_times(typed)))
    else => read_reach(tokens, :no_times(typed))
  }

  Group { entries, extent }
}

// Reads such as "k to end". Its yarn can come last, or straight after the "k".
fn read_open_run(typed: Str) -> Group? {
  (tokens, last_yarn) = without_yarn(tokens_of(typed))
  to = try tokens.find("to")
  (term, first_yarn) = without_yarn(tokens[..to])
  if term is not ["k" | "p"] or (first_yarn is not none and last_yarn is not none) { return none }
  Group {
    entries: [Entry { short: term[0], yarn: first_yarn else last_yarn else :cream }],
    extent: read_reach(tokens[to..], :unknown_term(typed)),
  }
}

fn read_reach(tokens: [Text], otherwise: Reason) -> Extent {
  match tokens {
    ["to", "end"] => :leaving(none)
    ["to", "last", count] => :leaving(number(count, otherwise))
    else => fail otherwise
  }
}

fn read_entry(typed: Str) -> Entry {
  if typed.is_empty() { fail Reason.missing_term }
  (tokens, named) = without_yarn(tokens_of(typed))
  (yarn, unknown) = (named else Yarn.cream, Reason.unknown_term(typed))
  if tokens is ["k" | "p", count] {
    return Entry { short: tokens[0], count: number(count, unknown), yarn }
  }

  // A knit or a purl has to say how many.
  if tokens is ["k" | "p"] { fail unknown }
  known = spellings.find(tokens.join("")) else fail unknown
  Entry { short: abbreviations[known], yarn }
}

fn without_yarn(tokens: [Text]) -> (List<Text>, Yarn?) {
  yarn = Yarn.from_name(tokens.last() else "") else return (tokens, none)
  (tokens[..tokens.size - 1], yarn)
}

fn number(token: Str, otherwise: Reason) -> Number {
  if not token.bytes.all(digit => digit.is_digit()) { fail otherwise }
  value = token.to_int() else fail Reason.too_large
  if value == 0 { fail Reason.zero }
  Number.of(value) else fail Reason.too_large
}

type Class = letter | digit | space | sign

fn class_of(letter: Char) -> Class {
  match letter {
    'a'..='z' | 'A'..='Z' => :letter
    '0'..='9' => :digit
    _ if unicode.trim("{letter}").is_empty() => :space
    else => :sign
  }
}

// A token is a word, a number or one sign, so "K2 x3" and "k 2 × 3" have the same ones.
fn tokens_of(text: Str) -> List<Text> {
  var tokens = List<Text>(), last = Class.space
  for letter in text.lower_ascii().replace("×", " x ").replace("–", "-").chars {
    class = class_of(letter)
    if class is :letter | :digit and class == last {
      tokens[tokens.size - 1].push_char(letter)
    } else if class != :space {
      tokens.push("{letter}")
    }

    last = class
  }

  tokens
}
