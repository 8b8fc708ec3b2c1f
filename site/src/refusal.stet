// Why a pattern of her own isn't accepted.
import ./words { stitch_count }

pub const most_rows = 200
pub const most_stitches = 250

// `line` is the first bad one, as she typed it. It's empty if she typed nothing.
pub data Refusal { line: Text, reason: Reason }

// Rows are counted from 0 here, and from 1 in the words.
pub type Reason =
  | empty
  | no_rows
  | not_a_cast_on
  | not_a_row
  | round_when_flat
  | not_a_repeat
  | runs_backward
  | zero
  | too_large
  | missing_term
  | unknown_term(Text)
  | nested_brackets
  | unclosed_bracket
  | no_times(group: Text)
  | out_of_turn(next_row: Int)
  | not_earlier(row: Int)
  | other_side(row: Int, term: Text, is_wrong_side: Bool)
  | miscounted(row: Int, used: Int, on_needle: Int)
  | no_room(row: Int, least_used: Int, on_needle: Int)
  | uneven(row: Int, each: Int, room: Int)
  | never_ends
  | cast_on_too_wide
  | too_wide(row: Int, made: Int)
  | too_many_rows

pub fn Reason.explained(self) -> Text {
  match self {
    :empty => "The box is empty. Begin with a line like “Cast on 36”."
    :no_rows => "There are no rows yet. Add a line like “Row 1: k to end”."
    :not_a_cast_on => "The first line has to be like “Cast on 36” or “Cast on 36 in the round”."
    :not_a_row => "After the cast-on, each line has to begin like “Row 1:” or “Rows 2–6:”."
    :round_when_flat =>
      "The cast-on is flat, so it has no rounds. Add “in the round” to the cast-on, or write “Row”."
    :not_a_repeat => "A repeat has to be the whole row, like “repeat row 2” or “repeat rows 1–4”."
    :runs_backward => "A range of rows has to go from the lower number to the higher."
    :zero => "Numbers start at 1."
    :too_large => "That number is far too large for any pattern."
    :missing_term => "A term is missing. There has to be one on each side of every comma."
    :unknown_term(term) => "“{term}” isn't one of the terms in the guide."
    :nested_brackets => "Brackets can't go inside other brackets."
    :unclosed_bracket => "A bracket is opened, and never closed."
    :no_times(group) => "“{group}” has to end like “× 3”, “to end” or “to last 3”."
    :out_of_turn(row) => "Rows are numbered from 1 without gaps, so row {row + 1} has to come here."
    :not_earlier(row) => "Only rows that come before row {row + 1} can be repeated here."
    :other_side(row, term, true) =>
      "Row {row + 1} is worked from the wrong side, where “{term}” isn't allowed."
    :other_side(row, term, false) =>
      "Row {row + 1} is worked from the right side, and “{term}” is only for the wrong side."
    :miscounted(row, used, on_needle) =>
      "Row {row + 1} uses {stitch_count(used)}, and {there_are(on_needle)}."
    :no_room(row, used, on_needle) =>
      "Row {row + 1} uses at least {stitch_count(used)}, and {there_are(on_needle)}."
    :uneven(row, each, room) => "Row {row + 1} has {stitch_count(room)} for a repeat of {each}, "
      + "which doesn't fit a whole number of times."
    :never_ends => "That repeat uses no stitches, so it would never get to the end of them."
    :cast_on_too_wide => "A pattern can be at most {most_stitches} stitches wide."
    :too_wide(row, made) =>
      "Row {row + 1} would have {stitch_count(made)}, and a row can have at most {most_stitches}."
    :too_many_rows => "A pattern can have at most {most_rows} rows."
  }
}

fn there_are(count: Int) -> Text {
  if count == 1 { "there is 1" } else { "there are {count}" }
}
