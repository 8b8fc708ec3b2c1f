// Why a pattern of her own isn't accepted.

// A reason's text is the part of the line that it's about, as she typed it.
pub type Reason =
  | not_a_cast_on
  | not_a_row
  | not_a_repeat
  | runs_backward
  | zero
  | too_large
  | missing_term
  | unknown_term(Text)
  | nested_brackets
  | unclosed_bracket
  | no_times(group: Text)

pub fn Reason.explained(self) -> Text {
  match self {
    :not_a_cast_on => "The first line has to be like “Cast on 36” or “Cast on 36 in the round”."
    :not_a_row => "After the cast-on, each line has to begin like “Row 1:” or “Rows 2–6:”."
    :not_a_repeat => "A repeat has to be the whole row, like “repeat row 2” or “repeat rows 1–4”."
    :runs_backward => "A range of rows has to go from the lower number to the higher."
    :zero => "Numbers start at 1."
    :too_large => "That number is far too large for any pattern."
    :missing_term => "A term is missing. There has to be one on each side of every comma."
    :unknown_term(term) => "“{term}” isn't one of the terms in the guide."
    :nested_brackets => "Brackets can't go inside other brackets."
    :unclosed_bracket => "A bracket is opened, and never closed."
    :no_times(group) => "“{group}” has to end like “× 3”, “to end” or “to last 3”."
  }
}
