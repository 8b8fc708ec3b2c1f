// A run of neighboring rows, stitches or loops. It includes `from`, and stops just before `to`.
pub data Span { from: Int, to: Int }

pub fn Span.size(self) -> Int { @to - @from }

pub fn Span.has(self, position: Int) -> Bool { @from <= position < @to }

pub fn Span.overlaps(self, other: Span) -> Bool { max(@from, other.from) < min(@to, other.to) }

pub fn only(position: Int) -> Span { Span { from: position, to: position + 1 } }

// Such as "row 4" or "rows 4–6". People count from 1.
pub fn Span.numbered(self, one: Str, several: Str) -> Text {
  if @size() == 1 { "{one} {@to}" } else { "{several} {@from + 1}–{@to}" }
}
