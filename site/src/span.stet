// A run of neighboring rows, stitches or loops. It includes `from`, and stops just before `to`.
pub data Span { from: Int, to: Int }

pub fn Span.size(self) -> Int { @to - @from }

pub fn Span.has(self, position: Int) -> Bool { @from <= position < @to }

pub fn only(position: Int) -> Span { Span { from: position, to: position + 1 } }
