// Puts things the way that a knitter would say them.

// How far some rows are below the one on the needle.
pub fn depth(least: Int, most: Int) -> Text {
  if most == 0 { return "on the needle" }
  rows = if least == most { most.with_noun("row", "rows") } else { "{least} to {most} rows" }
  "{rows} below the needle"
}

expect depth(0, 0) == "on the needle"
expect depth(1, 1) == "1 row below the needle"
expect depth(3, 5) == "3 to 5 rows below the needle"
