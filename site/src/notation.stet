// Reads a chart that's drawn in text, as it looks from the right side: the hem is the last line,
// and each character is one loop. A space is a box with no stitch in it.
import ./chart { Chart, Row }
import ./stitch { Kind, Symbol, Yarn }

pub data UnknownSymbol { row: Int, column: Int }

table meaning(letter: u8) -> (Kind, Yarn)? {
  '.'  => (:knit, :cream)
  '#'  => (:knit, :red)
  '*'  => (:knit, :gold)
  '+'  => (:knit, :teal)
  '-'  => (:purl, :cream)
  't'  => (:twisted, :cream)
  'o'  => (:yarn_over, :cream)
  'k'  => (:kfb, :cream)
  'p'  => (:pfb, :cream)
  'W'  => (:kyok, :cream)
  '/'  => (:k2tog, :cream)
  '\\' => (:ssk, :cream)
  '%'  => (:p2tog, :cream)
  '^'  => (:cdd, :cream)
  'R'  => (:cross_right, :cream)
  'L'  => (:cross_left, :cream)
  else => none
}

pub fn read_chart(picture: Str) -> Chart {
  lines = picture.lines()
  width = lines.map(line => line.size).max() else 0
  var chart = Chart()
  for number, line in lines.reversed() {
    chart.add(read_row(line.pad_end(width).bytes.reversed(), number))
  }

  chart
}

// The letters are in working order. A stitch that makes several loops repeats its letter for each.
fn read_row(letters: [u8], number: Int) -> Row {
  var row = Row(), column = 0
  while column < letters.size {
    letter = letters[column]
    if letter == ' ' {
      column += 1
      continue
    }

    (kind, yarn) = meaning(letter) else fail UnknownSymbol { row: number, column }
    if not letters[column..].starts_with(List.filled(kind.makes, letter)) {
      fail UnknownSymbol { row: number, column }
    }

    row.add(Symbol { kind, yarn, column })
    column += kind.makes
  }

  row
}
