// The stitches that a chart can call for.
import ./span { Span }

pub type Family = plain | eyelet | increase | decrease | cable

// A stitch takes some loops from the row below, and makes new ones in their place. A whole cable
// crossing counts as one stitch, since none of its loops can be undone without the others.
pub table Kind | takes: Int | makes: Int | family: Family | short: Str | phrase: Str {
  knit         | 1          | 1          | :plain         | "k"        | "a knit stitch"
  purl         | 1          | 1          | :plain         | "p"        | "a purl"
  twisted      | 1          | 1          | :plain         | "k1 tbl"   | "a twisted knit"
  yarn_over    | 0          | 1          | :eyelet        | "yo"       | "a yarn over"
  kfb          | 1          | 2          | :increase      | "kfb"      | "a knit increase"
  pfb          | 1          | 2          | :increase      | "pfb"      | "a purl increase"
  kyok         | 1          | 3          | :increase      | "kyok"     | "a double increase"
  k2tog        | 2          | 1          | :decrease      | "k2tog"    | "a right-leaning decrease"
  ssk          | 2          | 1          | :decrease      | "ssk"      | "a left-leaning decrease"
  p2tog        | 2          | 1          | :decrease      | "p2tog"    | "a purl decrease"
  cdd          | 3          | 1          | :decrease      | "cdd"      | "a double decrease"
  cross_right  | 4          | 4          | :cable         | "2/2 RC"   | "a right cross"
  cross_left   | 4          | 4          | :cable         | "2/2 LC"   | "a left cross"
}

// Whether it's a knit stitch, plain or twisted.
pub fn Kind.is_knit(self) -> Bool { self is :knit | :twisted }

pub type Yarn = cream | red | gold | teal

// What one box of the chart asks for, or a few boxes if it makes several loops. Columns are counted
// from the right, as knitters do, and `column` is the stitch's first.
pub data Symbol { kind: Kind, yarn: Yarn, column: Int }

// A symbol in its row. `below` is the loops of the row below that it's worked through, and `above`
// is the loops of its own row that it makes.
pub data Stitch { kind: Kind, yarn: Yarn, column: Int, below: Span, above: Span }

pub fn takes(stitch: Stitch) -> Int { stitch.kind.takes }

pub fn makes(stitch: Stitch) -> Int { stitch.kind.makes }
