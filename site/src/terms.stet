// The abbreviation for each stitch, from either side of the knitting, and what it means.
import ./stitch { Kind, Stitch }

// An abbreviation, and how to work it.
pub data Term { short: Text, meaning: Text }

// A twisted knit, as it's worked from the wrong side.
const twisted_purl = Term { short: "p1 tbl", meaning: "Purl through the back loop." }

// The stitch to work from the wrong side, so as to leave this one on the right side.
table from_behind(kind: Kind) -> Kind? {
  :knit      => :purl
  :purl      => :knit
  :k2tog     => :p2tog
  :p2tog     => :k2tog
  :kfb       => :pfb
  :pfb       => :kfb
  :yarn_over => :yarn_over
  else       => none
}

// What she works from one side to get a stitch of the chart, if it can be had from there.
pub fn term_for(kind: Kind, is_wrong_side: Bool) -> Term? {
  if is_wrong_side and kind == :twisted { return twisted_purl }
  worked = if is_wrong_side { try from_behind(kind) } else { kind }
  Term { short: worked.short, meaning: how_to(worked) }
}

// From either side, no two stitches have the same term. So a term that she writes comes back as
// itself in the directions.
pub proof fn terms_differ(one: Kind, other: Kind, is_wrong_side: Bool) {
  claim if term_for(one, is_wrong_side) is some(a) and term_for(other, is_wrong_side) is some(b) {
    (a.short == b.short) == (one == other)
  }
}

pub fn charted_term(kind: Kind, is_wrong_side: Bool) -> Term {
  term_for(kind, is_wrong_side) else panic("a chart's rows can be worked from their own sides")
}

// The abbreviations in some written stitches that may need explaining.
pub fn terms_in(stitches: [Stitch], is_wrong_side: Bool = false) -> List<Term> {
  Kind.all
    .filter(kind => kind is not :knit | :purl and stitches.any(stitch => stitch.kind == kind))
    .map(kind => charted_term(kind, is_wrong_side))
}

pub table how_to(kind: Kind) -> Str {
  :knit        => "Knit."
  :purl        => "Purl."
  :twisted     => "Knit through the back loop."
  :yarn_over   => "Bring the yarn over the needle."
  :kfb         => "Knit into the front and then the back of one loop."
  :pfb         => "Purl into the front and then the back of one loop."
  :kyok        => "Knit, yarn over and knit again, all in one loop."
  :k2tog       => "Knit two together."
  :ssk         => "Slip two knitwise, one at a time, and knit them together through the back."
  :p2tog       => "Purl two together."
  :cdd         => "Slip two together knitwise, knit one, and pass the two over."
  :cross_right => "Hold two behind, knit two, and then knit the two held."
  :cross_left  => "Hold two in front, knit two, and then knit the two held."
}
