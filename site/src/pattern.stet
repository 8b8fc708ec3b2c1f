// Writes stitches out as a knitting pattern does, such as "k3, (yo, ssk) × 2, p1".
import ./stitch { Kind, Stitch, Yarn }

const longest_repeat = 8

// An abbreviation, and how to work it.
pub data Term { short: Text, meaning: Text }

// A twisted knit, as it's worked from the wrong side.
const twisted_purl = Term { short: "p1 tbl", meaning: "Purl through the back loop." }

// The stitch to work from the wrong side, so as to leave this one on the right side.
table from_behind(kind: Kind) -> Kind? {
  :knit      => :purl
  :purl      => :knit
  :k2tog     => :p2tog
  :p2tog     => :k2tog
  :kfb       => :pfb
  :pfb       => :kfb
  :yarn_over => :yarn_over
  else       => none
}

// What she works from one side to get a stitch of the chart, if it can be had from there.
pub fn term_for(kind: Kind, is_wrong_side: Bool) -> Term? {
  if is_wrong_side and kind == :twisted { return twisted_purl }
  worked = if is_wrong_side { try from_behind(kind) } else { kind }
  Term { short: worked.short, meaning: how_to(worked) }
}

// From either side, no two stitches have the same term. So a term that she writes comes back as
// itself in the directions.
pub proof fn terms_differ(one: Kind, other: Kind, is_wrong_side: Bool) {
  claim if term_for(one, is_wrong_side) is some(a) and term_for(other, is_wrong_side) is some(b) {
    (a.short == b.short) == (one == other)
  }
}

fn charted_term(kind: Kind, is_wrong_side: Bool) -> Term {
  term_for(kind, is_wrong_side) else panic("a chart's rows can be worked from their own sides")
}

data Run { kind: Kind, yarn: Yarn, count: Int }

// The stitches are given from right to left. From the wrong side, she meets them in the other
// order, and sees each one's back.
pub fn written(stitches: [Stitch], names_yarn: Bool, is_wrong_side: Bool = false) -> Text {
  in_order = if is_wrong_side { stitches.reversed() } else { copy stitches }
  terms = runs_of(in_order).map(run => {
    short = charted_term(run.kind, is_wrong_side).short
    term = if run.kind is :knit | :purl { "{short}{run.count}" } else { short }
    if names_yarn { "{term} {run.yarn.name}" } else { term }
  })

  with_repeats(terms).join(", ")
}

fn runs_of(stitches: [Stitch]) -> List<Run> {
  var runs = List<Run>()
  for stitch in stitches {
    is_counted = stitch.kind is :knit | :purl
    if is_counted
        and runs.last() is some(last)
        and (last.kind, last.yarn) == (stitch.kind, stitch.yarn) {
      runs[runs.size - 1].count += 1
    } else {
      runs.push(Run { kind: stitch.kind, yarn: stitch.yarn, count: 1 })
    }
  }

  runs
}

// At each point, this takes the repeat that saves the most terms.
fn with_repeats(terms: [Text]) -> List<Text> {
  var folded = List<Text>(), at = 0
  while at < terms.size {
    var length = 1, times = 1
    for tried in 1..=min(longest_repeat, terms.size - at) {
      count = repeats(terms[at..], tried)
      if tried * (count - 1) > length * (times - 1) { (length, times) = (tried, count) }
    }

    group = terms[at..at + length].join(", ")
    folded.push(if times == 1 { group } else { "({group}) × {times}" })
    at += length * times
  }

  folded
}

// How many times the first `length` terms come in a row.
fn repeats(terms: [Text], length: Int) -> Int {
  var count = 1
  while (count + 1) * length <= terms.size
      and terms[count * length..(count + 1) * length] == terms[..length] {
    count += 1
  }

  count
}

// The abbreviations in some written stitches that may need explaining.
pub fn terms_in(stitches: [Stitch], is_wrong_side: Bool = false) -> List<Term> {
  Kind.all
    .filter(kind => kind is not :knit | :purl and stitches.any(stitch => stitch.kind == kind))
    .map(kind => charted_term(kind, is_wrong_side))
}

pub table how_to(kind: Kind) -> Str {
  :knit        => "Knit."
  :purl        => "Purl."
  :twisted     => "Knit through the back loop."
  :yarn_over   => "Bring the yarn over the needle."
  :kfb         => "Knit into the front and then the back of one loop."
  :pfb         => "Purl into the front and then the back of one loop."
  :kyok        => "Knit, yarn over and knit again, all in one loop."
  :k2tog       => "Knit two together."
  :ssk         => "Slip two knitwise, one at a time, and knit them together through the back."
  :p2tog       => "Purl two together."
  :cdd         => "Slip two together knitwise, knit one, and pass the two over."
  :cross_right => "Hold two behind, knit two, and then knit the two held."
  :cross_left  => "Hold two in front, knit two, and then knit the two held."
}
