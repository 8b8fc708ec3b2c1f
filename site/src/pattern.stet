// Writes stitches out as a knitting pattern does, such as "k3, (yo, ssk) × 2, p1".
import ./stitch { Kind, Stitch, Yarn }

const longest_repeat = 8

// An abbreviation, and how to work it.
pub data Term { short: Text, meaning: Text }

// A twisted knit, as it's worked from the wrong side.
const twisted_purl = Term { short: "p1 tbl", meaning: "Purl through the back loop." }

data Run { kind: Kind, yarn: Yarn, count: Int }

// The stitches are given from right to left. From the wrong side, she meets them in the other
// order, and sees each one's back.
pub fn written(stitches: [Stitch], names_yarn: Bool, is_wrong_side: Bool = false) -> Text {
  in_order = if is_wrong_side { stitches.reversed() } else { copy stitches }
  terms = runs_of(in_order).map(run => {
    term = if is_wrong_side { from_behind(run) } else { from_in_front(run) }
    if names_yarn { "{term} {run.yarn.name}" } else { term }
  })

  with_repeats(terms).join(", ")
}

fn runs_of(stitches: [Stitch]) -> List<Run> {
  var runs = List<Run>()
  for stitch in stitches {
    is_counted = stitch.kind is :knit | :purl
    if is_counted
        and runs.last() is some(last)
        and (last.kind, last.yarn) == (stitch.kind, stitch.yarn) {
      runs[runs.size - 1].count += 1
    } else {
      runs.push(Run { kind: stitch.kind, yarn: stitch.yarn, count: 1 })
    }
  }

  runs
}

fn from_in_front(run: Run) -> Text {
  if run.kind is :knit | :purl { "{run.kind.short}{run.count}" } else { run.kind.short }
}

fn from_behind(run: Run) -> Text {
  match run.kind {
    :knit => "p{run.count}"
    :purl => "k{run.count}"
    :twisted => twisted_purl.short
    else => panic("a sample has only plain stitches in its wrong-side rows")
  }
}

// At each point, this takes the repeat that saves the most terms.
fn with_repeats(terms: [Text]) -> List<Text> {
  var folded = List<Text>(), at = 0
  while at < terms.size {
    var length = 1, times = 1
    for tried in 1..=min(longest_repeat, terms.size - at) {
      count = repeats(terms[at..], tried)
      if tried * (count - 1) > length * (times - 1) { (length, times) = (tried, count) }
    }

    group = terms[at..at + length].join(", ")
    folded.push(if times == 1 { group } else { "({group}) × {times}" })
    at += length * times
  }

  folded
}

// How many times the first `length` terms come in a row.
fn repeats(terms: [Text], length: Int) -> Int {
  var count = 1
  while (count + 1) * length <= terms.size
      and terms[count * length..(count + 1) * length] == terms[..length] {
    count += 1
  }

  count
}

// The abbreviations in some written stitches that may need explaining.
pub fn terms_in(stitches: [Stitch], is_wrong_side: Bool = false) -> List<Term> {
  Kind.all
    .filter(kind => kind is not :knit | :purl and stitches.any(stitch => stitch.kind == kind))
    .map(kind => if is_wrong_side and kind == :twisted {
      twisted_purl
    } else {
      Term { short: kind.short, meaning: how_to(kind) }
    })
}

pub table how_to(kind: Kind) -> Str {
  :knit        => "Knit."
  :purl        => "Purl."
  :twisted     => "Knit through the back loop."
  :yarn_over   => "Bring the yarn over the needle."
  :kfb         => "Knit into the front and then the back of one loop."
  :pfb         => "Purl into the front and then the back of one loop."
  :kyok        => "Knit, yarn over and knit again, all in one loop."
  :k2tog       => "Knit two together."
  :ssk         => "Slip two knitwise, one at a time, and knit them together through the back."
  :p2tog       => "Purl two together."
  :cdd         => "Slip two together knitwise, knit one, and pass the two over."
  :cross_right => "Hold two behind, knit two, and then knit the two held."
  :cross_left  => "Hold two in front, knit two, and then knit the two held."
}
