// Writes stitches out as a knitting pattern does, such as "k3, (yo, ssk) × 2, p1".
import ./stitch { Kind, Stitch, Yarn }
import ./terms { charted_term }

const longest_repeat = 8

data Run { kind: Kind, yarn: Yarn, count: Int }

// The stitches are given from right to left. From the wrong side, she meets them in the other
// order, and sees each one's back.
pub fn written(stitches: [Stitch], names_yarn: Bool, is_wrong_side: Bool = false) -> Text {
  in_order = if is_wrong_side { stitches.reversed() } else { copy stitches }
  terms = runs_of(in_order).map(run => {
    short = charted_term(run.kind, is_wrong_side).short
    term = if run.kind is :knit | :purl { "{short}{run.count}" } else { short }
    if names_yarn { "{term} {run.yarn.name}" } else { term }
  })

  with_repeats(terms).join(", ")
}

fn runs_of(stitches: [Stitch]) -> List<Run> {
  var runs = List<Run>()
  for stitch in stitches {
    is_counted = stitch.kind is :knit | :purl
    if is_counted
        and runs.last() is some(last)
        and (last.kind, last.yarn) == (stitch.kind, stitch.yarn) {
      runs[runs.size - 1].count += 1
    } else {
      runs.push(Run { kind: stitch.kind, yarn: stitch.yarn, count: 1 })
    }
  }

  runs
}

// At each point, this takes the repeat that saves the most terms.
fn with_repeats(terms: [Text]) -> List<Text> {
  var folded = List<Text>(), at = 0
  while at < terms.size {
    var length = 1, times = 1
    for tried in 1..=min(longest_repeat, terms.size - at) {
      count = repeats(terms[at..], tried)
      if tried * (count - 1) > length * (times - 1) { (length, times) = (tried, count) }
    }

    group = terms[at..at + length].join(", ")
    folded.push(if times == 1 { group } else { "({group}) × {times}" })
    at += length * times
  }

  folded
}

// How many times the first `length` terms come in a row.
fn repeats(terms: [Text], length: Int) -> Int {
  var count = 1
  while (count + 1) * length <= terms.size
      and terms[count * length..(count + 1) * length] == terms[..length] {
    count += 1
  }

  count
}
