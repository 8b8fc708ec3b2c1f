// What can go wrong with a stitch, by how it looks to the knitter.
import ./chart { Chart, Place }
import ./stitch { Stitch, Yarn }

pub table Look    | label: Str           | hint: Str {
  wrong_color     | "Wrong color"        | "A well-made stitch, in the wrong yarn"
  bump            | "A stray bump"       | "A purl where there should be a smooth V"
  smooth          | "A missing bump"     | "A smooth V where there should be a purl"
  twisted         | "A twisted stitch"   | "Its legs cross, and it looks pinched"
  dropped         | "A ladder"           | "Bare rungs above a loose loop"
  doubled         | "An extra column"    | "One stitch has split into two"
  miscrossed      | "A backward cable"   | "The wrong strand crosses on top"
  missed_increase | "A missing hole"     | "No eyelet or increase where one belongs"
  wrong_lean      | "A broken slant"     | "A decrease that leans the wrong way"
  missed_decrease | "A missing decrease" | "Columns that should join run on apart"
  other           | "Something else"     | "Snagged, split or just not right"
}

// Whether the stitch that the chart has at a place could have gone wrong in this way.
pub fn Look.can_be_at(self, chart: Chart, place: Place) -> Bool {
  stitch = chart.at(place)
  match self {
    :wrong_color => stray_yarn(chart, place) is not none
    :bump => stitch.kind is not :purl | :pfb | :p2tog | :yarn_over
    :twisted => stitch.kind != :twisted
    :smooth => stitch.kind is :purl | :pfb | :p2tog
    :miscrossed => stitch.kind.family == :cable
    :missed_increase => stitch.kind.makes > stitch.kind.takes
    :wrong_lean | :missed_decrease => stitch.kind.family == :decrease
    :dropped | :doubled | :other => true
  }
}

// A yarn that the stitch at a place could have been made in by mistake. That's another of its own
// row's, or for a plain knit, one that she carried up too far or started a row early.
pub fn stray_yarn(chart: Chart, place: Place) -> Yarn? {
  stitch = chart.at(place)
  if other_yarn(chart, place.row, stitch.yarn) is some(yarn) { return yarn }
  if stitch.kind != :knit { return none }
  other_yarn(chart, place.row - 1, stitch.yarn) else other_yarn(chart, place.row + 1, stitch.yarn)
}

fn other_yarn(chart: Chart, row: Int, yarn: Yarn) -> Yarn? {
  (try chart.rows.get(row)).stitches.first_where(stitch => stitch.yarn != yarn)?.yarn
}

// Whatever is worked through a loop is knitted or purled, and can be done the other way by mistake.
// So there's always a look for that, and only one.
pub proof fn any_knit_or_purl_can_be_swapped(chart: Chart, place: Place) {
  require chart.has(place) and chart.at(place).kind.takes > 0
  claim Look.bump.can_be_at(chart, place) != Look.smooth.can_be_at(chart, place)
}

// How many stitches too many this leaves on the needle, which is negative if it leaves too few.
pub fn Look.surplus(self, stitch: Stitch) -> Int {
  match self {
    :dropped => -1
    :doubled => 1
    :missed_increase | :missed_decrease => stitch.kind.takes - stitch.kind.makes
    else => 0
  }
}
