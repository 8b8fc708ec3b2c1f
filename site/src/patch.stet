// Follows a faulty stitch upward, to find the smallest patch that must be undone to reach it.
import ./chart { Chart, Place, Row, is_in_order }
import ./span { Span, only }
import ./stitch { Stitch, makes, takes }

// `runs` has the stitches to undo in each row of the chart, and is empty below the fault. A run has
// no gaps, since it's reknitted from one loose strand.
pub data Patch { fault: Place, runs: List<Span> }

pub fn Patch.has(self, place: Place) -> Bool { @runs[place.row].has(place.index) }

pub fn Patch.rows(self) -> Span { Span { from: @fault.row, to: @runs.size } }

// The loops of one row that come undone.
pub fn Patch.loops(self, chart: Chart, row: Int) -> Span { chart.rows[row].made_by(@runs[row]) }

// How many loops come undone in all its rows.
pub fn Patch.loop_count(self, chart: Chart) -> Int {
  var count = 0
  for row in @fault.row..@runs.size { count += @loops(chart, row).size() }
  count
}

pub fn Patch.places(self) -> List<Place> {
  claim every place: Place {
    result.has(place) == (0 <= place.row < @runs.size and @has(place))
  }

  var places = List<Place>()
  for row, run in @runs {
    for index in run.from..run.to {
      invariant every place: Place {
        places.has(place)
          == (0 <= place.row and (place.row, place.index) < (row, index) and @has(place))
      }

      places.push(Place { row, index })
    }
  }

  places
}

// Whether it includes the first or the last stitch of any row. A round has no edge.
pub fn Patch.reaches_edge(self, chart: Chart) -> Bool {
  if chart.is_round { return false }
  @places().any(place => place.index == 0 or place.index == chart.rows[place.row].stitches.size - 1)
}

// The number of columns at the patch's widest.
pub fn Patch.width(self, chart: Chart) -> Int {
  proved require is_traced(self, chart)
  claim every row in @fault.row..@runs.size { columns_in(self, chart, row) <= result }
  claim any row in @fault.row..@runs.size { columns_in(self, chart, row) == result }

  var widest = 0
  for row in @fault.row..@runs.size {
    invariant if row == @fault.row {
      widest == 0
    } else {
      any done in @fault.row..row { columns_in(self, chart, done) == widest }
    }

    proof run_adds_up(chart.rows[row], @runs[row])
    widest = max(widest, @loops(chart, row).size())
  }

  widest
}

// The columns that a patch takes up in one row, counted stitch by stitch.
pub spec fn columns_in(patch: Patch, chart: Chart, row: Int) -> Int {
  chart.rows[row].stitches[patch.runs[row].from..patch.runs[row].to].sum(makes)
}

pub spec fn is_worked_through(upper: Stitch, lower: Stitch) -> Bool {
  any shared in lower.above.from..lower.above.to { upper.below.has(shared) }
}

// Whether undoing these runs reaches the fault and leaves nothing hanging: every stitch that's
// worked through an undone one is undone too.
pub spec fn frees(runs: [Span], chart: Chart, fault: Place) -> Bool {
  runs.size == chart.rows.size
    and runs[fault.row].has(fault.index)
    and every row in fault.row + 1..runs.size {
      leaves_nothing_hanging(chart.rows[row - 1], runs[row - 1], chart.rows[row], runs[row])
    }
}

pub spec fn leaves_nothing_hanging(lower: Row, undone: Span, upper: Row, run: Span) -> Bool {
  every i, below in lower.stitches {
    every j, above in upper.stitches {
      if undone.has(i) and is_worked_through(above, below) { run.has(j) }
    }
  }
}

pub fn find_patch(chart: Chart, fault: Place) -> Patch {
  require chart.has(fault)
  claim result.fault == fault and frees(result.runs, chart, fault)
  claim is_traced(result, chart)
  claim never panics

  var runs = List.filled(fault.row, Span { from: 0, to: 0 })
  runs.push(only(fault.index))
  for row in fault.row + 1..chart.rows.size {
    // Each run so far holds all that hangs on the run below it.
    invariant every i in fault.row + 1..row {
      leaves_nothing_hanging(chart.rows[i - 1], runs[i - 1], chart.rows[i], runs[i])
    }

    runs.push(hanging_on(chart.rows[row - 1], runs[row - 1], chart.rows[row]))
  }

  Patch { fault, runs }
}

// Stitches keep their order from row to row, so it's enough to follow the two outermost loops.
fn hanging_on(lower: Row, undone: Span, upper: Row) -> Span {
  proved require upper.takes == lower.makes and is_run_of(undone, lower)
  claim is_run_of(result, upper) and follows(lower, undone, upper, result)
  claim leaves_nothing_hanging(lower, undone, upper, result)

  loose = lower.made_by(undone)
  proof is_in_order(lower)
  proof is_in_order(upper)
  Span { from: upper.taker_of(loose.from), to: upper.taker_of(loose.to - 1) + 1 }
}

pub spec fn is_run_of(run: Span, row: Row) -> Bool { 0 <= run.from < run.to <= row.stitches.size }

pub proof fn run_adds_up(row: Row, run: Span) {
  require is_run_of(run, row)
  claim row.stitches[run.from..run.to].sum(takes) == row.taken_by(run).size()
  claim row.stitches[run.from..run.to].sum(makes) == row.made_by(run).size()
}

// Whether a run begins and ends with the stitches that hold the outermost undone loops.
pub spec fn follows(lower: Row, undone: Span, upper: Row, run: Span) -> Bool {
  upper.stitches[run.from].below.has(lower.stitches[undone.from].above.from)
    and upper.stitches[run.to - 1].below.has(lower.stitches[undone.to - 1].above.to - 1)
}

// Whether a patch starts from its fault alone, and follows it all the way up to the needle.
pub spec fn is_traced(patch: Patch, chart: Chart) -> Bool {
  (fault, runs) = (patch.fault, patch.runs)
  chart.has(fault)
    and runs.size == chart.rows.size
    and runs[fault.row] == only(fault.index)
    and (every row in 0..fault.row { runs[row].size() == 0 })
    and (every row in fault.row..runs.size { is_run_of(runs[row], chart.rows[row]) })
    and every row in fault.row + 1..runs.size {
      follows(chart.rows[row - 1], runs[row - 1], chart.rows[row], runs[row])
    }
}

// No smaller patch would do: any runs that free the fault include all of the patch that's found.
pub proof fn is_smallest(chart: Chart, fault: Place, other: [Span], place: Place) {
  require chart.has(fault) and chart.has(place) and frees(other, chart, fault)
  claim if find_patch(chart, fault).has(place) { other[place.row].has(place.index) }

  if place.row >= fault.row { is_within(find_patch(chart, fault), chart, other, place.row) }
}

proof fn is_within(patch: Patch, chart: Chart, other: [Span], row: Int) {
  require is_traced(patch, chart) and frees(other, chart, patch.fault)
  require patch.fault.row <= row < chart.rows.size
  claim other[row].has(patch.runs[row].from) and other[row].has(patch.runs[row].to - 1)

  if row > patch.fault.row { is_within(patch, chart, other, row - 1) }
}
