// Decides which remedies are open to a knitter, and which one to advise.
import ./chart { Chart, Place }
import ./mistake { Look }
import ./patch { Patch, columns_in, find_patch, is_traced }
import ./stitch { Family, Kind, Stitch }

// Past this many columns, the loose strands are too long to reknit evenly.
pub const most_columns_to_drop = 6

pub type Remedy = cover | drop | unravel

pub type Obstacle =
  | not_a_color_mistake
  | not_a_plain_knit
  | worked_without_it
  | count_is_off
  | too_wide

// All that's known about one mistake. `chart` is the rows that have been knitted, and `counted` is
// the number of stitches that the knitter has on her needle.
pub type Diagnosis {
  pub readonly chart: Chart,
  pub readonly patch: Patch,
  pub readonly look: Look,
  pub readonly counted: Int,
}
  claim is_traced(@patch, @chart)

// If she hasn't counted, the needle is taken to be out by this mistake alone.
pub fn Diagnosis.new(take chart: Chart, fault: Place, look: Look, counted: Int?) -> Diagnosis {
  require chart.has(fault)
  claim result.patch == find_patch(chart, fault) and result.chart == chart and result.look == look
  claim if counted is some(count) { result.counted == count }
  claim if counted is none {
    result.counted == max(chart.needle_count() + gained(look, chart.at(fault)), 0)
  }

  patch = find_patch(chart, fault)
  expected = count_left_by(look, chart, fault)
  Diagnosis { chart, patch, look, counted: counted else expected }
}

// A missed double increase loses two stitches, and a pattern can narrow to just one above it.
fn count_left_by(look: Look, chart: Chart, fault: Place) -> Int {
  max(chart.needle_count() + look.surplus(chart.at(fault)), 0)
}

pub fn Diagnosis.stitch(self) -> Stitch { @chart.at(@patch.fault) }

pub fn Diagnosis.rows_to_redo(self) -> Int { @patch.rows().size() }

pub fn Diagnosis.expected_count(self) -> Int { count_left_by(@look, @chart, @patch.fault) }

// The numbers of stitches on the needle to the right of the patch, in it and to the left of it. Any
// that the mistake has added or lost are in the patch.
pub fn Diagnosis.split_needle(self) -> (Int, Int, Int) {
  top = @patch.loops(@chart, @chart.rows.size - 1)
  (right, left) = (top.from, @chart.needle_count() - top.to)
  (right, @counted - right - left, left)
}

// If the mistake doesn't account for the count, there's another that only unraveling will find.
pub fn Diagnosis.explains_count(self) -> Bool {
  @counted == @chart.needle_count() + @look.surplus(@stitch()) and @split_needle().1 >= 0
}

// Whether she can't have worked the patch as it's charted, for want of an increase that she missed.
fn Diagnosis.depends_on_missing_hole(self) -> Bool {
  claim result == not is_clear_of_missing_hole(self)

  if @look != :missed_increase { return false }
  missed = @stitch().kind
  for row in @patch.fault.row + 1..@chart.rows.size {
    run = @patch.runs[row]
    stitches = @chart.rows[row].stitches[run.from..run.to]
    if stitches.any(above => depends_on(above.kind.family, missed)) { return true }
  }

  false
}

// A missed yarn over leaves no loop at all for an increase to be worked into.
table depends_on(above: Family, missed: Kind) -> Bool {
  :decrease or :cable | _          => true
  :increase           | :yarn_over => true
  _                   | _          => false
}

// A knitter with a ladder, wherever it starts, can report it and her true count. She's never told
// that something else has gone wrong too, and the lost stitch is missing from the patch.
pub proof fn any_ladder_is_explained(chart: Chart, fault: Place) {
  require chart.has(fault)

  spec ladder = Diagnosis(chart, fault, :dropped, chart.needle_count() - 1)
  claim Look.dropped.can_be_at(chart, fault)
  claim ladder.explains_count()
  claim ladder.split_needle().1 == ladder.patch.loops(chart, chart.rows.size - 1).size() - 1
}

// So can one with an extra column, and the extra stitch is in the patch.
pub proof fn any_extra_column_is_explained(chart: Chart, fault: Place) {
  require chart.has(fault)

  spec column = Diagnosis(chart, fault, :doubled, chart.needle_count() + 1)
  claim Look.doubled.can_be_at(chart, fault)
  claim column.explains_count()
  claim column.split_needle().1 == column.patch.loops(chart, chart.rows.size - 1).size() + 1
}

// A plain knit can come out in any yarn of its own row, of the row below or of the row above. She
// can always report that as a wrong color, and is offered covering.
pub proof fn any_stray_yarn_can_be_covered(chart: Chart, fault: Place, source: Place) {
  require chart.has(fault) and chart.at(fault).kind == :knit
  require chart.has(source) and fault.row - 1 <= source.row <= fault.row + 1
  require chart.at(source).yarn != chart.at(fault).yarn

  claim Look.wrong_color.can_be_at(chart, fault)
  claim Diagnosis(chart, fault, :wrong_color, chart.needle_count()).offers(:cover)
}

pub fn Diagnosis.obstacle(self, remedy: Remedy) -> Obstacle? {
  // Embroidery is offered only for a color mistake in a plain V, and never hides a wrong count.
  claim if remedy == :cover and result is none {
    @look == :wrong_color
      and @chart.at(@patch.fault).kind == :knit
      and @counted == @chart.needle_count()
  }

  // There's always a way out.
  claim if remedy == :unravel { result is none }

  // The reason that she's given is true.
  claim match result {
    some(:not_a_color_mistake) => remedy == :cover and @look != :wrong_color
    some(:not_a_plain_knit) => remedy == :cover and @chart.at(@patch.fault).kind != :knit
    some(:worked_without_it) => remedy == :drop and not is_clear_of_missing_hole(self)
    some(:count_is_off) => not is_accounted_for(self)
    some(:too_wide) => remedy == :drop and not is_a_few_columns(self)
    none => true
  }

  // That reason comes before the count and the width.
  claim if remedy == :drop and not is_clear_of_missing_hole(self) { result == :worked_without_it }

  match remedy {
    :cover if @look != :wrong_color => :not_a_color_mistake
    :cover if @stitch().kind != :knit => :not_a_plain_knit
    :drop if @depends_on_missing_hole() => :worked_without_it
    :cover | :drop if not @explains_count() => :count_is_off
    :drop if @patch.width(@chart) > most_columns_to_drop => :too_wide
    else => none
  }
}

pub fn Diagnosis.offers(self, remedy: Remedy) -> Bool {
  claim result == match remedy {
    :cover => @look == :wrong_color
      and @chart.at(@patch.fault).kind == :knit
      and @counted == @chart.needle_count()
    :drop => is_clear_of_missing_hole(self) and is_accounted_for(self) and is_a_few_columns(self)
    :unravel => true
  }

  @obstacle(remedy) is none
}

// Uneven strands are hers to put up with. A count that the mistake doesn't explain is not, since
// markers that are counted in from the edges would then enclose the wrong loops. Nor are rows that
// she can't have worked as they're charted.
pub fn Diagnosis.can_overrule(self, remedy: Remedy) -> Bool {
  claim result
    == (remedy == :drop
      and is_clear_of_missing_hole(self)
      and is_accounted_for(self)
      and not is_a_few_columns(self))

  @obstacle(remedy) == :too_wide
}

// Whether a remedy has steps that she can follow, even if only by overruling the page.
pub fn Diagnosis.allows(self, remedy: Remedy) -> Bool { @offers(remedy) or @can_overrule(remedy) }

// The stitches that a mistake leaves over on the needle. Where an increase or a decrease was
// missed, each loop below it went on as one loop. This is kept apart from `Look.surplus`, which it
// checks.
spec fn gained(look: Look, stitch: Stitch) -> Int {
  match look {
    :dropped => -1
    :doubled => 1
    :missed_increase | :missed_decrease => stitch.kind.takes - stitch.kind.makes
    :wrong_color | :bump | :smooth | :twisted | :miscrossed | :wrong_lean | :other => 0
  }
}

// Her count is out by just this mistake, and the patch isn't short of more stitches than it has.
spec fn is_accounted_for(diagnosis: Diagnosis) -> Bool {
  (chart, patch) = (diagnosis.chart, diagnosis.patch)
  extra = gained(diagnosis.look, chart.at(patch.fault))
  diagnosis.counted == chart.needle_count() + extra
    and columns_in(patch, chart, chart.rows.size - 1) + extra >= 0
}

// Above a missing hole, no stitch of the patch takes several loops, and above a missing yarn over
// none makes several. This goes by loops, to check the code's table of families.
pub spec fn is_clear_of_missing_hole(diagnosis: Diagnosis) -> Bool {
  (chart, patch) = (diagnosis.chart, diagnosis.patch)
  diagnosis.look != :missed_increase or every row in patch.fault.row + 1..chart.rows.size {
    every stitch in chart.rows[row].stitches[patch.runs[row].from..patch.runs[row].to] {
      stitch.kind.takes <= 1 and (stitch.kind.makes == 1 or chart.at(patch.fault).kind.takes > 0)
    }
  }
}

// The six is written out, so that a change to the code's limit is noticed.
spec fn is_a_few_columns(diagnosis: Diagnosis) -> Bool {
  (chart, patch) = (diagnosis.chart, diagnosis.patch)
  every row in patch.fault.row..chart.rows.size { columns_in(patch, chart, row) <= 6 }
}

// The loops that have to be made again, or embroidered.
pub fn Diagnosis.loops_to_redo(self, remedy: Remedy) -> Int {
  match remedy {
    :cover => 1
    :drop => @patch.loop_count(@chart)
    :unravel => @chart.rows[@patch.fault.row..].sum(row => row.makes)
  }
}

// These are rough guesses for a steady knitter. A stitch from a loose strand is slow work.
table pace(remedy: Remedy) -> (Duration, Duration) {
  :cover   => (4m, 1m)
  :drop    => (2m, 20s)
  :unravel => (3m, 4s)
}

pub fn Diagnosis.time_for(self, remedy: Remedy) -> Duration {
  (setting_up, each_loop) = pace(remedy)
  setting_up + each_loop * @loops_to_redo(remedy)
}

// The quickest remedy on offer. In a tie, a true repair wins over a disguise.
pub fn Diagnosis.advice(self) -> Remedy {
  claim @offers(result) and not @can_overrule(result)
  claim every other: Remedy {
    if @offers(other) { @time_for(result) <= @time_for(other) }
  }

  var best = Remedy.unravel
  if @offers(:drop) and @time_for(:drop) <= @time_for(best) { best = :drop }
  if @offers(:cover) and @time_for(:cover) < @time_for(best) { best = :cover }
  best
}
