// Knits a pattern that she has written into a chart, or says which line can't be knitted.
import unicode
import ./chart { Chart, Row, is_wrong_side }
import ./line { Entry, Group, Line, Number, read_cast_on, read_line, says_round }
import ./terms { term_for }
import ./piece { Piece }
import ./refusal { Reason, Refusal, most_rows, most_stitches }
import ./stitch { Kind, Symbol, Yarn }

// A stitch as the chart has it, before it has a column.
data Worked { kind: Kind, yarn: Yarn }

fn takes(worked: Worked) -> Int { worked.kind.takes }

fn makes(worked: Worked) -> Int { worked.kind.makes }

// The rows so far. `words` is what each says, and `rows` is its stitches in working order.
type Knitting {
  is_round: Bool,
  cast_on: Int,
  on_needle: Int,
  words: List<List<Group>> = [],
  rows: List<List<Worked>> = [],
}
  claim @words.size == @rows.size <= 200 and 1 <= @cast_on <= 250
  claim @on_needle == if @rows.last() is some(top) { top.sum(makes) } else { @cast_on }
  claim every i, row in @rows {
    row.sum(takes) == if i == 0 { @cast_on } else { @rows[i - 1].sum(makes) }
  }

  claim every i, row in @rows { is_workable(row, is_wrong_side(i, @is_round)) }

spec fn is_workable(row: [Worked], is_turned: Bool) -> Bool {
  1 <= row.sum(makes) <= 250 and every it in row { term_for(it.kind, is_turned) is not none }
}

// What comes of the pattern that's saved. One that an older version accepted may now be refused.
pub type OwnPattern = unwritten | refused(Refusal) | accepted(Piece)

pub fn read_own(text: Str) -> OwnPattern {
  if text.is_empty() { return :unwritten }
  chart = read_pattern(text) catch refusal { return :refused(refusal) }
  :accepted(Piece { chart, motifs: [] })
}

pub fn read_pattern(text: Str) -> Chart {
  // The limits are written out, so that a change to the code's is noticed.
  claim if succeeds { 1 <= result.rows.size <= 200 }
  claim if succeeds {
    every row in result.rows { 1 <= row.makes <= 250 and row.takes <= 250 }
  }

  // The directions have words for every stitch, from the side that its row is worked from.
  claim if succeeds {
    every i, row in result.rows {
      every stitch in row.stitches {
        term_for(stitch.kind, is_wrong_side(i, result.is_round)) is not none
      }
    }
  }

  claim terminates

  lines = text.lines().map(line => unicode.trim(line)).filter(line => not line.is_empty())
  first = lines.first() else fail Refusal { line: "", reason: :empty }
  var knitting = cast_on(first) catch reason { fail Refusal { line: first, reason } }
  for line in lines[1..] {
    if not knitting.is_round and says_round(line) {
      fail Refusal { line, reason: :round_when_flat }
    }

    knitting.follow(read_line(line)) catch reason { fail Refusal { line, reason } }
  }

  if knitting.rows.is_empty() { fail Refusal { line: first, reason: :no_rows } }
  knitting.charted()
}

fn cast_on(line: Str) -> Knitting {
  start = read_cast_on(line)
  if start.count > most_stitches { fail Reason.cast_on_too_wide }
  Knitting { is_round: start.is_round, cast_on: start.count, on_needle: start.count }
}

fn Knitting.follow(edit self, line: Line) {
  if line.rows.from != @rows.size { fail Reason.out_of_turn(@rows.size) }
  if line.rows.to > most_rows { fail Reason.too_many_rows }
  if line.body is :repeat(named) and named.to > @rows.size { fail Reason.not_earlier(@rows.size) }
  for row in line.rows.from..line.rows.to {
    groups = match line.body {
      :groups(written) => written
      :repeat(named) => copy @words[named.from + (row - line.rows.from) % named.size()]
    }

    stitches = work_row(groups, row, @is_round, @on_needle)
    @on_needle = stitches.sum(makes)
    @words.push(groups)
    @rows.push(stitches)
  }
}

fn work_row(groups: [Group], row: Int, is_round: Bool, on_needle: Int) -> List<Worked> {
  // A row is accepted only if it uses exactly the stitches that are on the needle.
  claim if succeeds { result.sum(takes) == on_needle }
  claim if succeeds and on_needle >= 1 { is_workable(result, is_wrong_side(row, is_round)) }

  var stitches = List<Worked>(), used = 0, made = 0
  for group in groups {
    invariant if made <= most_stitches {
      used == stitches.sum(takes) and made == stitches.sum(makes)
    }

    invariant every it in stitches { term_for(it.kind, is_wrong_side(row, is_round)) is not none }

    runs =
      group.entries.map(entry => Run { worked: charted(entry, row, is_round), count: entry.count })
    times = match group.extent {
      :times(count) => count
      :leaving(left) => times_to_fit(runs.sum(run_takes), used + (left else 0), row, on_needle)
    }

    used += runs.sum(run_takes) * times
    made += runs.sum(run_makes) * times

    // Past the limit, the stitches are only counted, however many she has asked for.
    if made <= most_stitches { stitches.append(repeated(spelled_out(runs), times)) }
  }

  if used != on_needle { fail Reason.miscounted(row, used, on_needle) }
  if made > most_stitches { fail Reason.too_wide(row, made) }
  stitches
}

data Run { worked: Worked, count: Number }

fn run_takes(run: Run) -> Int { takes(run.worked) * run.count }

fn run_makes(run: Run) -> Int { makes(run.worked) * run.count }

fn spelled_out(runs: [Run]) -> List<Worked> {
  claim result.sum(takes) == runs.sum(run_takes) and result.sum(makes) == runs.sum(run_makes)
  claim every it in result { runs.any(run => run.worked == it) }

  var stitches = List<Worked>()
  for run in runs { stitches.grow_by(run.count, run.worked) }
  stitches
}

fn repeated(once: [Worked], times: Int) -> List<Worked> {
  require times >= 0
  claim result.sum(takes) == once.sum(takes) * times
    and result.sum(makes) == once.sum(makes) * times
  claim every it in result { once.has(it) }

  var stitches = List<Worked>()
  for _ in 0..times { stitches.extend(once) }
  stitches
}

// How often a group that uses `each` stitches goes into those that aren't spoken for.
fn times_to_fit(each: Int, spoken_for: Int, row: Int, on_needle: Int) -> Int {
  if each == 0 { fail Reason.never_ends }
  room = on_needle - spoken_for
  if room < each { fail Reason.no_room(row, spoken_for + each, on_needle) }
  if room % each != 0 { fail Reason.uneven(row, each, room) }
  room / each
}

// A term means whichever stitch the directions would give it for, from that row's side.
fn charted(entry: Entry, row: Int, is_round: Bool) -> Worked {
  // So the directions give her back her own term, in her own yarn.
  claim if succeeds {
    term_for(result.kind, is_wrong_side(row, is_round))?.short == entry.short
      and result.yarn == entry.yarn
  }

  is_turned = is_wrong_side(row, is_round)
  kind = Kind.all.first_where(it => term_for(it, is_turned)?.short == entry.short)
    else fail Reason.other_side(row, entry.short, is_turned)
  Worked { kind, yarn: entry.yarn }
}

// Narrower rows are centered, to the nearest whole box.
fn Knitting.charted(self) -> Chart {
  claim result.is_round == @is_round and result.rows.size == @rows.size
  claim every i, row in result.rows {
    row.takes == @rows[i].sum(takes) and row.makes == @rows[i].sum(makes)
  }

  // Read from its own side, each row of the chart has the stitches and yarns that were worked.
  claim every i, row in result.rows {
    worked_in(row) == if is_wrong_side(i, @is_round) { @rows[i].reversed() } else { @rows[i] }
  }

  widest = @rows.map(stitches => stitches.sum(makes)).max() else 0
  var chart = Chart(is_round: @is_round)
  for number, stitches in @rows {
    from_right = if is_wrong_side(number, @is_round) { stitches.reversed() } else { copy stitches }
    row = row_of(from_right, (widest - stitches.sum(makes)) / 2)
    chart.add(row) catch _ { panic("each row uses the stitches that the last one made") }
  }

  chart
}

fn row_of(stitches: [Worked], margin: Int) -> Row {
  claim result.takes == stitches.sum(takes) and result.makes == stitches.sum(makes)
  claim worked_in(result) == stitches

  var row = Row()
  for it in stitches {
    row.add(Symbol { kind: it.kind, yarn: it.yarn, column: margin + row.makes })
  }

  row
}

spec fn worked_in(row: Row) -> [Worked] {
  row.stitches.map(it => Worked { kind: it.kind, yarn: it.yarn })
}
