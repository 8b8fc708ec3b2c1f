// Knits a pattern that she has written into a chart, or says which line can't be knitted.
import unicode
import ./chart { Chart, Row, is_wrong_side }
import ./line { Entry, Group, Line, read_cast_on, read_line }
import ./pattern { term_for }
import ./refusal { Reason, Refusal, most_rows, most_stitches }
import ./stitch { Kind, Symbol, Yarn }

// A stitch as the chart has it, before it has a column.
data Worked { kind: Kind, yarn: Yarn }

fn takes(worked: Worked) -> Int { worked.kind.takes }

fn makes(worked: Worked) -> Int { worked.kind.makes }

// The rows so far. `words` is what each says, and `rows` is its stitches in working order.
type Knitting {
  is_round: Bool,
  on_needle: Int,
  words: List<List<Group>> = [],
  rows: List<List<Worked>> = [],
}

pub fn read_pattern(text: Str) -> Chart {
  lines = text.lines().map(line => unicode.trim(line)).filter(line => not line.is_empty())
  first = lines.first() else fail Refusal { line: "", reason: :empty }
  var knitting = cast_on(first) catch reason { fail Refusal { line: first, reason } }
  for line in lines[1..] {
    knitting.follow(read_line(line)) catch reason { fail Refusal { line, reason } }
  }

  if knitting.rows.is_empty() { fail Refusal { line: first, reason: :no_rows } }
  knitting.charted()
}

fn cast_on(line: Str) -> Knitting {
  start = read_cast_on(line)
  if start.count > most_stitches { fail Reason.cast_on_too_wide }
  Knitting { is_round: start.is_round, on_needle: start.count }
}

fn Knitting.follow(edit self, line: Line) {
  if line.rows.from != @rows.size { fail Reason.out_of_turn(@rows.size) }
  if line.rows.to > most_rows { fail Reason.too_many_rows }
  if line.body is :repeat(named) and named.to > @rows.size { fail Reason.not_earlier(@rows.size) }
  for row in line.rows.from..line.rows.to {
    groups = match line.body {
      :groups(written) => written
      :repeat(named) => copy @words[named.from + (row - line.rows.from) % named.size()]
    }

    stitches = work_row(groups, row, @is_round, @on_needle)
    @on_needle = stitches.sum(makes)
    @words.push(groups)
    @rows.push(stitches)
  }
}

fn work_row(groups: [Group], row: Int, is_round: Bool, on_needle: Int) -> List<Worked> {
  var stitches = List<Worked>(), used = 0, made = 0
  for group in groups {
    runs =
      group.entries.map(entry => Run { worked: charted(entry, row, is_round), count: entry.count })
    each = runs.sum(run => takes(run.worked) * run.count)
    times = match group.extent {
      :times(count) => count
      :leaving(left) => times_to_fit(each, used + (left else 0), row, on_needle)
    }

    used += each * times
    made += runs.sum(run => makes(run.worked) * run.count) * times

    // Past the limit, the stitches are only counted, however many she has asked for.
    if made > most_stitches { continue }
    for _ in 0..times {
      for run in runs { stitches.grow_by(run.count, run.worked) }
    }
  }

  if used != on_needle { fail Reason.miscounted(row, used, on_needle) }
  if made > most_stitches { fail Reason.too_wide(row, made) }
  stitches
}

data Run { worked: Worked, count: Int }

// How often a group that uses `each` stitches goes into those that aren't spoken for.
fn times_to_fit(each: Int, spoken_for: Int, row: Int, on_needle: Int) -> Int {
  if each == 0 { fail Reason.never_ends }
  room = on_needle - spoken_for
  if room < each { fail Reason.no_room(row, spoken_for + each, on_needle) }
  if room % each != 0 { fail Reason.uneven(row, each, room) }
  room / each
}

// A term means whichever stitch the directions would give it for, from that row's side.
fn charted(entry: Entry, row: Int, is_round: Bool) -> Worked {
  is_turned = is_wrong_side(row, is_round)
  kind = Kind.all.first_where(it => term_for(it, is_turned)?.short == entry.short)
    else fail Reason.other_side(row, entry.short, is_turned)
  Worked { kind, yarn: entry.yarn }
}

// Narrower rows are centered, to the nearest whole box.
fn Knitting.charted(self) -> Chart {
  widest = @rows.map(stitches => stitches.sum(makes)).max() else 0
  var chart = Chart(is_round: @is_round)
  for number, stitches in @rows {
    margin = (widest - stitches.sum(makes)) / 2
    var row = Row()
    for it in if is_wrong_side(number, @is_round) { stitches.reversed() } else { copy stitches } {
      row.add(Symbol { kind: it.kind, yarn: it.yarn, column: margin + row.makes })
    }

    chart.add(row) catch _ { panic("each row uses the stitches that the last one made") }
  }

  chart
}
