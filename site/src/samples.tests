// These check the samples, and then the rules on every stitch of them, against a slow model in
// which each loop has a name.
import ./advice { Diagnosis }
import ./chart { Chart, Place }
import ./mistake { Look }
import ./patch { find_patch }
import ./repair { Step, steps_for }
import ./stitch { Stitch }

test "the front grows above its hem, and narrows at the armholes" {
  rows = Sample.front.piece().chart.rows
  expect [1, 5, 42, 43, 47, 50].map(number => rows[number - 1].makes) == [49, 51, 51, 49, 47, 47]
}

test "the sleeve grows by two stitches every sixth row" {
  rows = Sample.sleeve.piece().chart.rows
  expect [12, 13, 18, 19, 37, 40].map(number => rows[number - 1].makes) == [24, 26, 26, 28, 34, 34]
}

test "every stitch is near some motif" (sample: Sample) {
  Piece { chart, motifs } = sample.piece()
  expect chart.places().all(place => motifs.any(motif => motif.is_near(chart, place)))
}

test "the rows that are worked from the wrong side are plain" (sample: Sample) {
  chart = sample.piece().chart
  expect chart.places().all(place => place.row % 2 == 0 or chart.at(place).kind.family == :plain)
}

// Knits the chart loop by loop, noting which loops have come undone.
fn undone_by_model(chart: Chart, fault: Place) -> List<Place> {
  var undone = List<Place>(), needle = List.filled(chart.rows[fault.row].takes, false)
  for row in fault.row..chart.rows.size {
    var next = List<Bool>(), used = 0
    for index, stitch in chart.rows[row].stitches {
      is_undone = Place { row, index } == fault
        or if stitch.kind == :yarn_over {
          needle[..used].has(true) and needle[used..].has(true)
        } else {
          needle[used..used + stitch.kind.takes].has(true)
        }

      if is_undone { undone.push(Place { row, index }) }
      used += stitch.kind.takes
      next.grow_by(stitch.kind.makes, is_undone)
    }

    needle = next
  }

  undone
}

test "every stitch's patch is what the model undoes" {
  set_time_limit(2m)
  for sample in Sample.all {
    chart = sample.piece().chart
    places = chart.places()
    for fault in places {
      patch = find_patch(chart, fault)
      expect places.filter(place => patch.has(place)) == undone_by_model(chart, fault)
    }
  }
}

// A loop's name is its row and its position in that row.
fn names(row: Int, from: Int, to: Int) -> List<(Int, Int)> {
  List.filled_by(to - from, i => (row, from + i))
}

// Follows the steps for dropping, checking that each stitch goes into the very loops that the chart
// has below it, and returns what ends up on the needle.
fn follow_drop(diagnosis: Diagnosis) -> List<(Int, Int)> {
  (chart, foot) = (diagnosis.chart, diagnosis.stitch().below)
  top = chart.rows.size - 1
  var needle = names(top, 0, chart.needle_count()), gap = 0

  // A ladder has taken one of the patch's loops off the needle.
  if diagnosis.look == :dropped { _ = needle.remove(diagnosis.patch.loops(chart, top).from) }
  var spare = List<(Int, Int)>(), pinned = Map<Int, (Int, Int)>()
  for step in steps_for(diagnosis, :drop) {
    match step {
      :mark(right, _, _) => gap = right
      :let_down(count, pins) => {
        needle.remove_range(gap, gap + count)
        for freed in pins { pinned[freed.row] = (freed.right, freed.left) }
      }
      :catch_foot(count) =>
        spare = names(diagnosis.patch.fault.row - 1, foot.from, foot.from + count)
      :rework(freed, stitches) => {
        (right, left) = pinned.swap_remove(freed.row) else (0, 0)
        expect (right, left) == (freed.right, freed.left)
        spare = reworked(freed.row, stitches, with_neighbors(spare, right, left))
      }
      :rejoin(count) => {
        expect count == spare.size and pinned.size == 0
        needle = needle[..gap] + spare + needle[gap..]
      }
      else => {}
    }
  }

  needle
}

fn with_neighbors(loops: [(Int, Int)], right: Int, left: Int) -> List<(Int, Int)> {
  (row, first) = loops.first() else return []
  names(row, first - right, first + loops.size + left)
}

fn reworked(row: Int, stitches: [Stitch], waiting: [(Int, Int)]) -> List<(Int, Int)> {
  expect waiting == stitches.flat_map(stitch => names(row - 1, stitch.below.from, stitch.below.to))
  stitches.flat_map(stitch => names(row, stitch.above.from, stitch.above.to))
}

test "dropping down to any stitch puts every loop back where the chart has it" {
  set_time_limit(2m)
  look = each(Look.other, Look.dropped)
  for sample in Sample.all {
    chart = sample.piece().chart
    var tried = 0
    for fault in chart.places() {
      diagnosis = Diagnosis(chart, fault, look, none)
      if not diagnosis.offers(:drop) { continue }
      expect follow_drop(diagnosis) == names(chart.rows.size - 1, 0, chart.needle_count())
      tried += 1
    }

    expect tried > 300
  }
}
