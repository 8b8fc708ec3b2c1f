// A slow model of dropping, in which each loop has a name. It acts out the steps at every stitch,
// as a check on the claims in advice.stet and repair.stet.
import ./advice { Diagnosis }
import ./chart { Chart, Place }
import ./mistake { Look }
import ./patch_model { undone_by_model }
import ./repair { steps_for }
import ./samples { Sample }
import ./sketch { sketched_chart }
import ./span { Span }
import ./stitch { Kind, Stitch }

// A loop's name is its row and its position in that row.
fn names(row: Int, from: Int, to: Int) -> List<(Int, Int)> {
  List.filled_by(to - from, i => (row, from + i))
}

// A loop at the top of the patch, which has the mistake under it.
const spoiled = (-1, -1)

// The needle as she finds it. Whatever the mistake has added or lost is among the loops in `top`.
fn needle_with(chart: Chart, top: Span, extra: Int) -> List<(Int, Int)> {
  row = chart.rows.size - 1
  names(row, 0, top.from)
    + List.filled(top.size() + extra, spoiled)
    + names(row, top.to, chart.rows[row].makes)
}

// Follows the steps for dropping, checking that just the spoiled loops are let down and that each
// stitch goes into the very loops that the chart has below it. Returns what ends up on the needle.
fn follow_drop(diagnosis: Diagnosis, take needle: List<(Int, Int)>) -> List<(Int, Int)> {
  foot = diagnosis.stitch().below
  var markers = Span { from: 0, to: 0 }
  var spare = List<(Int, Int)>(), pinned = Map<Int, (Int, Int)>()
  for step in steps_for(diagnosis, :drop) {
    match step {
      :mark(right, between, left) => {
        markers = Span { from: right, to: needle.size - left }
        expect markers.size() == between
      }
      :let_down(count, pins) => {
        expect needle[markers.from..markers.to] == List.filled(count, spoiled)
        needle.remove_range(markers.from, markers.to)
        for freed in pins { pinned[freed.row] = (freed.right, freed.left) }
      }
      :catch_foot(count) =>
        spare = names(diagnosis.patch.fault.row - 1, foot.from, foot.from + count)
      :rework(freed, stitches) => {
        (right, left) = pinned.swap_remove(freed.row) else (0, 0)
        expect (right, left) == (freed.right, freed.left)
        spare = reworked(freed.row, stitches, with_neighbors(spare, right, left))
      }
      :rejoin(count) => {
        expect count == spare.size and pinned.size == 0
        needle = needle[..markers.from] + spare + needle[markers.from..]
      }
      else => {}
    }
  }

  needle
}

fn with_neighbors(loops: [(Int, Int)], right: Int, left: Int) -> List<(Int, Int)> {
  (row, first) = loops.first() else return []
  names(row, first - right, first + loops.size + left)
}

fn reworked(row: Int, stitches: [Stitch], waiting: [(Int, Int)]) -> List<(Int, Int)> {
  expect waiting == stitches.flat_map(stitch => names(row - 1, stitch.below.from, stitch.below.to))
  stitches.flat_map(stitch => names(row, stitch.above.from, stitch.above.to))
}

// A mistake for each way that a stitch can leave the count, with the loops that it adds.
fn miscounts(kind: Kind) -> List<(Look, Int)> {
  anywhere: List<(Look, Int)> = [(:other, 0), (:dropped, -1), (:doubled, 1)]
  match kind {
    :yarn_over | :kfb | :pfb => anywhere + [(Look.missed_increase, -1)]
    :kyok => anywhere + [(Look.missed_increase, -2)]
    :k2tog | :ssk | :p2tog => anywhere + [(Look.missed_decrease, 1)]
    :cdd => anywhere + [(Look.missed_decrease, 2)]
    :knit | :purl | :twisted | :cross_right | :cross_left => anywhere
  }
}

// The loops that the model undoes in each row, from the fault's up.
fn loops_undone_by_model(chart: Chart, fault: Place) -> List<Span> {
  var rows = List<Span>()
  for place in undone_by_model(chart, fault) {
    made = chart.at(place).above
    if place.row - fault.row == rows.size {
      rows.push(made)
    } else {
      rows[rows.size - 1].to = made.to
    }
  }

  rows
}

// Whether a stitch in the patch above a missing hole rules out dropping to it.
fn rules_out_hole(above: Kind, missed: Kind) -> Bool {
  match above {
    :k2tog | :ssk | :p2tog | :cdd | :cross_right | :cross_left => true
    :kfb | :pfb | :kyok => missed == :yarn_over
    :knit | :purl | :twisted | :yarn_over => false
  }
}

// Returns how often each mistake was dropped down to while that was on offer. It's also done where
// she has to overrule the page.
fn drop_everywhere(whole: Chart) -> Map<Look, Int> {
  charts = List.filled_by(whole.rows.size, top => whole.first_rows(top + 1))
  var tried = Map<Look, Int>()
  for fault in whole.places() {
    var widest = 0
    in_the_way = undone_by_model(whole, fault)[1..]
      .first_where(place => rules_out_hole(whole.at(place).kind, whole.at(fault).kind))

    for depth, top in loops_undone_by_model(whole, fault) {
      chart = charts[fault.row + depth]
      widest = max(widest, top.size())
      for (look, extra) in miscounts(chart.at(fault).kind) {
        diagnosis = Diagnosis(chart, fault, look, chart.needle_count() + extra)
        can_drop = not (look == :missed_increase and in_the_way is some(place) and chart.has(place))
        expect diagnosis.offers(:drop) == (can_drop and widest <= 6)
        expect diagnosis.can_overrule(:drop) == (can_drop and widest > 6)
        if not can_drop { continue }
        expect follow_drop(diagnosis, needle_with(chart, top, extra))
          == names(chart.rows.size - 1, 0, chart.needle_count())
        if widest <= 6 { tried.get_or_insert(look, 0) += 1 }
      }
    }
  }

  tried
}

test "dropping down to any stitch, from any height, puts every loop back where the chart has it" {
  set_time_limit(5m)
  tried = drop_everywhere(each(Sample.front, Sample.sleeve).piece().chart)
  expect tried.values().all(count => count > 50)
}

test "a leaf that closes to one stitch can't be dropped anyway, if its foot is short of two" {
  chart = Sample.front.piece().chart
  foot = chart.places().first_where(it => chart.at(it).kind == :kyok) else panic("it has a leaf")
  expect Diagnosis(chart, foot, :bump, none).can_overrule(:drop)
  expect not Diagnosis(chart, foot, :missed_increase, none).allows(:drop)
}

test "in her own pattern too, dropping puts every loop back where the chart has it" (seed: u32) {
  expect drop_everywhere(sketched_chart(seed)).size >= 3
}
