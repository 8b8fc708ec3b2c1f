// A slow model of the patch, which knits the chart loop by loop. It shares no code with patch.stet.
import ./chart { Chart, Place }
import ./patch { find_patch }
import ./samples { Sample }
import ./sketch { sketched_chart }

// The stitches that come undone, from the fault up.
pub fn undone_by_model(chart: Chart, fault: Place) -> List<Place> {
  var undone = List<Place>(), needle = List.filled(chart.rows[fault.row].takes, false)
  for row in fault.row..chart.rows.size {
    var next = List<Bool>(), used = 0
    for index, stitch in chart.rows[row].stitches {
      is_undone = Place { row, index } == fault
        or if stitch.kind == :yarn_over {
          needle[..used].has(true) and needle[used..].has(true)
        } else {
          needle[used..used + stitch.kind.takes].has(true)
        }

      if is_undone { undone.push(Place { row, index }) }
      used += stitch.kind.takes
      next.grow_by(stitch.kind.makes, is_undone)
    }

    needle = next
  }

  undone
}

fn compare_patches(chart: Chart) {
  places = chart.places()
  for fault in places {
    patch = find_patch(chart, fault)
    expect places.filter(place => patch.has(place)) == undone_by_model(chart, fault)
  }
}

test "every stitch's patch is what the model undoes" {
  set_time_limit(2m)
  for sample in Sample.all { compare_patches(sample.piece().chart) }
}

test "in her own pattern too, every stitch's patch is what the model undoes" (seed: u32) {
  compare_patches(sketched_chart(seed))
}
