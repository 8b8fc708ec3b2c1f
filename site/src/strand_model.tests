// A slow model of the loose strands that dropping leaves, which the directions have to use up.
import ./advice { Diagnosis }
import ./chart { Chart }
import ./directions { directions_for }
import ./helpers { yarns_to_hand }
import ./mistake { Look }
import ./reader_model { stitches_from }
import ./repair { highest_drops }
import ./samples { Sample }
import ./sketch { sketched_chart }
import ./stitch { Yarn }

// A length of yarn that hangs loose across one row of a patch.
data Strand { row: Int, yarn: Yarn }

// The strands that letting down leaves, from the lowest up. Each row has one for each yarn that was
// really knitted there. `used` is the yarn that the faulty stitch was made in.
fn strands_left(diagnosis: Diagnosis, used: Yarn) -> List<Strand> {
  var strands = List<Strand>()
  for place in diagnosis.patch.places() {
    yarn = if place == diagnosis.patch.fault { used } else { diagnosis.chart.at(place).yarn }
    strand = Strand { row: place.row, yarn }
    if not strands.has(strand) { strands.push(strand) }
  }

  strands
}

// Picks up the strands that the words say, each of which has to belong to the row that's reworked.
fn use_up_strands(diagnosis: Diagnosis, used: Yarn) {
  var loose = strands_left(diagnosis, used)
  for i, direction in directions_for(diagnosis, :drop).filter(it => not it.pattern.is_empty()) {
    (row, text) = (diagnosis.patch.fault.row + i, direction.text)
    if text.contains("push it to the back") { expect loose.remove(0) == Strand { row, yarn: used } }
    for yarn in Set.of(stitches_from(direction.pattern, false).map(it => it.yarn)) {
      if text.contains("color that's named") { expect direction.pattern.contains(yarn.name) }
      if text.contains("with the float") {
        // A yarn floats behind the stitches of its own row that are made in another.
        expect yarn != used and diagnosis.chart.rows[row].stitches.any(it => it.yarn == yarn)
        continue
      }

      expect text.contains("with the lowest loose strand")
      lowest = loose.find_where(it => it.yarn == yarn or not text.contains("color that's named"))
      expect lowest.map(at => loose.remove(at)) == Strand { row, yarn }
    }
  }

  expect loose == []
}

fn use_up_strands_everywhere(whole: Chart) {
  charts = List.filled_by(whole.rows.size, top => whole.first_rows(top + 1))

  // The stitch can have been made in any yarn to hand, and is a wrong color in all but its own.
  for fault in whole.places() {
    for used in yarns_to_hand(whole, fault) {
      look = if used == whole.at(fault).yarn { Look.other } else { Look.wrong_color }
      for highest in highest_drops(charts, fault, look) { use_up_strands(highest, used) }
    }
  }
}

test "dropping reworks each row with its own yarn, and leaves no strand hanging" {
  set_time_limit(2m)
  use_up_strands_everywhere(each(Sample.front, Sample.sleeve).piece().chart)
}

test "in her own pattern too, dropping leaves no strand hanging" (seed: u32) {
  use_up_strands_everywhere(sketched_chart(seed))
}
