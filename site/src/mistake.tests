import ./notation { read_chart }
import ./samples { Sample }

fn looks_at(picture: Str, row: Int, index: Int) -> Text {
  chart = read_chart(picture)
  Look.all
    .filter(look => look.can_be_at(chart, Place { row, index }))
    .map(look => look.name)
    .join(" ")
}

test "a wrong color needs a second yarn in its row, or for a plain knit, in the next row" {
  expect looks_at("#.\n..", 1, 0) == "wrong_color bump twisted dropped doubled other"
  expect looks_at("#-\n..", 1, 0) == "wrong_color smooth twisted dropped doubled other"
  expect looks_at("#.\n..", 0, 0) == "wrong_color bump twisted dropped doubled other"
  expect looks_at("#.\n.-", 0, 0) == "smooth twisted dropped doubled other"
  expect looks_at("#.\n..\n..", 0, 0) == "bump twisted dropped doubled other"
}

// How many stitches of a row can be a wrong color. Rows are numbered from 1.
fn miscolorable(chart: Chart, row: Int) -> Int {
  chart.places().count(place => place.row == row - 1 and Look.wrong_color.can_be_at(chart, place))
}

test "a wrong color fits the plain knits of a sample's rows that are next to another yarn" {
  (front, sleeve) = (Sample.front.piece().chart, Sample.sleeve.piece().chart)
  expect [4, 5, 6, 11, 24, 26, 27].map(row => miscolorable(front, row))
    == [0, 47, 51, 51, 51, 51, 0]
  expect [0, 1].map(index => Look.wrong_color.can_be_at(front, Place { row: 4, index }))
    == [true, false]
  expect miscolorable(front.first_rows(5), 5) == 0
  expect [5, 6, 11, 12, 13].map(row => miscolorable(sleeve, row)) == [0, 24, 24, 24, 0]
}

test "each kind of stitch goes wrong in its own ways" {
  expect looks_at("-", 0, 0) == "smooth twisted dropped doubled other"
  expect looks_at("t", 0, 0) == "bump dropped doubled other"
  expect looks_at("RRRR", 0, 0) == "bump twisted dropped doubled miscrossed other"
  expect looks_at("/o", 0, 0) == "twisted dropped doubled missed_increase other"
  expect looks_at("/o", 0, 1) == "bump twisted dropped doubled wrong_lean missed_decrease other"
  expect looks_at("%pp", 0, 0) == "smooth twisted dropped doubled missed_increase other"
  expect looks_at("%pp", 0, 1) == "smooth twisted dropped doubled wrong_lean missed_decrease other"
}

test "a missed increase leaves too few stitches, and a missed decrease too many" {
  [eyelet, fan, double_decrease] = read_chart("^WWWo").rows[0].stitches else panic("three stitches")
  expect Look.missed_increase.surplus(eyelet) == -1
  expect Look.missed_increase.surplus(fan) == -2
  expect Look.missed_decrease.surplus(double_decrease) == 2
  expect Look.wrong_lean.surplus(double_decrease) == 0
}
