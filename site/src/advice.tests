import ./notation { read_chart }

// The mistake is in the bottom row of a striped piece that's 40 stitches wide.
fn striped(rows: Int, look: Look, counted: Int? = none) -> Diagnosis {
  chart = read_chart(List.filled(rows, "#.".repeat(20)).join("\n"))
  Diagnosis(chart, Place { row: 0, index: 5 }, look, counted)
}

fn offered(diagnosis: Diagnosis) -> List<Remedy> {
  Remedy.all.filter(remedy => diagnosis.offers(remedy))
}

test "a wrong color is dropped if it's near the needle, and covered if it's far below" {
  expect offered(striped(9, :wrong_color)) == [:cover, :drop, :unravel]
  expect striped(9, :wrong_color).advice() == :drop
  expect striped(10, :wrong_color).advice() == :cover
}

test "nothing else is ever covered" (look: Look) {
  expect striped(30, look).offers(:cover) == (look == :wrong_color)
}

test "a wrong color is covered in a plain knit, and in no other stitch" {
  chart = read_chart("#RRRR^%\\/WWWppkkot-.")
  for fault in chart.places() {
    expect Diagnosis(chart, fault, :wrong_color, none).obstacle(:cover)
      == if fault.index is 0 | 12 { none } else { some(Obstacle.not_a_plain_knit) }
  }
}

test "a count that the mistake doesn't explain leaves only unraveling" {
  expect offered(striped(9, :wrong_color, counted: 39)) == [:unravel]
  expect offered(striped(9, :dropped, counted: 39)) == [:drop, :unravel]
  expect striped(9, :dropped, counted: 40).obstacle(:drop) == :count_is_off
}

test "the stitches that a mistake adds or loses are in the patch" {
  expect striped(3, :bump).split_needle() == (5, 1, 34)
  expect striped(3, :dropped).split_needle() == (5, 0, 34)
  expect striped(3, :doubled).split_needle() == (5, 2, 34)
}

test "a patch can't be short of more stitches than it has" {
  chart = read_chart(" .^.\n.WWW.\n ...")
  diagnosis = Diagnosis(chart, Place { row: 1, index: 1 }, :missed_increase, none)
  expect not diagnosis.explains_count() and diagnosis.obstacle(:drop) == :worked_without_it
}

test "a missed kfb can be dropped to under an increase, or a yarn over that's between its loops" {
  chart = read_chart(each("kk..\n kk.", ".o..\n kk."))
  expect Diagnosis(chart, Place { row: 0, index: 1 }, :missed_increase, none).offers(:drop)
}

test "a mistake can't leave fewer than no stitches on the needle" {
  diagnosis = Diagnosis(read_chart(" ^\nWWW"), Place { row: 0, index: 0 }, :missed_increase, none)
  expect (diagnosis.counted, diagnosis.expected_count()) == (0, 0)
  expect offered(diagnosis) == [:unravel]
}

// The patch of the first stitch is seven columns wide.
const spreading = "kk.....\n LLLL..\n ..RRRR\n ......"

test "six columns can be dropped, but seven can't" {
  fault = Place { row: 0, index: 0 }
  six = read_chart("LLLL..\n..RRRR\n......")
  expect Diagnosis(six, fault, :bump, none).offers(:drop)
  expect Diagnosis(read_chart(spreading), fault, :bump, none).obstacle(:drop) == :too_wide
}

test "she can overrule the width, but not a count that the mistake doesn't explain" {
  (look, counted, allowed) = each(
    (Look.bump, 7, true),
    (Look.bump, 6, false),
    (Look.bump, 8, false),
    (Look.dropped, 6, true),
    (Look.dropped, 7, false),
  )

  wide = Diagnosis(read_chart(spreading), Place { row: 0, index: 0 }, look, counted)
  expect offered(wide) == [:unravel]
  expect Remedy.all.filter(it => wide.can_overrule(it)) == if allowed { [Remedy.drop] } else { [] }
}

test "there's nothing to overrule in a narrow patch" (look: Look, counted: u8?, remedy: Remedy) {
  expect not striped(9, look, counted: counted.map(count => Int(count))).can_overrule(remedy)
}

test "the time goes by the loops that have to be redone" {
  expect striped(6, :bump).time_for(:drop) == 4m
  expect striped(6, :bump).time_for(:unravel) == 19m
}
