import ./notation { read_chart }

// Draws the patch in the chart's own layout, with an x for each loop that comes undone.
fn traced(picture: Str, row: Int, index: Int) -> Text {
  chart = read_chart(picture)
  patch = find_patch(chart, Place { row, index })
  var lines = List.filled(chart.rows.size, Text())
  for place in chart.places() {
    mark = if patch.has(place) { "x" } else { "." }
    lines[place.row] = mark.repeat(chart.at(place).kind.makes) + lines[place.row]
  }

  lines.reversed().join(" ")
}

expect traced("...\n...\n...", 1, 0) == "..x ..x ..."

test "a mistake on the needle is a patch of one stitch" {
  expect traced("...\n...", 1, 1) == ".x. ..."
}

test "a cable spreads the patch over its crossing, and a braid spreads it again" {
  expect traced("......\nLLLL..\n......\n..RRRR\n......", 0, 0)
    == "xxxxxx xxxxxx ..xxxx ..xxxx .....x"
}

test "an increase widens the patch, and a decrease narrows it" {
  expect traced(".....\n.WWW.\n ...", 0, 1) == ".xxx. .xxx. .x."
  expect traced(" .^.\n.WWW.\n ...", 0, 1) == ".x. .xxx. .x."
}

test "a decrease is undone, but not the other loop that went into it" {
  expect traced("....\n./o.\n....", 0, 1) == ".x.. .x.. ..x."
}

test "an eyelet is undone between two undone stitches, but not beside one" {
  expect traced(".o.o.\n WWW\n  .", 0, 0) == "xxxxx xxx x"
  expect traced(".o.o.\n ...", 0, 1) == "..x.. .x."
}

test "its size is in loops, so a crossing counts as four" {
  chart = read_chart("......\n..RRRR\n......\n......")
  expect find_patch(chart, Place { row: 1, index: 0 }).loop_count(chart) == 9
}

test "the width is that of the widest row, and not of the top one" {
  chart = read_chart("  ^\n WWW\n  .")
  expect find_patch(chart, Place { row: 0, index: 0 }).width(chart) == 3
}
