// These are about a missed increase or yarn over, which the rows above were worked without.
import test_tabs { wait }
import ./helpers {
  after, card, cards, choose, count_needle, heading, mistake_in, pinned, reopen_changed, tap_box,
}

with test_tabs

const ruled_out = "Drop down to it The rows above were worked without that stitch, so there's no "
  + "telling which loops would come free."

const missed_eyelet = [
  "Lace diamonds",
  "A missing hole",
  "The upper right diamond",
  "Where it widens",
  "Row 43",
  "Stitch 13",
]

test "a missed yarn over under decreases is unraveled, whatever the count" {
  tab = after(missed_eyelet)
  for count in ["46", "45", ""] {
    count_needle(tab, count)
    expect card(tab, "Drop down to it") == ruled_out
    expect cards(tab, :advised) == [
      "Unravel whole rows Advised Take out 8 rows, and reknit 384 stitches. About 30 min. Show me",
    ]
  }
}

test "a missed increase under decreases can't be dropped to, in a wide patch or a narrow one" {
  (row, column, stitch) =
    each((27, 26, "Row 27, stitches 25–27"), (33, 29, "Row 33, stitches 29–30"))
  tab = pinned(row, column, "A missing hole")
  expect heading(tab) == stitch and card(tab, "Drop down to it") == ruled_out
}

test "a missed yarn over is dropped to until a decrease is worked above it" {
  tab = after(missed_eyelet)
  tab.type("Rows knitted", "44")
  expect card(tab, "Drop down to it")
    == "Drop down to it Advised Let down 1 column, and rework 2 stitches. About 3 min. Show me"
}

test "a ladder in the same place is still dropped to" {
  tab = pinned(43, 14, "A ladder")
  expect heading(tab) == "Row 43, stitch 13"
  expect card(tab, "Drop down to it").starts_with("Drop down to it Advised")
}

test "a decrease, a cable or an increase rules dropping out, if it's over a missed yarn over" {
  (row_3, dropping) = each(
    ("k3, k2tog, k3", ruled_out),
    ("k2, 2/2 RC, k2", ruled_out),
    ("k3, kfb, k4", ruled_out),
    (
      "k6, k2tog",
      "Drop down to it Advised Let down 1 column, and rework 4 stitches. About 4 min. Show me",
    ),
  )

  pattern = "Cast on 7 / Row 1: k3, yo, k4 / Row 2: p to end / Row 3: {row_3} / Row 4: p to end"
  tab = mistake_in(pattern, 1, 4, "A missing hole")
  expect heading(tab) == "Row 1, stitch 4" and card(tab, "Drop down to it") == dropping
}

test "a missed kfb under increases and plain stitches is dropped to" {
  tab = after([])
  choose(tab, "Sleeve")
  wait(1s)
  tap_box(tab, 13, 6)
  tab.click("A missing hole")
  expect heading(tab) == "Row 13, stitches 2–3"
  expect card(tab, "Drop down to it")
    == "Drop down to it Advised Let down 6 columns, and rework 108 stitches. About 40 min. Show me"
}

test "a drop that's saved, and has since been ruled out, opens at the remedies" {
  tab = after(missed_eyelet[..] + ["Show me: Unravel whole rows", "Next"])
  reopen_changed(tab, `"unravel"`, `"drop"`)
  if each(false, true) {
    reopen_changed(tab, `"is_overruled":false`, `"is_overruled":true`)
  }

  expect heading(tab) == "Row 43, stitch 13" and card(tab, "Drop down to it") == ruled_out
}
