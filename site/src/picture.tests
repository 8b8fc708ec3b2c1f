// These are about what the picture shows before a repair begins.
import test_tabs { css, open_tab }
import ./helpers { after, ladder_in_row_35, pinned }

with test_tabs

test "the sample is drawn as knitting or as a chart" {
  tab = open_tab("/")
  expect tab.count(css("#knitting path.knits")) == 4 and tab.count(css("#knitting path.boxes")) == 0
  tab.click("As charted")
  expect tab.count(css("#knitting path.knits")) == 0 and tab.count(css("#knitting path.boxes")) == 4
}

test "the zones in the picture are where their choices are" {
  tab = after(["As charted", "Rope cables", "A backward cable"])
  expect tab.texts(css(".tag")) == ["A", "B"]
  expect tab.attribute(css(".zone:first-of-type"), "x") == "-1800"
  expect tab.attribute(css(".zone:last-of-type"), "x") == "-400"
}

test "pointing at a choice lights up its stitches, and no others" {
  tab = after(["As charted", "Rope cables", "A backward cable"])
  boxes = css(".lit .boxes")
  expect (tab.attribute(boxes, "d") else "").bytes.count(letter => letter == 'M') == 8
  tab.hover("The right cable")
  expect tab.attribute(boxes, "d")
    == [870, 1050, 1230, 1410].map(y => "M-240 -{y}v30h-160v-30z").join("")
}

test "the picture pins the stitch, outlines its patch and shows the needle as it is" {
  tab = pinned(49, 5, "A ladder")
  tab.click("As charted")
  expect tab.attribute(css(".pin"), "transform") == "translate(-180 -1455)"
  expect tab.attribute(css(".outline"), "points")
    == "-160 -1440, -160 -1470, -160 -1470, -160 -1500, -200 -1500, -200 -1470, -200 -1470, -200 -1440"
  expect tab.count(css(".rung")) == 1 and tab.count(css(".needle .wrap")) == 46
}

test "a ladder from a crossing is pinned and outlined, with the needle one short" {
  tab = after(ladder_in_row_35)
  for label in ["Stitches 7–10", "As charted"] { tab.click(label) }
  expect tab.attribute(css(".pin"), "transform") == "translate(-320 -1035)"
  outline = tab.attribute(css(".outline"), "points") else ""
  expect outline.starts_with("-240 -1020,") and outline.ends_with(", -400 -1020")
  expect outline.contains("-240 -1500, -400 -1500")
  expect tab.count(css(".rung")) == 1 and tab.count(css(".needle .wrap")) == 46
}
