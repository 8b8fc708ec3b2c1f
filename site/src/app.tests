import test_tabs { css, open_tab }
import ./helpers { after }

test "the sample is drawn as knitting or as a chart" with test_tabs {
  tab = open_tab("/")
  expect tab.count(css("#knitting path.knits")) == 4 and tab.count(css("#knitting path.boxes")) == 0
  tab.click("As charted")
  expect tab.count(css("#knitting path.knits")) == 0 and tab.count(css("#knitting path.boxes")) == 4
}

test "choosing the sleeve starts afresh on its own chart" with test_tabs {
  tab = after(["Alpacas"])
  tab.type("Rows knitted", "45")
  tab.type("What you're knitting", "Sleeve")
  expect tab.texts(css(".choice b")) == ["Plait", "Seed stitch", "Mountains", "Ribbed cuff"]
  expect tab.value("Rows knitted") == "40" and tab.count(css(".needle .wrap")) == 34

  // The crossing in row 27 widens to 8 loops in row 31, and to 10 and 12 in rows 35 and 39.
  for label in ["Plait", "A backward cable", "In the middle", "Row 27", "Stitches 12–15"] {
    tab.click(label)
  }

  expect tab.texts(css(".patch-size dd")) == ["14", "12", "112"]
}
