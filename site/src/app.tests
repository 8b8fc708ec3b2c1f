import test_tabs { becomes_true, css, open_tab }
import ./helpers {
  after, backward_cable, card_titles, choose, count_field, heading, reopen_changed, reopen_with,
}

test "the sample is drawn as knitting or as a chart" with test_tabs {
  tab = open_tab("/")
  expect tab.count(css("#knitting path.knits")) == 4 and tab.count(css("#knitting path.boxes")) == 0
  tab.click("As charted")
  expect tab.count(css("#knitting path.knits")) == 0 and tab.count(css("#knitting path.boxes")) == 4
}

test "choosing the sleeve starts afresh on its own chart" with test_tabs {
  tab = after(["Alpacas"])
  tab.type("Rows knitted", "45")
  choose(tab, "Sleeve")
  expect tab.texts(css(".choice b")) == ["Plait", "Seed stitch", "Mountains", "Ribbed cuff"]
  expect tab.value("Rows knitted") == "40" and tab.count(css(".needle .wrap")) == 34

  // The crossing in row 27 widens to 8 loops in row 31, and to 10 and 12 in rows 35 and 39.
  for label in ["Plait", "A backward cable", "In the middle", "Row 27", "Stitches 12–15"] {
    tab.click(label)
  }

  expect tab.texts(css(".patch-size dd")) == ["14", "12", "112"]
}

test "her place in a repair outlasts a reload, and is the same in another tab" with test_tabs {
  tab = after(backward_cable)
  tab.click("Show me: Drop down to it")
  tab.type("Step", "6")
  tab.reload()
  expect heading(tab) == "Rework row 37"
  other = open_tab("/")
  other.click("Next")
  expect becomes_true(2s, () => heading(tab) == "Rework row 38")
}

test "a count that's typed in one tab is in the field of another" with test_tabs {
  tab = after(backward_cable)
  other = open_tab("/")
  tab.type(count_field, "45")
  expect becomes_true(2s, () => other.value(count_field) == "45")
  other.type(count_field, "47")
  expect becomes_true(2s, () => tab.value(count_field) == "47")
}

test "a saved session can't bring back a remedy that isn't on offer" with test_tabs {
  tab = after(backward_cable)
  tab.click("Show me: Drop down to it")
  reopen_changed(tab, `"drop"`, `"cover"`)
  expect heading(tab) == "Row 35, stitches 7–10"
}

test "her place in one repair doesn't start another partway through" with test_tabs {
  tab = after(backward_cable)
  tab.click("Show me: Drop down to it")
  tab.type("Step", "6")

  // Saved answers fit more stitches than they did, once a new version has widened their look.
  reopen_changed(tab, `"miscrossed"`, `"twisted"`)
  for label in ["Row 33", "Stitches 5–7", "Stitch 5"] { tab.click(label) }
  expect heading(tab) == "Row 33, stitch 5"
}

test "a saved session that makes no sense still leaves a page that works" with test_tabs {
  tab = after([])
  reopen_with(tab, "knit one, purl one")
  expect heading(tab) == "Which motif is it near?"
  reopen_with(tab, `{"rows": -3}`)
  expect tab.value("Rows knitted") == "1"
}

test "pressing things at random never breaks the page" with test_tabs {
  set_time_limit(3m)
  after([]).run_random_steps(60)
}

test "the examples are what they say, and each has its own remedy" with test_tabs {
  tab = after(["A red spot on an alpaca"])
  expect tab.has_text(css(".story"), "a knit stitch in cream")
  expect card_titles(tab, :advised) == ["Cover it Advised"]
  tab.click("Start over")
  tab.click("A cable that twists backward")
  expect card_titles(tab, :advised) == ["Drop down to it Advised"]
  tab.click("Start over")
  tab.click("A dropped stitch under a plait")
  expect card_titles(tab, :advised) == ["Unravel whole rows Advised"]
}

test "the chart's key has just the symbols that it uses" with test_tabs {
  tab = after(["As charted", "Key to the chart"])
  expect tab.count(css(".key li")) == 13
  choose(tab, "Sleeve")
  expect tab.texts(css(".key b")) == ["k", "p", "k1 tbl", "kfb", "2/2 RC", "2/2 LC"]
}

test "each screen fits a phone" with test_tabs {
  tab = after([])
  tab.resize(360, 700)
  for label in backward_cable[..] + ["Show me: Drop down to it", "Next"] {
    tab.click(label)
    expect not tab.overflows_horizontally(css("html"))
      and not tab.overflows_horizontally(css(".panel"))
  }
}
