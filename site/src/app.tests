import test_tabs { css }
import ./helpers { after, backward_cable, card_titles, choose }

test "choosing the sleeve starts afresh on its own chart" with test_tabs {
  tab = after(["Alpacas"])
  tab.type("Rows knitted", "45")
  choose(tab, "Sleeve")
  expect tab.texts(css(".choice b")) == ["Plait", "Seed stitch", "Mountains", "Ribbed cuff"]
  expect tab.value("Rows knitted") == "40" and tab.count(css(".needle .wrap")) == 34

  // The crossing in row 27 widens to 8 loops in row 31, and to 10 and 12 in rows 35 and 39.
  for label in ["Plait", "A backward cable", "In the middle", "Row 27", "Stitches 12–15"] {
    tab.click(label)
  }

  expect tab.texts(css(".patch-size dd")) == ["14", "12", "112"]
}

test "pressing things at random never breaks the page" with test_tabs {
  set_time_limit(3m)
  after([]).run_random_steps(60)
}

test "the examples are what they say, and each has its own remedy" with test_tabs {
  tab = after(["A red spot on an alpaca"])
  expect tab.has_text(css(".story"), "a knit stitch in cream")
  expect card_titles(tab, :advised) == ["Cover it Advised"]
  tab.click("Start over")
  tab.click("A cable that twists backward")
  expect card_titles(tab, :advised) == ["Drop down to it Advised"]
  tab.click("Start over")
  tab.click("A dropped stitch under a plait")
  expect card_titles(tab, :advised) == ["Unravel whole rows Advised"]
}

test "the chart's key has just the symbols that it uses" with test_tabs {
  tab = after(["As charted", "Key to the chart"])
  expect tab.count(css(".key li")) == 13
  choose(tab, "Sleeve")
  expect tab.texts(css(".key b")) == ["k", "p", "k1 tbl", "kfb", "2/2 RC", "2/2 LC"]
}

test "each screen fits a phone" with test_tabs {
  tab = after([])
  tab.resize(360, 700)
  for label in backward_cable[..] + ["Show me: Drop down to it", "Next"] {
    tab.click(label)
    expect not tab.overflows_horizontally(css("html"))
      and not tab.overflows_horizontally(css(".panel"))
  }
}
