import test_tabs { css, open_tab }

test "the sample is drawn as knitting or as a chart" with test_tabs {
  tab = open_tab("/")
  expect tab.count(css("#knitting path.knits")) == 4 and tab.count(css("#knitting path.boxes")) == 0
  tab.click("As charted")
  expect tab.count(css("#knitting path.knits")) == 0 and tab.count(css("#knitting path.boxes")) == 4
}
