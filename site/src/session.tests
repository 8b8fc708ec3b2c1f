// These are about what the page saves, and how it opens on that.
import test_tabs { becomes_true, css, open_tab }
import ./helpers {
  after, backward_cable, braided_pattern, count_field, heading, place, reopen_changed, reopen_with,
  saved,
}

with test_tabs

test "her place in a repair outlasts a reload, and is the same in another tab" {
  tab = after(backward_cable)
  tab.click("Show me: Drop down to it")
  tab.type("Step", "6")
  tab.reload()
  expect heading(tab) == "Rework row 37"
  other = open_tab("/")
  other.click("Next")
  expect becomes_true(2s, () => heading(tab) == "Rework row 38")
}

test "a saved session can't bring back a remedy that isn't on offer" {
  tab = after(backward_cable)
  tab.click("Show me: Drop down to it")
  reopen_changed(tab, `"drop"`, `"cover"`)
  expect heading(tab) == "Row 35, stitches 7–10"
}

test "her place in one repair doesn't start another partway through" {
  tab = after(backward_cable)
  tab.click("Show me: Drop down to it")
  tab.type("Step", "6")

  // Saved answers fit more stitches than they did, once a new version has widened their look.
  reopen_changed(tab, `"miscrossed"`, `"twisted"`)
  for label in ["Row 33", "Stitches 5–7", "Stitch 5"] { tab.click(label) }
  expect heading(tab) == "Row 33, stitch 5"
}

test "a saved session that makes no sense still leaves a page that works" {
  tab = after([])
  reopen_with(tab, "knit one, purl one")
  expect heading(tab) == "Which motif is it near?"
  reopen_with(tab, `{"rows": -3}`)
  expect tab.value("Rows knitted") == "1"
}

test "a repair that was saved before there were patterns opens at its step" {
  tab = after([])
  pin = `{"topic":"stitch","label":"Row 35, stitches 7–10","clue":{"at":{"row":34,"index":6}}}`
  look = `{"topic":"look","label":"A backward cable","clue":{"looks":"miscrossed"}}`
  progress = `"progress":{"remedy":"drop","step":6}`
  reopen_with(tab, "\{\"sample\":\"front\",\"answers\":[{pin},{look}],{progress}\}")
  expect place(tab) == ["Step 7 of 21"] and heading(tab) == "Rework row 38"
}

test "a repair that was saved before she could overrule opens at its step" {
  (rows, remedy, shown) = each((26, "drop", "Step 8 of 13"), (32, "unravel", "Step 8 of 18"))
  tab = after([])
  pin = `{"topic":"stitch","label":"Row 19, stitches 15–18","clue":{"at":{"row":18,"index":8}}}`
  look = `{"topic":"look","label":"A backward cable","clue":{"looks":"miscrossed"}}`
  own = "\"pattern\":\"{braided_pattern.replace(" / ", `\n`)}\",\"is_own\":true,\"rows\":{rows}"
  progress = "\"progress\":\{\"remedy\":\"{remedy}\",\"step\":7\}"
  reopen_with(tab, "\{\"sample\":\"front\",{own},\"answers\":[{pin},{look}],{progress}\}")
  expect place(tab) == [shown] and tab.has_text(css(".context"), "row 19, stitches 15–18")
}

const overruled_drop = `{"sample":"sleeve","pattern":"","is_own":false,"answers":[{"topic":"stitch","label":"Row 17, stitch 13","clue":{"at":{"row":16,"index":12}}},{"topic":"look","label":"A ladder","clue":{"looks":"dropped"}}],"counted":33,"typed_count":" 033","progress":{"remedy":"drop","step":6,"is_overruled":true}}`

test "an overruled drop opens at its step, with her count just as she typed it" {
  tab = after([])
  reopen_with(tab, overruled_drop)
  expect place(tab) == ["Step 7 of 29"] and heading(tab) == "Rework row 20"
  for label in ["Remedies", "Leave"] { tab.click(label) }
  expect tab.value(count_field) == " 033" and tab.is_enabled("Drop anyway")

  // It's saved in the same form again.
  for label in ["Drop anyway", "Step 7: Rework row 20"] { tab.click(label) }
  expect saved(tab) == overruled_drop
}
