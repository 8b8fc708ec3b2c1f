// These are about beginning a repair, and keeping her place in it.
import test_tabs { BrowserTab, becomes_true, css, open_tab }
import ./helpers { after, heading, place, reopen_with, saved, trail }

with test_tabs

const dropping = ["A cable that twists backward", "Show me: Drop down to it"]

fn at_step_7() -> BrowserTab { after(dropping[..] + ["Step 7: Rework row 38"]) }

fn is_asking(tab: BrowserTab) -> Bool { tab.count(css("dialog")) > 0 }

test "partway through a repair, both buttons ask first, and she can stay" {
  (button, answer) = (each("Remedies", "Start over"), each("Stay", "escape", "reload"))
  tab = at_step_7()
  tab.click(button)
  expect is_asking(tab) and tab.has_text(css("dialog"), "step 7 of 21")

  // So a key that's held down can't leave.
  expect tab.is_focused("Stay")
  match answer {
    "escape" => tab.press("escape")
    "reload" => tab.reload()
    else => tab.click(answer)
  }

  expect not is_asking(tab) and place(tab) == ["Step 7 of 21"] and heading(tab) == "Rework row 38"
}

test "Leave does what the button that asked is for" {
  (button, shown, kept) =
    each(("Remedies", "Row 35, stitches 7–10", 2), ("Start over", "Which motif is it near?", 0))

  tab = at_step_7()
  for label in [button, "Leave"] { tab.click(label) }
  expect heading(tab) == shown and trail(tab).size == kept and tab.is_focused(css("h2"))
}

test "nothing asks at the first step or the last" {
  (step, button, shown) = each(
    ("1", "Remedies", "Row 35, stitches 7–10"),
    ("1", "Start over", "Which motif is it near?"),
    ("21", "Remedies", "Row 35, stitches 7–10"),
    ("21", "Start over", "Which motif is it near?"),
    ("21", "Find another mistake", "Which motif is it near?"),
  )

  tab = after(dropping)
  tab.type("Step", step)
  tab.click(button)
  expect not is_asking(tab) and heading(tab) == shown
}

test "staying keeps the step that another tab has moved on to" {
  tab = at_step_7()
  tab.click("Remedies")
  open_tab("/").click("Next")
  tab.click("Stay")
  expect becomes_true(2s, () => place(tab) == ["Step 8 of 21"])
}

// The names of all the controls that Tab reaches, so that one that's added later is tried too.
fn controls(tab: BrowserTab) -> List<Text> {
  var names = List<Text>()
  tab.reload()
  loop {
    tab.press("tab")
    if tab.count(css(":focus")) == 0 or names.has(tab.name_of(css(":focus"))) { return names }
    names.push(tab.name_of(css(":focus")))
  }
}

test "no single press of any control loses her place partway through a repair" {
  set_time_limit(3m)
  (remedy, step, steps) = each(
    ("Cover it", 2, 4),
    ("Cover it", 3, 4),
    ("Drop down to it", 2, 7),
    ("Unravel whole rows", 5, 6),
  )

  tab = after(["A red spot on an alpaca"])
  tab.type("Rows knitted", "20")
  tab.click("Show me: {remedy}")
  tab.type("Step", "{step}")
  names = controls(tab)
  expect names.has("Start over") and names.has("Step {steps}: Count, and carry on")

  // Backward, since "All the steps" folds away the controls after it.
  for name in names.reversed() {
    tab.click(name)

    // These are for going to another step, and she can go straight back.
    if name is "Back" | "Next" or name.starts_with("Step") { tab.type("Step", "{step}") }
    tab.press("escape")
    expect (name, place(tab)) == (name, ["Step {step} of {steps}"])
  }
}

test "of all the controls beside a ruled-out drop, only “Drop anyway” begins it" {
  set_time_limit(3m)
  tab = after(["A dropped stitch under a plait"])
  before = saved(tab) else panic("the session is saved")
  var beginning = List<Text>()
  for name in controls(tab) {
    reopen_with(tab, before)
    tab.click(name)
    if tab.count(css(".context"), showing: "Drop down to it") > 0 { beginning.push(name) }
  }

  expect beginning == ["Drop anyway"]
}
