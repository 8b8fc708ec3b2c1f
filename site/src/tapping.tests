// These are about what a tap in the picture does.
import test_tabs { BrowserTab, css, wait }
import ./helpers { after, heading, tap_box, trail }

with test_tabs

const alpaca_row: List<Text> = [
  "Alpacas",
  "Wrong color",
  "The far right alpaca",
  "Level with its neck",
  "Cream",
  "Row 19",
]

const cables: List<Text> = ["Rope cables", "A backward cable"]
const second_twist: List<Text> = ["Rope cables", "A ladder", "The right cable", "The second twist"]

// Gives these answers, and lets the picture come to rest.
fn asked(answers: [Text]) -> BrowserTab {
  tab = after(answers.map(it => it[..]))
  wait(1s)
  tab
}

fn tag(letter: Str) -> Text { css(".tag", text: letter) }

test "tapping a letter gives its answer, and keeps the earlier ones" {
  (answers, letter, answer, next): (List<Text>, Str, Text, Str) = each(
    (alpaca_row, "A", "Stitch 9", "Row 19, stitch 9"),
    (cables, "A", "The left cable", "How far up?"),
    (second_twist, "E", "Row 34", "Which stitch is it?"),
  )

  tab = asked(answers)
  tab.click(tag(letter))
  expect trail(tab) == answers + [answer] and heading(tab) == next
}

test "a tap beside the letters pins the stitch that's there" {
  tab = asked(alpaca_row)
  tap_box(tab, 18, 9)
  expect trail(tab) == ["Row 18, stitch 9", "Wrong color"]
}
