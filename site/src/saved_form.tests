fn opened(text: Str) -> Session { json.decode<SavedSession>(text).opened() }

test "any count that was saved as just a number opens as that number" {
  for number in 0..=999 {
    count = opened("\{\"counted\":{number}\}").count
    expect count.number() == number and count.text == "{number}"
  }
}

test "a count is saved as its number and its text, and opens as she typed it" {
  (typed, fields) = each(
    ("", `"typed_count":""`),
    (" ", `"typed_count":" "`),
    ("٤٦", `"counted":46,"typed_count":"٤٦"`),
    ("46 sts", `"typed_count":"46 sts"`),
  )

  text = json.encode(saved_form_of(Session { count: Count { text: typed } }))
  expect text == `{"sample":"front","pattern":"","is_own":false,"answers":[],` + fields + "}"
  expect opened(text).count.text == typed
}
