import ./advice { Remedy }
import ./chart { Chart, Place }
import ./helpers { edge_words }
import ./mistake { Look }
import ./notation { read_chart }
import ./repair { repairs_at, steps_for }
import ./samples { Sample }
import ./sketch { sketched_chart }
import ./stitch { Kind }

pub fn directions_for(diagnosis: Diagnosis, remedy: Remedy) -> List<Direction> {
  steps_for(diagnosis, remedy).map(step => direction_for(step, diagnosis))
}

fn on(picture: Str, row: Int, index: Int, look: Look) -> Diagnosis {
  Diagnosis(read_chart(picture), Place { row, index }, look, none)
}

test "the directions say which loops to pin, and when to take them back" {
  all = directions_for(on("..RRRR.\n.......", 0, 2, :bump), :drop)
  expect all[0].text.contains(
    "1 stitch in from the right edge, and another 2 stitches in from the left"
  )
  expect all[1].notes == ["As you undo row 2, pin 1 loop on the right and 2 loops on the left."]
  expect all[2].text
    == "Put the loop of the cast-on edge at the foot of the ladder on a spare needle."
  expect all[4].text.starts_with(
    "From this row's pins, add 1 loop on the right and 2 loops on the left"
  )
  expect all.map(it => it.pattern) == ["", "", "", "k1", "2/2 RC", "", ""]
}

test "a missing eyelet has nothing to drop and nothing to catch" {
  all = directions_for(on("....\n./o.\n....", 1, 1, :missed_increase), :drop)
  expect all[0].text.contains("The markers meet")
  expect all[1].text.starts_with("Spread the gap open")
  expect all[2].title == "Take a spare needle" and all[3].pattern == "yo"
}

test "a patch is at the edge if any of its rows is" {
  (picture, index, is_at_edge) = each(
    ("......\n..RRRR\n......", 2, true),
    ("......\nRRRR..\n......", 3, true),
    ("......\n.RRRR.\n......", 2, false),
    ("...o\n ...", 0, true),
    ("o...\n ...", 2, true),
  )

  letting_down = directions_for(on(picture, 0, index, :bump), :drop)[1]
  expect letting_down.text.contains(edge_words) == is_at_edge
}

test "even rows are reknitted from the wrong side, but reworked from the right side" {
  diagnosis = on("#..--\n.....", 0, 0, :bump)
  expect directions_for(diagnosis, :unravel)[4].pattern == "p1 red, p2 cream, k2 cream"
  expect directions_for(diagnosis, :drop)[4].pattern == "p1 cream"
}

fn in_the_round(picture: Str, row: Int, index: Int, look: Look) -> Diagnosis {
  var chart = Chart(is_round: true)
  for each in read_chart(picture).rows { chart.add(each) }
  Diagnosis(chart.first_rows(chart.rows.size), Place { row, index }, look, none)
}

test "in the round, every row is reknitted from the right side" {
  rows = directions_for(in_the_round("\\o--\n....", 0, 0, :bump), :unravel)[3..5]
  expect rows.map(it => it.pattern) == ["k4", "p2, yo, ssk"]
  expect rows.all(it => it.text == "Work this row with the right side facing you.")
}

test "in the round, markers are counted from its start and end, and there are no long loops" {
  (index, markers) = each(
    (0, "one marker at the start of the round, and another 3 stitches from its end."),
    (1, "one marker 1 stitch from the start of the round, and another 2 stitches from its end."),
    (3, "one marker 3 stitches from the start of the round, and another at its end."),
  )

  all = directions_for(in_the_round("....\n....\n....", 1, index, :dropped), :drop)
  expect all[0].text.contains(markers)
  expect all.all(it => not it.text.contains("edge"))
}

test "after the sleeve's red row, she's told to go back to cream" {
  sleeve = Diagnosis(Sample.sleeve.piece().chart, Place { row: 10, index: 4 }, :bump, none)
  expect directions_for(sleeve, :unravel)[3..5].map(it => it.pattern) == ["k24 red", "p24 cream"]
}

test "any mistake in a sample has directions that end on the chart's count" (
  sample: Sample,
  rows: u8,
  pick: u16,
  counted: u8?,
) {
  whole = sample.piece().chart
  chart = whole.first_rows(Int(rows) % whole.rows.size + 1)
  places = chart.places()
  fault = places[Int(pick) % places.size]
  for (diagnosis, remedy) in repairs_at(chart, fault, counted: counted.map(count => Int(count))) {
    all = directions_for(diagnosis, remedy)
    expect all[all.size - 1].text.contains(" {chart.needle_count()} stitches")
    expect all.all(it => not it.text.contains(" -"))
  }
}

// A slow model of a knitter who does just what the words say, and never sees the steps behind them.
// `held` is the loops on a spare needle or a lifeline. `to_slip` is how many stitches lie between
// the needle's tip, where the working yarn is, and the nearer marker. `pinned` counts loops, and
// `rows_with_pins` counts where the pins themselves are still in.
data Hands {
  needle: Int,
  other_needle: Int = 0,
  held: Int = 0,
  pinned: Int = 0,
  rows_with_pins: Int = 0,
  markers: Int = 0,
  lifelines: Int = 0,
  to_slip: Int = 0,
}

fn Hands.follow(edit self, direction: Direction, rows_knitted: Int) {
  text = direction.text

  // If she's sent off to another mistake, she needs a way to pin it, and must leave nothing behind.
  if text.cut_text("pin that one") is (before, some(_)) {
    expect before.contains("press “Remedies”") and not before.contains("scrap yarn")
    expect self == Hands { needle: @needle }
  }

  if number_after(text, "put one marker ") is some(right) {
    left = number_after(text, ", and another ") else panic("markers come in pairs")
    @markers += 2
    @to_slip = if rows_knitted % 2 == 0 { right } else { left }
  }

  if text.contains("Slip stitches to your other needle") {
    (@needle, @other_needle) = (@needle - @to_slip, @other_needle + @to_slip)
  }

  @needle -= number_after(text, "Slide the ") else number_after(text, "Slide all ") else 0
  @held += number_after(text, "Put the ") else number_after(text, "one leg of all ") else 0
  for note in direction.notes { @pinned += loops_after(note, "pin ") }
  unpinned = loops_after(text, "pins, add ")
  (@pinned, @held) = (@pinned - unpinned, @held + unpinned)
  @rows_with_pins += direction.notes.size
  if text.contains("Take those pins out") { @rows_with_pins -= 1 }

  if text.contains("scrap yarn through") { @lifelines += 1 }
  if text.contains("as far as the lifeline") { expect @lifelines == 1 }
  if text.contains("pull the lifeline out") { @lifelines -= 1 }

  if not direction.pattern.is_empty() {
    (taken, made) = loops_in(direction.pattern)
    edit waiting = if text.contains("loose strand") { @held } else { @needle }
    expect waiting == taken
    waiting = made
  }

  if number_after(text, "Slip the ") is some(count) {
    (@held, @needle) = (@held - count, @needle + count)
  }

  if text.contains("take off both markers") { @markers -= 2 }
  if text.contains("slip back any stitches that you moved") {
    (@needle, @other_needle, @to_slip) = (@needle + @other_needle, 0, 0)
  }

  expect [@needle, @held, @pinned, @rows_with_pins, @markers, @lifelines].all(count => count >= 0)
}

// "The loop" is one, and a marker "at" an edge is no stitches in from it.
fn number_after(text: Str, phrase: Str) -> Int? {
  (word, _) = (try text.cut_text(phrase).1).cut(' ')
  match word {
    "loop" => 1
    "at" => 0
    else => word.to_int()
  }
}

// Adds up such as "1 loop on the right and 2 loops on the left".
fn loops_after(text: Str, phrase: Str) -> Int {
  rest = text.cut_text(phrase).1 else return 0
  rest.split(' ').list().filter_map(word => word.to_int()).sum()
}

// The loops that a written pattern takes and makes.
fn loops_in(pattern: Str) -> (Int, Int) {
  var taken = 0, made = 0, repeat_from = (0, 0)
  for item in pattern.split_text(", ") {
    if item.starts_with("(") { repeat_from = (taken, made) }
    (term, times) = (item.strip_prefix("(") else item).cut_text(") × ")
    (takes, makes) = loops_of_term(term)
    (taken, made) = (taken + takes, made + makes)
    more = (times?.to_int() else 1) - 1
    (taken, made) = (taken + more * (taken - repeat_from.0), made + more * (made - repeat_from.1))
  }

  (taken, made)
}

fn loops_of_term(term: Str) -> (Int, Int) {
  if term.cut(' ').0[1..].to_int() is some(count) { return (count, count) }
  kind = Kind.all.last_where(it => term.starts_with(it.short)) else panic("{term} isn't a stitch")
  (kind.takes, kind.makes)
}

fn hands_after(diagnosis: Diagnosis, remedy: Remedy) -> Hands {
  var hands = Hands { needle: diagnosis.counted }
  for direction in directions_for(diagnosis, remedy) {
    hands.follow(direction, diagnosis.chart.rows.size)
  }

  hands
}

fn follow_every_repair(chart: Chart, fault: Place, counted: u8?) {
  for (diagnosis, remedy) in repairs_at(chart, fault, counted: counted.map(count => Int(count))) {
    expect diagnosis.counted >= 0
    expect hands_after(diagnosis, remedy) == Hands { needle: chart.needle_count() }
  }
}

test "any repair, done just as its words say, leaves the chart's count and nothing else in" (
  sample: Sample,
  rows: u8,
  pick: u16,
  counted: u8?,
) {
  whole = sample.piece().chart
  chart = whole.first_rows(whole.rows.size - Int(rows) % whole.rows.size)

  // Picks lean toward small numbers, so these count down from the needle, where most can be
  // dropped.
  places = chart.places().reversed()
  fault = places[Int(pick) % places.size]
  follow_every_repair(chart, fault, counted)
}

test "any repair of her own pattern leaves the chart's count and nothing else in" (
  seed: u32,
  counted: u8?,
) {
  chart = sketched_chart(seed)
  for fault in chart.places() { follow_every_repair(chart, fault, counted) }
}

test "whatever she has counted, no step has her do something with none of a thing" (seed: u32) {
  chart = sketched_chart(seed)
  for fault in chart.places() {
    for counted in [none, some(0), some(1)] {
      for (diagnosis, remedy) in repairs_at(chart, fault, counted: counted) {
        texts = directions_for(diagnosis, remedy).flat_map(it => it.notes + [it.text])
        expect texts.filter(text => text.contains(" 0 ")) == []
      }
    }
  }
}

test "the pins that a cable needs are taken out again" {
  expect hands_after(on("..RRRR.\n.......", 0, 2, :bump), :drop) == Hands { needle: 7 }
}
