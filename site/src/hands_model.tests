// A slow model of a knitter who does just what the words say, and never sees the steps behind them.
import ./advice { Diagnosis, Remedy }
import ./chart { Chart, Place }
import ./directions { Direction, directions_for }
import ./notation { read_chart }
import ./repair { repairs_at }
import ./samples { Sample }
import ./sketch { sketched_chart }
import ./stitch { Kind }

// `held` is the loops on a spare needle or a lifeline. `to_slip` is how many stitches lie between
// the needle's tip, where the working yarn is, and the nearer marker. `pinned` counts loops, and
// `rows_with_pins` counts where the pins themselves are still in.
data Hands {
  needle: Int,
  other_needle: Int = 0,
  held: Int = 0,
  pinned: Int = 0,
  rows_with_pins: Int = 0,
  markers: Int = 0,
  lifelines: Int = 0,
  to_slip: Int = 0,
}

fn Hands.follow(edit self, direction: Direction, rows_knitted: Int) {
  text = direction.text

  // If she's sent off to another mistake, she needs a way to pin it, and must leave nothing behind.
  if text.cut_text("pin that one") is (before, some(_)) {
    expect before.contains("press “Remedies”") and not before.contains("scrap yarn")
    expect self == Hands { needle: @needle }
  }

  if number_after(text, "put one marker ") is some(right) {
    left = number_after(text, ", and another ") else panic("markers come in pairs")
    @markers += 2
    @to_slip = if rows_knitted % 2 == 0 { right } else { left }
  }

  if text.contains("Slip stitches to your other needle") {
    (@needle, @other_needle) = (@needle - @to_slip, @other_needle + @to_slip)
  }

  @needle -= number_after(text, "Slide the ") else number_after(text, "Slide all ") else 0
  @held += number_after(text, "Put the ") else number_after(text, "one leg of all ") else 0
  for note in direction.notes { @pinned += loops_after(note, "pin ") }
  unpinned = loops_after(text, "pins, add ")
  (@pinned, @held) = (@pinned - unpinned, @held + unpinned)
  @rows_with_pins += direction.notes.size
  if text.contains("Take those pins out") { @rows_with_pins -= 1 }

  if text.contains("scrap yarn through") { @lifelines += 1 }
  if text.contains("as far as the lifeline") { expect @lifelines == 1 }
  if text.contains("pull the lifeline out") { @lifelines -= 1 }

  if not direction.pattern.is_empty() {
    (taken, made) = loops_in(direction.pattern)
    edit waiting = if text.contains("loose strand") { @held } else { @needle }
    expect waiting == taken
    waiting = made
  }

  if number_after(text, "Slip the ") is some(count) {
    (@held, @needle) = (@held - count, @needle + count)
  }

  if text.contains("take off both markers") { @markers -= 2 }
  if text.contains("slip back any stitches that you moved") {
    (@needle, @other_needle, @to_slip) = (@needle + @other_needle, 0, 0)
  }

  expect [@needle, @held, @pinned, @rows_with_pins, @markers, @lifelines].all(count => count >= 0)
}

// "The loop" is one, and a marker "at" an edge is no stitches in from it.
fn number_after(text: Str, phrase: Str) -> Int? {
  (word, _) = (try text.cut_text(phrase).1).cut(' ')
  match word {
    "loop" => 1
    "at" => 0
    else => word.to_int()
  }
}

// Adds up such as "1 loop on the right and 2 loops on the left".
fn loops_after(text: Str, phrase: Str) -> Int {
  rest = text.cut_text(phrase).1 else return 0
  rest.split(' ').list().filter_map(word => word.to_int()).sum()
}

// The loops that a written pattern takes and makes.
fn loops_in(pattern: Str) -> (Int, Int) {
  var taken = 0, made = 0, repeat_from = (0, 0)
  for item in pattern.split_text(", ") {
    if item.starts_with("(") { repeat_from = (taken, made) }
    (term, times) = (item.strip_prefix("(") else item).cut_text(") × ")
    (takes, makes) = loops_of_term(term)
    (taken, made) = (taken + takes, made + makes)
    more = (times?.to_int() else 1) - 1
    (taken, made) = (taken + more * (taken - repeat_from.0), made + more * (made - repeat_from.1))
  }

  (taken, made)
}

fn loops_of_term(term: Str) -> (Int, Int) {
  if term.cut(' ').0[1..].to_int() is some(count) { return (count, count) }
  kind = Kind.all.last_where(it => term.starts_with(it.short)) else panic("{term} isn't a stitch")
  (kind.takes, kind.makes)
}

fn hands_after(diagnosis: Diagnosis, remedy: Remedy) -> Hands {
  var hands = Hands { needle: diagnosis.counted }
  for direction in directions_for(diagnosis, remedy) {
    hands.follow(direction, diagnosis.chart.rows.size)
  }

  hands
}

fn follow_every_repair(chart: Chart, fault: Place, counted: u8?) {
  for (diagnosis, remedy) in repairs_at(chart, fault, counted: counted.map(count => Int(count))) {
    expect diagnosis.counted >= 0
    expect hands_after(diagnosis, remedy) == Hands { needle: chart.needle_count() }
  }
}

test "any repair, done just as its words say, leaves the chart's count and nothing else in" (
  sample: Sample,
  rows: u8,
  pick: u16,
  counted: u8?,
) {
  whole = sample.piece().chart
  chart = whole.first_rows(whole.rows.size - Int(rows) % whole.rows.size)

  // Picks lean toward small numbers, so these count down from the needle, where most can be
  // dropped.
  places = chart.places().reversed()
  fault = places[Int(pick) % places.size]
  follow_every_repair(chart, fault, counted)
}

test "any repair of her own pattern leaves the chart's count and nothing else in" (
  seed: u32,
  counted: u8?,
) {
  chart = sketched_chart(seed)
  for fault in chart.places() { follow_every_repair(chart, fault, counted) }
}

test "the pins that a cable needs are taken out again" {
  diagnosis = Diagnosis(read_chart("..RRRR.\n......."), Place { row: 0, index: 2 }, :bump, none)
  expect hands_after(diagnosis, :drop) == Hands { needle: 7 }
}
