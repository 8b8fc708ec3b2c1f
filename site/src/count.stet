// Her count of the stitches on her needle.
import unicode

pub const most_counted = 999

pub type Counted = Int where 0 <= it <= most_counted

// A count is just the text in its field, as she typed it. What it means is always read from that.
pub data Count { text: Text = "" }

// A blank means that she hasn't counted.
pub type Reading = blank | number(Counted) | unreadable

pub fn Count.reading(self) -> Reading {
  trimmed = unicode.trim(@text)
  if trimmed.is_empty() { return :blank }
  :number(number_in(trimmed) else return :unreadable)
}

pub fn Count.number(self) -> Counted? {
  if @reading() is :number(counted) { counted } else { none }
}

// The digits can be those of any script.
fn number_in(text: Str) -> Counted? {
  var plain = Text()
  for letter in text.chars {
    if unicode.digit_value(letter) is some(digit) {
      plain.add("{digit}")
    } else {
      plain.push_char(letter)
    }
  }

  Counted.of(try plain.to_int())
}
