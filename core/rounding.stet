// Prints an interval's numbers to so many decimal places.

import ./direction { Direction }

// Rounds to the nearest. A number that rounds to zero has no minus sign.
pub fn nearest(number: F64, places: Int) -> Text {
  require 0 <= places <= 100

  text = number.to_fixed(places)
  if text.starts_with("-") and text.to_float() == 0.0 { return text.trim_prefix("-") }
  text
}

// Rounds in `direction`, unless the nearest text reads back as the very same number.
pub fn outward(limit: F64, direction: Direction, places: Int) -> Text {
  require 0 <= places <= 100

  text = nearest(limit, places)
  if not limit.is_finite() { return text }
  printed = text.to_float() else panic("a finite number's text reads back")
  match direction {
    :below if printed > limit => add_to_last_place(text, -1, places)
    :above if printed < limit => add_to_last_place(text, 1, places)
    else => text
  }
}

// This works on the digits, since an F64's sum would be rounded again, and could end up inside the
// limit.
fn add_to_last_place(text: Str, step: Int, places: Int) -> Text {
  units = text.replace(".", "").to_int() else panic("a text of over 17 digits reads back exactly")
  moved = units + step
  sign = if moved < 0 { "-" } else { "" }
  digits = moved.abs().zero_pad(places + 1)
  if places == 0 { return "{sign}{digits}" }
  "{sign}{digits.first_bytes(digits.size - places)}.{digits.last_bytes(places)}"
}
