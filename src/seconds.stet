// Timestamps as decimal seconds. They're never floats, which can't hold today's date to the
// nanosecond.

pub const second = 1_000_000_000
const max_places = 9

// The value of a timestamp's last digit, in nanoseconds.
pub type Resolution = Int where 1 <= it <= second

pub data Timestamp { nanos: Int, resolution: Resolution }

fn is_digits(text: Str) -> Bool {
  not text.is_empty() and text.bytes.all(byte => byte.is_digit())
}

// Reads a number such as 1700000000.25, and drops any digits past the nanosecond. Returns none if
// it's not such a number, or if its nanoseconds don't fit in an Int.
pub fn parse(text: Str) -> Timestamp? {
  (whole, fraction) = text.trim_prefix("-").cut('.')
  if not is_digits(whole) { return none }
  var nanos = i128(try whole.to_int()) * second, resolution = second
  if fraction is some(digits) {
    if not is_digits(digits) { return none }
    for digit in digits.bytes.first_items(max_places) {
      resolution /= 10
      nanos += Int(digit - '0') * resolution
    }
  }

  Timestamp { nanos: try Int.of(if text.starts_with("-") { -nanos } else { nanos }), resolution }
}

// Writes `units` with `places` of its digits after the point.
pub fn fixed_point(units: i128, places: Int) -> Text {
  digits = units.abs().text().pad_start(places + 1, '0')
  point = digits.size - places
  sign = if units < 0 { "-" } else { "" }
  "{sign}{digits[..point]}.{digits[point..]}"
}

// Writes a time exactly, with no trailing zeros.
pub fn format(nanos: Int) -> Text { fixed_point(nanos, max_places).without_trailing_zeros() }
