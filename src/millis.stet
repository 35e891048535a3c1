// Times and lengths in whole milliseconds, and how producers write them.

// The largest whole number that every JSON reader keeps exact. It's about 285,000 years.
pub const max_millis = (1 << 53) - 1

pub type Millis = Int where 0 <= it <= max_millis

const second = 1000
const minute = 60 * second
pub const hour = 60 * minute

pub table BadTime | message: Str {
  malformed       | "expected a time such as 250ms, 1.5s, 2min, 1h, 3:12.500 or 1:00:00"
  too_fine        | "a time has to be a whole number of milliseconds"
  too_long        | "this time is too long to count in exact milliseconds"
}

pub fn parse(text: Str) -> Millis {
  total = if text.has(':') {
    parse_clock(text)
  } else if text.strip_suffix("ms") is some(digits) {
    parse_count(digits)
  } else if text.strip_suffix("s") is some(seconds) {
    parse_seconds(seconds)
  } else if text.strip_suffix("min") is some(minutes) {
    parse_count(minutes) * minute
  } else if text.strip_suffix("h") is some(hours) {
    parse_count(hours) * hour
  } else {
    fail BadTime.malformed
  }

  Millis.of(total) else fail BadTime.too_long
}

// Reads minutes:seconds or hours:minutes:seconds. Only the first field may be 60 or more.
fn parse_clock(text: Str) -> i128 {
  (whole, fraction) = split_fraction(text)
  total = match whole.split(':').list() {
    [minutes, seconds] => parse_count(minutes) * minute + parse_sixtieths(seconds) * second
    [hours, minutes, seconds] => parse_count(hours) * hour
      + parse_sixtieths(minutes) * minute
      + parse_sixtieths(seconds) * second
    else => fail BadTime.malformed
  }

  total + fraction
}

fn parse_seconds(text: Str) -> i128 {
  (whole, fraction) = split_fraction(text)
  parse_count(whole) * second + fraction
}

// Returns what's before the decimal point or comma, and the milliseconds that are after it.
fn split_fraction(text: Str) -> (Str, i128) {
  (whole, some(digits)) = text.cut(if text.has(',') { ',' } else { '.' }) else return (text, 0)
  if not is_number(digits) { fail BadTime.malformed }

  places = digits.pad_end(3, '0')
  if places.bytes[3..].any(digit => digit != '0') { fail BadTime.too_fine }
  (whole, parse_count(places[..3]))
}

fn parse_sixtieths(digits: Str) -> i128 {
  if digits.size != 2 { fail BadTime.malformed }
  count = parse_count(digits)
  if count >= 60 { fail BadTime.malformed }
  count
}

// The result is wide enough to multiply by any unit.
fn parse_count(digits: Str) -> i128 {
  if not is_number(digits) { fail BadTime.malformed }
  i128(digits.to_int() else fail BadTime.too_long)
}

fn is_number(text: Str) -> Bool {
  not text.is_empty() and text.bytes.all(byte => byte.is_digit())
}

// Writes 3:12.500, or from an hour on, 1:03:12.500.
pub fn clock(time: Millis) -> Text {
  seconds = "{(time % minute / second).zero_pad(2)}.{(time % second).zero_pad(3)}"
  minutes = time % hour / minute
  if time < hour { "{minutes}:{seconds}" } else { "{time / hour}:{minutes.zero_pad(2)}:{seconds}" }
}
