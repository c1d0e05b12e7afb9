// Simulated time, in whole microseconds. It's kept in Ints, since a Duration's arithmetic clamps,
// and a figure that had been clamped would be wrong.
import time

// The longest Duration, which is about 36,000 years. Several times can be added without overflow.
pub const max_time = 1 << 60

// A length of time, or the time since the simulation began.
pub type Time = Int where 0 <= it <= max_time

// A length of time that isn't zero.
pub type Span = Int where 1 <= it <= max_time

// A time came out above `max_time`.
pub data TooLong {}

pub fn add(time: Time, more: Time) -> Time { Time.of(time + more) else fail TooLong {} }

// Reads a time such as 250us, 1.5ms or 2s. The unit m is refused, since it's likelier to be a slip
// for ms than to mean minutes.
pub fn parse(text: Str) -> Time? {
  if has_unit_m(text) { return none }
  Time.of((try time.parse_duration(text)).micros())
}

const letters = ascii_set_where(c => c.is_letter())

// This doesn't split the text into a list, since a workload can have millions of times.
fn has_unit_m(text: [u8]) -> Bool {
  var start = 0
  while start < text.size {
    end = text.skip(start, letters)
    if text[start..end] == "m" { return true }
    start = end + 1
  }

  false
}

// Writes a time exactly, in a form that `parse` and the command line read back. Unlike
// `time.format_duration`, which writes µs, it keeps to what can be typed on any keyboard.
pub fn format(micros: Time) -> Text {
  if micros < 1000 { return "{micros}us" }
  if micros < 1_000_000 { return "{micros / 1000}{decimals(micros % 1000, 3)}ms" }
  "{micros / 1_000_000}{decimals(micros % 1_000_000, 6)}s"
}

// Writes a list as an option takes it, such as 2ms,8ms,32ms.
pub fn format_list(lengths: [Span]) -> Text { lengths.map(length => format(length)).join(",") }

// Writes a total in the same form as `format`, even if it's above `max_time`. An i128 is slower to
// write, so a report's many other times don't go through one.
pub fn format_total(micros: i128) -> Text {
  require micros >= 0

  if micros < 1_000_000 { return format(Int(micros)) }
  "{micros / 1_000_000}{decimals(Int(micros % 1_000_000), 6)}s"
}

// Writes a decimal point and a fraction, without any zeros at its end. For 0, that's nothing.
fn decimals(fraction: Int, places: Int) -> Text {
  if fraction == 0 { return "" }
  var digits = fraction.zero_pad(places)
  while digits.ends_with("0") { _ = digits.pop() }
  ".{digits}"
}
