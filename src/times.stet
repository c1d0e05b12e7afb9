// Simulated time, in whole microseconds. It's kept in Ints, since a Duration's arithmetic clamps,
// and a figure that had been clamped would be wrong.
import time

// The longest Duration, which is about 36,000 years. Several times can be added without overflow.
pub const max_time = 1 << 60

// A length of time, or the time since the simulation began.
pub type Time = Int where 0 <= it <= max_time

// A length of time that isn't zero.
pub type Span = Int where 1 <= it <= max_time

// A time came out above `max_time`.
pub data TooLong {}

pub fn add(time: Time, more: Time) -> Time { Time.of(time + more) else fail TooLong {} }

// Reads a time such as 250us, 1.5ms or 2s. The unit m is refused, since it's likelier to be a slip
// for ms than to mean minutes.
pub fn parse(text: Str) -> Time? {
  if has_unit_m(text) { return none }
  Time.of((try time.parse_duration(text)).micros())
}

const letters = ascii_set_where(c => c.is_letter())

// This doesn't split the text into a list, since a workload can have millions of times.
fn has_unit_m(text: [u8]) -> Bool {
  var start = 0
  while start < text.size {
    end = text.skip(start, letters)
    if text[start..end] == "m" { return true }
    start = end + 1
  }

  false
}

// Writes a time exactly, in a form that `parse` and the command line read back. Unlike
// `time.format_duration`, which writes µs, it keeps to what can be typed on any keyboard. It also
// writes a total that's above `max_time`.
pub fn format(micros: i128) -> Text {
  require micros >= 0

  if micros < 1000 { return "{micros}us" }
  if micros < 1_000_000 { return "{with_fraction(micros, 3)}ms" }
  "{with_fraction(micros, 6)}s"
}

// Moves the decimal point to the left, and leaves out any zeros at the end of the fraction.
fn with_fraction(number: i128, places: Int) -> Text {
  unit = 10.pow(places)
  var fraction = Int(number % unit).zero_pad(places)
  while fraction.ends_with("0") { _ = fraction.pop() }
  if fraction.is_empty() { "{number / unit}" } else { "{number / unit}.{fraction}" }
}
