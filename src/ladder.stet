// The slice lengths that the tuner chooses from. They're round numbers, about 12% apart, because
// what matters about a slice is its ratio to other times. A ladder lists them in increasing order,
// and a rung is a position on it.
import ./times { Span }

// These are the R20 preferred numbers, so going up six rungs about doubles a slice.
const decade = [10, 11, 12, 14, 16, 18, 20, 22, 25, 28, 32, 36, 40, 45, 50, 56, 63, 71, 80, 90]

pub const rungs_per_doubling = 6

// Returns the lengths in increasing order, with both ends.
pub fn between(shortest: Span, longest: Span) -> List<Span> {
  require shortest <= longest

  var lengths: List<Span> = [shortest], scale = i128(1)
  while scale < longest {
    for tenths in decade {
      length = scale * tenths / 10
      if lengths[lengths.size - 1] < length < longest { lengths.push(Int(length)) }
    }

    scale *= 10
  }

  if shortest < longest { lengths.push(longest) }
  lengths
}

// Whether a kernel that counts in these ticks can be given a slice of this length.
pub spec fn is_whole_ticks(length: Int, tick: Span) -> Bool {
  length >= tick and length % tick == 0
}

// Rounds each length to ticks. Those that come out the same become one.
pub fn in_ticks(lengths: [Span], tick: Span) -> List<Int> {
  claim every length in result { is_whole_ticks(length, tick) }

  var rounded = lengths.map(length => round_to_ticks(length, tick))
  rounded.dedup()
  rounded
}

// Returns the nearest whole number of ticks, as a time. A half goes up, and it's never less than
// one tick. It isn't a Span, since it can be past the clock's limit.
pub fn round_to_ticks(length: Span, tick: Span) -> Int {
  claim is_whole_ticks(result, tick)

  // No other whole number of ticks is nearer, and one that's just as near is shorter.
  claim 2 * length < 2 * result + tick
  claim 2 * length >= 2 * result - tick or result == tick

  // Without --tick, nothing is rounded.
  claim if tick == 1 { result == length }

  max((length + tick / 2) / tick, 1) * tick
}

expect between(7, 7) == [7]
expect between(1, 13) == [1, 2, 3, 4, 5, 6, 7, 8, 9, 10, 11, 12, 13]
expect between(750, 1300) == [750, 800, 900, 1000, 1100, 1200, 1300]

expect round_to_ticks(10_000, 4000) == 12_000 and round_to_ticks(9999, 4000) == 8000
expect round_to_ticks(9000, 4000) == 8000 and round_to_ticks(250, 1000) == 1000
expect round_to_ticks(4, 3) == 3 and round_to_ticks(5, 3) == 6
expect round_to_ticks(1 << 60, (1 << 59) + 1) == (1 << 60) + 2
expect in_ticks(between(100, 2500), 1000) == [1000, 2000, 3000]

test "a ladder rises from one end to the other" (a: Span, b: Span) {
  lengths = between(min(a, b), max(a, b))
  expect lengths.first() == min(a, b) and lengths.last() == max(a, b)
  for at in 1..lengths.size { expect lengths[at - 1] < lengths[at] }
}

test "a ladder still rises in ticks, and ticks of 1us leave it alone" (
  a: Span,
  b: Span,
  tick: Span,
) {
  lengths = between(min(a, b), max(a, b))
  expect in_ticks(lengths, 1) == lengths

  rounded = in_ticks(lengths, tick)
  for at in 1..rounded.size { expect rounded[at - 1] < rounded[at] }
}
