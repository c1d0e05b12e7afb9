// The slice lengths that the tuner chooses from. They're round numbers, about 12% apart, because
// what matters about a slice is its ratio to other times.
import ./times { Span }

// These are the R20 preferred numbers, so going up six rungs about doubles a slice.
const decade = [10, 11, 12, 14, 16, 18, 20, 22, 25, 28, 32, 36, 40, 45, 50, 56, 63, 71, 80, 90]

pub const rungs_per_doubling = 6

// Returns the lengths in increasing order, with both ends.
pub fn between(shortest: Span, longest: Span) -> List<Span> {
  require shortest <= longest

  var rungs: List<Span> = [shortest], scale = i128(1)
  while scale < longest {
    for tenths in decade {
      length = scale * tenths / 10
      if rungs[rungs.size - 1] < length < longest { rungs.push(Int(length)) }
    }

    scale *= 10
  }

  if shortest < longest { rungs.push(longest) }
  rungs
}

expect between(7, 7) == [7]
expect between(1, 13) == [1, 2, 3, 4, 5, 6, 7, 8, 9, 10, 11, 12, 13]
expect between(750, 1300) == [750, 800, 900, 1000, 1100, 1200, 1300]

test "a ladder rises from one end to the other" (a: Span, b: Span) {
  rungs = between(min(a, b), max(a, b))
  expect rungs.first() == min(a, b) and rungs.last() == max(a, b)
  for at in 1..rungs.size { expect rungs[at - 1] < rungs[at] }
}
