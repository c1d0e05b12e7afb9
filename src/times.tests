test "a time is written in the largest unit that it fills" {
  expect [0, 999, 1000, 1050, 999_999, 1_000_000, 90_000_001].map(micros => format(micros))
    == ["0us", "999us", "1ms", "1.05ms", "999.999ms", "1s", "90.000001s"]
}

expect format_list([250, 1500, 2_000_000]) == "250us,1.5ms,2s"

test "every time reads back exactly" (micros: Time) { expect parse(format(micros)) == micros }

test "the longest times read back exactly" {
  micros = max_time - each(0..3)
  expect parse(format(micros)) == micros
}

test "a total that fits the clock is written as any time is" (micros: Time) {
  total = each(micros, micros % 1000, micros % 1_000_000, 999_999, 1_000_000)
  expect format_total(total) == format(total)
}

test "a total past 64 bits is written exactly" {
  expect format_total(i128(max_time) * 1000) == "1152921504606846.976s"
  expect format_total(i128(max_time) * 1_000_000 + 1) == "1152921504606846976.000001s"
}

test "a time needs a unit, and has to be in range" {
  expect parse(each("", "5", "ms", "-1ms", "1 parsec", "99999999999999999s")) is none
}

// Each unit, with its length in microseconds.
const units: List<(Text, Int)> = [
  ("d", 86_400_000_000),
  ("h", 3_600_000_000),
  ("m", 60_000_000),
  ("s", 1_000_000),
  ("ms", 1000),
  ("us", 1),
]

test "a time is the sum of its parts, unless one of them has the unit m" (counts: [u8?; 6]) {
  minute = each("m", "min", "minutes")
  (gap, fraction) = each(("", ""), (" ", ""), ("", ".0"))
  var parts = List<Text>(), total = 0
  for at, (unit, micros) in units {
    count = counts[at] else continue
    parts.push("{count}{fraction}{gap}{if unit == "m" { minute } else { unit }}")
    total += micros * count
  }

  is_refused = parts.is_empty() or (minute == "m" and counts[2] is not none)
  expect parse(parts.join(gap)) == if is_refused { none } else { some(total) }
}
