test "a time is written in the largest unit that it fills" {
  expect [0, 999, 1000, 1050, 999_999, 1_000_000, 90_000_001].map(micros => format(micros))
    == ["0us", "999us", "1ms", "1.05ms", "999.999ms", "1s", "90.000001s"]
}

test "every time reads back exactly" (micros: Time) { expect parse(format(micros)) == micros }

test "the longest times read back exactly" {
  micros = max_time - each(0..3)
  expect parse(format(micros)) == micros
}

test "a time needs a unit, and has to be in range" {
  expect parse(each("", "5", "ms", "-1ms", "1 parsec", "99999999999999999s")) is none
}
