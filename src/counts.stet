// Whole numbers from 1 up, such as a task's repeats, an allowance's slices or a search's tries.
pub type Count = Int where it >= 1

pub fn parse(text: Str) -> Count? { Count.of(try text.to_int()) }

expect parse("1") == 1 and parse("0") is none and parse("2.5") is none
