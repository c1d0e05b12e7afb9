test "a line describes a task" {
  expect parse("editor: start 1s, run 2ms, wait 60ms, run 50us, repeat 3") == [
    Task {
      name: "editor",
      bursts: [Burst { run: 2000, wait: 60_000 }, Burst { run: 50 }],
      start: 1_000_000,
      repeat: 3,
    },
  ]
}

test "comments, blank lines, CR LF and a byte-order mark are skipped" {
  expect parse("\u{feff}# two tasks\r\n\r\n a :\trun 1us # quick\r\nb:run 2us\r\n") == [
    Task { name: "a", bursts: [Burst { run: 1 }] },
    Task { name: "b", bursts: [Burst { run: 2 }] },
  ]
}

table LineEnding | characters: Str {
  lf             | "\n"
  cr_lf          | "\r\n"
  cr             | "\r"
}

data SampleLine { has_task: Bool, has_comment: Bool, ending: LineEnding }

test "however lines end, every task is read and every line is counted" (lines: List<SampleLine>) {
  var file = "first: run 1us\n", names: List<Text> = ["first"]
  for at, line in lines {
    if line.has_task {
      file += "t{at}: run 1us"
      names.push("t{at}")
    }

    if line.has_comment { file += "# ghost: run 1us" }

    // With nothing between them, a CR and an LF would be one ending.
    if file.ends_with("\r") and line.ending is :lf { file += " " }
    file += line.ending.characters
  }

  expect parse(file).map(task => task.name) == names
  expect parse(file + "oops") fails BadLine { number: lines.size + 2, problem: :no_colon }
}

test "a cheater says how early it yields" { expect parse("a: run 1s, dodge 20us")[0].dodge == 20 }

test "a deadline can go wherever a start can" {
  clauses = each(
    "deadline 5ms, run 1ms, wait 2ms, run 3ms",
    "run 1ms, wait 2ms, deadline 5ms, run 3ms",
    "run 1ms, wait 2ms, run 3ms, deadline 5ms",
  )

  bursts: List<Burst> = [Burst { run: 1000, wait: 2000 }, Burst { run: 3000 }]
  expect parse("a: {clauses}") == [Task { name: "a", bursts, deadline: 5000 }]
}

test "an impossible deadline is accepted" {
  expect parse("a: run 1s, deadline 1us")[0].deadline == 1
}

test "a workload needs a task" {
  expect parse(each("", "\n", "# a: run 1ms")) fails NoTasks {}
}

test "a mistake is reported with its line" {
  (line, problem) = each(
    ("b run 1ms", Problem.no_colon),
    (": run 1ms", Problem.bad_name),
    ("b c: run 1ms", Problem.bad_name),
    ("a: run 1ms", Problem.repeated_name),
    ("b:", Problem.bad_clause),
    ("b: run 1ms wait 1ms", Problem.bad_clause),
    ("b: sleep 1ms", Problem.bad_clause),
    ("b: run 1", Problem.bad_time),
    ("b: run 1ms, wait -1ms", Problem.bad_time),
    ("b: run 0ms", Problem.zero_time),
    ("b: run 1ms, repeat 0", Problem.bad_count),
    ("b: run 1ms, repeat 99999999999999999999", Problem.bad_count),
    ("b: start 1s, run 1ms, start 1s", Problem.repeated_clause),
    ("b: wait 1ms, run 1ms", Problem.stray_wait),
    ("b: run 1ms, wait 1ms, wait 1ms", Problem.stray_wait),
    ("b: start 1s", Problem.no_run),
    ("b: run 1ms, dodge 0us", Problem.zero_time),
    ("b: run 1ms, deadline", Problem.bad_clause),
    ("b: run 1ms, deadline 5", Problem.bad_time),
    ("b: run 1ms, deadline -5ms", Problem.bad_time),
    ("b: run 1ms, deadline 0us", Problem.zero_time),
    ("b: run 1ms, deadline 0.9us", Problem.zero_time),
    ("b: deadline 2ms, run 1ms, deadline 3ms", Problem.repeated_clause),
    ("b: run 1ms, deadline 2ms, wait 1ms", Problem.stray_wait),
    ("b: deadline 2ms", Problem.no_run),
  )

  expect parse("a: run 1ms\n\n{line}\n") fails BadLine { number: 3, problem }
  expect parse([0xff]) fails BadLine { number: 1, problem: :not_utf8 }
}

test "any task reads back as it was written" (
  first: Burst,
  rest: List<Burst>,
  start: Time,
  repeat: Count,
) {
  bursts = [first] + rest
  clauses = bursts.map(burst => "run {burst.run}us, wait {burst.wait}us").join(", ")
  expect parse("a: start {start}us, {clauses}, repeat {repeat}")
    == [Task { name: "a", bursts, start, repeat }]
}

test "a damaged file is read or refused, without a panic" (position: u16, new_byte: u8?) {
  var file = copy "a: start 1s, run 2.5ms, wait 60ms, repeat 3 # é\nb: run 1s\n".bytes
  index = Int(position) % file.size
  if new_byte is some(byte) { file[index] = byte } else { file.truncate(index) }
  _ = parse(file) catch _ { return }
}
