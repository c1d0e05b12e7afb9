// Tasks, and the file that describes them. Each line of it is one task:
//
//     editor: start 1s, run 2ms, wait 60ms, run 1ms, wait 90ms, repeat 100
import ./counts { Count }
import ./times { Span, Time, TooLong }

// A task computes for `run`, gives up the processor, and is ready again after `wait`.
pub data Burst { run: Span, wait: Time = 0 }

// A task goes through its bursts `repeat` times, and finishes at the end of its last run.
pub data Task {
  name: Text,
  bursts: List<Burst>,
  start: Time = 0,
  repeat: Count = 1,
  dodge: Span? = none,     // A cheater yields, with no wait, when this much of a turn is left.
  deadline: Span? = none,  // The most that each run may take. The scheduler doesn't look at it.
} where bursts.size > 0

// When the task would finish if nothing delayed it. It fails if that's past the clock's limit.
pub fn Task.earliest_finish(self) -> Time {
  var pass: Time = 0, last_wait: Time = 0
  for burst in @bursts {
    pass = times.add(times.add(pass, last_wait), burst.run)
    last_wait = burst.wait
  }

  Time.of(i128(@repeat) * (pass + last_wait) - last_wait + @start) else fail TooLong {}
}

pub type Workload = List<Task> where it.size > 0

pub table Problem | message: Str {
  not_utf8        | "the line isn't UTF-8"
  no_colon        | "expected a name and a colon, as in `editor: run 2ms, wait 60ms`"
  bad_name        | "a name is made of ASCII letters, digits, `_`, `-` and `.`"
  repeated_name   | "an earlier task has this name"
  bad_clause      | "expected `run`, `wait`, `start`, `repeat`, `dodge` or `deadline` and a value, between commas"
  bad_time        | "expected a time, such as 250us, 1.5ms or 2s"
  zero_time       | "the time has to be at least 1us"
  bad_count       | "`repeat` takes a whole number, from 1 up"
  repeated_clause | "only `run` and `wait` can be given more than once"
  stray_wait      | "a `wait` has to come right after a `run`"
  no_run          | "a task needs at least one `run`"
}

pub data BadLine { number: Int, problem: Problem }
pub data NoTasks {}

const byte_order_mark = "\u{feff}"
const name_characters = ascii_set_where(c => c.is_letter() or c.is_digit() or c is '_' | '-' | '.')

pub fn parse(file: [u8]) -> Workload {
  var tasks = List<Task>(), names = Set<Text>(), number = 0
  for up_to_lf in (file.strip_prefix(byte_order_mark) else file).split('\n') {
    // CR LF is one ending, and any other CR ends a line by itself.
    for line in (up_to_lf.strip_suffix("\r") else up_to_lf).split('\r') {
      number += 1
      (content, _comment) = line.cut('#')
      if content.trim().is_empty() { continue }
      task = parse_task(content) catch problem { fail BadLine { number, problem } }
      if names.has(task.name) { fail BadLine { number, problem: :repeated_name } }
      names.add(task.name)
      tasks.push(task)
    }
  }

  if tasks.is_empty() { fail NoTasks {} }
  tasks
}

fn parse_task(line: [u8]) -> Task {
  text = line.utf8() else fail Problem.not_utf8
  (label, some(clauses)) = text.cut(':') else fail Problem.no_colon
  name = label.trim()
  if name.is_empty() or name.skip(0, name_characters) < name.size { fail Problem.bad_name }

  var bursts = List<Burst>(), follows_run = false
  var start: Time? = none, repeat: Count? = none, dodge: Span? = none, deadline: Span? = none
  for clause in clauses.split(',') {
    [keyword, value] = clause.words().list() else fail Problem.bad_clause
    match keyword {
      "run" => bursts.push(Burst { run: parse_span(value) })
      "wait" if follows_run => bursts[bursts.size - 1].wait = parse_time(value)
      "wait" => fail Problem.stray_wait
      "start" => set_once(edit start, parse_time(value))
      "repeat" => set_once(edit repeat, parse_count(value))
      "dodge" => set_once(edit dodge, parse_span(value))
      "deadline" => set_once(edit deadline, parse_span(value))
      else => fail Problem.bad_clause
    }

    follows_run = keyword == "run"
  }

  if bursts.is_empty() { fail Problem.no_run }
  Task { name, bursts, start: start else 0, repeat: repeat else 1, dodge, deadline }
}

fn set_once<T>(edit setting: T?, take value: T) {
  if setting is not none { fail Problem.repeated_clause }
  setting = value
}

fn parse_time(text: Str) -> Time { times.parse(text) else fail Problem.bad_time }

fn parse_span(text: Str) -> Span { Span.of(parse_time(text)) else fail Problem.zero_time }

fn parse_count(text: Str) -> Count { counts.parse(text) else fail Problem.bad_count }
