// Lays out all that was found in one run, for a person to read. It's what `run` prints, and what
// `tune` ends with.
import unicode
import ./cheating { Signs }
import ./figures { Figures, Score, Slowdown, no_slowdown, rounded_ratio }
import ./policy { Policy }
import ./times
import ./workload { Workload }

pub fn text(tasks: Workload, policy: Policy, found: Figures, signs: [Signs]) -> Text {
  [
    summary(policy, found),
    level_table(policy, found),
    task_table(tasks, found) + deadline_table(tasks, found),
    cheating_table(tasks, signs),
  ].join("\n")
}

// Returns the options with which `run` uses exactly this policy.
fn options_text(policy: Policy) -> Text {
  "{queue_options_text(policy)} --switch-cost {times.format(policy.switch_cost)}"
}

pub fn queue_options_text(policy: Policy) -> Text {
  pair = policy.pair
  "--slices {times.format_list(policy.slices)} --allowance {pair.slices_per_allowance} "
    + "--boost {times.format(pair.boost_period)}"
}

pub fn summary(policy: Policy, found: Figures) -> Text {
  elapsed = found.elapsed()
  computed = found.computed()
  switching = found.switches() * policy.switch_cost
  switches = found.switches().with_noun("switch", "switches")
  score = score_text(found.score())
  unicode.format_table(
    [
      ["Policy", options_text(policy)],
      ["Score", "{score} (the tasks' mean slowdown, where 1 is ideal)"],
      ["Elapsed", times.format(elapsed)],
      ["Computing", with_share(computed, elapsed)],
      ["Switching", "{with_share(switching, elapsed)} in {switches}"],
      ["Idle", with_share(elapsed - computed - switching, elapsed)],
    ],
    [],
  )
}

fn level_table(policy: Policy, found: Figures) -> Text {
  var rows: List<List<Text>> = [["Level", "Slice", "Allowance", "Computed", "Share"]]
  for level, limits in policy.levels() {
    computed = found.computed_by_level[level]
    rows.push([
      "{level}",
      times.format(limits.slice),
      times.format(limits.allowance),
      times.format(computed),
      percent(computed, found.computed()),
    ])
  }

  numeric_table(rows)
}

fn task_table(tasks: Workload, found: Figures) -> Text {
  var rows: List<List<Text>> = [
    [
      "Task", "Computed", "Finished", "Mean response", "Worst response", "Slowdown", "Switches",
      "Drops",
    ],
  ]
  for id, task in found.tasks {
    rows.push([
      tasks[id].name,
      times.format(task.computed),
      times.format(task.finished_at),
      times.format(task.mean_response()),
      times.format(task.worst_response),
      slowdown_text(task.slowdown()),
      "{task.switches}",
      "{task.drops}",
    ])
  }

  numeric_table(rows)
}

// Lists the tasks that have deadlines, after a blank line. It's empty if there are none.
fn deadline_table(tasks: Workload, found: Figures) -> Text {
  if found.stopwatches.is_empty() { return "" }

  var rows: List<List<Text>> = [["Task", "Deadline", "Runs", "Missed", "Slowest"]]
  for id, stopwatch in found.stopwatches {
    rows.push([
      tasks[id].name,
      times.format(stopwatch.deadline),
      "{stopwatch.runs}",
      "{stopwatch.missed}",
      times.format(stopwatch.slowest),
    ])
  }

  "\n" + numeric_table(rows)
}

// Lists only the tasks that have yielded late.
fn cheating_table(tasks: Workload, all_signs: [Signs]) -> Text {
  var rows: List<List<Text>> = [["Signs of cheating", "Yields", "Late", "Dodges", "Verdict"]]
  for id, signs in all_signs {
    total = signs.total()
    if total.late == 0 { continue }
    rows.push([tasks[id].name, "{total.yields}", "{total.late}", "{total.dodges}", verdict(signs)])
  }

  if rows.size == 1 { return "No signs of cheating: no task yielded late.\n" }
  unicode.format_table(rows, [:left, :right, :right, :right, :left])
    + "A late yield is in a turn's last tenth. It's a dodge if the task then waits less than it ran.\n"
    + "A suspect has at least 5 dodges, in turns that took at least half of its time, on a level or overall.\n"
}

fn verdict(signs: Signs) -> Text {
  // A task is cleared exactly when it meets the test neither on a level nor on all of them
  // together.
  claim (result != "not suspected") == (signs.meets_test_on_a_level() or signs.meets_test_overall())

  // Its totals only decide where no single level does.
  claim (result == "SUSPECT across levels")
    == (signs.meets_test_overall() and not signs.meets_test_on_a_level())

  match signs.suspect_levels() {
    [] if signs.is_suspect() => "SUSPECT across levels"
    [] => "not suspected"
    [level] => "SUSPECT on level {level}"
    levels => "SUSPECT on levels {levels.map(level => "{level}").join(", ")}"
  }
}

// The first column is aligned left, and the others right.
fn numeric_table(rows: [List<Text>]) -> Text {
  unicode.format_table(rows, List.filled_by(rows[0].size, column => if column == 0 {
    unicode.Align.left
  } else {
    unicode.Align.right
  }))
}

pub fn score_text(score: Score) -> Text {
  slowdown = slowdown_text(score.slowdown)
  missed = score.missed else return slowdown
  if not score.has_misses() { return "{missed} missed, {slowdown}" }
  "{missed} missed by {times.format_total(score.lateness)}, {slowdown}"
}

fn slowdown_text(slowdown: Slowdown) -> Text {
  "{slowdown / no_slowdown}.{Int(slowdown % no_slowdown).zero_pad(4)}"
}

fn with_share(part: times.Time, whole: times.Span) -> Text {
  "{times.format(part)} ({percent(part, whole)})"
}

fn percent(part: times.Time, whole: times.Span) -> Text {
  hundredths = Int(rounded_ratio(i128(part) * 10_000, whole))
  "{hundredths / 100}.{(hundredths % 100).zero_pad(2)}%"
}

expect slowdown_text(10_050) == "1.0050"
expect percent(2, 3) == "66.67%" and percent(1, 10_000) == "0.01%" and percent(7, 7) == "100.00%"
