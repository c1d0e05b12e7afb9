// Lays out a run's figures for a person to read.
import unicode
import ./cheating { Signs }
import ./counts { Count }
import ./figures { Figures, Score, Slowdown, no_slowdown, rounded_ratio }
import ./policy { Policy }
import ./times
import ./tuner { Trial, Tuning }
import ./warnings { Warnings }
import ./workload { Workload }

// Runs the workload, and describes what happened.
pub fn of_run(tasks: Workload, policy: Policy) -> Text {
  // The figures and the signs come from this very workload and policy, which is the one printed.
  claim before figures.measure(measured, under) { measured == tasks and under == policy }
  claim before cheating.watch(watched, under) { watched == tasks and under == policy }
  claim if succeeds {
    result.starts_with(summary(tasks, policy, figures.measure(tasks, policy)))
  }

  with_signs(tasks, policy, cheating.watch(tasks, policy))
}

// It's given the signs so that `of_tuning`, which needs them too, only simulates for them once.
fn with_signs(tasks: Workload, policy: Policy, signs: [Signs]) -> Text {
  found = figures.measure(tasks, policy)
  [
    summary(tasks, policy, found),
    level_table(policy, found),
    task_table(tasks, found) + deadline_table(tasks, found),
    cheating_table(tasks, signs),
  ].join("\n")
}

// Lists the best tables, and ends with just what `run` prints for the best of all.
pub fn of_tuning(tasks: Workload, tuning: Tuning, top: Count) -> Text {
  // The first in the ranking is the one that's recommended, and the one whose figures are printed.
  claim if succeeds {
    result.starts_with(headline(tuning.ranking.size, tuning.ranking[0], has_several_pairs(tuning)))
  }

  claim if succeeds { result.ends_with(of_run(tasks, tuning.ranking[0].policy)) }

  // The warnings are found with the signs that `run` finds under it.
  claim if succeeds {
    result.contains(
      warnings_text(warnings.find(tasks, tuning, cheating.watch(tasks, tuning.ranking[0].policy)))
    )
  }

  best = tuning.best().policy
  signs = cheating.watch(tasks, best)
  [
    headline(tuning.ranking.size, tuning.ranking[0], has_several_pairs(tuning)),
    ranking_table(tuning, top, has_deadlines(tasks))
      + warnings_text(warnings.find(tasks, tuning, signs)),
    "To get these figures again, give `mlfq run` this workload and the policy's options.\n",
    with_signs(tasks, best, signs),
  ].join("\n")
}

fn warnings_text(found: Warnings) -> Text {
  warning("the textbook table", found.hidden.textbook)
    + warning("the stock policy ({queue_options_text(found.stock_policy)})", found.hidden.stock)
}

fn warning(judge: Str, names: [Text]) -> Text {
  if names.is_empty() { return "" }
  "\nSuspected under {judge}, but not the recommended one: {names.join(", ")}\n"
}

fn headline(tries: Size, best: Trial, names_pair: Bool) -> Text {
  var choice = times.format_list(best.policy.slices)
  if names_pair {
    settings = best.policy.settings
    choice += " with allowance {settings.slices_per_allowance}"
    choice += " and boost {times.format(settings.boost_period)}"
  }

  // No table has less lateness than the best one, and any lateness is a miss.
  "Tried {tries.with_noun("table", "tables")}, and recommend {choice}.\n"
    + if best.score.lateness > 0 { "No table that was tried meets every deadline.\n" } else { "" }
}

fn has_several_pairs(tuning: Tuning) -> Bool {
  tuning.ranking.any(trial => trial.policy.settings != tuning.textbook.policy.settings)
}

// Lists the first `top` trials, and the textbook one.
fn ranking_table(tuning: Tuning, top: Count, shows_misses: Bool) -> Text {
  shows_pairs = has_several_pairs(tuning)
  var headings: List<Text> = ["Rank", "Score"]
  if shows_pairs { headings += ["Allowance", "Boost"] }

  var rows: List<List<Text>> = [headings + ["Slices"]]
  for at, trial in tuning.ranking {
    if at >= top and trial != tuning.textbook { continue }
    Policy { slices, settings } = trial.policy
    var row: List<Text> = ["{at + 1}", score_text(trial.score, trial.missed, shows_misses)]
    if shows_pairs {
      row += ["{settings.slices_per_allowance}", times.format(settings.boost_period)]
    }

    note = if trial == tuning.textbook { " (the textbook table)" } else { "" }
    rows.push(row + [times.format_list(slices) + note])
  }

  unicode.format_table(rows, List.filled(headings.size, unicode.Align.right))
}

// Returns the options with which `run` uses exactly this policy.
fn options_text(policy: Policy) -> Text {
  "{queue_options_text(policy)} --switch-cost {times.format(policy.settings.switch_cost)}"
}

fn queue_options_text(policy: Policy) -> Text {
  settings = policy.settings
  "--slices {times.format_list(policy.slices)} --allowance {settings.slices_per_allowance} "
    + "--boost {times.format(settings.boost_period)}"
}

fn summary(tasks: Workload, policy: Policy, found: Figures) -> Text {
  elapsed = found.elapsed()
  computed = found.computed()
  switching = found.switches() * policy.settings.switch_cost
  switches = found.switches().with_noun("switch", "switches")
  score = score_text(found.score(), found.missed(), has_deadlines(tasks))
  unicode.format_table(
    [
      ["Policy", options_text(policy)],
      ["Score", "{score} (the tasks' mean slowdown, where 1 is ideal)"],
      ["Elapsed", times.format(elapsed)],
      ["Computing", with_share(computed, elapsed)],
      ["Switching", "{with_share(switching, elapsed)} in {switches}"],
      ["Idle", with_share(elapsed - computed - switching, elapsed)],
    ],
    [],
  )
}

fn level_table(policy: Policy, found: Figures) -> Text {
  var rows: List<List<Text>> = [["Level", "Slice", "Allowance", "Computed", "Share"]]
  for level, limits in policy.levels() {
    computed = found.computed_by_level[level]
    rows.push([
      "{level}",
      times.format(limits.slice),
      times.format(limits.allowance),
      times.format(computed),
      percent(computed, found.computed()),
    ])
  }

  numeric_table(rows)
}

fn task_table(tasks: Workload, found: Figures) -> Text {
  var rows: List<List<Text>> = [
    [
      "Task", "Computed", "Finished", "Mean response", "Worst response", "Slowdown", "Switches",
      "Drops",
    ],
  ]
  for id, task in found.tasks {
    rows.push([
      tasks[id].name,
      times.format(task.computed),
      times.format(task.finished_at),
      times.format(task.mean_response()),
      times.format(task.worst_response),
      slowdown_text(task.slowdown()),
      "{task.switches}",
      "{task.drops}",
    ])
  }

  numeric_table(rows)
}

// Lists the tasks that have deadlines, after a blank line. It's empty if there are none.
fn deadline_table(tasks: Workload, found: Figures) -> Text {
  if found.stopwatches.is_empty() { return "" }

  var rows: List<List<Text>> = [["Task", "Deadline", "Runs", "Missed", "Slowest"]]
  for id, stopwatch in found.stopwatches {
    rows.push([
      tasks[id].name,
      times.format(stopwatch.deadline),
      "{stopwatch.runs}",
      "{stopwatch.missed}",
      times.format(stopwatch.slowest),
    ])
  }

  "\n" + numeric_table(rows)
}

// Lists only the tasks that have yielded late.
fn cheating_table(tasks: Workload, all_signs: [Signs]) -> Text {
  var rows: List<List<Text>> = [["Signs of cheating", "Yields", "Late", "Dodges", "Verdict"]]
  for id, signs in all_signs {
    total = signs.total()
    if total.late == 0 { continue }
    rows.push([tasks[id].name, "{total.yields}", "{total.late}", "{total.dodges}", verdict(signs)])
  }

  if rows.size == 1 { return "No signs of cheating: no task yielded late.\n" }
  unicode.format_table(rows, [:left, :right, :right, :right, :left])
    + "A late yield is in a turn's last tenth. It's a dodge if the task then waits less than it ran.\n"
    + "A suspect has at least 5 dodges, in turns that took at least half of its time, on a level or overall.\n"
}

fn verdict(signs: Signs) -> Text {
  // A task is cleared exactly when it meets the test neither on a level nor on all of them
  // together.
  claim (result != "not suspected") == (signs.meets_test_on_a_level() or signs.meets_test_overall())

  // Its totals only decide where no single level does.
  claim (result == "SUSPECT across levels")
    == (signs.meets_test_overall() and not signs.meets_test_on_a_level())

  match signs.suspect_levels() {
    [] if signs.is_suspect() => "SUSPECT across levels"
    [] => "not suspected"
    [level] => "SUSPECT on level {level}"
    levels => "SUSPECT on levels {levels.map(level => "{level}").join(", ")}"
  }
}

// The first column is aligned left, and the others right.
fn numeric_table(rows: [List<Text>]) -> Text {
  unicode.format_table(rows, List.filled_by(rows[0].size, column => if column == 0 {
    unicode.Align.left
  } else {
    unicode.Align.right
  }))
}

fn has_deadlines(tasks: Workload) -> Bool { tasks.any(task => task.deadline is not none) }

fn score_text(score: Score, missed: Int, shows_misses: Bool) -> Text {
  slowdown = slowdown_text(score.slowdown)
  if not shows_misses { return slowdown }
  if missed == 0 { return "0 missed, {slowdown}" }
  "{missed} missed by {times.format_total(score.lateness)}, {slowdown}"
}

fn slowdown_text(slowdown: Slowdown) -> Text {
  "{slowdown / no_slowdown}.{Int(slowdown % no_slowdown).zero_pad(4)}"
}

fn with_share(part: times.Time, whole: times.Span) -> Text {
  "{times.format(part)} ({percent(part, whole)})"
}

fn percent(part: times.Time, whole: times.Span) -> Text {
  hundredths = Int(rounded_ratio(i128(part) * 10_000, whole))
  "{hundredths / 100}.{(hundredths % 100).zero_pad(2)}%"
}

expect slowdown_text(10_050) == "1.0050"
expect percent(2, 3) == "66.67%" and percent(1, 10_000) == "0.01%" and percent(7, 7) == "100.00%"
