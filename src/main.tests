// Helpers for the tests in scenes/, which run the real main on a simulated machine. Each file there
// covers one subject.
import server/scenarios { run_command }
import ./samples { SmallPolicy }
import ./workload { Task }

// figures.tests works this one out by hand.
pub const two_tasks = "a: run 17us\nb: start 3us, run 2us, wait 3us, repeat 2\n"

// The machine has that workload in a file named tasks.
pub fn with_tool(scene: fn()) {
  scenarios.run(main, autostart: false, files: [("tasks", two_tasks)], scene)
}

// Writes tasks as a workload's file.
pub fn workload_text(tasks: [Task]) -> Text { tasks.map(task => task_line(task)).join("") }

fn task_line(task: Task) -> Text {
  bursts = task.bursts.map(burst => "run {burst.run}us, wait {burst.wait}us").join(", ")
  dodge = if task.dodge is some(margin) { ", dodge {margin}us" } else { "" }
  deadline = if task.deadline is some(limit) { ", deadline {limit}us" } else { "" }
  "{task.name}: start {task.start}us, {bursts}, repeat {task.repeat}{dodge}{deadline}\n"
}

pub fn settings_text(small: SmallPolicy) -> Text {
  "--allowance {small.slices_per_allowance} --boost {small.boost_period}us "
    + "--switch-cost {small.switch_cost}us"
}

// Returns the rest of the first line that begins with the label.
pub fn after_label(output: Str, label: Str) -> Str {
  for line in output.lines() {
    if line.strip_prefix(label) is some(rest) { return rest.trim() }
  }

  panic("no line has that label")
}

// Splits a row of the ranking, whose cells are at least two spaces apart.
pub fn ranking_cells(row: Str) -> List<Text> {
  row.trim_suffix(" (the textbook table)")
    .split_text("  ")
    .map(cell => "{cell.trim()}")
    .filter(cell => not cell.is_empty())
}

// Runs the workload with the options that `tune` printed, and returns the report, which has to be
// the one that `tune` ended with.
pub fn checked_rerun(tuned: Str, input: Str) -> Text {
  rerun = run_command("run - {after_label(tuned, "Policy")}", input: input)
  expect rerun.exit_code == 0 and tuned.ends_with("options.\n\n{rerun.stdout}")
  rerun.stdout
}

// Tunes the workload, and holds its recommendation and first rank to a rerun. `settings` has to be
// written as the tool writes it.
pub fn expect_same_rerun(input: Str, search: Str, settings: Str) {
  tuned = run_command("tune - {search} {settings}", input: input).stdout
  rerun = checked_rerun(tuned, input)

  [score, .., slices] = ranking_cells(after_label(tuned, "   1 ")) else panic("no first rank")
  expect after_label(tuned, "Tried").ends_with("recommend {slices}.")
  expect after_label(rerun, "Score").starts_with("{score} ")
  expect after_label(rerun, "Policy") == "--slices {slices} {settings}"
}
