import ./figures
import ./model
import ./samples { SmallDeadlines, SmallPolicy, SmallWorkload, policy_of }

fn Stopwatch.counts(self) -> (Int, Int, Int) { (@runs, @missed, @slowest) }

// Returns the first task's runs, misses and slowest run, with slices of 10us and free switches.
fn counts_of(file: Str) -> (Int, Int, Int) {
  found = figures.measure(workload.parse(file), policy_of([10], slices_per_allowance: 100))
  (found.stopwatches.get(0) else panic("it has a deadline")).counts()
}

test "a run that's exactly on time is met" {
  expect counts_of("a: run 5us, deadline 5us") == (1, 0, 5)
  expect counts_of("a: run 5us, deadline 4us") == (1, 1, 5)
}

test "a run is timed from when the task is ready for it, in every repeat" {
  expect counts_of("a: start 90us, run 2us, wait 70us, run 6us, repeat 3, deadline 5us")
    == (6, 3, 6)
}

test "time in the queue counts, before a run and in the middle of it" {
  expect counts_of("a: start 1us, run 15us, deadline 33us\nb: run 50us") == (1, 1, 34)
}

test "a dodge doesn't restart the clock, or count as a run" {
  expect counts_of("a: run 30us, dodge 1us, deadline 29us") == (1, 1, 30)
}

test "a run that ends just where the task would dodge is still a run" {
  expect counts_of("a: run 9us, repeat 3, dodge 1us, deadline 9us") == (3, 0, 9)
}

test "a run can take the whole clock, and its last wait may go past it" {
  longest = times.max_time
  expect counts_of("a: run 1us, wait {longest}us, deadline {longest}us") == (1, 0, 1)
  policy = policy_of([1], boost_period: longest, switch_cost: longest - 1)
  found = figures.measure(workload.parse("a: run 1us, deadline 1us"), policy)
  expect found.stopwatches.values().map(watch => watch.counts()) == [(1, 1, longest)]
}

test "runs and misses agree with the plain version's" (
  small: SmallWorkload,
  deadlines: SmallDeadlines,
  policy: SmallPolicy,
) {
  tasks = small.tasks_with(deadlines)
  events = model.events(tasks, policy.policy())
  var expected = List<(Int, (Int, Int, Int))>(), lateness = 0
  for id, task in tasks {
    deadline = task.deadline else continue
    run_times = model.run_times(events, task, id)
    slowest = run_times.max() else panic("a task has a run")
    expected.push((id, (run_times.size, run_times.count(time => time > deadline), slowest)))
    lateness += run_times.sum(time => max(time - deadline, 0))
  }

  found = figures.measure(tasks, policy.policy())
  expect found.stopwatches.map((id, watch) => (Int(id), watch.counts())) == expected
  missed = expected.sum(((_, counts)) => counts.1)
  expect found.score().missed == if expected.is_empty() { none } else { some(missed) }
  expect found.score().lateness == lateness

  // The other figures are what they'd be with no deadlines.
  expect figures.Figures { ..found, stopwatches: Map() }
    == figures.measure(small.tasks(), policy.policy())
}
