import random
import ./counts { Count }
import ./model
import ./policy { AllowanceTooLong }
import ./samples { SmallDeadlines, SmallPolicy, SmallWorkload, policy_of }
import ./times { TooLong }

fn events(tasks: Workload, policy: Policy) -> List<(Int, Event)> {
  var seen = List<(Int, Event)>()
  run(tasks, policy, (at, event) => seen.push((at, event)))
  seen
}

// Joins the pieces of an unbroken run, and keeps only the last of several boosts in a row.
fn joined(events: [(Int, Event)]) -> List<(Int, Event)> {
  var kept = List<(Int, Event)>()
  for (at, event) in events {
    match (kept.last(), event) {
      (some((began, :ran(task, level, time))), :ran(next_task, next_level, more))
        if task == next_task and level == next_level and began + time == at =>
          kept[kept.size - 1] = (began, :ran(task, level, time + more))
      (some((_, :boosted)), :boosted) => kept[kept.size - 1] = (at, event)
      else => kept.push((at, event))
    }
  }

  kept
}

test "the simulation agrees with the plain version" (tasks: SmallWorkload, policy: SmallPolicy) {
  expect joined(events(tasks.tasks(), policy.policy()))
    == joined(model.events(tasks.tasks(), policy.policy()))
}

test "deadlines never change a schedule" (
  tasks: SmallWorkload,
  deadlines: SmallDeadlines,
  policy: SmallPolicy,
) {
  expect events(tasks.tasks_with(deadlines), policy.policy())
    == events(tasks.tasks(), policy.policy())
}

// The small workloads have at most six tasks and four levels.
test "a crowd of tasks on 64 levels agrees with the plain version" {
  var rng = random.new(each(0..3))
  tasks = List.filled_by(24, id => Task {
    name: "t{id}",
    bursts: [
      Burst { run: 1 + rng.below(if id % 4 == 0 { 200 } else { 20 }), wait: rng.below(300) },
    ],
    start: rng.below(400),
    repeat: 2,
    dodge: Span.of(rng.below(2)),
  })

  policy = policy_of(
    List.filled_by(64, _ => 1 + rng.below(2)),
    boost_period: 1100,
    switch_cost: rng.below(2),
  )
  found = events(tasks, policy)
  expect found.any(((_, event)) => event is :dropped(_, 63))
  expect joined(found) == joined(model.events(tasks, policy))
}

// The plain version is too slow for long times, so they're compared with short ones.
test "stretching every time stretches the run, and changes nothing else" (
  workload: SmallWorkload,
  small: SmallPolicy,
) {
  factor = each(1001, 1_000_003, 1 << 40)
  tasks = workload.tasks()
  policy = small.policy()
  long_tasks = tasks.map(task => Task {
    ..task,
    bursts: task.bursts.map(burst => Burst { run: burst.run * factor, wait: burst.wait * factor }),
    start: task.start * factor,
    dodge: task.dodge.map(margin => margin * factor),
  })

  long_policy = policy_of(
    policy.slices.map(slice => slice * factor),
    boost_period: small.boost_period * factor,
    switch_cost: small.switch_cost * factor,
    slices_per_allowance: small.slices_per_allowance,
  )

  expect events(long_tasks, long_policy)
    == events(tasks, policy).map(((at, event)) => (at * factor, stretched(event, factor)))
}

fn stretched(event: Event, factor: Int) -> Event {
  match event {
    :ran(task, level, time) => :ran(task, level, time * factor)
    :yielded(task, Yield { level, ran, turn_left, wait }) => :yielded(task, Yield {
      level,
      ran: ran * factor,
      turn_left: turn_left * factor,
      wait: wait * factor,
    })
    else => event
  }
}

// Lists who ran, as in "a@0 10", where task a ran on level 0 for 10us.
fn runs(file: Str, policy: Policy) -> Text {
  tasks = workload.parse(file)
  events(tasks, policy)
    .filter_map(((_, event)) => {
      :ran(task, level, time) = event else return none
      some("{tasks[task].name}@{level} {time}")
    })
    .join(", ")
}

test "heavy users take turns, and sink" {
  expect runs("a: run 50us\nb: run 35us", policy_of([10, 20]))
    == "a@0 10, b@0 10, a@1 20, b@1 20, a@1 20, b@1 5"
}

test "an allowance that's used in pieces runs out just the same" {
  expect runs("a: run 4us, wait 1us, repeat 4", policy_of([10, 20]))
    == "a@0 4, a@0 4, a@0 2, a@1 2, a@1 4"
}

test "a cheater dodges the end of each turn, and drops when an honest task would" {
  policy = policy_of([10, 20], slices_per_allowance: 2)
  expect runs("a: run 45us, dodge 1us", policy) == "a@0 9, a@0 9, a@0 1, a@0 1, a@1 19, a@1 6"
  expect runs("a: run 45us", policy) == "a@0 10, a@0 10, a@1 20, a@1 5"
}

test "a preempted task keeps its place and the rest of its turn" {
  expect runs("a: run 30us\nb: run 30us\nc: start 25us, run 2us", policy_of([10, 20]))
    == "a@0 10, b@0 10, a@1 5, c@0 2, a@1 15, b@1 20"
}

test "a boost lifts the running task, a queued one and a waiting one" {
  expect runs("w: run 12us, wait 50us, run 1us\nq: run 15us\nr: run 15us", policy_of([10, 20], 34))
    == "w@0 10, q@0 10, r@0 10, w@1 2, q@1 2, r@0 5, q@0 3, w@0 1"
}

test "tasks finish even if boosts come faster than a switch" {
  expect runs("a: run 2us\nb: run 2us", policy_of([10], boost_period: 1, switch_cost: 5))
    == "a@0 1, b@0 1, a@0 1, b@0 1"
}

test "a long wait is skipped, however many boosts it has" {
  expect events(workload.parse("a: start 100y, run 1us"), policy_of([10], 1)).size == 5
}

test "a clock or an allowance that would pass the limit is refused" {
  expect runs("a: run 1us, wait 30000y, repeat 3", policy_of([10])) fails TooLong {}
  expect runs(
    "a: run 1us\nb: run 1us",
    policy_of([10], switch_cost: times.max_time),
  ) fails TooLong {}

  // This one just fits, until a switch pushes its last run or its wait past the limit.
  expect runs(
    "a: run 1us, wait {times.max_time - 2}us, run 1us",
    policy_of([10], switch_cost: each(1, 2)),
  ) fails TooLong {}

  policy = policy_of([times.max_time], slices_per_allowance: each(2, Int.max_value()))
  expect runs("a: run 1us", policy) fails AllowanceTooLong {}
}

data Began {}

// Stops at the first event, so it's quick however long the run would be.
fn begin(tasks: Workload) { run(tasks, policy_of([10]), (_, _) => fail Began {}) }

test "a task that repeats past the clock's limit is refused before the run begins" {
  expect begin(workload.parse("a: run 1ms, repeat 9223372036854775807")) fails TooLong {}
}

test "a run begins exactly when each task could finish in time by itself" (
  first: Burst,
  second: Burst,
  start: Time,
  repeat: Count,
) {
  // The last wait never happens.
  needed = i128(repeat) * (first.run + first.wait + second.run + second.wait) - second.wait

  // These are the latest start that fits, and the first that doesn't.
  for from in [i128(start), times.max_time - needed, times.max_time - needed + 1] {
    if not 0 <= from <= times.max_time { continue }
    task = Task { name: "b", bursts: [first, second], start: Int(from), repeat }
    tasks = workload.parse("a: run 1us") + [task]
    if from + needed <= times.max_time {
      expect begin(tasks) fails Began {}
    } else {
      expect begin(tasks) fails TooLong {}
    }
  }
}

// The tests below check the rules themselves on the events, in case the plain version shares a
// mistake with the real one.

test "a task's level depends only on what it has used since the last boost" (
  workload: SmallWorkload,
  small: SmallPolicy,
) {
  tasks = workload.tasks()
  policy = small.policy()
  period = policy.pair.boost_period
  var history = List<(TaskId, Int, Int)>()
  for (at, event) in events(tasks, policy) {
    :ran(task, level, time) = event else continue
    expect at / period == (at + time - 1) / period
    used = history.filter(ran => ran.0 == task and ran.1 / period == at / period).sum(ran => ran.2)
    allowances = policy.slices.map(slice => slice * policy.pair.slices_per_allowance)
    expect used >= allowances[..level].sum()
    expect level == allowances.size - 1 or used + time <= allowances[..level + 1].sum()
    history.push((task, at, time))
  }
}

test "no task runs while a higher one is ready" (workload: SmallWorkload, small: SmallPolicy) {
  var ready = Map<TaskId, Int>(), busy_until = 0
  for (at, event) in events(workload.tasks(), small.policy()) {
    expect at >= busy_until
    match event {
      :woke(task, level) | :dropped(task, level) => ready[task] = level
      :yielded(task, _) | :finished(task) => expect ready.swap_remove(task) is not none
      :boosted => for task in ready.keys() { ready[task] = 0 }
      :ran(task, level, time) => {
        expect ready.get(task) == level and ready.all((_, other) => other >= level)
        busy_until = at + time
      }
      :switched(_) | :turn_ended(_) => {}
    }
  }

  expect ready.is_empty()
}

test "every task gets exactly its time, and none starves" (
  workload: SmallWorkload,
  small: SmallPolicy,
) {
  tasks = workload.tasks()
  policy = small.policy()

  // After the next boost, each of the others can have one turn at the top before this task does.
  longest_turn = policy.switch_cost + policy.slices[0]
  longest_delay = policy.pair.boost_period + tasks.size * longest_turn

  var given = List.filled(tasks.size, 0), ready_since = List.filled(tasks.size, 0)
  for (at, event) in events(tasks, policy) {
    if event is :woke(task, _) { ready_since[task] = at }
    if event is :ran(task, _, time) {
      expect at - ready_since[task] <= longest_delay
      given[task] += time
      ready_since[task] = at + time
    }
  }

  expect given == tasks.map(task => task.repeat * task.bursts.sum(burst => burst.run))
}
