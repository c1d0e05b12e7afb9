import ./model
import ./samples { SmallPolicy, SmallWorkload, policy_of }
import ./simulation { Event }

// The timeline, where each | is a switch of 1us:
//
//     | a 1-11 | b 12-14 | a 15-17 | b 18-20 | a 21-26
test "the figures of a run that was worked out by hand" {
  figures = measure(
    workload.parse("a: run 17us\nb: start 3us, run 2us, wait 3us, repeat 2"),
    policy_of([10, 20], switch_cost: 1),
  )
  expect figures.tasks == [
    TaskFigures {
      computed: 17,
      active: 26,
      responses: 1,
      total_response: 1,
      worst_response: 1,
      switches: 3,
      drops: 1,
      finished_at: 26,
    },
    TaskFigures {
      computed: 4,
      active: 14,
      responses: 2,
      total_response: 10,
      worst_response: 9,
      switches: 2,
      drops: 0,
      finished_at: 20,
    },
  ]

  expect figures.computed_by_level == [14, 7] and figures.computed() == 21
  expect figures.switches() == 5 and figures.elapsed() == 26
  expect figures.tasks[1].mean_response() == 5
  expect figures.tasks.map(task => task.slowdown()) == [15_294, 35_000]
  expect figures.score() == Score { lateness: 0, slowdown: 25_147, missed: none }
}

test "a task that's alone, with free switches, isn't slowed" {
  expect measure(workload.parse("a: run 70us, wait 1s, repeat 9"), policy_of([10, 20]))
      .score().slowdown
    == no_slowdown
}

test "the greatest slowdown still fits" {
  figures =
    measure(workload.parse("a: run 1us"), policy_of([10, 20], switch_cost: times.max_time - 1))
  expect figures.score().slowdown == i128(times.max_time) * no_slowdown
}

test "each task's life is all accounted for" (small_workload: SmallWorkload, small: SmallPolicy) {
  tasks = small_workload.tasks()
  figures = measure(tasks, small.policy())
  for id, task in tasks {
    found = figures.tasks[id]
    waited =
      task.repeat * task.bursts.sum(burst => burst.wait) - task.bursts[task.bursts.size - 1].wait
    expect found.finished_at == task.start + found.active + waited
    dodges = found.responses - task.repeat * task.bursts.size
    expect if task.dodge is none { dodges == 0 } else { dodges >= 0 }
    expect found.computed + found.total_response <= found.active
  }

  expect figures.computed() + figures.switches() * small.switch_cost <= figures.elapsed()
}

// Works out one task's figures from the plain version's events, which have a `ran` for each
// microsecond.
fn plain_figures(events: [(Int, Event)], id: Int) -> TaskFigures {
  var wakes = List<Int>(), ticks = List<Int>(), stops = List<Int>(), switches = 0, drops = 0
  for (at, event) in events {
    match event {
      :woke(task, _) if task == id => wakes.push(at)
      :ran(task, _, _) if task == id => ticks.push(at)
      :yielded(task, _) | :finished(task) if task == id => stops.push(at)
      :switched(task) if task == id => switches += 1
      :dropped(task, _) if task == id => drops += 1
      else => {}
    }
  }

  responses = wakes.map(wake => ticks[ticks.partition_point(tick => tick < wake)] - wake)
  TaskFigures {
    computed: ticks.size,
    active: stops.sum() - wakes.sum(),
    responses: responses.size,
    total_response: responses.sum(),
    worst_response: responses.max() else panic("every task wakes"),
    switches,
    drops,
    finished_at: ticks[ticks.size - 1] + 1,
  }
}

test "the figures agree with the plain version's" (workload: SmallWorkload, small: SmallPolicy) {
  tasks = workload.tasks()
  policy = small.policy()
  events = model.events(tasks, policy)
  figures = measure(tasks, policy)
  expect figures.tasks == List.filled_by(tasks.size, id => plain_figures(events, id))
  expect figures.computed_by_level == List.filled_by(
    policy.slices.size,
    level => events.count(((_, event)) => event is :ran(_, ran_on, _) and ran_on == level),
  )
  expect figures.elapsed() == events[events.size - 1].0
  expect figures.switches() == events.count(((_, event)) => event is :switched(_))
  expect figures.score().slowdown >= no_slowdown
}

expect [14, 15, 16].map(amount => rounded_ratio(amount, 10)) == [1, 2, 2]

fn key_of(lateness: Int, slowdown: Int, missed: Int) -> ScoreKey {
  Score { lateness, slowdown, missed }.key()
}

test "less lateness wins, and then less slowdown, whatever the counts of misses" (a: Int, b: Int) {
  expect key_of(1, 90_000, missed: a) < key_of(2, 10_000, missed: b)
  expect key_of(2, 10_000, missed: a) < key_of(2, 10_001, missed: b)
  expect key_of(2, 10_000, missed: a) == key_of(2, 10_000, missed: b)
}
