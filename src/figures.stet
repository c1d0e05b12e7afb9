// Adds up a simulation's events into the figures that are printed, and scores them.
import ./deadlines { Stopwatch }
import ./policy { Policy }
import ./queues { TaskId }
import ./simulation
import ./times { Time }
import ./workload { Workload }

// A slowdown in ten-thousandths, so 10,000 means that there was no delay. Scores are compared at
// the precision at which they're printed.
pub type Slowdown = i128

pub const no_slowdown = 10_000

// Tasks can be late at the same time, so their lateness can add up to far more than the clock
// holds. `missed` counts the late runs, and is none if no task has a deadline.
pub data Score { lateness: i128, slowdown: Slowdown, missed: Int? }

// The part of a score that tables are ranked and searched by. Lower is better, and the fields are
// compared in this order, so less lateness beats any slowdown. The count of misses is left out so
// that it can decide nothing.
pub data ScoreKey { lateness: i128, slowdown: Slowdown }

pub ScoreKey is Ordered

pub fn Score.key(self) -> ScoreKey { ScoreKey { lateness: @lateness, slowdown: @slowdown } }

pub fn Score.has_misses(self) -> Bool { @lateness > 0 }

pub spec fn Score.is_no_worse_than(self, other: Score) -> Bool {
  @lateness < other.lateness or (@lateness == other.lateness and @slowdown <= other.slowdown)
}

// A response is the time from a wake-up until the task next runs.
pub data TaskFigures {
  computed: Int = 0,
  active: Int = 0,  // The time for which it was running, or wanted to be.
  responses: Int = 0,
  total_response: Int = 0,
  worst_response: Int = 0,
  switches: Int = 0,
  drops: Int = 0,
  finished_at: Time = 0,
}

pub data Figures {
  tasks: List<TaskFigures>,
  computed_by_level: List<Int>,
  stopwatches: Map<TaskId, Stopwatch> = Map(),  // Only the tasks that have deadlines, in order.
}

data LastWake { at: Time = 0, has_run: Bool = false }

pub fn measure(workload: Workload, policy: Policy) -> Figures {
  claim before simulation.run(simulated, under, _) { simulated == workload and under == policy }

  // With no deadlines, the loop is compiled without the stopwatches. Even testing for them at each
  // stop made `tune` 7% slower.
  var stopwatches = deadlines.stopwatches(workload)
  if stopwatches.is_empty() {
    return add_up(workload, policy, (_, _, _) => {})
  }

  found = add_up(workload, policy, (task, at, computed) => {
    if edit stopwatches.get(task) is some(stopwatch) {
      stopwatch.note_stop(workload[task].bursts, at, computed)
    }
  })

  Figures { ..found, stopwatches }
}

// Calls `on_stop` whenever a task yields or finishes, with the time and all that it has computed.
inline fn add_up(workload: Workload, policy: Policy, on_stop: fn(TaskId, Time, Int)) -> Figures {
  var tasks = List.filled(workload.size, TaskFigures {})
  var wakes = List.filled(workload.size, LastWake {})
  var computed_by_level = List.filled(policy.slices.size, 0)
  simulation.run(workload, policy, (at, event) => match event {
    :woke(task, _) => wakes[task] = LastWake { at }
    :switched(task) => tasks[task].switches += 1
    :ran(task, level, time) => {
      if not wakes[task].has_run { tasks[task].add_response(at - wakes[task].at) }
      wakes[task].has_run = true
      tasks[task].computed += time
      computed_by_level[level] += time
    }
    :dropped(task, _) => tasks[task].drops += 1
    :yielded(task, _) => {
      tasks[task].active += at - wakes[task].at
      on_stop(task, at, tasks[task].computed)
    }
    :finished(task) => {
      tasks[task].active += at - wakes[task].at
      tasks[task].finished_at = at
      on_stop(task, at, tasks[task].computed)
    }
    :turn_ended(_) | :boosted => {}
  })

  Figures { tasks, computed_by_level }
}

fn TaskFigures.add_response(edit self, response: Int) {
  @responses += 1
  @total_response += response
  @worst_response = max(@worst_response, response)
}

pub fn TaskFigures.mean_response(self) -> Int { Int(rounded_ratio(@total_response, @responses)) }

// How many times longer the task's bursts took than they would have with no switches or rivals.
pub fn TaskFigures.slowdown(self) -> Slowdown {
  claim is_nearest(result, @active * 10_000, @computed)

  rounded_ratio(i128(@active) * no_slowdown, @computed)
}

// Adds up the lateness, and takes the mean slowdown. Each task counts once in that, however
// often it wakes, so a cheater can't steer the tuner toward itself by yielding more.
pub fn Figures.score(self) -> Score {
  claim is_nearest(result.slowdown, @tasks.sum(task => task.slowdown()), @tasks.size)
  claim result.lateness == @stopwatches.values().sum(stopwatch => i128(stopwatch.lateness))

  // Lateness is never canceled out, so a punctual table beats any that lets a run be late.
  claim result.lateness >= 0 and (result.lateness == 0) == @meets_every_deadline()
  claim result.has_misses() == not @meets_every_deadline()
  claim result.missed == if @stopwatches.is_empty() { none } else { some(@missed()) }

  Score {
    lateness: @stopwatches.values().sum(stopwatch => i128(stopwatch.lateness)),
    slowdown: rounded_ratio(@tasks.sum(task => task.slowdown()), @tasks.size),
    missed: if @stopwatches.is_empty() { none } else { @missed() },
  }
}

fn Figures.missed(self) -> Int {
  claim result == @stopwatches.values().sum(stopwatch => stopwatch.missed)

  // A count of none is never a false all-clear.
  claim (result == 0) == @meets_every_deadline()

  @stopwatches.values().sum(stopwatch => stopwatch.missed)
}

spec fn Figures.meets_every_deadline(self) -> Bool {
  every stopwatch in @stopwatches.values() { stopwatch.slowest <= stopwatch.deadline }
}

pub fn Figures.switches(self) -> Int { @tasks.sum(task => task.switches) }

pub fn Figures.computed(self) -> Int { @computed_by_level.sum() }

pub fn Figures.elapsed(self) -> Time {
  @tasks.map(task => task.finished_at).max() else panic("a workload has a task")
}

// Rounds to the nearest whole number, and a half upward.
pub fn rounded_ratio(amount: i128, divisor: Int) -> i128 {
  require amount >= 0, divisor > 0
  claim is_nearest(result, amount, divisor)

  (amount + divisor / 2) / divisor
}

spec fn is_nearest(whole: Int, amount: Int, divisor: Int) -> Bool {
  (2 * whole - 1) * divisor <= 2 * amount < (2 * whole + 1) * divisor
}
