// Runs a workload on one simulated processor, and reports what happens as a series of events.
//
// The clock jumps from one event to the next. Things that happen at the same moment are taken in
// this order: the running task's stop, then a boost, then wake-ups in the workload's order.
import ./accounts { Account, Ledger, Limits }
import ./policy { Policy, Settings }
import ./queues { Level, Queues, TaskId }
import ./times { Span, Time }
import ./workload { Task, Workload }

// `switched` and `ran` are reported at the moment when they begin.
pub type Event =
  | woke(TaskId, Level)  // It arrived, or finished a wait.
  | switched(TaskId)
  | ran(TaskId, Level, Span)
  | turn_ended(TaskId)
  | dropped(TaskId, Level)  // This ends its turn too. It holds the new level.
  | yielded(TaskId, Yield)
  | finished(TaskId)
  | boosted  // Several boosts with nothing between them may be reported as one, the last.

// The turn that a task gave up: its level, how long it had run and how much it had left.
pub data Yield { level: Level, ran: Span, turn_left: Time, wait: Time }

// How far a task has got through its bursts. `passes_left` includes the current one.
data Progress { burst: Size, run_left: Time, passes_left: Int }

data Sleeper { wakes_at: Time, task: TaskId }

type Machine {
  tasks: [Task],
  levels: List<Limits>,
  settings: Settings,
  progress: List<Progress>,
  ledger: Ledger,
  queues: Queues,
  sleepers: Heap<Sleeper>,
  now: Time = 0,
  next_boost: Int,
  last_task: TaskId? = none,  // The processor can go back to this one without a switch.
}

// This holds between steps. It isn't a claim on the type, since a step that fails stops halfway.
spec fn Machine.is_sound(self) -> Bool {
  @progress.size == @tasks.size
    and @ledger.task_count() == @tasks.size
    and @queues.room() == @tasks.size
    and (every sleeper in @sleepers.items() { sleeper.task < @tasks.size })
    and every task: TaskId {
      if task < @tasks.size { @is_in_place(task) }
    }
}

// A task is queued, asleep or finished, and only one of those. Its queue is its account's level.
spec fn Machine.is_in_place(self, task: TaskId) -> Bool {
  level = @queues.level_of(task)
  Int(level is not none)
        + times_asleep(@sleepers.items(), task)
        + Int(@progress[task].passes_left == 0)
      == 1
    and (level is none or level == @ledger.get(task).level)
}

spec fn times_asleep(sleepers: [Sleeper], task: TaskId) -> Int {
  sleepers.count(sleeper => sleeper.task == task)
}

// Calls `observe` with each event and its time, in order, until every task has finished.
pub fn run<E>(tasks: Workload, policy: Policy, observe: fn(Time, Event) fails E) {
  var machine = Machine.new(tasks, policy)
  loop {
    invariant machine.is_sound()

    if machine.queues.pick() is none {
      next = machine.sleepers.peek() else return
      machine.now = max(machine.now, next.wakes_at)
    }

    machine.catch_up(observe)
    task = machine.queues.pick() else panic("a task was queued, or has just woken")
    if machine.last_task == task {
      machine.run_task(task, observe)
    } else {
      machine.switch_to(task, observe)
    }
  }
}

fn Machine.new(tasks: [Task], policy: Policy) -> Machine {
  claim if succeeds { result.is_sound() }

  arrivals =
    List.filled_by(tasks.size, id => Sleeper { wakes_at: tasks[id].start, task: TaskId(id) })
  Machine {
    tasks,
    levels: policy.levels(),
    settings: policy.settings,
    progress: tasks.map(task => Progress {
      burst: 0,
      run_left: task.bursts[0].run,
      passes_left: task.repeat,
    }),
    ledger: Ledger.new(tasks.size),
    queues: Queues.new(tasks.size),
    sleepers: Heap.of(arrivals, wakes_first),
    next_boost: policy.settings.boost_period,
  }
}

fn wakes_first(a: Sleeper, b: Sleeper) -> Bool { (a.wakes_at, a.task) < (b.wakes_at, b.task) }

// Takes the wake-ups and boosts that are due, in order. Some may have come during a switch.
fn Machine.catch_up<E>(edit self, observe: fn(Time, Event) fails E) {
  proved require @is_sound()
  claim if succeeds { @is_sound() }

  while @sleepers.peek() is some(Sleeper { wakes_at, task }) and wakes_at <= @now {
    invariant @is_sound()

    @boost_if_due(wakes_at, observe)
    @sleepers.pop(wakes_first)
    level = @ledger.get(task).level
    @queues.push(level, task)
    observe(wakes_at, :woke(task, level))
  }

  @boost_if_due(@now, observe)
}

fn Machine.boost_if_due<E>(edit self, moment: Time, observe: fn(Time, Event) fails E) {
  proved require @is_sound()
  claim if succeeds { @is_sound() }
  claim identical(@sleepers, old @sleepers)

  // A boost gives every task a new account, and leaves each queued one in the top queue.
  claim if moment >= old @next_boost {
    every task: TaskId {
      if task < @tasks.size {
        @ledger.get(task) == Account {}
          and @queues.level_of(task)
            == if (old @queues).level_of(task) is none { none } else { some(0) }
      }
    }
  }

  if moment < @next_boost { return }

  // A boost gives every task a new turn. One that's in the middle of its turn goes to the back of
  // its queue first, or with frequent boosts it would keep the processor for good.
  if @queues.pick() is some(task) and @ledger.get(task).turn_used > 0 {
    @queues.remove_picked()
    @queues.push(@ledger.get(task).level, task)
  }

  @queues.merge_into_top()
  @ledger.boost()
  latest = moment - moment % @settings.boost_period
  @next_boost = latest + @settings.boost_period
  observe(latest, :boosted)
}

// A switch can't be interrupted, but another task may come first by the time that it's done.
fn Machine.switch_to<E>(edit self, task: TaskId, observe: fn(Time, Event) fails E) {
  proved require @is_sound()
  claim if succeeds { @is_sound() }

  observe(@now, :switched(task))
  @now = times.add(@now, @settings.switch_cost)
  @last_task = task
}

// Runs the task that was picked until it stops, or until something happens that may preempt it.
fn Machine.run_task<E>(edit self, task: TaskId, observe: fn(Time, Event) fails E) {
  proved require @is_sound() and @queues.pick() == task
  claim if succeeds { @is_sound() }

  var account = @ledger.get(task)
  Account { level, turn_used, .. } = account
  turn_left = account.turn_left(@levels)
  until_dodge = time_until_dodge(@tasks[task], turn_left)
  time = min(min(@progress[task].run_left, until_dodge else turn_left), @next_interrupt() - @now)
  observe(@now, :ran(task, level, time))
  @now = times.add(@now, time)
  @progress[task].run_left -= time

  outcome = account.charge(@levels, time)
  match outcome {
    :turn_goes_on => {}
    :turn_ended => observe(@now, :turn_ended(task))
    :dropped => observe(@now, :dropped(task, account.level))
  }

  is_burst_over = @progress[task].run_left == 0
  if is_burst_over or until_dodge == time {
    account.give_up_turn()
    @queues.remove_picked()
    next_wait: Time? = if is_burst_over { @progress[task].next_burst(@tasks[task]) } else { 0 }
    if next_wait is some(wait) {
      @sleepers.push(Sleeper { wakes_at: times.add(@now, wait), task }, wakes_first)
      details = Yield { level, ran: turn_used + time, turn_left: turn_left - time, wait }
      observe(@now, :yielded(task, details))
    } else {
      observe(@now, :finished(task))
    }
  } else if outcome is not :turn_goes_on {
    @queues.remove_picked()
    @queues.push(account.level, task)
  }

  @ledger.set(task, account)
}

// Returns none for an honest task, and for a turn that's too short to dodge the end of.
fn time_until_dodge(task: Task, turn_left: Span) -> Span? { Span.of(turn_left - try task.dodge) }

fn Machine.next_interrupt(self) -> Int {
  if @sleepers.peek() is some(next) { min(next.wakes_at, @next_boost) } else { @next_boost }
}

// Moves on from a burst whose run is over. Returns its wait, or none if the task has finished.
fn Progress.next_burst(edit self, task: Task) -> Time? {
  wait = task.bursts[@burst].wait
  @burst += 1
  if @burst == task.bursts.size {
    @burst = 0
    @passes_left -= 1
    if @passes_left == 0 { return none }
  }

  @run_left = task.bursts[@burst].run
  wait
}
