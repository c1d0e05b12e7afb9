// Runs a workload on one simulated processor, and reports what happens as a series of events.
//
// The clock jumps from one event to the next. Things that happen at the same moment are taken in
// this order: the running task's stop, then a boost, then wake-ups in the workload's order.
part soundness

import ./accounts { Account, Ledger, Limits, Outcome }
import ./audit { Audit, allowances_above }
import ./policy { Policy }
import ./queues { Level, Queues, TaskId }
import ./times { Span, Time }
import ./workload { Burst, Task, Workload }

// `switched` and `ran` are reported at the moment when they begin.
pub type Event =
  | woke(TaskId, Level)  // It arrived, or finished a wait.
  | switched(TaskId)
  | ran(TaskId, Level, Span)
  | turn_ended(TaskId)
  | dropped(TaskId, Level)  // This ends its turn too. It holds the new level.
  | yielded(TaskId, Yield)
  | finished(TaskId)
  | boosted  // Several boosts with nothing between them may be reported as one, the last.

// The turn that a task gave up: its level, how long it had run and how much it had left.
pub data Yield { level: Level, ran: Span, turn_left: Time, wait: Time }

// How far a task has got through its bursts. `passes_left` includes the current one.
data Progress { burst: Size, run_left: Time, passes_left: Int }

data Sleeper { wakes_at: Time, task: TaskId }

// Keeping these as fields of the Machine itself made `tune` 4% slower.
data Timing { boost_period: Span, switch_cost: Time }

type Machine {
  tasks: [Task],
  levels: List<Limits>,
  timing: Timing,
  progress: List<Progress>,
  ledger: Ledger,
  queues: Queues,
  sleepers: Heap<Sleeper>,
  audit: Audit,
  now: Time = 0,
  next_boost: Int,
  last_task: TaskId? = none,  // The processor can go back to this one without a switch.
}

// Calls `observe` with each event and its time, in order, until every task has finished.
pub fn run<E>(tasks: Workload, policy: Policy, observe: fn(Time, Event) fails E) {
  // The events are held to the rules in audit.stet, for this workload and this policy.
  claim before Audit.new(audited, under) {
    audited == tasks and under == policy and not Audit.new called
  }

  claim if succeeds { Audit.close called }

  // A task that can't finish in time is refused now, since reaching the limit could take months.
  for task in tasks { _ = task.earliest_finish() }

  var machine = Machine.new(tasks, policy)
  loop {
    // Each step relies on this, and restores it. See soundness.stet.
    invariant machine.is_sound()

    if machine.queues.pick() is none {
      next = machine.sleepers.peek() else {
        proof all_have_finished(machine)
        return machine.audit.close()
      }

      machine.now = max(machine.now, next.wakes_at)
    }

    machine.catch_up(observe)
    task = machine.queues.pick() else panic("a task was queued, or has just woken")
    if machine.last_task == task {
      machine.run_task(task, observe)
    } else {
      machine.switch_to(task, observe)
    }
  }
}

fn Machine.new(tasks: [Task], policy: Policy) -> Machine {
  claim if succeeds { result.is_sound() }

  arrivals =
    List.filled_by(tasks.size, id => Sleeper { wakes_at: tasks[id].start, task: TaskId(id) })
  Machine {
    tasks,
    levels: policy.levels(),
    timing: Timing { boost_period: policy.pair.boost_period, switch_cost: policy.switch_cost },
    progress: tasks.map(task => Progress {
      burst: 0,
      run_left: task.bursts[0].run,
      passes_left: task.repeat,
    }),
    ledger: Ledger.new(tasks.size),
    queues: Queues.new(tasks.size),
    sleepers: Heap.of(arrivals, wakes_first),
    audit: Audit.new(tasks, policy),
    next_boost: policy.pair.boost_period,
  }
}

fn wakes_first(a: Sleeper, b: Sleeper) -> Bool { (a.wakes_at, a.task) < (b.wakes_at, b.task) }

// Takes the wake-ups and boosts that are due, in order. Some may have come during a switch.
fn Machine.catch_up<E>(edit self, observe: fn(Time, Event) fails E) {
  proved require @is_sound()
  claim if succeeds { @is_sound() and @is_caught_up() }

  while @sleepers.peek() is some(Sleeper { wakes_at, task }) and wakes_at <= @now {
    @boost_if_due(wakes_at, observe)
    @wake(task, wakes_at, observe)
  }

  @boost_if_due(@now, observe)
}

// Moves the first of the sleepers to the queue for its level.
inline fn Machine.wake<E>(
  edit self,
  task: TaskId,
  wakes_at: Time,
  observe: fn(Time, Event) fails E,
) {
  proved require @is_sound()
    and @sleepers.size > 0
    and @sleepers.items()[0] == Sleeper { wakes_at, task }
  proved require wakes_at <= @now and wakes_at < @next_boost
  claim if succeeds { @is_sound() }

  proof sleep_lasts_until(self, wakes_at)
  proof pick_comes_first(self)
  level = @ledger.get(task).level
  @audit.report(wakes_at, :woke(task, level), observe)
  @sleepers.pop(wakes_first)
  proof only_one_leaves((old @sleepers).items(), @sleepers.items(), Sleeper { wakes_at, task })
  prove (old self).is_in_one_place(task) and (old self).is_on_the_books(task)
  prove every sleeper in @sleepers.items() { sleeper.task != task }
  @queues.push(level, task)
}

fn Machine.boost_if_due<E>(edit self, moment: Time, observe: fn(Time, Event) fails E) {
  proved require @is_sound() and moment <= @now and @none_wakes_before(moment)
  claim if succeeds { @is_sound() and moment < @next_boost }
  claim identical(@sleepers, old @sleepers) and @now == old @now

  // A boost gives every task a new account, and leaves each queued one in the top queue.
  claim if moment >= old @next_boost {
    every task: TaskId {
      if task < @tasks.size {
        @ledger.get(task) == Account {}
          and @queues.level_of(task)
            == if (old @queues).level_of(task) is none { none } else { some(0) }
      }
    }
  }

  if moment < @next_boost { return }

  // A boost gives every task a new turn. One that's in the middle of its turn goes to the back of
  // its queue first, or with frequent boosts it would keep the processor for good.
  if @queues.pick() is some(task) and @ledger.get(task).turn_used > 0 { @send_to_back(task) }

  @queues.merge_into_top()
  @ledger.boost()
  latest = moment - moment % @timing.boost_period
  @next_boost = latest + @timing.boost_period
  @audit.report(latest, :boosted, observe)
}

// A switch can't be interrupted, but another task may come first by the time that it's done.
fn Machine.switch_to<E>(edit self, task: TaskId, observe: fn(Time, Event) fails E) {
  proved require @is_sound() and @is_caught_up() and @queues.pick() == task and @last_task != task
  claim if succeeds { @is_sound() }

  proof sleep_lasts_until(self, @now + 1)
  @audit.report(@now, :switched(task), observe)
  @now = times.add(@now, @timing.switch_cost)
  @last_task = task
}

// Runs the task that was picked until it stops, or until something happens that may preempt it.
inline fn Machine.run_task<E>(edit self, task: TaskId, observe: fn(Time, Event) fails E) {
  proved require @is_sound() and @is_running(task)
  claim if succeeds { @is_sound() }

  account = @ledger.get(task)
  Account { level, turn_used, .. } = account
  turn_left = account.turn_left(@levels)
  until_dodge = time_until_dodge(@tasks[task], turn_left)
  time = min(min(@progress[task].run_left, until_dodge else turn_left), @next_interrupt() - @now)
  outcome = @compute(task, time, observe)
  if @progress[task].run_left == 0 or until_dodge == time {
    @stop(
      task,
      Yield { level, ran: turn_used + time, turn_left: turn_left - time, wait: 0 },
      observe,
    )
  } else if outcome is not :turn_goes_on {
    @send_to_back(task)
  }
}

// Gives the task some time, and charges it for that. If it drops, the caller has to move it.
inline fn Machine.compute<E>(
  edit self,
  task: TaskId,
  time: Span,
  observe: fn(Time, Event) fails E,
) -> Outcome {
  proved require @is_sound() and @is_running(task) and @now + time <= @next_interrupt()
  proved require time <= @progress[task].run_left
  claim if succeeds { @is_sound_but_for(task) and @is_running(task) }
  claim if succeeds and result is :turn_goes_on { @is_sound() }

  proof sleep_lasts_until(self, @now + time)
  var account = @ledger.get(task)
  level = account.level
  outcome = account.charge(@levels, time)
  @ledger.set(task, account)
  @audit.report(@now, :ran(task, level, time), observe)
  @now = times.add(@now, time)
  @progress[task].run_left -= time
  match outcome {
    :turn_goes_on => {}
    :turn_ended => @audit.report(@now, :turn_ended(task), observe)
    :dropped => @audit.report(@now, :dropped(task, account.level), observe)
  }

  outcome
}

// Takes a task off the processor when its burst is over, or when it dodges. This fills in the
// `wait` of `details`, which is the burst's, or 0 for a dodge.
inline fn Machine.stop<E>(
  edit self,
  task: TaskId,
  details: Yield,
  observe: fn(Time, Event) fails E,
) {
  proved require @is_sound_but_for(task) and @is_running(task)
  claim if succeeds { @is_sound() }

  prove @is_in_one_place(task) and @is_on_the_books(task) and @is_owed_the_rest(task)
  prove every sleeper in @sleepers.items() { sleeper.task != task }
  @ledger.give_up_turn(task)
  @queues.remove_picked()
  is_burst_over = @progress[task].run_left == 0
  next_wait: Time? = if is_burst_over { @progress[task].next_burst(@tasks[task]) } else { 0 }
  if next_wait is some(wait) {
    @sleepers.push(Sleeper { wakes_at: times.add(@now, wait), task }, wakes_first)
    @audit.report(@now, :yielded(task, Yield { ..details, wait }), observe)
  } else {
    @audit.report(@now, :finished(task), observe)
  }

  // These are the parts of `is_sound`, which is too much to prove here in one search.
  prove @agrees_with_books()
  prove @are_sleepers_on_the_books()
  prove is_heap(@sleepers.items(), wakes_first)
  prove every other: TaskId {
    if other < @tasks.size { @is_in_one_place(other) }
  }

  prove every other: TaskId {
    if other < @tasks.size { @is_on_the_books(other) }
  }

  prove every other: TaskId {
    if other < @tasks.size { @is_owed_the_rest(other) }
  }

  prove every other: TaskId {
    if other < @tasks.size { @is_in_right_queue(other) }
  }
}

// Moves the task that was picked to the back of its account's level.
inline fn Machine.send_to_back(edit self, task: TaskId) {
  proved require @is_sound_but_for(task) and @queues.pick() == task
  claim @is_sound()
  claim every other: TaskId {
    (@queues.level_of(other) is none) == ((old @queues).level_of(other) is none)
  }

  @queues.remove_picked()
  @queues.push(@ledger.get(task).level, task)
}

// Returns none for an honest task, and for a turn that's too short to dodge the end of.
fn time_until_dodge(task: Task, turn_left: Span) -> Span? { Span.of(turn_left - try task.dodge) }

fn Machine.next_interrupt(self) -> Int {
  if @sleepers.peek() is some(next) { min(next.wakes_at, @next_boost) } else { @next_boost }
}

// Moves on from a burst whose run is over. Returns its wait, or none if the task has finished.
fn Progress.next_burst(edit self, task: Task) -> Time? {
  proved require @is_within(task) and @passes_left > 0 and @run_left == 0
  claim @is_within(task)
  claim (result is none) == (@passes_left == 0) and (result is none) == (@run_left == 0)
  claim @run_left + @later_runs(task) == (old self).later_runs(task)

  wait = task.bursts[@burst].wait
  @burst += 1
  if @burst == task.bursts.size {
    @burst = 0
    @passes_left -= 1
    if @passes_left == 0 { return none }
  }

  @run_left = task.bursts[@burst].run
  wait
}
