// What's true of the machine between its steps, and so why the audit allows each of its events.
// These aren't claims on the type, since a step that fails stops halfway.
part of simulation

spec fn Machine.is_sound(self) -> Bool { @is_sound_but_for(none) }

// The running task may have dropped, and not yet have left its old queue.
spec fn Machine.is_sound_but_for(self, running: TaskId?) -> Bool {
  @tasks.size <= 1 << 32
    and @progress.size == @tasks.size
    and @ledger.task_count() == @tasks.size
    and @queues.room() == @tasks.size
    and @agrees_with_books()
    and @are_sleepers_on_the_books()
    and is_heap(@sleepers.items(), wakes_first)
    and (every task: TaskId {
      if task < @tasks.size { @is_in_one_place(task) }
    })
    and (every task: TaskId {
      if task < @tasks.size { @is_on_the_books(task) }
    })
    and (every task: TaskId {
      if task < @tasks.size { @is_owed_the_rest(task) }
    })
    and every task: TaskId {
      if task < @tasks.size and running != task { @is_in_right_queue(task) }
    }
}

// What's left of the task's bursts is what the books say that it's owed.
spec fn Machine.is_owed_the_rest(self, task: TaskId) -> Bool {
  @progress[task].is_within(@tasks[task])
    and @audit.books.records[task].owed
      == @progress[task].run_left + @progress[task].later_runs(@tasks[task])
}

spec fn Progress.is_within(self, task: Task) -> Bool {
  @burst < task.bursts.size and @passes_left >= 0 and (@passes_left > 0 or @run_left == 0)
}

// The total of the runs that come after the current one.
spec fn Progress.later_runs(self, task: Task) -> Int {
  claim result >= 0

  if @passes_left <= 0 or @burst >= task.bursts.size { return 0 }
  total_run(task.bursts[@burst + 1..]) + (@passes_left - 1) * total_run(task.bursts)
}

spec fn total_run(bursts: [Burst]) -> Int {
  claim result >= 0

  bursts.sum(burst => burst.run)
}

// A task is queued, asleep or finished, and only one of those.
spec fn Machine.is_in_one_place(self, task: TaskId) -> Bool {
  is_queued = @queues.level_of(task) is not none
  is_finished = @progress[task].passes_left == 0
  Int(is_queued) + times_asleep(@sleepers.items(), task) + Int(is_finished) == 1
}

spec fn times_asleep(sleepers: [Sleeper], task: TaskId) -> Int {
  sleepers.count(sleeper => sleeper.task == task)
}

spec fn Machine.is_in_right_queue(self, task: TaskId) -> Bool {
  if @queues.level_of(task) is some(level) { level == @ledger.get(task).level } else { true }
}

spec fn Machine.agrees_with_books(self) -> Bool {
  books = @audit.books
  books.records.size == @tasks.size
    and books.policy.has_levels(@levels)
    and books.policy.pair.boost_period == @timing.boost_period
    and books.policy.switch_cost == @timing.switch_cost
    and books.last_boost <= @now
    and books.next_boost() == @next_boost
    and @next_boost % @timing.boost_period == 0
    and books.are_levels_earned()
    and books.last_task == @last_task
    and (books.free_at == @now or (books.free_at < @now and @has_skipped_to_wake_up()))
}

spec fn Machine.has_skipped_to_wake_up(self) -> Bool {
  @queues.pick() is none and @sleepers.size > 0 and @sleepers.items()[0].wakes_at == @now
}

spec fn Machine.are_sleepers_on_the_books(self) -> Bool {
  every sleeper in @sleepers.items() {
    sleeper.task < @tasks.size
      and @audit.books.records[sleeper.task].state == :asleep_until(sleeper.wakes_at)
      and @audit.books.last_boost <= sleeper.wakes_at
  }
}

spec fn Machine.none_wakes_before(self, moment: Int) -> Bool {
  every sleeper in @sleepers.items() { moment <= sleeper.wakes_at }
}

spec fn Machine.is_running(self, task: TaskId) -> Bool {
  @queues.pick() == task and @last_task == task
}

// No wake-up or boost is due.
spec fn Machine.is_caught_up(self) -> Bool { @now < @next_boost and @none_wakes_before(@now + 1) }

// On the bottom level the account's `used` starts again, and the record's doesn't.
spec fn Machine.is_on_the_books(self, task: TaskId) -> Bool {
  record = @audit.books.records[task]
  account = @ledger.get(task)
  (record.state is :ready) == (@queues.level_of(task) is not none)
    and (record.state is :finished) == (@progress[task].passes_left == 0)
    and record.level == account.level
    and (account.level == @levels.size - 1
      or record.used == allowances_above(@audit.books.policy, account.level) + account.used)
}

proof fn only_one_leaves(before: [Sleeper], after: [Sleeper], gone: Sleeper) {
  require is_permutation(after + [gone], before)
  claim every task: TaskId {
    times_asleep(before, task) == times_asleep(after, task) + Int(task == gone.task)
  }
}

// The top of the heap speaks for every task that's asleep on the books.
proof fn sleep_lasts_until(machine: Machine, moment: Int) {
  require machine.is_sound()
  require machine.sleepers.size == 0 or moment <= machine.sleepers.items()[0].wakes_at
  claim machine.none_wakes_before(moment)
  claim machine.audit.books.none_wakes_before(moment)
}

// The queues speak for every task that's ready on the books.
proof fn pick_comes_first(machine: Machine) {
  require machine.is_sound()
  claim every record in machine.audit.books.records {
    if record.state is :ready {
      machine.queues.pick() is some(task)
        and machine.audit.books.records[task].level <= record.level
    }
  }
}

proof fn all_have_finished(machine: Machine) {
  require machine.is_sound(), machine.queues.pick() is none, machine.sleepers.size == 0
  claim machine.audit.books.are_settled()
}
