// What's true of the machine between its steps, and so why the audit allows each of its events.
// These aren't claims on the type, since a step that fails stops halfway.
part of simulation

spec fn Machine.is_sound(self) -> Bool { @is_sound_but_for(none) }

// The running task may have dropped, and not yet have left its old queue.
spec fn Machine.is_sound_but_for(self, running: TaskId?) -> Bool {
  @progress.size == @tasks.size
    and @ledger.task_count() == @tasks.size
    and @queues.room() == @tasks.size
    and @agrees_with_books()
    and (every sleeper in @sleepers.items() { sleeper.task < @tasks.size })
    and (every task: TaskId {
      if task < @tasks.size { @is_in_one_place(task) }
    })
    and (every task: TaskId {
      if task < @tasks.size { @is_on_the_books(task) }
    })
    and every task: TaskId {
      if task < @tasks.size and running != task { @is_in_right_queue(task) }
    }
}

// A task is queued, asleep or finished, and only one of those.
spec fn Machine.is_in_one_place(self, task: TaskId) -> Bool {
  is_queued = @queues.level_of(task) is not none
  is_finished = @progress[task].passes_left == 0
  Int(is_queued) + times_asleep(@sleepers.items(), task) + Int(is_finished) == 1
}

spec fn times_asleep(sleepers: [Sleeper], task: TaskId) -> Int {
  sleepers.count(sleeper => sleeper.task == task)
}

spec fn Machine.is_in_right_queue(self, task: TaskId) -> Bool {
  if @queues.level_of(task) is some(level) { level == @ledger.get(task).level } else { true }
}

spec fn Machine.agrees_with_books(self) -> Bool {
  books = @audit.books
  books.records.size == @tasks.size
    and books.policy.has_levels(@levels)
    and books.policy.settings == @settings
    and books.last_boost <= @now
    and books.next_boost() == @next_boost
    and @next_boost % @settings.boost_period == 0
    and books.are_levels_earned()
}

// On the bottom level the account's `used` starts again, and the record's doesn't.
spec fn Machine.is_on_the_books(self, task: TaskId) -> Bool {
  record = @audit.books.records[task]
  account = @ledger.get(task)
  record.level == account.level
    and (account.level == @levels.size - 1
      or record.used == allowances_above(@audit.books.policy, account.level) + account.used)
}
