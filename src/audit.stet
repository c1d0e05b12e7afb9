// The rules of scheduling, as they look to someone who sees only a simulation's events.
//
// The simulation passes each event through `Audit.report`, and has to prove that the rules allow
// it. The books are kept from the events alone, and only this module can write in them. They're
// only for proofs, so none of this costs anything at run time.
import ./policy { Policy }
import ./queues { TaskId }
import ./simulation { Event }
import ./times { Time }
import ./workload { Task }

// A task that's running counts as ready.
pub spec type State = asleep_until(Int) | ready | finished

// What the events have said about one task.
pub spec data Record {
  state: State,
  level: Int,
  used: Int,  // All that it has run since the last boost, on any level and in any pieces.
  owed: Int,  // The processor time that it asked for, and hasn't had yet.
}

pub spec data Books {
  policy: Policy,
  records: List<Record>,
  last_boost: Int,
  last_task: TaskId?,
  free_at: Int,  // When the processor is next free to switch to a task, or to run one.
}

pub type Audit { pub readonly books: ProofOnly<Books> }

pub fn Audit.new(tasks: [Task], policy: Policy) -> Audit {
  Audit {
    books: proof_only(
      Books {
        policy,
        records: tasks.map(task => Record {
          state: :asleep_until(task.start),
          level: 0,
          used: 0,
          owed: asked_for(task),
        }),
        last_boost: 0,
        last_task: none,
        free_at: 0,
      }
    ),
  }
}

pub inline fn Audit.report<E>(edit self, at: Time, event: Event, observe: fn(Time, Event) fails E) {
  proved require @books.allow(at, event)

  @books = proof_only(@books.after(at, event))
  observe(at, event)
}

// Only a simulation in which every task has finished can close its books.
pub fn Audit.close(self) {
  proved require @books.are_settled()
}

pub spec fn Books.are_settled(self) -> Bool {
  every record in @records { record.state is :finished and record.owed == 0 }
}

spec fn Books.allow(self, at: Int, event: Event) -> Bool {
  // Once a task has used up an allowance, nothing else can happen until it has dropped.
  if event is not :dropped(_, _) and not @are_levels_earned() { return false }
  match event {
    :woke(task, level) => @may_wake(at, task, level)
    :switched(task) => @is_next(at, task) and @last_task != task
    :ran(task, level, time) => @is_next(at, task) and @may_run(at, task, level, time)
    :dropped(task, level) => @has_just_run(at, task) and @may_drop(task, level)
    :turn_ended(task) => @has_just_run(at, task)
    :yielded(task, _) => @has_just_run(at, task) and @records[task].owed > 0
    :finished(task) => @has_just_run(at, task) and @records[task].owed == 0
    :boosted =>
      at >= @next_boost() and at % @policy.pair.boost_period == 0 and @is_never_idle_before(at)
  }
}

// A task wakes just when it asked to, and on the level that it has earned.
spec fn Books.may_wake(self, at: Int, task: TaskId, level: Int) -> Bool {
  record = @records.get(task) else return false
  record.state == :asleep_until(at)
    and level == record.level
    and @last_boost <= at < @next_boost()
    and @none_wakes_before(at)
    and @is_never_idle_before(at)
}

// The processor goes at once to a ready task, and none that's ready or due is on a higher level.
spec fn Books.is_next(self, at: Int, task: TaskId) -> Bool {
  record = @records.get(task) else return false
  record.state is :ready
    and at == @free_at
    and @last_boost <= at < @next_boost()
    and @none_wakes_before(at + 1)
    and every other in @records { other.state is not :ready or record.level <= other.level }
}

// A run never goes past what the task is owed, the end of its allowance, a boost or a wake-up.
spec fn Books.may_run(self, at: Int, task: TaskId, level: Int, time: Int) -> Bool {
  record = @records.get(task) else return false
  @last_task == task
    and level == record.level
    and time <= record.owed
    and @is_earned(level, record.used + time - 1)
    and at + time <= @next_boost()
    and @none_wakes_before(at + time)
}

spec fn Books.may_drop(self, task: TaskId, level: Int) -> Bool {
  record = @records.get(task) else return false
  level == record.level + 1 and @is_earned(level, record.used)
}

spec fn Books.has_just_run(self, at: Int, task: TaskId) -> Bool {
  record = @records.get(task) else return false
  record.state is :ready and @last_task == task and at == @free_at
}

// Time only passes with nothing running if no task is ready.
spec fn Books.is_never_idle_before(self, at: Int) -> Bool {
  at <= @free_at or every record in @records { record.state is not :ready }
}

pub spec fn Books.none_wakes_before(self, moment: Int) -> Bool {
  every record in @records {
    if record.state is :asleep_until(wakes_at) { moment <= wakes_at }
  }
}

spec fn Books.after(self, at: Int, event: Event) -> Books {
  match event {
    :woke(task, _) => Books {
      ..@with_record(task, record => Record { ..record, state: :ready }),
      free_at: max(@free_at, at),
    }
    :switched(task) => Books { ..self, last_task: task, free_at: at + @policy.switch_cost }
    :ran(task, _, time) => Books {
      ..@with_record(task, record => Record {
        ..record,
        used: record.used + time,
        owed: record.owed - time,
      }),
      free_at: at + time,
    }
    :turn_ended(_) => self
    :dropped(task, level) => @with_record(task, record => Record { ..record, level })
    :yielded(task, details) =>
      @with_record(task, record => Record { ..record, state: :asleep_until(at + details.wait) })
    :finished(task) => @with_record(task, record => Record { ..record, state: :finished })
    :boosted => Books {
      ..self,
      records: @records.map(record => Record { ..record, level: 0, used: 0 }),
      last_boost: at,
    }
  }
}

spec fn Books.with_record(self, task: TaskId, change: fn(Record) -> Record) -> Books {
  record = @records.get(task) else return self
  Books { ..self, records: @records.with_item_at(task, change(record)) }
}

pub spec fn Books.next_boost(self) -> Int { @last_boost + @policy.pair.boost_period }

pub spec fn Books.are_levels_earned(self) -> Bool {
  every record in @records { @is_earned(record.level, record.used) }
}

// Whether a task that has used this much belongs on the level: it has used up the allowances of all
// those above, but not this one's. It can't sink below the bottom.
spec fn Books.is_earned(self, level: Int, used: Int) -> Bool {
  0 <= level < @policy.slices.size
    and allowances_above(@policy, level) <= used
    and (level == @policy.slices.size - 1 or used < allowances_above(@policy, level + 1))
}

pub spec fn allowances_above(policy: Policy, level: Int) -> Int {
  if not 0 < level <= policy.slices.size { return 0 }
  allowances_above(policy, level - 1) + policy.slices[level - 1] * policy.pair.slices_per_allowance
}

spec fn asked_for(task: Task) -> Int { task.repeat * task.bursts.sum(burst => burst.run) }
