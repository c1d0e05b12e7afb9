// The rules of scheduling, as they look to someone who sees only a simulation's events.
//
// The simulation passes each event through `Audit.report`, and has to prove that the rules allow
// it. The books are kept from the events alone, and only this module can write in them. They're
// only for proofs, so none of this costs anything at run time.
import ./policy { Policy }
import ./queues { TaskId }
import ./simulation { Event }
import ./times { Time }
import ./workload { Task }

// What the events have said about one task.
pub spec data Record {
  level: Int,
  used: Int,  // All that it has run since the last boost, on any level and in any pieces.
}

pub spec data Books { policy: Policy, records: List<Record>, last_boost: Int }

pub type Audit { pub readonly books: ProofOnly<Books> }

pub fn Audit.new(tasks: [Task], policy: Policy) -> Audit {
  Audit {
    books: proof_only(
      Books { policy, records: tasks.map(_ => Record { level: 0, used: 0 }), last_boost: 0 }
    ),
  }
}

pub fn Audit.report<E>(edit self, at: Time, event: Event, observe: fn(Time, Event) fails E) {
  proved require @books.allow(at, event)

  @books = proof_only(@books.after(at, event))
  observe(at, event)
}

spec fn Books.allow(self, at: Int, event: Event) -> Bool {
  // Once a task has used up an allowance, nothing else can happen until it has dropped.
  (event is :dropped(_, _) or @are_levels_earned()) and match event {
    :woke(task, level) => @records.get(task) is some(record) and level == record.level
    :ran(task, level, time) => @records.get(task) is some(record)
      and level == record.level
      and @is_earned(level, record.used + time - 1)
      and @last_boost <= at
      and at + time <= @next_boost()
    :dropped(task, level) => @records.get(task) is some(record)
      and level == record.level + 1
      and @is_earned(level, record.used)
    :boosted => at >= @next_boost() and at % @policy.settings.boost_period == 0
    :switched(_) | :turn_ended(_) | :yielded(_, _) | :finished(_) => true
  }
}

spec fn Books.after(self, at: Int, event: Event) -> Books {
  match event {
    :ran(task, _, time) =>
      @with_record(task, record => Record { ..record, used: record.used + time })
    :dropped(task, level) => @with_record(task, record => Record { ..record, level })
    :boosted => Books {
      ..self,
      records: @records.map(record => Record { ..record, level: 0, used: 0 }),
      last_boost: at,
    }
    :woke(_, _) | :switched(_) | :turn_ended(_) | :yielded(_, _) | :finished(_) => self
  }
}

spec fn Books.with_record(self, task: TaskId, change: fn(Record) -> Record) -> Books {
  record = @records.get(task) else return self
  Books { ..self, records: @records.with_item_at(task, change(record)) }
}

pub spec fn Books.next_boost(self) -> Int { @last_boost + @policy.settings.boost_period }

pub spec fn Books.are_levels_earned(self) -> Bool {
  every record in @records { @is_earned(record.level, record.used) }
}

// Whether a task that has used this much belongs on the level: it has used up the allowances of all
// those above, but not this one's. It can't sink below the bottom.
spec fn Books.is_earned(self, level: Int, used: Int) -> Bool {
  0 <= level < @policy.slices.size
    and allowances_above(@policy, level) <= used
    and (level == @policy.slices.size - 1 or used < allowances_above(@policy, level + 1))
}

pub spec fn allowances_above(policy: Policy, level: Int) -> Int {
  if not 0 < level <= policy.slices.size { return 0 }
  allowances_above(policy, level - 1)
    + policy.slices[level - 1] * policy.settings.slices_per_allowance
}
