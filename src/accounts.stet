// What each task has used, and so which level it's on. The rules for sinking and rising are here.
import ./queues { Level, TaskId }
import ./times { Span, Time }

// One level's limits: the longest turn, and the total that a task may use before it drops.
pub data Limits { slice: Span, allowance: Span }

// `used` counts toward the level's allowance, and `turn_used` toward the current turn's slice.
pub data Account { level: Level = 0, used: Time = 0, turn_used: Time = 0 }

pub type Outcome = turn_goes_on | turn_ended | dropped

// A turn lasts for a slice, or for what's left of the allowance if that's less.
pub fn Account.turn_left(self, levels: [Limits]) -> Span {
  limits = levels[@level]
  min(limits.slice - @turn_used, limits.allowance - @used)
}

// At the bottom there's nowhere to drop to, so the allowance just starts again.
pub fn Account.charge(edit self, levels: [Limits], time: Span) -> Outcome {
  require @level < levels.size
  require time <= @turn_left(levels)

  claim if old @used + time == levels[old @level].allowance {
    @level == min(old @level + 1, levels.size - 1) and @used == 0
  } else {
    @level == old @level and @used == old @used + time
  }

  claim (result == :dropped) == (@level != old @level)
  claim (result == :turn_goes_on) == (time < (old self).turn_left(levels))

  limits = levels[@level]
  @used += time
  @turn_used += time
  if @used < limits.allowance and @turn_used < limits.slice { return :turn_goes_on }
  @turn_used = 0
  if @used < limits.allowance { return :turn_ended }
  @used = 0
  if @level == levels.size - 1 { return :turn_ended }
  @level += 1
  :dropped
}

// A task that yields gets a new turn when it comes back, but not a new allowance.
pub fn Account.give_up_turn(edit self) {
  claim self == Account { ..old self, turn_used: 0 }

  @turn_used = 0
}

// An account that was written before the latest boost counts as a new one. So a boost doesn't have
// to visit the tasks.
data Entry { account: Account = Account {}, boosts: Int = 0 }

pub type Ledger { entries: List<Entry>, boosts: Int }
  claim every entry in @entries { entry.boosts <= @boosts }

pub spec fn Ledger.task_count(self) -> Int { @entries.size }

pub fn Ledger.new(task_count: Size) -> Ledger {
  claim result.task_count() == task_count
  claim every task: TaskId {
    if task < task_count { result.get(task) == Account {} }
  }

  Ledger { entries: List.filled(task_count, Entry {}), boosts: 0 }
}

pub fn Ledger.get(self, task: TaskId) -> Account {
  entry = @entries[task]
  if entry.boosts == @boosts { entry.account } else { Account {} }
}

pub fn Ledger.set(edit self, task: TaskId, account: Account) {
  claim @entries.size == old @entries.size and @get(task) == account
  claim every other: TaskId {
    if other != task and other < @entries.size { @get(other) == (old self).get(other) }
  }

  @entries[task] = Entry { account, boosts: @boosts }
}

pub fn Ledger.give_up_turn(edit self, task: TaskId) {
  claim @entries.size == old @entries.size
  claim @get(task) == Account { ..(old self).get(task), turn_used: 0 }
  claim every other: TaskId {
    if other != task and other < @entries.size { @get(other) == (old self).get(other) }
  }

  @entries[task].account.give_up_turn()
}

pub fn Ledger.boost(edit self) {
  // Every task is at the top, with its whole allowance.
  claim @entries.size == old @entries.size
  claim every task: TaskId {
    if task < @entries.size { @get(task) == Account { level: 0, used: 0, turn_used: 0 } }
  }

  @boosts += 1
}
