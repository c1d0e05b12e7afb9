// The run queues: a first-in, first-out list of tasks for each level, where level 0 is the top.
//
// The lists are linked through one array, with a slot for each task, and a bitmap says which of
// them have a task. So no operation allocates, or takes longer when there are more tasks.

// The bitmap is one word.
pub const max_levels = 64

pub type Level = Int where 0 <= it < max_levels

// A task's position in the workload.
pub type TaskId = u32

// These only mean something while the level's bit is set. The same goes for a task's link while
// there's a task behind it, so the lists need no end marker.
data Ends { first: TaskId = 0, last: TaskId = 0 }

// `lines` has each level's tasks, from the front. It's only for proofs, and isn't in the program.
pub type Queues {
  occupied: u64,
  ends: [Ends; max_levels],
  behind: List<TaskId>,
  lines: ProofOnly<List<List<TaskId>>>,
}
  claim @lines.size == max_levels
  // A level's bit is set exactly when it has a task.
  claim every level in 0..max_levels { is_set(@occupied, level) == (@lines[level].size > 0) }
  // The links lead through each line, in order.
  claim every level in 0..max_levels {
    if @lines[level].size > 0 { is_chain(@lines[level], @ends[level], @behind) }
  }
  // No task is queued twice.
  claim every level in 0..max_levels { is_distinct(@lines[level]) }
  claim every level in 0..max_levels {
    every other in 0..max_levels { other == level or are_apart(@lines[level], @lines[other]) }
  }

pub spec fn Queues.room(self) -> Int { @behind.size }

// Returns none for a task that isn't queued.
pub spec fn Queues.level_of(self, task: TaskId) -> Int? {
  opaque

  claim if result is some(level) {
    0 <= level < max_levels and @lines[level].has(task) and task < @room()
  }

  claim every level in 0..max_levels {
    if @lines[level].has(task) { result == level }
  }

  @lines.find_where(line => line.has(task))
}

// Whether this is the highest level that has a task.
spec fn Queues.is_first_line(self, level: Int) -> Bool {
  0 <= level < max_levels
    and @lines[level].size > 0
    and every above in 0..level { @lines[above].size == 0 }
}

pub fn Queues.new(task_count: Size) -> Queues {
  claim result.room() == task_count
  claim every task: TaskId { result.level_of(task) is none }

  Queues {
    occupied: 0,
    ends: [Ends {}; max_levels],
    behind: List.filled(task_count, TaskId(0)),
    lines: proof_only(range_list(0, max_levels).map(_ => [])),
  }
}

// Returns the task that should run, and leaves it at the front of its queue. That's how a task
// that's preempted keeps its place.
pub fn Queues.pick(self) -> TaskId? {
  claim never allocates
  claim (result is none) == (@occupied == 0)
  claim every level: Level {
    if is_highest(@occupied, level) { result == @ends[level].first }
  }

  // It's the front of the highest line that isn't empty.
  claim (result is none) == every line in @lines { line.size == 0 }
  claim every level in 0..max_levels {
    if @is_first_line(level) { result == @lines[level][0] }
  }

  // No queued task is overlooked, or is on a higher level than the one that's picked.
  claim if result is some(task) { @level_of(task) is not none }
  claim every other: TaskId {
    if @level_of(other) is some(lower) {
      result is some(task) and @level_of(task) is some(level) and level <= lower
    }
  }

  @ends[try highest_level(@occupied)].first
}

// Adds a task to the back of a queue.
pub fn Queues.push(edit self, level: Level, task: TaskId) {
  proved require task < @room() and @level_of(task) is none
  claim never allocates
  claim @room() == old @room()
  claim @lines == (old @lines).with_item_at(level, (old @lines)[level] + [task])
  claim every other: TaskId {
    @level_of(other) == if other == task { some(Int(level)) } else { (old self).level_of(other) }
  }

  @append(level, Ends { first: task, last: task }, proof_only([task]))
}

// Removes the task that `pick` returns.
pub fn Queues.remove_picked(edit self) {
  claim never allocates
  claim @room() == old @room()
  claim every level in 0..max_levels {
    @lines[level]
      == if (old self).is_first_line(level) {
        (old @lines)[level][1..]
      } else {
        (old @lines)[level]
      }
  }

  claim every task: TaskId {
    @level_of(task) == if (old self).pick() == task { none } else { (old self).level_of(task) }
  }

  level = highest_level(@occupied) else panic("no task is queued")
  edit ends = @ends[level]
  if ends.first == ends.last { @occupied &= ~bit(level) } else { ends.first = @behind[ends.first] }
  @lines = proof_only(@lines.with_item_at(level, @lines[level][1..]))
}

// Moves each lower queue, in order, to the back of the top one.
pub fn Queues.merge_into_top(edit self) {
  claim never allocates
  claim @room() == old @room()
  claim @lines[0] == joined(old @lines, max_levels)
  claim every level in 1..max_levels { @lines[level].size == 0 }
  claim every task: TaskId {
    @level_of(task) == if (old self).level_of(task) is none { none } else { some(0) }
  }

  spec var merged = 1
  while highest_level(@occupied & ~bit(0)) is some(level) {
    invariant 1 <= merged <= max_levels
    invariant @lines[0] == joined(old @lines, merged)
    invariant every lower in 1..merged { @lines[lower].size == 0 }
    invariant every lower in merged..max_levels { @lines[lower] == (old @lines)[lower] }

    proof empty_lines_add_nothing(old @lines, merged, level)
    spec tasks = @lines[level]
    @occupied &= ~bit(level)
    @lines = proof_only(@lines.with_item_at(level, []))
    @append(0, @ends[level], proof_only(tasks))
    spec merged = level + 1
  }

  proof empty_lines_add_nothing(old @lines, merged, max_levels)
}

// Adds some tasks that are already linked to each other.
fn Queues.append(edit self, level: Level, chain: Ends, tasks: ProofOnly<List<TaskId>>) {
  proved require is_chain(tasks, chain, @behind) and is_distinct(tasks)
  proved require every other in 0..max_levels { are_apart(@lines[other], tasks) }
  claim @room() == old @room()
  claim @lines == (old @lines).with_item_at(level, (old @lines)[level] + tasks)

  edit ends = @ends[level]
  if (@occupied & bit(level)) == 0 {
    ends.first = chain.first
  } else {
    @behind[ends.last] = chain.first
  }

  ends.last = chain.last
  @occupied |= bit(level)
  @lines = proof_only(@lines.with_item_at(level, @lines[level] + tasks))
}

fn bit(level: Level) -> u64 { u64(1) << level }

fn highest_level(bitmap: u64) -> Level? {
  claim (result is none) == (bitmap == 0)
  claim every level in 0..max_levels { (result == level) == is_highest(bitmap, level) } by bits

  if bitmap == 0 { none } else { bitmap.trailing_zeros() }
}

spec fn is_highest(bitmap: u64, level: Int) -> Bool {
  is_set(bitmap, level)
    and every above in 0..max_levels { above >= level or not is_set(bitmap, above) }
}

spec fn is_set(bitmap: u64, level: Int) -> Bool {
  0 <= level < max_levels and (bitmap >> level) & 1 == 1
}

// The first `count` lines, one after another.
spec fn joined(lines: [List<TaskId>], count: Int) -> [TaskId] {
  claim every task: TaskId {
    if count <= lines.size {
      result.has(task) == any level in 0..count { lines[level].has(task) }
    }
  }

  if 0 < count <= lines.size { joined(lines, count - 1) + lines[count - 1] } else { [] }
}

spec fn is_chain(tasks: [TaskId], ends: Ends, behind: [TaskId]) -> Bool {
  tasks.size > 0
    and tasks[0] == ends.first
    and tasks[tasks.size - 1] == ends.last
    and (every task in tasks { task < behind.size })
    and every at in 1..tasks.size { behind.get(tasks[at - 1]) == tasks[at] }
}

spec fn is_distinct(tasks: [TaskId]) -> Bool {
  every later in 0..tasks.size {
    every at in 0..later { tasks[at] != tasks[later] }
  }
}

spec fn are_apart(these: [TaskId], those: [TaskId]) -> Bool {
  every one in these {
    every other in those { one != other }
  }
}

proof fn empty_lines_add_nothing(lines: [List<TaskId>], from: Int, to: Int) {
  require 0 <= from <= to <= lines.size
  require every level in from..to { lines[level].size == 0 }
  claim joined(lines, to) == joined(lines, from)
}
