// The run queues: a first-in, first-out list of tasks for each level, where level 0 is the top.
//
// The lists are linked through one array, with a slot for each task, and a bitmap says which of
// them have a task. So no operation allocates, or takes longer when there are more tasks.

// The bitmap is one word.
pub const max_levels = 64

pub type Level = Int where 0 <= it < max_levels

// A task's position in the workload.
pub type TaskId = u32

// These only mean something while the level's bit is set. The same goes for a task's link while
// there's a task behind it, so the lists need no end marker.
data Ends { first: TaskId = 0, last: TaskId = 0 }

pub type Queues { occupied: u64, ends: [Ends; max_levels], behind: List<TaskId> }

pub fn Queues.new(task_count: Size) -> Queues {
  Queues { occupied: 0, ends: [Ends {}; max_levels], behind: List.filled(task_count, TaskId(0)) }
}

// Returns the task that should run, and leaves it at the front of its queue. That's how a task
// that's preempted keeps its place.
pub fn Queues.pick(self) -> TaskId? {
  claim never allocates
  claim (result is none) == (@occupied == 0)
  claim every level: Level {
    if is_highest(@occupied, level) { result == @ends[level].first }
  }

  @ends[try highest_level(@occupied)].first
}

// Adds a task, which mustn't be in any queue, to the back of one.
pub fn Queues.push(edit self, level: Level, task: TaskId) {
  claim never allocates

  @append(level, Ends { first: task, last: task })
}

// Removes the task that `pick` returns.
pub fn Queues.remove_picked(edit self) {
  claim never allocates

  level = highest_level(@occupied) else panic("no task is queued")
  edit ends = @ends[level]
  if ends.first == ends.last { @occupied &= ~bit(level) } else { ends.first = @behind[ends.first] }
}

// Moves each lower queue, in order, to the back of the top one.
pub fn Queues.merge_into_top(edit self) {
  while highest_level(@occupied & ~bit(0)) is some(level) {
    @append(0, @ends[level])
    @occupied &= ~bit(level)
  }
}

fn Queues.append(edit self, level: Level, chain: Ends) {
  edit ends = @ends[level]
  if (@occupied & bit(level)) == 0 {
    ends.first = chain.first
  } else {
    @behind[ends.last] = chain.first
  }

  ends.last = chain.last
  @occupied |= bit(level)
}

fn bit(level: Level) -> u64 { u64(1) << level }

fn highest_level(bitmap: u64) -> Level? {
  claim (result is none) == (bitmap == 0)
  claim every level in 0..max_levels { (result == level) == is_highest(bitmap, level) } by bits

  if bitmap == 0 { none } else { bitmap.trailing_zeros() }
}

spec fn is_highest(bitmap: u64, level: Int) -> Bool {
  is_set(bitmap, level)
    and every above in 0..max_levels { above >= level or not is_set(bitmap, above) }
}

spec fn is_set(bitmap: u64, level: Int) -> Bool {
  0 <= level < max_levels and (bitmap >> level) & 1 == 1
}
