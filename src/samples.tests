// Workloads and policies for tests. The generated ones have times so short that bursts, turns,
// switches and boosts often end at the same moment.
import ./counts { Count }
import ./policy { Pair, Policy }
import ./times { Span, Time }
import ./workload { Burst, Task, Workload }

type Short = Int where 0 <= it <= 12
type Few = Int where 1 <= it <= 3
type Period = Int where 1 <= it <= 90
type SwitchCost = Int where 0 <= it <= 3

pub type Tick = Int where 1 <= it <= 70

pub data SmallBurst { run: Short, is_heavy: Bool, wait: Short }

pub data SmallTask {
  start: Short,
  first: SmallBurst,
  second: SmallBurst?,
  repeat: Few,
  dodge: Few?,
}

pub data SmallWorkload { first: SmallTask, others: [SmallTask?; 5] }

pub data SmallDeadlines { by_task: [Period?; 6] }

pub data SmallPolicy {
  top: Short,
  lower: [Short?; 3],
  slices_per_allowance: Few,
  boost_period: Period,
  switch_cost: SwitchCost,
}

fn SmallBurst.burst(self) -> Burst {
  Burst { run: 1 + @run * if @is_heavy { 5 } else { 1 }, wait: @wait }
}

fn SmallTask.task(self, name: Str) -> Task {
  var bursts: List<Burst> = [@first.burst()]
  if @second is some(second) { bursts.push(second.burst()) }
  Task { name, bursts, start: @start, repeat: @repeat, dodge: @dodge }
}

pub fn SmallWorkload.tasks(self) -> Workload {
  var tasks: List<Task> = [@first.task("t0")]
  for other in @others {
    if other is some(small) { tasks.push(small.task("t{tasks.size}")) }
  }

  tasks
}

pub fn SmallWorkload.tasks_with(self, deadlines: SmallDeadlines) -> Workload {
  var tasks = @tasks()
  for id in 0..tasks.size { tasks[id].deadline = deadlines.by_task[id] }
  tasks
}

// No slice is shorter than `shortest`.
pub fn SmallPolicy.policy(self, shortest: Span = 1) -> Policy {
  var slices: List<Span> = [shortest + @top]
  for slice in @lower {
    if slice is some(short) { slices.push(shortest + short) }
  }

  policy_of(slices, @boost_period, @switch_cost, @slices_per_allowance)
}

// A task can be late on each of its levels, since a turn of 10us or more has a last tenth.
pub fn SmallPolicy.dodgeable_policy(self) -> Policy { @policy(shortest: 10) }

pub fn policy_of(
  take slices: List<Span>,
  boost_period: Span = 1000,
  switch_cost: Time = 0,
  slices_per_allowance: Count = 1,
) -> Policy {
  Policy { slices, pair: Pair { slices_per_allowance, boost_period }, switch_cost }
}
