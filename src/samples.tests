// Small workloads and policies for generated tests. Their times are so short that bursts, turns,
// switches and boosts often end at the same moment.
import ./policy { Policy, Settings }
import ./times
import ./workload { Burst, Task, Workload }

type Short = Int where 0 <= it <= 12
type Few = Int where 1 <= it <= 3
type Period = Int where 1 <= it <= 90
type SwitchCost = Int where 0 <= it <= 3

pub data SmallBurst { run: Short, is_heavy: Bool, wait: Short }

pub data SmallTask {
  start: Short,
  first: SmallBurst,
  second: SmallBurst?,
  repeat: Few,
  dodge: Few?,
}

pub data SmallWorkload { first: SmallTask, others: [SmallTask?; 5] }

pub data SmallDeadlines { by_task: [Period?; 6] }

pub data SmallPolicy {
  top: Short,
  lower: [Short?; 3],
  slices_per_allowance: Few,
  boost_period: Period,
  switch_cost: SwitchCost,
}

fn SmallBurst.burst(self) -> Burst {
  Burst { run: 1 + @run * if @is_heavy { 5 } else { 1 }, wait: @wait }
}

fn SmallTask.task(self, name: Str) -> Task {
  var bursts: List<Burst> = [@first.burst()]
  if @second is some(second) { bursts.push(second.burst()) }
  Task { name, bursts, start: @start, repeat: @repeat, dodge: @dodge }
}

pub fn SmallWorkload.tasks(self) -> Workload {
  var tasks: List<Task> = [@first.task("t0")]
  for other in @others {
    if other is some(small) { tasks.push(small.task("t{tasks.size}")) }
  }

  tasks
}

pub fn SmallWorkload.tasks_with(self, deadlines: SmallDeadlines) -> Workload {
  var tasks = @tasks()
  for id in 0..tasks.size { tasks[id].deadline = deadlines.by_task[id] }
  tasks
}

pub fn SmallPolicy.policy(self) -> Policy {
  var slices: List<times.Span> = [@top + 1]
  for slice in @lower {
    if slice is some(short) { slices.push(short + 1) }
  }

  settings = Settings {
    slices_per_allowance: @slices_per_allowance,
    boost_period: @boost_period,
    switch_cost: @switch_cost,
  }

  Policy { slices, settings }
}
