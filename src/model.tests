// A plain version of the simulation. It goes one microsecond at a time, keeps its queues in lists,
// and visits every task at a boost. It shares only types with the real one.
import ./policy { Policy }
import ./queues { TaskId }
import ./simulation { Event, Yield }
import ./workload { Burst, Task }

data PlainTask {
  bursts: List<Burst>,
  dodge: Int?,
  wakes_at: Int?,
  level: Int = 0,
  used: Int = 0,
  turn: Int = 0,
  done: Int = 0,
}

type Model {
  policy: Policy,
  tasks: List<PlainTask>,
  queues: List<List<TaskId>>,
  events: List<(Int, Event)> = [],
}

// It reports a `ran` for each microsecond, and every boost.
pub fn events(tasks: [Task], policy: Policy) -> List<(Int, Event)> {
  var model = Model {
    policy,
    tasks: tasks.map(task => PlainTask {
      bursts: List.filled(task.repeat, task.bursts).flat_map(pass => pass),
      dodge: task.dodge,
      wakes_at: task.start,
    }),
    queues: List.filled(policy.slices.size, List<TaskId>()),
  }

  var now = 0, last: TaskId? = none, switching_until = 0
  while model.tasks.any(task => not task.bursts.is_empty()) {
    if now > 0 and now % policy.pair.boost_period == 0 { model.boost(now) }
    model.wake(now)
    if now >= switching_until and model.first_in_line() is some(id) {
      if last != id {
        model.events.push((now, :switched(id)))
        last = id
        switching_until = now + policy.switch_cost
      }

      if now >= switching_until { model.tick(now, id) }
    }

    now += 1
  }

  model.events
}

fn Model.first_in_line(self) -> TaskId? { @queues.flat_map(queue => queue).first() }

fn Model.leave_queue(edit self, id: TaskId) {
  for edit queue in @queues { queue.retain(other => other != id) }
}

fn Model.go_to_back(edit self, id: TaskId) {
  @leave_queue(id)
  @queues[@tasks[id].level].push(id)
}

fn Model.boost(edit self, now: Int) {
  if @first_in_line() is some(id) and @tasks[id].turn > 0 { @go_to_back(id) }
  everyone = @queues.flat_map(queue => queue)
  for edit queue in @queues { queue.clear() }
  @queues[0] = everyone
  for edit task in @tasks { task = PlainTask { ..task, level: 0, used: 0, turn: 0 } }
  @events.push((now, :boosted))
}

fn Model.wake(edit self, now: Int) {
  for id in 0..@tasks.size {
    if @tasks[id].wakes_at == now {
      @go_to_back(TaskId(id))
      @events.push((now, :woke(TaskId(id), @tasks[id].level)))
    }
  }
}

fn Model.tick(edit self, now: Int, id: TaskId) {
  var task = @tasks[id]
  slice = @policy.slices[task.level]
  allowance = slice * @policy.pair.slices_per_allowance
  @events.push((now, :ran(id, task.level, 1)))
  task.used += 1
  task.turn += 1
  task.done += 1

  turn_left = min(slice - task.turn, allowance - task.used)
  is_turn_over = turn_left == 0
  drops = task.used == allowance and task.level + 1 < @policy.slices.size
  if task.used == allowance { task.used = 0 }
  if drops { task.level += 1 }
  if is_turn_over {
    @events.push((now + 1, if drops { :dropped(id, task.level) } else { :turn_ended(id) }))
  }

  var wait: Int? = none
  if task.dodge == turn_left { wait = 0 }
  if task.done == task.bursts[0].run {
    wait = task.bursts.remove(0).wait
    task.done = 0
  }

  if task.bursts.is_empty() {
    @events.push((now + 1, :finished(id)))
  } else if wait is some(time) {
    task.wakes_at = now + 1 + time
    details = Yield { level: @tasks[id].level, ran: task.turn, turn_left, wait: time }
    @events.push((now + 1, :yielded(id, details)))
  }

  if is_turn_over or wait is not none { task.turn = 0 }
  @tasks[id] = task
  if wait is not none { @leave_queue(id) } else if is_turn_over { @go_to_back(id) }
}

// Works out how long each of a task's runs took from the plain version's events, which have a `ran`
// for each microsecond. A run begins at the last wake-up before its first microsecond.
pub fn run_times(history: [(Int, Event)], task: Task, id: Int) -> List<Int> {
  var wakes = List<Int>(), ticks = List<Int>()
  for (at, event) in history {
    if event is :woke(woken, _) and woken == id { wakes.push(at) }
    if event is :ran(running, _, _) and running == id { ticks.push(at) }
  }

  var took = List<Int>(), first = 0
  for burst in List.filled(task.repeat, task.bursts).flat_map(pass => pass) {
    ready_at = wakes.last_where(wake => wake <= ticks[first]) else panic("a task wakes to run")
    first += burst.run
    took.push(ticks[first - 1] + 1 - ready_at)
  }

  took
}
