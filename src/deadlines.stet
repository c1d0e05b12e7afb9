// Times the runs of the tasks that have deadlines. It only watches a simulation, so it can't change
// a schedule.
import ./queues { TaskId }
import ./times { Span, Time }
import ./workload { Burst, Task }

// One task's completed runs, and the clock of the run that it's on.
pub type Stopwatch {
  pub readonly deadline: Span,
  pub readonly runs: Size = 0,
  pub readonly missed: Int = 0,
  pub readonly lateness: Int = 0,  // The time by which the missed runs were over, added up.
  pub readonly slowest: Int = 0,
  ready_at: Int,             // When the task became ready for the current run.
  computed_before: Int = 0,  // What it computed in the runs before that one.
}
  claim 0 <= @missed <= @runs

  // A late run is never hidden behind a count of none, and a punctual task is never blamed.
  claim (@missed > 0) == (@slowest > @deadline)

  // Lateness comes only from misses, and a long freeze always counts in full.
  claim (@lateness > 0) == (@missed > 0) and @lateness >= max(@slowest - @deadline, 0)

// Returns one for each task that has a deadline, in the workload's order.
pub fn stopwatches(tasks: [Task]) -> Map<TaskId, Stopwatch> {
  claim every id: TaskId {
    result.has(id) == (id < tasks.size and tasks[id].deadline is not none)
  }

  claim every id, stopwatch in result {
    tasks[id].deadline == stopwatch.deadline
      and stopwatch == Stopwatch { deadline: stopwatch.deadline, ready_at: tasks[id].start }
  }

  var by_task = Map<TaskId, Stopwatch>()
  for id, task in tasks {
    deadline = task.deadline else continue
    by_task[TaskId(id)] = Stopwatch { deadline, ready_at: task.start }
  }

  by_task
}

// Notes that the task has yielded or finished, having computed this much since it arrived. A dodge
// looks like any other yield, so a run is known to be complete by what has been computed.
pub fn Stopwatch.note_stop(edit self, bursts: [Burst], at: Time, computed: Int) {
  require bursts.size > 0

  spec current = bursts[old @runs % bursts.size]
  spec is_complete = computed >= old @computed_before + current.run
  spec run_time = at - old @ready_at

  // A stop in the middle of a run counts for nothing, and doesn't restart its clock.
  claim if not is_complete { self == old self }

  // A complete run counts once, and is missed exactly when it took longer than the deadline.
  claim if is_complete {
    @runs == old @runs + 1
      and @missed == old @missed + Int(run_time > old @deadline)
      and @lateness == old @lateness + max(run_time - old @deadline, 0)
      and @slowest == max(old @slowest, run_time)
  }

  // The next run's clock starts when this one's wait is over.
  claim if is_complete {
    @ready_at == at + current.wait and @computed_before == computed
  }

  claim @deadline == old @deadline

  burst = bursts[@runs % bursts.size]
  if computed - @computed_before < burst.run { return }

  took = at - @ready_at
  @runs += 1
  if took > @deadline {
    @missed += 1
    @lateness += took - @deadline
  }

  @slowest = max(@slowest, took)
  @ready_at = at + burst.wait
  @computed_before = computed
}
