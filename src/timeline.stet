// Writes a simulation's events as lines of text, so that a figure can be traced to its cause.
import ./simulation { Event }
import ./times { Time }
import ./workload { Task }

pub fn line(tasks: [Task], at: Time, event: Event) -> Text {
  "{times.format(at).pad_start(12)}  {describe(tasks, event)}\n"
}

fn describe(tasks: [Task], event: Event) -> Text {
  match event {
    :woke(task, level) => "{tasks[task].name} is ready on level {level}"
    :switched(task) => "switch to {tasks[task].name}"
    :ran(task, level, time) => "{tasks[task].name} runs for {times.format(time)} on level {level}"
    :turn_ended(task) => "{tasks[task].name} ends its turn"
    :dropped(task, level) => "{tasks[task].name} drops to level {level}"
    :yielded(task, details) =>
      "{tasks[task].name} yields with {times.format(details.turn_left)} of its turn left"
    :finished(task) => "{tasks[task].name} finishes"
    :boosted => "boost"
  }
}
