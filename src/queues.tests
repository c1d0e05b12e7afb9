fn drain(edit queues: Queues) -> List<TaskId> {
  var order = List<TaskId>()
  while queues.pick() is some(task) {
    order.push(task)
    queues.remove_picked()
  }

  order
}

test "higher levels come first, and each level is first in, first out" {
  var queues = Queues.new(5)
  for task, level in [63, 2, 0, 2, 63] { queues.push(level, TaskId(task)) }
  expect drain(edit queues) == [2, 1, 3, 0, 4]
}

test "a merge keeps the order, and puts every task ahead of later arrivals at the top" {
  var queues = Queues.new(4)
  for task, level in [63, 2, 2] { queues.push(level, TaskId(task)) }
  queues.merge_into_top()
  queues.push(0, 3)
  expect drain(edit queues) == [1, 2, 0, 3]
}

// With few levels, tasks often share one.
table SomeLevel | level: Level {
  top           | 0
  second        | 1
  middle        | 32
  bottom        | 63
}

type SomeTask = TaskId where it < 8
type Step = push(SomeLevel, SomeTask) | remove | merge

test "the queues agree with one list that's sorted by level" (steps: List<Step>) {
  var queues = Queues.new(8), model = List<(Int, TaskId)>()
  for step in steps {
    match step {
      :push(place, task) => if not model.any(entry => entry.1 == task) {
        queues.push(place.level, task)
        model.push((place.level, task))
        model.sort_by(entry => entry.0)
      }
      :remove => if not model.is_empty() {
        queues.remove_picked()
        _ = model.remove(0)
      }
      :merge => {
        queues.merge_into_top()
        for edit entry in model { entry.0 = 0 }
      }
    }

    expect queues.pick() == model.first().map(entry => entry.1)
  }

  expect drain(edit queues) == model.map(entry => entry.1)
}
