// Decides which tasks `tune` warns of: those that the recommended policy clears, though the
// textbook table or the stock policy suspects them.
import ./cheating { Signs }
import ./policy { Policy }
import ./tuner { Tuning }
import ./workload { Workload }

pub data Warnings { hidden: HiddenSuspects, stock_policy: Policy }

// The names of the tasks that the best policy clears, under the first other one that suspects them.
pub data HiddenSuspects { textbook: List<Text> = [], stock: List<Text> = [] }

// Each task's signs, under each of the policies that judge it.
data SignsUnder { best: [Signs], textbook: [Signs], stock: [Signs] }

// It's given the signs under the best policy, since the report needs them too, and finding them
// takes a simulation.
pub fn find(tasks: Workload, tuning: Tuning, under_best: [Signs]) -> Warnings {
  claim if succeeds {
    result.stock_policy == Policy.stock(tuning.ranking[0].policy.switch_cost)
  }

  // The warnings compare the signs that `run` finds under each policy.
  claim if succeeds {
    result.hidden == hidden_suspects(tasks, SignsUnder {
      best: under_best,
      textbook: cheating.watch(tasks, tuning.textbook.policy),
      stock: cheating.watch(tasks, result.stock_policy),
    })
  }

  stock_policy = Policy.stock(tuning.best().policy.switch_cost)
  textbook = cheating.watch(tasks, tuning.textbook.policy)
  stock = cheating.watch(tasks, stock_policy)
  hidden = hidden_suspects(tasks, SignsUnder { best: under_best, textbook, stock })
  Warnings { hidden, stock_policy }
}

fn hidden_suspects(tasks: Workload, under: SignsUnder) -> HiddenSuspects {
  require under.best.size == tasks.size,
    under.textbook.size == tasks.size,
    under.stock.size == tasks.size

  claim every name: Text {
    result.textbook.has(name) == any id in 0..tasks.size {
      tasks[id].name == name and under.textbook[id].is_suspect() and not under.best[id].is_suspect()
    }
  }

  claim every name: Text {
    result.stock.has(name) == any id in 0..tasks.size {
      tasks[id].name == name
        and under.stock[id].is_suspect()
        and not under.textbook[id].is_suspect()
        and not under.best[id].is_suspect()
    }
  }

  // No suspect of the stock policy gets an all-clear.
  claim every id, task in tasks {
    if under.stock[id].is_suspect() {
      under.best[id].is_suspect() or result.textbook.has(task.name) or result.stock.has(task.name)
    }
  }

  var textbook = List<Text>(), stock = List<Text>()
  for id, task in tasks {
    if under.best[id].is_suspect() { continue }
    if under.textbook[id].is_suspect() {
      textbook.push(task.name)
    } else if under.stock[id].is_suspect() {
      stock.push(task.name)
    }
  }

  HiddenSuspects { textbook, stock }
}
