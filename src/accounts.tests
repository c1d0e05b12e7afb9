const two_levels: List<Limits> = [
  Limits { slice: 10, allowance: 20 },
  Limits { slice: 30, allowance: 60 },
]

test "a task that uses whole turns drops after its allowance, and then stays at the bottom" {
  var account = Account {}, turns = List<(Int, Outcome)>()
  for _ in 0..5 {
    time = account.turn_left(two_levels)
    turns.push((time, account.charge(two_levels, time)))
  }

  expect turns
    == [(10, :turn_ended), (10, :dropped), (30, :turn_ended), (30, :turn_ended), (30, :turn_ended)]
  expect account == Account { level: 1, used: 30 }
}

test "yielding just before each turn ends doesn't save a task from dropping" {
  var account = Account {}
  for _ in 0..2 {
    expect account.charge(two_levels, 9) == :turn_goes_on
    account.give_up_turn()
  }

  expect account.turn_left(two_levels) == 2
  expect account.charge(two_levels, 2) == :dropped
}

test "a boost lifts every task, and they can sink again" {
  var ledger = Ledger.new(2)
  ledger.set(0, Account { level: 1, used: 5, turn_used: 5 })
  ledger.set(1, Account { used: 19 })
  ledger.boost()
  expect ledger.get(0) == Account {} and ledger.get(1) == Account {}
  ledger.set(0, Account { level: 1 })
  expect ledger.get(0).level == 1 and ledger.get(1) == Account {}
}
