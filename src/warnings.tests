import ./cheating { Tally }

// Judges one task, a, that has these signs under the three policies.
fn hidden(textbook: Signs, stock: Signs, best: Signs) -> HiddenSuspects {
  under = SignsUnder { best: [best], textbook: [textbook], stock: [stock] }
  hidden_suspects(workload.parse("a: run 1ms"), under)
}

test "either kind of suspect counts, under any of the policies" {
  few = Tally { yields: 3, late: 3, dodges: 3, time: 30, dodged_time: 27 }
  many = Tally { yields: 6, late: 6, dodges: 6, time: 60, dodged_time: 54 }
  cleared = Signs { by_level: [few] }
  suspects = [Signs { by_level: [many] }, Signs { by_level: [few, few] }]
  suspect = suspects[each(0, 1)]
  either = [cleared, suspects[0], suspects[1]][each(0, 1, 2)]
  expect hidden(textbook: suspect, stock: either, best: cleared)
    == HiddenSuspects { textbook: ["a"] }
  expect hidden(textbook: cleared, stock: suspect, best: cleared) == HiddenSuspects { stock: ["a"] }
  expect hidden(textbook: suspect, stock: either, best: suspects[each(0, 1)]) == HiddenSuspects {}
  expect hidden(textbook: cleared, stock: either, best: suspect) == HiddenSuspects {}
  expect hidden(textbook: cleared, stock: cleared, best: cleared) == HiddenSuspects {}
}
