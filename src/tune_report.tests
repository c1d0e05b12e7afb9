import ./samples { policy_of }

fn trial_of(slice: Int, slices_per_allowance: Int, slowdown: Int) -> Trial {
  policy = policy_of([slice], boost_period: 500, slices_per_allowance: slices_per_allowance)
  Trial { policy, score: Score { lateness: 0, slowdown, missed: none } }
}

test "several pairs are named, even if only the winner's rows are listed" {
  textbook = trial_of(10_000, 12, 30_000)
  tuning = Tuning {
    textbook,
    ranking: [trial_of(90, 12, 10_000), trial_of(10_000, 1, 20_000), textbook],
    has_several_pairs: true,
  }

  expect headline(tuning)
    == "Tried 3 tables, and recommend 90us with allowance 12 and boost 500us.\n"
  expect ranking_table(tuning, 1).lines() == [
    "Rank   Score  Allowance  Boost  Slices",
    "   1  1.0000         12  500us  90us",
    "   3  3.0000         12  500us  10ms (the textbook table)",
  ]
}
