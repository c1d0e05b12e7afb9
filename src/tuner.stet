// Searches for the policy with the best score. Each pair of an allowance and a boost gets a search
// of its own for a table of slices, and they all go in one ranking.
//
// A search starts with a textbook table and a coarse grid. Then it keeps taking the best table
// whose neighbors haven't been tried, and trying those. Nothing is random, and each batch is chosen
// before it's shared among the cores, so the same search always gives the same answer.
//
// The ladder is rounded to ticks before the search begins. So a table is scored just as it's
// printed, and tables that would round to the same slices are one table.
import parallel
import ./counts { Count }
import ./figures { Score, ScoreKey }
import ./ladder { rungs_per_doubling }
import ./policy { AllowanceTooLong, Pair, Pairs, Policy, Slices }
import ./queues { max_levels }
import ./simulation
import ./times { Span, Time }
import ./workload { Workload }

pub type LevelCount = Int where 1 <= it <= max_levels

// What every pair's search has in common.
pub data Search {
  levels: LevelCount,
  shortest: Span,
  longest: Span,
  tries: Count,
  tick: Span = 1,
  switch_cost: Time,
} where shortest <= longest

pub data Trial { policy: Policy, score: Score }

// `ranking` has every table that was tried, with the best first. `textbook` has the same pair as
// the best.
pub data Tuning { textbook: Trial, ranking: List<Trial>, has_several_pairs: Bool }

pub fn Tuning.best(self) -> read Trial { @ranking[0] }

// A table, as each level's rung on the ladder. A lower level never has a shorter slice.
type Table = List<Int>

const textbook_top_slice = 10_000

// How many rungs a slice may move at once. The long moves get across flat stretches.
const moves = [1, -1, 2, -2, 4, -4, 8, -8, 16, -16]

pub fn tune(tasks: Workload, pairs: Pairs, search: Search) -> Tuning {
  claim if succeeds {
    result.ranking.size > 0
      and every trial in result.ranking { result.ranking[0].score.is_no_worse_than(trial.score) }
  }

  // The rest are in order too, so the ones that are listed are the best.
  claim if succeeds {
    every at in 1..result.ranking.size {
      result.ranking[at - 1].score.is_no_worse_than(result.ranking[at].score)
    }
  }

  // Every table that was scored is in the ranking, so none of them beats the first.
  claim if succeeds {
    every try_tables(_, _, _, _) returned trials {
      every trial in trials {
        result.ranking.has(trial) and result.ranking[0].score.is_no_worse_than(trial.score)
      }
    }
  }

  // The ranking has just what each pair's own search tries, which the other pairs don't affect.
  // So by the first claim, the recommendation is never worse than that of any one pair alone.
  claim if succeeds {
    every pair in pairs {
      explore(tasks, pair, search) returns alone
        and every trial in alone { result.ranking.has(trial) }
    }
  }

  claim if succeeds {
    every trial in result.ranking {
      explore(tasks, trial.policy.pair, search) returns alone and alone.has(trial)
    }
  }

  // There's no other way for a table to be tried.
  claim never uses simulation.run except [try_tables]

  // Running a ranked table again gives its score, with its count of misses.
  claim if succeeds {
    every trial in result.ranking {
      is_repeatable(tasks, trial)
        and pairs.has(trial.policy.pair)
        and trial.policy.switch_cost == search.switch_cost
    }
  }

  // The textbook table is judged under the winner's pair and switch cost.
  claim if succeeds {
    result.textbook.policy.pair == result.ranking[0].policy.pair
      and result.textbook.policy.switch_cost == result.ranking[0].policy.switch_cost
  }

  claim if succeeds { result.has_several_pairs == (pairs.size > 1) }

  // Every slice is a whole number of ticks, and at least one.
  claim if succeeds {
    result.textbook.is_in_ticks(search.tick)
      and every trial in result.ranking { trial.is_in_ticks(search.tick) }
  }

  var tried = List<Trial>()
  for at, pair in pairs {
    // `tried` holds just what the searches so far have tried. The prover can find the first three
    // of these by itself, but only with a long search.
    invariant every done in 0..at {
      explore(tasks, pairs[done], search) returns alone
        and every trial in alone { tried.has(trial) }
    }

    invariant every trial in tried {
      is_repeatable(tasks, trial)
        and pairs.has(trial.policy.pair)
        and trial.policy.switch_cost == search.switch_cost
    }

    invariant every trial in tried {
      explore(tasks, trial.policy.pair, search) returns alone and alone.has(trial)
    }

    invariant every try_tables(_, _, _, _) returned trials {
      every trial in trials { tried.has(trial) }
    }

    tried.append(explore(tasks, pair, search))
  }

  ranking = ranked(tried)
  textbook = textbook_trial(ranking, ranking[0].policy.pair, search)
  Tuning { textbook, ranking, has_several_pairs: pairs.size > 1 }
}

fn textbook_trial(trials: [Trial], pair: Pair, search: Search) -> Trial {
  slices = textbook_slices(ladder.between(search.shortest, search.longest), search)
  trials.first_where(trial => trial.policy.pair == pair and trial.policy.slices == slices)
    else panic("every search tries the textbook table")
}

// Of tables with the same score, the one that was tried first stays first.
fn ranked(take tried: List<Trial>) -> List<Trial> {
  // No trial is lost, changed or made up, and none has a better score than the first.
  claim is_permutation(result, old tried)
  claim every trial in old tried { result.has(trial) }
  claim every trial in result { (old tried).has(trial) }
  claim every trial in old tried { result[0].score.key() <= trial.score.key() }
  claim every at in 1..result.size { result[at - 1].score.key() <= result[at].score.key() }

  tried.sort_by(trial => trial.score.key())
  tried
}

// Returns the trials in the order that they were chosen. The textbook table is the first, so it's
// always tried. There are fewer than `search.tries` only if every table has been tried.
fn explore(tasks: Workload, pair: Pair, search: Search) -> List<Trial> {
  claim if succeeds {
    every try_tables(_, _, _, _) returned trials {
      every trial in trials { result.has(trial) }
    }
  }

  claim if succeeds {
    every trial in result {
      is_repeatable(tasks, trial)
        and trial.policy.pair == pair
        and trial.policy.switch_cost == search.switch_cost
    }
  }

  claim if succeeds {
    every trial in result { trial.is_in_ticks(search.tick) }
  }

  unrounded = ladder.between(search.shortest, search.longest)
  lengths = ladder.in_ticks(unrounded, search.tick)
  textbook = table_of(textbook_slices(unrounded, search), lengths)
  var tried = List<Trial>(), seen = Set<Table>(), leads = Leads {}
  var proposed = [textbook] + grid(lengths.size, search.levels)
  loop {
    invariant every try_tables(_, _, _, _) returned trials {
      every trial in trials { tried.has(trial) }
    }

    invariant every trial in tried { trial.is_in_ticks(search.tick) }

    var batch = List<Table>()
    for table in proposed {
      if seen.size < search.tries and not seen.has(table) {
        seen.add(table)
        batch.push(table)
      }
    }

    trials =
      try_tables(tasks, pair, search.switch_cost, batch.map(table => slices_of(table, lengths)))
    for at, trial in trials { leads.add(batch[at], trial.score.key()) }
    tried.append(trials)
    if tried.size == search.tries { return tried }
    most_promising = leads.take_best() else return tried
    proposed = neighbors(most_promising, lengths.size)
  }
}

// A length that was rounded up past the clock's limit only stops a search that tries it. An
// allowance is at least a slice, so that would be too long as well.
fn slices_of(table: Table, lengths: [Int]) -> List<Span> {
  claim if succeeds {
    every slice in result { lengths.has(slice) }
  }

  table.map(rung => Span.of(lengths[rung]) else fail AllowanceTooLong {})
}

fn table_of(slices: [Int], lengths: [Int]) -> Table {
  slices.map(slice => lengths.find(slice) else panic("each slice is on the ladder"))
}

// The tables whose neighbors haven't been tried, and every score so far.
type Leads { heap: Heap<Lead> = Heap(), scores: Set<ScoreKey> = Set() }

// The fields are compared in this order. A table that repeats an earlier score usually differs only
// in a slice that no task uses up. It goes behind all those that don't, or the search would spend
// its tries on a flat stretch.
data Lead { repeats_a_score: Bool, score: ScoreKey, table: Table }

Lead is Ordered

fn Leads.add(edit self, take table: Table, score: ScoreKey) {
  @heap.push(Lead { repeats_a_score: @scores.has(score), score, table }, (a, b) => a < b)
  @scores.add(score)
}

fn Leads.take_best(edit self) -> Table? { (try @heap.pop((a, b) => a < b)).table }

fn try_tables(tasks: Workload, pair: Pair, switch_cost: Time, tables: [List<Span>]) -> List<Trial> {
  // There's one trial for each table.
  claim if succeeds {
    result.size == tables.size and every at, trial in result { trial.policy.slices == tables[at] }
  }

  claim if succeeds {
    every trial in result {
      is_repeatable(tasks, trial)
        and trial.policy.pair == pair
        and trial.policy.switch_cost == switch_cost
    }
  }

  parallel.map(tables, slices => try_table(tasks, pair, switch_cost, slices))
}

fn try_table(tasks: Workload, pair: Pair, switch_cost: Time, slices: Slices) -> Trial {
  policy = Policy { slices, pair, switch_cost }
  Trial { policy, score: figures.measure(tasks, policy).score() }
}

// Whether running the trial's policy again gives its score. It doesn't call `try_table`, or a slip
// there would be in the claim too.
spec fn is_repeatable(tasks: Workload, trial: Trial) -> Bool {
  figures.measure(tasks, trial.policy) returns again and again.score() == trial.score
}

pub spec fn Trial.is_in_ticks(self, tick: Span) -> Bool {
  every slice in @policy.slices { ladder.is_whole_ticks(slice, tick) }
}

// Starts at the first length from 10ms up, and about doubles at each level until the lengths end.
// It counts rungs on the ladder as it is without ticks, and then rounds each length that it finds.
fn textbook_slices(unrounded: [Span], search: Search) -> List<Int> {
  top = unrounded.partition_point(length => length < textbook_top_slice)
  List.filled_by(search.levels, level => {
    rung = min(top + level * rungs_per_doubling, unrounded.size - 1)
    ladder.round_to_ticks(unrounded[rung], search.tick)
  })
}

// Returns tables that rise evenly from the top level to the bottom one. The coarsest grid comes
// first, so that even a few tries cover the whole range.
fn grid(rung_count: Size, levels: LevelCount) -> List<Table> {
  var tables = List<Table>()
  for parts in [2, 4, 8] {
    for low in 0..=parts {
      for high in low..=parts {
        top = (rung_count - 1) * low / parts
        bottom = (rung_count - 1) * high / parts
        tables.push(
          List.filled_by(levels, level => top + (bottom - top) * level / max(levels - 1, 1))
        )
      }
    }
  }

  tables
}

// Returns the tables that come from moving one slice, and putting the slices back in order.
fn neighbors(table: Table, rung_count: Size) -> List<Table> {
  var tables = List<Table>()
  for step in moves {
    for level, rung in table {
      if not 0 <= rung + step < rung_count { continue }
      var moved = copy table
      moved[level] += step
      moved.sort()
      tables.push(moved)
    }
  }

  tables
}
