import ./model
import ./samples { SmallDeadlines, SmallPolicy, SmallWorkload, Tick }

type Tries = Int where 1 <= it <= 60

test "the recommended table has the best score, and every score can be repeated" (
  small: SmallWorkload,
  deadlines: SmallDeadlines,
  policy: SmallPolicy,
  tries: Tries,
) {
  tasks = each(small.tasks(), small.tasks_with(deadlines))
  Policy { slices, pair, switch_cost } = policy.policy()
  search = Search { levels: slices.size, shortest: slices[0], longest: 200, tries, switch_cost }
  ranking = tune(tasks, [pair], search).ranking
  expect ranking.size == min(tries, table_count(search))
  expect Set.of(ranking.map(trial => trial.policy.slices)).size == ranking.size
  for trial in ranking {
    expect ranking[0].score.key() <= trial.score.key()
    expect trial.policy.pair == pair and trial.policy.switch_cost == switch_cost
    expect figures.measure(tasks, trial.policy).score() == trial.score
    expect trial.policy.slices.size == search.levels and trial.policy.slices.is_sorted()
    expect trial.policy.slices.all(slice => search.shortest <= slice <= search.longest)
  }
}

// Counts the ways to choose a rung for each level, in order and with repeats.
fn table_count(search: Search) -> Int {
  rung_count = ladder.between(search.shortest, search.longest).size
  var count = 1
  for level in 0..search.levels { count = count * (rung_count + level) / (level + 1) }
  count
}

const usual = Pair { slices_per_allowance: 2, boost_period: 50_000 }

const usual_search = Search {
  levels: 3,
  shortest: 500,
  longest: 20_000,
  tries: 1000,
  switch_cost: 20,
}

const default_pair = Pair { slices_per_allowance: 2, boost_period: 1_000_000 }

const default_search = Search {
  levels: 4,
  shortest: 100,
  longest: 200_000,
  tries: 1000,
  switch_cost: 10,
}

fn desktop() -> Workload {
  workload.parse(
    "editor: run 300us, wait 7ms, repeat 20\nplayer: run 2ms, wait 9ms, repeat 12\nhog: run 90ms"
  )
}

test "with tries to spare, it tries every table once and stops" {
  search = Search {
    ..usual_search,
    shortest: 1000,
    longest: each(1000, 1100, 2500),
    tries: Int.max_value(),
  }

  expect tune(desktop(), [usual], search).ranking.size == table_count(search)
}

test "a search of more than the default number of tries ranks every table that there is" {
  tasks = workload.parse("a: run 90us\nb: run 7us, wait 20us, repeat 5\nc: run 40us, dodge 1us")
  search = Search { ..usual_search, shortest: 1, longest: 40, tries: 5000 }
  lengths = ladder.between(1, 40)
  var all = List<Trial>()
  for top in 0..lengths.size {
    for middle in top..lengths.size {
      for bottom in middle..lengths.size {
        slices: Slices = [lengths[top], lengths[middle], lengths[bottom]]
        policy = Policy { slices, pair: usual, switch_cost: search.switch_cost }
        all.push(Trial { policy, score: figures.measure(tasks, policy).score() })
      }
    }
  }

  ranking = tune(tasks, [usual], search).ranking
  expect ranking.size == 2024 and ranking.sorted_by(trial => trial.policy.slices) == all
  expect ranking.map(trial => trial.score.key()) == all.map(trial => trial.score.key()).sorted()
}

// This workload has wide flat stretches, where the bottom slice makes no difference.
test "the default number of tries comes within 1% of trying all 6,545 tables" {
  full_search = Search { ..usual_search, tries: table_count(usual_search) }
  found = tune(desktop(), [usual], usual_search)
  best = tune(desktop(), [usual], full_search).ranking[0]
  expect found.ranking[0].score.slowdown * 100 <= best.score.slowdown * 101
  expect found.ranking[0].score.key() < found.textbook.score.key()
}

test "the search finds less lateness, though that costs some slowdown" {
  var tasks = desktop()
  tasks[2].deadline = 112_000
  search = Search { ..usual_search, tries: 300 }
  found = tune(tasks, [usual], search).ranking[0]
  by_slowdown = tune(desktop(), [usual], search).ranking[0]
  expect figures.measure(tasks, by_slowdown.policy).score().missed is some(missed) and missed > 0
  expect found.score.missed == 0 and found.score.slowdown > by_slowdown.score.slowdown
}

test "a deadline that can't always be met doesn't get its task frozen" {
  tasks = workload.parse(
    "media: run 5ms, wait 8ms, repeat 100, deadline 10ms\nhog0: run 700ms\nhog1: run 100ms"
  )

  best = tune(tasks, [default_pair], default_search).ranking[0]
  expect figures.measure(tasks, best.policy).stopwatches.values()[0].slowest < 20_000
}

test "10,000 tries find one of the few tables that meet every deadline" {
  tasks = workload.parse("media: run 6ms, wait 7ms, repeat 100, deadline 11ms\nhog: run 800ms")
  best = tune(tasks, [default_pair], Search { ..default_search, tries: 10_000 }).ranking[0]
  expect figures.measure(tasks, best.policy).stopwatches.values()[0].missed == 0
}

// How a policy treats the tasks: the time by which their runs overshoot their deadlines in the
// plain version, and then their slowdown.
fn plain_harm(tasks: Workload, policy: Policy) -> (Int, i128) {
  events = model.events(tasks, policy)
  var overshoot = 0
  for id, task in tasks {
    deadline = task.deadline else continue
    overshoot += model.run_times(events, task, id).sum(time => max(time - deadline, 0))
  }

  (overshoot, figures.measure(tasks, policy).score().slowdown)
}

test "tables are ranked by how late their runs are, then by slowdown, and then as they were tried" (
  small: SmallWorkload,
  deadlines: SmallDeadlines,
  policies: [SmallPolicy; 2],
) {
  tasks = small.tasks_with(deadlines)
  pairs: Pairs = Set.of(policies.map(policy => policy.policy().pair)).keys()
  search = Search {
    levels: 2,
    shortest: 1,
    longest: 60,
    tries: 6,
    switch_cost: policies[0].switch_cost,
  }

  tried = pairs.flat_map(pair => explore(tasks, pair, search))
  expect tune(tasks, pairs, search).ranking
    == tried
      .map(trial => (plain_harm(tasks, trial.policy), trial))
      .sorted_by(((harm, _)) => harm)
      .map(((_, trial)) => trial)
}

test "after the grid, the search looks around the table whose runs are least late" (
  small: SmallWorkload,
  deadlines: SmallDeadlines,
  policy: SmallPolicy,
) {
  tasks = small.tasks_with(deadlines)
  search = Search {
    levels: 1,
    shortest: 1,
    longest: 60,
    tries: 9 + moves.size,
    switch_cost: policy.switch_cost,
  }

  lengths = ladder.in_ticks(ladder.between(search.shortest, search.longest), 1)
  tried = explore(tasks, policy.policy().pair, search).map(trial => trial.policy)

  // On one level the grid has nine tables, and here the textbook table is one of them.
  best = tried[..9].min_by(start => plain_harm(tasks, start)) else panic("there's a grid")
  rung = lengths.find(best.slices[0]) else panic("a slice is on the ladder")
  for table in neighbors([rung], lengths.size) {
    expect tried.has(Policy { ..best, slices: slices_of(table, lengths) })
  }
}

test "more tries only add to those of a shorter search" {
  search = Search { ..default_search, tries: 120, switch_cost: 20 }
  fewer = each(1, 30, 90)
  expect explore(desktop(), usual, Search { ..search, tries: fewer })
    == explore(desktop(), usual, search)[..fewer]
}

test "a search begins with the textbook table, however few its tries" (tries: Tries) {
  tried = explore(desktop(), usual, Search { ..default_search, tries })
  expect tried[0].policy.slices == [10_000, 20_000, 40_000, 80_000]
}

test "the textbook table wins a tie" {
  search = Search { ..default_search, tries: 100, switch_cost: 20 }
  found = tune(workload.parse("alone: run 1s"), [usual], search)
  expect found.ranking[0] == found.textbook
  expect found.textbook.policy.slices == [10_000, 20_000, 40_000, 80_000]
}

test "several pairs are ranked together, each with the search that it would get alone" (
  small: SmallWorkload,
  deadlines: SmallDeadlines,
  policies: [SmallPolicy; 3],
  tries: Tries,
) {
  tasks = each(small.tasks(), small.tasks_with(deadlines))
  pairs: Pairs = Set.of(policies.map(policy => policy.policy().pair)).keys()
  search = Search {
    levels: 2,
    shortest: 1,
    longest: 30,
    tries,
    switch_cost: policies[0].switch_cost,
  }

  together = tune(tasks, pairs, search)
  expect together.ranking.size == pairs.size * tries
  for pair in pairs {
    alone = tune(tasks, [pair], search)
    expect together.ranking.filter(trial => trial.policy.pair == pair) == alone.ranking
    expect together.ranking[0].score.key() <= alone.ranking[0].score.key()
    if together.ranking[0].policy.pair == pair { expect together.textbook == alone.textbook }
  }

  // Ties go to the earlier pair.
  expect together.ranking
    .map(
      trial => (
        trial.score.lateness,
        trial.score.slowdown,
        pairs.find(trial.policy.pair) else panic("it wasn't given"),
      )
    )
    .is_sorted()
}

// Rounds each slice to the nearest whole number of ticks, with a half going up, and to at least
// one. It adds ticks for as long as that gets no further away.
fn rounded_by_hand(trial: Trial, tick: Span) -> Slices {
  trial.policy.slices.map(slice => {
    var rounded = tick
    while (rounded + tick - slice).abs() <= (rounded - slice).abs() { rounded += tick }
    rounded
  })
}

test "a full search in ticks tries just what the plain tables round to, once each" (
  small: SmallWorkload,
  deadlines: SmallDeadlines,
  policy: SmallPolicy,
  tick: Tick,
) {
  tasks = small.tasks_with(deadlines)
  Policy { slices, pair, switch_cost } = policy.policy()
  search = Search {
    levels: 2,
    shortest: 10 + slices[0],
    longest: 47,
    tries: Int.max_value(),
    switch_cost,
  }

  plain = tune(tasks, [pair], search)
  found = tune(tasks, [pair], Search { ..search, tick })
  expect found.ranking.map(trial => trial.policy.slices).sorted()
    == Set.of(plain.ranking.map(trial => rounded_by_hand(trial, tick))).keys().sorted()

  for trial in found.ranking {
    expect figures.measure(tasks, trial.policy).score() == trial.score
  }
}

test "the textbook table in ticks is the plain one, rounded" (levels: LevelCount, tick: Tick) {
  tasks = workload.parse("alone: run 1ms")
  (shortest, longest) = each((100, 200_000), (10_400, 90_001), (300, 7777))
  search = Search { ..usual_search, levels, shortest, longest, tries: 1 }
  long_tick = tick * each(250, 333)
  expect tune(tasks, [usual], Search { ..search, tick: long_tick }).textbook.policy.slices
    == rounded_by_hand(tune(tasks, [usual], search).textbook, long_tick)
}

test "tables that round to the same slices use up one try" {
  search = Search { ..default_search, tries: 200, tick: 4000, switch_cost: 20 }
  ranking = tune(desktop(), [usual], search).ranking
  expect ranking.size == 200 and Set.of(ranking.map(trial => trial.policy.slices)).size == 200
}

test "a slice that rounds up past the clock's limit only stops a search that tries it" {
  pair = Pair { ..usual, slices_per_allowance: 1 }
  tick = (1 << 59) + 1
  search = Search { ..usual_search, levels: 1, shortest: 100, longest: 1 << 60, tries: 1, tick }
  expect tune(desktop(), [pair], search).ranking[0].policy.slices == [tick]
  expect tune(desktop(), [pair], Search { ..search, tries: 2 }) fails AllowanceTooLong {}
}
