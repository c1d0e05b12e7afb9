// Looks for tasks that yield just before their turn ends. It goes only by a simulation's events,
// which are what a kernel could see, and they don't say whether a task was written as a cheater.
import ./policy { Policy }
import ./queues { Level }
import ./simulation { Yield }
import ./workload { Workload }

// Fewer than this could well be chance.
const min_dodges = 5

// Every dodge is also counted as late.
pub data Tally { yields: Int = 0, late: Int = 0, dodges: Int = 0 }

// Levels are judged separately, since a task whose bursts are cut to fit one level's slice looks
// honest on the others.
pub data Signs { by_level: List<Tally> = [] }

// Returns each task's signs.
pub fn watch(tasks: Workload, policy: Policy) -> List<Signs> {
  claim before simulation.run(simulated, under, _) { simulated == tasks and under == policy }

  var signs = List.filled(tasks.size, Signs {})
  simulation.run(tasks, policy, (_, event) => {
    if event is :yielded(task, details) { signs[task].add(details) }
  })

  signs
}

fn Signs.add(edit self, details: Yield) {
  // A yield counts once, and only on its own level.
  spec before = (old self).on(details.level)
  claim @on(details.level).yields == before.yields + 1
    and @on(details.level).late == before.late + Int(is_late(details))
    and @on(details.level).dodges == before.dodges + Int(is_dodge(details))
  claim every level: Level { level == details.level or @on(level) == (old self).on(level) }

  @by_level.grow_to(details.level + 1, Tally {})
  edit tally = @by_level[details.level]
  tally.yields += 1
  tally.late += Int(is_late(details))
  tally.dodges += Int(is_dodge(details))
}

spec fn Signs.on(self, level: Int) -> Tally { @by_level.get(level) else Tally {} }

pub fn Signs.total(self) -> Tally {
  Tally {
    yields: @by_level.sum(tally => tally.yields),
    late: @by_level.sum(tally => tally.late),
    dodges: @by_level.sum(tally => tally.dodges),
  }
}

pub fn Signs.suspect_levels(self) -> List<Level> {
  // These are the levels with at least five dodges, where those are at least half of the yields.
  claim every level: Level {
    result.has(level)
      == (@on(level).dodges >= 5 and @on(level).dodges >= @on(level).yields - @on(level).dodges)
  }

  var levels = List<Level>()
  for level, tally in @by_level {
    if is_suspect(tally) { levels.push(level) }
  }

  levels
}

// A yield is late if it comes in the last tenth of a turn, but before its end.
fn is_late(details: Yield) -> Bool {
  claim result
    == (details.turn_left > 0 and 10 * details.turn_left <= details.ran + details.turn_left)

  0 < details.turn_left <= details.ran / 9
}

// Being late isn't enough, because a good top slice is often just longer than an interactive task's
// bursts. What marks a cheater is that it comes straight back for more.
fn is_dodge(details: Yield) -> Bool {
  // A task that waits for as long as it ran is never held to be cheating.
  claim if details.wait >= details.ran { not result }

  // Nor is one that uses its whole turn. Any other late yield is a dodge.
  claim if details.turn_left == 0 { not result }
  claim if details.wait < details.ran { result == is_late(details) }

  is_late(details) and details.wait < details.ran
}

fn is_suspect(tally: Tally) -> Bool {
  tally.dodges >= min_dodges and 2 * tally.dodges >= tally.yields
}
