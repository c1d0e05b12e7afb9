// Looks for tasks that yield just before their turn ends. It goes only by a simulation's events,
// which are what a kernel could see, and they don't say whether a task was written as a cheater.
import ./policy { Policy }
import ./queues { Level }
import ./simulation { Yield }
import ./workload { Workload }

// Fewer than this could well be chance.
const min_dodges = 5

// Every dodge is also counted as late.
pub data Tally {
  yields: Int = 0,
  late: Int = 0,
  dodges: Int = 0,
  time: Int = 0,         // All that the task ran, except in turns that a boost cut short.
  dodged_time: Int = 0,  // The part of that which was in turns that ended with a dodge.
}

// Levels are judged separately, since a task whose bursts are cut to fit one level's slice looks
// honest on the others. They're also judged together, since a cheater may sink through each level
// with only a few dodges.
pub data Signs { by_level: List<Tally> = [] }

// The turn that a task is in the middle of, and how many boosts had come when it began.
data Turn { level: Level = 0, ran: Int = 0, boosts: Int = 0 }

// Returns each task's signs.
pub fn watch(tasks: Workload, policy: Policy) -> List<Signs> {
  claim before simulation.run(simulated, under, _) { simulated == tasks and under == policy }

  var signs = List.filled(tasks.size, Signs {})
  var turns = List.filled(tasks.size, Turn {}), boosts = 0
  simulation.run(tasks, policy, (_, event) => match event {
    :boosted => boosts += 1
    :ran(task, level, time) => {
      // A turn that a boost cut short is forgotten, since the task never got to dodge its end.
      if turns[task].boosts != boosts { turns[task] = Turn { boosts } }
      turns[task].level = level
      turns[task].ran += time
    }
    :turn_ended(task) | :dropped(task, _) | :finished(task) =>
      signs[task].end_turn(edit turns[task])
    :yielded(task, details) => {
      signs[task].end_turn(edit turns[task])
      signs[task].add(details)
    }
    :woke(_, _) | :switched(_) => {}
  })

  signs
}

fn Signs.end_turn(edit self, edit turn: Turn) {
  @by_level.grow_to(turn.level + 1, Tally {})
  @by_level[turn.level].time += replace(edit turn.ran, 0)
}

fn Signs.add(edit self, details: Yield) {
  // A yield counts once, and only on its own level.
  spec before = (old self).on(details.level)
  claim @on(details.level).yields == before.yields + 1
    and @on(details.level).late == before.late + Int(is_late(details))
    and @on(details.level).dodges == before.dodges + Int(is_dodge(details))
    and @on(details.level).dodged_time == before.dodged_time + Int(is_dodge(details)) * details.ran
    and @on(details.level).time == before.time
  claim every level: Level { level == details.level or @on(level) == (old self).on(level) }

  @by_level.grow_to(details.level + 1, Tally {})
  edit tally = @by_level[details.level]
  tally.yields += 1
  tally.late += Int(is_late(details))
  if is_dodge(details) {
    tally.dodges += 1
    tally.dodged_time += details.ran
  }
}

spec fn Signs.on(self, level: Int) -> Tally { @by_level.get(level) else Tally {} }

// The test for a suspect: at least five dodges, whose turns took at least half of the time.
spec fn meets_test(dodges: Int, dodged_time: Int, time: Int) -> Bool {
  dodges >= 5 and dodged_time >= time - dodged_time
}

pub spec fn Signs.meets_test_on_a_level(self) -> Bool {
  any tally in @by_level { meets_test(tally.dodges, tally.dodged_time, tally.time) }
}

pub spec fn Signs.meets_test_overall(self) -> Bool {
  meets_test(
    @by_level.sum(tally => tally.dodges),
    @by_level.sum(tally => tally.dodged_time),
    @by_level.sum(tally => tally.time),
  )
}

pub fn Signs.total(self) -> Tally {
  Tally {
    yields: @by_level.sum(tally => tally.yields),
    late: @by_level.sum(tally => tally.late),
    dodges: @by_level.sum(tally => tally.dodges),
    time: @by_level.sum(tally => tally.time),
    dodged_time: @by_level.sum(tally => tally.dodged_time),
  }
}

pub fn Signs.is_suspect(self) -> Bool {
  claim result == (@meets_test_on_a_level() or @meets_test_overall())

  @by_level.any(tally => is_suspect(tally)) or is_suspect(@total())
}

pub fn Signs.suspect_levels(self) -> List<Level> {
  claim every level: Level {
    result.has(level) == meets_test(@on(level).dodges, @on(level).dodged_time, @on(level).time)
  }

  claim result.is_empty() == not @meets_test_on_a_level()

  var levels = List<Level>()
  for level, tally in @by_level {
    if is_suspect(tally) { levels.push(level) }
  }

  levels
}

// A yield is late if it comes in the last tenth of a turn, but before its end.
fn is_late(details: Yield) -> Bool {
  claim result
    == (details.turn_left > 0 and 10 * details.turn_left <= details.ran + details.turn_left)

  0 < details.turn_left <= details.ran / 9
}

// Being late isn't enough, because a good top slice is often just longer than an interactive task's
// bursts. What marks a cheater is that it comes straight back for more.
fn is_dodge(details: Yield) -> Bool {
  // A task that waits for as long as it ran is never held to be cheating.
  claim if details.wait >= details.ran { not result }

  // Nor is one that uses its whole turn. Any other late yield is a dodge.
  claim if details.turn_left == 0 { not result }
  claim if details.wait < details.ran { result == is_late(details) }

  is_late(details) and details.wait < details.ran
}

// Dodges are weighed by time and not counted, because a yield can stand for any amount of work: a
// cheater can add tiny bursts for nothing, and an honest task may yield once in many whole turns.
fn is_suspect(tally: Tally) -> Bool {
  tally.dodges >= min_dodges and 2 * tally.dodged_time >= tally.time
}
