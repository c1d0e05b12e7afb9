import random
import ./samples { SmallPolicy, SmallWorkload, policy_of }
import ./workload { Burst, Task }

const three_levels = policy_of(
  [10_000, 20_000, 40_000],
  boost_period: 1_000_000,
  switch_cost: 10,
  slices_per_allowance: 2,
)

// The allowance and the boost are too far off to end a turn.
fn one_level(slice: Int, switch_cost: Int) -> Policy {
  policy_of([slice], boost_period: 1_000_000, switch_cost: switch_cost, slices_per_allowance: 1000)
}

// The task shares the processor with an honest, heavy one.
fn signs_of(clauses: Str) -> Signs {
  watch(workload.parse("a: {clauses}\nrival: run 5s"), three_levels)[0]
}

test "a task that dodges every turn is suspected on every level" {
  expect signs_of("run 5s, dodge 20us").suspect_levels() == [0, 1, 2]
}

test "bursts that are cut to fit the top slice are suspected there" {
  expect signs_of("run 9.9ms, wait 100us, repeat 500").suspect_levels() == [0]
}

test "an interactive task isn't suspected, though its bursts just fit" {
  expect signs_of("run 9.9ms, wait 1s, repeat 21").total()
    == Tally { yields: 20, late: 20, dodges: 0, time: 207_900 }
}

test "a heavy task that yields at odd moments isn't suspected" {
  var rng = random.new(each(0..20))
  bursts = List.filled_by(300, _ => "run {1 + rng.below(30_000)}us, wait 100us")
  signs = signs_of(bursts.join(", "))
  expect signs.total().dodges > 0 and not signs.is_suspect()
}

test "a cheater can't hide its dodges among tiny bursts" {
  expect signs_of("run 9.9ms, run 1us, run 1us, repeat 500").suspect_levels() == [0]
}

// Nine of each burst's ten turns are used in full.
test "a heavy task isn't suspected just because its long bursts end late in a turn" {
  tasks = workload.parse("a: run 99.5ms, wait 4ms, repeat 50")
  signs = watch(tasks, one_level(10_000, switch_cost: 10))[0]
  expect signs.total().dodges == 45 and not signs.is_suspect()
}

test "a task that uses its whole turns shows no signs" {
  expect signs_of("run 400ms").total() == Tally { time: 400_000 }
  expect signs_of("run 5s").total() is Tally { yields: 0, late: 0, dodges: 0, dodged_time: 0, .. }
  expect signs_of("run 10ms, repeat 3").total() == Tally { yields: 2, time: 30_000 }
}

test "the same behavior gives the same signs, however it's written" {
  policy = policy_of([100], boost_period: 1_000_000, switch_cost: 10, slices_per_allowance: 50)
  signs = watch(workload.parse("a: run 990us, dodge 1us\nb: run 99us, repeat 10"), policy)
  expect signs[0] == signs[1] and signs[0].suspect_levels() == [0]
}

// Writes out what each task did as plain bursts, under another name, with no `dodge` or `repeat`.
fn as_plain_bursts(tasks: Workload, policy: Policy) -> Workload {
  var bursts = List.filled(tasks.size, List<Burst>()), computed = List.filled(tasks.size, 0)
  simulation.run(tasks, policy, (_, event) => match event {
    :ran(task, _, time) => computed[task] += time
    :yielded(task, details) =>
      bursts[task].push(Burst { run: replace(edit computed[task], 0), wait: details.wait })
    :finished(task) => bursts[task].push(Burst { run: computed[task] })
    else => {}
  })

  List.filled_by(tasks.size, id => Task {
    name: "plain{id}",
    bursts: bursts[id],
    start: tasks[id].start,
  })
}

test "any workload has the same signs when its dodges are written out as bursts" (
  small: SmallWorkload,
  small_policy: SmallPolicy,
) {
  tasks = small.tasks()
  policy = small_policy.dodgeable_policy()
  expect watch(as_plain_bursts(tasks, policy), policy) == watch(tasks, policy)
}

test "a cheater that's written out as bursts is still suspected on every level" {
  tasks = workload.parse("a: run 5s, dodge 20us\nrival: run 5s")
  signs = watch(as_plain_bursts(tasks, three_levels), three_levels)
  expect signs == watch(tasks, three_levels) and signs[0].suspect_levels() == [0, 1, 2]
}

test "a task that's written as a cheater, but never gets to dodge, shows no signs" {
  expect signs_of("run 5s, dodge 40ms") == signs_of("run 5s")
  expect signs_of("run 1ms, repeat 9, dodge 20us").total() == Tally { yields: 8, time: 9000 }
}

// On level 0 it dodges after 19us, and drops after 1us more. On level 1 it dodges after 39us, and
// goes on for 1us and then 10us, which the boost cuts short. Its last 5us are on level 0.
test "each turn's time goes to its own level, unless a boost cut it short" {
  signs = watch(workload.parse("a: run 75us, dodge 1us"), policy_of([20, 40], boost_period: 70))
  expect signs[0].by_level == [
    Tally { yields: 1, late: 1, dodges: 1, time: 25, dodged_time: 19 },
    Tally { yields: 1, late: 1, dodges: 1, time: 40, dodged_time: 39 },
  ]
}

test "the edges of each sign" {
  expect is_dodge(Yield { level: 0, ran: 90, turn_left: 10, wait: 89 })
  expect not is_dodge(Yield { level: 0, ran: 90, turn_left: 10, wait: 90 })
  expect not is_late(Yield { level: 0, ran: 89, turn_left: 10, wait: 0 })
  expect is_suspect(Tally { yields: 99, late: 5, dodges: 5, time: 100, dodged_time: 50 })
  expect not is_suspect(Tally { yields: 5, late: 5, dodges: 5, time: 101, dodged_time: 50 })
  expect not is_suspect(Tally { yields: 4, late: 4, dodges: 4, time: 40, dodged_time: 40 })
}

test "a task that waits as long as it runs never dodges" (
  small: SmallWorkload,
  policy: SmallPolicy,
) {
  tasks = small.tasks()
  for id, signs in watch(tasks, policy.policy()) {
    if tasks[id].dodge is none and tasks[id].bursts.all(burst => burst.wait >= burst.run) {
      expect signs.total().dodges == 0
    }
  }
}

// The tests below are about the harms, which are a cheater that's cleared and an honest task that's
// accused. They don't depend on where the line between the two is drawn.

type Padding = Int where 0 <= it <= 30

// Puts a task ahead of the generated ones, and returns its signs.
fn signs_among(clauses: Str, rivals: SmallWorkload, policy: Policy) -> Signs {
  watch(workload.parse("a: {clauses}") + rivals.tasks(), policy)[0]
}

test "a task that does nearly all its work in dodged turns is suspected, whatever else it does" (
  rivals: SmallWorkload,
  small: SmallPolicy,
  padding: Padding,
) {
  slice = 300 + small.top
  clauses = "run {slice - 1}us{", run 1us".repeat(padding)}, repeat 9"
  expect signs_among(clauses, rivals, one_level(slice, small.switch_cost)).suspect_levels() == [0]
}

test "a task that does most of its work in whole turns isn't suspected, wherever it yields" (
  rivals: SmallWorkload,
  small: SmallPolicy,
) {
  slice = 10 + small.top
  clauses = "run {3 * slice - each(0..slice)}us, wait {rivals.first.first.wait}us, repeat 9"
  expect not signs_among(clauses, rivals, one_level(slice, small.switch_cost)).is_suspect()
}

test "a task that dodges whenever it can is suspected, however many turns boosts cut short" (
  rivals: SmallWorkload,
  small: SmallPolicy,
) {
  signs = signs_among("run 1ms, dodge 1us", rivals, small.policy(shortest: 20))
  for level, tally in signs.by_level {
    expect signs.suspect_levels().has(level) == (tally.dodges >= 5)
  }
}
