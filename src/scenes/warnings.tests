// `tune`'s warnings about the tasks that the textbook table or the stock policy suspects.
import server/scenarios { CommandResult, run_command }
import ../main { after_label, settings_text, with_tool, workload_text }
import ../samples { SmallPolicy, SmallWorkload, Tick }

fn suspects_in(output: Str) -> List<Text> {
  output.lines().filter(line => line.contains("SUSPECT")).map(line => "{line.cut(' ').0}")
}

// Returns the tasks that `run` suspects under these options.
fn suspects_under(options: Str, input: Str) -> List<Text> {
  result = run_command("run - {options}", input: input)
  expect result.exit_code == 0
  suspects_in(result.stdout)
}

// Returns the names in the warning about this policy, if there is one.
fn warned_of(output: Str, policy: Str) -> List<Text> {
  label = "Suspected under {policy}, but not the recommended one:"
  if not output.contains(label) { return [] }
  after_label(output, label).split_text(", ").map(name => "{name}")
}

test "tune names the tasks that only the textbook table exposes" with scenarios {
  input = """
    zed: run 9.9ms, repeat 12
    editor: run 1ms, wait 1ms, repeat 12
    sly: run 120ms, dodge 20us
    abe: run 9.8ms, repeat 12
    """

  ranking = """
    Tried 2 tables, and recommend 9ms.

    Rank   Score  Slices
       1  6.2727  9ms
       2  7.1733  10ms (the textbook table)

    Suspected under the textbook table, but not the recommended one: zed, abe

    To get these figures again, give `mlfq run` this workload and the policy's options.


    """

  with_tool(() => {
    figures = run_command("run - --slices 9ms", input: input).stdout
    expect figures.contains("\nsly                    19    13      13  SUSPECT on level 0\n")
    expect run_command("tune - --levels 1 --shortest 9ms --longest 10ms", input: input)
      == CommandResult { stdout: ranking + figures }
  })
}

test "tune adds no warning when it recommends the textbook table" with scenarios {
  input = "miner: run 9.9ms, repeat 12\neditor: run 1ms, wait 1ms, repeat 12"
  with_tool(() => {
    output = run_command("tune - --levels 1 --tries 1", input: input).stdout
    expect output.contains("\n   1  5.1407  10ms (the textbook table)\n\nTo get these figures")
    expect output.contains("\nminer                  11    10      10  SUSPECT on level 0\n")
  })
}

test "a tie goes to the earlier boost, and the warning is about the winning pair" with scenarios {
  arguments =
    "tune - --levels 1 --shortest 9ms --longest 10ms --allowance 6,5 --boost 2s,1s --top 2"
  input = """
    zed: run 9.9ms, repeat 12
    editor: run 1ms, wait 1ms, repeat 12, deadline 9ms
    tick: run 1ms, deadline 1ms
    """

  stdout = """
    Tried 8 tables, and recommend 9ms with allowance 5 and boost 2s.
    No table that was tried meets every deadline.

    Rank                         Score  Allowance  Boost  Slices
       1   9 missed by 15.69ms, 6.6097          5     2s  9ms
       2   9 missed by 15.69ms, 6.6097          5     1s  9ms
       5  11 missed by 22.14ms, 7.4347          5     2s  10ms (the textbook table)

    Suspected under the textbook table, but not the recommended one: zed

    To get these figures again, give `mlfq run` this workload and the policy's options.

    Policy     --slices 9ms --allowance 5 --boost 2s --switch-cost 10us
    Score      9 missed by 15.69ms, 6.6097 (the tasks' mean slowdown, where 1 is ideal)
    Elapsed    132.06ms
    Computing  131.8ms (99.80%)
    Switching  260us (0.20%) in 26 switches
    Idle       0us (0.00%)

    Level  Slice  Allowance  Computed    Share
    0        9ms       45ms   131.8ms  100.00%

    Task    Computed  Finished  Mean response  Worst response  Slowdown  Switches  Drops
    zed      118.8ms  132.06ms          171us          1.02ms    1.1116        13      0
    editor      12ms  103.25ms        6.688ms          9.02ms    7.6875        12      0
    tick         1ms   11.03ms        10.03ms         10.03ms   11.0300         1      0

    Task    Deadline  Runs  Missed  Slowest
    editor       9ms    12       8  10.02ms
    tick         1ms     1       1  11.03ms

    No signs of cheating: no task yielded late.

    """

  with_tool(() => expect run_command(arguments, input: input) == CommandResult { stdout })
}

// zed's bursts are cut to fit 12ms, which is the textbook table only once it's rounded.
test "the warning is about the rounded tables" with scenarios {
  arguments = "tune - --levels 1 --shortest 9ms --longest 10ms --tick 4ms"
  input = "zed: run 11.9ms, repeat 12\neditor: run 1ms, wait 1ms, repeat 12"
  with_tool(() => {
    output = run_command(arguments, input: input).stdout
    expect output.starts_with("Tried 2 tables, and recommend 8ms.\n")
    expect after_label(output, "Suspected under the textbook table,").ends_with(": zed")
  })
}

test "tune warns of exactly the tasks that run suspects only under the textbook table" (
  rivals: SmallWorkload,
  small: SmallPolicy,
) with scenarios {
  // Each of the textbook table's slices is --longest, which is what zed's bursts are cut to fit.
  longest = 20 + small.top
  input = "zed: run {longest - 1}us, repeat 12\n"
    + workload_text(rivals.tasks())
    + "abe: run {7 * longest}us, dodge 1us\n"

  search = "--levels {small.policy().slices.size} --shortest 8us --longest {longest}us --tries 12"
    + each("", " --tick 3us")

  settings = settings_text(small)
  with_tool(() => {
    tuned = run_command("tune - {search} {settings}", input: input).stdout
    (_, some(textbook)) =
      tuned.cut_text(" (the textbook table)").0.cut_last(' ') else panic("no ranking")

    under_textbook = suspects_under("--slices {textbook} {settings}", input)
    under_best = suspects_under(after_label(tuned, "Policy"), input)
    expect warned_of(tuned, "the textbook table")
      == under_textbook.filter(name => not under_best.has(name))
  })
}

test "ticks don't silence the warning about a cheater" with scenarios {
  arguments = "tune - --tries 1 --tick 4ms"
  input = """
    miner: run 9.9ms, repeat 400
    editor: run 1ms, wait 1ms, repeat 12
    """

  stdout = """
    Tried 1 table, and recommend 12ms,20ms,40ms,80ms.

    Rank   Score  Slices
       1  1.9245  12ms,20ms,40ms,80ms (the textbook table)

    Suspected under the stock policy (--slices 10ms,20ms,40ms,80ms --allowance 2 --boost 1s), but not the recommended one: miner

    To get these figures again, give `mlfq run` this workload and the policy's options.

    Policy     --slices 12ms,20ms,40ms,80ms --allowance 2 --boost 1s --switch-cost 10us
    Score      1.9245 (the tasks' mean slowdown, where 1 is ideal)
    Elapsed    3.97225s
    Computing  3.972s (99.99%)
    Switching  250us (0.01%) in 25 switches
    Idle       0us (0.00%)

    Level  Slice  Allowance  Computed   Share
    0       12ms       24ms     108ms   2.72%
    1       20ms       40ms     160ms   4.03%
    2       40ms       80ms     320ms   8.06%
    3       80ms      160ms    3.384s  85.20%

    Task    Computed  Finished  Mean response  Worst response  Slowdown  Switches  Drops
    miner      3.96s  3.97225s            5us          1.02ms    1.0031        13     12
    editor      12ms   45.15ms        1.846ms          9.92ms    2.8458        12      0

    Signs of cheating  Yields  Late  Dodges  Verdict
    miner                 399     1       1  not suspected
    A late yield is in a turn's last tenth. It's a dodge if the task then waits less than it ran.
    A suspect has at least 5 dodges, in turns that took at least half of its time, on a level or overall.

    """

  with_tool(() => expect run_command(arguments, input: input) == CommandResult { stdout })
}

test "lists and a short boost don't silence the warning about a cheater" with scenarios {
  arguments = "tune - --tries 1 --allowance 1,4 --boost 8ms"
  input = """
    sly: run 600ms, dodge 20us
    editor: run 1ms, wait 1ms, repeat 12
    """

  stdout = """
    Tried 2 tables, and recommend 10ms,20ms,40ms,80ms with allowance 1 and boost 8ms.

    Rank   Score  Allowance  Boost  Slices
       1  4.0940          1    8ms  10ms,20ms,40ms,80ms (the textbook table)
       2  4.0940          4    8ms  10ms,20ms,40ms,80ms

    Suspected under the stock policy (--slices 10ms,20ms,40ms,80ms --allowance 2 --boost 1s), but not the recommended one: sly

    To get these figures again, give `mlfq run` this workload and the policy's options.

    Policy     --slices 10ms,20ms,40ms,80ms --allowance 1 --boost 8ms --switch-cost 10us
    Score      4.0940 (the tasks' mean slowdown, where 1 is ideal)
    Elapsed    612.25ms
    Computing  612ms (99.96%)
    Switching  250us (0.04%) in 25 switches
    Idle       0us (0.00%)

    Level  Slice  Allowance  Computed    Share
    0       10ms       10ms     612ms  100.00%
    1       20ms       20ms       0us    0.00%
    2       40ms       40ms       0us    0.00%
    3       80ms       80ms       0us    0.00%

    Task    Computed  Finished  Mean response  Worst response  Slowdown  Switches  Drops
    sly        600ms  612.25ms           10us            10us    1.0204        13      0
    editor      12ms   97.01ms        6.168ms          8.01ms    7.1675        12      0

    No signs of cheating: no task yielded late.

    """

  with_tool(() => expect run_command(arguments, input: input) == CommandResult { stdout })
}

test "the stock policy's warning follows the textbook table's, and repeats no name" with scenarios {
  arguments = "tune - --levels 1 --shortest 9ms --longest 10ms"
  input = """
    wide: start 5s, run 75ms, repeat 24
    zed: run 9.9ms, repeat 400
    editor: run 1ms, wait 1ms, repeat 12
    """

  stdout = """
    Tried 2 tables, and recommend 9ms.

    Rank   Score  Slices
       1  2.9021  9ms
       2  3.7271  10ms (the textbook table)

    Suspected under the textbook table, but not the recommended one: zed

    Suspected under the stock policy (--slices 10ms,20ms,40ms,80ms --allowance 2 --boost 1s), but not the recommended one: wide

    To get these figures again, give `mlfq run` this workload and the policy's options.

    Policy     --slices 9ms --allowance 2 --boost 1s --switch-cost 10us
    Score      2.9021 (the tasks' mean slowdown, where 1 is ideal)
    Elapsed    6.80001s
    Computing  5.772s (84.88%)
    Switching  260us (0.00%) in 26 switches
    Idle       1.02775s (15.11%)

    Level  Slice  Allowance  Computed    Share
    0        9ms       18ms    5.772s  100.00%

    Task    Computed  Finished  Mean response  Worst response  Slowdown  Switches  Drops
    wide        1.8s  6.80001s            0us            10us    1.0000         1      0
    zed        3.96s  3.97225s           10us          1.02ms    1.0031        13      0
    editor      12ms   91.44ms        5.703ms          9.02ms    6.7033        12      0

    Signs of cheating  Yields  Late  Dodges  Verdict
    zed                   399    20      20  not suspected
    A late yield is in a turn's last tenth. It's a dodge if the task then waits less than it ran.
    A suspect has at least 5 dodges, in turns that took at least half of its time, on a level or overall.

    """

  with_tool(() => expect run_command(arguments, input: input) == CommandResult { stdout })
}

test "whatever the options, tune names each of the stock policy's suspects once" (
  rivals: SmallWorkload,
  a: SmallPolicy,
  b: SmallPolicy,
  tick: Tick?,
) with scenarios {
  // zed and abe are cut to fit the stock policy's top slice, and wide its bottom one.
  input = "zed: run 9.9ms, repeat 400\nwide: start 5s, run 75ms, repeat 24\n"
    + workload_text(rivals.tasks()).replace("us", "ms")
    + "sly: run 600ms, dodge 20us\nabe: start 8s, run 9.8ms, repeat 400\n"

  switch_cost = "--switch-cost {a.switch_cost * b.boost_period}ms"
  options = "--levels {a.policy().slices.size} --shortest 1ms --longest {1 + 9 * a.top}ms --tries 3"
    + " --allowance {a.slices_per_allowance},{b.slices_per_allowance}"
    + " --boost {a.boost_period}ms,{20 * b.boost_period}ms {switch_cost}"
    + if tick is some(length) { " --tick {100 * length}us" } else { "" }

  stock = "--slices 10ms,20ms,40ms,80ms --allowance 2 --boost 1s"
  with_tool(() => {
    tuned = run_command("tune - {options}", input: input).stdout
    named = suspects_in(tuned) + warned_of(tuned, "the textbook table")
    by_stock = warned_of(tuned, "the stock policy ({stock})")
    suspects = suspects_under("{stock} {switch_cost}", input)
    for suspect in suspects {
      expect (named + by_stock).count(name => name == suspect) == 1
    }

    // Nobody else is accused, and the names are in the workload's order.
    expect by_stock == suspects.filter(name => by_stock.has(name))
  })
}
