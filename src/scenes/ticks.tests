// Tuning with --tick.
import server/scenarios { CommandResult, run_command }
import ../main { expect_same_rerun, ranking_cells, settings_text, with_tool, workload_text }
import ../samples { SmallDeadlines, SmallPolicy, SmallWorkload, Tick }
import ../times

test "the textbook table is rounded to ticks, and a half goes up" with scenarios {
  arguments = "tune - --tries 1 --tick 4ms"
  input = """
    editor: run 800us, wait 5ms, repeat 3
    shell: start 300us, run 1.5ms
    """

  stdout = """
    Tried 1 table, and recommend 12ms,20ms,40ms,80ms.

    Rank   Score  Slices
       1  1.1775  12ms,20ms,40ms,80ms (the textbook table)

    To get these figures again, give `mlfq run` this workload and the policy's options.

    Policy     --slices 12ms,20ms,40ms,80ms --allowance 2 --boost 1s --switch-cost 10us
    Score      1.1775 (the tasks' mean slowdown, where 1 is ideal)
    Elapsed    12.42ms
    Computing  3.9ms (31.40%)
    Switching  30us (0.24%) in 3 switches
    Idle       8.49ms (68.36%)

    Level  Slice  Allowance  Computed    Share
    0       12ms       24ms     3.9ms  100.00%
    1       20ms       40ms       0us    0.00%
    2       40ms       80ms       0us    0.00%
    3       80ms      160ms       0us    0.00%

    Task    Computed  Finished  Mean response  Worst response  Slowdown  Switches  Drops
    editor     2.4ms   12.42ms            7us            10us    1.0083         2      0
    shell      1.5ms    2.32ms          520us           520us    1.3467         1      0

    No signs of cheating: no task yielded late.

    """

  with_tool(() => expect run_command(arguments, input: input) == CommandResult { stdout })
}

test "an allowance follows the rounded slice, and the other times aren't rounded" with scenarios {
  arguments = "tune - --tries 1 --allowance 3 --boost 25.5ms --tick 3ms"
  input = """
    audio: run 300us, wait 2.2ms, repeat 4, deadline 1ms
    shell: start 100us, run 2ms
    """

  stdout = """
    Tried 1 table, and recommend 9ms,21ms,39ms,81ms.

    Rank             Score  Slices
       1  0 missed, 1.0634  9ms,21ms,39ms,81ms (the textbook table)

    To get these figures again, give `mlfq run` this workload and the policy's options.

    Policy     --slices 9ms,21ms,39ms,81ms --allowance 3 --boost 25.5ms --switch-cost 10us
    Score      0 missed, 1.0634 (the tasks' mean slowdown, where 1 is ideal)
    Elapsed    7.82ms
    Computing  3.2ms (40.92%)
    Switching  30us (0.38%) in 3 switches
    Idle       4.59ms (58.70%)

    Level  Slice  Allowance  Computed    Share
    0        9ms       27ms     3.2ms  100.00%
    1       21ms       63ms       0us    0.00%
    2       39ms      117ms       0us    0.00%
    3       81ms      243ms       0us    0.00%

    Task   Computed  Finished  Mean response  Worst response  Slowdown  Switches  Drops
    audio     1.2ms    7.82ms            5us            10us    1.0167         2      0
    shell       2ms    2.32ms          220us           220us    1.1100         1      0

    Task   Deadline  Runs  Missed  Slowest
    audio       1ms     4       0    310us

    No signs of cheating: no task yielded late.

    """

  with_tool(() => expect run_command(arguments, input: input) == CommandResult { stdout })
}

test "a slice is at least one tick, even if that's above --longest" with scenarios {
  arguments = "tune - --levels 2 --shortest 250us --longest 250us --tick 1ms"
  input = """
    shell: run 50us
    """

  stdout = """
    Tried 1 table, and recommend 1ms,1ms.

    Rank   Score  Slices
       1  1.2000  1ms,1ms (the textbook table)

    To get these figures again, give `mlfq run` this workload and the policy's options.

    Policy     --slices 1ms,1ms --allowance 2 --boost 1s --switch-cost 10us
    Score      1.2000 (the tasks' mean slowdown, where 1 is ideal)
    Elapsed    60us
    Computing  50us (83.33%)
    Switching  10us (16.67%) in 1 switch
    Idle       0us (0.00%)

    Level  Slice  Allowance  Computed    Share
    0        1ms        2ms      50us  100.00%
    1        1ms        2ms       0us    0.00%

    Task   Computed  Finished  Mean response  Worst response  Slowdown  Switches  Drops
    shell      50us      60us           10us            10us    1.2000         1      0

    No signs of cheating: no task yielded late.

    """

  with_tool(() => expect run_command(arguments, input: input) == CommandResult { stdout })
}

test "a slice is rounded to the nearest tick, even if that's below --shortest" with scenarios {
  arguments = "tune - --levels 1 --shortest 9ms --longest 10ms --tick 4ms"
  input = """
    editor: run 800us, wait 5ms, repeat 3
    shell: start 300us, run 1.5ms
    """

  stdout = """
    Tried 2 tables, and recommend 12ms.

    Rank   Score  Slices
       1  1.1775  12ms (the textbook table)
       2  1.1775  8ms

    To get these figures again, give `mlfq run` this workload and the policy's options.

    Policy     --slices 12ms --allowance 2 --boost 1s --switch-cost 10us
    Score      1.1775 (the tasks' mean slowdown, where 1 is ideal)
    Elapsed    12.42ms
    Computing  3.9ms (31.40%)
    Switching  30us (0.24%) in 3 switches
    Idle       8.49ms (68.36%)

    Level  Slice  Allowance  Computed    Share
    0       12ms       24ms     3.9ms  100.00%

    Task    Computed  Finished  Mean response  Worst response  Slowdown  Switches  Drops
    editor     2.4ms   12.42ms            7us            10us    1.0083         2      0
    shell      1.5ms    2.32ms          520us           520us    1.3467         1      0

    No signs of cheating: no task yielded late.

    """

  with_tool(() => expect run_command(arguments, input: input) == CommandResult { stdout })
}

test "tables that round to the same slices count once for each pair" with scenarios {
  arguments = "tune - --levels 1 --shortest 9ms --longest 10ms --allowance 2,1 --tick 3ms"
  input = """
    editor: run 800us, wait 5ms, repeat 3
    shell: start 300us, run 1.5ms
    """

  stdout = """
    Tried 2 tables, and recommend 9ms with allowance 2 and boost 1s.

    Rank   Score  Allowance  Boost  Slices
       1  1.1775          2     1s  9ms (the textbook table)
       2  1.1775          1     1s  9ms

    To get these figures again, give `mlfq run` this workload and the policy's options.

    Policy     --slices 9ms --allowance 2 --boost 1s --switch-cost 10us
    Score      1.1775 (the tasks' mean slowdown, where 1 is ideal)
    Elapsed    12.42ms
    Computing  3.9ms (31.40%)
    Switching  30us (0.24%) in 3 switches
    Idle       8.49ms (68.36%)

    Level  Slice  Allowance  Computed    Share
    0        9ms       18ms     3.9ms  100.00%

    Task    Computed  Finished  Mean response  Worst response  Slowdown  Switches  Drops
    editor     2.4ms   12.42ms            7us            10us    1.0083         2      0
    shell      1.5ms    2.32ms          520us           520us    1.3467         1      0

    No signs of cheating: no task yielded late.

    """

  with_tool(() => expect run_command(arguments, input: input) == CommandResult { stdout })
}

test "a search in ticks still prefers less lateness" with scenarios {
  arguments = "tune - --levels 1 --shortest 9ms --longest 10ms --tick 1ms"
  input = """
    backup: run 30ms
    video: start 1ms, run 2ms, deadline 10.5ms
    """

  stdout = """
    Tried 2 tables, and recommend 9ms.

    Rank                      Score  Slices
       1           0 missed, 3.0389  9ms
       2  1 missed by 520us, 3.2889  10ms (the textbook table)

    To get these figures again, give `mlfq run` this workload and the policy's options.

    Policy     --slices 9ms --allowance 2 --boost 1s --switch-cost 10us
    Score      0 missed, 3.0389 (the tasks' mean slowdown, where 1 is ideal)
    Elapsed    32.03ms
    Computing  32ms (99.91%)
    Switching  30us (0.09%) in 3 switches
    Idle       0us (0.00%)

    Level  Slice  Allowance  Computed    Share
    0        9ms       18ms      32ms  100.00%

    Task    Computed  Finished  Mean response  Worst response  Slowdown  Switches  Drops
    backup      30ms   32.03ms           10us            10us    1.0677         2      0
    video        2ms   11.02ms         8.02ms          8.02ms    5.0100         1      0

    Task   Deadline  Runs  Missed  Slowest
    video    10.5ms     1       0  10.02ms

    No signs of cheating: no task yielded late.

    """

  with_tool(() => expect run_command(arguments, input: input) == CommandResult { stdout })
}

test "with --tick, every printed slice is whole ticks, and a rerun gives the same figures" (
  tasks: SmallWorkload,
  deadlines: SmallDeadlines,
  small: SmallPolicy,
  tick: Tick,
) with scenarios {
  input = workload_text(tasks.tasks_with(deadlines))
  levels = small.policy().slices.size
  search = "--levels {levels} --shortest 1us --longest 50us --tries 12 --top 12 --tick {tick}us"
  settings = settings_text(small)
  with_tool(() => {
    // This ties the first line and the Policy line to the first rank, and the levels to `run`.
    expect_same_rerun(input, search, settings)

    tuned = run_command("tune - {search} {settings}", input: input).stdout
    ranking = tuned.cut_text("  Slices\n").1?.cut_text("\n\n").0 else panic("no ranking")
    tables = ranking.lines().map(row => ranking_cells(row)[2])
    expect tuned.starts_with("Tried {Set.of(tables).size} table")
    for slice in tables.join(",").split(',') {
      expect times.parse(slice) is some(micros) and micros >= tick and micros % tick == 0
    }
  })
}
