// Missed runs and lateness, in a report and in the ranking.
import server/scenarios { CommandResult, run_command }
import ../main { after_label, expect_same_rerun, with_tool }

test "run counts the runs that take longer than their deadlines" with scenarios {
  arguments = "run - --slices 10ms --allowance 2 --boost 1s --switch-cost 10us"
  input = """
    exact: run 2ms, deadline 2.01ms
    plain: run 1ms
    over: run 1ms, deadline 4.029ms
    never: start 10ms, run 1ms, wait 5ms, run 3ms, repeat 2, deadline 2ms
    """

  stdout = """
    Policy     --slices 10ms --allowance 2 --boost 1s --switch-cost 10us
    Score      3 missed by 2.001ms, 2.2641 (the tasks' mean slowdown, where 1 is ideal)
    Elapsed    28.01ms
    Computing  12ms (42.84%)
    Switching  40us (0.14%) in 4 switches
    Idle       15.97ms (57.02%)

    Level  Slice  Allowance  Computed    Share
    0       10ms       20ms      12ms  100.00%

    Task   Computed  Finished  Mean response  Worst response  Slowdown  Switches  Drops
    exact       2ms    2.01ms           10us            10us    1.0050         1      0
    plain       1ms    3.02ms         2.02ms          2.02ms    3.0200         1      0
    over        1ms    4.03ms         3.03ms          3.03ms    4.0300         1      0
    never       8ms   28.01ms            3us            10us    1.0013         1      0

    Task   Deadline  Runs  Missed  Slowest
    exact    2.01ms     1       0   2.01ms
    over    4.029ms     1       1   4.03ms
    never       2ms     4       2      3ms

    No signs of cheating: no task yielded late.

    """

  with_tool(() => expect run_command(arguments, input: input) == CommandResult { stdout })
}

test "the tasks that have deadlines are listed in order, with plain counts" with scenarios {
  input = """
    zed: run 2us, wait 1ms, repeat 1200, deadline 1us
    plain: start 2s, run 1ms
    abe: start 3s, run 1ms, deadline 1s
    """

  deadlines = """


    Task  Deadline  Runs  Missed  Slowest
    zed        1us  1200    1200     12us
    abe         1s     1       0   1.01ms

    No signs of cheating: no task yielded late.

    """

  with_tool(
    () => expect run_command("run - --slices 1ms", input: input).stdout.ends_with(deadlines)
  )
}

test "a cheater's run is timed whole, across its dodges" with scenarios {
  arguments = "run - --slices 1ms,2ms --allowance 2 --boost 1s --switch-cost 10us"
  input = """
    sly: run 5ms, wait 2ms, repeat 2, dodge 20us, deadline 8ms
    hog: run 6ms
    """

  stdout = """
    Policy     --slices 1ms,2ms --allowance 2 --boost 1s --switch-cost 10us
    Score      1 missed by 3.09ms, 1.6429 (the tasks' mean slowdown, where 1 is ideal)
    Elapsed    18.09ms
    Computing  16ms (88.45%)
    Switching  90us (0.50%) in 9 switches
    Idle       2ms (11.06%)

    Level  Slice  Allowance  Computed   Share
    0        1ms        2ms       4ms  25.00%
    1        2ms        4ms      12ms  75.00%

    Task  Computed  Finished  Mean response  Worst response  Slowdown  Switches  Drops
    sly       10ms   18.09ms          407us          2.02ms    1.6090         5      1
    hog        6ms   10.06ms            1ms             1ms    1.6767         4      1

    Task  Deadline  Runs  Missed  Slowest
    sly        8ms     2       1  11.09ms

    Signs of cheating  Yields  Late  Dodges  Verdict
    sly                     9     6       6  SUSPECT across levels
    A late yield is in a turn's last tenth. It's a dodge if the task then waits less than it ran.
    A suspect has at least 5 dodges, in turns that took at least half of its time, on a level or overall.

    """

  with_tool(() => expect run_command(arguments, input: input) == CommandResult { stdout })
}

test "a score is exact when its lateness is past the clock's limit" with scenarios {
  arguments = "run - --slices 1ms --allowance 2 --boost 1s --switch-cost 200000000000s"
  input = """
    a: run 1us, deadline 1us
    b: run 1us, deadline 1us
    c: run 1us, deadline 1us
    d: run 1us, deadline 1us
    e: run 1us, deadline 1us
    """

  stdout = """
    Policy     --slices 1ms --allowance 2 --boost 1s --switch-cost 200000000000s
    Score      5 missed by 3000000000000.00001s, 600000000000000003.0000 (the tasks' mean slowdown, where 1 is ideal)
    Elapsed    1000000000000.000005s
    Computing  5us (0.00%)
    Switching  1000000000000s (100.00%) in 5 switches
    Idle       0us (0.00%)

    Level  Slice  Allowance  Computed    Share
    0        1ms        2ms       5us  100.00%

    Task  Computed               Finished          Mean response         Worst response                  Slowdown  Switches  Drops
    a          1us   200000000000.000001s          200000000000s          200000000000s   200000000000000001.0000         1      0
    b          1us   400000000000.000002s   400000000000.000001s   400000000000.000001s   400000000000000002.0000         1      0
    c          1us   600000000000.000003s   600000000000.000002s   600000000000.000002s   600000000000000003.0000         1      0
    d          1us   800000000000.000004s   800000000000.000003s   800000000000.000003s   800000000000000004.0000         1      0
    e          1us  1000000000000.000005s  1000000000000.000004s  1000000000000.000004s  1000000000000000005.0000         1      0

    Task  Deadline  Runs  Missed                Slowest
    a          1us     1       1   200000000000.000001s
    b          1us     1       1   400000000000.000002s
    c          1us     1       1   600000000000.000003s
    d          1us     1       1   800000000000.000004s
    e          1us     1       1  1000000000000.000005s

    No signs of cheating: no task yielded late.

    """

  with_tool(() => expect run_command(arguments, input: input) == CommandResult { stdout })
}

test "lateness is exact past the clock's limit, and past 64 bits" with scenarios {
  // Task n finishes at n * (10^16 + 1)us, so the total is 5050 * (10^16 + 1) - 100.
  input = List.filled_by(100, id => "t{id}: run 1us, deadline 1us\n").join("")
  settings = "--allowance 2 --boost 1s --switch-cost 10000000000s"
  with_tool(() => {
    output = run_command("run - --slices 1ms {settings}", input: input).stdout
    expect after_label(output, "Score").starts_with("100 missed by 50500000000000.00495s, ")
    expect_same_rerun(input, "--tries 3", settings)
  })
}

test "tune prefers less lateness to a lower slowdown" with scenarios {
  arguments = "tune - --levels 1 --shortest 9ms --longest 10ms"
  input = """
    a: run 9.5ms
    audio: run 8ms, deadline 17.5ms
    """

  stdout = """
    Tried 2 tables, and recommend 9ms.

    Rank                     Score  Slices
       1          0 missed, 1.9864  9ms
       2  1 missed by 20us, 1.5956  10ms (the textbook table)

    To get these figures again, give `mlfq run` this workload and the policy's options.

    Policy     --slices 9ms --allowance 2 --boost 1s --switch-cost 10us
    Score      0 missed, 1.9864 (the tasks' mean slowdown, where 1 is ideal)
    Elapsed    17.53ms
    Computing  17.5ms (99.83%)
    Switching  30us (0.17%) in 3 switches
    Idle       0us (0.00%)

    Level  Slice  Allowance  Computed    Share
    0        9ms       18ms    17.5ms  100.00%

    Task   Computed  Finished  Mean response  Worst response  Slowdown  Switches  Drops
    a         9.5ms   17.53ms           10us            10us    1.8453         2      0
    audio       8ms   17.02ms         9.02ms          9.02ms    2.1275         1      0

    Task   Deadline  Runs  Missed  Slowest
    audio    17.5ms     1       0  17.02ms

    No signs of cheating: no task yielded late.

    """

  with_tool(() => expect run_command(arguments, input: input) == CommandResult { stdout })
}

test "tune prefers less lateness to fewer misses" with scenarios {
  arguments = "tune - --levels 1 --shortest 9ms --longest 10ms --switch-cost 0us"
  input = """
    media: run 4ms, wait 5ms, repeat 4, deadline 7ms
    hog: run 28ms
    """

  stdout = """
    Tried 2 tables, and recommend 9ms.
    No table that was tried meets every deadline.

    Rank                    Score  Slices
       1  3 missed by 3ms, 1.6607  9ms
       2  2 missed by 4ms, 1.6206  10ms (the textbook table)

    To get these figures again, give `mlfq run` this workload and the policy's options.

    Policy     --slices 9ms --allowance 2 --boost 1s --switch-cost 0us
    Score      3 missed by 3ms, 1.6607 (the tasks' mean slowdown, where 1 is ideal)
    Elapsed    44ms
    Computing  44ms (100.00%)
    Switching  0us (0.00%) in 8 switches
    Idle       0us (0.00%)

    Level  Slice  Allowance  Computed    Share
    0        9ms       18ms      44ms  100.00%

    Task   Computed  Finished  Mean response  Worst response  Slowdown  Switches  Drops
    media      16ms      43ms            3ms             4ms    1.7500         4      0
    hog        28ms      44ms            4ms             4ms    1.5714         4      0

    Task   Deadline  Runs  Missed  Slowest
    media       7ms     4       3      8ms

    No signs of cheating: no task yielded late.

    """

  with_tool(() => expect run_command(arguments, input: input) == CommandResult { stdout })
}

test "slowdown decides between equal lateness, whatever the counts" with scenarios {
  arguments = "tune - --levels 1 --shortest 9ms --longest 10ms --switch-cost 0us"
  input = """
    media: run 7ms, wait 9ms, repeat 3, deadline 8ms
    hog: run 29ms
    """

  stdout = """
    Tried 2 tables, and recommend 9ms.
    No table that was tried meets every deadline.

    Rank                    Score  Slices
       1  2 missed by 9ms, 1.5033  9ms
       2  1 missed by 9ms, 1.6068  10ms (the textbook table)

    To get these figures again, give `mlfq run` this workload and the policy's options.

    Policy     --slices 9ms --allowance 2 --boost 1s --switch-cost 0us
    Score      2 missed by 9ms, 1.5033 (the tasks' mean slowdown, where 1 is ideal)
    Elapsed    50ms
    Computing  50ms (100.00%)
    Switching  0us (0.00%) in 5 switches
    Idle       0us (0.00%)

    Level  Slice  Allowance  Computed    Share
    0        9ms       18ms      50ms  100.00%

    Task   Computed  Finished  Mean response  Worst response  Slowdown  Switches  Drops
    media      21ms      50ms        3.667ms             9ms    1.5238         3      0
    hog        29ms      43ms            7ms             7ms    1.4828         2      0

    Task   Deadline  Runs  Missed  Slowest
    media       8ms     3       2     16ms

    No signs of cheating: no task yielded late.

    """

  with_tool(() => expect run_command(arguments, input: input) == CommandResult { stdout })
}

test "tune says so when no table meets every deadline, and still exits with 0" with scenarios {
  ranking = """
    Tried 1 table, and recommend 10ms.
    No table that was tried meets every deadline.

    Rank                          Score  Slices
       1  1200 missed by 1.21ms, 1.0042  10ms (the textbook table)

    To get these figures again, give `mlfq run` this workload and the policy's options.


    """

  input = "a: run 2us, repeat 1200, deadline 1us"
  with_tool(() => {
    figures = run_command("run - --slices 10ms", input: input).stdout
    expect figures.contains("\nScore      1200 missed by 1.21ms, 1.0042 (")
    expect run_command("tune - --levels 1 --tries 1", input: input)
      == CommandResult { stdout: ranking + figures }
  })
}
