// How workloads and options are read.
import server/scenarios { CommandResult, run_command }
import ../main { with_tool }

test "a CR by itself ends a line and its comment" with scenarios {
  arguments = "run - --slices 1ms --boost 1min"
  input = "a: run 1ms # first\rb: run 2ms, deadline 5min\r\n# last\rc: run 1ms\r"
  stdout = """
    Policy     --slices 1ms --allowance 2 --boost 60s --switch-cost 10us
    Score      0 missed, 2.0200 (the tasks' mean slowdown, where 1 is ideal)
    Elapsed    4.04ms
    Computing  4ms (99.01%)
    Switching  40us (0.99%) in 4 switches
    Idle       0us (0.00%)

    Level  Slice  Allowance  Computed    Share
    0        1ms        2ms       4ms  100.00%

    Task  Computed  Finished  Mean response  Worst response  Slowdown  Switches  Drops
    a          1ms    1.01ms           10us            10us    1.0100         1      0
    b          2ms    4.04ms         1.02ms          1.02ms    2.0200         2      0
    c          1ms    3.03ms         2.03ms          2.03ms    3.0300         1      0

    Task  Deadline  Runs  Missed  Slowest
    b         300s     1       0   4.04ms

    No signs of cheating: no task yielded late.

    """

  with_tool(() => expect run_command(arguments, input: input) == CommandResult { stdout })
}

test "a workload's times are rounded down to a microsecond, and PT5M is five minutes"
    with scenarios {
  arguments = "run desk.txt --slices 10.9us --switch-cost 1500ns"
  file = "\u{feff}a: run 20.7us, wait 5.5us, repeat 2, deadline PT5M\nb: run 0.0319ms\n"
  stdout = """
    Policy     --slices 10us --allowance 2 --boost 1s --switch-cost 1us
    Score      0 missed, 2.1742 (the tasks' mean slowdown, where 1 is ideal)
    Elapsed    79us
    Computing  71us (89.87%)
    Switching  8us (10.13%) in 8 switches
    Idle       0us (0.00%)

    Level  Slice  Allowance  Computed    Share
    0       10us       20us      71us  100.00%

    Task  Computed  Finished  Mean response  Worst response  Slowdown  Switches  Drops
    a         40us      77us            4us             7us    1.8000         4      0
    b         31us      79us           12us            12us    2.5484         4      0

    Task  Deadline  Runs  Missed  Slowest
    a         300s     2       0     39us

    No signs of cheating: no task yielded late.

    """

  with_tool(() => {
    scenarios.write_file("desk.txt", file)
    expect run_command(arguments) == CommandResult { stdout }
  })
}

test "a time in an option is rounded down to a microsecond, as one in a workload is"
    with scenarios {
  (finer, whole) = each(
    ("run tasks --slices 9.9us", "run tasks --slices 9us"),
    ("run tasks --slices 5us --switch-cost 1.5us", "run tasks --slices 5us --switch-cost 1us"),
    ("run tasks --slices 5us --switch-cost 900ns", "run tasks --slices 5us --switch-cost 0us"),
    ("run tasks --slices 5us --boost 0.0129ms", "run tasks --slices 5us --boost 12us"),
    ("tune tasks --shortest 2.5us --longest 4us", "tune tasks --shortest 2us --longest 4us"),
    ("tune tasks --shortest 2us --longest 4.5us", "tune tasks --shortest 2us --longest 4us"),
    ("tune tasks --tries 9 --tick 3.9us", "tune tasks --tries 9 --tick 3us"),
  )

  with_tool(() => expect run_command(finer) == CommandResult { stdout: run_command(whole).stdout })
}

test "an option that's given twice is read once, and a list's values are compared after rounding"
    with scenarios {
  arguments = "tune - --tries 1 --shortest 12ms --longest 30ms --allowance 1,4 --allowance 3 --boost 2s,2.0000005s"
  input = """
    hog: run 150ms
    editor: run 2ms, wait 10ms, repeat 4
    """

  stdout = """
    Tried 1 table, and recommend 12ms,25ms,30ms,30ms.

    Rank   Score  Slices
       1  2.0314  12ms,25ms,30ms,30ms (the textbook table)

    To get these figures again, give `mlfq run` this workload and the policy's options.

    Policy     --slices 12ms,25ms,30ms,30ms --allowance 3 --boost 2s --switch-cost 10us
    Score      2.0314 (the tasks' mean slowdown, where 1 is ideal)
    Elapsed    158.09ms
    Computing  158ms (99.94%)
    Switching  90us (0.06%) in 9 switches
    Idle       0us (0.00%)

    Level  Slice  Allowance  Computed   Share
    0       12ms       36ms      44ms  27.85%
    1       25ms       75ms      75ms  47.47%
    2       30ms       90ms      39ms  24.68%
    3       30ms       90ms       0us   0.00%

    Task    Computed  Finished  Mean response  Worst response  Slowdown  Switches  Drops
    hog        150ms  158.09ms           10us            10us    1.0539         5      2
    editor       8ms   54.07ms        4.018ms         12.02ms    3.0088         4      0

    No signs of cheating: no task yielded late.

    """

  with_tool(() => expect run_command(arguments, input: input) == CommandResult { stdout })
}

test "the options that are left out have their defaults, in tune as in run" with scenarios {
  with_tool(() => {
    settings = "--allowance 2 --boost 1s --switch-cost 10us"
    search = "--levels 4 --shortest 100us --longest 200ms --tries 1000 --top 5"
    expect run_command("run tasks --slices 5us") == run_command("run tasks --slices 5us {settings}")
    expect run_command("tune tasks") == run_command("tune tasks {search} {settings}")
  })
}

test "tune's help has --tick, and run's doesn't" with scenarios {
  with_tool(() => {
    expect run_command("tune --help").stdout.contains("\n  --tick TIME ")
    expect not run_command("run --help").stdout.contains("--tick")
  })
}
