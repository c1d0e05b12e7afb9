// `run`'s report and trace.
import server/scenarios { CommandResult, run_command }
import ../main { two_tasks, with_tool }

test "run prints the figures of a file, or of standard input" with scenarios {
  options = "--slices 10us,20us --allowance 1 --boost 1ms --switch-cost 1us"
  stdout = """
    Policy     --slices 10us,20us --allowance 1 --boost 1ms --switch-cost 1us
    Score      2.5147 (the tasks' mean slowdown, where 1 is ideal)
    Elapsed    26us
    Computing  21us (80.77%)
    Switching  5us (19.23%) in 5 switches
    Idle       0us (0.00%)

    Level  Slice  Allowance  Computed   Share
    0       10us       10us      14us  66.67%
    1       20us       20us       7us  33.33%

    Task  Computed  Finished  Mean response  Worst response  Slowdown  Switches  Drops
    a         17us      26us            1us             1us    1.5294         3      1
    b          4us      20us            5us             9us    3.5000         2      0

    No signs of cheating: no task yielded late.

    """

  with_tool(() => {
    expect run_command("run tasks {options}") == CommandResult { stdout }
    expect run_command("run - {options}", input: two_tasks) == CommandResult { stdout }
  })
}

test "a task can sink through all 64 levels" with scenarios {
  with_tool(() => {
    result = run_command("run - --slices 1us{",1us".repeat(63)}", input: "a: run 200us")
    expect result.stdout.contains("\n63       1us        2us      74us  37.00%\n")
  })
}

test "boosts and wake-ups can come during a switch" with scenarios {
  arguments = "run - --slices 2us,5us --allowance 1 --boost 3us --switch-cost 5us"
  input = """
    a: run 4us
    b: run 3us, wait 2us, repeat 2
    c: start 6us, run 2us
    """

  stdout = """
    Policy     --slices 2us,5us --allowance 1 --boost 3us --switch-cost 5us
    Score      13.8333 (the tasks' mean slowdown, where 1 is ideal)
    Elapsed    62us
    Computing  12us (19.35%)
    Switching  50us (80.65%) in 10 switches
    Idle       0us (0.00%)

    Level  Slice  Allowance  Computed    Share
    0        2us        2us      12us  100.00%
    1        5us        5us       0us    0.00%

    Task  Computed  Finished  Mean response  Worst response  Slowdown  Switches  Drops
    a          4us      54us            5us             5us   13.5000         4      0
    b          6us      62us           10us            11us   10.0000         4      1
    c          2us      42us           17us            17us   18.0000         2      0

    No signs of cheating: no task yielded late.

    """

  with_tool(() => expect run_command(arguments, input: input) == CommandResult { stdout })
}

test "a trace comes before the same figures" with scenarios {
  arguments = "run - --slices 10us,20us --boost 30us --switch-cost 1us"
  input = "a: run 19us, wait 2us, run 12us"
  lines = [
    (0, "a is ready on level 0"),
    (0, "switch to a"),
    (1, "a runs for 10us on level 0"),
    (11, "a ends its turn"),
    (11, "a runs for 9us on level 0"),
    (20, "a yields with 1us of its turn left"),
    (22, "a is ready on level 0"),
    (22, "a runs for 1us on level 0"),
    (23, "a drops to level 1"),
    (23, "a runs for 7us on level 1"),
    (30, "boost"),
    (30, "a runs for 4us on level 0"),
    (34, "a finishes"),
  ].map(((at, text)) => "{"{at}us".pad_start(12)}  {text}\n")

  with_tool(() => {
    plain = run_command(arguments, input: input).stdout
    expect run_command("{arguments} --trace", input: input)
      == CommandResult { stdout: "{lines.join("")}\n{plain}" }
  })
}

test "a trace shows a task that's preempted, and a boost that lifts it" with scenarios {
  arguments = "run - --slices 1ms,4ms --allowance 1 --boost 4ms --switch-cost 100us --trace"
  input = """
    hog: run 5ms
    key: start 2.5ms, run 500us
    """

  stdout = """
             0us  hog is ready on level 0
             0us  switch to hog
           100us  hog runs for 1ms on level 0
           1.1ms  hog drops to level 1
           1.1ms  hog runs for 1.4ms on level 1
           2.5ms  key is ready on level 0
           2.5ms  switch to key
           2.6ms  key runs for 500us on level 0
           3.1ms  key finishes
           3.1ms  switch to hog
           3.2ms  hog runs for 800us on level 1
             4ms  boost
             4ms  hog runs for 1ms on level 0
             5ms  hog drops to level 1
             5ms  hog runs for 800us on level 1
           5.8ms  hog finishes

    Policy     --slices 1ms,4ms --allowance 1 --boost 4ms --switch-cost 100us
    Score      1.1800 (the tasks' mean slowdown, where 1 is ideal)
    Elapsed    5.8ms
    Computing  5.5ms (94.83%)
    Switching  300us (5.17%) in 3 switches
    Idle       0us (0.00%)

    Level  Slice  Allowance  Computed   Share
    0        1ms        1ms     2.5ms  45.45%
    1        4ms        4ms       3ms  54.55%

    Task  Computed  Finished  Mean response  Worst response  Slowdown  Switches  Drops
    hog        5ms     5.8ms          100us           100us    1.1600         2      2
    key      500us     3.1ms          100us           100us    1.2000         1      0

    No signs of cheating: no task yielded late.

    """

  with_tool(() => expect run_command(arguments, input: input) == CommandResult { stdout })
}
