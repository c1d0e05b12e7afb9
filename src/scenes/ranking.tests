// `tune`'s ranking, under one pair of an allowance and a boost or under lists of them.
import server/scenarios { CommandResult, run_command }
import ../main { after_label, checked_rerun, with_tool, workload_text }
import ../samples { SmallDeadlines, SmallPolicy, SmallWorkload }
import ../times

// Returns what follows the ranking: any warning, and the winner's report.
fn after_ranking(output: Str) -> Str {
  output.cut_text("\nRank ").1?.cut_text("\n\n").1 else panic("no ranking")
}

// Reads the lateness and the slowdown from the Score line of a workload that has deadlines.
fn printed_score(output: Str) -> (Int, Int) {
  (lateness, slowdown) = match after_label(output, "Score").words().list() {
    ["0", "missed,", mean, ..] => ("0us", mean)
    [_, "missed", "by", total, mean, ..] => (total.trim_suffix(","), mean)
    else => panic("no score")
  }

  (
    times.parse(lateness) else panic("no lateness"),
    slowdown.replace(".", "").to_int() else panic("no slowdown"),
  )
}

test "tune lists the best tables and the textbook one, and then the best one's figures"
    with scenarios {
  settings = "--allowance 1 --boost 1ms --switch-cost 1us"
  ranking = """
    Tried 3 tables, and recommend 9us,9us.

    Rank   Score  Slices
       1  2.3897  9us,9us
       3  2.5147  10us,10us (the textbook table)

    To get these figures again, give `mlfq run` this workload and the policy's options.


    """

  with_tool(() => {
    figures = run_command("run tasks --slices 9us,9us {settings}").stdout
    expect run_command("tune tasks --levels 2 --shortest 9us --longest 10us --top 1 {settings}")
      == CommandResult { stdout: ranking + figures }
  })
}

test "tune tries each pair, and marks only the winning pair's textbook table" with scenarios {
  arguments = "tune - --levels 2 --shortest 9ms --longest 10ms --tries 1 --allowance 4,1 --boost 1s,30ms,1000ms --top 3"
  input = """
    hog: run 60ms
    miner: run 9.9ms, repeat 12
    editor: run 1ms, wait 3ms, repeat 12
    """

  stdout = """
    Tried 4 tables, and recommend 10ms,10ms with allowance 1 and boost 1s.

    Rank   Score  Allowance  Boost  Slices
       1  2.4659          1     1s  10ms,10ms (the textbook table)
       2  3.5002          1   30ms  10ms,10ms
       3  3.5130          4     1s  10ms,10ms

    To get these figures again, give `mlfq run` this workload and the policy's options.

    Policy     --slices 10ms,10ms --allowance 1 --boost 1s --switch-cost 10us
    Score      2.4659 (the tasks' mean slowdown, where 1 is ideal)
    Elapsed    191.14ms
    Computing  190.8ms (99.82%)
    Switching  340us (0.18%) in 34 switches
    Idle       0us (0.00%)

    Level  Slice  Allowance  Computed   Share
    0       10ms       10ms      30ms  15.72%
    1       10ms       10ms   160.8ms  84.28%

    Task    Computed  Finished  Mean response  Worst response  Slowdown  Switches  Drops
    hog         60ms  102.33ms           10us            10us    1.7055        12      1
    miner    118.8ms  191.14ms        2.929ms         13.08ms    1.6089        10      1
    editor      12ms      82ms        3.083ms         19.93ms    4.0833        12      1

    Signs of cheating  Yields  Late  Dodges  Verdict
    miner                  11    10      10  SUSPECT on level 1
    A late yield is in a turn's last tenth. It's a dodge if the task then waits less than it ran.
    A suspect has at least 5 dodges, in turns that took at least half of its time, on a level or overall.

    """

  with_tool(() => expect run_command(arguments, input: input) == CommandResult { stdout })
}

test "several pairs are named, even if --top lists only the winner's rows" with scenarios {
  arguments = "tune - --levels 1 --tries 1 --allowance 3,1 --top 1"
  ranking = """
    Tried 2 tables, and recommend 10ms with allowance 3 and boost 1s.

    Rank   Score  Allowance  Boost  Slices
       1  1.0100          3     1s  10ms (the textbook table)


    """

  with_tool(() => expect run_command(arguments, input: "a: run 1ms").stdout.starts_with(ranking))
}

test "lists that repeat one value make one pair" with scenarios {
  arguments = "tune - --levels 1 --tries 1 --allowance 3,3 --boost 1s,1000ms"
  input = """
    solo: run 1ms, deadline 2ms
    """

  stdout = """
    Tried 1 table, and recommend 10ms.

    Rank             Score  Slices
       1  0 missed, 1.0100  10ms (the textbook table)

    To get these figures again, give `mlfq run` this workload and the policy's options.

    Policy     --slices 10ms --allowance 3 --boost 1s --switch-cost 10us
    Score      0 missed, 1.0100 (the tasks' mean slowdown, where 1 is ideal)
    Elapsed    1.01ms
    Computing  1ms (99.01%)
    Switching  10us (0.99%) in 1 switch
    Idle       0us (0.00%)

    Level  Slice  Allowance  Computed    Share
    0       10ms       30ms       1ms  100.00%

    Task  Computed  Finished  Mean response  Worst response  Slowdown  Switches  Drops
    solo       1ms    1.01ms           10us            10us    1.0100         1      0

    Task  Deadline  Runs  Missed  Slowest
    solo       2ms     1       0   1.01ms

    No signs of cheating: no task yielded late.

    """

  with_tool(() => expect run_command(arguments, input: input) == CommandResult { stdout })
}

test "ties go to the earlier allowance, then the earlier boost, then the first table"
    with scenarios {
  lists = "--allowance 3,1,3 --boost 2s,5s,2000ms"
  rest = "--levels 1 --shortest 9ms --longest 10ms --top 9"
  ranking = """
    Tried 8 tables, and recommend 10ms with allowance 3 and boost 2s.

    Rank   Score  Allowance  Boost  Slices
       1  1.0100          3     2s  10ms (the textbook table)
       2  1.0100          3     2s  9ms
       3  1.0100          3     5s  10ms
       4  1.0100          3     5s  9ms
       5  1.0100          1     2s  10ms
       6  1.0100          1     2s  9ms
       7  1.0100          1     5s  10ms
       8  1.0100          1     5s  9ms

    """

  // The lists can come before the command, as single values can.
  arguments = each("tune - {lists} {rest}", "{lists} tune - {rest}")
  with_tool(() => expect run_command(arguments, input: "a: run 1ms").stdout.starts_with(ranking))
}

test "tuning lists ends as tuning the best of their pairs alone does, and as its rerun does" (
  tasks: SmallWorkload,
  deadlines: SmallDeadlines,
  a: SmallPolicy,
  b: SmallPolicy,
) with scenarios {
  input = workload_text(tasks.tasks_with(deadlines)) + "zed: run 19us, repeat 12, deadline 60us\n"

  tune = "tune - --levels 2 --shortest 8us --longest 20us --tries 4 --switch-cost {a.switch_cost}us"
  allowances = [a.slices_per_allowance, b.slices_per_allowance].map(count => "{count}")
  boosts = [a.boost_period, b.boost_period].map(period => "{period}us")
  with_tool(() => {
    var alone = List<Text>()
    for allowance in allowances {
      for boost in boosts {
        alone.push(
          run_command("{tune} --allowance {allowance} --boost {boost}", input: input).stdout
        )
      }
    }

    best = alone.sorted_by(output => printed_score(output))[0]
    lists = "--allowance {allowances.join(",")} --boost {boosts.join(",")}"
    tuned = run_command("{tune} {lists}", input: input).stdout
    expect after_ranking(tuned) == after_ranking(best)
    _ = checked_rerun(tuned, input)
  })
}
