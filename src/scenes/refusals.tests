// What the commands refuse, and how they exit.
import server/scenarios { CommandResult, run_command }
import ../counts { Count }
import ../main { with_tool }
import ../times { Span }

test "a workload that can't be run exits with 1" with scenarios {
  (input, message) = each(
    ("a: run 1ms\nb: run 5", "line 2: expected a time, such as 250us, 1.5ms or 2s"),
    (
      "a: run 1ms, deadline 2ms\nb: deadline 2ms, run 1ms, deadline 3ms\n",
      "line 2: only `run` and `wait` can be given more than once",
    ),
    ("", "the workload has no tasks"),
    (
      "a: run 1us, wait 30000y, repeat 3",
      "the run is too long for the clock, which stops at 2^60us",
    ),
  )

  with_tool(() => {
    expect run_command("run - --slices 1ms", input: input)
      == CommandResult { exit_code: 1, stderr: "mlfq: {message}\n" }
  })
}

test "a missing file exits with 2" with scenarios {
  with_tool(() => {
    expect run_command("run x --slices 1ms")
      == CommandResult { exit_code: 2, stderr: "mlfq: \"x\": no such file or folder\n" }
  })
}

test "a wrong option exits with 2, and is named" with scenarios {
  (arguments, name) = each(
    ("tune tasks --levels 65", "--levels"),
    ("tune tasks --tries 0", "--tries"),
    ("tune tasks --shortest 2ms --longest 1ms", "--shortest"),
    ("run tasks", "--slices"),
    ("run tasks --slices 1ms,0ms", "--slices"),
    ("run tasks --slices 1ms,", "--slices"),
    ("run tasks --slices 1ms{",1ms".repeat(64)}", "--slices"),
    ("run tasks --slices 1ms --boost 0s", "--boost"),
    ("run tasks --slices 1ms --boost 0.9us", "--boost"),
    ("run tasks --slices 1ms --switch-cost=-0.1us", "--switch-cost"),
    ("run tasks --slices 1ms --allowance 0", "--allowance"),
    ("run tasks --slices 1ms --allowance 9223372036854775807", "--allowance"),
    ("tune tasks --longest 30000y", "--allowance"),
    ("run tasks --slices 1ms --switch-cost=-1us", "--switch-cost"),
    ("run tasks --slices 1ms --boost 100ms,1s", "--boost"),
    ("run tasks --slices 1ms --boost 1s,1000ms", "--boost"),
    ("run tasks --slices 1ms --allowance 1,2", "--allowance"),
    ("run tasks --slices 1ms --allowance 2,2", "--allowance"),
    ("--allowance 2,2 run tasks --slices 1ms", "--allowance"),
    ("tune tasks --allowance=", "--allowance"),
    ("tune tasks --allowance 1,", "--allowance"),
    ("tune tasks --allowance 1,,2", "--allowance"),
    ("tune tasks --allowance 1,0", "--allowance"),
    ("tune tasks --allowance 1,2.5", "--allowance"),
    ("tune tasks --allowance 1,9223372036854775807 --tries 1", "--allowance"),
    ("tune tasks --boost=", "--boost"),
    ("tune tasks --boost ,1s", "--boost"),
    ("tune tasks --boost 1s,5", "--boost"),
    ("tune tasks --boost 1s,0.9us", "--boost"),
    ("tune tasks --tick 0us", "--tick"),
    ("tune tasks --tick 0.9us", "--tick"),
    ("tune tasks --tick=-1ms", "--tick"),
    ("tune tasks --tick 4", "--tick"),
    ("tune tasks --tick 1ms,4ms", "--tick"),
    ("tune tasks --tick 99999y", "--tick"),
    ("tune tasks --tick=", "--tick"),
    ("run tasks --slices 4ms --tick 4ms", "--tick"),
    ("tune tasks --tick 30000y", "--allowance"),
    ("tune tasks --tick 20000y --longest 35000y --allowance 1", "--allowance"),
  )

  with_tool(() => {
    result = run_command(arguments)
    expect result.exit_code == 2 and result.stdout == "" and result.stderr.contains(name)
  })
}

test "a workload that can be run is never blamed for a table or an allowance" (
  slice: Span,
  allowance: Count,
) with scenarios {
  command = each(
    "run tasks --slices 1us,{slice}us",
    "tune tasks --shortest 1us --longest {slice}us --tries 6",
  )

  with_tool(() => {
    result = run_command("{command} --allowance {allowance}")
    expect result.exit_code == if i128(slice) * allowance <= 1 << 60 { 0 } else { 2 }
  })
}

test "the unit m is refused like any bad time" with scenarios {
  input = "# desk\r\nhog: run 9ms\raudio: run 1ms, deadline 5m\n"
  stderr = "mlfq: line 3: expected a time, such as 250us, 1.5ms or 2s\n"
  with_tool(() => {
    expect run_command("run - --slices 1ms", input: input) == CommandResult { exit_code: 1, stderr }

    result = run_command("tune - --boost 50ms,100m", input: "a: run 1ms\n")
    expect result.exit_code == 2 and result.stdout == "" and result.stderr.contains("--boost")
  })
}

test "every clause and option that takes a time refuses m, and takes min" with scenarios {
  (time, is_refused) = each(("5m", true), ("1m30s", true), ("1h.5m", true), ("1min30s", false))
  with_tool(() => {
    for clause in ["run", "wait", "start", "dodge", "deadline"] {
      result = run_command("run - --slices 1s", input: "a: run 1ms, {clause} {time}")
      expect result.exit_code == if is_refused { 1 } else { 0 }
    }

    for arguments in [
      "run tasks --slices 1ms,{time}",
      "run tasks --slices 1ms --boost {time}",
      "run tasks --slices 1ms --switch-cost {time}",
      "tune tasks --tries 1 --shortest {time} --longest 1d",
      "tune tasks --tries 1 --longest {time}",
      "tune tasks --tries 1 --tick {time}",
    ] {
      expect run_command(arguments).exit_code == if is_refused { 2 } else { 0 }
    }
  })
}

test "tune gives no all-clear if the stock policy's run is too long for the clock" with scenarios {
  // Slices of 1s need two switches, and the stock policy's need 200.
  input = "a: run 1s\nb: run 1s"
  settings = "--boost 30000y --switch-cost 1000y"
  stderr = "mlfq: the run is too long for the clock, which stops at 2^60us\n"
  with_tool(() => {
    expect run_command("run - --slices 1s {settings}", input: input).exit_code == 0
    expect run_command("tune - --levels 1 --shortest 1s --longest 1s {settings}", input: input)
      == CommandResult { exit_code: 1, stderr }
  })
}
