// Rerunning the policy that `tune` printed. The tests of ticks, lists and deadlines rerun theirs
// too.
import server/scenarios
import ../main { expect_same_rerun, settings_text, with_tool, workload_text }
import ../samples { SmallDeadlines, SmallPolicy, SmallWorkload }

test "rerunning the recommended table gives exactly the printed figures" (
  tasks: SmallWorkload,
  deadlines: SmallDeadlines,
  small: SmallPolicy,
) with scenarios {
  input = workload_text(each(tasks.tasks(), tasks.tasks_with(deadlines)))
  search = "--levels {small.policy().slices.size} --shortest 1us --longest 50us --tries 20"
  with_tool(() => expect_same_rerun(input, search, settings_text(small)))
}

// The generated times above are all under a millisecond.
test "a rerun gives the same figures when the times are long, or aren't round" with scenarios {
  input = "hog: run 9s\nrival: run 7s, dodge 1ms\neditor: run 30ms, wait 100ms, repeat 90"
  search = "--levels 3 --tries 6 "
    + each("--shortest 10.001ms --longest 1.000001s", "--shortest 2s --longest 1000y")

  settings = each(
    "--allowance 2 --boost 5s --switch-cost 10us",
    "--allowance 3 --boost 1.000001s --switch-cost 1.001ms",
    "--allowance 17 --boost 1152921504606.846976s --switch-cost 3600.000001s",
  )

  with_tool(() => expect_same_rerun(input, search, settings))
}
