# Notes

## Open questions
- Should `tune` still recommend a table if only the stock policy's run would pass the clock's limit? Today it exits with 1, as for any of its runs, since it couldn't name that policy's suspects. It takes an extreme case, such as `--switch-cost 1000y`.

## Rules that must always hold
1. A task drops a level when it has used up that level's allowance, however many pieces it used it in, and never sooner.
2. Every boost lifts every task to the top level, whether it's running, queued or waiting.
3. The task that runs is the first in the highest queue that isn't empty, and finding it takes constant time.
4. No task is lost or starved: each gets exactly the processor time that it asked for.
5. The recommendation has the best score of all that were tried, so it's never worse than tuning any one of its pairs of an allowance and a boost alone. Less lateness is better, and slowdown decides between equal totals. The count of misses decides nothing, in the ranking or in the search.
6. Rerunning the printed policy gives exactly the printed figures, misses and lateness included.
7. A task is suspected of cheating only for what it does, and never for how the workload describes it.
8. A task is a suspect exactly when it meets the test on one level or on all levels together. The test is at least 5 dodges, in turns that took at least half of its time.
9. `tune`'s textbook warning names exactly the tasks that `run` suspects under the textbook table and doesn't under the recommended one, both with the winning allowance and boost.
10. A run counts as missed exactly when it took longer than its task's deadline, however many pieces it ran in. It's timed from when the task became ready for it until its computing is complete, and a dodge doesn't restart that clock. Lateness is the time by which each missed run exceeded its deadline, added up exactly over all tasks, even past the clock's limit.
11. Deadlines never change a schedule.
12. Each pair of an allowance and a boost gets the very search that it would get alone.
13. With `--tick`, every slice that `tune` prints is a whole number of ticks, and at least one.
14. Without `--tick`, no slice is rounded, so a report is the same as with a tick of 1us.
15. Whatever the options, `tune` names every task that the stock policy suspects, once: as a suspect in its report, or else in the textbook warning, or else in the stock one. Only `--switch-cost` changes that policy.

## Other rules
- Time is in whole microseconds, and a finer time in a workload or an option is rounded down.
- The unit `m` is refused in any part of a time, as in `1m30s`. ISO 8601's `PT5M` is still five minutes.
- An allowance over 2^60 microseconds is a wrong option. `tune` stops for it if any table that it tries has one, under any pair, and that includes a slice that `--tick` rounds up past the limit. It also stops if any of its runs would pass the clock's limit.
- Values in a list are compared after rounding, so `--boost 1us,1.5us` is one boost. `run` refuses even a list that repeats one value, such as `--allowance 2,2`.
- If an option is given twice, only the last one is read. It doesn't add to a list.
- Like `start`, a `deadline` can't come between a `run` and its `wait`.
- Things that happen at the same moment go in this order: the running task stops, then comes a boost, and then tasks wake in the workload's order.
- A task that wakes on a higher level preempts the running one, which keeps its place and the rest of its turn.
- A turn ends early if the allowance runs out. On the bottom level, the allowance then starts again.
- A boost ends the turn of the task that's first in line, if that turn has begun. The lower queues then join the back of the top one, in order.
- A switch is charged whenever the processor takes up a task other than its last one, including the first task. It can't be interrupted, and doesn't count toward any task's turn or allowance.
- A task with `dodge` uses the whole of a turn that's no longer than its margin.
- A yield at the very end of a turn isn't late, since the task used the whole turn.
- The tuner's slices are `--shortest`, `--longest` and round numbers about 12% apart between them. `run` takes any table.
- `--tick` rounds those lengths before the search, and not its results afterward, so that rules 5, 6 and 9 hold of the tables as they're printed. The recommendation may therefore differ from the one without `--tick`, rounded by hand.
- Tables that round to the same slices use up just one of `--tries`. A whole number of ticks that none of the lengths rounds to isn't tried, such as 13ms with `--tick 1ms`.
- The textbook table starts at the first of those lengths from 10ms up, about doubles at each level, and stops at `--longest`. Only then is it rounded to ticks. Each pair tries it first, and the winning pair's is always listed.
- Each slowdown is rounded to four places, and then so is their mean. Ties go to the earlier allowance in its list, then the earlier boost, and then the table that was tried first.
- The same workload and options always give the same output, on any number of cores.
- A trace may show several boosts with nothing between them as one, the last.
