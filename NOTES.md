# Notes

## Rules that must always hold
1. A task drops a level when it has used up that level's allowance, however many pieces it used it in, and never sooner.
2. Every boost lifts every task to the top level, whether it's running, queued or waiting.
3. The task that runs is the first in the highest queue that isn't empty, and finding it takes constant time.
4. No task is lost or starved: each gets exactly the processor time that it asked for.
5. Each pair of an allowance and a boost gets the very search that it would get alone, and the recommendation has the best score of all that were tried. Less lateness is better, and slowdown decides between equal totals. The count of misses decides nothing, in the ranking or in the search.
6. Rerunning the printed policy gives exactly the printed figures, misses and lateness included.
7. A task is suspected of cheating only for what it does, and never for how the workload describes it. It's a suspect exactly when it has at least 5 dodges, in turns that took at least half of its time, on one level or on all levels together.
8. Whatever the options, `tune` names every task that the recommendation, the textbook table or the stock policy suspects, once, and no others. It names it under the first of those that does: as a suspect in its report, in the textbook warning, or in the stock one. The textbook table is judged with the winning pair, and only `--switch-cost` changes the stock policy.
9. A run counts as missed exactly when it took longer than its task's deadline, however many pieces it ran in. It's timed from when the task became ready for it until its computing is complete, and a dodge doesn't restart that clock. Lateness is the time by which each missed run exceeded its deadline, added up exactly over all tasks, even past the clock's limit.
10. Deadlines never change a schedule.
11. Every slice that `tune` prints is a whole number of ticks, and at least one. Without `--tick`, a tick is 1us, which rounds nothing. Slices are rounded before the search, so rules 5, 6 and 8 hold of the tables as they're printed.

## Other rules
### Workloads and options
- Time is in whole microseconds, and a finer time in a workload or an option is rounded down.
- The unit `m` is refused even as one part of a time, as in `1m30s`. ISO 8601's `PT5M` is five minutes.
- A `start` or a `deadline` can't come between a `run` and its `wait`.
- If an option is given twice, only the last one is read. It doesn't add to a list.
- Values in a list are compared after rounding, so `--boost 1us,1.5us` is one boost. `run` refuses even a list that repeats one value, such as `--allowance 2,2`.
- An allowance over 2^60 microseconds is a wrong option. `tune` stops for it if any table that it tries has one, under any pair, and that includes a slice that `--tick` rounds up past the limit.

### The simulation
- Things that happen at the same moment go in this order: the running task stops, then comes a boost, and then tasks wake in the workload's order.
- A task that wakes on a higher level preempts the running one, which keeps its place and the rest of its turn.
- A turn ends early if the allowance runs out. On the bottom level, the allowance then starts again.
- A boost ends the turn of the task that's first in line, if that turn has begun. The lower queues then join the back of the top one, in order.
- A switch is charged whenever the processor takes up a task other than its last one, including the first task. It can't be interrupted, and doesn't count toward any task's turn or allowance.
- A task with `dodge` uses the whole of a turn that's no longer than its margin.
- A yield at the very end of a turn isn't late, since the task used the whole turn.
- A trace may show several boosts with nothing between them as one, the last.

### The search
- The tuner's slices are `--shortest`, `--longest` and round numbers about 12% apart between them. `--tick` rounds those lengths, and tables that come out the same use up just one of `--tries`.
- The textbook table starts at the first of those lengths from 10ms up, about doubles at each level, and stops at `--longest`. Only then is it rounded to ticks.
- Of equal scores, the earlier allowance in its list wins, then the earlier boost, and then the table that was tried first.
- The same workload and options always give the same output, on any number of cores.
