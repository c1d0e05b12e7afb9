# Notes

## Open questions
- The spec doesn't say what the score is. It's the tasks' mean slowdown, as README.md defines it. That needs no weights, and a task can't make itself count for more by yielding often. Should switching have a weight of its own, beyond the delay that it causes?
- The spec tunes slices, and doesn't say how long an allowance is. It's a whole number of the level's slices, the same at each level. That number and the time between boosts are options, and aren't tuned.

## Rules that must always hold
1. A task drops a level when it has used up that level's allowance, however many pieces it used it in, and never sooner.
2. Every boost lifts every task to the top level, whether it's running, queued or waiting.
3. The task that runs is the first in the highest queue that isn't empty, and finding it takes constant time.
4. No task is lost or starved: each gets exactly the processor time that it asked for.
5. The recommended table has the best score of those tried.
6. Rerunning the recommended table gives exactly the printed figures.
7. A task is suspected of cheating only for what it does, and never for how the workload describes it.

## Other rules
- Time is in whole microseconds, and a finer time in a workload or an option is rounded down.
- Things that happen at the same moment go in this order: the running task stops, then comes a boost, and then tasks wake in the workload's order.
- A task that wakes on a higher level preempts the running one, which keeps its place and the rest of its turn.
- A turn ends early if the allowance runs out. On the bottom level, the allowance then starts again.
- A boost ends the turn of the task that's first in line, if that turn has begun. The lower queues then join the back of the top one, in order.
- A switch is charged whenever the processor takes up a task other than its last one, including the first task. It can't be interrupted, and doesn't count toward any task's turn or allowance.
- A task with `dodge` uses the whole of a turn that's no longer than its margin.
- A yield at the very end of a turn isn't late, since the task used the whole turn.
- The tuner only tries tables whose slices never get shorter on the way down. Its slices are `--shortest`, `--longest` and round numbers about 12% apart between them. `run` takes any table.
- The textbook table is 10ms, doubled at each level, or as near to that as those lengths allow. It's tried first, and is always listed.
- Slowdowns and scores are rounded to four places, and of tables with the same score, the one that was tried first wins.
- The same workload and options always give the same output, on any number of cores.
- A trace may show several boosts with nothing between them as one, the last.
