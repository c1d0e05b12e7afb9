# Notes

## Open questions
- The spec doesn't say what the score is. It's the tasks' mean slowdown, as README.md defines it. That needs no weights, and a task can't make itself count for more by yielding often. Should switching have a weight of its own, beyond the delay that it causes?
- The spec tunes slices, and doesn't say how long an allowance is. It's a whole number of the level's slices, the same at each level. That number and the time between boosts are options, and aren't tuned.

## Rules that must always hold
1. A task drops a level when it has used up that level's allowance, however many pieces it used it in, and never sooner.
2. Every boost lifts every task to the top level, whether it's running, queued or waiting.
3. The task that runs is the first in the highest queue that isn't empty, and finding it takes constant time.
4. No task is lost or starved: each gets exactly the processor time that it asked for.
5. The recommended table has the best score of those tried.
6. Rerunning the recommended table gives exactly the printed figures.
7. A task is suspected of cheating only for what it does, and never for how the workload describes it.
