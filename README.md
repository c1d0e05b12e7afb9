# Feedback Queue Tuner

`mlfq` helps you choose the time slices for a kernel's scheduler. You describe some tasks, and it runs them under simulated multilevel feedback queues with many tables of slices. It recommends the best table that it found, and exposes tasks that cheat by yielding just before their turn ends.

## The scheduler that it simulates
There's one processor, and up to 64 *levels*, each with a queue. Every task starts on the top one, level 0, and the highest task that's ready runs.

- Tasks on one level take turns, and a turn lasts for that level's *slice*. A *table* lists the slices from the top level down, as in `1ms,4ms,11ms,14ms`.
- A task's *allowance* is how much it may compute on a level before it drops to the next. It's two slices' worth, unless you give `--allowance`. A task that *yields*, or gives up the processor, gets a new turn but not a new allowance.
- A *boost* puts every task back on the top level. One comes every second, unless you give `--boost`.
- A *switch* from one task to another takes 10us, unless you give `--switch-cost`.

A table and those three options make up a *policy*.

## Writing a workload
A workload is a text file with a line for each task. The line has the task's name, a colon, and clauses that say what it does.

    editor: start 1s, run 2ms, wait 60ms, run 1ms, wait 90ms, repeat 100
    miner:  run 3s, dodge 20us

| Clause | What it means |
|-|-|
| `run TIME` | The task computes for this long, and then yields. It finishes at the end of its last run. |
| `wait TIME` | It waits for this long after the run before, where otherwise it would be ready at once. |
| `start TIME` | It arrives at this time, and not at 0. |
| `repeat N` | It goes through its runs and waits N times. |
| `dodge TIME` | It cheats: it yields when this much of a turn is left, and is ready again at once. |
| `deadline TIME` | It should complete each run within this long of becoming ready for it. |

Times are written as `250us`, `1.5ms`, `2s` or `5min`. The unit `m` is refused, here and in options, since it may be a slip for `ms`. A `#` begins a comment. LF, CR LF or a CR by itself ends a line and its comment.

## Finding the best table
Build the tool, and tune the workload of a busy desktop:

    stet build -o tmp/mlfq
    tmp/mlfq tune examples/desktop.txt

It lists the best tables that it tried, and then the winner's figures. Here's part of what it prints:

    Tried 1,000 tables, and recommend 1ms,4ms,11ms,14ms.

    Rank   Score  Slices
       1  2.1987  1ms,4ms,11ms,14ms
       2  2.2060  900us,4.5ms,10ms,18ms
     801  2.5002  10ms,20ms,40ms,80ms (the textbook table)

    Policy     --slices 1ms,4ms,11ms,14ms --allowance 2 --boost 1s --switch-cost 10us
    Score      2.1987 (the tasks' mean slowdown, where 1 is ideal)
    Switching  46.45ms (0.20%) in 4,645 switches

    Task      Computed   Finished  Mean response  Worst response  Slowdown  Switches  Drops
    editor     373.5ms  19.98394s           40us          1.99ms    1.0547       161     40
    backup          3s  12.27507s         1.01ms          1.01ms    2.7584       595     27
    miner           3s  14.09857s       12.306ms         53.68ms    3.3662       663     33

    Signs of cheating  Yields  Late  Dodges  Verdict
    browser                43     7       0  not suspected
    miner                 379   254     254  SUSPECT on levels 0, 1, 2, 3

- The *score* is the mean of the tasks' slowdowns, and lower is better. A *slowdown* is the time for which a task ran or wanted to, divided by the time that it ran. So a delay matters most to a light task, and a switch counts by the delay that it causes.
- A *response* is the time from when a task arrives or wakes until it next runs.
- The *textbook table* is there for comparison. It starts at 10ms and about doubles at each level, as far as `--shortest` and `--longest` allow. The search tries it first, then a coarse grid of tables, and then the neighbors of the best so far.

`run` simulates just the table that you give it. For the winning policy, it prints exactly the figures that `tune` ended with. With `--trace` it also prints each event, and `-` reads the workload from standard input.

    tmp/mlfq run examples/desktop.txt --slices 1ms,4ms,11ms,14ms
    echo 'miner: run 20ms, dodge 20us' | tmp/mlfq run - --slices 1ms,2ms --trace

`tmp/mlfq tune --help` lists the options. The tool exits with 1 for a workload that can't be run, 2 for a wrong option or an unreadable file, and 3 if output was lost. A closed pipe, as with `| head`, may end it quietly with 141.

## Exposing cheaters
A yield is *late* if it's in a turn's last tenth. It's a *dodge* if the task then waits for less time than it had run in that turn. A task is a *suspect* on a level where it dodged at least 5 times, in turns that took at least half of its time there. Where no single level makes it one, the same test is applied to its levels added together, and the verdict is `SUSPECT across levels`. A turn that a boost cut short doesn't count.

A cheater whose bursts are cut to fit one table may look honest under the winner. So `tune` also judges the workload under the textbook table, with the winning allowance and boost. After its ranking, it names the tasks that only that table suspects, in the workload's order:

    tmp/mlfq tune examples/fitted.txt

That prints this warning:

    Suspected under the textbook table, but not the recommended one: miner

Your options can change the textbook table, so `tune` also judges the workload under one *stock policy*. It has slices of 10ms, 20ms, 40ms and 80ms, an allowance of 2, a boost every second and your switch cost. No other option changes it, and its run adds nothing to the ranking or to "Tried". A second warning names any suspects there that aren't suspects under the winner or in the first warning. Here `--tick`, which is explained below, makes the textbook table start at 12ms:

    tmp/mlfq tune examples/fitted.txt --tick 4ms

The miner is still named:

    Suspected under the stock policy (--slices 10ms,20ms,40ms,80ms --allowance 2 --boost 1s), but not the recommended one: miner

## Meeting deadlines
A run is *missed* if it took longer than its task's deadline, so exactly on time is met. It's timed from when the task becomes ready for it, on arriving or after the previous run and its wait, until its computing is complete. A dodge doesn't restart that clock, and deadlines never change a schedule.

If any task has a deadline, *lateness* comes first in the score, as in `70 missed by 764.49ms, 2.1987`. That's the time by which each missed run exceeded its deadline, added up exactly over all tasks. Slowdown decides between equal totals, and the count of misses decides nothing.

The workload in examples/deadlines.txt is the same desktop, with `deadline 5ms` for audio and `deadline 33ms` for video. Under the desktop's best table, 12 of audio's runs are late, and 58 of video's. Give `tune` lists of allowances and boosts, and it finds a policy that misses none:

    tmp/mlfq tune examples/deadlines.txt --allowance 1,2,4 --boost 50ms,100ms,1s

Here's part of what that prints:

    Tried 9,000 tables, and recommend 1.2ms,1.8ms,4.5ms,28ms with allowance 1 and boost 50ms.

    Rank                           Score  Allowance  Boost  Slices
       1                0 missed, 2.1167          1   50ms  1.2ms,1.8ms,4.5ms,28ms
       2                0 missed, 2.1198          1   50ms  1.2ms,1.8ms,4.5ms,32ms
    8901  378 missed by 4.55068s, 4.0024          1   50ms  10ms,20ms,40ms,80ms (the textbook table)

    Task   Deadline  Runs  Missed  Slowest
    audio       5ms  2000       0   3.89ms
    video      33ms   560       0  32.66ms

If the recommendation misses any run, `tune` still exits with 0, and its second line is `No table that was tried meets every deadline.`

The lists work without deadlines too. Each *pair* of an allowance and a boost gets the search that it would get alone, with `--tries` tables of its own, and a repeated value counts once. Each pair tries the textbook table first, and the winning pair's is the one that's marked and always listed. `run` takes no lists.

## Whole timer ticks
A kernel counts a slice in timer ticks. Give `tune` the length of a tick, and every slice that it prints is a whole number of them:

    tmp/mlfq tune examples/desktop.txt --tick 4ms

Here's part of what that prints:

    Tried 1,000 tables, and recommend 4ms,8ms,24ms,28ms.

    Rank   Score  Slices
       1  2.2405  4ms,8ms,24ms,28ms
     888  2.5699  12ms,20ms,40ms,80ms (the textbook table)

A slice goes to the nearest whole number of ticks, a half goes up, and it's never less than one tick. That may take it outside `--shortest` and `--longest`. Tables that round to the same slices count as one. A level's allowance follows its rounded slice, but the boost, the switch cost and the workload's times aren't rounded.

Tables are rounded before they're scored, so the figures are those of the slices that you copy, and `run` needs no `--tick` to repeat them. The winner may differ from the one without `--tick`, rounded by hand. Here that would be 4ms,4ms,12ms,16ms, which scores 2.2699.

## Limits
- **Signs of cheating aren't proof.** An honest task whose bursts happen to fit a table can be a suspect. A cheater whose margin is over a tenth of the turn, such as `dodge 20us` with 100us slices, shows no signs. `run` judges only the table that it's given, and `tune` the recommended and textbook ones and the stock policy, so bursts that were cut to fit some other table may show none.
- **A boost that's shorter than the top slice can hide a cheater from `run`,** since it may cut every turn short before the task would dodge.
- **Switching has no weight of its own** in the score. With switches of 100us, the best table for examples/desktop.txt spends 2% of the time on them.
- **Only the slices are searched for.** The allowance and the time between boosts are chosen from the lists that you give. An allowance is a whole number of slices, the same at each level.
- **The search doesn't always succeed.** It may overlook a better table, even one that meets every deadline when none that it tried does. Raise `--tries` to look harder, or lower `--longest` to spend the tries on shorter slices.
- **The search never tries slices that get shorter on the way down,** though such a table may score better. `run` takes any table.
- **Some whole numbers of ticks are never tried,** such as 13ms with `--tick 1ms`. Tuning without `--tick` and rounding the winner by hand may score better. `run` checks any table.
- **A tick is rounded down to a microsecond,** so `--tick 3.333333ms` gives slices that are just short of whole ticks. For 300Hz use `--tick 10ms`, which is exactly three.
- **The time taken grows with turns, tries and pairs,** since each turn is simulated for each table. A run that fits the clock isn't refused for its length, and shows no progress. On four cores, the first tuning above takes about 0.1s, and the one with deadlines about 3s. Tuning `run 1h` takes about 20s, and `run 1y` would take days.
- **The stock policy's run takes time too.** Every `tune` makes it, and fewer tries or longer slices don't shorten it.
- **`tune` exits with 1 if any of its runs would pass the clock's limit** of 2^60 microseconds. That holds even if only the stock policy's run would, as it may with `--switch-cost 1000y`, since `tune` couldn't then name that policy's suspects.
- **A long task name pads every row** of the tables that it's in.

## What's proved, and what's tested
Stet's compiler proves the rules for dropping, boosting and picking tasks, that the recommendation has the best score of those tried, and that simulating it again gives that score. The rest of the simulation, the quality of the search, and all reading and printing are only tested. `stet prove` checks the proofs, and `stet test --scripts` runs the tests.

### Proved
These hold for every workload and policy. They don't say that a run ends, or that it isn't refused. They're about what the tool works out: reading the workload and the options, and writing the answers as text, are only tested.

**The event loop.** The file src/audit.stet states the rules in terms of a run's events, and the real loop is proved to keep them at each event that it reports. The audit costs nothing at run time.
- A task drops one level at the moment when it has used up that level's allowance, and never sooner. Only its total since the last boost counts, however that was cut into pieces. At the bottom level it stays where it is.
- Boosts come at multiples of the boost period, and nothing runs or wakes past one that's due. A boost puts every task at the top level with its whole allowance, whether it's running, queued or waiting, and moves the queued ones to the top queue.
- No task runs while one on a higher level is ready. The processor is never idle while a task is ready, and a change of task always costs a switch.
- A task arrives at its start time, and wakes after exactly the wait that its yield reported.
- No task is lost. When a run ends, every task has finished, and has had exactly the processor time that it asked for.

**The queues.**
- The bitmap marks exactly the queues that have a task, and no task is queued twice. The pick is the front of the highest queue that isn't empty, and that's the task that runs.
- Adding a task puts it at the back of its queue, and removing one takes only the pick. Merging puts the lower queues behind the top one, in order. None of those allocates, and nor does a pick.

**The recommendation.**
- Every table that's scored reaches the ranking, which is in order of lateness, and then of slowdown. `tune` recommends the first. The order of ties is only tested.
- Simulating a ranked table again, under its own allowance, boost and switch cost, gives the same lateness, slowdown and count of misses.
- `tune` searches under every pair from its lists, and no other. Each pair tries the tables that it would try alone, so the recommendation is never worse than that of any one pair. That a repeated value counts once is only tested.
- `tune`'s output ends with exactly the report that `run` prints for the winning policy.
- Given each task's totals, its slowdown is the ratio that's described above, rounded to four places. The score has the mean of those, rounded again.

**Ticks.**
- With `--tick`, every slice in the ranking and in the textbook table is a whole number of ticks, and at least one. What's proved of the recommendation holds of those rounded tables.
- Rounding a length gives the nearest whole number of ticks, with a half going up, and at least one. A tick of 1us changes no length.
- It's only tested that the tables tried and the textbook table are the usual ones rounded, and that equal tables count once.

**Deadlines.** Each task that has a deadline is timed by a stopwatch, and these rules are proved of the stopwatch. It's only tested that it's told rightly of its task's stops, and that its counts reach the score and the report.
- Exactly the tasks that have deadlines get a stopwatch, which holds that deadline and starts when the task arrives.
- A stop in the middle of a run, such as a dodge, counts for nothing and doesn't restart its clock.
- A complete run counts once, and is missed exactly when it took longer than the deadline. It adds just the time by which it was over to the task's lateness. The next run's clock starts when the wait is over.
- A task has misses exactly when its slowest run is over its deadline, and exactly when it has any lateness. Its lateness is at least the time by which that run was over.
- The score's lateness and the count beside it are the exact sums of the stopwatches'. Each is zero exactly when no stopwatch's slowest run is over its deadline.

**Cheating.** A task is judged by its tallies: its yields, dodges and time on each level. It's only tested that the tallies match what the task did, and that every suspect gets a row in the report.
- A yield is late exactly when some of its turn is left, but no more than a tenth. It's a dodge exactly when it's late, and the task then waits for less time than it ran.
- Adding a yield to the tallies counts it once, on its own level.
- A task is a suspect on a level exactly when it has at least 5 dodges there, in turns that took at least half of its time there.
- Its verdict is "not suspected" exactly when it meets that test neither on a level nor on all levels together. It's `SUSPECT across levels` exactly when it meets it only on all of them together.
- For its first warning, `tune` picks exactly the tasks that are suspects under the textbook table and not under the recommended one, both with the winner's allowance, boost and switch cost. Which table is the textbook one is only tested.
- For its second, it picks exactly the tasks that are suspects under the stock policy, with the given switch cost, and under neither of those tables. So each of the stock policy's suspects is picked for a warning, or is a suspect under the recommendation.
- It's only tested that the stock policy has the slices, allowance and boost above, and that the warnings are then printed, with each name once.

**Lost output.** If writing a report or the help fails, the exit code is 3. That a lost trace gives 3 is only tested.

### Only tested
- The rest of the simulation is only tested: when a turn ends, and so that a slice is kept to at all, which tasks go to the back of a queue, the order of tasks that wake together, and that each yield comes where the workload says, with the right details. Generated workloads are compared with a plain version that goes one microsecond at a time, and with the same workloads stretched to long times.
- Tests check that the figures and the trace get the audited events and no others, and that those are added up rightly. The figures are compared with ones that are worked out from the plain version.
- Tests check that a whole simulation's runs, misses, lateness and slowest times are right, and that deadlines never change a schedule. Generated workloads are compared with the plain version, and with themselves without deadlines.
- Tests check that a run ends, and that no task starves. Generated workloads are held to a limit on how long a ready task waits.
- A pick's constant time isn't proved. It has no loop, and a script runs 100,000 tasks under a time limit.
- The last link in a rerun is that the printed options read back as the same policy. Tests give `run` the line that `tune` printed, and compare the output.
- Tests check which tables the search tries, and how good its best is.
- Tests check that each task's row has its own verdict, from the right tallies. Printed verdicts are compared with ones that are worked out from the plain version.
- Tests check that suspicion depends only on what a task does. Generated workloads are rewritten as the plain bursts that they ran, and have to show the same signs.
- Tests check how workloads and options are read, and how the figures are laid out, including when `tune` says that no table meets every deadline.

### Checked at run time
Arithmetic and indexes are checked as the program runs, so a slip there would stop it. A run that would take the clock past 2^60 microseconds is refused. That happens at once if a task couldn't finish by then even alone, and otherwise when the clock gets there.
