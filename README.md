# Feedback Queue Tuner

`mlfq` runs a workload under simulated multilevel feedback queues, searches for the best table of time slices, and exposes tasks that cheat by yielding just before their turn ends.

    stet build -o tmp/mlfq
    tmp/mlfq tune examples/desktop.txt
    tmp/mlfq run examples/desktop.txt --slices 1ms,4ms,11ms,14ms
    echo 'miner: run 20ms, dodge 20us' | tmp/mlfq run - --slices 1ms,2ms --trace

`tune` lists the best tables that it tried. It ends with exactly what `run` prints for the winner: its score, switching costs, response times and signs of cheating. Here's part of that:

    Policy     --slices 1ms,4ms,11ms,14ms --allowance 2 --boost 1s --switch-cost 10us
    Score      2.1987 (the tasks' mean slowdown, where 1 is ideal)
    Switching  46.45ms (0.20%) in 4,645 switches

    Task      Computed   Finished  Mean response  Worst response  Slowdown  Switches  Drops
    editor     373.5ms  19.98394s           40us          1.99ms    1.0547       161     40
    backup          3s  12.27507s         1.01ms          1.01ms    2.7584       595     27
    miner           3s  14.09857s       12.306ms         53.68ms    3.3662       663     33

    Signs of cheating  Yields  Late  Dodges  Verdict
    browser                43     7       0  not suspected
    miner                 379   254     254  SUSPECT on levels 0, 1, 2, 3

`mlfq tune --help` lists the options. It exits with 1 for a workload that can't be run, 2 for a wrong option or an unreadable file, and 3 if output was lost.

## Workloads
Each line is a task, and `#` begins a comment. Times are written as `250us`, `1.5ms` or `2s`.

    editor: start 1s, run 2ms, wait 60ms, run 1ms, wait 90ms, repeat 100
    miner:  run 3s, dodge 20us

| Clause | The task |
|-|-|
| `run TIME` | computes for this long, and then yields. It finishes at the end of its last run |
| `wait TIME` | waits for this long after the run before it, where otherwise it would be ready at once |
| `start TIME` | arrives at this time, and not at 0 |
| `repeat N` | goes through its runs and waits N times |
| `dodge TIME` | cheats: it yields when this much of a turn is left, and is ready again at once |

## How it works
- **Queues.** There's one processor, and up to 64 levels. The highest task that's ready runs, and tasks on one level take turns of one slice.
- **Sinking.** A task drops a level when it has used that level's allowance, which is `--allowance` slices' worth. Yielding gives it a new turn, but not a new allowance. Every `--boost`, all tasks go back to the top.
- **Response time** runs from when a task arrives or wakes until it next runs.
- **The score** is the mean of the tasks' slowdowns, and lower is better. A slowdown is the time for which a task ran or wanted to, divided by the time that it ran. So a delay matters most to a light task, and a switch counts by the delay that it causes.
- **Cheating.** A yield is *late* if it's in a turn's last tenth. It's a *dodge* if the task then waits for less time than it had run in that turn. A task is a suspect on a level where it dodged at least 5 times, in at least half of its yields. These are signs and not proof, and they're about the table that was run: bursts that were cut to fit another table won't show.
- **The search** starts from a textbook table and a grid, and then tries the neighbors of the best so far. It may miss a better table that it didn't try, so raise `--tries` to look harder. The example's 1,000 tries take about 0.1s on four cores.

## What's proved, and what's tested
These are proved, for calls that return:
- Charging a task drops it one level exactly when its total reaches the allowance, however its work is cut into pieces and whenever it yields. At the bottom level it stays where it is.
- A boost puts every task's account at the top level, with its whole allowance.
- The pick is the front of the highest queue that the bitmap marks. Picking, adding and removing a task don't allocate.
- No table in the tuner's ranking has a better score than the first, and sorting the trials loses none. Simulating any of them again gives the same score.
- A yield is late exactly when some of its turn is left, but no more than a tenth. It isn't a dodge if the task then waits for as long as it ran.

The rest is only tested:
- That the simulation charges and boosts at the right times, keeps its queues in order, gives each task exactly its time and starves none. Generated workloads are checked against those rules, and against a plain version that goes one microsecond at a time.
- That a pick takes constant time. It has no loop, and a script runs 100,000 tasks under a time limit.
- That every table tried reaches the ranking, that the first is the one recommended, and that `run` with the printed options prints the same figures.
- Reading workloads, adding up the figures and the score, and the verdicts on cheating.

Arithmetic is checked at run time, and a run that would take the clock past 2^60 microseconds is refused.
