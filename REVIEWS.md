# Reviews

## 2027-01-06, at 15dd75a
**No bug was found.**

### Tried, on the built tool
- 4,000 random runs against a separate model that goes one microsecond at a time. They had dodges, deadlines, up to 64 levels, and boosts that come faster than a switch. The scores, tasks' figures, misses and verdicts all agreed.
- 400 random tunings with ticks and lists. Every row's score, the order of ties, "Tried", the textbook row, the warning and the rerun were right. Every slice was whole ticks, and no table came twice.
- The 22 given cases, README.md's three tunings, and one core against four.
- 3,000 commands with times near 2^60us, and 2,700 workloads that were cut short or damaged. None panicked or hung.
- Odd times, ticks and file names, links, named pipes, input that pauses for 35s, CR LF, a workload given twice, a report piped back in, and full or closed output.
- Large input. A million tasks run in 3s, and 100,000 tune in 13s. A million bursts, 90,000 pairs, and 20,000 tries on 64 levels each take under 5s.

### For the owner to decide
Each of these follows a rule in README.md or NOTES.md, but could hurt a user. The limits that you've already settled aren't repeated.

1. **`--tick` can silence the warning about a cheater.** In examples/desktop.txt, change the miner to `miner: start 4s, run 9.9ms, repeat 300`. `tune` warns of it. With `--tick 4ms`, the textbook table starts at 12ms, so there's no warning, and the miner isn't under the signs of cheating either. `--longest 5ms` loses the warning too. Should the warning also judge the plain 10ms,20ms,40ms,80ms?
2. **Some whole numbers of ticks are never tried, however high `--tries` is.** For the workload below, `tune --levels 1 --tick 1ms --tries 99999` stops at 36 tables, and says that none meets every deadline. `run --slices 13ms` misses none. Should spare tries go to the lengths in between?

       a: run 13ms, deadline 13.5ms
       hog: run 100ms
       b: run 1ms, deadline 27.5ms

3. **`--tick` can do worse than rounding by hand.** `tune examples/desktop.txt --boost 100ms --tick 2ms` recommends 2ms,2ms,46ms,46ms, which scores 2.2171. The winner without `--tick` rounds to 2ms,2ms,64ms,180ms, which scores 2.1950. Rounding by hand won 2 of 64 such comparisons, by 1% at most. Should that table always be tried?
4. **A tick is rounded down to a microsecond, with no notice.** For a 300Hz kernel, `tune examples/desktop.txt --tick 3.333333ms` recommends 3.333ms,9.999ms,19.998ms,19.998ms. Each is just short of 1, 3, 6 and 6 real ticks, so a kernel that rounds down would get 0, 2, 5 and 5. Should such a tick be kept exactly, or refused?
5. **A boost that's shorter than the top slice can hide every cheater.** `tune examples/desktop.txt --boost 8ms --tick 10ms` says "No signs of cheating", since no turn lasts long enough for the miner to dodge. That's true of the run, but reads as an all-clear. Should the report say when no turn could reach its last tenth?

## 2027-01-06, at b301086
**No bug was found.** This second review looked where the one above didn't.

### Tried, on the built tool
- 3,000 random runs with `--trace`, with times from microseconds to days, and tasks named like the report's own words. A separate checker held each of the 4.9 million lines to the rules in NOTES.md, and then rebuilt the whole report from them, with its shares, idle time and table of levels. All agreed.
- The same workloads with `repeat` written out, which changed nothing, and started three boosts later, which changed no level's time and no verdict.
- The search against trying every table, on 100 random workloads with a deadline. Each was also tuned without its deadline.
- Five kinds of miner in both examples, each under seven sets of options. No honest task was accused.
- Ctrl-C and other signals while busy or blocked, a stop and resume, a reader that waits for 70s, non-blocking pipes, typed input, a limit on the output's size, and a workload replaced during a tuning.
- Options before and after the command, 28 ways to write a time, byte order marks, UTF-16, Latin-1 comments, joined and wrapped lines, and a comment of 300MB.
- Large searches. All 916,895 tables for one small task take 6s, and 200,000 tries on 64 levels take 5s.

### For the owner to decide
None of these breaks a rule in README.md or NOTES.md, but each could hurt a user.

6. **Giving a task a deadline can make `tune` freeze it.** A run is one miss however late it is, so a few long stalls beat many short ones. For the workload below, `tune` recommends 200ms,200ms,200ms,200ms, where media misses 2 runs and its slowest takes 297.03ms. The table that it recommends without the deadline misses 17, but its slowest takes 41.06ms. The deadline more than doubled the slowest run in 29 of the 100 workloads. Should a miss count for more when it's later?

       media: run 5ms, wait 8ms, repeat 100, deadline 10ms
       hog0: run 700ms
       hog1: run 100ms

7. **The search can miss a table that meets every deadline, even with 100 times the tries.** For the workload below, `tune` says that no table that was tried meets every deadline, and recommends one with 3 misses and a run of 147.04ms. `--tries 100000` still misses 3. `--longest 20ms` finds 2ms,2ms,5ms,9ms in the usual 1,000 tries, which misses none and has less slowdown too. With `--levels 3`, the usual search missed such a table in 10 of the 100 workloads. Should it look more widely while runs are missed, or README.md suggest a lower `--longest`?

       media: run 6ms, wait 7ms, repeat 100, deadline 11ms
       hog: run 800ms

8. **Lists can silence the warning about a cheater,** as `--tick` does in question 1. In examples/deadlines.txt, change the miner to `miner: start 4s, run 9.9ms, repeat 300`. `tune` warns of it. With README.md's `--allowance 1,2,4 --boost 50ms,100ms,1s`, there's no warning, and the miner is "not suspected". The textbook table with allowance 2 and boost 1s is among those tried, but only the winning pair's is judged. Should every pair's be?
9. **A time that loses its last letter is read as minutes.** In examples/deadlines.txt, change audio's `deadline 5ms` to `deadline 5m`. Under 1ms,4ms,11ms,14ms, its 12 misses become 0, and the only hint is `300s` in the table of deadlines. A file that's cut short there is read in the same way. README.md doesn't mention `m`. Should it be refused, since `min` works too?
