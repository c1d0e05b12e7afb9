# Reviews

## 2027-01-06, at 15dd75a
**No bug was found.**

### Tried, on the built tool
- 4,000 random runs against a separate model that goes one microsecond at a time. They had dodges, deadlines, up to 64 levels, and boosts that come faster than a switch. The scores, tasks' figures, misses and verdicts all agreed.
- 400 random tunings with ticks and lists. Every row's score, the order of ties, "Tried", the textbook row, the warning and the rerun were right. Every slice was whole ticks, and no table came twice.
- The 22 given cases, README.md's three tunings, and one core against four.
- 3,000 commands with times near 2^60us, and 2,700 workloads that were cut short or damaged. None panicked or hung.
- Odd times, ticks and file names, links, named pipes, input that pauses for 35s, CR LF, a workload given twice, a report piped back in, and full or closed output.
- Large input. A million tasks run in 3s, and 100,000 tune in 13s. A million bursts, 90,000 pairs, and 20,000 tries on 64 levels each take under 5s.

### For the owner to decide
Each of these follows a rule in README.md or NOTES.md, but could hurt a user. The limits that you've already settled aren't repeated.

1. **`--tick` can silence the warning about a cheater.** In examples/desktop.txt, change the miner to `miner: start 4s, run 9.9ms, repeat 300`. `tune` warns of it. With `--tick 4ms`, the textbook table starts at 12ms, so there's no warning, and the miner isn't under the signs of cheating either. `--longest 5ms` loses the warning too. Should the warning also judge the plain 10ms,20ms,40ms,80ms?
2. **Some whole numbers of ticks are never tried, however high `--tries` is.** For the workload below, `tune --levels 1 --tick 1ms --tries 99999` stops at 36 tables, and says that none meets every deadline. `run --slices 13ms` misses none. Should spare tries go to the lengths in between?

       a: run 13ms, deadline 13.5ms
       hog: run 100ms
       b: run 1ms, deadline 27.5ms

3. **`--tick` can do worse than rounding by hand.** `tune examples/desktop.txt --boost 100ms --tick 2ms` recommends 2ms,2ms,46ms,46ms, which scores 2.2171. The winner without `--tick` rounds to 2ms,2ms,64ms,180ms, which scores 2.1950. Rounding by hand won 2 of 64 such comparisons, by 1% at most. Should that table always be tried?
4. **A tick is rounded down to a microsecond, with no notice.** For a 300Hz kernel, `tune examples/desktop.txt --tick 3.333333ms` recommends 3.333ms,9.999ms,19.998ms,19.998ms. Each is just short of 1, 3, 6 and 6 real ticks, so a kernel that rounds down would get 0, 2, 5 and 5. Should such a tick be kept exactly, or refused?
5. **A boost that's shorter than the top slice can hide every cheater.** `tune examples/desktop.txt --boost 8ms --tick 10ms` says "No signs of cheating", since no turn lasts long enough for the miner to dodge. That's true of the run, but reads as an all-clear. Should the report say when no turn could reach its last tenth?
