#!/bin/sh
# Tunes the example with the built program, $PROGRAM, where the search runs on real threads.
set -eu

desktop="$(dirname "$0")/../examples/desktop.txt"

"$PROGRAM" tune "$desktop" --top 1000 > tuned
"$PROGRAM" tune "$desktop" --top 1000 > again
cmp tuned again

# All of the tables are listed, and none has a lower score than the recommended one.
awk '/^Rank/ { listing = 1; next } /^$/ { listing = 0 } listing { print $2 }' tuned > scores
test "$(wc -l < scores)" -eq 1000
test "$(sort -n scores | head -n 1)" = "$(awk '/^Score/ { print $2 }' tuned)"

# Rerunning it gives exactly the printed figures. The options are meant to be split into words.
"$PROGRAM" run "$desktop" $(sed -n 's/^Policy *//p' tuned) > rerun
sed -n '/^Policy/,$p' tuned | diff - rerun

# The cheater is exposed, and nobody else is accused.
test "$(awk '/SUSPECT/ { print $1 }' tuned)" = miner

# Here five of the honest compiler's nine yields happen to be dodges.
"$PROGRAM" run "$desktop" --slices 800us,2.5ms,12ms,200ms --allowance 10 > unlucky
test "$(awk '/SUSPECT/ { print $1 }' unlucky)" = miner

# A miner whose bursts are cut to fit the textbook table is named, though the winner clears it.
fit_miner() { sed 's/^miner:.*/miner: start 4s, run 9.9ms, repeat 300/' "$1"; }
fit_miner "$desktop" | "$PROGRAM" tune - > fitted
grep -qx 'Suspected under the textbook table, but not the recommended one: miner' fitted

# With deadlines, the table that's recommended without them misses 70 runs.
deadlines="$(dirname "$0")/../examples/deadlines.txt"
"$PROGRAM" run "$deadlines" $(sed -n 's/^Policy *//p' tuned) > late
grep -q '^Score      70 missed by 764.49ms, 2.1987 ' late
grep -qx 'audio       5ms  2000      12  11.07ms' late
grep -qx 'video      33ms   560      58  85.59ms' late

# Tuning the allowance and the boost too finds a policy that misses none, and so does its rerun.
"$PROGRAM" tune "$deadlines" --allowance 1,2,4 --boost 50ms,100ms,1s > punctual
grep -q '^Tried 9,000 tables' punctual
grep -q '^Score      0 missed, ' punctual
"$PROGRAM" run "$deadlines" $(sed -n 's/^Policy *//p' punctual) > rerun
sed -n '/^Policy/,$p' punctual | diff - rerun

# With --tick, both pairs' tables are all different and in whole ticks, and a rerun still agrees.
"$PROGRAM" tune "$deadlines" --tick 4ms --allowance 1,2 --boost 50ms --top 2000 > ticked
awk '/^Rank/ { listing = 1; next } /^$/ { listing = 0 } listing' ticked \
  | sed 's/.*, //' | awk '{ print $2, $4 }' > tables
test "$(sort -u tables | wc -l)" -eq 2000
cut -d ' ' -f 2 tables | tr , '\n' | awk '!/^[1-9][0-9]*ms$/ || $0 % 4 != 0 { exit 1 }'
"$PROGRAM" run "$deadlines" $(sed -n 's/^Policy *//p' ticked) > rerun
sed -n '/^Policy/,$p' ticked | diff - rerun

# Neither ticks nor lists hide the fitted miner.
stock='the stock policy (--slices 10ms,20ms,40ms,80ms --allowance 2 --boost 1s)'
fit_miner "$desktop" | "$PROGRAM" tune - --tick 4ms > fitted
grep -qx "Suspected under $stock, but not the recommended one: miner" fitted
fit_miner "$deadlines" | "$PROGRAM" tune - --allowance 1,2,4 --boost 50ms,100ms,1s > fitted
test "$(grep '^Suspected' fitted)" \
  = 'Suspected under the textbook table, but not the recommended one: miner'
fit_miner "$deadlines" | "$PROGRAM" tune - --allowance 1,2 --boost 50ms > fitted
grep -qx "Suspected under $stock, but not the recommended one: miner" fitted
