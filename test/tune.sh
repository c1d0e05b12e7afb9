#!/bin/sh
# Tunes the example with the built program, $PROGRAM, where the search runs on real threads.
set -eu

desktop="$(dirname "$0")/../examples/desktop.txt"
deadlines="$(dirname "$0")/../examples/deadlines.txt"

# Runs the workload $1 under the policy in the report $2, whose options have to be split into words.
run_policy() { "$PROGRAM" run "$1" $(sed -n 's/^Policy *//p' "$2"); }

# Checks that rerunning the workload $1 gives exactly the figures in the report $2.
expect_same_rerun() {
  run_policy "$1" "$2" > rerun
  sed -n '/^Policy/,$p' "$2" | diff - rerun
}

# Prints the rows of a report's ranking.
ranking() { awk '/^Rank/ { listing = 1; next } /^$/ { listing = 0 } listing' "$1"; }

"$PROGRAM" tune "$desktop" --top 1000 > tuned
"$PROGRAM" tune "$desktop" --top 1000 > again
cmp tuned again

# All of the tables are listed, and none has a lower score than the recommended one.
ranking tuned | awk '{ print $2 }' > scores
test "$(wc -l < scores)" -eq 1000
test "$(sort -n scores | head -n 1)" = "$(awk '/^Score/ { print $2 }' tuned)"

# Rerunning it gives exactly the printed figures.
expect_same_rerun "$desktop" tuned

# The cheater is exposed, and nobody else is accused.
test "$(awk '/SUSPECT/ { print $1 }' tuned)" = miner

# Here five of the honest compiler's nine yields happen to be dodges.
"$PROGRAM" run "$desktop" --slices 800us,2.5ms,12ms,200ms --allowance 10 > unlucky
test "$(awk '/SUSPECT/ { print $1 }' unlucky)" = miner

# With deadlines, the table that's recommended without them misses 70 runs.
run_policy "$deadlines" tuned > late
grep -q '^Score      70 missed by 764.49ms, 2.1987 ' late
grep -qx 'audio       5ms  2000      12  11.07ms' late
grep -qx 'video      33ms   560      58  85.59ms' late

# Tuning the allowance and the boost too finds a policy that misses none, and so does its rerun.
"$PROGRAM" tune "$deadlines" --allowance 1,2,4 --boost 50ms,100ms,1s > punctual
grep -q '^Tried 9,000 tables' punctual
grep -q '^Score      0 missed, ' punctual
expect_same_rerun "$deadlines" punctual

# With --tick, both pairs' tables are all different and in whole ticks, and a rerun still agrees.
"$PROGRAM" tune "$deadlines" --tick 4ms --allowance 1,2 --boost 50ms --top 2000 > ticked
ranking ticked | sed 's/.*, //' | awk '{ print $2, $4 }' > tables
test "$(sort -u tables | wc -l)" -eq 2000
cut -d ' ' -f 2 tables | tr , '\n' | awk '!/^[1-9][0-9]*ms$/ || $0 % 4 != 0 { exit 1 }'
expect_same_rerun "$deadlines" ticked

# Tunes the workload on standard input with the options after $1, and checks that the only warning
# is that the policy $1 suspects the miner.
expect_miner_warning() {
  judge=$1
  shift
  "$PROGRAM" tune - "$@" > warned
  test "$(grep '^Suspected' warned)" = "Suspected under $judge, but not the recommended one: miner"
}

textbook='the textbook table'
stock='the stock policy (--slices 10ms,20ms,40ms,80ms --allowance 2 --boost 1s)'

# A miner whose bursts are cut to fit a slice of 10ms is named, though the winner clears it. Neither
# ticks nor lists hide it.
fit_miner() { sed 's/^miner:.*/miner: start 4s, run 9.9ms, repeat 300/' "$1"; }
fit_miner "$desktop" | expect_miner_warning "$textbook"
fit_miner "$desktop" | expect_miner_warning "$stock" --tick 4ms
fit_miner "$deadlines" | expect_miner_warning "$textbook" --allowance 1,2,4 --boost 50ms,100ms,1s
fit_miner "$deadlines" | expect_miner_warning "$stock" --allowance 1,2 --boost 50ms

# These are README.md's examples of the two warnings.
fitted="$(dirname "$0")/../examples/fitted.txt"
expect_miner_warning "$textbook" < "$fitted"
expect_miner_warning "$stock" --tick 4ms < "$fitted"
