#!/bin/sh
# Runs 100,000 tasks through the built program, $PROGRAM, with about ten million boosts. That takes
# a few seconds, and would take hours if a pick or a boost visited the tasks.
set -eu

awk 'BEGIN { for (i = 0; i < 100000; i++) print "t" i ": run 5ms, wait " i "us, repeat 2" }' > tasks

timeout 120 "$PROGRAM" run tasks --slices 20us,1ms --boost 100us --switch-cost 1us > out
grep -q '^Computing  1000s ' out
test "$(grep -c '^t[0-9]* *10ms ' out)" -eq 100000

timeout 120 "$PROGRAM" tune tasks --levels 64 --shortest 1ms --tries 8 > out
grep -q '^Tried 8 tables' out
grep -q '^Computing  1000s ' out

timeout 120 "$PROGRAM" tune tasks --levels 64 --tick 4ms --tries 8 > out
grep -q '^Tried 8 tables' out
grep -q '^Computing  1000s ' out

# Every task has a deadline that can't be met.
sed 's/$/, deadline 5ms/' tasks > hurried
timeout 120 "$PROGRAM" tune hurried --shortest 1ms --tries 2 --allowance 1,2 --boost 1ms,1s > out
grep -q '^Tried 8 tables' out
grep -q '^Score      200000 missed by 75119574.17817s, ' out
test "$(grep -c '^t[0-9]* *5ms  *2  *2 ' out)" -eq 100000

# These lists make 250,000 pairs, which would take minutes if each were compared with the others.
echo 'solo: run 1ms' > solo
timeout 120 "$PROGRAM" tune solo --levels 1 --tries 1 \
  --allowance "$(seq -s, 500)" --boost "$(seq -s, -f '%gms' 500)" > out
grep -qx 'Tried 250,000 tables, and recommend 10ms with allowance 1 and boost 1ms.' out
