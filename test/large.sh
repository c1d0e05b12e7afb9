#!/bin/sh
# Runs 100,000 tasks through the built program, $PROGRAM, with about ten million boosts. That takes
# a few seconds, and would take hours if a pick or a boost visited the tasks.
set -eu

awk 'BEGIN { for (i = 0; i < 100000; i++) print "t" i ": run 5ms, wait " i "us, repeat 2" }' > tasks

timeout 120 "$PROGRAM" run tasks --slices 20us,1ms --boost 100us --switch-cost 1us > out
grep -q '^Computing  1000s ' out
test "$(grep -c '^t[0-9]* *10ms ' out)" -eq 100000

timeout 120 "$PROGRAM" tune tasks --levels 64 --shortest 1ms --tries 8 > out
grep -q '^Tried 8 tables' out
grep -q '^Computing  1000s ' out
