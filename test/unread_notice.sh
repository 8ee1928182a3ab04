#!/bin/sh
# Sends a signal during a ground check, while nobody is reading standard error. If the notice held
# up the turn, the ground would be checked again, and a loose one would then read open.
set -eu
. "$(dirname "$0")/helpers.sh"

write_lone_plan 1 1
start_stand_in plan.json --loose-ground 1 --delay 1s

mkfifo unread
exec 3<> unread
timeout 1 cat /dev/zero > unread || true

timeout 60 "$PROGRAM" plan.json wear.csv > out 2> unread &
run=$!
until [ -s wear.csv ]; do kill -0 $run; sleep 0.1; done
sleep 2.2  # INSERT and SELECT take a second each.
kill $run
expect_run_to_exit 143
grep -q 'Fixtures finished: 1 of 1 (1 cycle, 1 discharge)' out
expect_rules_kept wear.csv
