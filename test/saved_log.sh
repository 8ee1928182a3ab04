#!/bin/sh
# Saves over the log in each way during a run of the built program, on a real disk. Reading it,
# copying it and touching it come first, and mustn't stop the run.
set -eu
. "$(dirname "$0")/helpers.sh"

write_lone_plan 1000 2000
start_stand_in plan.json --delay 20ms

wait_for_rows() {
  until grep -qs ",a,$1," wear.csv; do kill -0 $run; sleep 0.05; done
}

for save in \
  'sort -o wear.csv wear.csv' \
  'sed s/10.002/10.009/ wear.csv > new.csv; touch -r wear.csv new.csv; cp -p new.csv wear.csv' \
  'cp early.csv wear.csv' \
  'cp wear.csv new.csv; mv new.csv wear.csv'
do
  rm -f wear.csv link.csv
  timeout 60 "$PROGRAM" plan.json wear.csv > out 2> err &
  run=$!
  wait_for_rows 2
  cp -p wear.csv early.csv
  ln wear.csv link.csv
  touch wear.csv
  wait_for_rows $(($(wc -l < wear.csv) + 2))

  # The stand-in is held still, so that no row comes between reading the log and saving it.
  signal_stand_in STOP
  sleep 1
  next_cycle=$(wc -l < wear.csv)
  sh -c "$save"
  cp wear.csv saved.csv
  signal_stand_in CONT

  expect_run_to_exit 3 "$save"
  grep -q "a: at cycle $next_cycle of 1000, that cycle was run, but couldn't be logged" out
  [ "$(grep -c 'if the log has lost rows, resuming will zap those cycles again' err)" = 1 ]
  cmp saved.csv wear.csv
done
