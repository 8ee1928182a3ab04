#!/bin/sh
# Runs README.md's example on the built program, tries logs that it also prints to, and then
# interrupts a long run.
set -eu
. "$(dirname "$0")/helpers.sh"

write_example_plan
expect_exit 2 "$PROGRAM" plan.json wear.csv
grep -q "the tester isn't ready" err

start_stand_in plan.json --open-ground 3
expect_exit 1 "$PROGRAM" plan.json wear.csv
diff - out <<END
Fixtures finished: 3 of 3 (6,000 cycles, 7 discharges)
Drifted past their limit:
  usb-b: 500 readings above 12.500 milliohms, first at cycle 2501, worst 13.000
Discharges withheld for an open ground:
  hdmi: 2, first at cycle 400
Stopped early: none
END
expect_rules_kept wear.csv

# expect_exit sends standard output to the file out, and standard error to err.
for log in err out /dev/stdout; do
  expect_exit 2 "$PROGRAM" plan.json $log
  grep -q 'is also where this command prints' err
  [ ! -s out ]
done

plan_with_total 1000000000 > endless.json
timeout 60 "$PROGRAM" endless.json endless.csv > out 2> err &
run=$!
until grep -qs not_due endless.csv; do kill -0 $run; sleep 0.1; done
kill $run
expect_run_to_exit 143
[ "$(grep -c 'the run was interrupted' out)" = 3 ]
[ "$(grep -c 'A second Ctrl-C can leave' err)" = 1 ]
expect_rules_kept endless.csv
