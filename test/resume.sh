#!/bin/sh
# Runs README.md's example of a resume on the built program, tries logs that can't be resumed, and
# then kills and resumes a run several times.
set -eu
. "$(dirname "$0")/helpers.sh"

write_example_plan
start_stand_in plan.json --open-ground 3
expect_exit 1 "$PROGRAM" plan.json wear.csv

awk -F, 'NR == 1 || $3 < 500' wear.csv > stopped.csv
expect_exit 1 "$PROGRAM" --resume plan.json stopped.csv
diff - out <<END
Fixtures finished: 3 of 3 (6,000 cycles, 6 discharges)
Drifted past their limit:
  usb-b: 500 readings above 12.500 milliohms, first at cycle 2501, worst 13.000
Discharges withheld for an open ground:
  hdmi: 2, first at cycle 400
Discharges skipped or in doubt:
  usb-a: 0 skipped, 1 unknown, first at cycle 500
Stopped early: none
END
grep -q 'usb-a may already have been zapped at cycle 500' err
expect_rules_kept stopped.csv

ln -s missing.csv dangling.csv
for log in missing.csv dangling.csv; do
  expect_exit 2 "$PROGRAM" --resume plan.json $log
  grep -q $log err
  [ ! -e missing.csv ]
done

# The summary would land among the rows.
cp wear.csv before.csv
expect_exit 2 sh -c '"$PROGRAM" --resume plan.json wear.csv >> wear.csv'
grep -q 'is also where this command prints' err
cmp before.csv wear.csv

plan_with_total 1000000000 > endless.json
for _ in 1 2 3; do
  cp wear.csv before.csv
  "$PROGRAM" --resume endless.json wear.csv > out 2> err &
  run=$!
  while cmp -s before.csv wear.csv; do kill -0 $run; sleep 0.1; done
  kill -9 $run
  wait $run || true
  head -n "$(wc -l < before.csv)" wear.csv > kept.csv
  head -n "$(wc -l < before.csv)" before.csv | cmp - kept.csv
done
expect_rules_kept wear.csv
