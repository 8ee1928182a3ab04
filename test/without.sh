#!/bin/sh
# Runs README.md's example of leaving a fixture out on the built program, with that jig away, and
# then picks the fixture up.
set -eu
. "$(dirname "$0")/helpers.sh"

write_example_plan
sed "s/:$((PORT + 3))/:1/" plan.json > away.json  # Nothing listens at hdmi's address.
start_stand_in plan.json --open-ground 3

expect_exit 2 "$PROGRAM" --without HDMI away.json wear.csv
grep -q "no fixture named 'HDMI'" err
[ ! -e wear.csv ]

expect_exit 3 "$PROGRAM" --without hdmi away.json wear.csv
diff - out <<END
Fixtures finished: 2 of 3 (5,000 cycles, 7 discharges)
Drifted past their limit:
  usb-b: 500 readings above 12.500 milliohms, first at cycle 2501, worst 13.000
Discharges withheld for an open ground: none
Stopped early: none
Left out of this run:
  hdmi
END
if grep hdmi wear.csv; then exit 1; fi

cp wear.csv before.csv
expect_exit 2 "$PROGRAM" --resume away.json wear.csv
expect_exit 3 "$PROGRAM" --resume away.json wear.csv --without hdmi
cmp before.csv wear.csv

expect_exit 1 "$PROGRAM" --resume plan.json wear.csv
grep -q 'Fixtures finished: 3 of 3 (6,000 cycles, 7 discharges)' out
expect_rules_kept wear.csv
