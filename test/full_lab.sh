#!/bin/sh
# Runs four dozen fixtures at once on the built program, and then resumes them from a log of
# 240,000 rows. CYCLES sets how long the first run is.
set -eu
. "$(dirname "$0")/helpers.sh"

cycles=${CYCLES:-1000}
first_port=$((10000 + PORT % 100 * 50))  # This needs more ports than a script is given.
{
  echo "{\"tester\": \"127.0.0.1:$first_port\", \"fixtures\": ["
  for n in $(seq 48); do
    [ "$n" = 1 ] || echo ,
    echo "{\"name\": \"$n\", \"address\": \"127.0.0.1:$((first_port + n))\", \"relay\": $n,"
    echo " \"cycles\": $cycles, \"discharge_every\": $n, \"limit_milliohms\": 1000}"
  done
  echo "]}"
} > plan.json

start_stand_in plan.json --open-ground 1 --open-ground 17 --loose-ground 2 --loose-ground 7
expect_exit 1 "$PROGRAM" plan.json wear.csv
grep -q 'Fixtures finished: 48 of 48' out
[ "$(wc -l < wear.csv)" -eq $((48 * cycles + 1)) ]
expect_rules_kept wear.csv

# A fixture's name is also its interval. A loose ground is open at every second discharge.
awk -F, 'NR > 1 {
  is_open = $2 == 1 || $2 == 17 || ($2 == 2 || $2 == 7) && $3 % (2 * $2) == 0
  expected = $3 % $2 ? "not_due" : is_open ? "ground_open" : "delivered"
  if ($5 != expected) { print "expected " expected ": " $0; exit 1 }
}' wear.csv

# This log is one cycle short of 5,001, and ends in a torn row.
plan_with_total 5001 > long.json
awk 'BEGIN {
  print "time,fixture,cycle,milliohms,discharge"
  for (cycle = 1; cycle <= 5000; cycle++) for (n = 1; n <= 48; n++)
    print "2027-01-07T08:13:27.213617Z," n "," cycle ",10.000," (cycle % n ? "not_due" : "delivered")
}' > whole.csv
{ cat whole.csv; printf '2027-01-07T08:13:'; } > long.csv
expect_exit 1 "$PROGRAM" --resume long.json long.csv
grep -q 'Fixtures finished: 48 of 48 (240,048 cycles' out
grep -q 'removed a torn row' err
[ "$(grep -c '0 skipped, 1 unknown, first at cycle 5001' out)" = 2 ]  # Their intervals are 1 and 3.
head -n 240001 long.csv | cmp - whole.csv
[ "$(wc -l < long.csv)" -eq 240049 ]
expect_rules_kept long.csv

# The same log is resumed without every second fixture.
cp whole.csv half.csv
expect_exit 3 "$PROGRAM" --resume $(seq -f '--without %g' 47 -2 1) long.json half.csv
grep -q 'Fixtures finished: 24 of 48 (240,024 cycles' out
[ "$(sed '1,/^Left out of this run:$/d' out)" = "$(seq -f '  %g' 1 2 47)" ]
[ "$(tail -n +240002 half.csv | cut -d, -f2 | sort -n)" = "$(seq 2 2 48)" ]
expect_rules_kept half.csv
