#!/bin/sh
# Runs four dozen fixtures at once on the built program. CYCLES sets how long.
set -eu
. "$(dirname "$0")/helpers.sh"

cycles=${CYCLES:-1000}
first_port=$((10000 + PORT % 100 * 50))  # This needs more ports than a script is given.
{
  echo "{\"tester\": \"127.0.0.1:$first_port\", \"fixtures\": ["
  for n in $(seq 48); do
    [ "$n" = 1 ] || echo ,
    echo "{\"name\": \"$n\", \"address\": \"127.0.0.1:$((first_port + n))\", \"relay\": $n,"
    echo " \"cycles\": $cycles, \"discharge_every\": $n, \"limit_milliohms\": 1000}"
  done
  echo "]}"
} > plan.json

start_stand_in plan.json --open-ground 1 --open-ground 17 --loose-ground 2 --loose-ground 7
expect_exit 1 "$PROGRAM" plan.json wear.csv
grep -q 'Fixtures finished: 48 of 48' out
[ "$(wc -l < wear.csv)" -eq $((48 * cycles + 1)) ]
expect_rules_kept wear.csv

# A fixture's name is also its interval. A loose ground is open at every second discharge.
awk -F, 'NR > 1 {
  is_open = $2 == 1 || $2 == 17 || ($2 == 2 || $2 == 7) && $3 % (2 * $2) == 0
  expected = $3 % $2 ? "not_due" : is_open ? "ground_open" : "delivered"
  if ($5 != expected) { print "expected " expected ": " $0; exit 1 }
}' wear.csv
