#!/bin/sh
# Gives the built program a folder or the plan as its log, spelled in every way.
set -eu
. "$(dirname "$0")/helpers.sh"

mkdir lab other
cp "$example_plan" lab/plan.json
ln -s lab/plan.json soft.json
ln lab/plan.json hard.json
ln -s lab shortcut

# The reason has to be all that's printed.
expect_refusal() {
  for option in '' --resume; do
    expect_exit 2 "$PROGRAM" $option "$1" "$2"
    [ "$(cat out err)" = "matecycle: $3" ] || { echo "$option $1 $2: $(cat out err)"; exit 1; }
  done
}

spellings='lab/plan.json ./lab/../lab/plan.json shortcut/plan.json soft.json hard.json'
for plan in $spellings; do
  for log in . .. lab/ ./lab ./shortcut ./other; do
    expect_refusal $plan $log "\"$log\": it's a folder"
  done

  for log in $spellings "$PWD/lab/plan.json"; do
    expect_refusal $plan "$log" 'the log is also the plan'
  done
done

expect_refusal missing.json ./missing.json 'the log is also the plan'
[ ! -e missing.json ]
cmp "$example_plan" lab/plan.json
