example_plan=$(dirname "$0")/../example/plan.json

# Writes README.md's example to plan.json, with its devices on this script's ports.
write_example_plan() {
  sed "s/:7400/:$PORT/; s/:7401/:$((PORT + 1))/; s/:7402/:$((PORT + 2))/; s/:7403/:$((PORT + 3))/" \
    "$example_plan" > plan.json
}

# Writes plan.json for one fixture, named a, with this total and this interval.
write_lone_plan() {
  cat > plan.json <<END
{"tester": "127.0.0.1:$PORT", "fixtures": [{"name": "a", "address": "127.0.0.1:$((PORT + 1))",
  "relay": 1, "cycles": $1, "discharge_every": $2, "limit_milliohms": 30}]}
END
}

# Prints plan.json with this total for every fixture.
plan_with_total() {
  sed "s/\"cycles\": [0-9]*/\"cycles\": $1/" plan.json
}

# Starts the stand-in hardware with these arguments, and waits until it listens.
start_stand_in() {
  timeout 600 "$BIN/stand_in" "$@" > stand_in.out 2> stand_in.err &
  stand_in=$!
  trap 'kill $stand_in' EXIT
  until grep -qs ready stand_in.out; do
    kill -0 $stand_in || { cat stand_in.err; exit 1; }
    sleep 0.1
  done
}

# Sends the stand-in a signal, such as STOP. $stand_in is the id of the `timeout` that runs it, which
# can't pass STOP on. So the minus sends it to the whole process group that `timeout` leads.
signal_stand_in() {
  kill -"$1" -$stand_in
}

# Runs a command, saves what it prints in the files out and err, and checks its exit code.
expect_exit() {
  expected_code=$1
  shift
  code=0
  "$@" > out 2> err || code=$?
  [ "$code" = "$expected_code" ] || { echo "$*: exited with $code: $(cat out err)"; exit 1; }
}

# Waits for the run that's in the background as $run, and checks its exit code.
expect_run_to_exit() {
  code=0
  wait $run || code=$?
  [ "$code" = "$1" ] || { echo "${2:-the run}: exited with $code"; exit 1; }
}

# Checks that the hardware saw nothing unsafe, and that each fixture's cycles in a log have no gaps.
expect_rules_kept() {
  if grep UNSAFE stand_in.err; then exit 1; fi
  awk -F, 'NR > 1 && $3 != ++rows[$2] { print "a gap at: " $0; exit 1 }' "$1"
}
