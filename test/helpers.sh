# Starts the stand-in hardware with these arguments, and waits until it listens.
start_stand_in() {
  timeout 600 "$BIN/stand_in" "$@" > stand_in.out 2> stand_in.err &
  stand_in=$!
  trap 'kill $stand_in' EXIT
  until grep -qs ready stand_in.out; do
    kill -0 $stand_in || { cat stand_in.err; exit 1; }
    sleep 0.1
  done
}

# Runs a command, saves what it prints in the files out and err, and checks its exit code.
expect_exit() {
  expected_code=$1
  shift
  code=0
  "$@" > out 2> err || code=$?
  [ "$code" = "$expected_code" ] || { echo "$*: exited with $code: $(cat out err)"; exit 1; }
}

# Checks that the hardware saw nothing unsafe, and that each fixture's cycles in a log have no gaps.
expect_rules_kept() {
  if grep UNSAFE stand_in.err; then exit 1; fi
  awk -F, 'NR > 1 && $3 != ++rows[$2] { print "a gap at: " $0; exit 1 }' "$1"
}
