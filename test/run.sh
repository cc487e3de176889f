#!/bin/sh
# Tests the output and exit codes of the built program, $PROGRAM. It runs in an empty folder.
set -eu

# Runs a command, saves what it prints in the files out and err, and checks its exit code.
expect_exit() {
  expected_code=$1
  shift
  code=0
  "$@" > out 2> err || code=$?
  if [ "$code" != "$expected_code" ]; then
    echo "$*: expected exit code $expected_code, but got $code: $(cat err)"
    exit 1
  fi
}

expect_text() {
  grep -qF -- "$2" "$1" || { echo "expected '$2' in $1, but got: $(cat "$1")"; exit 1; }
}

echo 'anticommuting a, b  expand (a + b) (a - b)' > in
printf 'input: 1 term\n\nresult:\n  [1] - 2 a b\n' > expected
expect_exit 0 "$PROGRAM" in
diff expected out

expect_exit 2 "$PROGRAM" missing
expect_text err 'no such file or folder'

expect_exit 0 "$PROGRAM" --help
expect_text out usage

# A run that's stopped in a stage that never ends has already written the counts before it.
echo 'commuting m  expand m  rule grow: m -> m^2  stage once: grow  stage forever: repeat grow' > in
printf 'input: 1 term\nstage once: 1 term\n' > expected
timeout 30 "$PROGRAM" in > counts &
running=$!
for _ in $(seq 200); do
  if cmp -s expected counts; then break; fi
  sleep 0.1
done
kill "$running"
wait "$running" || true
diff expected counts
