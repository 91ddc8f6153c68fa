#!/bin/sh
# Tests the output and exit codes of the built program, $PROGRAM. It runs in an empty folder.
set -eu

# Runs a command, saves what it prints in the files out and err, and checks its exit code.
expect_exit() {
  expected_code=$1
  shift
  code=0
  "$@" > out 2> err || code=$?
  if [ "$code" != "$expected_code" ]; then
    echo "$*: expected exit code $expected_code, but got $code: $(cat err)"
    exit 1
  fi
}

expect_text() {
  grep -qF -- "$2" "$1" || { echo "expected '$2' in $1, but got: $(cat "$1")"; exit 1; }
}

echo 'C0 01 0000  10 01 0384' > program
printf '%s\n' 100 200 400 500 600 > teeth
expect_exit 0 "$PROGRAM" program teeth --wheel 6-1
expect_text out '550        0   90.0  ch0 pin high'

# Teeth that never stop coming are read only as far as --until.
seq 1 1000000000000 | expect_exit 0 "$PROGRAM" program --until 1000
expect_text out '1000        -      -  end'

# The trace keeps up with teeth that are slow to come, even if a line arrives in pieces.
rm out
{
  printf '100\n200\n400\n500\n6'
  for _ in $(seq 300); do
    if grep -qs 'gap found' out; then echo 00; break; fi
    sleep 0.1
  done
} | expect_exit 0 "$PROGRAM" program --wheel 6-1
expect_text out '600        0  120.0  end'

# Every stage stops once nobody reads the trace, though this one would go on for years.
echo 'C0 00 0000  02 02 0000  30 00 0000' > spinner
"$PROGRAM" spinner teeth --until 1000000000000000 | head -n 100000 > out
test "$(wc -l < out)" -eq 100000

echo soon | expect_exit 1 "$PROGRAM" program
expect_text err 'line 1: expected a tick'

expect_exit 2 "$PROGRAM" missing
expect_text err 'no such file or folder'

expect_exit 0 "$PROGRAM" --help
expect_text out usage
