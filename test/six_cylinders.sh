#!/bin/sh
# Runs the built program, $PROGRAM, on twenty minutes of the six-cylinder engine, and compares its
# whole trace with the one that the program printed before it was tuned. It runs the bytes
# that the sample had then.
set -eu
program=$(dirname "$0")/six_cylinders_before_tuning.hex
expected='401653655 150162490'

# The engine revs between 800 and 4,000 rpm. Whole numbers make the teeth the same on any machine.
awk 'BEGIN {
  for (slot = 30; tick <= 1200000000; slot++) {
    if (slot % 36 != 35) printf "%.0f\n", tick
    phase = int(tick / 313) % 6400
    tick += int(1666666 / (800 + (phase < 3200 ? phase : 6400 - phase)))
  }
}' > teeth

test "$("$PROGRAM" "$program" teeth | cksum)" = "$expected"
test "$(cat teeth | "$PROGRAM" "$program" | cksum)" = "$expected"
