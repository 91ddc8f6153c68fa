#!/bin/sh
# Runs the built program, $PROGRAM, with --resync on a long drive with a faulty tooth sensor.
set -eu
examples=$(dirname "$0")/../examples

# In twenty minutes of revving, every third revolution drops a tooth or gains one, by turns, at a
# place that moves around the wheel. The drive's sixth tooth begins revolution 0.
awk -v seconds=1200 -v cam=1 -f "$examples/drive.awk" > sound
awk '
  $2 == "cam" { print; next }
  { revolution = int((teeth - 5) / 35); tooth = (teeth++ - 5) % 35 }
  revolution % 3 != 2 || revolution > 47900 || tooth != 3 + revolution % 29 { print; next }
  revolution % 2 { printf "%.0f\n%.0f\n", $1, $1 + 100 }
' sound > faulty
"$PROGRAM" "$examples/four_cylinders.hex" sound > expected
"$PROGRAM" "$examples/four_cylinders.hex" faulty --resync > trace

# Each fault has to be corrected at the next gap, with nothing lost and no angle running backward.
awk '
  function fail(why) { print why ": " $0; failed = 1; exit 1 }
  NR == 1 || $2 == "-" { if (last) fail("the gap was lost"); next }
  { angle = $2 * 360 + $3; if (angle < last) fail("the angle ran backward"); last = angle }
  /cam (lost|missed)/ { fail("the phase was upset") }
  /count corrected/ && $2 != 3 * ++corrections { fail("a correction is out of place") }
  END { if (!failed && corrections != 15967) fail("corrections are missing") }
' trace

# The count ends where the sound drive's does, no spark is lost or added, and each revolution's
# match fires once.
test "$(tail -n 1 trace)" = "$(tail -n 1 expected)"
test "$(grep -c 'ch[0-3] pin low' trace)" = "$(grep -c 'ch[0-3] pin low' expected)"
echo 'C0 00 0000  10 02 0DAC  30 00 0000' > toggle
test "$("$PROGRAM" toggle faulty --resync | grep -c 'ch0 pin')" = 47999

# With a sound sensor, the option changes nothing.
"$PROGRAM" "$examples/four_cylinders.hex" sound --resync | cmp - expected
