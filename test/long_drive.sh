#!/bin/sh
# Runs the built program, $PROGRAM, on long drives and on the largest program.
set -eu
examples=$(dirname "$0")/../examples

# An hour of revving has five million teeth. Each revolution has to have exactly one spark, from 5
# to 26 degrees before the top, and the angle must never run backward.
awk -v seconds=3600 -f "$examples/drive.awk" | tee teeth | "$PROGRAM" "$examples/engine.hex" > trace
awk '
  function fail(why) { print why ": " $0; failed = 1; exit 1 }
  NR == 1 || $2 == "-" { next }
  { angle = $2 * 360 + $3; if (angle < last) fail("the angle ran backward"); last = angle }
  /gap (missed|lost)/ { fail("the gap was missed") }
  /ch0 pin low/ && ($2 != sparks++ || $3 < 334 || $3 > 355) { fail("a spark is out of place") }
  END { if (!failed && ($4 != "end" || sparks < 143990 || sparks < $2)) fail("sparks are missing") }
' trace

# Every angle has to be short of the first tooth that hasn't arrived by its tick, and no less than
# the last one that has. The drive's first tooth is in slot 30, and revolution 0 begins at slot 36.
awk '
  function read_tooth() { if ((getline due < "teeth") <= 0) due = 1e16 }
  BEGIN { ahead = 30; read_tooth() }
  NR == 1 || $2 == "-" { next }
  {
    for (; due + 0 <= $1 + 0; read_tooth()) { behind = ahead; ahead += ahead % 36 == 34 ? 2 : 1 }
    angle = ($2 + 1) * 360 + $3
    if (angle < behind * 10 || angle >= ahead * 10) { print "not between its teeth: " $0; exit 1 }
  }
' trace

# The engine stalls, and the clock runs on to its last tick.
echo 'C0 00 0000  10 02 0384  30 00 0000' > toggle
awk -v seconds=1 -f "$examples/drive.awk" | "$PROGRAM" toggle --until 1000000000000000 > trace
test "$(grep -c 'ch0 pin' trace)" = 40
tail -n 1 trace | grep -q '^1000000000000000 *39 *299.9  end$'

# Sixteen full channels never sleep, so no tick is idle. Each gets the same share of the unit.
awk 'BEGIN {
  for (channel = 0; channel < 16; channel++) {
    print "C0 00 0000"
    for (i = 0; i < 255; i++) print "22 00 0001"
    print "30 00 0000"
  }
}' > largest
"$PROGRAM" largest --until 10239999 < /dev/null > trace
test "$(awk '/served/ { turns[$4]++ } END { for (c in turns) n += turns[c] == 10000; print n }' trace)" = 16
