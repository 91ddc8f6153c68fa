#!/bin/sh
# Runs the built program, $PROGRAM, on long drives with cam pulses.
set -eu
examples=$(dirname "$0")/../examples

# The cam sensor dies halfway through twenty minutes of revving. Once the phase is found, the coils
# have to keep sparking in the order 1-3-4-2, each from 5 to 26 degrees before its own top, and each
# of the 24,000 cycles has to report its pulse or the lack of one.
awk -v seconds=1200 -v cam=1 -f "$examples/drive.awk" | awk '$2 != "cam" || $1 < 600000000' > teeth
"$PROGRAM" "$examples/four_cylinders.hex" teeth > trace
awk '
  function fail(why) { print why ": " $0; failed = 1; exit 1 }
  BEGIN { split("ch0 ch2 ch3 ch1", order); top = 720 }
  $4 == "cam" && $5 != ($1 >= 600000000 ? "missed," : cycles ? "pulse" : "found") { fail("wrong sign") }
  $4 == "cam" { cycles++ }
  /ch[0-3] pin low/ && $2 * 360 + $3 > 630 {
    early = top - ($2 * 360 + $3)
    if ($4 != order[top / 180 % 4 + 1] || early < 5 || early > 26) fail("a spark is out of place")
    top += 180
  }
  END { if (!failed && (cycles < 23995 || top < ($2 + 1) * 360 - 180)) fail("some are missing") }
' trace

# The engine stalls, and a noisy sensor goes on to give three million pulses.
echo 'C0 00 0000  14 02 1194  30 00 0000' > toggle
{
  printf '%s\n' 100 200 400 500
  seq 500 3000499 | sed 's/$/ cam/'
} | "$PROGRAM" toggle --wheel 6-1 > trace
test "$(grep -c 'cam pulse' trace)" = 2999999
tail -n 1 trace | grep -q '^ *3000499 *0 *119.9  end$'
