# Prints the arrival ticks of a 36-1 wheel's teeth, for an engine that revs from 800 to 4,000 rpm
# and back every two seconds. With cam=1, it also prints a cam pulse at 95 degrees in every other
# revolution, starting with revolution 0.
#
#     awk -v seconds=10 -f examples/drive.awk
#     awk -v seconds=10 -v cam=1 -f examples/drive.awk
BEGIN {
  for (slot = 30; tick <= seconds * 1000000; slot++) {
    if (slot % 36 != 35) printf "%.0f\n", tick
    rpm = 2400 - 1600 * cos(3.14159265 * tick / 1000000)
    step = 60000000 / 36 / rpm
    if (cam && slot % 72 == 45) printf "%.0f cam\n", tick + step / 2
    tick += step
  }
}
