# One cylinder's ignition and injection, beside a slow chore that gets in their way.
# The piston is at the top at 0 degrees. Each comment begins with the instruction's number.
#
# One bad tooth can make the rpm read as anything, so the coil takes three precautions:
# - It takes the rpm as 8,000 at most, which is a spark 45 degrees before the top.
# - It times the charge and the spark from one reading, so that the spark comes after the charge.
# - It sleeps until the top after a spark. Else a lower reading could give that top a second one.
#
# The coil's loop begins with the rpm in A. Both are 0 at the start.

C0 03 0000  # ch0, priority 3: the coil charges while its pin is high, and sparks as it goes low
31 02 1F40  #  0  jump to 2 if A < 8000
20 00 1F40  #  1  A = 8000
22 00 03E8  #  2  A = A + 1000
23 00 FFFF  #  3  A = A * -1
24 00 0004  #  4  A = A / 4
11 01 0000  #  5  pin high at angle A: 25 degrees before the top, and 25 more for each 1,000 rpm
24 00 0005  #  6  A = A / 5
11 00 0000  #  7  pin low at angle A: 5 degrees before the top, and 5 more for each 1,000 rpm
21 00 0000  #  8  A = rpm
10 03 0000  #  9  sleep until the top
30 00 0000  # 10  jump to 0

C0 02 0000  # ch1, priority 2: the injector is open while its pin is high
10 01 0384  #  0  pin high at 90.0 degrees
12 00 0BB8  #  1  pin low 3,000 ticks later
30 00 0000  #  2  jump to 0

C0 01 0000  # ch2, priority 1: the chore
12 03 C350  #  0  sleep until 50,000 ticks after the last time
01 00 07D0  #  1  keep the execution unit busy for 2,000 ticks
30 00 0000  #  2  jump to 0
