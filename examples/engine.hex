# One cylinder's ignition and injection, beside a slow chore that gets in their way.
# The piston is at the top at 0 degrees. Each comment begins with the instruction's number.

C0 03 0000  # ch0, priority 3: the coil charges while its pin is high, and sparks as it goes low
21 00 0000  #  0  A = rpm
22 00 03E8  #  1  A = A + 1000
23 00 FFFF  #  2  A = A * -1
24 00 0004  #  3  A = A / 4
11 01 0000  #  4  pin high at angle A: 25 degrees before the top, and 25 more for each 1,000 rpm
24 00 0005  #  5  A = A / 5
11 00 0000  #  6  pin low at angle A: 5 degrees before the top, and 5 more for each 1,000 rpm
30 00 0000  #  7  jump to 0

C0 02 0000  # ch1, priority 2: the injector is open while its pin is high
10 01 0384  #  0  pin high at 90.0 degrees
12 00 0BB8  #  1  pin low 3,000 ticks later
30 00 0000  #  2  jump to 0

C0 01 0000  # ch2, priority 1: the chore
12 03 C350  #  0  sleep until 50,000 ticks after the last time
01 00 07D0  #  1  keep the execution unit busy for 2,000 ticks
30 00 0000  #  2  jump to 0
