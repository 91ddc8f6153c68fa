# A four-stroke engine of four cylinders, which fire in the order 1-3-4-2. In that order, their tops
# are at 0, 180, 360 and 540 degrees. Each comment begins with the instruction's number.
#
# While the phase is unknown, 14 and 15 come around on every revolution. So each coil also sparks on
# its exhaust stroke, which does no harm, and each injector opens twice a cycle for half the time.
#
# Only the start of a charge is a cycle match. If the spark were one too, and the phase was found
# between the two, the coil could charge for a whole revolution more.
#
# One bad tooth can make the rpm read as anything, so each coil takes the precautions that
# engine.hex explains. Its loop begins with the rpm in A. Both are 0 at the start.

C0 03 0000  # ch0, priority 3: the coil of cylinder 1, whose top is at 720 degrees, or 0
31 02 1F40  #  0  jump to 2 if A < 8000
20 00 1F40  #  1  A = 8000
22 00 03E8  #  2  A = A + 1000
24 00 0005  #  3  A = A / 5
23 00 FFFF  #  4  A = A * -1
22 00 1C20  #  5  A = A + 7200
15 01 0000  #  6  charge at cycle angle A: 20 degrees before the top, and 20 more per 1,000 rpm
22 00 E3E0  #  7  A = A - 7200
24 00 0004  #  8  A = A / 4
22 00 1C20  #  9  A = A + 7200
11 00 0000  # 10  spark at angle A: 5 degrees before the top, and 5 more per 1,000 rpm
21 00 0000  # 11  A = rpm
10 03 0000  # 12  sleep until the top
30 00 0000  # 13  jump to 0

C0 03 0000  # ch1, priority 3: the coil of cylinder 2, whose top is at 540 degrees
31 02 1F40  #  0  jump to 2 if A < 8000
20 00 1F40  #  1  A = 8000
22 00 03E8  #  2  A = A + 1000
24 00 0005  #  3  A = A / 5
23 00 FFFF  #  4  A = A * -1
22 00 1518  #  5  A = A + 5400
15 01 0000  #  6  charge at cycle angle A: 20 degrees before the top, and 20 more per 1,000 rpm
22 00 EAE8  #  7  A = A - 5400
24 00 0004  #  8  A = A / 4
22 00 1518  #  9  A = A + 5400
11 00 0000  # 10  spark at angle A: 5 degrees before the top, and 5 more per 1,000 rpm
21 00 0000  # 11  A = rpm
10 03 0708  # 12  sleep until the top
30 00 0000  # 13  jump to 0

C0 03 0000  # ch2, priority 3: the coil of cylinder 3, whose top is at 180 degrees
31 02 1F40  #  0  jump to 2 if A < 8000
20 00 1F40  #  1  A = 8000
22 00 03E8  #  2  A = A + 1000
24 00 0005  #  3  A = A / 5
23 00 FFFF  #  4  A = A * -1
22 00 0708  #  5  A = A + 1800
15 01 0000  #  6  charge at cycle angle A: 20 degrees before the top, and 20 more per 1,000 rpm
22 00 F8F8  #  7  A = A - 1800
24 00 0004  #  8  A = A / 4
22 00 0708  #  9  A = A + 1800
11 00 0000  # 10  spark at angle A: 5 degrees before the top, and 5 more per 1,000 rpm
21 00 0000  # 11  A = rpm
10 03 0708  # 12  sleep until the top
30 00 0000  # 13  jump to 0

C0 03 0000  # ch3, priority 3: the coil of cylinder 4, whose top is at 360 degrees
31 02 1F40  #  0  jump to 2 if A < 8000
20 00 1F40  #  1  A = 8000
22 00 03E8  #  2  A = A + 1000
24 00 0005  #  3  A = A / 5
23 00 FFFF  #  4  A = A * -1
22 00 0E10  #  5  A = A + 3600
15 01 0000  #  6  charge at cycle angle A: 20 degrees before the top, and 20 more per 1,000 rpm
22 00 F1F0  #  7  A = A - 3600
24 00 0004  #  8  A = A / 4
22 00 0E10  #  9  A = A + 3600
11 00 0000  # 10  spark at angle A: 5 degrees before the top, and 5 more per 1,000 rpm
21 00 0000  # 11  A = rpm
10 03 0000  # 12  sleep until the top
30 00 0000  # 13  jump to 0

C0 02 0000  # ch4, priority 2: the injector of cylinder 1
14 01 0F3C  #  0  open at 390.0 degrees of the cycle, which is 30 into the intake stroke
25 00 0000  #  1  A = 1 if the phase is known, and else 0
22 00 0001  #  2  A = A + 1
23 00 07D0  #  3  A = A * 2000
13 00 0000  #  4  close A ticks later
30 00 0000  #  5  jump to 0

C0 02 0000  # ch5, priority 2: the injector of cylinder 2
14 01 0834  #  0  open at 210.0 degrees of the cycle, which is 30 into the intake stroke
25 00 0000  #  1  A = 1 if the phase is known, and else 0
22 00 0001  #  2  A = A + 1
23 00 07D0  #  3  A = A * 2000
13 00 0000  #  4  close A ticks later
30 00 0000  #  5  jump to 0

C0 02 0000  # ch6, priority 2: the injector of cylinder 3
14 01 1644  #  0  open at 570.0 degrees of the cycle, which is 30 into the intake stroke
25 00 0000  #  1  A = 1 if the phase is known, and else 0
22 00 0001  #  2  A = A + 1
23 00 07D0  #  3  A = A * 2000
13 00 0000  #  4  close A ticks later
30 00 0000  #  5  jump to 0

C0 02 0000  # ch7, priority 2: the injector of cylinder 4
14 01 012C  #  0  open at 30.0 degrees of the cycle, which is 30 into the intake stroke
25 00 0000  #  1  A = 1 if the phase is known, and else 0
22 00 0001  #  2  A = A + 1
23 00 07D0  #  3  A = A * 2000
13 00 0000  #  4  close A ticks later
30 00 0000  #  5  jump to 0
