# A six-cylinder engine on all 16 channels: six coils, six injectors, a rev counter and three chores.
# The cylinders are 60 degrees apart. Each comment begins with the instruction's number.
#
# The rpm reads as 0 until the gap is found, so each coil first waits for an angle.
#
# One bad tooth can make the rpm read as anything, so each coil takes the precautions that
# engine.hex explains. The injectors limit the rpm too, or one could stay open for most of a second.

C0 03 0000  # ch0, priority 3: the coil of the cylinder whose top is at 0 degrees
10 03 0065  #  0  sleep until 10.1 degrees, when the rpm is known
21 00 0000  #  1  A = rpm
31 04 1F40  #  2  jump to 4 if A < 8000
20 00 1F40  #  3  A = 8000
24 00 0006  #  4  A = A / 6
23 00 FFFF  #  5  A = A * -1
22 00 FF6A  #  6  A = A - 150
11 01 0000  #  7  pin high at angle A, to charge
22 00 0096  #  8  A = A + 150
23 00 0003  #  9  A = A * 3
24 00 000A  # 10  A = A / 10, which makes it -rpm / 20
22 00 FFCE  # 11  A = A - 50
11 00 0000  # 12  pin low at angle A, to spark
21 00 0000  # 13  A = rpm
10 03 0000  # 14  sleep until the top
30 02 0000  # 15  jump to 2

C0 03 0000  # ch1, priority 3: the coil of the cylinder whose top is at 60 degrees
10 03 0065  #  0  sleep until 10.1 degrees, when the rpm is known
21 00 0000  #  1  A = rpm
31 04 1F40  #  2  jump to 4 if A < 8000
20 00 1F40  #  3  A = 8000
24 00 0006  #  4  A = A / 6
23 00 FFFF  #  5  A = A * -1
22 00 01C2  #  6  A = A + 450
11 01 0000  #  7  pin high at angle A, to charge
22 00 FE3E  #  8  A = A - 450
23 00 0003  #  9  A = A * 3
24 00 000A  # 10  A = A / 10, which makes it -rpm / 20
22 00 0226  # 11  A = A + 550
11 00 0000  # 12  pin low at angle A, to spark
21 00 0000  # 13  A = rpm
10 03 0258  # 14  sleep until the top
30 02 0000  # 15  jump to 2

C0 03 0000  # ch2, priority 3: the coil of the cylinder whose top is at 120 degrees
10 03 0065  #  0  sleep until 10.1 degrees, when the rpm is known
21 00 0000  #  1  A = rpm
31 04 1F40  #  2  jump to 4 if A < 8000
20 00 1F40  #  3  A = 8000
24 00 0006  #  4  A = A / 6
23 00 FFFF  #  5  A = A * -1
22 00 041A  #  6  A = A + 1050
11 01 0000  #  7  pin high at angle A, to charge
22 00 FBE6  #  8  A = A - 1050
23 00 0003  #  9  A = A * 3
24 00 000A  # 10  A = A / 10, which makes it -rpm / 20
22 00 047E  # 11  A = A + 1150
11 00 0000  # 12  pin low at angle A, to spark
21 00 0000  # 13  A = rpm
10 03 04B0  # 14  sleep until the top
30 02 0000  # 15  jump to 2

C0 03 0000  # ch3, priority 3: the coil of the cylinder whose top is at 180 degrees
10 03 0065  #  0  sleep until 10.1 degrees, when the rpm is known
21 00 0000  #  1  A = rpm
31 04 1F40  #  2  jump to 4 if A < 8000
20 00 1F40  #  3  A = 8000
24 00 0006  #  4  A = A / 6
23 00 FFFF  #  5  A = A * -1
22 00 0672  #  6  A = A + 1650
11 01 0000  #  7  pin high at angle A, to charge
22 00 F98E  #  8  A = A - 1650
23 00 0003  #  9  A = A * 3
24 00 000A  # 10  A = A / 10, which makes it -rpm / 20
22 00 06D6  # 11  A = A + 1750
11 00 0000  # 12  pin low at angle A, to spark
21 00 0000  # 13  A = rpm
10 03 0708  # 14  sleep until the top
30 02 0000  # 15  jump to 2

C0 03 0000  # ch4, priority 3: the coil of the cylinder whose top is at 240 degrees
10 03 0065  #  0  sleep until 10.1 degrees, when the rpm is known
21 00 0000  #  1  A = rpm
31 04 1F40  #  2  jump to 4 if A < 8000
20 00 1F40  #  3  A = 8000
24 00 0006  #  4  A = A / 6
23 00 FFFF  #  5  A = A * -1
22 00 08CA  #  6  A = A + 2250
11 01 0000  #  7  pin high at angle A, to charge
22 00 F736  #  8  A = A - 2250
23 00 0003  #  9  A = A * 3
24 00 000A  # 10  A = A / 10, which makes it -rpm / 20
22 00 092E  # 11  A = A + 2350
11 00 0000  # 12  pin low at angle A, to spark
21 00 0000  # 13  A = rpm
10 03 0960  # 14  sleep until the top
30 02 0000  # 15  jump to 2

C0 03 0000  # ch5, priority 3: the coil of the cylinder whose top is at 300 degrees
10 03 0065  #  0  sleep until 10.1 degrees, when the rpm is known
21 00 0000  #  1  A = rpm
31 04 1F40  #  2  jump to 4 if A < 8000
20 00 1F40  #  3  A = 8000
24 00 0006  #  4  A = A / 6
23 00 FFFF  #  5  A = A * -1
22 00 0B22  #  6  A = A + 2850
11 01 0000  #  7  pin high at angle A, to charge
22 00 F4DE  #  8  A = A - 2850
23 00 0003  #  9  A = A * 3
24 00 000A  # 10  A = A / 10, which makes it -rpm / 20
22 00 0B86  # 11  A = A + 2950
11 00 0000  # 12  pin low at angle A, to spark
21 00 0000  # 13  A = rpm
10 03 0BB8  # 14  sleep until the top
30 02 0000  # 15  jump to 2

C0 02 0000  # ch6, priority 2: an injector
10 01 0384  #  0  pin high at 90.0 degrees
21 00 0000  #  1  A = rpm
31 04 1F40  #  2  jump to 4 if A < 8000
20 00 1F40  #  3  A = 8000
24 00 0002  #  4  A = A / 2
22 00 07D0  #  5  A = A + 2000
13 00 0000  #  6  pin low A ticks later
30 00 0000  #  7  jump to 0

C0 02 0000  # ch7, priority 2: an injector
10 01 05DC  #  0  pin high at 150.0 degrees
21 00 0000  #  1  A = rpm
31 04 1F40  #  2  jump to 4 if A < 8000
20 00 1F40  #  3  A = 8000
24 00 0002  #  4  A = A / 2
22 00 07D0  #  5  A = A + 2000
13 00 0000  #  6  pin low A ticks later
30 00 0000  #  7  jump to 0

C0 02 0000  # ch8, priority 2: an injector
10 01 0834  #  0  pin high at 210.0 degrees
21 00 0000  #  1  A = rpm
31 04 1F40  #  2  jump to 4 if A < 8000
20 00 1F40  #  3  A = 8000
24 00 0002  #  4  A = A / 2
22 00 07D0  #  5  A = A + 2000
13 00 0000  #  6  pin low A ticks later
30 00 0000  #  7  jump to 0

C0 02 0000  # ch9, priority 2: an injector
10 01 0A8C  #  0  pin high at 270.0 degrees
21 00 0000  #  1  A = rpm
31 04 1F40  #  2  jump to 4 if A < 8000
20 00 1F40  #  3  A = 8000
24 00 0002  #  4  A = A / 2
22 00 07D0  #  5  A = A + 2000
13 00 0000  #  6  pin low A ticks later
30 00 0000  #  7  jump to 0

C0 02 0000  # ch10, priority 2: an injector
10 01 0CE4  #  0  pin high at 330.0 degrees
21 00 0000  #  1  A = rpm
31 04 1F40  #  2  jump to 4 if A < 8000
20 00 1F40  #  3  A = 8000
24 00 0002  #  4  A = A / 2
22 00 07D0  #  5  A = A + 2000
13 00 0000  #  6  pin low A ticks later
30 00 0000  #  7  jump to 0

C0 02 0000  # ch11, priority 2: an injector
10 01 012C  #  0  pin high at 30.0 degrees
21 00 0000  #  1  A = rpm
31 04 1F40  #  2  jump to 4 if A < 8000
20 00 1F40  #  3  A = 8000
24 00 0002  #  4  A = A / 2
22 00 07D0  #  5  A = A + 2000
13 00 0000  #  6  pin low A ticks later
30 00 0000  #  7  jump to 0

C0 02 0000  # ch12, priority 2: the rev counter's pulse
10 01 0000  #  0  pin high at 0.0 degrees
12 00 03E8  #  1  pin low 1,000 ticks later
30 00 0000  #  2  jump to 0

C0 01 0000  # ch13, priority 1: a chore
12 03 2710  #  0  sleep until 10,000 ticks after the last time
01 00 0064  #  1  keep the execution unit busy for 100 ticks
30 00 0000  #  2  jump to 0

C0 01 0000  # ch14, priority 1: a chore
12 03 61A8  #  0  sleep until 25,000 ticks after the last time
01 00 01F4  #  1  keep the execution unit busy for 500 ticks
30 00 0000  #  2  jump to 0

C0 01 0000  # ch15, priority 1: a chore
12 03 C350  #  0  sleep until 50,000 ticks after the last time
01 00 07D0  #  1  keep the execution unit busy for 2,000 ticks
30 00 0000  #  2  jump to 0
