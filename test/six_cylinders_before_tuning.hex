# The bytes that examples/six_cylinders.hex had before the tuning.
# six_cylinders.sh compares their trace with the one from then, so they must not change.

C0 03 0000  21 00 0000  24 00 0006  23 00 FFFF  22 00 FF6A  11 01 0000  21 00 0000
24 00 0014  23 00 FFFF  22 00 FFCE  11 00 0000  30 00 0000

C0 03 0000  21 00 0000  24 00 0006  23 00 FFFF  22 00 01C2  11 01 0000  21 00 0000
24 00 0014  23 00 FFFF  22 00 0226  11 00 0000  30 00 0000

C0 03 0000  21 00 0000  24 00 0006  23 00 FFFF  22 00 041A  11 01 0000  21 00 0000
24 00 0014  23 00 FFFF  22 00 047E  11 00 0000  30 00 0000

C0 03 0000  21 00 0000  24 00 0006  23 00 FFFF  22 00 0672  11 01 0000  21 00 0000
24 00 0014  23 00 FFFF  22 00 06D6  11 00 0000  30 00 0000

C0 03 0000  21 00 0000  24 00 0006  23 00 FFFF  22 00 08CA  11 01 0000  21 00 0000
24 00 0014  23 00 FFFF  22 00 092E  11 00 0000  30 00 0000

C0 03 0000  21 00 0000  24 00 0006  23 00 FFFF  22 00 0B22  11 01 0000  21 00 0000
24 00 0014  23 00 FFFF  22 00 0B86  11 00 0000  30 00 0000

C0 02 0000  10 01 0384  21 00 0000  24 00 0002  22 00 07D0  13 00 0000  30 00 0000

C0 02 0000  10 01 05DC  21 00 0000  24 00 0002  22 00 07D0  13 00 0000  30 00 0000

C0 02 0000  10 01 0834  21 00 0000  24 00 0002  22 00 07D0  13 00 0000  30 00 0000

C0 02 0000  10 01 0A8C  21 00 0000  24 00 0002  22 00 07D0  13 00 0000  30 00 0000

C0 02 0000  10 01 0CE4  21 00 0000  24 00 0002  22 00 07D0  13 00 0000  30 00 0000

C0 02 0000  10 01 012C  21 00 0000  24 00 0002  22 00 07D0  13 00 0000  30 00 0000

C0 02 0000  10 01 0000  12 00 03E8  30 00 0000

C0 01 0000  12 03 2710  01 00 0064  30 00 0000

C0 01 0000  12 03 61A8  01 00 01F4  30 00 0000

C0 01 0000  12 03 C350  01 00 07D0  30 00 0000
