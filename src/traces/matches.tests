// Whole traces that show what a match is measured from, and what becomes of a late one.
import server/scenarios
import ../main { coil, expect_trace }

with scenarios

test "a register that has wrapped gives an angle modulo 3600, and a negative delay is 0" {
  program = "C0 00 0000  20 00 8000  23 00 8000  23 00 0002  24 00 FFFF  11 01 0000  13 00 0000"
  drive = "100, 200, 400, 500, 600, 700, 800, 1000"
  expect_trace(program, "--wheel 6-1", drive, """
               0        -      -  ch0 served, delay 0
             500        0   60.0  gap found
             939        0  323.4  ch0 pin high, armed for 323.2
             939        0  323.4  ch0 served, delay 0
             940        0  324.0  ch0 pin low, armed for tick 939
             940        0  324.0  ch0 served, delay 0
            1000        1    0.0  end

    """)
}

test "a pulse by time that ends past the next angle puts that match off for a revolution" {
  program = "C0 00 0000  10 01 0384  12 00 0028  10 01 044C"
  drive = "100, 200, 400, 500, 600, 700, 800, 1000, 1100, 1200"
  expect_trace(program, "--wheel 6-1", drive, """
               0        -      -  ch0 served, delay 0
             500        0   60.0  gap found
             550        0   90.0  ch0 pin high, armed for 90.0
             550        0   90.0  ch0 served, delay 0
             590        0  114.0  ch0 pin low, armed for tick 590
             590        0  114.0  ch0 served, delay 0
            1184        1  110.4  ch0 pin high, armed for 110.0
            1184        1  110.4  ch0 served, delay 0
            1200        1  120.0  end

    """)
}

test "a channel that was kept waiting ends its pulse, and skips the rest" {
  chore = "C0 01 0000  12 03 1388  01 00 9858"
  drive = """
    0, 1000, 3000, 4000, 5000, 6000, 7000, 9000, 10000, 11000, 12000, 13000, 15000, 16000, 17000,
    18000, 19000, 21000, 22000, 23000, 24000, 25000, 27000, 28000, 29000, 30000, 31000, 33000,
    34000, 35000, 36000, 37000, 39000, 40000, 41000, 42000, 43000, 45000, 46000, 47000, 48000,
    49000, 51000, 52000, 53000, 54000, 55000, 57000
    """
  expect_trace(coil + chore, "--wheel 6-1", drive, """
               0        -      -  ch0 served, delay 0
               1        -      -  ch1 served, delay 1
            4000        0   60.0  gap found
            5000        0  120.0  ch1 served, delay 0
            5500        0  150.0  ch0 pin high, armed for 150.0
           44001        6  300.0  ch0 served, delay 38501
           44001        6  300.0  ch0 fell behind, revolutions skipped 6
           44002        6  300.1  ch0 pin low, armed for 210.0
           44002        6  300.1  ch0 served, delay 0
           47500        7  150.0  ch0 pin high, armed for 150.0
           47500        7  150.0  ch0 served, delay 0
           48500        7  210.0  ch0 pin low, armed for 210.0
           48500        7  210.0  ch0 served, delay 0
           53500        8  150.0  ch0 pin high, armed for 150.0
           53500        8  150.0  ch0 served, delay 0
           54500        8  210.0  ch0 pin low, armed for 210.0
           54500        8  210.0  ch0 served, delay 0
           57000        9    0.0  end

    """)
}

test "a match that's exactly a revolution late is moved on, and one just short of that isn't" {
  program = """
    C0 03 0000  12 03 13BA  10 01 05DC
    C0 03 0000  12 03 13BA  20 00 05DE  11 01 0000
    C0 01 0000  12 03 1388  01 00 1964
    """
  drive = "0, 1000, 3000, 4000, 5000, 6000, 7000, 9000, 10000, 11000, 12000, 13000"
  expect_trace(program, "--wheel 6-1", drive, """
               0        -      -  ch0 served, delay 0
               1        -      -  ch1 served, delay 1
               2        -      -  ch2 served, delay 2
            4000        0   60.0  gap found
            5000        0  120.0  ch2 served, delay 0
           11501        1  150.0  ch0 served, delay 6451
           11501        1  150.0  ch0 fell behind, revolutions skipped 1
           11502        1  150.1  ch0 pin high, armed for 150.0
           11502        1  150.1  ch1 served, delay 6452
           11504        1  150.2  ch1 pin high, armed for 150.2
           11504        1  150.2  ch0 served, delay 2
           11505        1  150.3  ch1 served, delay 1
           13000        1  240.0  end

    """)
}

test "matches by time still catch up, and a late first match by angle skips nothing" {
  program = """
    C0 09 0000  01 00 4844
    C0 02 0000  12 02 1770  30 00 0000
    C0 01 0000  20 00 FB50  11 02 0000  30 01 0000
    """
  drive = """
    0, 1000, 3000, 4000, 5000, 6000, 7000, 9000, 10000, 11000, 12000, 13000, 15000, 16000, 17000,
    18000, 19000, 21000, 22000
    """
  expect_trace(program, "--wheel 6-1", drive, """
               0        -      -  ch0 served, delay 0
            4000        0   60.0  gap found
           18501        2  210.0  ch1 served, delay 18501
           18502        2  210.1  ch1 pin high, armed for tick 6000
           18502        2  210.1  ch1 served, delay 0
           18504        2  210.2  ch1 pin low, armed for tick 12000
           18504        2  210.2  ch1 served, delay 0
           18506        2  210.3  ch1 pin high, armed for tick 18000
           18506        2  210.3  ch1 served, delay 0
           18508        2  210.4  ch2 served, delay 18508
           19000        2  240.0  ch2 pin high, armed for 240.0
           19000        2  240.0  ch2 served, delay 0
           22000        3   60.0  end

    """)
}

test "a first match that waited for the phase waits for its angle too" {
  program = "C0 00 0000  25 00 0000  31 00 0001  14 01 0258  12 00 0028  30 02 0000"
  drive = """
    0, 60, 180, 240, 300, 360, 370 cam, 420, 480, 540, 600, 660, 720, 780, 900, 960, 1020, 1080,
    1140, 1200, 1260, 1320, 1380, 1440, 1500, 1620, 1680, 1740, 1800
    """
  expect_trace(program, "--wheel 12-1", drive, """
               0        -      -  ch0 served, delay 0
              64        -      -  ch0 served, delay 0
             128        -      -  ch0 served, delay 0
             192        -      -  ch0 served, delay 0
             240        0   30.0  gap found
             256        0   38.0  ch0 served, delay 0
             320        0   70.0  ch0 served, delay 0
             370        0   95.0  cam found
            1740        2   60.0  ch0 pin high, armed for 60.0 of 720
            1740        2   60.0  ch0 served, delay 0
            1780        2   80.0  ch0 pin low, armed for tick 1780
            1780        2   80.0  ch0 served, delay 0
            1800        2   90.0  end

    """)
}

test "a first match has passed the angle that it's armed on, but one by time is still late" {
  program = "C0 03 0000  01 00 0708  10 01 0384  C0 02 0000  10 01 0386  C0 01 0000  12 01 0064"
  drive = """
    0, 300, 900, 1200, 1500, 1800, 2100, 2400, 2700, 3000, 3300, 3600, 3900, 4500, 4800, 5100, 5400,
    5700
    """
  expect_trace(program, "--wheel 12-1", drive, """
               0        -      -  ch0 served, delay 0
            1200        0   30.0  gap found
            1801        0   90.1  ch1 served, delay 1801
            1802        0   90.2  ch1 pin high, armed for 90.2
            1802        0   90.2  ch1 served, delay 0
            1803        0   90.3  ch2 served, delay 1803
            1804        0   90.4  ch2 pin high, armed for tick 100
            1804        0   90.4  ch2 served, delay 0
            5400        1   90.0  ch0 pin high, armed for 90.0
            5400        1   90.0  ch0 served, delay 0
            5700        1  120.0  end

    """)
}

test "a first match is measured from an estimate that's held" {
  program = "C0 00 0000  01 00 251C  10 01 0258"
  drive = """
    0, 300, 900, 1200, 1500, 1800, 2100, 2400, 2700, 3000, 3300, 3600, 3900, 4200, 4500, 4800, 5100,
    5400, 5700, 6000, 6300, 6600, 6900, 7200, 7500, 7800, 8100, 8400, 8700, 9000, 9300, 9600, 10200,
    10500, 10800, 11100
    """
  expect_trace(program, "--wheel 12-1", drive, """
               0        -      -  ch0 served, delay 0
            1200        0   30.0  gap found
            4500        1   30.0  gap missed, still counting teeth
            7800        -      -  gap lost, angle held
           10500        2   30.0  gap found
           10800        2   60.0  ch0 pin high, armed for 60.0
           10800        2   60.0  ch0 served, delay 0
           11100        2   90.0  end

    """)
}
