// Whole traces that show when --resync corrects the count of teeth, and what follows.
import server/scenarios
import ../main { expect_trace }

with scenarios

test "a dropped tooth is put right at the next gap with --resync, and loses the gap without" {
  program = "C0 03 0000  10 02 0DAC  30 00 0000"
  drive = """
    0, 300, 900, 1200, 1500, 1800, 2100, 2700, 3000, 3300, 3600, 3900, 4500, 4800, 5100, 5400, 5700,
    6000, 6300, 6600, 6900, 7200, 7500, 8100, 8400, 8700, 9000, 9300, 9600, 9900, 10200, 10500,
    10800, 11100, 11700, 12000, 12300
    """
  expect_trace(program, "--wheel 12-1 --resync", drive, """
               0        -      -  ch0 served, delay 0
            1200        0   30.0  gap found
            4800        1   30.0  gap found, count corrected
            4800        1   30.0  ch0 pin high, armed for 350.0
            4800        1   30.0  ch0 served, delay 0
            8000        1  350.0  ch0 pin low, armed for 350.0
            8000        1  350.0  ch0 served, delay 0
           11600        2  350.0  ch0 pin high, armed for 350.0
           11600        2  350.0  ch0 served, delay 0
           12300        3   60.0  end

    """)

  expect_trace(program, "--wheel 12-1", drive, """
               0        -      -  ch0 served, delay 0
            1200        0   30.0  gap found
            4800        1    0.0  ch0 pin high, armed for 350.0
            4800        1    0.0  ch0 served, delay 0
            5100        1   30.0  gap missed, still counting teeth
            8400        2    0.0  ch0 pin low, armed for 350.0
            8400        2    0.0  ch0 served, delay 0
            8700        -      -  gap lost, angle held
           12000        2   30.0  gap found
           12300        2   60.0  end

    """)
}

test "a spurious tooth is taken off the count, and the angle waits and doesn't run backward" {
  program = "C0 01 0000  10 02 01C2  10 02 01F4  30 00 0000"
  drive = """
    0, 300, 900, 1200, 1500, 1800, 1950, 2100, 2400, 2700, 3000, 3300, 3600, 3900, 4500, 4800, 5100
    """
  expect_trace(program, "--wheel 12-1 --resync", drive, """
               0        -      -  ch0 served, delay 0
            1200        0   30.0  gap found
            1350        0   45.0  ch0 pin high, armed for 45.0
            1350        0   45.0  ch0 served, delay 0
            1400        0   50.0  ch0 pin low, armed for 50.0
            1400        0   50.0  ch0 served, delay 0
            4500        1   30.0  gap missed, still counting teeth
            4800        1   45.0  gap found, count corrected
            4800        1   45.0  ch0 pin high, armed for 45.0
            4800        1   45.0  ch0 served, delay 0
            5000        1   50.0  ch0 pin low, armed for 50.0
            5000        1   50.0  ch0 served, delay 0
            5100        1   60.0  end

    """)
}

test "the angle and the rpm go on from a corrected tooth as from any second after the gap" {
  program = "C0 03 0000  10 01 0096  21 00 0000  24 00 0064  13 00 0000  30 00 0000"
  drive = """
    0, 300, 900, 1200, 1500, 1800, 2100, 2700, 3000, 3300, 3600, 3900, 4500, 4800, 5100, 5400, 5700,
    6300, 6600, 6900, 7200, 7500, 8100, 8400, 8700, 9000
    """
  expect_trace(program, "--wheel 12-1 --resync", drive, """
               0        -      -  ch0 served, delay 0
            1200        0   30.0  gap found
            4800        1   30.0  gap found, count corrected
            4800        1   30.0  ch0 pin high, armed for 15.0
            4800        1   30.0  ch0 served, delay 0
            4966        1   46.6  ch0 pin low, armed for tick 4966
            4966        1   46.6  ch0 served, delay 0
            8400        2   30.0  gap found, count corrected
            8400        2   30.0  ch0 pin high, armed for 15.0
            8400        2   30.0  ch0 served, delay 0
            8566        2   46.6  ch0 pin low, armed for tick 8566
            8566        2   46.6  ch0 served, delay 0
            9000        2   90.0  end

    """)
}

test "a correction keeps the phase, and its line comes before a missed pulse's" {
  program = "C0 03 0000  10 03 0384  14 02 00C8  30 01 0000"
  drive = """
    0, 300, 900, 1200, 1500, 1500 cam, 1800, 2100, 2400, 2700, 3000, 3300, 3600, 3900, 4500, 4800,
    5100, 5400, 5700, 6000, 6300, 6600, 6900, 7200, 7500, 8100, 8400, 8700, 9000, 9300, 9900, 10200,
    10500, 10800, 11100, 11700, 12000, 12300, 12600, 12900, 13200, 13500, 13800, 14100, 14400,
    14700, 15300, 15600, 15900
    """
  expect_trace(program, "--wheel 12-1 --resync", drive, """
               0        -      -  ch0 served, delay 0
            1200        0   30.0  gap found
            1500        0   60.0  cam found
            1800        0   90.0  ch0 served, delay 0
            8300        2   20.0  ch0 pin high, armed for 20.0 of 720
            8300        2   20.0  ch0 served, delay 0
           12000        3   30.0  gap found, count corrected
           12000        3   30.0  cam missed, still counting revolutions
           15500        4   20.0  ch0 pin low, armed for 20.0 of 720
           15500        4   20.0  ch0 served, delay 0
           15900        4   60.0  end

    """)
}

test "a correction forgets an earlier miss" {
  program = "C0 01 0000"
  drive = """
    0, 300, 900, 1200, 1500, 1800, 2100, 2400, 2700, 3000, 3300, 3900, 4500, 4800, 5100, 5400, 5700,
    6000, 6300, 6600, 6900, 7200, 7500, 8100, 8400, 8700, 9000, 9300, 9600, 9900, 10200, 10500,
    11100, 11700, 12000, 12300, 12600, 12900, 13200, 13500, 13800, 14100, 14400, 14700, 15300, 15600
    """
  expect_trace(program, "--wheel 12-1 --resync", drive, """
               0        -      -  ch0 served, delay 0
            1200        0   30.0  gap found
            5100        1   30.0  gap missed, still counting teeth
            8400        2   30.0  gap found, count corrected
           12300        3   30.0  gap missed, still counting teeth
           15600        4   30.0  gap found, count corrected
           15600        4   30.0  end

    """)
}

test "a count that's out by two is still missed and then lost" {
  program = "C0 01 0000"
  drive = """
    0, 300, 1200, 1500, 1800, 2400, 2700, 3300, 3600, 3900, 4800, 5100, 5400, 5700, 6000, 6300,
    6600, 6900, 7200, 7500, 8400, 8700, 9000, 9300, 9600, 9900, 10200, 10500, 10800, 11100, 12000,
    12300, 12600
    """
  expect_trace(program, "--wheel 12-2 --resync", drive, """
               0        -      -  ch0 served, delay 0
            1500        0   30.0  gap found
            5700        1   30.0  gap missed, still counting teeth
            9300        -      -  gap lost, angle held
           12300        2   30.0  gap found
           12600        2   60.0  end

    """)
}

test "a pause beside the gap corrects nothing" {
  program = "C0 01 0000"
  drive = """
    0, 300, 900, 1200, 1500, 1800, 2100, 2400, 2700, 3000, 3300, 3600, 8401, 9001, 9301, 9601
    """
  expect_trace(program, "--wheel 12-1 --resync", drive, """
               0        -      -  ch0 served, delay 0
            1200        0   30.0  gap found
            9301        1   30.0  gap missed, still counting teeth
            9601        1   60.0  end

    """)
}
