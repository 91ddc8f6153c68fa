// Whole traces that show how the cam finds and loses the phase, and what cycle matches then do.
import server/scenarios
import ../main { expect_trace }

with scenarios

const coil_and_injector = """
  C0 03 0000  14 01 1A2C  10 00 0DAC  30 00 0000
  C0 02 0000  14 01 03E8  25 00 0000  22 00 0001  23 00 00C8  13 00 0000  30 00 0000
  """

test "cycle matches act as plain ones until the cam is found, and then come once a cycle" {
  drive = """
    0, 600, 1800, 2400, 3000, 3600, 4200, 5400, 6000, 6600, 7200, 7400 cam, 7800, 9000, 9600, 10200,
    10800, 11400, 12600, 13200, 13800, 14400, 14600 cam, 15000, 16200, 16800, 17400, 18000, 18600,
    19800
    """
  expect_trace(coil_and_injector, "--wheel 6-1", drive, """
               0        -      -  ch0 served, delay 0
               1        -      -  ch1 served, delay 1
            2400        0   60.0  gap found
            2800        0  100.0  ch1 pin high, armed for 100.0
            2800        0  100.0  ch1 served, delay 0
            3000        0  120.0  ch1 pin low, armed for tick 3000
            3000        0  120.0  ch1 served, delay 0
            4900        0  310.0  ch0 pin high, armed for 310.0
            4900        0  310.0  ch0 served, delay 0
            5300        0  350.0  ch0 pin low, armed for 350.0
            5300        0  350.0  ch0 served, delay 0
            6400        1  100.0  ch1 pin high, armed for 100.0
            6400        1  100.0  ch1 served, delay 0
            6600        1  120.0  ch1 pin low, armed for tick 6600
            6600        1  120.0  ch1 served, delay 0
            7400        1  200.0  cam found
            8500        1  310.0  ch0 pin high, armed for 310.0
            8500        1  310.0  ch0 served, delay 0
            8900        1  350.0  ch0 pin low, armed for 350.0
            8900        1  350.0  ch0 served, delay 0
           10000        2  100.0  ch1 pin high, armed for 100.0
           10000        2  100.0  ch1 served, delay 0
           10400        2  140.0  ch1 pin low, armed for tick 10400
           10400        2  140.0  ch1 served, delay 0
           12100        2  310.0  ch0 pin high, armed for 670.0 of 720
           12100        2  310.0  ch0 served, delay 0
           12500        2  350.0  ch0 pin low, armed for 350.0
           12500        2  350.0  ch0 served, delay 0
           13600        3  100.0  ch1 pin high, armed for 100.0 of 720
           13600        3  100.0  ch1 served, delay 0
           14000        3  140.0  ch1 pin low, armed for tick 14000
           14000        3  140.0  ch1 served, delay 0
           14600        3  200.0  cam pulse
           19300        4  310.0  ch0 pin high, armed for 670.0 of 720
           19300        4  310.0  ch0 served, delay 0
           19700        4  350.0  ch0 pin low, armed for 350.0
           19700        4  350.0  ch0 served, delay 0
           19800        5    0.0  end

    """)
}

test "with no cam, a program of cycle matches limps home on wasted sparks" {
  drive = "0, 600, 1800, 2400, 3000, 3600, 4200, 5400, 6000, 6600, 7200, 7800, 9000, 9600"
  expect_trace(coil_and_injector, "--wheel 6-1", drive, """
               0        -      -  ch0 served, delay 0
               1        -      -  ch1 served, delay 1
            2400        0   60.0  gap found
            2800        0  100.0  ch1 pin high, armed for 100.0
            2800        0  100.0  ch1 served, delay 0
            3000        0  120.0  ch1 pin low, armed for tick 3000
            3000        0  120.0  ch1 served, delay 0
            4900        0  310.0  ch0 pin high, armed for 310.0
            4900        0  310.0  ch0 served, delay 0
            5300        0  350.0  ch0 pin low, armed for 350.0
            5300        0  350.0  ch0 served, delay 0
            6400        1  100.0  ch1 pin high, armed for 100.0
            6400        1  100.0  ch1 served, delay 0
            6600        1  120.0  ch1 pin low, armed for tick 6600
            6600        1  120.0  ch1 served, delay 0
            8500        1  310.0  ch0 pin high, armed for 310.0
            8500        1  310.0  ch0 served, delay 0
            8900        1  350.0  ch0 pin low, armed for 350.0
            8900        1  350.0  ch0 served, delay 0
            9600        2   60.0  end

    """)
}

test "a missed pulse keeps the phase, and a match outlasts the pulse that loses it" {
  program = "C0 01 0000  14 02 0BB8  30 00 0000"
  drive = """
    0, 600, 1800, 2400, 3000, 3600, 3800 cam, 4100 cam, 4200, 5400, 6000, 6600, 7200, 7800, 9000,
    9600, 10200, 10800, 11400, 12600, 13200, 13800, 14400, 14600 cam, 15000, 16200, 16800, 17400,
    18000, 18600, 19800, 20400, 21000, 21600, 21800 cam, 22200, 23400, 24000, 24600, 25200, 25800,
    27000, 27600, 28200, 28800, 29000 cam, 29400, 30600
    """
  expect_trace(program, "--wheel 6-1", drive, """
               0        -      -  ch0 served, delay 0
            2400        0   60.0  gap found
            3800        0  200.0  cam found
            4100        0  230.0  cam pulse
            4800        0  300.0  ch0 pin high, armed for 300.0
            4800        0  300.0  ch0 served, delay 0
           12000        2  300.0  ch0 pin low, armed for 300.0 of 720
           12000        2  300.0  ch0 served, delay 0
           12600        3    0.0  cam missed, still counting revolutions
           14600        3  200.0  cam lost
           19200        4  300.0  ch0 pin high, armed for 300.0 of 720
           19200        4  300.0  ch0 served, delay 0
           21800        5  200.0  cam found
           22800        5  300.0  ch0 pin low, armed for 300.0
           22800        5  300.0  ch0 served, delay 0
           29000        7  200.0  cam pulse
           30000        7  300.0  ch0 pin high, armed for 300.0 of 720
           30000        7  300.0  ch0 served, delay 0
           30600        8    0.0  end

    """)
}

test "losing the gap loses the phase, and a pulse does nothing while the angle is held" {
  program = "C0 01 0000  14 02 1194  30 00 0000"
  drive = """
    0, 300 cam, 600, 1800, 2400, 2800 cam, 3000, 4200, 5400, 6000, 6600, 7200, 7800, 9000, 9600,
    10200, 10800, 11000 cam, 11400, 12600, 13200, 13200 cam, 13800, 14400, 15000, 16200, 16800,
    17400, 18000, 18600, 19800, 20400, 20400 cam, 21000, 21600, 22200, 23400, 24000, 24600, 25200,
    25800, 27000
    """
  expect_trace(program, "--wheel 6-1", drive, """
               0        -      -  ch0 served, delay 0
             300        -      -  cam pulse
            2400        0   60.0  gap found
            2700        0   90.0  ch0 pin high, armed for 90.0
            2700        0   90.0  ch0 served, delay 0
            2800        0  100.0  cam found
            6600        1   60.0  gap missed, still counting teeth
            6900        1   90.0  ch0 pin low, armed for 90.0
            6900        1   90.0  ch0 served, delay 0
           10200        -      -  gap lost, angle held
           10200        -      -  cam lost
           11000        -      -  cam pulse
           13200        2   60.0  gap found
           13200        2   60.0  cam found
           17100        3   90.0  ch0 pin high, armed for 450.0 of 720
           17100        3   90.0  ch0 served, delay 0
           20400        4   60.0  cam pulse
           24300        5   90.0  ch0 pin low, armed for 450.0 of 720
           24300        5   90.0  ch0 served, delay 0
           27000        6    0.0  end

    """)
}

test "a cycle match that's left behind moves on by whole cycles, even to ahead of the estimate" {
  program = "C0 01 0000  10 03 05DC  01 00 2AF8  14 01 07D0  01 00 20D0  14 00 0834  14 01 0898"
  drive = """
    0, 600, 1800, 2400, 2800 cam, 3000, 3600, 4200, 5400, 6000, 6600, 7200, 7800, 9000, 9600,
    10000 cam, 10200, 10800, 11400, 12600, 13200, 13800, 14400, 15000, 16200, 16800, 17200 cam,
    17400, 18000, 18600, 19800, 20400, 21000, 21600, 22200, 23400, 24000, 24400 cam, 24600, 25200,
    25800, 27000, 27600, 28200, 28800, 29400, 30600, 31200, 31600 cam, 31800, 32400, 33000, 34200
    """
  expect_trace(program, "--wheel 6-1", drive, """
               0        -      -  ch0 served, delay 0
            2400        0   60.0  gap found
            2800        0  100.0  cam found
            3300        0  150.0  ch0 served, delay 0
           10000        2  100.0  cam pulse
           14300        3  170.0  ch0 fell behind, revolutions skipped 2
           14301        3  170.1  ch0 pin high, armed for 200.0 of 720
           14301        3  170.1  ch0 served, delay 0
           17200        4  100.0  cam pulse
           22701        5  290.1  ch0 fell behind, revolutions skipped 4
           24400        6  100.0  cam pulse
           25500        6  210.0  ch0 pin low, armed for 210.0 of 720
           25500        6  210.0  ch0 served, delay 0
           25600        6  220.0  ch0 pin high, armed for 220.0 of 720
           25600        6  220.0  ch0 served, delay 0
           31600        8  100.0  cam pulse
           34200        9    0.0  end

    """)
}

test "on one tick the tooth's lines come first, then the pulse, and then the comparators" {
  program = "C0 01 0000  20 00 F1F0  15 02 0000  30 01 0000"
  drive = """
    0, 600, 1800, 2400, 3000, 3600, 4200, 5400, 5400 cam, 6000, 6600, 7200, 7800, 9000, 9600, 10200,
    10800, 11400, 12600, 12600 cam, 13200, 13800, 14400, 15000, 16200, 16800, 17400, 18000, 18600,
    19800, 20400, 21000, 21600, 22200, 23400, 23400 cam, 23650 cam
    """
  expect_trace(program, "--wheel 6-1", drive, """
               0        -      -  ch0 served, delay 0
            2400        0   60.0  gap found
            5400        1    0.0  cam found
            5400        1    0.0  ch0 pin high, armed for 0.0
            5400        1    0.0  ch0 served, delay 0
            9000        2    0.0  ch0 pin low, armed for 360.0 of 720
            9000        2    0.0  ch0 served, delay 0
           12600        3    0.0  cam pulse
           16200        4    0.0  ch0 pin high, armed for 360.0 of 720
           16200        4    0.0  ch0 served, delay 0
           23400        6    0.0  cam missed, still counting revolutions
           23400        6    0.0  cam lost
           23400        6    0.0  ch0 pin low, armed for 360.0 of 720
           23400        6    0.0  ch0 served, delay 0
           23650        6   25.0  cam found
           23650        6   25.0  end

    """)
}
