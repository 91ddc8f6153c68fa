// Whole traces that show what the angle and the rpm do when the teeth stop.
import server/scenarios
import ../main { expect_trace }

with scenarios

test "until the last tick that there is, the estimate stays just short of the next tooth" {
  program = "C0 00 0000  10 01 04AF  10 00 04B0"
  drive = "100, 200, 400, 500"
  expect_trace(program, "--wheel 6-1 --until 1000000000000000", drive, """
               0        -      -  ch0 served, delay 0
             500        0   60.0  gap found
             600        0  119.9  ch0 pin high, armed for 119.9
             600        0  119.9  ch0 served, delay 0
    1000000000000000        0  119.9  end

    """)
}

test "a fuel pump is switched off once the teeth have stopped" {
  program = """
    C0 00 0000  12 03 08CA  21 00 0000  31 05 0064  02 01 0000  30 00 0000  02 00 0000  30 00 0000
    """
  drive = "0, 300, 900, 1200, 1500, 1800, 2100"
  expect_trace(program, "--wheel 12-1 --until 7000", drive, """
               0        -      -  ch0 served, delay 0
            1200        0   30.0  gap found
            2250        0  135.0  ch0 served, delay 0
            2252        0  135.2  ch0 pin high
            4500        0  149.9  ch0 served, delay 0
            6750        0  149.9  ch0 served, delay 0
            6752        0  149.9  ch0 pin low
            7000        0  149.9  end

    """)
}

test "the rpm reads as 0 one tick after four times the gap's length" {
  program = """
    C0 00 0000  12 03 1195  21 00 0000  31 05 0064  02 01 0000  30 00 0000  02 00 0000  30 00 0000
    """
  drive = "0, 300, 900, 1200, 1500, 1800, 2100"
  expect_trace(program, "--wheel 12-1 --until 7000", drive, """
               0        -      -  ch0 served, delay 0
            1200        0   30.0  gap found
            4501        0  149.9  ch0 served, delay 0
            7000        0  149.9  end

    """)
}

test "a stall is timed by the last interval, even the gap's, and the next tooth ends it" {
  program = """
    C0 00 0000  12 03 0BB8  21 00 0000  31 05 0064  02 01 0000  30 00 0000  02 00 0000  30 00 0000
    """
  drive = """
    0, 300, 1200, 1500, 1800, 2100, 2400, 2700, 3000, 3300, 3600, 3900, 4800, 19000, 19300, 19600,
    19900, 20200, 20500, 20800, 21100
    """
  expect_trace(program, "--wheel 12-2", drive, """
               0        -      -  ch0 served, delay 0
            1500        0   30.0  gap found
            3000        0  180.0  ch0 served, delay 0
            3002        0  180.2  ch0 pin high
            6000        1   29.9  ch0 served, delay 0
            9000        1   29.9  ch0 served, delay 0
           12000        1   29.9  ch0 served, delay 0
           15000        1   29.9  ch0 served, delay 0
           18000        1   29.9  ch0 served, delay 0
           18002        1   29.9  ch0 pin low
           19000        1   30.0  gap missed, still counting teeth
           21000        1  230.0  ch0 served, delay 0
           21002        1  230.2  ch0 pin high
           21100        1  240.0  end

    """)
}
