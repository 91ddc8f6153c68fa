// Whole traces that show what is taken for the gap, and what is only a pause.
import server/scenarios
import ../main { coil, expect_trace }

with scenarios

test "a pause in cranking isn't taken for the gap" {
  drive = "0, 1000, 1002000, 1003000, 1005000, 1006000, 1007000, 1008000, 1009000"
  expect_trace(coil, "--wheel 6-1", drive, """
               0        -      -  ch0 served, delay 0
         1006000        0   60.0  gap found
         1007500        0  150.0  ch0 pin high, armed for 150.0
         1007500        0  150.0  ch0 served, delay 0
         1008500        0  210.0  ch0 pin low, armed for 210.0
         1008500        0  210.0  ch0 served, delay 0
         1009000        0  240.0  end

    """)
}

test "four times the gap's length still passes for it" {
  drive = "0, 1000, 15400, 16600, 17800, 19000, 20200"
  expect_trace(coil, "--wheel 8-2", drive, """
               0        -      -  ch0 served, delay 0
           16600        0   45.0  gap found
           19400        0  150.0  ch0 pin high, armed for 150.0
           19400        0  150.0  ch0 served, delay 0
           20200        0  180.0  end

    """)
}

test "one tick more than four times the gap's length is a pause" {
  drive = "0, 1200, 15601, 16601, 17601, 20601, 21601, 22601, 23601, 24601, 25601"
  expect_trace(coil, "--wheel 8-2", drive, """
               0        -      -  ch0 served, delay 0
           21601        0   45.0  gap found
           23935        0  150.0  ch0 pin high, armed for 150.0
           23935        0  150.0  ch0 served, delay 0
           25268        0  210.0  ch0 pin low, armed for 210.0
           25268        0  210.0  ch0 served, delay 0
           25601        0  225.0  end

    """)
}

test "a pause inside the real gap counts as a missed gap" {
  drive = """
    0, 1000, 3000, 4000, 5000, 6000, 7000, 59000, 60000, 61000, 62000, 63000, 65000, 66000, 67000,
    68000
    """
  expect_trace(coil, "--wheel 6-1", drive, """
               0        -      -  ch0 served, delay 0
            4000        0   60.0  gap found
            5500        0  150.0  ch0 pin high, armed for 150.0
            5500        0  150.0  ch0 served, delay 0
            6500        0  210.0  ch0 pin low, armed for 210.0
            6500        0  210.0  ch0 served, delay 0
           60000        1   60.0  gap missed, still counting teeth
           61500        1  150.0  ch0 pin high, armed for 150.0
           61500        1  150.0  ch0 served, delay 0
           62500        1  210.0  ch0 pin low, armed for 210.0
           62500        1  210.0  ch0 served, delay 0
           66000        2   60.0  gap found
           67500        2  150.0  ch0 pin high, armed for 150.0
           67500        2  150.0  ch0 served, delay 0
           68000        2  180.0  end

    """)
}
