// Whole traces that show which waiting channel gets the execution unit.
import server/scenarios
import ../main { expect_trace }

with scenarios

test "matches that one early tooth jumps over all fire, and are served by priority" {
  program = """
    C0 01 0000  10 01 0384  10 00 03E8
    C0 02 0000  10 01 044C
    """
  drive = "100, 200, 400, 500, 510, 530"
  expect_trace(program, "--wheel 6-1", drive, """
               0        -      -  ch1 served, delay 0
               1        -      -  ch0 served, delay 1
             500        0   60.0  gap found
             510        0  120.0  ch0 pin high, armed for 90.0
             510        0  120.0  ch1 pin high, armed for 110.0
             510        0  120.0  ch1 served, delay 0
             511        0  126.0  ch0 served, delay 1
             512        0  132.0  ch0 pin low, armed for 100.0
             512        0  132.0  ch0 served, delay 0
             530        0  180.0  end

    """)
}

test "a starved channel's match still fires, and the end of the run says that it's waiting" {
  program = """
    C0 01 0000  12 01 0064
    C0 05 0000  12 03 000A  30 01 0000
    C0 05 0000  12 03 000A  30 01 0000
    """
  drive = ""
  expect_trace(program, "--wheel 36-1 --until 220", drive, """
               0        -      -  ch1 served, delay 0
               1        -      -  ch2 served, delay 1
               2        -      -  ch0 served, delay 2
              10        -      -  ch1 served, delay 0
              74        -      -  ch2 served, delay 64
             100        -      -  ch0 pin high, armed for tick 100
             138        -      -  ch1 served, delay 64
             202        -      -  ch2 served, delay 64
             220        -      -  ch0 still waiting, delay 120
             220        -      -  ch1 still waiting, delay 18
             220        -      -  end

    """)
}
