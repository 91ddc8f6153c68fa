// These tests run the real main on a simulated machine.
import random { Rng }
import server/scenarios { CommandResult, run_command, start_command, write_file }
import ./trace

// This is the file "blip" of every test. Its pin goes high once, for a moment.
const blip = """
  C0 01 0000  # a channel of priority 1
  10 01 0384  # pin high at 90 degrees
  12 00 0014  # pin low 20 ticks later
  """

// On a 6-1 wheel, these show the gap, and then reach 120 degrees.
const arrivals = "# cranking\n100\n200\n400\n500\n\n600\n"

const until_the_rise = """
          tick      rev  angle  event
             0        -      -  ch0 served, delay 0
           500        0   60.0  gap found
           550        0   90.0  ch0 pin high, armed for 90.0
           550        0   90.0  ch0 served, delay 0

  """

const whole_trace = until_the_rise + """
           570        0  102.0  ch0 pin low, armed for tick 570
           570        0  102.0  ch0 served, delay 0
           600        0  120.0  end

  """

fn with_tool(scene: fn()) {
  scenarios.run(main, autostart: false, files: [("blip", blip), ("teeth", arrivals)], scene)
}

test "the trace is the same for teeth from a file or a pipe, and for hex or raw bytes"
    with scenarios {
  with_tool(() => {
    expected = CommandResult { stdout: whole_trace }
    expect run_command("blip teeth --wheel 6-1") == expected
    expect run_command("blip --wheel 6-1", input: arrivals) == expected
    write_file("raw", [0xc0, 1, 0, 0, 0x10, 1, 0x03, 0x84, 0x12, 0, 0, 0x14])
    expect run_command("raw teeth --raw --wheel 6-1") == expected
  })
}

test "--until ends the run before the last tooth, on it, or after the engine stalls"
    with scenarios {
  with_tool(() => {
    expect run_command("blip teeth --wheel 6-1 --until 550")
      == CommandResult { stdout: until_the_rise + "         550        0   90.0  end\n" }
    expect run_command("blip teeth --wheel 6-1 --until 600").stdout == whole_trace
    expect run_command("blip teeth --wheel 6-1 --until 5000").stdout
      .ends_with("        5000        0  179.9  end\n")
  })
}

test "with no teeth, only tick 0 runs" with scenarios {
  with_tool(() => {
    expect run_command("blip", input: each("", "0\n")).stdout.lines()[1..]
      == ["           0        -      -  ch0 served, delay 0", "           0        -      -  end"]
  })
}

const coil = """
  C0 03 0000
  10 01 05DC  # pin high at 150 degrees
  10 00 0834  # pin low at 210 degrees
  30 00 0000

  """

// Expects a run to succeed, and to print these lines under the heading. The drive is the lines of
// standard input, with commas between them.
fn expect_trace(program: Str, options: Str, drive: Str, lines: Str) {
  with_tool(() => {
    write_file("program", program)
    expect run_command("program {options}", input: one_to_a_line(drive))
      == CommandResult { stdout: trace.heading + lines }
  })
}

fn one_to_a_line(drive: Str) -> Text { drive.split(',').map(line => "{line.trim()}\n").join("") }

test "a pause in cranking isn't taken for the gap" with scenarios {
  drive = "0, 1000, 1002000, 1003000, 1005000, 1006000, 1007000, 1008000, 1009000"
  expect_trace(coil, "--wheel 6-1", drive, """
               0        -      -  ch0 served, delay 0
         1006000        0   60.0  gap found
         1007500        0  150.0  ch0 pin high, armed for 150.0
         1007500        0  150.0  ch0 served, delay 0
         1008500        0  210.0  ch0 pin low, armed for 210.0
         1008500        0  210.0  ch0 served, delay 0
         1009000        0  240.0  end

    """)
}

test "four times the gap's length still passes for it" with scenarios {
  drive = "0, 1000, 15400, 16600, 17800, 19000, 20200"
  expect_trace(coil, "--wheel 8-2", drive, """
               0        -      -  ch0 served, delay 0
           16600        0   45.0  gap found
           19400        0  150.0  ch0 pin high, armed for 150.0
           19400        0  150.0  ch0 served, delay 0
           20200        0  180.0  end

    """)
}

test "one tick more than four times the gap's length is a pause" with scenarios {
  drive = "0, 1200, 15601, 16601, 17601, 20601, 21601, 22601, 23601, 24601, 25601"
  expect_trace(coil, "--wheel 8-2", drive, """
               0        -      -  ch0 served, delay 0
           21601        0   45.0  gap found
           23935        0  150.0  ch0 pin high, armed for 150.0
           23935        0  150.0  ch0 served, delay 0
           25268        0  210.0  ch0 pin low, armed for 210.0
           25268        0  210.0  ch0 served, delay 0
           25601        0  225.0  end

    """)
}

test "a pause inside the real gap counts as a missed gap" with scenarios {
  drive = """
    0, 1000, 3000, 4000, 5000, 6000, 7000, 59000, 60000, 61000, 62000, 63000, 65000, 66000, 67000,
    68000
    """
  expect_trace(coil, "--wheel 6-1", drive, """
               0        -      -  ch0 served, delay 0
            4000        0   60.0  gap found
            5500        0  150.0  ch0 pin high, armed for 150.0
            5500        0  150.0  ch0 served, delay 0
            6500        0  210.0  ch0 pin low, armed for 210.0
            6500        0  210.0  ch0 served, delay 0
           60000        1   60.0  gap missed, still counting teeth
           61500        1  150.0  ch0 pin high, armed for 150.0
           61500        1  150.0  ch0 served, delay 0
           62500        1  210.0  ch0 pin low, armed for 210.0
           62500        1  210.0  ch0 served, delay 0
           66000        2   60.0  gap found
           67500        2  150.0  ch0 pin high, armed for 150.0
           67500        2  150.0  ch0 served, delay 0
           68000        2  180.0  end

    """)
}

test "a channel that was kept waiting ends its pulse, and skips the rest" with scenarios {
  chore = "C0 01 0000  12 03 1388  01 00 9858"
  drive = """
    0, 1000, 3000, 4000, 5000, 6000, 7000, 9000, 10000, 11000, 12000, 13000, 15000, 16000, 17000,
    18000, 19000, 21000, 22000, 23000, 24000, 25000, 27000, 28000, 29000, 30000, 31000, 33000,
    34000, 35000, 36000, 37000, 39000, 40000, 41000, 42000, 43000, 45000, 46000, 47000, 48000,
    49000, 51000, 52000, 53000, 54000, 55000, 57000
    """
  expect_trace(coil + chore, "--wheel 6-1", drive, """
               0        -      -  ch0 served, delay 0
               1        -      -  ch1 served, delay 1
            4000        0   60.0  gap found
            5000        0  120.0  ch1 served, delay 0
            5500        0  150.0  ch0 pin high, armed for 150.0
           44001        6  300.0  ch0 served, delay 38501
           44001        6  300.0  ch0 fell behind, revolutions skipped 6
           44002        6  300.1  ch0 pin low, armed for 210.0
           44002        6  300.1  ch0 served, delay 0
           47500        7  150.0  ch0 pin high, armed for 150.0
           47500        7  150.0  ch0 served, delay 0
           48500        7  210.0  ch0 pin low, armed for 210.0
           48500        7  210.0  ch0 served, delay 0
           53500        8  150.0  ch0 pin high, armed for 150.0
           53500        8  150.0  ch0 served, delay 0
           54500        8  210.0  ch0 pin low, armed for 210.0
           54500        8  210.0  ch0 served, delay 0
           57000        9    0.0  end

    """)
}

test "a match that's exactly a revolution late is moved on, and one just short of that isn't"
    with scenarios {
  program = """
    C0 03 0000  12 03 13BA  10 01 05DC
    C0 03 0000  12 03 13BA  20 00 05DE  11 01 0000
    C0 01 0000  12 03 1388  01 00 1964
    """
  drive = "0, 1000, 3000, 4000, 5000, 6000, 7000, 9000, 10000, 11000, 12000, 13000"
  expect_trace(program, "--wheel 6-1", drive, """
               0        -      -  ch0 served, delay 0
               1        -      -  ch1 served, delay 1
               2        -      -  ch2 served, delay 2
            4000        0   60.0  gap found
            5000        0  120.0  ch2 served, delay 0
           11501        1  150.0  ch0 served, delay 6451
           11501        1  150.0  ch0 fell behind, revolutions skipped 1
           11502        1  150.1  ch0 pin high, armed for 150.0
           11502        1  150.1  ch1 served, delay 6452
           11504        1  150.2  ch1 pin high, armed for 150.2
           11504        1  150.2  ch0 served, delay 2
           11505        1  150.3  ch1 served, delay 1
           13000        1  240.0  end

    """)
}

test "matches by time still catch up, and a late first match by angle skips nothing"
    with scenarios {
  program = """
    C0 09 0000  01 00 4844
    C0 02 0000  12 02 1770  30 00 0000
    C0 01 0000  20 00 FB50  11 02 0000  30 01 0000
    """
  drive = """
    0, 1000, 3000, 4000, 5000, 6000, 7000, 9000, 10000, 11000, 12000, 13000, 15000, 16000, 17000,
    18000, 19000, 21000, 22000
    """
  expect_trace(program, "--wheel 6-1", drive, """
               0        -      -  ch0 served, delay 0
            4000        0   60.0  gap found
           18501        2  210.0  ch1 served, delay 18501
           18502        2  210.1  ch1 pin high, armed for tick 6000
           18502        2  210.1  ch1 served, delay 0
           18504        2  210.2  ch1 pin low, armed for tick 12000
           18504        2  210.2  ch1 served, delay 0
           18506        2  210.3  ch1 pin high, armed for tick 18000
           18506        2  210.3  ch1 served, delay 0
           18508        2  210.4  ch2 served, delay 18508
           19000        2  240.0  ch2 pin high, armed for 240.0
           19000        2  240.0  ch2 served, delay 0
           22000        3   60.0  end

    """)
}

test "a mistake in the program is reported with its place, and nothing runs" with scenarios {
  cases = [
    ("", "", "line 1: a program has to begin with a channel word, C0"),
    ("C0 00 0000\n\n99 00 0000", "", "line 3: there's no such opcode"),
    ("C0 00 0000\nhalt", "", "line 2: expected bytes, each as two hex digits"),
    (
      "C0 00 0000\n14 01 1C1F\n14 00 1C20\n",
      "",
      "line 3: a cycle angle has to be below 1C20, which is 720 degrees",
    ),
    ("12345", " --raw", "byte 4: the program ends partway through a four-byte word"),
  ]

  with_tool(() => {
    for (contents, option, message) in cases {
      write_file("bad", contents)
      expect run_command("bad teeth{option}")
        == CommandResult { exit_code: 1, stderr: "sparks: bad, {message}\n" }
    }
  })
}

test "a bad tooth ends the trace where it is" with scenarios {
  with_tool(() => {
    write_file("bad", "5\n# again\n5\n")
    expect run_command("blip bad") == CommandResult {
      exit_code: 1,
      stdout: trace.heading + "           0        -      -  ch0 served, delay 0\n",
      stderr: "sparks: bad, line 3: each tooth has to arrive later than the one before\n",
    }
  })
}

test "a comment doesn't hide the rest of a file whose lines end with CR alone" with scenarios {
  with_tool(() => {
    message = "sparks: bad, line 1: a line has to end with LF or CR LF, and not CR alone\n"
    write_file("bad", blip.replace("\n", "\r"))
    expect run_command("bad teeth") == CommandResult { exit_code: 1, stderr: message }
    write_file("bad", arrivals.replace("\n", "\r"))
    expect run_command("blip bad")
      == CommandResult { exit_code: 1, stdout: trace.heading, stderr: message }
  })
}

// Ends each line with one of the endings, and puts a comment on some.
fn retyped(edit rng: Rng, text: Str, endings: [Str]) -> Text {
  var copied = ""
  for line in text.lines() {
    copied.add(line)
    if rng.below(4) == 0 { copied.add(["#", " # 700"][rng.below(2)]) }
    copied.add(endings[rng.below(endings.size)])
  }

  copied
}

test "however its lines end, a file is read whole or refused" (seed: u64) with scenarios {
  var rng = random.new(seed)

  // Only the last of these has no LF, so a file without it has to be accepted.
  endings: List<Str> = ["\n", "\r\n", "\r\r\n", "\n\r", "\r"]
  count = each(4, 5)
  program_text = retyped(edit rng, blip, endings[..count])
  teeth_text = retyped(edit rng, arrivals, endings[..count])
  with_tool(() => {
    write_file("program", program_text)
    write_file("drive", teeth_text)
    outcome = run_command(each("program teeth --wheel 6-1", "blip drive --wheel 6-1"))
    if count == 5 and outcome.exit_code == 1 {
      expect whole_trace.starts_with(outcome.stdout) and outcome.stdout != whole_trace
    } else {
      expect outcome == CommandResult { stdout: whole_trace }
    }
  })
}

test "a bad option or a missing file exits with 2" with scenarios {
  with_tool(() => {
    expect run_command(each("x teeth", "blip x"))
      == CommandResult { exit_code: 2, stderr: "sparks: \"x\": no such file or folder\n" }
    for arguments in ["", "blip --wheel 36-0", "blip --until -1"] {
      expect run_command(arguments).exit_code == 2
    }

    expect run_command("--help").stdout.contains("usage")
  })
}

test "a reader that goes away ends the tool with 141" with scenarios {
  with_tool(() => {
    process = start_command("blip teeth")
    process.close_output()
    expect process.wait_for_exit(1m) == 141
  })
}

test "a pulse that's earlier than the tooth before it is a bad line" with scenarios {
  with_tool(() => {
    write_file("program", "C0 00 0000\n")
    write_file("bad", "0\n600\n599 cam\n1800\n")
    message =
      "each tooth or cam pulse has to be later than the last, except a pulse on a tooth's tick"
    expect run_command("program bad --wheel 6-1") == CommandResult {
      exit_code: 1,
      stdout: trace.heading + "           0        -      -  ch0 served, delay 0\n",
      stderr: "sparks: bad, line 3: {message}\n",
    }
  })
}

test "the run ends at the last pulse, unless --until is earlier" with scenarios {
  with_tool(() => {
    write_file("drive", "100\n200\n400\n500\n560 cam\n")
    expect run_command("blip drive --wheel 6-1").stdout == until_the_rise + """
               560        0   96.0  cam found
               560        0   96.0  end

      """
    expect run_command("blip drive --wheel 6-1 --until 559").stdout
      == until_the_rise + "         559        0   95.4  end\n"
  })
}

test "a bad line doesn't cut off the lines of the last tooth or pulse" with scenarios {
  drive = """
    0, 1000, 3000, 4000, 5000, 5000 cam, 6000, 7000, 9000, 10000, 11000, 12000, 13000, 15000, 16000,
    17000, 18000, 19000, 21000
    """
  with_tool(() => {
    good = one_to_a_line(drive)
    missed = "       21000        3    0.0  cam missed, still counting revolutions\n"
    expect run_command("blip --wheel 6-1", input: good + "soon\n").stdout.ends_with(missed)
    expect run_command("blip --wheel 6-1", input: good + "21500 cam\nsoon\n").stdout
      .ends_with(missed + "       21500        3   30.0  cam lost\n")
  })
}

const coil_and_injector = """
  C0 03 0000  14 01 1A2C  10 00 0DAC  30 00 0000
  C0 02 0000  14 01 03E8  25 00 0000  22 00 0001  23 00 00C8  13 00 0000  30 00 0000
  """

test "cycle matches act as plain ones until the cam is found, and then come once a cycle"
    with scenarios {
  drive = """
    0, 600, 1800, 2400, 3000, 3600, 4200, 5400, 6000, 6600, 7200, 7400 cam, 7800, 9000, 9600, 10200,
    10800, 11400, 12600, 13200, 13800, 14400, 14600 cam, 15000, 16200, 16800, 17400, 18000, 18600,
    19800
    """
  expect_trace(coil_and_injector, "--wheel 6-1", drive, """
               0        -      -  ch0 served, delay 0
               1        -      -  ch1 served, delay 1
            2400        0   60.0  gap found
            2800        0  100.0  ch1 pin high, armed for 100.0
            2800        0  100.0  ch1 served, delay 0
            3000        0  120.0  ch1 pin low, armed for tick 3000
            3000        0  120.0  ch1 served, delay 0
            4900        0  310.0  ch0 pin high, armed for 310.0
            4900        0  310.0  ch0 served, delay 0
            5300        0  350.0  ch0 pin low, armed for 350.0
            5300        0  350.0  ch0 served, delay 0
            6400        1  100.0  ch1 pin high, armed for 100.0
            6400        1  100.0  ch1 served, delay 0
            6600        1  120.0  ch1 pin low, armed for tick 6600
            6600        1  120.0  ch1 served, delay 0
            7400        1  200.0  cam found
            8500        1  310.0  ch0 pin high, armed for 310.0
            8500        1  310.0  ch0 served, delay 0
            8900        1  350.0  ch0 pin low, armed for 350.0
            8900        1  350.0  ch0 served, delay 0
           10000        2  100.0  ch1 pin high, armed for 100.0
           10000        2  100.0  ch1 served, delay 0
           10400        2  140.0  ch1 pin low, armed for tick 10400
           10400        2  140.0  ch1 served, delay 0
           12100        2  310.0  ch0 pin high, armed for 670.0 of 720
           12100        2  310.0  ch0 served, delay 0
           12500        2  350.0  ch0 pin low, armed for 350.0
           12500        2  350.0  ch0 served, delay 0
           13600        3  100.0  ch1 pin high, armed for 100.0 of 720
           13600        3  100.0  ch1 served, delay 0
           14000        3  140.0  ch1 pin low, armed for tick 14000
           14000        3  140.0  ch1 served, delay 0
           14600        3  200.0  cam pulse
           19300        4  310.0  ch0 pin high, armed for 670.0 of 720
           19300        4  310.0  ch0 served, delay 0
           19700        4  350.0  ch0 pin low, armed for 350.0
           19700        4  350.0  ch0 served, delay 0
           19800        5    0.0  end

    """)
}

test "with no cam, the same program limps home on wasted sparks" with scenarios {
  drive = "0, 600, 1800, 2400, 3000, 3600, 4200, 5400, 6000, 6600, 7200, 7800, 9000, 9600"
  expect_trace(coil_and_injector, "--wheel 6-1", drive, """
               0        -      -  ch0 served, delay 0
               1        -      -  ch1 served, delay 1
            2400        0   60.0  gap found
            2800        0  100.0  ch1 pin high, armed for 100.0
            2800        0  100.0  ch1 served, delay 0
            3000        0  120.0  ch1 pin low, armed for tick 3000
            3000        0  120.0  ch1 served, delay 0
            4900        0  310.0  ch0 pin high, armed for 310.0
            4900        0  310.0  ch0 served, delay 0
            5300        0  350.0  ch0 pin low, armed for 350.0
            5300        0  350.0  ch0 served, delay 0
            6400        1  100.0  ch1 pin high, armed for 100.0
            6400        1  100.0  ch1 served, delay 0
            6600        1  120.0  ch1 pin low, armed for tick 6600
            6600        1  120.0  ch1 served, delay 0
            8500        1  310.0  ch0 pin high, armed for 310.0
            8500        1  310.0  ch0 served, delay 0
            8900        1  350.0  ch0 pin low, armed for 350.0
            8900        1  350.0  ch0 served, delay 0
            9600        2   60.0  end

    """)
}

test "a missed pulse keeps the phase, and a match outlasts the pulse that loses it" with scenarios {
  program = "C0 01 0000  14 02 0BB8  30 00 0000"
  drive = """
    0, 600, 1800, 2400, 3000, 3600, 3800 cam, 4100 cam, 4200, 5400, 6000, 6600, 7200, 7800, 9000,
    9600, 10200, 10800, 11400, 12600, 13200, 13800, 14400, 14600 cam, 15000, 16200, 16800, 17400,
    18000, 18600, 19800, 20400, 21000, 21600, 21800 cam, 22200, 23400, 24000, 24600, 25200, 25800,
    27000, 27600, 28200, 28800, 29000 cam, 29400, 30600
    """
  expect_trace(program, "--wheel 6-1", drive, """
               0        -      -  ch0 served, delay 0
            2400        0   60.0  gap found
            3800        0  200.0  cam found
            4100        0  230.0  cam pulse
            4800        0  300.0  ch0 pin high, armed for 300.0
            4800        0  300.0  ch0 served, delay 0
           12000        2  300.0  ch0 pin low, armed for 300.0 of 720
           12000        2  300.0  ch0 served, delay 0
           12600        3    0.0  cam missed, still counting revolutions
           14600        3  200.0  cam lost
           19200        4  300.0  ch0 pin high, armed for 300.0 of 720
           19200        4  300.0  ch0 served, delay 0
           21800        5  200.0  cam found
           22800        5  300.0  ch0 pin low, armed for 300.0
           22800        5  300.0  ch0 served, delay 0
           29000        7  200.0  cam pulse
           30000        7  300.0  ch0 pin high, armed for 300.0 of 720
           30000        7  300.0  ch0 served, delay 0
           30600        8    0.0  end

    """)
}

test "losing the gap loses the phase, and a pulse does nothing while the angle is held"
    with scenarios {
  program = "C0 01 0000  14 02 1194  30 00 0000"
  drive = """
    0, 300 cam, 600, 1800, 2400, 2800 cam, 3000, 4200, 5400, 6000, 6600, 7200, 7800, 9000, 9600,
    10200, 10800, 11000 cam, 11400, 12600, 13200, 13200 cam, 13800, 14400, 15000, 16200, 16800,
    17400, 18000, 18600, 19800, 20400, 20400 cam, 21000, 21600, 22200, 23400, 24000, 24600, 25200,
    25800, 27000
    """
  expect_trace(program, "--wheel 6-1", drive, """
               0        -      -  ch0 served, delay 0
             300        -      -  cam pulse
            2400        0   60.0  gap found
            2700        0   90.0  ch0 pin high, armed for 90.0
            2700        0   90.0  ch0 served, delay 0
            2800        0  100.0  cam found
            6600        1   60.0  gap missed, still counting teeth
            6900        1   90.0  ch0 pin low, armed for 90.0
            6900        1   90.0  ch0 served, delay 0
           10200        -      -  gap lost, angle held
           10200        -      -  cam lost
           11000        -      -  cam pulse
           13200        2   60.0  gap found
           13200        2   60.0  cam found
           17100        3   90.0  ch0 pin high, armed for 450.0 of 720
           17100        3   90.0  ch0 served, delay 0
           20400        4   60.0  cam pulse
           24300        5   90.0  ch0 pin low, armed for 450.0 of 720
           24300        5   90.0  ch0 served, delay 0
           27000        6    0.0  end

    """)
}

test "a cycle match that's left behind moves on by whole cycles, even to ahead of the estimate"
    with scenarios {
  program = "C0 01 0000  10 03 05DC  01 00 2AF8  14 01 07D0  01 00 20D0  14 00 0834  14 01 0898"
  drive = """
    0, 600, 1800, 2400, 2800 cam, 3000, 3600, 4200, 5400, 6000, 6600, 7200, 7800, 9000, 9600,
    10000 cam, 10200, 10800, 11400, 12600, 13200, 13800, 14400, 15000, 16200, 16800, 17200 cam,
    17400, 18000, 18600, 19800, 20400, 21000, 21600, 22200, 23400, 24000, 24400 cam, 24600, 25200,
    25800, 27000, 27600, 28200, 28800, 29400, 30600, 31200, 31600 cam, 31800, 32400, 33000, 34200
    """
  expect_trace(program, "--wheel 6-1", drive, """
               0        -      -  ch0 served, delay 0
            2400        0   60.0  gap found
            2800        0  100.0  cam found
            3300        0  150.0  ch0 served, delay 0
           10000        2  100.0  cam pulse
           14300        3  170.0  ch0 fell behind, revolutions skipped 2
           14301        3  170.1  ch0 pin high, armed for 200.0 of 720
           14301        3  170.1  ch0 served, delay 0
           17200        4  100.0  cam pulse
           22701        5  290.1  ch0 fell behind, revolutions skipped 4
           24400        6  100.0  cam pulse
           25500        6  210.0  ch0 pin low, armed for 210.0 of 720
           25500        6  210.0  ch0 served, delay 0
           25600        6  220.0  ch0 pin high, armed for 220.0 of 720
           25600        6  220.0  ch0 served, delay 0
           31600        8  100.0  cam pulse
           34200        9    0.0  end

    """)
}

test "on one tick the tooth's lines come first, then the pulse, and then the comparators"
    with scenarios {
  program = "C0 01 0000  20 00 F1F0  15 02 0000  30 01 0000"
  drive = """
    0, 600, 1800, 2400, 3000, 3600, 4200, 5400, 5400 cam, 6000, 6600, 7200, 7800, 9000, 9600, 10200,
    10800, 11400, 12600, 12600 cam, 13200, 13800, 14400, 15000, 16200, 16800, 17400, 18000, 18600,
    19800, 20400, 21000, 21600, 22200, 23400, 23400 cam, 23650 cam
    """
  expect_trace(program, "--wheel 6-1", drive, """
               0        -      -  ch0 served, delay 0
            2400        0   60.0  gap found
            5400        1    0.0  cam found
            5400        1    0.0  ch0 pin high, armed for 0.0
            5400        1    0.0  ch0 served, delay 0
            9000        2    0.0  ch0 pin low, armed for 360.0 of 720
            9000        2    0.0  ch0 served, delay 0
           12600        3    0.0  cam pulse
           16200        4    0.0  ch0 pin high, armed for 360.0 of 720
           16200        4    0.0  ch0 served, delay 0
           23400        6    0.0  cam missed, still counting revolutions
           23400        6    0.0  cam lost
           23400        6    0.0  ch0 pin low, armed for 360.0 of 720
           23400        6    0.0  ch0 served, delay 0
           23650        6   25.0  cam found
           23650        6   25.0  end

    """)
}

test "a dropped tooth is put right at the next gap with --resync, and loses the gap without"
    with scenarios {
  program = "C0 03 0000  10 02 0DAC  30 00 0000"
  drive = """
    0, 300, 900, 1200, 1500, 1800, 2100, 2700, 3000, 3300, 3600, 3900, 4500, 4800, 5100, 5400, 5700,
    6000, 6300, 6600, 6900, 7200, 7500, 8100, 8400, 8700, 9000, 9300, 9600, 9900, 10200, 10500,
    10800, 11100, 11700, 12000, 12300
    """
  expect_trace(program, "--wheel 12-1 --resync", drive, """
               0        -      -  ch0 served, delay 0
            1200        0   30.0  gap found
            4800        1   30.0  gap found, count corrected
            4800        1   30.0  ch0 pin high, armed for 350.0
            4800        1   30.0  ch0 served, delay 0
            8000        1  350.0  ch0 pin low, armed for 350.0
            8000        1  350.0  ch0 served, delay 0
           11600        2  350.0  ch0 pin high, armed for 350.0
           11600        2  350.0  ch0 served, delay 0
           12300        3   60.0  end

    """)

  expect_trace(program, "--wheel 12-1", drive, """
               0        -      -  ch0 served, delay 0
            1200        0   30.0  gap found
            4800        1    0.0  ch0 pin high, armed for 350.0
            4800        1    0.0  ch0 served, delay 0
            5100        1   30.0  gap missed, still counting teeth
            8400        2    0.0  ch0 pin low, armed for 350.0
            8400        2    0.0  ch0 served, delay 0
            8700        -      -  gap lost, angle held
           12000        2   30.0  gap found
           12300        2   60.0  end

    """)
}

test "the angle and the rpm go on from a corrected tooth as from any second after the gap"
    with scenarios {
  program = "C0 03 0000  10 01 0096  21 00 0000  24 00 0064  13 00 0000  30 00 0000"
  drive = """
    0, 300, 900, 1200, 1500, 1800, 2100, 2700, 3000, 3300, 3600, 3900, 4500, 4800, 5100, 5400, 5700,
    6300, 6600, 6900, 7200, 7500, 8100, 8400, 8700, 9000
    """
  expect_trace(program, "--wheel 12-1 --resync", drive, """
               0        -      -  ch0 served, delay 0
            1200        0   30.0  gap found
            4800        1   30.0  gap found, count corrected
            4800        1   30.0  ch0 pin high, armed for 15.0
            4800        1   30.0  ch0 served, delay 0
            4966        1   46.6  ch0 pin low, armed for tick 4966
            4966        1   46.6  ch0 served, delay 0
            8400        2   30.0  gap found, count corrected
            8400        2   30.0  ch0 pin high, armed for 15.0
            8400        2   30.0  ch0 served, delay 0
            8566        2   46.6  ch0 pin low, armed for tick 8566
            8566        2   46.6  ch0 served, delay 0
            9000        2   90.0  end

    """)
}

test "a correction keeps the phase, and its line comes before a missed pulse's" with scenarios {
  program = "C0 03 0000  10 03 0384  14 02 00C8  30 01 0000"
  drive = """
    0, 300, 900, 1200, 1500, 1500 cam, 1800, 2100, 2400, 2700, 3000, 3300, 3600, 3900, 4500, 4800,
    5100, 5400, 5700, 6000, 6300, 6600, 6900, 7200, 7500, 8100, 8400, 8700, 9000, 9300, 9900, 10200,
    10500, 10800, 11100, 11700, 12000, 12300, 12600, 12900, 13200, 13500, 13800, 14100, 14400,
    14700, 15300, 15600, 15900
    """
  expect_trace(program, "--wheel 12-1 --resync", drive, """
               0        -      -  ch0 served, delay 0
            1200        0   30.0  gap found
            1500        0   60.0  cam found
            1800        0   90.0  ch0 served, delay 0
            8300        2   20.0  ch0 pin high, armed for 20.0 of 720
            8300        2   20.0  ch0 served, delay 0
           12000        3   30.0  gap found, count corrected
           12000        3   30.0  cam missed, still counting revolutions
           15500        4   20.0  ch0 pin low, armed for 20.0 of 720
           15500        4   20.0  ch0 served, delay 0
           15900        4   60.0  end

    """)
}

test "a correction forgets an earlier miss" with scenarios {
  program = "C0 01 0000"
  drive = """
    0, 300, 900, 1200, 1500, 1800, 2100, 2400, 2700, 3000, 3300, 3900, 4500, 4800, 5100, 5400, 5700,
    6000, 6300, 6600, 6900, 7200, 7500, 8100, 8400, 8700, 9000, 9300, 9600, 9900, 10200, 10500,
    11100, 11700, 12000, 12300, 12600, 12900, 13200, 13500, 13800, 14100, 14400, 14700, 15300, 15600
    """
  expect_trace(program, "--wheel 12-1 --resync", drive, """
               0        -      -  ch0 served, delay 0
            1200        0   30.0  gap found
            5100        1   30.0  gap missed, still counting teeth
            8400        2   30.0  gap found, count corrected
           12300        3   30.0  gap missed, still counting teeth
           15600        4   30.0  gap found, count corrected
           15600        4   30.0  end

    """)
}

test "a count that's out by two is still missed and then lost" with scenarios {
  program = "C0 01 0000"
  drive = """
    0, 300, 1200, 1500, 1800, 2400, 2700, 3300, 3600, 3900, 4800, 5100, 5400, 5700, 6000, 6300,
    6600, 6900, 7200, 7500, 8400, 8700, 9000, 9300, 9600, 9900, 10200, 10500, 10800, 11100, 12000,
    12300, 12600
    """
  expect_trace(program, "--wheel 12-2 --resync", drive, """
               0        -      -  ch0 served, delay 0
            1500        0   30.0  gap found
            5700        1   30.0  gap missed, still counting teeth
            9300        -      -  gap lost, angle held
           12300        2   30.0  gap found
           12600        2   60.0  end

    """)
}

test "a pause beside the gap corrects nothing" with scenarios {
  program = "C0 01 0000"
  drive = """
    0, 300, 900, 1200, 1500, 1800, 2100, 2400, 2700, 3000, 3300, 3600, 8401, 9001, 9301, 9601
    """
  expect_trace(program, "--wheel 12-1 --resync", drive, """
               0        -      -  ch0 served, delay 0
            1200        0   30.0  gap found
            9301        1   30.0  gap missed, still counting teeth
            9601        1   60.0  end

    """)
}

test "a spurious tooth is taken off the count, and the angle waits and doesn't run backward"
    with scenarios {
  program = "C0 01 0000  10 02 01C2  10 02 01F4  30 00 0000"
  drive = """
    0, 300, 900, 1200, 1500, 1800, 1950, 2100, 2400, 2700, 3000, 3300, 3600, 3900, 4500, 4800, 5100
    """
  expect_trace(program, "--wheel 12-1 --resync", drive, """
               0        -      -  ch0 served, delay 0
            1200        0   30.0  gap found
            1350        0   45.0  ch0 pin high, armed for 45.0
            1350        0   45.0  ch0 served, delay 0
            1400        0   50.0  ch0 pin low, armed for 50.0
            1400        0   50.0  ch0 served, delay 0
            4500        1   30.0  gap missed, still counting teeth
            4800        1   45.0  gap found, count corrected
            4800        1   45.0  ch0 pin high, armed for 45.0
            4800        1   45.0  ch0 served, delay 0
            5000        1   50.0  ch0 pin low, armed for 50.0
            5000        1   50.0  ch0 served, delay 0
            5100        1   60.0  end

    """)
}

test "--resync is a bad option on a wheel of two teeth, but not on one of three" with scenarios {
  with_tool(() => {
    refused = run_command("blip --wheel {each("3-1", "60-58")} --resync", input: "0\n100\n")
    expect refused.exit_code == 2 and refused.stdout == "" and refused.stderr.contains("--resync")
    expect run_command("blip teeth {each("--wheel 4-1 --resync", "--wheel 3-1")}").exit_code == 0
  })
}

test "a first match that waited for the phase waits for its angle too" with scenarios {
  program = "C0 00 0000  25 00 0000  31 00 0001  14 01 0258  12 00 0028  30 02 0000"
  drive = """
    0, 60, 180, 240, 300, 360, 370 cam, 420, 480, 540, 600, 660, 720, 780, 900, 960, 1020, 1080,
    1140, 1200, 1260, 1320, 1380, 1440, 1500, 1620, 1680, 1740, 1800
    """
  expect_trace(program, "--wheel 12-1", drive, """
               0        -      -  ch0 served, delay 0
              64        -      -  ch0 served, delay 0
             128        -      -  ch0 served, delay 0
             192        -      -  ch0 served, delay 0
             240        0   30.0  gap found
             256        0   38.0  ch0 served, delay 0
             320        0   70.0  ch0 served, delay 0
             370        0   95.0  cam found
            1740        2   60.0  ch0 pin high, armed for 60.0 of 720
            1740        2   60.0  ch0 served, delay 0
            1780        2   80.0  ch0 pin low, armed for tick 1780
            1780        2   80.0  ch0 served, delay 0
            1800        2   90.0  end

    """)
}

test "a first match has passed the angle that it's armed on, but one by time is still late"
    with scenarios {
  program = "C0 03 0000  01 00 0708  10 01 0384  C0 02 0000  10 01 0386  C0 01 0000  12 01 0064"
  drive = """
    0, 300, 900, 1200, 1500, 1800, 2100, 2400, 2700, 3000, 3300, 3600, 3900, 4500, 4800, 5100, 5400,
    5700
    """
  expect_trace(program, "--wheel 12-1", drive, """
               0        -      -  ch0 served, delay 0
            1200        0   30.0  gap found
            1801        0   90.1  ch1 served, delay 1801
            1802        0   90.2  ch1 pin high, armed for 90.2
            1802        0   90.2  ch1 served, delay 0
            1803        0   90.3  ch2 served, delay 1803
            1804        0   90.4  ch2 pin high, armed for tick 100
            1804        0   90.4  ch2 served, delay 0
            5400        1   90.0  ch0 pin high, armed for 90.0
            5400        1   90.0  ch0 served, delay 0
            5700        1  120.0  end

    """)
}

test "a first match is measured from an estimate that's held" with scenarios {
  program = "C0 00 0000  01 00 251C  10 01 0258"
  drive = """
    0, 300, 900, 1200, 1500, 1800, 2100, 2400, 2700, 3000, 3300, 3600, 3900, 4200, 4500, 4800, 5100,
    5400, 5700, 6000, 6300, 6600, 6900, 7200, 7500, 7800, 8100, 8400, 8700, 9000, 9300, 9600, 10200,
    10500, 10800, 11100
    """
  expect_trace(program, "--wheel 12-1", drive, """
               0        -      -  ch0 served, delay 0
            1200        0   30.0  gap found
            4500        1   30.0  gap missed, still counting teeth
            7800        -      -  gap lost, angle held
           10500        2   30.0  gap found
           10800        2   60.0  ch0 pin high, armed for 60.0
           10800        2   60.0  ch0 served, delay 0
           11100        2   90.0  end

    """)
}

test "a fuel pump is switched off once the teeth have stopped" with scenarios {
  program = """
    C0 00 0000  12 03 08CA  21 00 0000  31 05 0064  02 01 0000  30 00 0000  02 00 0000  30 00 0000
    """
  drive = "0, 300, 900, 1200, 1500, 1800, 2100"
  expect_trace(program, "--wheel 12-1 --until 7000", drive, """
               0        -      -  ch0 served, delay 0
            1200        0   30.0  gap found
            2250        0  135.0  ch0 served, delay 0
            2252        0  135.2  ch0 pin high
            4500        0  149.9  ch0 served, delay 0
            6750        0  149.9  ch0 served, delay 0
            6752        0  149.9  ch0 pin low
            7000        0  149.9  end

    """)
}

test "the rpm reads as 0 one tick after four times the gap's length" with scenarios {
  program = """
    C0 00 0000  12 03 1195  21 00 0000  31 05 0064  02 01 0000  30 00 0000  02 00 0000  30 00 0000
    """
  drive = "0, 300, 900, 1200, 1500, 1800, 2100"
  expect_trace(program, "--wheel 12-1 --until 7000", drive, """
               0        -      -  ch0 served, delay 0
            1200        0   30.0  gap found
            4501        0  149.9  ch0 served, delay 0
            7000        0  149.9  end

    """)
}

test "a stall is timed by the last interval, even the gap's, and the next tooth ends it"
    with scenarios {
  program = """
    C0 00 0000  12 03 0BB8  21 00 0000  31 05 0064  02 01 0000  30 00 0000  02 00 0000  30 00 0000
    """
  drive = """
    0, 300, 1200, 1500, 1800, 2100, 2400, 2700, 3000, 3300, 3600, 3900, 4800, 19000, 19300, 19600,
    19900, 20200, 20500, 20800, 21100
    """
  expect_trace(program, "--wheel 12-2", drive, """
               0        -      -  ch0 served, delay 0
            1500        0   30.0  gap found
            3000        0  180.0  ch0 served, delay 0
            3002        0  180.2  ch0 pin high
            6000        1   29.9  ch0 served, delay 0
            9000        1   29.9  ch0 served, delay 0
           12000        1   29.9  ch0 served, delay 0
           15000        1   29.9  ch0 served, delay 0
           18000        1   29.9  ch0 served, delay 0
           18002        1   29.9  ch0 pin low
           19000        1   30.0  gap missed, still counting teeth
           21000        1  230.0  ch0 served, delay 0
           21002        1  230.2  ch0 pin high
           21100        1  240.0  end

    """)
}

test "a mistyped cam pulse is shown both forms of a line" with scenarios {
  with_tool(() => {
    write_file("program", "C0 00 0000\n")
    message = "expected a tooth, such as \"7400\", or a cam pulse, such as \"7400 cam\""
    expect run_command("program", input: "0\n5 CAM\n") == CommandResult {
      exit_code: 1,
      stdout: trace.heading,
      stderr: "sparks: standard input, line 2: {message}\n",
    }
  })
}
