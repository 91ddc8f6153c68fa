// These tests run the real main on a simulated machine. Those here are about the command itself.
// Those in traces/ use `expect_trace` to show how the processor behaves.
import random { Rng }
import server/scenarios { CommandResult, run_command, start_command, write_file }
import ./trace

// This is the file "blip" of every test. Its pin goes high once, for a moment.
const blip = """
  C0 01 0000  # a channel of priority 1
  10 01 0384  # pin high at 90 degrees
  12 00 0014  # pin low 20 ticks later
  """

// On a 6-1 wheel, these show the gap, and then reach 120 degrees.
const arrivals = "# cranking\n100\n200\n400\n500\n\n600\n"

const until_the_rise = """
          tick      rev  angle  event
             0        -      -  ch0 served, delay 0
           500        0   60.0  gap found
           550        0   90.0  ch0 pin high, armed for 90.0
           550        0   90.0  ch0 served, delay 0

  """

const whole_trace = until_the_rise + """
           570        0  102.0  ch0 pin low, armed for tick 570
           570        0  102.0  ch0 served, delay 0
           600        0  120.0  end

  """

// This sparks once in each revolution.
pub const coil = """
  C0 03 0000
  10 01 05DC  # pin high at 150 degrees
  10 00 0834  # pin low at 210 degrees
  30 00 0000

  """

fn with_tool(scene: fn()) {
  scenarios.run(main, autostart: false, files: [("blip", blip), ("teeth", arrivals)], scene)
}

// Expects a run to succeed, and to print these lines under the heading. The drive is the lines of
// standard input, with commas between them.
pub fn expect_trace(program: Str, options: Str, drive: Str, lines: Str) {
  with_tool(() => {
    write_file("program", program)
    expect run_command("program {options}", input: one_to_a_line(drive))
      == CommandResult { stdout: trace.heading + lines }
  })
}

fn one_to_a_line(drive: Str) -> Text { drive.split(',').map(line => "{line.trim()}\n").join("") }

// Where the input comes from, and where the run ends.

test "the trace is the same for teeth from a file or a pipe, and for hex or raw bytes"
    with scenarios {
  with_tool(() => {
    expected = CommandResult { stdout: whole_trace }
    expect run_command("blip teeth --wheel 6-1") == expected
    expect run_command("blip --wheel 6-1", input: arrivals) == expected
    write_file("raw", [0xc0, 1, 0, 0, 0x10, 1, 0x03, 0x84, 0x12, 0, 0, 0x14])
    expect run_command("raw teeth --raw --wheel 6-1") == expected
  })
}

test "both files may have comments, blank lines, odd spacing and no last line ending"
    with scenarios {
  with_tool(() => {
    write_file("program", "# a coil\r\nc0000000\r\n\r\n10 01\t0404  # high\r\n10000809")
    write_file(
      "drive",
      "# cranking\r\n0\r\n0070\r\n\r\n  280\r\n350 # the gap\r\n420\r\n420\tcam# a pulse\r\n490\r\n560",
    )
    lines = """
                 0        -      -  ch0 served, delay 0
               350        0   51.4  gap found
               420        0  102.8  cam found
               420        0  102.8  ch0 pin high, armed for 102.8
               420        0  102.8  ch0 served, delay 0
               560        0  205.7  ch0 pin low, armed for 205.7
               560        0  205.7  ch0 served, delay 0
               560        0  205.7  end

      """
    expect run_command("program drive --wheel 7-2")
      == CommandResult { stdout: trace.heading + lines }
  })
}

test "--until ends the run before the last tooth, on it, or after the engine stalls"
    with scenarios {
  with_tool(() => {
    expect run_command("blip teeth --wheel 6-1 --until 550")
      == CommandResult { stdout: until_the_rise + "         550        0   90.0  end\n" }
    expect run_command("blip teeth --wheel 6-1 --until 600").stdout == whole_trace
    expect run_command("blip teeth --wheel 6-1 --until 5000").stdout
      .ends_with("        5000        0  179.9  end\n")
  })
}

test "a bad line after the first tooth past --until isn't reported" with scenarios {
  program = "C0 00 0000  10 01 0384"
  drive = "100, 200, 400, 500, 600, soon"
  expect_trace(program, "--wheel 6-1 --until 550", drive, """
               0        -      -  ch0 served, delay 0
             500        0   60.0  gap found
             550        0   90.0  ch0 pin high, armed for 90.0
             550        0   90.0  ch0 served, delay 0
             550        0   90.0  end

    """)
}

test "the run ends at the last pulse, unless --until is earlier" with scenarios {
  with_tool(() => {
    write_file("drive", "100\n200\n400\n500\n560 cam\n")
    expect run_command("blip drive --wheel 6-1").stdout == until_the_rise + """
               560        0   96.0  cam found
               560        0   96.0  end

      """
    expect run_command("blip drive --wheel 6-1 --until 559").stdout
      == until_the_rise + "         559        0   95.4  end\n"
  })
}

test "with no teeth, only tick 0 runs" with scenarios {
  with_tool(() => {
    expect run_command("blip", input: each("", "0\n")).stdout.lines()[1..]
      == ["           0        -      -  ch0 served, delay 0", "           0        -      -  end"]
  })
}

// Mistakes in the two files.

test "a mistake in the program is reported with its place, and nothing runs" with scenarios {
  cases = [
    ("", "", "line 1: a program has to begin with a channel word, C0"),
    ("C0 00 0000\n\n99 00 0000", "", "line 3: there's no such opcode"),
    ("C0 00 0000\nhalt", "", "line 2: expected bytes, each as two hex digits"),
    (
      "C0 00 0000\n14 01 1C1F\n14 00 1C20\n",
      "",
      "line 3: a cycle angle has to be below 1C20, which is 720 degrees",
    ),
    (
      "C0 00 0000\n02 02 0000\n30 02 0000\nC0 00 0000\n00 00 0000\n",
      "",
      "line 3: the jump goes past the channel's last instruction",
    ),
    ("12345", " --raw", "byte 4: the program ends partway through a four-byte word"),
  ]

  with_tool(() => {
    for (contents, option, message) in cases {
      write_file("bad", contents)
      expect run_command("bad teeth{option}")
        == CommandResult { exit_code: 1, stderr: "sparks: bad, {message}\n" }
    }
  })
}

test "a bad tooth ends the trace where it is" with scenarios {
  with_tool(() => {
    write_file("bad", "5\n# again\n5\n")
    expect run_command("blip bad") == CommandResult {
      exit_code: 1,
      stdout: trace.heading + "           0        -      -  ch0 served, delay 0\n",
      stderr: "sparks: bad, line 3: each tooth has to arrive later than the one before\n",
    }
  })
}

test "a pulse that's earlier than the tooth before it is a bad line" with scenarios {
  with_tool(() => {
    write_file("program", "C0 00 0000\n")
    write_file("bad", "0\n600\n599 cam\n1800\n")
    message =
      "each tooth or cam pulse has to be later than the last, except a pulse on a tooth's tick"
    expect run_command("program bad --wheel 6-1") == CommandResult {
      exit_code: 1,
      stdout: trace.heading + "           0        -      -  ch0 served, delay 0\n",
      stderr: "sparks: bad, line 3: {message}\n",
    }
  })
}

test "a mistyped cam pulse is shown both forms of a line" with scenarios {
  with_tool(() => {
    write_file("program", "C0 00 0000\n")
    message = "expected a tooth, such as \"7400\", or a cam pulse, such as \"7400 cam\""
    expect run_command("program", input: "0\n5 CAM\n") == CommandResult {
      exit_code: 1,
      stdout: trace.heading,
      stderr: "sparks: standard input, line 2: {message}\n",
    }
  })
}

test "a bad line doesn't cut off the lines of the last tooth or pulse" with scenarios {
  drive = """
    0, 1000, 3000, 4000, 5000, 5000 cam, 6000, 7000, 9000, 10000, 11000, 12000, 13000, 15000, 16000,
    17000, 18000, 19000, 21000
    """
  with_tool(() => {
    good = one_to_a_line(drive)
    missed = "       21000        3    0.0  cam missed, still counting revolutions\n"
    expect run_command("blip --wheel 6-1", input: good + "soon\n").stdout.ends_with(missed)
    expect run_command("blip --wheel 6-1", input: good + "21500 cam\nsoon\n").stdout
      .ends_with(missed + "       21500        3   30.0  cam lost\n")
  })
}

test "a comment doesn't hide the rest of a file whose lines end with CR alone" with scenarios {
  with_tool(() => {
    message = "sparks: bad, line 1: a line has to end with LF or CR LF, and not CR alone\n"
    write_file("bad", blip.replace("\n", "\r"))
    expect run_command("bad teeth") == CommandResult { exit_code: 1, stderr: message }
    write_file("bad", arrivals.replace("\n", "\r"))
    expect run_command("blip bad")
      == CommandResult { exit_code: 1, stdout: trace.heading, stderr: message }
  })
}

// Ends each line with one of the endings, and puts a comment on some.
fn retyped(edit rng: Rng, text: Str, endings: [Str]) -> Text {
  var copied = ""
  for line in text.lines() {
    copied.add(line)
    if rng.below(4) == 0 { copied.add(["#", " # 700"][rng.below(2)]) }
    copied.add(endings[rng.below(endings.size)])
  }

  copied
}

test "however its lines end, a file is read whole or refused" (seed: u64) with scenarios {
  var rng = random.new(seed)

  // Only the last of these has no LF, so a file without it has to be accepted.
  endings: List<Str> = ["\n", "\r\n", "\r\r\n", "\n\r", "\r"]
  count = each(4, 5)
  program_text = retyped(edit rng, blip, endings[..count])
  teeth_text = retyped(edit rng, arrivals, endings[..count])
  with_tool(() => {
    write_file("program", program_text)
    write_file("drive", teeth_text)
    outcome = run_command(each("program teeth --wheel 6-1", "blip drive --wheel 6-1"))
    if count == 5 and outcome.exit_code == 1 {
      expect whole_trace.starts_with(outcome.stdout) and outcome.stdout != whole_trace
    } else {
      expect outcome == CommandResult { stdout: whole_trace }
    }
  })
}

// Mistakes on the command line, and a closed output.

test "a bad option or a missing file exits with 2" with scenarios {
  with_tool(() => {
    expect run_command(each("x teeth", "blip x"))
      == CommandResult { exit_code: 2, stderr: "sparks: \"x\": no such file or folder\n" }
    for arguments in ["", "blip --wheel 36-0", "blip --until -1"] {
      expect run_command(arguments).exit_code == 2
    }

    expect run_command("--help").stdout.contains("usage")
  })
}

test "--resync is a bad option on a wheel of two teeth, but not on one of three" with scenarios {
  with_tool(() => {
    refused = run_command("blip --wheel {each("3-1", "60-58")} --resync", input: "0\n100\n")
    expect refused.exit_code == 2 and refused.stdout == "" and refused.stderr.contains("--resync")
    expect run_command("blip teeth {each("--wheel 4-1 --resync", "--wheel 3-1")}").exit_code == 0
  })
}

test "a reader that goes away ends the tool with 141" with scenarios {
  with_tool(() => {
    process = start_command("blip teeth")
    process.close_output()
    expect process.wait_for_exit(1m) == 141
  })
}
