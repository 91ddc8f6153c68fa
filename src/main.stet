// The command: loads a program, and prints the trace of its drive.
import cli
import io
import system
import ./input { BadLine }
import ./pipeline { BadArrival, Drive }
import ./program { Routine }
import ./units { Tick }
import ./wheel { Wheel }

// Runs a program for the engine angle coprocessor, and prints each pin change and service delay.
// TEETH has the arrival tick of a tooth on each line. Without it, they come from standard input.
// A line such as "7400 cam" among them is a cam pulse.
data Options {
  program: cli.File,
  teeth: cli.File?,
  wheel: Wheel = Wheel { slots: 36, missing: 1 },  // the wheel's slots, and how many have no tooth
  until: Tick?,                                    // end at this tick, and not at the last arrival
  raw: Bool,                                       // PROGRAM is binary, and not hex text
  resync: Bool,                                    // correct the count of teeth at the gap
} where not resync or wheel.teeth() > 2, "--resync needs a wheel with more than two teeth"

Options is cli.Cli {
  program as "PROGRAM", teeth as "TEETH", wheel as "--wheel SLOTS-MISSING", until as "--until TICK"
}

// A mistake in one of the two files.
data BadInput { file: Text, place: Text, message: Text }

fn load(file: cli.File, is_raw: Bool) -> List<Routine> {
  contents = io.read(file.path())
  if is_raw {
    return program.decode(contents) catch e {
      fail BadInput { file: file.text(), place: "byte {e.offset}", message: e.problem.message }
    }
  }

  listing = input.parse_hex(contents) catch e { fail bad_line(file.text(), e) }
  program.decode(listing.bytes) catch e {
    // Only an empty program has no byte to blame.
    number = listing.line_numbers.get(e.offset) else 1
    fail BadInput { file: file.text(), place: "line {number}", message: e.problem.message }
  }
}

fn bad_line(file: Str, line: BadLine) -> BadInput {
  BadInput { file, place: "line {line.number}", message: line.problem.message }
}

fn run(options: Options) {
  routines = load(options.program, options.raw)
  drive = Drive {
    wheel: options.wheel,
    routines,
    arrivals: options.teeth?.path(),
    until: options.until,
    resyncs: options.resync,
  }

  pipeline.run(drive) catch BadArrival(bad) { fail bad_line(bad.file, bad.line) }
}

fn main() -> u8 {
  options = cli.read<Options>("sparks") catch e { return cli.report(e) }
  run(options) catch failure {
    return match failure {
      BadInput(bad) => {
        io.report(1, "sparks: {system.unquoted_line("{bad.file}, {bad.place}: {bad.message}")}")
      }
      io.Error(e) => io.report(2, "sparks: {e}")
    }
  }

  0
}
