// The command: loads a program, feeds the machine its teeth as they're read, and prints the trace.
import cli
import io
import system
import ./crank { Crank, Motion }
import ./entry { Entry }
import ./input { BadLine }
import ./machine { Machine }
import ./program { Routine }
import ./teeth { Parser }
import ./trace
import ./units { Tick, max_tick }
import ./wheel { Wheel }

// Runs a program for the engine angle coprocessor, and prints each pin change and service delay.
// TEETH has the arrival tick of a tooth on each line. Without it, they come from standard input.
data Options {
  program: cli.File,
  teeth: cli.File?,
  wheel: Wheel = Wheel { slots: 36, missing: 1 },  // the wheel's slots, and how many have no tooth
  until: Tick?,                                    // end at this tick, and not at the last tooth
  raw: Bool,                                       // PROGRAM is binary, and not hex text
}

Options is cli.Cli {
  program as "PROGRAM", teeth as "TEETH", wheel as "--wheel SLOTS-MISSING", until as "--until TICK"
}

// A mistake in one of the two files.
data BadInput { file: Text, place: Text, message: Text }

fn load(file: cli.File, is_raw: Bool) -> List<Routine> {
  contents = io.read(file.path())
  if is_raw {
    return program.decode(contents) catch e {
      fail BadInput { file: file.text(), place: "byte {e.offset}", message: e.problem.message }
    }
  }

  listing = input.parse_hex(contents) catch e { fail bad_line(file.text(), e) }
  program.decode(listing.bytes) catch e {
    // Only an empty program has no byte to blame.
    number = listing.line_numbers.get(e.offset) else 1
    fail BadInput { file: file.text(), place: "line {number}", message: e.problem.message }
  }
}

fn bad_line(file: Str, line: BadLine) -> BadInput {
  BadInput { file, place: "line {line.number}", message: line.problem.message }
}

// Calls `visit` with the teeth up to `until` as they're read, and returns the last of them.
fn read_teeth<E>(take reader: io.Reader, until: Tick, visit: fn([Tick]) fails E) -> Tick? {
  var parser = Parser(until), ticks = List<Tick>(), is_open = true
  while is_open and not parser.is_past_the_end {
    unfinished = reader.buffered().size
    is_open = reader.fill(unfinished + 1) > unfinished
    text = reader.buffered()
    whole = if is_open {
      unfinished + 1 + (text[unfinished..].find_last('\n') else continue)
    } else {
      text.size
    }

    ticks.clear()
    parser.parse(text[..whole], edit ticks) catch line {
      visit(ticks)
      fail bad_line(reader.name, line)
    }

    visit(ticks)
    reader.skip(whole)
  }

  parser.last_tooth
}

const entries_at_once = 1024

fn print_entries(edit entries: List<Entry>, edit text: List<u8>, print: fn([u8]) fails io.Error) {
  size = trace.write(entries, edit text)
  entries.clear()
  print(text[..size])
}

fn run(options: Options) {
  var machine = Machine(options.wheel, load(options.program, options.raw), entries_at_once)
  var shaft = Crank(options.wheel), motion = Motion {}, entries = List<Entry>(), text = List<u8>()
  io.with_stdout(print => {
    reader = io.reader_or_stdin(options.teeth?.path())
    print(trace.heading)
    last_tooth = read_teeth(reader, options.until else max_tick, ticks => {
      shaft.add_teeth(ticks, edit motion)
      machine.follow(
        motion,
        edit entries,
        (edit full) => print_entries(edit full, edit text, print),
      )
      print_entries(edit entries, edit text, print)
    })

    last_tick = options.until else last_tooth else 0
    machine.finish(
      last_tick,
      edit entries,
      (edit full) => print_entries(edit full, edit text, print),
    )
    print_entries(edit entries, edit text, print)
  })
}

fn main() -> u8 {
  options = cli.read<Options>("sparks") catch e { return cli.report(e) }
  run(options) catch failure {
    return match failure {
      BadInput(bad) => {
        io.report(1, "sparks: {system.unquoted_line("{bad.file}, {bad.place}: {bad.message}")}")
      }
      io.Error(e) => io.report(2, "sparks: {e}")
    }
  }

  0
}
