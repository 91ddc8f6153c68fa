// Reads the two kinds of text file: a program's bytes in hex, and the arrival times of teeth and
// cam pulses. Both may have blank lines, and comments that begin with #.
must not panic

import codec
import ./units { Tick }

pub table Problem | message: Str {
  not_hex         | "expected bytes, each as two hex digits"
  not_a_tick      | "expected a tick: a whole number from 0 to 1,000,000,000,000,000"
  not_an_arrival  | "expected a tooth, such as \"7400\", or a cam pulse, such as \"7400 cam\""
  out_of_order    | "each tooth has to arrive later than the one before"
  pulse_order     | "each tooth or cam pulse has to be later than the last, except a pulse on a tooth's tick"
  lone_return     | "a line has to end with LF or CR LF, and not CR alone"
}

pub data BadLine { number: Int, problem: Problem }

// A program's bytes, and the number of the line that each came from.
pub data Listing { bytes: List<u8>, line_numbers: List<Int> }

pub fn parse_hex(text: [u8]) -> Listing fails BadLine {
  var listing = Listing { bytes: [], line_numbers: [] }
  for index, line in without_byte_order_mark(text).split('\n').list() {
    code = without_comment(line) catch problem { fail BadLine { number: index + 1, problem } }
    for word in code.words() {
      bytes = codec.from_hex(word) else fail BadLine { number: index + 1, problem: :not_hex }
      listing.bytes.extend(bytes)
      listing.line_numbers.grow_by(bytes.size, index + 1)
    }
  }

  listing
}

// A tooth, or a cam pulse.
pub data Arrival { tick: Tick, is_pulse: Bool = false }

// Each arrival is later than the last, but a pulse may share the tick of the tooth just before it.
inline fn Arrival.may_follow(self, before: Arrival) -> Bool {
  if @is_pulse and not before.is_pulse { @tick >= before.tick } else { @tick > before.tick }
}

const blanks = ascii_set(" \t")

// Returns none if the line has no tooth or pulse on it.
pub fn parse_arrival(line: [u8], previous: Arrival?) -> Arrival? fails Problem {
  // Only a pulse may share a tick, and only with the tooth just before it.
  claim if succeeds and result is some(next) and previous is some(before) {
    next.tick > before.tick or (next.tick == before.tick and next.is_pulse and not before.is_pulse)
  }

  arrival = try parse_line(line)
  if previous is some(before) and not arrival.may_follow(before) {
    is_about_a_pulse = arrival.is_pulse or before.is_pulse
    fail if is_about_a_pulse { Problem.pulse_order } else { Problem.out_of_order }
  }

  arrival
}

inline fn parse_line(line: [u8]) -> Arrival? fails Problem {
  // Nearly every line is just a number, so that's tried first.
  if line.parse_digits(10) is some(number) { return Arrival { tick: tick_of(number) } }

  words = without_comment(line).trim()
  if words.is_empty() { return none }
  end = words.find_in(blanks) else words.size
  is_pulse = end < words.size
  if is_pulse and words[words.skip(end, blanks)..] != "cam".bytes { fail Problem.not_an_arrival }
  number = words[..end].parse_digits(10) else fail problem_with_first_word(words[..end])
  Arrival { tick: tick_of(number), is_pulse }
}

inline fn tick_of(number: Int) -> Tick fails Problem {
  Tick.of(number) else fail Problem.not_a_tick
}

// Guesses what was meant by a first word that isn't a number. A pulse may have lost its tick, or
// the space after it.
fn problem_with_first_word(word: [u8]) -> Problem {
  if word.lower_ascii().contains("cam") { :not_an_arrival } else { :not_a_tick }
}

fn without_comment(line: [u8]) -> [u8] fails Problem {
  start = line.find_or_end('#')

  // An editor shows what follows a CR as another line, so it mustn't pass for part of the comment.
  if line[start..].trim_end().has('\r') { fail Problem.lone_return }
  line[..start]
}

// Some editors begin a text file with one.
pub fn without_byte_order_mark(text: [u8]) -> [u8] { text.strip_prefix("\u{feff}") else text }
