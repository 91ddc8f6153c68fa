// Reads the two kinds of text file: a program's bytes in hex, and the arrival times of teeth. Both
// may have blank lines, and comments that begin with #.
must not panic

import codec
import ./units { Tick }

pub table Problem | message: Str {
  not_hex         | "expected bytes, each as two hex digits"
  not_a_tick      | "expected a tick: a whole number from 0 to 1,000,000,000,000,000"
  out_of_order    | "each tooth has to arrive later than the one before"
  lone_return     | "a line has to end with LF or CR LF, and not CR alone"
}

pub data BadLine { number: Int, problem: Problem }

// A program's bytes, and the number of the line that each came from.
pub data Listing { bytes: List<u8>, line_numbers: List<Int> }

pub fn parse_hex(text: [u8]) -> Listing fails BadLine {
  var listing = Listing { bytes: [], line_numbers: [] }
  for index, line in without_byte_order_mark(text).split('\n').list() {
    code = without_comment(line) catch problem { fail BadLine { number: index + 1, problem } }
    for word in code.words() {
      bytes = codec.from_hex(word) else fail BadLine { number: index + 1, problem: :not_hex }
      listing.bytes.extend(bytes)
      listing.line_numbers.grow_by(bytes.size, index + 1)
    }
  }

  listing
}

// Returns none if the line has no tooth on it.
pub fn parse_tooth(line: [u8], previous: Tick?) -> Tick? fails Problem {
  claim if succeeds and result is some(tick) and previous is some(before) { tick > before }

  // Nearly every line is just a number, so that's tried first.
  number = line.parse_digits(10) else {
    digits = without_comment(line).trim()
    if digits.is_empty() { return none }
    digits.parse_digits(10) else fail Problem.not_a_tick
  }

  tick = Tick.of(number) else fail Problem.not_a_tick
  if previous is some(before) and tick <= before { fail Problem.out_of_order }
  tick
}

fn without_comment(line: [u8]) -> [u8] fails Problem {
  start = line.find_or_end('#')

  // An editor shows what follows a CR as another line, so it mustn't pass for part of the comment.
  if line[start..].trim_end().has('\r') { fail Problem.lone_return }
  line[..start]
}

// Some editors begin a text file with one.
pub fn without_byte_order_mark(text: [u8]) -> [u8] { text.strip_prefix("\u{feff}") else text }
