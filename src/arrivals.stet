// Parses the arrival times of teeth and cam pulses, many lines at a time.
must not panic

import ./input { Arrival, BadLine }
import ./units { Tick }

pub type Parser {
  until: Tick,
  lines_read: Size = 0,
  pub readonly last: Arrival? = none,

  // Whether it has come to a tooth or a pulse after `until`. No later line is looked at.
  pub readonly is_past_the_end: Bool = false,
}

pub fn Parser.new(until: Tick) -> Parser { Parser { until } }

// Adds what's in `text` to `teeth` and `pulses`, up to any bad line. The text has to be whole
// lines, though the input's last line needs no ending.
pub fn Parser.parse(edit self, text: [u8], edit teeth: List<Tick>, edit pulses: List<Tick>)
    fails BadLine {
  require @lines_read + text.size <= 1 << 56

  var rest = if @lines_read == 0 { input.without_byte_order_mark(text) } else { text }
  while not rest.is_empty() and not @is_past_the_end {
    (line, after) = rest.cut('\n')
    rest = after else []
    @lines_read += 1
    arrival = input.parse_arrival(line, @last) catch problem {
      fail BadLine { number: @lines_read, problem }
    }

    Arrival { tick, is_pulse } = arrival else continue
    if tick > @until {
      @is_past_the_end = true
      return
    }

    if is_pulse {
      pulses.push(tick)
      @last = arrival
      continue
    }

    teeth.push(tick)
    count = teeth.size
    if Shape.of(line) is some(shape) { rest = shape.parse_run(rest, tick, @until, edit teeth) }
    @lines_read += teeth.size - count
    @last = Arrival { tick: teeth[teeth.size - 1] }
  }
}

// Nearly every line differs from the one before only in its last eight digits. A Shape is what such
// lines have in common: the digits that come before those eight, and the line's ending.
type Shape {
  leading_size: PartOfWord,
  leading: u64,
  ending_size: Int where 1 <= it <= 2,
  ending: u16,
}

// A number of bytes.
type PartOfWord = Int where 0 <= it < 8

const eight_digits = 100_000_000

// No line of any shape is longer than this.
const longest_line = 7 + 8 + 2

inline fn Shape.of(line: [u8]) -> Shape? {
  digits = line.strip_suffix("\r") else line
  leading_size = try PartOfWord.of(digits.size - 8)
  if not are_digits(digits.load_le64(leading_size)) or not are_digits(digits.load_le64(0)) {
    return none
  }

  has_return = digits.size < line.size
  Shape {
    leading_size,
    leading: digits.load_le64(0) & low_bytes(leading_size),
    ending_size: if has_return { 2 } else { 1 },
    ending: if has_return { 0x0a0d } else { 0x0a },
  }
}

// Parses lines of this shape for as long as each is a good tooth, and returns the rest of the text.
// The line before them had this shape too, and was the tooth `previous`.
fn Shape.parse_run(self, text: [u8], previous: Tick, until: Tick, edit teeth: List<Tick>) -> [u8] {
  require teeth.last() == previous

  claim 0 <= teeth.size - old teeth.size <= text.size - result.size

  // Each tooth is later than the one before, as it is from `input.parse_arrival`.
  claim every index in old teeth.size..teeth.size { teeth[index - 1] < teeth[index] <= until }

  leading_mask = low_bytes(@leading_size)
  ending_mask = u16(low_bytes(@ending_size))
  base = previous - previous % eight_digits
  var at: Size = 0, last = previous
  while at + longest_line <= text.size {
    digits = text.load_le64(at + @leading_size)
    wrong_leading = (text.load_le64(at) & leading_mask) ^ @leading
    wrong_ending = (text.load_le16(at + @leading_size + 8) & ending_mask) ^ @ending
    tick = base + Int(value_of(digits ^ zeros))
    if not are_digits(digits)
        or (wrong_leading | u64(wrong_ending)) != 0
        or tick <= last
        or tick > until {
      break
    }

    teeth.push(tick)
    last = tick
    at += @leading_size + 8 + @ending_size
  }

  text[at..]
}

const zeros: u64 = 0x3030_3030_3030_3030

// Adding 0x76 sets a byte's top bit just when it's over 9.
inline fn are_digits(word: u64) -> Bool {
  values = word ^ zeros
  ((values | (values +% 0x7676_7676_7676_7676)) & 0x8080_8080_8080_8080) == 0
}

fn low_bytes(count: PartOfWord) -> u64 { (u64(1) << (8 * count)) - 1 }

// Returns the number that has one decimal digit in each byte, with the first in the lowest. Each
// product joins neighbors, and what it carries out of the word isn't needed.
inline fn value_of(digits: u64) -> u32 {
  twos = ((digits *% (10 * 0x100 + 1)) >> 8) & 0x00ff_00ff_00ff_00ff
  fours = ((twos *% (100 * 0x1_0000 + 1)) >> 16) & 0x0000_ffff_0000_ffff
  u32((fours *% (10_000 * 0x1_0000_0000 + 1)) >> 32)
}
