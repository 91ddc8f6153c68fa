// Writes entries as lines of text. A long drive has millions, so each line is put together from
// tables, in whole words. A word may spill past its piece, and the next piece then overwrites that.
import ./entry { Entry, Kind, no_angle }
import ./program { max_channels }
import ./units { Bearing, CycleAngle, full_cycle, full_turn }

pub const heading = "        tick      rev  angle  event\n"

// An entry's two lines and what spills from them always fit in this many bytes.
pub const room_for_entry = 320

// The places in that room where a piece can begin.
type Column = Int where 0 <= it <= 48
type Offset = Int where 0 <= it <= 128

// Writes the entries' lines at the start of `text`, which grows if it has to. Returns their size.
pub simd fn write(entries: [Entry], edit text: List<u8>) -> Size {
  var size: Size = 0, shared = Shared {}
  for entry in entries {
    if size + room_for_entry > text.size { text.grow_by(max(room_for_entry, min(size, 16_384)), 0) }

    size += write_entry(edit text[size..size + room_for_entry], entry, edit shared)
  }

  size
}

inline fn write_entry(edit line: [u8], entry: Entry, edit shared: Shared) -> Size {
  require line.size == room_for_entry

  if not shared.covers(entry) { shared = Shared.of(entry) }

  columns: Column = if shared.covers(entry) {
    shared.write_columns(edit line, entry)
  } else {
    write_any_columns(edit line, entry)
  }

  at = write_phrase(edit line, columns, entry.kind, entry.is_high, entry.channel)
  end: Offset = match entry.kind {
    :pin_at_angle => match entry.cycle_angle {
      none => write_bearing(edit line, at, Int(u64(entry.number) % full_turn))
      some(angle) => write_cycle_angle(edit line, at, angle)
    }
    :pin_at_tick => shared.write_tick(edit line, at, entry.number)
    :served | :still_waiting | :fell_behind => return write_last_number(edit line, at, entry.number)
    else => return at
  }

  if not entry.is_served_now { return end }
  line.copy32(0, end)
  if columns > 32 { line.copy16(32, end + 32) }
  zero_at = write_phrase(edit line, end + columns, :served, false, entry.channel)
  line.store_le16(zero_at, u16('0') | (u16('\n') << 8))
  zero_at + 2
}

// What the lines of one second and one revolution have in common. The default covers no entry.
type Shared {
  first_tick: Int = -million,
  seconds: u64 = 0,  // These are the first six places of the tick's column.
  first_angle: Int = 0,
  revolution: u64 = 0,  // This is the revolution's whole column.
}

const million = 1_000_000

// It covers nothing in the first second, while the angle is held, or once a number outgrows its
// column.
fn Shared.of(entry: Entry) -> Shared {
  (seconds, revolution) = (entry.tick / million, entry.angle / full_turn)
  if not (1 <= seconds < million) or entry.angle == no_angle or revolution >= eight_digits {
    return Shared {}
  }

  Shared {
    first_tick: seconds * million,
    seconds: right_aligned(seconds) >> 16,
    first_angle: revolution * full_turn,
    revolution: right_aligned(revolution),
  }
}

inline fn Shared.covers(self, entry: Entry) -> Bool {
  0 <= entry.tick - @first_tick < million and 0 <= entry.angle - @first_angle < full_turn
}

// Writes the tick, the revolution and the angle, with one space after them, and returns their size.
inline fn Shared.write_columns(self, edit line: [u8], entry: Entry) -> Column {
  line.store_le64(0, @seconds)
  write_six_digits(edit line, 6, entry.tick - @first_tick)
  line.store_le64(13, @revolution)
  line.store_le64(21, degrees(entry.angle - @first_angle))
  29
}

// Does the same for any entry. A column grows if it has to.
fn write_any_columns(edit line: [u8], entry: Entry) -> Column {
  line[..24].fill(' ')
  tick_end = write_number(edit line, max(12 - digit_count(entry.tick), 0), entry.tick)
  if entry.angle == no_angle {
    line[tick_end..tick_end + 17].copy_from("        -      - ")
    return tick_end + 17
  }

  revolution = entry.angle / full_turn
  line.store_le64(tick_end, spaces)
  end = write_number(edit line, tick_end + 1 + max(8 - digit_count(revolution), 0), revolution)
  line.store_le64(end, degrees(entry.angle % full_turn))
  end + 8
}

// The words of a line, from the space before them up to any number.
type Phrase { bytes: [u8; 40], size: u8 where it <= 40 }

const phrases: List<Phrase> = List.filled_by(Kind.all.size * 2 * max_channels, index => {
  level = if index / max_channels % 2 == 1 { "high" } else { "low" }
  words = " " + words_for(Kind.all[index / max_channels / 2], level, index % max_channels)
  var bytes = [u8(0); 40]
  bytes[..words.size].copy_from(words)
  Phrase { bytes, size: u8(words.size) }
})

fn words_for(kind: Kind, level: Str, channel: Int) -> Text {
  match kind {
    :pin_at_angle => "ch{channel} pin {level}, armed for "
    :pin_at_tick => "ch{channel} pin {level}, armed for tick "
    :pin_by_instruction => "ch{channel} pin {level}\n"
    :served => "ch{channel} served, delay "
    :still_waiting => "ch{channel} still waiting, delay "
    :fell_behind => "ch{channel} fell behind, revolutions skipped "
    :gap_found => "gap found\n"
    :gap_missed => "gap missed, still counting teeth\n"
    :gap_lost => "gap lost, angle held\n"
    :gap_corrected => "gap found, count corrected\n"
    :cam_pulse => "cam pulse\n"
    :cam_found => "cam found\n"
    :cam_missed => "cam missed, still counting revolutions\n"
    :cam_lost => "cam lost\n"
    :end => "end\n"
  }
}

// This and the functions below return where their piece ends.
inline fn write_phrase(edit line: [u8], at: Size, kind: Kind, is_high: Bool, channel: u8) -> Size {
  phrase = phrases[(Int(kind) * 2 + Int(is_high)) * max_channels + channel]
  line[at..at + 40].copy_from(phrase.bytes)
  at + phrase.size
}

// Ends a line with an angle.
inline fn write_bearing(edit line: [u8], at: Size, bearing: Bearing) -> Size {
  padding = 2 + Int(bearing < 1000) + Int(bearing < 100)
  line.store_le64(at, (degrees(bearing) ^ (u64(' ' ^ '\n') << 56)) >> (8 * padding))
  at + 8 - padding
}

// Ends a line with a cycle angle, as in "670.0 of 720".
inline fn write_cycle_angle(edit line: [u8], at: Size, angle: CycleAngle) -> Size {
  padding = 2 + Int(angle < 1000) + Int(angle < 100)
  line.store_le64(at, degrees(angle) >> (8 * padding))
  line[at + 7 - padding..at + 15 - padding].copy_from(" of 720\n")
  at + 15 - padding
}

// Ends a line with a tick.
inline fn Shared.write_tick(self, edit line: [u8], at: Size, tick: Int) -> Size {
  if not (0 <= tick - @first_tick < million) { return write_last_number(edit line, at, tick) }
  padding = min((@seconds ^ spaces).trailing_zeros() / 8, 5)
  line.store_le64(at, @seconds >> (8 * padding))
  write_six_digits(edit line, at + 6 - padding, tick - @first_tick)
  line[at + 12 - padding] = '\n'
  at + 13 - padding
}

inline fn write_last_number(edit line: [u8], at: Size, number: Size) -> Size {
  end = write_number(edit line, at, number)
  line[end] = '\n'
  end + 1
}

// No tick, delay or revolution has more than 16 digits.
fn write_number(edit line: [u8], at: Size, number: Size) -> Size {
  claim at < result <= at + 16

  is_long = number >= eight_digits
  digits = digits_of(if is_long { number / eight_digits } else { number })
  padding = leading_zero_digits(digits)
  line.store_le64(at, (digits | zeros) >> (8 * padding))
  if not is_long { return at + 8 - padding }
  line.store_le64(at + 8 - padding, digits_of(number % eight_digits) | zeros)
  at + 16 - padding
}

// Writes a space after them too.
inline fn write_six_digits(edit line: [u8], at: Size, number: Int) {
  require 0 <= number < million

  line.store_le32(at, three_digits[u32(number) / 1000])
  line.store_le32(at + 3, three_digits[u32(number) % 1000])
}

// A word of text has its first character in its lowest byte.
const spaces: u64 = 0x2020_2020_2020_2020
const zeros: u64 = 0x3030_3030_3030_3030

const three_digits: List<u32> = List.filled_by(1000, n => "{n.zero_pad(3)} ".bytes.load_le32(0))
const whole_degrees: List<u64> = List.filled_by(720, n => "{n}.0 ".pad_start(8).bytes.load_le64(0))

// Returns the angle's column and the space after it, as in "  359.9 ".
inline fn degrees(angle: Int) -> u64 {
  require 0 <= angle < full_cycle

  whole_degrees[u32(angle) / 10] | (u64(u32(angle) % 10) << 48)
}

const eight_digits = 100_000_000

// Returns a number's eight decimal digits, one in each byte. It splits the number in two, and then
// all of its parts at once. Each product and shift is a division, by 100 and then by 10.
inline fn digits_of(number: Int) -> u64 {
  require 0 <= number < eight_digits

  fours = u64(number / 10_000) | (u64(number % 10_000) << 32)
  hundreds = ((fours *% 5243) >> 19) & 0x0000_007f_0000_007f
  twos = hundreds | ((fours -% hundreds *% 100) <<% 16)
  tens = ((twos *% 103) >> 10) & 0x000f_000f_000f_000f
  tens | ((twos -% tens *% 10) <<% 8)
}

// The last digit doesn't count, even if it's 0.
inline fn leading_zero_digits(digits: u64) -> Int { min(digits.trailing_zeros() / 8, 7) }

fn right_aligned(number: Int) -> u64 {
  digits = digits_of(number)
  digits | spaces | (zeros <<% (8 * leading_zero_digits(digits)))
}

fn digit_count(number: Size) -> Size {
  if number == 0 { 1 } else { u64(number).ilog10() + 1 }
}
