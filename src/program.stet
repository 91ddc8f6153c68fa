// The instruction set, and its decoder. README.md has the encoding.
//
// A program is a series of four-byte words: an opcode, a small operand, and a 16-bit operand with
// its high byte first. The whole program is checked and decoded before it runs, so a running
// processor has no faults.
must not panic

import ./units { Bearing, CycleAngle }

pub const max_channels = 16

pub type ChannelNumber = Int where 0 <= it < max_channels

// A jump names its target with the small operand.
pub const max_instructions = 256

const word_size = 4
const channel_opcode = 0xc0

// What happens to a channel's pin. The order is that of the encoding.
pub type Action = low | high | toggle | keep

type Positive = u16 where it >= 1

// Each channel has one register, A.
pub type Instruction =
  | halt
  | busy(ticks: Positive)
  | pin(Action)
  | at_angle(Action, Bearing)
  | at_angle_in_a(Action)
  | after_ticks(Action, u16)
  | after_ticks_in_a(Action)
  | at_cycle_angle(Action, CycleAngle)
  | at_cycle_angle_in_a(Action)
  | load(i16)
  | load_rpm
  | load_phase
  | add(i16)
  | multiply(i16)
  | divide(Positive)
  | jump(u8)
  | jump_if_below(u8, i16)

// The code of one channel. A larger priority is served first.
pub data Routine { priority: u8, code: List<Instruction> }

pub table Problem   | message: Str {
  cut_short         | "the program ends partway through a four-byte word"
  no_channel        | "a program has to begin with a channel word, C0"
  too_many_channels | "the processor has only 16 channels"
  too_long          | "a channel has room for only 256 instructions"
  bad_opcode        | "there's no such opcode"
  bad_action        | "a pin's action has to be from 00 to 03"
  bad_angle         | "an angle has to be below 0E10, which is 360 degrees"
  bad_cycle_angle   | "a cycle angle has to be below 1C20, which is 720 degrees"
  zero_operand      | "this instruction's number can't be 0"
  unused_operand    | "a byte that this word doesn't use has to be 00"
  bad_jump          | "the jump goes past the channel's last instruction"
}

// The offset is that of the word's first byte.
pub data Invalid { offset: Int, problem: Problem }

pub fn decode(bytes: [u8]) -> List<Routine> fails Invalid {
  claim if succeeds { 1 <= result.size <= max_channels }

  whole = bytes.size - bytes.size % word_size
  if whole < bytes.size { fail Invalid { offset: whole, problem: :cut_short } }
  if bytes.get(0) != channel_opcode { fail Invalid { offset: 0, problem: :no_channel } }

  var routines = List<Routine>(), start = 0
  while start < bytes.size {
    invariant start % word_size == 0

    if routines.size == max_channels { fail Invalid { offset: start, problem: :too_many_channels } }
    var end = start + word_size
    while end + word_size <= bytes.size and bytes[end] != channel_opcode {
      invariant end % word_size == 0

      end += word_size
    }

    routines.push(decode_routine(bytes, start, end))
    start = end
  }

  routines
}

// Decodes the channel word at `start`, and the instructions from there up to `end`.
fn decode_routine(bytes: [u8], start: Size, end: Size) -> Routine fails Invalid {
  require start + word_size <= end <= bytes.size

  if bytes.load_be16(start + 2) != 0 { fail Invalid { offset: start, problem: :unused_operand } }
  count = (end - start) / word_size - 1
  var code = List<Instruction>()
  for index in 0..count {
    offset = start + (index + 1) * word_size
    if index == max_instructions { fail Invalid { offset, problem: :too_long } }
    instruction = decode_word(
      bytes[offset],
      bytes[offset + 1],
      bytes.load_be16(offset + 2),
    ) catch problem {
      fail Invalid { offset, problem }
    }

    if instruction is :jump(target) | :jump_if_below(target, _) and target >= count {
      fail Invalid { offset, problem: :bad_jump }
    }

    code.push(instruction)
  }

  Routine { priority: bytes[start + 1], code }
}

fn decode_word(opcode: u8, small: u8, number: u16) -> Instruction fails Problem {
  // A word has zeros for the operands that it doesn't use, which catches many a misplaced byte.
  match (opcode, small, number) {
    (0x00, 0, 0) => :halt
    (0x01, 0, _) => :busy(positive(number))
    (0x02, _, 0) => :pin(action(small))
    (0x10, _, _) => :at_angle(action(small), Bearing.of(number) else fail Problem.bad_angle)
    (0x11, _, 0) => :at_angle_in_a(action(small))
    (0x12, _, _) => :after_ticks(action(small), number)
    (0x13, _, 0) => :after_ticks_in_a(action(small))
    (0x14, _, _) => :at_cycle_angle(action(small), cycle_angle(number))
    (0x15, _, 0) => :at_cycle_angle_in_a(action(small))
    (0x20, 0, _) => :load(i16.wrap(number))
    (0x21, 0, 0) => :load_rpm
    (0x22, 0, _) => :add(i16.wrap(number))
    (0x23, 0, _) => :multiply(i16.wrap(number))
    (0x24, 0, _) => :divide(positive(number))
    (0x25, 0, 0) => :load_phase
    (0x30, _, 0) => :jump(small)
    (0x31, _, _) => :jump_if_below(small, i16.wrap(number))
    (0x00..=0x02 | 0x11 | 0x13 | 0x15 | 0x20..=0x25 | 0x30, _, _) => fail Problem.unused_operand
    else => fail Problem.bad_opcode
  }
}

fn action(code: u8) -> Action fails Problem { Action.all.get(code) else fail Problem.bad_action }

fn cycle_angle(number: u16) -> CycleAngle fails Problem {
  CycleAngle.of(number) else fail Problem.bad_cycle_angle
}

fn positive(number: u16) -> Positive fails Problem {
  Positive.of(number) else fail Problem.zero_operand
}
