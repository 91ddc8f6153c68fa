fn words(values: [u32]) -> List<u8> { values.flat_map(value => copy value.be_bytes()[..]) }

fn refusal(bytes: [u8]) -> Invalid? {
  _ = decode(bytes) catch invalid { return invalid }
  none
}

const channel_word: u32 = 0xc0_00_0000

test "every instruction is decoded" {
  cases: List<(u32, Instruction)> = [
    (0x00_00_0000, :halt),
    (0x01_00_01f4, :busy(500)),
    (0x02_00_0000, :pin(:low)),
    (0x10_01_0e0f, :at_angle(:high, 3599)),
    (0x11_02_0000, :at_angle_in_a(:toggle)),
    (0x12_03_ffff, :after_ticks(:keep, 65535)),
    (0x13_00_0000, :after_ticks_in_a(:low)),
    (0x14_01_1c1f, :at_cycle_angle(:high, 7199)),
    (0x15_02_0000, :at_cycle_angle_in_a(:toggle)),
    (0x20_00_8000, :load(-32768)),
    (0x21_00_0000, :load_rpm),
    (0x22_00_ffff, :add(-1)),
    (0x23_00_fffe, :multiply(-2)),
    (0x24_00_ffff, :divide(65535)),
    (0x25_00_0000, :load_phase),
    (0x30_0d_0000, :jump(13)),
    (0x31_02_fc18, :jump_if_below(2, -1000)),
  ]

  expect decode(words([0xc0_07_0000] + cases.map(case => case.0)))
    == [Routine { priority: 7, code: cases.map(case => case.1) }]
}

test "each channel word starts a routine, but the same byte in an operand doesn't" {
  expect decode(words([0xc0_c0_0000, 0x12_00_c0c0, 0xc0_01_0000])) == [
    Routine { priority: 0xc0, code: [:after_ticks(:low, 0xc0c0)] },
    Routine { priority: 1, code: [] },
  ]
}

test "a bad word is refused, with its offset" {
  cases: List<(u32, Problem)> = [
    (0x03_00_0000, :bad_opcode),
    (0x02_04_0000, :bad_action),
    (0x10_00_0e10, :bad_angle),
    (0x14_00_1c20, :bad_cycle_angle),
    (0x14_04_0000, :bad_action),
    (0x01_00_0000, :zero_operand),
    (0x24_00_0000, :zero_operand),
    (0x00_01_0000, :unused_operand),
    (0x15_00_0001, :unused_operand),
    (0x25_00_0001, :unused_operand),
    (0x30_00_0001, :unused_operand),
    (0xc0_00_0001, :unused_operand),
    (0x30_01_0000, :bad_jump),
    (0x31_01_0000, :bad_jump),
  ]

  for (word, problem) in cases {
    expect refusal(words([channel_word, channel_word, word, channel_word]))
      == Invalid { offset: 8, problem }
  }
}

test "a program is whole words, and begins with a channel" {
  expect decode([]) fails Invalid { offset: 0, problem: :no_channel }
  expect decode(words([0])) fails Invalid { offset: 0, problem: :no_channel }
  expect decode([0xc0, 0, 0, 0, 0]) fails Invalid { offset: 4, problem: :cut_short }
}

test "the largest program is accepted, and nothing larger" {
  routine = [channel_word] + List.filled(256, u32(0x30_ff_0000))
  largest = List.filled(16, routine).flat_map(each_routine => each_routine)
  expect decode(words(largest)).size == 16
  expect decode(words(largest + [channel_word])) fails Invalid { problem: :too_many_channels, .. }
  expect decode(words(routine + [0])) fails Invalid { offset: 1028, problem: :too_long }
}
