import random
import ./drives

test "the usual way from one match to the next is one block" {
  code: List<Instruction> = [
    :load_rpm,
    :divide(20),
    :multiply(-1),
    :add(-50),
    :at_angle_in_a(:low),
    :jump(0),
  ]
  block = Block.of(code, 5, 64)
  expect (block.instructions, block.ticks, block.read_delay, block.next) == (6, 6, 1, 5)
  expect block.ending == :at_angle
    and block.operand is none
    and block.compute(0, 3000, false) == -200
}

test "a pin's change is a block by itself, and a second division begins a new one" {
  code: List<Instruction> = [:add(1), :pin(:high), :divide(2), :busy(9), :divide(3)]
  expect [0, 1, 2, 4].map(start => Block.of(code, u16(start), 64).ticks) == [1, 1, 10, 2]
}

test "a loop ends its block at the limit" {
  block = Block.of([:add(2), :busy(65535), :jump(0)], 0, 64)
  expect (block.instructions, block.next, block.compute(0, 0, false)) == (64, 1, 44)
}

test "a block does what its instructions do one at a time" (seed: u64, first_a: i32) {
  var rng = random.new(seed)
  code = drives.random_arithmetic(edit rng)
  block = Block.of(code, 0, 1 + rng.below(64))

  // The rpm is the tick, and the phase is known on odd ticks, which shows when they were read.
  var a = Int(first_a), next = 0, tick = 0
  for _ in 0..block.instructions {
    next += 1
    match code[next - 1] {
      :load(number) => a = number
      :load_rpm => a = tick
      :load_phase => a = tick % 2
      :add(number) => a = i32.wrap(a + number)
      :multiply(number) => a = i32.wrap(a * number)
      :divide(number) => a /= number
      :busy(ticks) => tick += ticks - 1
      :jump(target) => next = target
      else => panic("it's only arithmetic")
    }

    tick += 1
  }

  expect block.compute(first_a, i32(block.read_delay), block.read_delay % 2 == 1) == a
  expect block.next == next and block.ticks == tick
}
