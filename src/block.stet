// Joins a channel's instructions into blocks, each of which runs in one step. Nothing outside a
// channel can see its register, so only a block's total time and its last instruction matter.
import ./divisor { Divisor }
import ./program { Action, Instruction }

// After this many instructions a channel has to wait its turn again, so a loop can't keep the unit.
pub const instructions_per_service = 64

// The number of an instruction. The one after a channel's last is a halt.
pub type Address = u16

// Any series of loads, sums and products comes to one of these, since they all wrap at 32 bits.
pub data Linear { scale: i32 = 1, offset: i32 = 0 }

// What the block's last instruction does, apart from arithmetic.
pub type Ending = at_angle | after_ticks | pin | jump_if_below | halt | go_on

// The number that a block starts from. The phase reads as 1 if it's known, and else as 0.
pub type Source = a | rpm | phase

// A block starts from its source, applies `before`, divides, and applies `after`.
pub data Block {
  changes_a: Bool = false,
  source: Source = :a,
  read_delay: u32 = 0,  // The rpm or the phase is read this many ticks after the block begins.
  before: Linear = Linear {},
  divisor: Divisor = Divisor(1),
  after: Linear = Linear {},
  ending: Ending = :go_on,
  is_by_cycle: Bool = false,  // The ending's angle is a cycle angle.
  action: Action = :keep,
  operand: i32? = none,  // This is the ending's angle, delay or limit, unless that's in A.
  branch: Address = 0,
  next: Address,
  instructions: u8 = 0,
  ticks: u32 = 0,
}

// Returns the block that begins at `start`, with at least one instruction and at most `limit`.
pub fn Block.of(code: [Instruction], start: Address, limit: Int) -> Block {
  require 1 <= limit <= instructions_per_service

  claim 1 <= result.instructions <= limit and result.read_delay < result.ticks
  claim if limit == 1 { result.read_delay == 0 and result.last_read() == 0 }

  var block = Block { next: start }
  while block.ending == :go_on and block.instructions < limit {
    invariant if block.instructions == 0 { block.ticks == 0 and block.ending == :go_on }

    instruction = code.get(block.next) else Instruction.halt

    // A pin's change is printed, so it has to wait for any match that fires before it.
    if instruction is :pin(_) and block.instructions > 0 { break }
    if instruction is :divide(_) and block.divisor.number > 1 { break }
    block.append(instruction)
  }

  block
}

// The block last looks at the engine this many ticks after it begins. Arming a match by angle
// does, to see how late that is.
pub inline fn Block.last_read(self) -> Int {
  if @ending == :at_angle { Int(@ticks) - 1 } else { @read_delay }
}

// Returns the block as it is when its channel's code begins at `base`.
pub fn Block.moved_to(self, base: Address) -> Block {
  Block { ..self, next: base + @next, branch: base + @branch }
}

fn Block.append(edit self, instruction: Instruction) {
  if instruction != :halt { @next += 1 }
  edit last = if @divisor.number > 1 { @after } else { @before }
  match instruction {
    :halt => @ending = :halt
    :busy(_) => {}
    :pin(action) => (@ending, @action) = (:pin, action)
    :at_angle(action, bearing) => @end_with(:at_angle, action, i32(bearing))
    :at_cycle_angle(action, angle) => @end_with(:at_angle, action, i32(angle))
    :at_angle_in_a(action) | :at_cycle_angle_in_a(action) => @end_with(:at_angle, action, none)
    :after_ticks(action, ticks) => @end_with(:after_ticks, action, i32(ticks))
    :after_ticks_in_a(action) => @end_with(:after_ticks, action, none)
    :load(number) => @start_over(:a, Linear { scale: 0, offset: number })
    :load_rpm => @start_over(:rpm, Linear {})
    :load_phase => @start_over(:phase, Linear {})
    :add(number) => last.offset = last.offset +% i32(number)
    :multiply(number) => last = Linear {
      scale: last.scale *% i32(number),
      offset: last.offset *% i32(number),
    }
    :divide(number) => @divisor = Divisor(number)
    :jump(target) => @next = target
    :jump_if_below(target, number) => {
      @end_with(:jump_if_below, :keep, i32(number))
      @branch = target
    }
  }

  @is_by_cycle = instruction is :at_cycle_angle(_, _) | :at_cycle_angle_in_a(_)
  @changes_a = @source != :a or @before != Linear {} or @divisor.number > 1
  @instructions += 1
  @ticks += if instruction is :busy(ticks) { ticks } else { 1 }
}

fn Block.end_with(edit self, ending: Ending, action: Action, operand: i32?) {
  (@ending, @action, @operand) = (ending, action, operand)
}

// A load makes the arithmetic so far pointless.
fn Block.start_over(edit self, source: Source, before: Linear) {
  (@source, @read_delay) = (source, if source == :a { 0 } else { @ticks })
  (@before, @divisor, @after) = (before, Divisor(1), Linear {})
}

pub inline fn Linear.at(self, number: Int) -> i32 { i32.wrap(number) *% @scale +% @offset }

// Returns the new A.
pub inline fn Block.compute(self, a: i32, rpm: i32, is_phase_known: Bool) -> i32 {
  start = match @source {
    :a => a
    :rpm => rpm
    :phase => i32(is_phase_known)
  }

  @after.at(@divisor.divide(@before.at(start)))
}
