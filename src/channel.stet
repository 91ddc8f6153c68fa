// A channel: its place in its code, a register, a pin, and a comparator that switches the pin.
import ./block { Address, Block }
import ./program { Action }
import ./units { Bearing, Tick, full_turn }

pub data Instant { tick: Tick, angle: Int }

// A channel sleeps while its comparator is armed, so no instruction can overwrite a match.
pub type Comparator = disarmed | at_angle | at_tick

pub type Channel {
  pub readonly comparator: Comparator = :disarmed,
  pub readonly is_high: Bool = false,
  action: Action = :keep,
  pub readonly next: Address = 0,
  a: i32 = 0,
  pub readonly target: Int = 0,

  // Where the last match was meant to happen. The next one is measured from here, and not from the
  // moment that it's armed, so a late service can't make it skip a revolution or drift.
  mark: Instant,
}

pub fn Channel.new(start_angle: Int) -> Channel {
  Channel { mark: Instant { tick: 0, angle: start_angle } }
}

pub inline fn Channel.is_due(self, now: Instant) -> Bool {
  match @comparator {
    :at_angle => now.angle >= @target
    :at_tick => now.tick >= @target
    :disarmed => false
  }
}

pub inline fn Channel.fire(edit self, now: Instant) {
  require @is_due(now)

  @mark = if @comparator == :at_angle {
    Instant { ..now, angle: @target }
  } else {
    Instant { ..now, tick: @target }
  }

  @is_high = level_after(@action, @is_high)
  @comparator = :disarmed
}

// Runs the block at the channel's place. `rpm` is what the block reads, if it does.
pub inline fn Channel.execute(edit self, block: Block, rpm: i32) {
  require @comparator == :disarmed

  @a = block.compute(@a, rpm)
  @next = block.next
  operand = Int(block.operand.at(@a))
  if block.ending == :at_angle {
    (@comparator, @action, @target) = (:at_angle, block.action, next_pass(operand, @mark.angle))
  } else if block.ending == :after_ticks {
    (@comparator, @action, @target) = (:at_tick, block.action, @mark.tick + max(operand, 0))
  } else if block.ending == :pin {
    @is_high = level_after(block.action, @is_high)
  } else if block.ending == :jump_if_below and @a < operand {
    @next = block.branch
  }
}

// Returns the first angle past `after` that's a whole number of revolutions from `angle`.
inline fn next_pass(angle: Int, after: Int) -> Int {
  claim after < result <= after + full_turn
    and result.floor_mod(full_turn) == angle.floor_mod(full_turn)

  after + 1 + (angle - after - 1).floor_mod(full_turn)
}

// The table has two bits for each action: the level that it leaves a low pin at, and a high one.
inline fn level_after(action: Action, is_high: Bool) -> Bool {
  claim result == match action {
    :low => false
    :high => true
    :toggle => not is_high
    :keep => is_high
  }

  ((0b10_01_11_00 >> (2 * Int(action) + Int(is_high))) & 1) == 1
}
