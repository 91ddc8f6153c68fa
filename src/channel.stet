// A channel: its place in its code, a register, a pin, and a comparator that switches the pin.
import ./block { Address, Block }
import ./cam { Cam }
import ./position { Position }
import ./program { Action }
import ./ramp { Ramp }
import ./units { Angle, CycleAngle, DueTick, Tick, full_cycle, full_turn }

pub data Instant { tick: Tick, angle: Int }

pub inline fn Instant.on(ramp: Ramp, tick: Tick) -> Instant {
  Instant { tick, angle: ramp.angle_at(tick) }
}

// A channel sleeps while its comparator is armed, so no instruction can overwrite a match.
pub type Comparator = disarmed | at_angle | at_tick

pub type Channel {
  pub readonly comparator: Comparator = :disarmed,
  pub readonly is_high: Bool = false,
  action: Action = :keep,
  pub readonly next: Address,
  a: i32 = 0,
  pub readonly has_fired: Bool = false,  // Its first match is over.

  // Where the last match was meant to happen. The next one is measured from here, and not from the
  // moment that it's armed, so a late service can't make a series of angles skip a revolution, or
  // one of times drift. Arming sets one of the two to the target, and firing sets the other to
  // where it really happened. A first match is measured from tick 0, or from the estimate.
  pub readonly mark_tick: DueTick = 0,
  pub readonly mark_angle: Angle = 0,

  // What a cycle match was armed for. The phase may change before it fires, but this doesn't.
  pub readonly cycle_angle: CycleAngle? = none,
}
  // Only firing disarms a match, and nothing else changes it or its pin.
  claim every method except [fire] {
    if (old self).is_armed() { @has_match_of(old self) }
  }

  claim every method except [fire] { @has_fired == old @has_fired }

pub spec fn Channel.is_armed(self) -> Bool { @comparator != :disarmed }

spec fn Channel.has_match_of(self, other: Channel) -> Bool {
  (@comparator, @action, @is_high) == (other.comparator, other.action, other.is_high)
    and (@mark_tick, @mark_angle) == (other.mark_tick, other.mark_angle)
    and @cycle_angle == other.cycle_angle
}

pub fn Channel.new(start: Address) -> Channel {
  claim not result.is_armed() and not result.has_fired

  Channel { next: start }
}

// Whether a match is armed, and its angle or its time has been reached or passed.
pub spec fn Channel.is_reached(self, tick: Int, angle: Int) -> Bool {
  (@comparator == :at_angle and angle >= @mark_angle)
    or (@comparator == :at_tick and tick >= @mark_tick)
}

pub inline fn Channel.is_due(self, now: Instant) -> Bool {
  claim result == @is_reached(now.tick, now.angle)

  match @comparator {
    :at_angle => now.angle >= @mark_angle
    :at_tick => now.tick >= @mark_tick
    :disarmed => false
  }
}

// Returns the match's target.
pub inline fn Channel.fire(edit self, now: Instant) -> Int {
  require @is_due(now)
  proved require @is_reached(now.tick, now.angle)

  // Once it has fired it's no longer armed, so it can't fire again.
  claim @comparator == :disarmed and @is_high == level_after(old @action, old @is_high)
  claim @has_fired
  claim if old @comparator == :at_angle {
    result == old @mark_angle and @mark_angle == result and @mark_tick == now.tick
  } else {
    result == old @mark_tick and @mark_tick == result and @mark_angle == now.angle
  }

  is_by_angle = @comparator == :at_angle
  (@comparator, @has_fired) = (:disarmed, true)
  @is_high = level_after(@action, @is_high)
  if is_by_angle {
    @mark_tick = now.tick
    @mark_angle
  } else {
    @mark_angle = now.angle
    @mark_tick
  }
}

// Runs a block up to its ending, and returns the ending's operand. It may read `rpm` or `cam`.
pub inline fn Channel.compute(edit self, block: Block, rpm: i32, cam: Cam) -> i32 {
  claim @has_match_of(old self)

  @next = block.next
  a = if block.changes_a { block.compute(@a, rpm, cam.is_known()) } else { @a }
  @a = a
  block.operand else a
}

// Returns the angle that a match is measured from, if it's armed at this estimate.
pub inline fn Channel.origin(self, estimate: Int) -> Int {
  if @has_fired { @mark_angle } else { estimate }
}

// Whether the channel's next angle could be a revolution or more behind the estimate.
pub inline fn Channel.may_fall_behind(self, estimate: Int) -> Bool {
  estimate > @mark_angle + full_turn
}

// Arms the match that a block ends with, and returns its target. The angle is taken within a cycle
// if the block asks for that and the phase is known, and else within a revolution.
pub inline fn Channel.arm_at_angle(edit self, block: Block, angle: i32, cam: Cam) -> Position {
  require @comparator == :disarmed
  proved require not @is_armed()

  // The target is the next time that the crankshaft comes to the angle, from the last match.
  claim @is_armed_for(block, angle, cam) and @mark_angle == result.angle()
  claim old @mark_angle < @mark_angle <= old @mark_angle + 3600 * @period()

  from = Position.of(@mark_angle)
  target = if block.is_by_cycle and cam.is_known() {
    cycle_angle = u16((Int(angle) + many_cycles) % full_cycle)
    @cycle_angle = cycle_angle
    cam.next_pass(from, cycle_angle)
  } else {
    @cycle_angle = none
    from.next_pass((Int(angle) + many_cycles) % full_turn)
  }

  (@comparator, @action, @mark_angle) = (:at_angle, block.action, target.angle())
  target
}

spec fn Channel.is_armed_for(self, block: Block, angle: Int, cam: Cam) -> Bool {
  @comparator == :at_angle
    and @action == block.action
    and if block.is_by_cycle and cam.is_known() {
      @cycle_angle is some(wanted)
        and wanted == angle.floor_mod(7200)
        and cam.cycle_angle_of(@mark_angle) == wanted
    } else {
      @cycle_angle is none and (@mark_angle - angle) % 3600 == 0
    }
}

// The revolutions from one pass of the armed angle to the next.
pub spec fn Channel.period(self) -> Int {
  if @cycle_angle is none { 1 } else { 2 }
}

// Does what `arm_at_angle` does, but measures a first match from the estimate, and moves a later
// one on by whole passes until it's less than a revolution behind. Returns the revolutions skipped.
inline fn Channel.arm_skipping(
  edit self,
  block: Block,
  angle: i32,
  cam: Cam,
  estimate: Int,
) -> Int {
  proved require not @is_armed()

  claim @is_armed_for(block, angle, cam)
    and result >= 0
    and (@cycle_angle is none or result % 2 == 0)
  claim 0 < @mark_angle - 3600 * result - (old self).origin(estimate) <= 3600 * @period()
  claim estimate - @mark_angle < 3600
  claim if result > 0 { estimate - (@mark_angle - 3600 * @period()) >= 3600 }

  @mark_angle = @origin(estimate)
  target = @arm_at_angle(block, angle, cam)
  behind = max(estimate - target.angle(), 0) / full_turn
  skipped = if @cycle_angle is none { behind } else { behind.round_up(2) }
  @mark_angle += skipped * full_turn
  skipped
}

// Returns the target.
pub inline fn Channel.arm_after(edit self, action: Action, ticks: i32) -> DueTick {
  require @comparator == :disarmed
  proved require not @is_armed()

  claim @comparator == :at_tick and @action == action and @mark_tick == result
  claim result == old @mark_tick + if ticks < 0 { 0 } else { ticks }

  target = @mark_tick + max(Int(ticks), 0)
  (@comparator, @action, @mark_tick) = (:at_tick, action, target)
  target
}

// Runs a whole block, and returns the revolutions that its match skips.
pub inline fn Channel.execute(edit self, block: Block, rpm: i32, cam: Cam, estimate: Int) -> Int {
  require @comparator == :disarmed
  proved require not @is_armed()

  claim @is_armed() == (block.ending is :at_angle | :after_ticks)

  operand = @compute(block, rpm, cam)
  match block.ending {
    :at_angle => return @arm_skipping(block, operand, cam, estimate)
    :after_ticks => _ = @arm_after(block.action, operand)
    :pin => @is_high = level_after(block.action, @is_high)
    :jump_if_below => if @a < operand { @next = block.branch }
    :halt | :go_on => {}
  }

  0
}

// Adding these whole cycles to any i32 makes it positive.
const many_cycles = full_cycle << 19

// The table has two bits for each action: the level that it leaves a low pin at, and a high one.
inline fn level_after(action: Action, is_high: Bool) -> Bool {
  claim result == match action {
    :low => false
    :high => true
    :toggle => not is_high
    :keep => is_high
  }

  ((0b10_01_11_00 >> (2 * Int(action) + Int(is_high))) & 1) == 1
}
