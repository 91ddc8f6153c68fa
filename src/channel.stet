// A channel: its place in its code, a register, a pin, and a comparator that switches the pin.
import ./block { Address, Block }
import ./cam { Cam }
import ./position { Position }
import ./program { Action }
import ./ramp { Ramp }
import ./units { Angle, CycleAngle, DueTick, Tick, full_cycle, full_turn }

pub data Instant { tick: Tick, angle: Int }

pub inline fn Instant.on(ramp: Ramp, tick: Tick) -> Instant {
  Instant { tick, angle: ramp.angle_at(tick) }
}

// A channel sleeps while its comparator is armed, so no instruction can overwrite a match's target.
pub type Comparator = disarmed | at_angle(Angle) | at_tick(DueTick)

pub type Channel {
  pub readonly comparator: Comparator = :disarmed,
  pub readonly is_high: Bool = false,
  action: Action = :keep,
  pub readonly next: Address,
  a: i32 = 0,

  // Where the last match was: one of these is its target, and the other is where it really fired.
  // The next one is measured from here, and not from the moment that it's armed, so a late service
  // can't make a series of angles skip a revolution, or one of times drift.
  pub readonly last_tick: DueTick = 0,
  pub readonly last_angle: Angle? = none,  // There's none until a match has fired.

  // What a cycle match was armed for. The phase may change before it fires, but this doesn't.
  pub readonly cycle_angle: CycleAngle? = none,
}
  // Only firing disarms a match, and nothing else changes it or its pin.
  claim every method except [fire] {
    if (old self).is_armed() { @has_match_of(old self) }
  }

  claim every method except [fire] { (@last_tick, @last_angle) == old (@last_tick, @last_angle) }

pub spec fn Channel.is_armed(self) -> Bool { @comparator != :disarmed }

spec fn Channel.has_match_of(self, other: Channel) -> Bool {
  (@comparator, @action, @is_high) == (other.comparator, other.action, other.is_high)
    and (@last_tick, @last_angle) == (other.last_tick, other.last_angle)
    and @cycle_angle == other.cycle_angle
}

pub fn Channel.new(start: Address) -> Channel {
  claim not result.is_armed() and result.last_angle is none

  Channel { next: start }
}

// Whether a match is armed, and its angle or its time has been reached or passed.
pub spec fn Channel.is_reached(self, tick: Int, angle: Int) -> Bool {
  (@comparator is :at_angle(target) and angle >= target)
    or (@comparator is :at_tick(target) and tick >= target)
}

pub inline fn Channel.is_due(self, now: Instant) -> Bool {
  claim result == @is_reached(now.tick, now.angle)

  match @comparator {
    :at_angle(target) => now.angle >= target
    :at_tick(target) => now.tick >= target
    :disarmed => false
  }
}

// Returns the match's target.
pub inline fn Channel.fire(edit self, now: Instant) -> Int {
  require @is_due(now)
  proved require @is_reached(now.tick, now.angle)

  // Once it has fired it's no longer armed, so it can't fire again.
  claim @comparator == :disarmed and @is_high == level_after(old @action, old @is_high)
  claim match old @comparator {
    :at_angle(target) => result == target and @last_angle == target and @last_tick == now.tick
    :at_tick(target) => result == target and @last_tick == target and @last_angle == now.angle
    :disarmed => false
  }

  @is_high = level_after(@action, @is_high)
  match replace(edit @comparator, :disarmed) {
    :at_angle(target) => {
      (@last_tick, @last_angle) = (now.tick, target)
      target
    }
    :at_tick(target) => {
      (@last_tick, @last_angle) = (target, Angle(now.angle))
      target
    }
    :disarmed => panic("it's due")
  }
}

// Runs a block up to its ending, and returns the ending's operand. It may read `rpm` or `cam`.
pub inline fn Channel.compute(edit self, block: Block, rpm: i32, cam: Cam) -> i32 {
  claim @has_match_of(old self)

  @next = block.next
  a = if block.changes_a { block.compute(@a, rpm, cam.is_known()) } else { @a }
  @a = a
  block.operand else a
}

// Returns the angle that a match is measured from, if it's armed at this estimate.
pub inline fn Channel.origin(self, estimate: Int) -> Int { @last_angle else estimate }

// Whether a match by angle gets the same target from any estimate up to this one. A first match
// doesn't, as it's measured from the estimate, and nor does one that may have a revolution to skip.
pub inline fn Channel.can_arm_early(self, estimate: Int) -> Bool {
  @last_angle is some(last) and estimate <= last + full_turn
}

// Whether the armed match is so far behind the estimate that the next may skip a revolution.
pub inline fn Channel.is_left_behind(self, estimate: Int) -> Bool {
  @comparator is :at_angle(target) and estimate > target + full_turn
}

// Arms the match that a block ends with, and returns its target. The angle is taken within a cycle
// if the block asks for that and the phase is known, and else within a revolution.
pub inline fn Channel.arm_at_angle(
  edit self,
  block: Block,
  angle: i32,
  cam: Cam,
  estimate: Int,
) -> Position {
  require @comparator == :disarmed
  proved require not @is_armed()

  // The target is the next time that the crankshaft comes to the angle, from the origin.
  claim @is_armed_for(block, angle, cam) and @comparator == :at_angle(result.angle())
  claim 0 < result.angle() - (old self).origin(estimate) <= 3600 * @period()

  from = Position.of(@origin(estimate))
  target = if block.is_by_cycle and cam.is_known() {
    cycle_angle = u16((Int(angle) + many_cycles) % full_cycle)
    @cycle_angle = cycle_angle
    cam.next_pass(from, cycle_angle)
  } else {
    @cycle_angle = none
    from.next_pass((Int(angle) + many_cycles) % full_turn)
  }

  (@comparator, @action) = (:at_angle(target.angle()), block.action)
  target
}

spec fn Channel.is_armed_for(self, block: Block, angle: Int, cam: Cam) -> Bool {
  @comparator is :at_angle(target)
    and @action == block.action
    and if block.is_by_cycle and cam.is_known() {
      @cycle_angle is some(wanted)
        and wanted == angle.floor_mod(7200)
        and cam.cycle_angle_of(target) == wanted
    } else {
      @cycle_angle is none and (target - angle) % 3600 == 0
    }
}

// The revolutions from one pass of the armed angle to the next.
pub spec fn Channel.period(self) -> Int {
  if @cycle_angle is none { 1 } else { 2 }
}

// Does what `arm_at_angle` does, and then moves the target on by whole passes until it's less than
// a revolution behind the estimate. Returns the revolutions skipped.
inline fn Channel.arm_skipping(
  edit self,
  block: Block,
  angle: i32,
  cam: Cam,
  estimate: Int,
) -> Int {
  proved require not @is_armed()

  claim @is_armed_for(block, angle, cam)
    and result >= 0
    and (@cycle_angle is none or result % 2 == 0)
  claim @comparator is :at_angle(target)
    and 0 < target - 3600 * result - (old self).origin(estimate) <= 3600 * @period()
    and estimate - target < 3600
    and if result > 0 { estimate - (target - 3600 * @period()) >= 3600 }

  next_pass = @arm_at_angle(block, angle, cam, estimate).angle()
  behind = max(estimate - next_pass, 0) / full_turn
  skipped = if @cycle_angle is none { behind } else { behind.round_up(2) }
  @comparator = :at_angle(next_pass + skipped * full_turn)
  skipped
}

// Returns the target.
pub inline fn Channel.arm_after(edit self, action: Action, ticks: i32) -> DueTick {
  require @comparator == :disarmed
  proved require not @is_armed()

  claim @comparator == :at_tick(result) and @action == action
  claim result == old @last_tick + if ticks < 0 { 0 } else { ticks }

  target = @last_tick + max(Int(ticks), 0)
  (@comparator, @action) = (:at_tick(target), action)
  target
}

// Runs a whole block, and returns the revolutions that its match skips.
pub inline fn Channel.execute(edit self, block: Block, rpm: i32, cam: Cam, estimate: Int) -> Int {
  require @comparator == :disarmed
  proved require not @is_armed()

  claim @is_armed() == (block.ending is :at_angle | :after_ticks)

  operand = @compute(block, rpm, cam)
  match block.ending {
    :at_angle => return @arm_skipping(block, operand, cam, estimate)
    :after_ticks => _ = @arm_after(block.action, operand)
    :pin => @is_high = level_after(block.action, @is_high)
    :jump_if_below => if @a < operand { @next = block.branch }
    :halt | :go_on => {}
  }

  0
}

// Adding these whole cycles to any i32 makes it positive.
const many_cycles = full_cycle << 19

// The table has two bits for each action: the level that it leaves a low pin at, and a high one.
inline fn level_after(action: Action, is_high: Bool) -> Bool {
  claim result == match action {
    :low => false
    :high => true
    :toggle => not is_high
    :keep => is_high
  }

  ((0b10_01_11_00 >> (2 * Int(action) + Int(is_high))) & 1) == 1
}
