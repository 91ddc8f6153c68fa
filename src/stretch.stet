// A stretch of time whose teeth have all been read, and in which the gap isn't found or lost.
// Within one, the tick on which an angle will be reached can be worked out as soon as it's armed.
import ./position { Position }
import ./ramp { Ramp }
import ./units { Angle, DueTick, Tick, out_of_reach }
import ./wheel { Wheel }

// The ramps are those of consecutive teeth. The stretch stops just before the tick `end`.
pub type Stretch {
  pub readonly ramps: [Ramp],
  pub readonly end: Size,
  wheel: Wheel,
  first_tooth: Angle,
}

pub fn Stretch.new(ramps: [Ramp], end: Size, wheel: Wheel) -> Stretch {
  require ramps.size > 0

  Stretch { ramps, end, wheel, first_tooth: tooth_number(wheel, Position.of(ramps[0].start_angle)) }
}

// Teeth are numbered on from one revolution to the next.
inline fn tooth_number(wheel: Wheel, position: Position) -> Angle {
  position.revolution * wheel.teeth() + wheel.tooth_before(position.bearing)
}

// Returns the index of the ramp that `tick` is on, which is `from` or a later one.
pub inline fn Stretch.ramp_at(self, from: Size, tick: Int) -> Size {
  claim if @follows_wheel() and from < @ramps.size and @ramps[from].start_tick <= tick {
    @is_on(result, tick)
  }

  var index = from
  if from + 3 < @ramps.size {
    index = @ramp_near(from, tick)
    if index < from + 3 { return index }
  }

  while index + 1 < @ramps.size and @ramps[index + 1].start_tick <= tick { index += 1 }
  index
}

// Does the same, but looks at most three ramps on. Which of those it is is hard to predict, so this
// has no branches.
pub inline fn Stretch.ramp_near(self, from: Size, tick: Int) -> Size {
  require from + 3 < @ramps.size

  var index = from
  for step in 1..=3 { index += Int(@ramps[from + step].start_tick <= tick) }
  index
}

// Another core wrote the ramps, so they're fetched well before a match is armed on one.
pub inline fn Stretch.prefetch_after(self, index: Size) {
  @ramps.prefetch(index + 96)
  @ramps.prefetch(index + 98)
}

// Returns the first tick at which the estimate reaches `target`, or 0 if it had at the start. Any
// tick from `end` on means only that it isn't reached in this stretch.
pub inline fn Stretch.first_tick_at(self, target: Position) -> DueTick {
  // No tick that's jumped over has reached the angle, and every tick from the result on has.
  claim if @follows_wheel() {
    every index in 0..@ramps.size {
      every tick: Tick {
        if @is_on(index, tick) {
          (@ramps[index].angle_at(tick) >= target.angle()) == (tick >= result)
        }
      }
    }
  }

  // Comparing teeth tells which side of the target each ramp's start is on.
  prove every index in 0..@ramps.size {
    agree_in_order(@wheel, @ramps[index].start_angle, target)
      and agree_in_order(@wheel, max(@ramps[index].start_angle - 1, 0), target)
  } by {
    teeth_are_in_order(@wheel, @ramps[index].start_angle, target)
  }

  index = tooth_number(@wheel, target) - @first_tooth
  if 0 <= index < @ramps.size - 1 {
    ramp = @ramps[index]
    return min(
      ramp.first_tick_past(target.angle() - ramp.start_angle),
      @ramps[index + 1].start_tick,
    )
  }

  if index < 0 { return 0 }
  min(@ramps[@ramps.size - 1].first_tick_at(target.angle()) else out_of_reach, out_of_reach)
}

spec fn Stretch.is_on(self, index: Int, tick: Int) -> Bool {
  0 <= index < @ramps.size
    and @ramps[index].start_tick <= tick
    and (index + 1 == @ramps.size or tick < @ramps[index + 1].start_tick)
}

spec fn tooth_of(wheel: Wheel, angle: Angle) -> Int { tooth_number(wheel, Position.of(angle)) }

// What the crank provides: a ramp for each tooth in turn, which stops just short of the next one.
spec fn Stretch.follows_wheel(self) -> Bool {
  @ramps.size > 0 and every index in 0..@ramps.size {
    @starts_at_its_tooth(index) and @is_after_the_others(index)
  }
}

spec fn Stretch.starts_at_its_tooth(self, index: Int) -> Bool {
  require 0 <= index < @ramps.size

  start = @ramps[index].start_angle
  if tooth_of(@wheel, start) != @first_tooth + index { return false }
  index == 0
    or (start == @ramps[index - 1].start_angle + @ramps[index - 1].height + 1
      and tooth_of(@wheel, start - 1) == @first_tooth + index - 1)
}

spec fn Stretch.is_after_the_others(self, index: Int) -> Bool {
  require 0 <= index < @ramps.size

  every earlier in 0..index {
    @ramps[earlier].start_tick < @ramps[index].start_tick
      and @ramps[earlier].start_angle + @ramps[earlier].height < @ramps[index].start_angle
  }
}

// Of an angle and a target, the greater doesn't have the earlier tooth.
spec fn agree_in_order(wheel: Wheel, angle: Angle, target: Position) -> Bool {
  (if angle <= target.angle() { tooth_of(wheel, angle) <= tooth_number(wheel, target) })
    and (if angle >= target.angle() { tooth_of(wheel, angle) >= tooth_number(wheel, target) })
}

proof fn teeth_are_in_order(wheel: Wheel, angle: Angle, target: Position) {
  claim agree_in_order(wheel, angle, target)
}
