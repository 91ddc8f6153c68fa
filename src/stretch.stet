// A stretch of time whose teeth have all been read, and in which the gap isn't found or lost.
// Within one, the tick on which an angle will be reached can be worked out as soon as it's armed.
import hint
import ./position { Position }
import ./ramp { Ramp }
import ./units { Angle, DueTick, out_of_reach }
import ./wheel { Wheel }

// The ramps are those of consecutive teeth. The stretch stops just before the tick `end`.
pub type Stretch {
  pub readonly ramps: [Ramp],
  pub readonly end: Size,
  wheel: Wheel,
  first_tooth: Angle,
}

pub fn Stretch.new(ramps: [Ramp], end: Size, wheel: Wheel) -> Stretch {
  require ramps.size > 0

  Stretch { ramps, end, wheel, first_tooth: tooth_number(wheel, Position.of(ramps[0].start_angle)) }
}

// Teeth are numbered on from one revolution to the next.
inline fn tooth_number(wheel: Wheel, position: Position) -> Angle {
  position.revolution * wheel.teeth() + wheel.tooth_before(position.bearing)
}

// Returns the index of the ramp that `tick` is on, which is `from` or a later one.
pub inline fn Stretch.ramp_at(self, from: Size, tick: Int) -> Size {
  var index = from
  if from + 3 < @ramps.size {
    index = @ramp_near(from, tick)
    if index < from + 3 { return index }
  }

  while index + 1 < @ramps.size and @ramps[index + 1].start_tick <= tick { index += 1 }
  index
}

// Does the same, but looks at most three ramps on. Which of those it is is hard to predict, so this
// has no branches.
pub inline fn Stretch.ramp_near(self, from: Size, tick: Int) -> Size {
  require from + 3 < @ramps.size

  var index = from
  for step in 1..=3 { index += Int(@ramps[from + step].start_tick <= tick) }
  index
}

// Another core wrote the ramps, so they're fetched well before a match is armed on one.
pub inline fn Stretch.prefetch_after(self, index: Size) {
  @ramps.prefetch(index + 96)
  @ramps.prefetch(index + 98)
}

// Returns the first tick at which the estimate reaches `target`, or 0 if it had at the start. Any
// tick from `end` on means only that it isn't reached in this stretch.
pub inline fn Stretch.first_tick_at(self, target: Position) -> DueTick {
  index = tooth_number(@wheel, target) - @first_tooth
  if 0 <= index < @ramps.size - 1 {
    ramp = @ramps[index]
    return min(
      ramp.first_tick_past(target.angle() - ramp.start_angle),
      @ramps[index + 1].start_tick,
    )
  }

  hint.cold_path()
  if index < 0 { return 0 }
  min(@ramps[@ramps.size - 1].first_tick_at(target.angle()) else out_of_reach, out_of_reach)
}
