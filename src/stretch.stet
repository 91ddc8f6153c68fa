// A stretch of time whose teeth have all been read, and in which the gap isn't found or lost.
// Within one, the tick on which an angle will be reached can be worked out as soon as it's armed.
import ./ramp { Ramp }
import ./units { Angle, DueTick, Tick, full_turn, out_of_reach }
import ./wheel { Wheel }

// Finds the tooth that an angle comes after.
pub type Dial { teeth: u16 where it < full_turn, tooth_at: [u16; full_turn] }

pub fn Dial.new(wheel: Wheel) -> Dial {
  var dial = Dial { teeth: u16(wheel.teeth()), tooth_at: [0; full_turn] }
  for tooth in 0..wheel.teeth() {
    dial.tooth_at[wheel.angle_of(tooth)..wheel.angle_of(tooth + 1)].fill(u16(tooth))
  }

  dial
}

// Teeth are numbered on from one revolution to the next.
inline fn Dial.tooth_number(self, angle: Angle) -> Int {
  angle / full_turn * @teeth + @tooth_at[angle % full_turn]
}

// The ramps are those of consecutive teeth. The stretch stops just before the tick `end`.
pub type Stretch {
  pub readonly ramps: [Ramp],
  pub readonly end: Size,
  first_tooth: Angle,
  start_angle: Angle,
  top_angle: Int,
}

pub fn Stretch.new(ramps: [Ramp], end: Size, dial: Dial) -> Stretch {
  from ramps
  require ramps.size > 0

  (first, last) = (ramps[0], ramps[ramps.size - 1])
  Stretch {
    ramps,
    end,
    first_tooth: dial.tooth_number(first.start_angle),
    start_angle: first.start_angle,
    top_angle: last.start_angle + last.height,
  }
}

// Returns the index of the ramp that `tick` is on, which is `from` or a later one.
pub inline fn Stretch.ramp_at(self, from: Size, tick: Int) -> Size {
  var index = from

  // It's usually one of the next few, but which is hard to predict.
  if from + 3 < @ramps.size {
    for step in 1..=3 { index += Int(@ramps[from + step].start_tick <= tick) }
    if index < from + 3 { return index }
  }

  while index + 1 < @ramps.size and @ramps[index + 1].start_tick <= tick { index += 1 }
  index
}

// Returns the first tick at which the estimate reaches `angle`, or 0 if it had at the start. Any
// tick from `end` on means only that it isn't reached in this stretch.
pub inline fn Stretch.first_tick_at(self, angle: Angle, dial: Dial) -> DueTick {
  if angle > @top_angle { return out_of_reach }
  if angle <= @start_angle { return 0 }
  index = dial.tooth_number(angle) - @first_tooth
  next_tooth = if index + 1 < @ramps.size { @ramps[index + 1].start_tick } else { out_of_reach }
  min(@ramps[index].first_tick_at(angle) else out_of_reach, next_tooth)
}
