// A stretch of time whose teeth have all been read, and in which the gap isn't found or lost, nor
// the count corrected. Within one, the tick on which an angle will be reached can be worked out as
// soon as it's armed.
import ./channel { Instant }
import ./motion { Motion, is_corrected_to, leads_to }
import ./position { Position }
import ./ramp { Ramp }
import ./units { Angle, DueTick, Tick, max_tick, out_of_reach }
import ./wheel { Wheel }

// The ramps are those of consecutive teeth. The stretch may start partway up the first, and stops
// just before the tick `end`.
pub type Stretch {
  pub readonly ramps: [Ramp],
  pub readonly start: Tick,
  pub readonly end: Size,
  wheel: Wheel,
  first_tooth: Angle,
}
  claim @ramps.size > 0 and follows_wheel(@wheel, @ramps, @first_tooth)
  claim every ramp in @ramps { ramp.start_tick <= @end }
  claim @ramps[0].start_tick <= @start <= @end <= max_tick + 1

pub fn Stretch.new(ramps: [Ramp], end: Size, wheel: Wheel) -> Stretch {
  require ramps.size > 0
  proved require are_joined(wheel, ramps)
  proved require ramps[ramps.size - 1].start_tick <= end <= max_tick + 1

  claim result.ramps == ramps and result.start == ramps[0].start_tick and result.end == end

  proof joined_ramps_follow_wheel(wheel, ramps)
  first_tooth = tooth_number(wheel, Position.of(ramps[0].start_angle))
  Stretch { ramps, start: ramps[0].start_tick, end, wheel, first_tooth }
}

// Returns the stretch from the start of the motion's ramp `first` to the start of its ramp `last`.
pub fn Stretch.between(motion: Motion, first: Size, last: Size, is_held: Bool) -> Stretch {
  proved require first < last < motion.ramps.size
  proved require every index in first..last {
    leads_to(motion.wheel, motion.ramps[index], motion.ramps[index + 1], is_held)
      or (index + 1 == last
        and not is_held
        and is_corrected_to(motion.wheel, motion.ramps[index], motion.ramps[last]))
  }

  claim result.start == motion.ramps[first].start_tick
  claim result.end == motion.ramps[last].start_tick
  claim if is_held { result.ramps.size == 1 }

  // On each tick, its angle and its rpm are those of the last tooth that has arrived by then.
  claim every index in first..last {
    every tick: Tick {
      if motion.ramps[index].start_tick <= tick < motion.ramps[index + 1].start_tick {
        result.angle_at(tick) == motion.ramps[index].angle_at(tick)
          and result.specified_rpm(tick)
            == specified_rpm_after(motion.wheel, motion.ramps[index], tick)
      }
    }
  }

  prove every index in first..=last {
    motion.ramps[first].start_tick <= motion.ramps[index].start_tick
      and if is_held {
        motion.ramps[index].start_angle == motion.ramps[first].start_angle
      }
  }

  // While the angle is held, one flat ramp is like another.
  ramps = motion.ramps[first..if is_held { first + 1 } else { last }]
  stretch = Stretch(ramps, motion.ramps[last].start_tick, motion.wheel)
  prove every index in first..last {
    every tick: Tick {
      if motion.ramps[index].start_tick <= tick < motion.ramps[index + 1].start_tick {
        stretch.index_on(tick) == if is_held { 0 } else { index - first }
      }
    }
  }

  stretch
}

// Returns the part before `tick`, and the part from then on, whose first ramp is that tick's.
pub fn Stretch.split(self, tick: Tick) -> (Stretch, Stretch) {
  require @start <= tick <= @end

  claim result.0.is_part_of(self) and result.0.start == @start and result.0.end == tick
  claim result.1.is_part_of(self) and result.1.start == tick and result.1.end == @end
  claim result.1.is_on(0, tick)

  // Most stretches have no pulse in them, and aren't worth searching for their own end.
  index = if tick == @end { @ramps.size - 1 } else { @ramp_at(0, tick) }
  (
    Stretch { ..self, ramps: @ramps[..index + 1], end: tick },
    Stretch { ..self, ramps: @ramps[index..], start: tick, first_tooth: @first_tooth + index },
  )
}

// A part has the whole's angle and rpm on each of its ticks, and on the one that it stops at.
pub spec fn Stretch.is_part_of(self, whole: Stretch) -> Bool {
  whole.start <= @start
    and @end <= whole.end
    and @ramps.size <= whole.ramps.size
    and @wheel == whole.wheel
    and every tick: Tick {
      if @start <= tick <= @end {
        @angle_at(tick) == whole.angle_at(tick) and @ramp_on(tick) == whole.ramp_on(tick)
      }
    }
}

pub spec fn Stretch.has(self, tick: Int) -> Bool { @start <= tick < @end }

// The estimate on a tick of the stretch, which owes nothing to a tooth that arrives after it.
pub spec fn Stretch.angle_at(self, tick: Tick) -> Int {
  opaque

  ramp = @ramp_on(tick)
  ramp.angle_at(max(tick, ramp.start_tick))
}

pub spec fn Stretch.ramp_on(self, tick: Int) -> Ramp { @ramps[@index_on(tick)] }

pub spec fn Stretch.index_on(self, tick: Int) -> Int {
  opaque

  claim 0 <= result < @ramps.size
  claim if tick >= @ramps[0].start_tick { @is_on(result, tick) }

  @ramps.find_last_where(ramp => ramp.start_tick <= tick) else 0
}

// Teeth are numbered on from one revolution to the next.
inline fn tooth_number(wheel: Wheel, position: Position) -> Angle {
  position.revolution * wheel.teeth() + wheel.tooth_before(position.bearing)
}

// Returns the index of the ramp that `tick` is on, which is `from` or a later one.
pub inline fn Stretch.ramp_at(self, from: Size, tick: Int) -> Size {
  proved require @has_begun(from, tick)

  claim result == @index_on(tick)

  var index = from
  if from + 3 < @ramps.size {
    index = @ramp_near(from, tick)
    if index < from + 3 { return index }
  }

  while index + 1 < @ramps.size and @ramps[index + 1].start_tick <= tick { index += 1 }
  index
}

// Does the same, but looks at most three ramps on. Which of those it is is hard to predict, so this
// has no branches.
pub inline fn Stretch.ramp_near(self, from: Size, tick: Int) -> Size {
  require from + 3 < @ramps.size

  claim from <= result <= from + 3
  claim if @ramps[from].start_tick <= tick { @ramps[result].start_tick <= tick }
  claim if result < from + 3 { tick < @ramps[result + 1].start_tick }

  var index = from
  for step in 1..=3 { index += Int(@ramps[from + step].start_tick <= tick) }
  index
}

// Returns the tick with its estimate, given the ramp that it's on.
pub inline fn Stretch.instant(self, index: Size, tick: Tick) -> Instant {
  proved require @is_on(index, tick)

  claim result.tick == tick and result.angle == @angle_at(tick) and index == @index_on(tick)

  Instant.on(@ramps[index], tick)
}

// Returns what instruction 21 reads on a tick, given the ramp that it's on.
pub inline fn Stretch.read_rpm(self, index: Size, tick: Int) -> i32 {
  // Past the stretch, the answer would depend on how many teeth had been read.
  proved require @is_on(index, tick) and @has(tick)

  claim result == @specified_rpm(tick)

  ramp = @ramps[index]
  if @wheel.has_stalled(tick - ramp.start_tick, ramp.interval) { 0 } else { ramp.measured_rpm }
}

// What instruction 21 has to read on a tick of the stretch.
pub spec fn Stretch.specified_rpm(self, tick: Int) -> Int {
  opaque

  specified_rpm_after(@wheel, @ramp_on(tick), tick)
}

// The rpm is the last tooth's, until so long has passed since that one that the engine has stalled.
spec fn specified_rpm_after(wheel: Wheel, last: Ramp, tick: Int) -> Int {
  if tick - last.start_tick > 4 * (wheel.missing + 1) * last.interval {
    0
  } else {
    last.measured_rpm
  }
}

// Another core wrote the ramps, so they're fetched well before a match is armed on one.
pub inline fn Stretch.prefetch_after(self, index: Size) {
  @ramps.prefetch(index + 96)
  @ramps.prefetch(index + 98)
}

// Returns the first tick at which the estimate reaches `target`. Any tick up to `start` means only
// that it had by then, and any from `end` on that it isn't reached in this stretch.
pub inline fn Stretch.first_tick_at(self, target: Position) -> DueTick {
  // No tick that's jumped over has reached the angle, and every tick from the result on has.
  claim every tick: Tick {
    if tick >= @start { (@angle_at(tick) >= target.angle()) == (tick >= result) }
  }

  // Comparing teeth tells which side of the target each ramp's start is on.
  prove every index in 0..@ramps.size {
    agree_in_order(@wheel, @ramps[index].start_angle, target)
      and agree_in_order(@wheel, max(@ramps[index].start_angle - 1, 0), target)
  } by {
    teeth_are_in_order(@wheel, @ramps[index].start_angle, target)
  }

  index = tooth_number(@wheel, target) - @first_tooth
  if 0 <= index < @ramps.size - 1 {
    ramp = @ramps[index]
    return min(
      ramp.first_tick_past(target.angle() - ramp.start_angle),
      @ramps[index + 1].start_tick,
    )
  }

  if index < 0 { return 0 }
  min(@ramps[@ramps.size - 1].first_tick_at(target.angle()) else out_of_reach, out_of_reach)
}

pub spec fn Stretch.has_begun(self, index: Int, tick: Int) -> Bool {
  0 <= index < @ramps.size and @ramps[index].start_tick <= tick
}

pub spec fn Stretch.is_on(self, index: Int, tick: Int) -> Bool {
  @has_begun(index, tick) and (index + 1 == @ramps.size or tick < @ramps[index + 1].start_tick)
}

pub proof fn never_runs_backward(stretch: Stretch, earlier: Tick, later: Tick) {
  require stretch.start <= earlier <= later

  claim stretch.angle_at(earlier) <= stretch.angle_at(later)
}

spec fn are_joined(wheel: Wheel, ramps: [Ramp]) -> Bool {
  every index in 1..ramps.size {
    leads_to(wheel, ramps[index - 1], ramps[index], is_held: false)
  }
}

// There's a ramp for each tooth in turn, which stops just short of the next one.
spec fn follows_wheel(wheel: Wheel, ramps: [Ramp], first_tooth: Int) -> Bool {
  are_joined(wheel, ramps) and every index in 0..ramps.size {
    wheel.tooth_at(ramps[index].start_angle) == first_tooth + index and every earlier in 0..index {
      ramps[earlier].start_tick <= ramps[index].start_tick
        and ramps[earlier].top() < ramps[index].start_angle
    }
  }
}

proof fn joined_ramps_follow_wheel(wheel: Wheel, ramps: [Ramp]) {
  require ramps.size > 0, are_joined(wheel, ramps)

  claim follows_wheel(wheel, ramps, wheel.tooth_at(ramps[0].start_angle))

  if ramps.size > 1 { joined_ramps_follow_wheel(wheel, ramps[..ramps.size - 1]) }
}

// Of an angle and a target, the greater doesn't have the earlier tooth.
spec fn agree_in_order(wheel: Wheel, angle: Angle, target: Position) -> Bool {
  (if angle <= target.angle() { wheel.tooth_at(angle) <= tooth_number(wheel, target) })
    and (if angle >= target.angle() { wheel.tooth_at(angle) >= tooth_number(wheel, target) })
}

proof fn teeth_are_in_order(wheel: Wheel, angle: Angle, target: Position) {
  claim agree_in_order(wheel, angle, target)
}
