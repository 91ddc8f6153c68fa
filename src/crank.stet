// Works out the crankshaft's angle from the arrival times of teeth. It finds the gap, and from then
// on counts teeth, and checks once in each revolution that the gap is where the count puts it. If
// it resyncs, it also looks a tooth to each side of that, and corrects the count if the gap is
// there.
import ./motion { Finding, Motion, is_corrected_to, leads_to }
import ./ramp { Interval, Ramp, Span }
import ./units { Angle, Tick, full_turn, max_tick, ticks_per_minute }
import ./wheel { Wheel }

// How sure the count of teeth is. The count and the angle are `held` until the gap is found. It's
// `doubtful` after the gap has been missed once, which a sudden change of speed can also cause.
pub type Sync = held | locked | doubtful

// The gap is recognized only at tooth 1, once there's an interval on each side of it. So the count
// is held at tooth 1, and takes up from there without a jump in either direction.
const sync_tooth = 1

// The usual check for the gap is on tooth 1. A crank that resyncs also makes one to each side.
type Check = usual | beside | skipped

// What's the same each time that a tooth comes around, worked out once.
type Tooth {
  bearing: u16,
  behind: Span,
  ahead: Span,
  rpm_ticks: u32 where it <= ticks_per_minute,  // This over the interval behind it is the rpm.
}

fn Tooth.of(wheel: Wheel, number: Size) -> Tooth {
  require number < wheel.teeth()

  slots_passed = if number == 0 { wheel.missing + 1 } else { 1 }
  Tooth {
    bearing: u16(wheel.angle_of(number)),
    behind: u16(wheel.span_after(if number == 0 { wheel.teeth() - 1 } else { number - 1 })),
    ahead: u16(wheel.span_after(number)),
    rpm_ticks: u32(ticks_per_minute * slots_passed / wheel.slots),
  }
}

// Returns the ramp that the tooth starts, in the revolution that begins at the angle `turn_start`.
inline fn Tooth.ramp(
  self,
  turn_start: Angle,
  tick: Tick,
  interval: Interval,
  lead: u16 = 0,
) -> Ramp {
  Ramp {
    start_tick: tick,
    start_angle: turn_start + @bearing,
    interval,
    span: @behind,
    height: @ahead - 1,
    measured_rpm: if interval > ticks_per_minute { 0 } else { i32(@rpm_ticks / u32(interval)) },
    lead,
  }
}

// Does the same for a tooth that corrects the count. A count that was too high may have taken the
// estimate past this tooth, and the ramp then waits there, so as not to run backward.
inline fn Tooth.corrected_ramp(
  self,
  turn_start: Angle,
  tick: Tick,
  interval: Interval,
  estimate: Int,
) -> Ramp {
  @ramp(turn_start, tick, interval, lead: u16(max(estimate - (turn_start + @bearing), 0)))
}

// Does the same while the angle is held.
inline fn Tooth.held_ramp(self, turn_start: Angle, tick: Tick, interval: Interval) -> Ramp {
  Ramp { ..@ramp(turn_start, tick, interval), height: 0, measured_rpm: 0 }
}

pub type Crank {
  pub readonly wheel: Wheel,
  pub readonly resyncs: Bool,
  teeth: List<Tooth>,
  pub readonly sync: Sync = :held,
  pub readonly revolution: Size = 0,
  pub readonly tooth: Size = sync_tooth,
  pub readonly ramp: Ramp,
  has_turned: Bool = false,

  // The interval before the ramp's. A wheel at rest has the longest that there can be.
  older_interval: Interval = max_tick,
} where tooth < teeth.size
  claim @teeth.size == @wheel.teeth()
  claim every number in 0..@teeth.size {
    @teeth[number].bearing == @wheel.angle_of(number)
      and @teeth[number].bearing + @teeth[number].ahead == @wheel.angle_of(number + 1)
  }

  claim @ramp.start_angle == @revolution * full_turn + @wheel.angle_of(@tooth)

  // The estimate stops short of the next tooth.
  claim @ramp.top() < @revolution * full_turn + @wheel.angle_of(@tooth + 1)

  // Nothing moves until the gap is found.
  claim if @sync == :held {
    @tooth == sync_tooth and @ramp.height == 0 and @ramp.measured_rpm == 0
  } else {
    @ramp.top() + 1 == @revolution * full_turn + @wheel.angle_of(@tooth + 1)
  }

pub fn Crank.new(wheel: Wheel, resyncs: Bool = false) -> Crank {
  claim result.sync == :held and result.teeth_counted() == 1 and result.resyncs == resyncs

  Crank {
    wheel,
    resyncs,
    teeth: List.filled_by(wheel.teeth(), number => Tooth.of(wheel, number)),
    ramp: ramp_at_rest(wheel),
  }
}

// Returns a motion for `add_teeth` to fill, with room for so many teeth.
pub fn spare_motion(wheel: Wheel, teeth: Size) -> Motion {
  Motion(wheel, ramp_at_rest(wheel), teeth)
}

pub fn ramp_at_rest(wheel: Wheel) -> Ramp {
  Ramp {
    start_tick: 0,
    start_angle: wheel.angle_of(sync_tooth),
    interval: max_tick,
    span: 1,
    height: 0,
    measured_rpm: 0,
  }
}

// Adds the teeth, and replaces what `motion` had with what they show.
pub fn Crank.add_teeth(edit self, ticks: [Tick], edit motion: Motion) {
  // The motion goes from the old ramp to the new one, and each tooth starts a ramp as it arrives.
  claim motion.ramps.size == ticks.size + 1 and motion.ramps[0] == old @ramp and @is_end_of(motion)
  claim every index, tick in ticks { motion.ramps[index + 1].start_tick == tick }
  claim motion.starts_held == (old @sync == :held) and @wheel == old @wheel
  claim @resyncs == old @resyncs and (@resyncs or motion.corrections_by(ticks.size) == 0)

  // The estimate doesn't fall as a tooth arrives. Only after a correction can a ramp start below
  // the top of the one before it.
  claim every index, tick in ticks {
    motion.ramps[index].start_tick <= tick
      and motion.ramps[index].angle_at(tick) <= motion.ramps[index + 1].angle_at(tick)
  }

  claim every index in 0..ticks.size {
    motion.ramps[index].top() <= motion.ramps[index + 1].start_angle
      or (@resyncs and motion.findings.has((index + 1, :corrected)))
  }

  // No ramp reaches a tooth that hasn't arrived by its start. A correction may count one that was
  // dropped.
  claim @teeth_counted()
    <= (old self).teeth_counted() + ticks.size + motion.corrections_by(ticks.size)
  claim every arrived, ramp in motion.ramps {
    @wheel.tooth_at(ramp.top())
      <= (old self).teeth_counted() + arrived + motion.corrections_by(arrived)
  }

  proof ramp_is_at_last_tooth(self)
  motion.restart(@wheel, @ramp, @sync == :held)
  var added: Size = 0
  while ticks.get(added) is some(tick) {
    invariant added <= ticks.size and motion.ramps.size == added + 1 and @is_end_of(motion)
    invariant @teeth_counted() <= (old self).teeth_counted() + added + motion.corrections_by(added)
    invariant every index in added..=ticks.size {
      motion.corrections_by(index) == motion.corrections_by(added)
    }

    invariant every index in 0..added {
      motion.ramps[index].start_tick <= ticks[index] == motion.ramps[index + 1].start_tick
        and motion.ramps[index].angle_at(ticks[index])
          <= motion.ramps[index + 1].angle_at(ticks[index])
    }

    finding = @add_tooth(tick)
    proof ramp_is_at_last_tooth(self)
    motion.add(@ramp, finding)
    added += 1
    if @sync != :held and check_on(@tooth + 1, @resyncs) == :skipped {
      ordinary = ticks[added..].first_items(@teeth.size - 1 - @tooth)
      @add_ordinary_teeth(ordinary, edit motion)
      added += ordinary.size
    }
  }
}

// Does what `add_tooth` does, for teeth from the last check for the gap up to the end of that
// revolution, which only have to be counted.
fn Crank.add_ordinary_teeth(edit self, ticks: [Tick], edit motion: Motion) {
  require @sync != :held, @tooth + ticks.size < @teeth.size
  proved require @is_end_of(motion)
  proved require every tooth in @tooth + 1..@teeth.size { check_on(tooth, @resyncs) == :skipped }

  spec before = old motion.ramps
  claim @is_end_of(motion) and @wheel == old @wheel and motion.starts_held == old motion.starts_held
  claim motion.ramps.size == before.size + ticks.size and motion.findings == old motion.findings
  claim every index in 0..before.size { motion.ramps[index] == before[index] }

  // Each tooth is counted once, and its ramp starts above the top of the one before.
  claim @teeth_counted() == (old self).teeth_counted() + ticks.size
  claim every index in before.size..motion.ramps.size {
    motion.ramps[index].start_tick == ticks[index - before.size]
      and motion.ramps[index - 1].top() < motion.ramps[index].start_angle
      and @wheel.tooth_at(motion.ramps[index].top())
        == (old self).teeth_counted() + index - before.size + 1
  }

  // The next check of the gap is given the right intervals.
  claim @sync == old @sync
    and if not ticks.is_empty() {
      @older_interval == motion.ramps[motion.ramps.size - 2].interval
    }

  claim every index in before.size..motion.ramps.size {
    motion.ramps[index].interval
      == motion.ramps[index].start_tick - motion.ramps[index - 1].start_tick
  }

  if ticks.is_empty() { return }
  teeth = @teeth[@tooth + 1..@tooth + 1 + ticks.size]
  turn_start: Angle = @revolution * full_turn
  var previous = @ramp.start_tick
  for index, tick in ticks {
    spec last = motion.ramps[motion.ramps.size - 1]

    invariant last.start_tick == previous
    invariant last.top() + 1 == turn_start + @wheel.angle_of(@tooth + index + 1)

    ramp = teeth[index].ramp(turn_start, tick, tick - previous)
    proof stays_at_tooth(@wheel, @revolution, @tooth + index, last)
    proof stays_at_tooth(@wheel, @revolution, @tooth + index + 1, ramp)
    motion.add(ramp, none)
    previous = tick
  }

  @older_interval = motion.ramps[motion.ramps.size - 2].interval
  (@tooth, @ramp) = (@tooth + ticks.size, motion.ramps[motion.ramps.size - 1])
}

// Counts a tooth, checks for the gap, and starts the tooth's ramp. Returns what it showed.
inline fn Crank.add_tooth(edit self, tick: Tick) -> Finding? {
  require tick > @ramp.start_tick or (tick == @ramp.start_tick and not @has_turned)

  // The estimate doesn't step back as the tooth arrives, however late that is.
  claim @ramp.start_tick == tick
  claim @ramp.angle_at(tick) >= (old @ramp).angle_at(tick)

  // Each tooth that arrives is counted once, unless the angle is held. A correction then moves the
  // count by one.
  spec counted = (old self).teeth_counted() + if old @sync == :held { 0 } else { 1 }
  claim (@teeth_counted() - counted).abs() == Int(result == :corrected)
  claim @wheel == old @wheel and @resyncs == old @resyncs
  claim if result == :corrected {
    @resyncs and old @sync != :held and is_corrected_to(@wheel, old @ramp, @ramp)
  } else {
    leads_to(@wheel, old @ramp, @ramp, old @sync == :held)
  } by {
    ramp_is_at_last_tooth(old self)
    ramp_is_at_last_tooth(self)
  }

  // The count is corrected just when the gap is seen a tooth to either side of the usual check.
  // This tooth is then the second after the gap, in the revolution that it was counted in, and no
  // miss is remembered.
  spec ends_revolution = old (@tooth + 1 == @wheel.teeth())
  claim (result == :corrected)
    == (@resyncs
      and old @sync != :held
      and (ends_revolution or old @tooth == 1)
      and @wheel.is_gap(old @older_interval, (old @ramp).interval, @ramp.interval))
  claim if result == :corrected {
    @tooth == 1 and @sync == :locked and @revolution == old @revolution + Int(ends_revolution)
  }

  // The angle is held from the tooth that loses the gap until the one that finds it.
  claim (@sync == :held) == if result is none { old @sync == :held } else { result == :lost }

  // A pause is never taken for the gap, while the angle is held, in the usual check or beside it.
  claim if result == :found or (@tooth == sync_tooth and @sync == :locked) {
    @older_interval <= 4 * (@wheel.missing + 1) * max(old @older_interval, @ramp.interval)
  }

  // Those are the intervals between the last four teeth.
  claim @older_interval == (old @ramp).interval and @has_turned
  claim if old @has_turned { @ramp.interval == tick - (old @ramp).start_tick }

  interval: Interval = if @has_turned { tick - @ramp.start_tick } else { max_tick }
  (@revolution, @tooth) = @next_count()
  saw_gap = @wheel.is_gap(@older_interval, @ramp.interval, interval)
  (sync, finding) = after_check(check_on(@tooth, @resyncs), saw_gap, @sync)
  turn_start: Angle = @revolution * full_turn
  ramp = if finding == :corrected {
    @tooth = sync_tooth
    @teeth[@tooth].corrected_ramp(turn_start, tick, interval, @ramp.angle_at(tick))
  } else if sync == :held {
    @teeth[@tooth].held_ramp(turn_start, tick, interval)
  } else {
    @teeth[@tooth].ramp(turn_start, tick, interval)
  }

  (@sync, @has_turned, @older_interval, @ramp) = (sync, true, @ramp.interval, ramp)
  finding
}

// Returns the revolution and the tooth that the next arrival is counted as, before any correction.
inline fn Crank.next_count(self) -> (Size, Size) {
  if @sync == :held { return (@revolution, @tooth) }
  if @tooth + 1 == @teeth.size { (@revolution + 1, 0) } else { (@revolution, @tooth + 1) }
}

// Returns the check for the gap that's made on a tooth. Only teeth 0 and 2 are beside tooth 1.
inline fn check_on(tooth: Size, resyncs: Bool) -> Check {
  if tooth == sync_tooth { return :usual }
  if resyncs and tooth <= sync_tooth + 1 { :beside } else { :skipped }
}

// A check beside the usual one corrects the count if it sees the gap, and is no miss if it doesn't.
// It never meets a count that's held, which rests at tooth 1 and so only gets the usual check.
table after_check(check: Check, saw_gap: Bool, sync: Sync) -> (Sync, Finding?) {
  :usual  | true  | :held or :doubtful   => (:locked, :found)
  :usual  | false | :locked              => (:doubtful, :missed)
  :usual  | false | :doubtful            => (:held, :lost)
  :beside | true  | :locked or :doubtful => (:locked, :corrected)
  _       | _     | _                    => (sync, none)
}

spec fn Crank.teeth_counted(self) -> Int { @revolution * @wheel.teeth() + @tooth }

spec fn Crank.is_end_of(self, motion: Motion) -> Bool {
  motion.wheel == @wheel and motion.ramps.last() == @ramp and motion.ends_held() == (@sync == :held)
}

proof fn ramp_is_at_last_tooth(shaft: Crank) {
  claim shaft.wheel.tooth_at(shaft.ramp.start_angle) == shaft.teeth_counted()
  claim shaft.wheel.tooth_at(shaft.ramp.top()) == shaft.teeth_counted()

  stays_at_tooth(shaft.wheel, shaft.revolution, shaft.tooth, shaft.ramp)
}

proof fn stays_at_tooth(shape: Wheel, revolution: Int, tooth: Int, ramp: Ramp) {
  require 0 <= tooth < shape.teeth()
  require ramp.start_angle == revolution * full_turn + shape.angle_of(tooth)
  require ramp.top() < revolution * full_turn + shape.angle_of(tooth + 1)

  claim shape.tooth_at(ramp.start_angle) == revolution * shape.teeth() + tooth
  claim shape.tooth_at(ramp.top()) == revolution * shape.teeth() + tooth

  wheel.is_at_tooth(shape, revolution, tooth, ramp.top())
}
