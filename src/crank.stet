// Works out the crankshaft's angle from the arrival times of teeth. It finds the gap, and from then
// on counts teeth, and checks once in each revolution that the gap is where the count puts it.
import ./ramp { Interval, Ramp, Span }
import ./units { Angle, Tick, full_turn, max_tick, ticks_per_minute }
import ./wheel { Wheel }

// How sure the count of teeth is. It's `doubtful` after the gap has been missed once, which a
// sudden change of speed can also cause.
pub type Sync = searching | locked | doubtful

// What a tooth showed about the gap.
pub type Finding = found | missed | lost

// The gap is recognized only at tooth 1, once there's an interval on each side of it. So the count
// rests at tooth 1 during a search, and takes up from there without a jump in either direction.
const sync_tooth = 1

// What's the same each time that a tooth comes around, worked out once.
type Tooth {
  bearing: u16,
  behind: Span,
  ahead: Span,
  rpm_ticks: u32 where it <= ticks_per_minute,  // This over the interval behind it is the rpm.
}

fn Tooth.of(wheel: Wheel, number: Size) -> Tooth {
  require number < wheel.teeth()

  slots_passed = if number == 0 { wheel.missing + 1 } else { 1 }
  Tooth {
    bearing: u16(wheel.angle_of(number)),
    behind: u16(wheel.span_after(if number == 0 { wheel.teeth() - 1 } else { number - 1 })),
    ahead: u16(wheel.span_after(number)),
    rpm_ticks: u32(ticks_per_minute * slots_passed / wheel.slots),
  }
}

// Returns the ramp that the tooth starts, in the revolution that begins at the angle `turn_start`.
inline fn Tooth.ramp(self, turn_start: Angle, tick: Tick, interval: Interval) -> Ramp {
  Ramp {
    start_tick: tick,
    start_angle: turn_start + @bearing,
    interval,
    span: @behind,
    height: @ahead - 1,
    rpm: if interval > ticks_per_minute { 0 } else { i32(@rpm_ticks / u32(interval)) },
  }
}

pub type Crank {
  pub readonly wheel: Wheel,
  teeth: List<Tooth>,
  pub readonly sync: Sync = :searching,
  pub readonly revolution: Size = 0,
  pub readonly tooth: Size = sync_tooth,
  pub readonly ramp: Ramp,
  has_turned: Bool = false,

  // The interval before the ramp's. A wheel at rest has the longest that there can be.
  older_interval: Interval = max_tick,
} where tooth < teeth.size
  claim @teeth.size == @wheel.teeth()
  claim every number in 0..@teeth.size {
    @teeth[number].bearing == @wheel.angle_of(number)
      and @teeth[number].bearing + @teeth[number].ahead == @wheel.angle_of(number + 1)
  }

  claim @ramp.start_angle == @revolution * full_turn + @wheel.angle_of(@tooth)

  // The estimate stops short of the next tooth.
  claim @ramp.start_angle + @ramp.height < @revolution * full_turn + @wheel.angle_of(@tooth + 1)

  // Nothing moves until the gap is found.
  claim if @sync == :searching { @tooth == sync_tooth and @ramp.height == 0 }

pub fn Crank.new(wheel: Wheel) -> Crank {
  Crank {
    wheel,
    teeth: List.filled_by(wheel.teeth(), number => Tooth.of(wheel, number)),
    ramp: ramp_at_rest(wheel),
  }
}

pub fn ramp_at_rest(wheel: Wheel) -> Ramp {
  Ramp {
    start_tick: 0,
    start_angle: wheel.angle_of(sync_tooth),
    interval: max_tick,
    span: 1,
    height: 0,
    rpm: 0,
  }
}

// What the crankshaft did over some teeth. The first ramp is the one that it was on before them,
// and each finding has the index of its tooth's ramp.
pub data Motion { ramps: List<Ramp> = [], findings: List<(Size, Finding)> = [] }

// Adds the teeth, and replaces what `motion` had with what they show.
pub fn Crank.add_teeth(edit self, ticks: [Tick], edit motion: Motion) {
  motion.findings.clear()
  motion.ramps.clear()
  motion.ramps.push(@ramp)
  var rest = ticks
  while rest.first() is some(tick) {
    if @add_tooth(tick) is some(finding) { motion.findings.push((motion.ramps.size, finding)) }
    motion.ramps.push(@ramp)
    rest = rest[1..]
    if @sync != :searching and @tooth >= sync_tooth {
      ordinary = rest.first_items(@teeth.size - 1 - @tooth)
      @add_ordinary_teeth(ordinary, edit motion.ramps)
      rest = rest[ordinary.size..]
    }
  }
}

// Does what `add_tooth` does, for teeth from the check of the gap up to the end of that revolution,
// which only have to be counted.
fn Crank.add_ordinary_teeth(edit self, ticks: [Tick], edit ramps: List<Ramp>) {
  require @sync != :searching, @tooth + ticks.size < @teeth.size
  proved require ramps.last() == @ramp

  // Each tooth is counted once, and its ramp starts above the top of the one before.
  claim @teeth_counted() == (old self).teeth_counted() + ticks.size
    and ramps.size == old ramps.size + ticks.size
  claim every index in old ramps.size..ramps.size {
    ramps[index - 1].start_angle + ramps[index - 1].height < ramps[index].start_angle
  }

  if ticks.is_empty() { return }
  teeth = @teeth[@tooth + 1..@tooth + 1 + ticks.size]
  turn_start: Angle = @revolution * full_turn
  var previous = @ramp.start_tick
  for index, tick in ticks {
    ramps.push(teeth[index].ramp(turn_start, tick, tick - previous))
    previous = tick
  }

  @older_interval = ramps[ramps.size - 2].interval
  (@tooth, @ramp) = (@tooth + ticks.size, ramps[ramps.size - 1])
}

inline fn Crank.add_tooth(edit self, tick: Tick) -> Finding? {
  require tick > @ramp.start_tick or (tick == @ramp.start_tick and not @has_turned)

  // The estimate doesn't step back as the tooth arrives, however late that is.
  claim @ramp.start_tick == tick
  claim @ramp.angle_at(tick) >= (old @ramp).angle_at(tick)

  // Each tooth that arrives is counted once, except during a search.
  claim @teeth_counted() == (old self).teeth_counted() + if old @sync == :searching { 0 } else { 1 }
  claim @wheel == old @wheel

  interval: Interval = if @has_turned { tick - @ramp.start_tick } else { max_tick }
  if @sync != :searching {
    @tooth += 1
    if @tooth == @teeth.size { (@revolution, @tooth) = (@revolution + 1, 0) }
  }

  var finding: Finding? = none
  if @tooth == sync_tooth {
    (@sync, finding) = after_check(@sync, @wheel.is_gap(@older_interval, @ramp.interval, interval))
  }

  ramp = @teeth[@tooth].ramp(@revolution * full_turn, tick, interval)
  @has_turned = true
  @older_interval = @ramp.interval
  @ramp = if @sync == :searching { Ramp { ..ramp, height: 0, rpm: 0 } } else { ramp }
  finding
}

table after_check(sync: Sync, saw_gap: Bool) -> (Sync, Finding?) {
  :searching | true  => (:locked, :found)
  :searching | false => (:searching, none)
  :locked    | true  => (:locked, none)
  :locked    | false => (:doubtful, :missed)
  :doubtful  | true  => (:locked, :found)
  :doubtful  | false => (:searching, :lost)
}

spec fn Crank.teeth_counted(self) -> Int { @revolution * @wheel.teeth() + @tooth }
